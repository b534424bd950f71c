// Whole runs in one call, for tests.
import ./ops { Code }
import ./power { Conditions, OutageRun, SteadyRun, Supply }
import ./program { Program }

pub fn run_steadily(program: Program, seed: u64, max_cycles: Size) -> SteadyRun {
  var run = SteadyRun(seed, max_cycles)
  run.run_until(Code(program), max_cycles)
  run
}

pub fn run_with_outages(
  program: Program,
  supply: Supply,
  seed: u64,
  max_cycles: Size,
) -> OutageRun {
  var run = OutageRun(Conditions { supply, seed, max_cycles })
  run.run_until(Code(program), Int.max_value())
  run
}
