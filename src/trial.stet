// Runs a program through outages, while another core runs its original on steady power.
import parallel
import ./ops { Code }
import ./power { OutageRun, SteadyRun }

// About a millisecond's work, which is far more than it costs to hand work to a core.
pub const cycles_per_round = 1 << 22

// Goes on until the run with outages is over. The steady run is kept a round behind it and may be
// left unfinished, since it could go on forever where the other gets stuck.
pub fn run_together(
  edit run: OutageRun,
  prepared: Code,
  edit steady: SteadyRun,
  original: Code,
  round_cycles: Size,
) {
  var goal = round_cycles
  run.run_until(prepared, goal)
  while run.outcome is none {
    goal += round_cycles
    progress = run.machine.tally.useful
    _ = parallel.both_complete(
      () => run.run_until(prepared, goal),
      () => steady.run_until(original, progress),
    )
  }
}
