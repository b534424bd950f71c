import random
import ./assembler { assemble }
import ./power { Supply }
import ./program { Program }
import ./rewriter { rewrite }
import ./runs { run_steadily, run_with_outages }
import ./samples { random_chains, random_loops, random_program }

// Compares runs that are shared among cores with those that are each done in one go.
fn expect_same_runs(program: Program, conditions: Conditions, leg_cycles: Size) {
  Conditions { supply, seed, max_cycles } = conditions
  code = Code(program)
  var steady = SteadyRun(seed, max_cycles)
  run = run_together(code, conditions, edit steady, code, Pace { leg_cycles, uses_scout: true })
  alone = run_with_outages(program, supply, seed, max_cycles)
  expect run.outcome == alone.outcome and run.machine.tally == alone.machine.tally
  expect run.machine.memory() == alone.machine.memory()
  expect run.machine.resume_position() == alone.machine.resume_position()

  steady.run_until(code, max_cycles)
  steady_alone = run_steadily(program, seed, max_cycles)
  expect steady.outcome == steady_alone.outcome
  expect steady.machine.memory() == steady_alone.machine.memory()
}

test "sharing the work changes nothing, even if regions aren't safe to repeat" (seed: u64) {
  var rng = random.new(seed)
  original = match rng.below(3) {
    0 => random_program(seed)
    1 => random_chains(seed)
    else => random_loops(seed)
  }

  supply = Supply { min_charge: 1, max_charge: i32(30 + rng.below(100)) }
  conditions = Conditions { supply, seed, max_cycles: 1000 + rng.below(2000) }
  expect_same_runs(each(original, rewrite(original, 35)), conditions, 100 + rng.below(300))
}

const monitor: [u8] = embed "../examples/monitor.s"
const ring: [u8] = embed "../examples/ring.s"

// Whether the run gets to each of the scout's first three guesses.
fn is_scout_right(program: Program, supply: Supply, seed: u64) -> Bool {
  (code, conditions) = (Code(program), Conditions { supply, seed, max_cycles: 1_000_000 })
  var scout = Scout(conditions), run = OutageRun(conditions)
  for cycles in [1000, 2000, 3000] {
    if not scout.look_ahead(code, cycles) { return false }
    guess = scout.guess()
    run.run_until(code, guess.supplied())
    if not run.is_at(guess) { return false }
  }

  true
}

test "a scout is right about a rewritten program, even if most charges are too short" (seed: u64) {
  program = rewrite(assemble(each(monitor, ring).utf8_lossy()), 60)
  expect is_scout_right(program, Supply { min_charge: each(1, 60), max_charge: 60 }, seed)
}

test "a scout is found out if a repeated region adds to memory twice" {
  program = assemble("top: load r1, [0]\nadd r1, r1, 1\nstore r1, [0]\ncheckpoint\njmp top")
  supply = Supply { min_charge: 20, max_charge: 40 }
  expect not is_scout_right(program, supply, 1)
  expect_same_runs(program, Conditions { supply, seed: 1, max_cycles: 5000 }, 200)
}
