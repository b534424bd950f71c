import ./assembler { assemble }

const plenty = 1_000_000

// Its second region takes 100 cycles: 2 to restore, 97 additions and the halt.
fn long_region() -> Program { assemble("checkpoint\n{"add r1, r1, 1\n".repeat(97)}halt") }

test "a program finishes if only the very longest charge is enough" (seed: u64) {
  run = run_with_outages(long_region(), Supply { min_charge: 1, max_charge: 100 }, seed, plenty)
  expect run.outcome == :finished and run.machine.tally.useful == 98
}

test "a program is stuck if the longest charge is one cycle short" (seed: u64) {
  run = run_with_outages(long_region(), Supply { min_charge: 1, max_charge: 99 }, seed, plenty)
  expect run.outcome == :stuck and run.machine.resume_position() == 1
}

test "a charge that can't even restore is stuck" {
  run = run_with_outages(long_region(), Supply { min_charge: 1, max_charge: 1 }, 0, plenty)
  expect run.outcome == :stuck and run.machine.tally.outages == 17
}

test "an endless program is stopped at the limit" {
  endless = assemble("top: checkpoint\njmp top")
  run = run_with_outages(endless, Supply { min_charge: 5, max_charge: 50 }, 0, 1000)
  expect run.outcome == :over_limit and run.machine.tally.cycles() == 1000
  expect run_steadily(endless, 0, 1000).outcome == :over_limit
}

test "a program may use all of the limit" {
  expect run_steadily(long_region(), 0, 102).outcome == :finished
  expect run_steadily(long_region(), 0, 101).outcome == :over_limit
}
