import ./assembler { assemble }
import ./program { Program }
import ./rewriter
import ./runs { run_steadily, run_with_outages }
import ./samples { random_program }

const plenty = 1_000_000

// Its second region takes 100 cycles: 2 to restore, 97 additions and the halt.
fn long_region() -> Program { assemble("checkpoint\n{"add r1, r1, 1\n".repeat(97)}halt") }

test "a program finishes if only the very longest charge is enough" (seed: u64) {
  run = run_with_outages(long_region(), Supply { min_charge: 1, max_charge: 100 }, seed, plenty)
  expect run.outcome == :finished and run.machine.tally.useful == 98
}

test "a program is stuck if the longest charge is one cycle short" (seed: u64) {
  run = run_with_outages(long_region(), Supply { min_charge: 1, max_charge: 99 }, seed, plenty)
  expect run.outcome == :stuck and run.machine.resume_position() == 1
}

test "a charge that can't even restore is stuck" {
  run = run_with_outages(long_region(), Supply { min_charge: 1, max_charge: 1 }, 0, plenty)
  expect run.outcome == :stuck and run.machine.tally.outages == 17
}

test "an endless program is stopped at the limit" {
  endless = assemble("top: checkpoint\njmp top")
  run = run_with_outages(endless, Supply { min_charge: 5, max_charge: 50 }, 0, 1000)
  expect run.outcome == :over_limit and run.machine.tally.cycles() == 1000
  expect run_steadily(endless, 0, 1000).outcome == :over_limit
}

test "a program may use all of the limit" {
  expect run_steadily(long_region(), 0, 102).outcome == :finished
  expect run_steadily(long_region(), 0, 101).outcome == :over_limit
}

test "a steady run comes out the same in parts" (seed: u64, part: u8, limit: u16) {
  program = rewriter.rewrite(random_program(seed), 35)
  max_cycles = each(Int(limit) % 300, plenty)
  whole = run_steadily(program, seed, max_cycles)
  code = Code(program)
  var run = SteadyRun(seed, max_cycles), cycles = 0
  while run.outcome is none {
    run.run_until(code, cycles)
    cycles += 1 + part % 20
  }

  expect run.outcome == whole.outcome and run.machine.tally == whole.machine.tally
  expect run.machine.first_difference(whole.machine) is none
}
