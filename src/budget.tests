import ./accesses
import ./assembler { assemble }
import ./hazards
import ./samples { code_of, random_program }
import ./tracer

// The cycles that each region of a run takes, with a restore before it and its checkpoint after.
fn region_cycles(code: [Instruction]) -> List<Int> {
  var regions = List<Int>(), cycles = 2
  for step in tracer.steps(code) {
    if step.saved is some(saved) {
      regions.push(cycles + saved.count_ones() + 2)
      cycles = saved.count_ones() + 2
    } else {
      cycles += 1
    }
  }

  regions + [cycles]
}

fn additions(count: Size) -> Text { "add r1, r1, 1\n".repeat(count) }

test "a region is cut only if it doesn't fit" {
  code = assemble("{additions(96)}halt").code
  expect fit(code, 100) == code
  expect region_cycles(fit(code, 60)) == [45, 60]
}

test "a short loop gets one poll, which saves only the live registers" {
  code = assemble("mov r2, 1\ntop: add r1, r1, 1\nblt r1, 99, top\nhalt").code
  expect fit(code, 100)
    == assemble("mov r2, 1\ntop: poll 94, r1\nadd r1, r1, 1\nblt r1, 99, top\nhalt").code
}

test "a loop that always passes a checkpoint gets no poll" {
  code = assemble("top: add r1, r1, 1\ncheckpoint r1\nblt r1, 99, top\nhalt").code
  expect fit(code, 100) == code
}

test "long code after a loop doesn't make the loop save more often" {
  code = assemble("top: add r1, r1, 1\nblt r1, 300, top\n{additions(90)}halt").code
  expect region_cycles(fit(code, 100)).size == 11
}

test "a budget that's too small is refused, with one that would do" {
  code = assemble("{additions(9)}halt").code
  expect fit(code, 6) fails TooSmall { budget: 6, needed: 7 }
  expect region_cycles(fit(code, 7)).max() == 7
}

test "a checkpoint saves the registers that it names, and those that are needed" {
  expect fit(code_of("checkpoint r0, r4 / store r1, [0]"), 100)
    == code_of("checkpoint r0, r1, r4 / store r1, [0]")
}

test "registers that nothing needs count against the budget, to save and to restore" {
  code = assemble("{additions(9)}checkpoint r2, r3, r4, r5\n{additions(9)}halt").code
  expect fit(code, 10) fails TooSmall { budget: 10, needed: 11 }
  budget = each(11..24)
  expect region_cycles(fit(code, Charge(budget))).all(cycles => cycles <= budget)
}

test "two checkpoints of all sixteen registers need the largest budget" {
  code = [Instruction.checkpoint(0xffff), :checkpoint(0xffff), :halt]
  expect fit(code, 36) fails TooSmall { budget: 36, needed: 37 }
  expect fit(code, 37) == code
}

test "every region fits, down to the smallest budget" (seed: u64, slack: u8) {
  bare = random_program(seed).code
  code = hazards.separate(bare, accesses.find(bare))
  var smallest = 0
  _ = fit(code, 1) catch e { smallest = e.needed }
  for budget in [smallest, smallest + slack / 4] {
    expect region_cycles(fit(code, Charge(budget))).all(cycles => cycles <= budget)
  }
}
