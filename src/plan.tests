import ./assembler { assemble }
import ./liveness

// The plan for a loop that has these lines, and counts in r1.
fn plan_of(lines: Str) -> Plan? {
  code = assemble("top:\n{lines}\nadd r1, r1, 1\nblt r1, 99, top\nhalt").code
  (try for_loop(code, liveness.live_registers(code), code.size - 2)).1
}

test "a loop that fills a buffer takes three steps" {
  plan = plan_of("poll 50\nadd r2, r2, 1\nsense r3, r2\nstore r3, [r1 + 64]") else panic("no plan")
  expect plan.steps == [
    :sense_run(3, Operand { register: 2, constant: 1 }),
    :store_run(3, Operand { register: 1, constant: 64 }),
    :count(2, 1),
  ]
  expect (plan.size, plan.poll_limit, plan.store_offset) == (5, 50, 2)
}

test "passes that are independent get a plan" {
  expect plan_of(
    each(
      "load r2, [r1]\nmul r2, r2, r2\nsub r3, r3, r2",
      "load r2, [r1]\nstore r2, [r1 + 16]",
      "load r2, [r1]\nadd r2, r2, r5\nstore r2, [r1]",
      "load r2, [r1]\nload r2, [r2]",
      "load r2, [r1]\nbge r3, r2, next\nmov r3, r2\nnext:",
    )
  ) is not none
}

test "a pass that needs an earlier one's work gets no plan" {
  expect plan_of(
    each(
      "load r2, [r1]\nstore r2, [r1 + 15]",
      "load r2, [r1]\nstore r2, [r1 + 65537]",
      "load r2, [r1]\nstore r2, [r5]",
      "load r2, [r2]",
      "add r2, r2, r1\nstore r2, [r1]",
      "add r2, r2, r2",
      "store r2, [r1]\nsense r2, r1",
      "store r1, [r1]\nstore r2, [r1 + 1]",
      "load r2, [r1]\nbge r3, r2, next\nmov r3, r2\nnext: add r4, r4, r3",
      "sense r2, r1\nbge r3, r2, next\nmov r3, r2\nnext: store r2, [r1]",
      "checkpoint r1",
    )
  ) is none
}
