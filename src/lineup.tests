import ./samples { code_of }
import ./accesses

// Places the steps in this order, after trying each in vain once. Returns none if one doesn't fit.
fn lined_up(source: Str, order: [Int], needed: RegisterSet) -> List<Instruction>? {
  code = code_of(source)
  dependences = Dependences(code[..order.size], accesses.find(code)[..order.size], needed)
  var lineup = Lineup(dependences)
  for size, offset in order {
    _ = lineup.place(offset)
    lineup.truncate(size)
    if not lineup.place(offset) { return none }
  }

  lineup.code() + [:halt]
}

const copies = "load r1, [0] / store r1, [2] / load r1, [1] / store r1, [3]"

test "a value only leaves its register if that's busy, and never for one that's needed" {
  expect lined_up(copies, [0, 1, 2, 3], 0) == code_of(copies)
  expect lined_up(copies, [0, 2, 1, 3], 0b100)
    == code_of("load r1, [0] / load r3, [1] / store r1, [2] / store r3, [3]")
  expect lined_up(copies, [0, 2, 1, 3], 0xfffc) is none
}

test "an earlier value makes way for one that's needed after the stretch" {
  expect lined_up(copies, [0, 2, 1, 3], 0b10)
    == code_of("load r2, [0] / load r1, [1] / store r2, [2] / store r1, [3]")
}

test "a register is free once the value that it came in with has been used" {
  source = "store r2, [9] / {copies}"
  expect lined_up(source, [0, 1, 3, 2, 4], 0xfffa)
    == code_of("store r2, [9] / load r2, [0] / load r1, [1] / store r2, [2] / store r1, [3]")
  expect lined_up(source, [1, 0, 3, 2, 4], 0xfffa) is none
}
