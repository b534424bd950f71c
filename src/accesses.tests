import ./assembler { assemble }
import ./samples { code_of, random_program }
import ./tracer

// The addresses that a program's one store can write.
fn written(source: Str) -> (i32, i32)? {
  for access in find(code_of(source)) {
    if access is :writes(addresses) { return (addresses.low, addresses.high) }
  }

  none
}

test "an array's bounds are found from each usual form of loop" {
  source = each(
    "top: store r0, [r1 + 100] / add r1, r1, 1 / blt r1, 64, top",
    "top: store r0, [r1 + 100] / add r1, r1, 1 / bne r1, 64, top",
    "top: bge r1, 64, end / store r0, [r1 + 100] / add r1, r1, 3 / jmp top",
    "jmp test / top: store r0, [r1 + 100] / add r1, r1, 1 / test: bltu r1, 64, top",
    "mov r1, 63 / top: store r0, [r1 + 100] / sub r1, r1, 1 / bge r1, 0, top",
    "mov r1, 100 / mov r2, 163 / top: store r0, [r1] / add r1, r1, 1 / bge r2, r1, top",
    "load r2, [0] / top: beq r1, r2, end / store r0, [r1 + 100] / add r1, r1, 1 / blt r1, 64, top",
    "row: mov r2, 0 / cell: shl r3, r1, 3 / add r3, r3, r2 / store r0, [r3 + 100] / add r2, r2, 1"
      + " / blt r2, 8, cell / add r1, r1, 1 / blt r1, 8, row",
  )
  expect written(source) == (100, 163)
}

test written {
  "load r1, [0] / store r0, [r1]"                        => (0, 65_535)
  "load r1, [0] / and r1, r1, 7 / store r0, [r1 + 8]"    => (8, 15)
  "load r1, [0] / bgeu r1, 5, end / store r0, [r1]"      => (0, 4)
  "sense r1, 0 / shr r1, r1, 8 / store r0, [r1]"         => (0, 15)
  "top: store r0, [r1 + 9] / add r1, r1, 1 / jmp top"    => (0, 65_535)
  "top: store r0, [r1] / add r1, r1, 2 / bne r1, 7, top" => (0, 65_535)
  "beq r1, 0, end / store r0, [0]"                       => none
}

test "a loop's test only suggests a bound if it branches past where the loop is written" {
  body = "body: store r0, [r1 + 100] / add r1, r1, 1 / jmp top"
  expect written("top: beq r1, 64, end / jmp body / out: halt / {body}") == (100, 163)
  expect written("top: beq r1, 64, out / jmp body / out: halt / {body}") == (0, 65_535)
}

test "every address that a run uses was foreseen" (seed: u64) {
  code = random_program(seed).code
  accesses = find(code)
  for step in tracer.steps(code) {
    address = step.address else continue
    expect accesses[step.at] is :reads(addresses) | :writes(addresses) and addresses.has(address)
  }
}

test "leaving out the registers that aren't live changes no bounds" (seed: u64) {
  code = random_program(seed).code
  expect find(code) == find_from(code, List.filled(code.size, RegisterSet(0xffff)))
}

test "the check turns down bounds that were worked out for another program" {
  source = "mov r1, 0\ntop: store r0, [r1]\nadd r1, r1, 1\nblt r1, 8, top\nhalt\nhalt"
  code = assemble(source).code
  states = analyze(code, liveness.live_registers(code))
  expect checked_accesses(code, states) is not none

  (before, changed) = each(
    ("r1, 0", "r1, -1"),
    ("r1, 8", "r1, 9"),
    ("add r1, r1, 1", "sense r1, 1"),
    ("top\nhalt\n", "top\nmov r1, 1\n"),
  )
  expect checked_accesses(assemble(source.replace(before, changed)).code, states) is none
}

test "the check turns down bounds that leave out the first boot" {
  code = assemble("store r0, [r1]\nhalt").code
  var states = analyze(code, liveness.live_registers(code))
  states.intervals[0] = exactly(1)
  expect checked_accesses(code, states) is none
}
