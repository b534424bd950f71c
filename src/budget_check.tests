import ./samples { program_of }

// The smallest budget that passes, if one under 100 does.
fn least_budget(source: Str) -> Int? {
  program = program_of(source)
  List.filled_by(100, budget => passes(program, budget)).find(true)
}

test least_budget {
  "mov r1, 1 / halt"                                     => 4
  "mov r1, 1 / checkpoint r1, r2 / halt"                 => 7
  "checkpoint r1, r2 / mov r1, 1 / checkpoint r1 / halt" => 8
  "beq r1, 0, long / halt / long: mov r1, 1 / mov r1, 2 / halt" => 6
  "beq r1, 0, end / mov r1, 1 / mov r1, 2 / end: halt"   => 6
  "top: poll 20, r1 / add r1, r1, 1 / blt r1, 9, top / halt" => 26
  "top: add r1, r1, 1 / blt r1, 9, top / halt"           => none
  "top: beq r1, 0, end / checkpoint / end: bne r1, 0, top / halt" => none
  "spin: jmp spin"                                       => none
}
