import ./samples { code_of }

fn bounds_in(source: Str) -> List<(Int, Int)> {
  find(code_of(source)).map(stretch => (Int(stretch.first), Int(stretch.end)))
}

test "a stretch ends at a branch, a jump, a halt or a way in" {
  expect bounds_in("mov r1, 1 / load r2, [0] / sense r3, 0 / store r1, [0]") == [(0, 4)]
  expect bounds_in("mov r1, 1 / top: mov r2, 1 / mov r3, 1 / beq r1, 0, top / mov r4, 1")
    == [(0, 1), (1, 3), (4, 5)]
  expect bounds_in("jmp end / mov r1, 1 / halt / halt / mov r1, 2") == [(1, 2), (4, 5)]
}

test "a register holds its first value until an instruction gives it another" {
  found = values(code_of("add r1, r1, 1 / store r1, [0] / load r1, [0]")[..3])
  expect found.map(held => held[1]) == [1, result_of(0), result_of(0), result_of(2)]
  expect found.all(held => held[2] == 2)
}
