import ./samples { program_of }

const bare = "top: add r1, r1, 1 / next: blt r1, 9, top / jmp next"

fn matches_bare(source: Str) -> Bool {
  has_same_instructions(program_of(source).code, program_of(bare).code)
}

test "a branch may land on the saves before its target, or after them" {
  expect matches_bare("top: poll 5 / add r1, r1, 1 / checkpoint / next: blt r1, 9, top / jmp next")
}

test "a branch that wasn't repaired is found, and so is a changed, lost or added instruction" {
  expect not matches_bare(
    each(
      "top: poll 5 / next: add r1, r1, 1 / blt r1, 9, top / jmp next",
      "add r1, r1, 1 / top: checkpoint / next: blt r1, 9, top / jmp next",
      "top: add r1, r1, 1 / next: blt r1, 8, top / jmp next",
      "top: checkpoint / next: blt r1, 9, top / jmp next",
      "{bare} / halt",
    )
  )
}
