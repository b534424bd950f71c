import ./samples { code_of }

// One branch reaches the second checkpoint, and another skips it.
const placed = "poll 3 / checkpoint r1 / reach: poll 4 / checkpoint r2 / skip: poll 5 / mov r1, 1"

fn keeps_placed(source: Str) -> Bool {
  branches = "beq r1, 0, reach / beq r1, 1, skip"
  passes(code_of("{branches} / {placed}"), code_of("{branches} / {source}"))
}

test "old polls may go, and other saves and registers may be added" {
  expect keeps_placed(
    each(
      "checkpoint r1 / reach: checkpoint r2 / skip: mov r1, 1",
      "checkpoint r1, r3 / reach: checkpoint r2 / skip: checkpoint r2 / mov r1, 1 / poll 9",
      "checkpoint r1 / reach: checkpoint r2 / poll 9 / skip: mov r1, 1",
    )
  )
}

test "a checkpoint that's dropped, moved or short of a register is found" {
  expect not keeps_placed(
    each(
      "reach: checkpoint r1, r2 / skip: mov r1, 1",
      "checkpoint r1 / reach: poll 0, r2 / skip: mov r1, 1",
      "checkpoint r2 / reach: checkpoint r1 / skip: mov r1, 1",
      "checkpoint r1 / reach: / skip: mov r1, 1 / checkpoint r2",
      "checkpoint r1 / reach: checkpoint / skip: mov r1, 1",
    )
  )
}

test "a branch that lands on the other side of a kept checkpoint is found" {
  expect not keeps_placed(
    each(
      "reach: checkpoint r1 / checkpoint r2 / skip: mov r1, 1",
      "checkpoint r1 / checkpoint r2 / reach: / skip: mov r1, 1",
      "checkpoint r1 / reach: / skip: checkpoint r2 / mov r1, 1",
    )
  )
}
