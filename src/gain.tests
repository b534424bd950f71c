fn cost(checkpoints: Int, in_loop: Int, polls: Int) -> Cost {
  Cost { saves: checkpoints + polls, checkpoints, saved_registers: 0, in_loop }
}

const as_written = cost(checkpoints: 4, in_loop: 2, polls: 1)

test "a gain takes fewer checkpoints, in all and in the loop, and no more saves" {
  expect is_gain(cost(checkpoints: 3, in_loop: 1, polls: 2), as_written)
  expect not is_gain(cost(checkpoints: 3, in_loop: 1, polls: 3), as_written)
  expect not is_gain(cost(checkpoints: 3, in_loop: 2, polls: 0), as_written)
  expect not is_gain(cost(checkpoints: 4, in_loop: 1, polls: 0), as_written)
}

test "a crowded stretch needn't save a checkpoint, but has to help its loop and add no save" {
  expect is_enough_if_crowded(as_written, as_written, is_in_loop: false)
  expect not is_enough_if_crowded(as_written, as_written, is_in_loop: true)
  expect is_enough_if_crowded(cost(checkpoints: 4, in_loop: 1, polls: 1), as_written, true)
  expect not is_enough_if_crowded(cost(checkpoints: 4, in_loop: 1, polls: 2), as_written, true)
}
