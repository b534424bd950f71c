// Each register holds the position.
fn Storage.save_at(edit self, position: u16, saved: RegisterSet, cycles: Size) -> Bool {
  @save(position, [i32(position); register_count], saved, cycles)
}

test "blank storage starts the program from the top" { expect Storage().restore() == Processor {} }

test "power lost after any word of a checkpoint, however often, leaves the previous one" {
  var storage = Storage()
  expect storage.save_at(7, 0b0110, 4)
  before = storage.restore()
  expect before.position == 7 and before.registers[..4] == [0, 7, 7, 0]

  expect not storage.save_at(8, 0b1110, each(0..5))
  expect not storage.save_at(9, 0b0010, each(0..3))
  expect storage.restore() == before and storage.restore_cycles() == 4

  // Nothing of the torn checkpoints shows through the next whole one.
  expect storage.save_at(10, 0b1000, 3)
  expect storage.restore().position == 10 and storage.restore().registers[..4] == [0, 0, 0, 10]
}
