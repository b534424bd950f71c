test "a row's readings match the formula, even across crossings and the last number" (
  seed: u64,
  at: u32,
) {
  first = each(at, at | 1015, 0xffff_fff8)
  for k, word in row_from(seed, first) { expect word == reading(seed, first +% u32(k)) }
}

test "the log's readings match the formula, in any order" (seed: u64, start: u32, stride: i8) {
  var gauge = Gauge(seed), number = each(start, 0, 0xffff_ff00)
  for _ in 0..150 {
    expect gauge.read(number) == reading(seed, number)
    expect gauge.read_row(number) == row_from(seed, number)
    number = number +% u32.wrap(stride)
  }
}
