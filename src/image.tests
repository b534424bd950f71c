import ./program { Invalid, max_instructions }

fn image_of(words: [u64]) -> List<u8> {
  var bytes = copy "PCUT".bytes
  bytes.put_le32(u32(words.size))
  for word in words { bytes.put_le64(word) }
  bytes
}

// Worked by hand from the layout.
test encode_instruction {
  :halt                                         => 0
  :load(3, Operand { register: 2, constant: 9 }) => 0x00000009_0003_20_01
  :store(3, Operand { constant: -1 })           => 0xffffffff_0000_03_02
  :sense(15, Operand { register: 1 })           => 0x00000000_000f_10_03
  :jump(65_535)                                 => 0x00000000_ffff_00_04
  :checkpoint(0b110)                            => 0x00000000_0006_00_05
  :poll(0b110, 200)                             => 0x000000c8_0006_00_06
  :compute(:sar, 1, 2, Operand { register: 3 }) => 0x00000000_0001_32_1a
  :branch(:geu, 1, Operand { constant: 64 }, 7) => 0x00000040_0007_01_25
}

test "a program reads back as it was written" (instructions: List<Instruction>) {
  code = instructions.filter(each => (each.target() else 0) == 0) + [:halt]
  expect decode(encode(Program(code))).code == code
}

test "an image that's cut short or runs on is refused" {
  bytes = image_of([0x0003_20_01, 0, 0])
  expect decode(bytes) succeeds
  expect decode(bytes[..each(0..8)]) fails Damaged.not_an_image
  expect decode(bytes[..each(8..32)]) fails Damaged.wrong_size
  expect decode(bytes + [0]) fails Damaged.wrong_size
}

test "an unknown opcode, a stray bit, and a write to r0 or r16 are refused" {
  word: u64 = each(0x07, 0x1b, 0x26, 0x01_00, 0x0000_00_01, 0x0010_00_01)
  expect decode(image_of([0, word, 0])) fails Damaged.bad_instruction(1)
}

test "code that could run off its end is refused" {
  expect decode(image_of([])) fails Invalid.empty
  expect decode(image_of([0x20])) fails Invalid.open_end
  expect decode(image_of([0, 0x0002_00_04])) fails Invalid.stray_target(1)
}

test "the machine holds 65,536 instructions" {
  expect decode(image_of(List.filled(max_instructions, u64(0)))) succeeds
  expect decode(image_of(List.filled(max_instructions + 1, u64(0)))) fails Invalid.too_long(65_537)
}
