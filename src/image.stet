// A program as bytes: "PCUT", a 32-bit count of instructions, and then eight bytes for each.
// Numbers are little-endian, and a field that an instruction doesn't use has to be zero.
//
//   byte 0     the opcode
//   byte 1     the register that's read (low four bits), and the operand's register (high four)
//   bytes 2-3  the destination register, the branch target or the set of registers to save
//   bytes 4-7  the operand's constant, or a poll's limit
must not panic

import ./isa { Condition, Destination, Instruction, Operand, Operation, Register }
import ./program { Program, max_instructions }

const magic = "PCUT"
const header_size = 8
const instruction_size = 8

pub const max_bytes = header_size + max_instructions * instruction_size

const halt_opcode: u8 = 0x00
const load_opcode: u8 = 0x01
const store_opcode: u8 = 0x02
const sense_opcode: u8 = 0x03
const jump_opcode: u8 = 0x04
const checkpoint_opcode: u8 = 0x05
const poll_opcode: u8 = 0x06
const first_compute_opcode: u8 = 0x10  // One for each Operation, in order.
const first_branch_opcode: u8 = 0x20   // One for each Condition, in order.

pub type Damaged = not_an_image | wrong_size | bad_instruction(Size)

Damaged is Shown {
  fn text(self) -> LogLine {
    match self {
      :not_an_image => "this isn't a program image (`powercut asm` makes one)"
      :wrong_size => "the image isn't the size that its header gives"
      :bad_instruction(at) => "instruction {at} isn't one that the machine has"
    }
  }
}

data Fields { opcode: u8, source: Register = 0, extra: u16 = 0, operand: Operand = Operand {} }

// Whether the bytes are an image of exactly this code.
pub spec fn is_image(bytes: [u8], code: [Instruction]) -> Bool {
  bytes.size == header_size + code.size * instruction_size
    and bytes.starts_with(magic)
    and bytes.load_le32(magic.size) == code.size
    and every at in 0..code.size { instruction_at(bytes, at) == code[at] }
}

spec fn instruction_at(bytes: [u8], at: Int) -> Instruction? {
  start = header_size + at * instruction_size
  if 0 <= start <= bytes.size - instruction_size {
    decode_instruction(bytes.load_le64(start))
  } else {
    none
  }
}

pub proof fn an_image_reads_back(program: Program) {
  claim decode(encode(program)).code == program.code
}

pub fn encode(program: Program) -> List<u8> {
  claim is_image(result, program.code) and result.size <= max_bytes

  var bytes = copy magic.bytes
  bytes.put_le32(u32(program.code.size))
  for at, instruction in program.code {
    invariant bytes.size == header_size + at * instruction_size
    invariant every done in 0..at { instruction_at(bytes, done) == program.code[done] }

    bytes.put_le64(encode_instruction(instruction))
  }

  bytes
}

pub fn decode(bytes: [u8]) -> Program {
  claim every program: Program {
    if is_image(bytes, program.code) { succeeds and result.code == program.code }
  }

  claim if succeeds { is_image(bytes, result.code) }

  if bytes.size < header_size or not bytes.starts_with(magic) { fail Damaged.not_an_image }
  count = Int(bytes.load_le32(magic.size))
  if bytes.size != header_size + count * instruction_size { fail Damaged.wrong_size }

  var code = List<Instruction>()
  for at in 0..count {
    invariant code.size == at and every done in 0..at { instruction_at(bytes, done) == code[done] }

    word = bytes.load_le64(header_size + at * instruction_size)
    code.push(decode_instruction(word) else fail Damaged.bad_instruction(at))
  }

  Program(code)
}

spec fn has_short_target(instruction: Instruction) -> Bool {
  if instruction.target() is some(target) { target < 1 << 16 } else { true }
}

fn encode_instruction(instruction: Instruction) -> u64 {
  proved require has_short_target(instruction)
  claim decode_instruction(result) == instruction

  pack(to_fields(instruction))
}

fn decode_instruction(word: u64) -> Instruction? {
  fields = unpack(word)
  instruction = try from_fields(fields)

  // These differ if a field that the instruction doesn't use isn't zero.
  if to_fields(instruction) == fields { instruction } else { none }
}

fn pack(fields: Fields) -> u64 {
  claim unpack(result) == fields by bits

  u64(fields.opcode)
    | (u64(fields.source) << 8)
    | (u64(fields.operand.register) << 12)
    | (u64(fields.extra) << 16)
    | (u64(u32.wrap(fields.operand.constant)) << 32)
}

fn unpack(word: u64) -> Fields {
  Fields {
    opcode: u8.wrap(word),
    source: u8((word >> 8) & 15),
    extra: u16.wrap(word >> 16),
    operand: Operand { register: u8((word >> 12) & 15), constant: i32.wrap(word >> 32) },
  }
}

fn to_fields(instruction: Instruction) -> Fields {
  proved require has_short_target(instruction)

  match instruction {
    :halt => Fields { opcode: halt_opcode }
    :load(to, operand) => Fields { opcode: load_opcode, extra: to, operand }
    :store(source, operand) => Fields { opcode: store_opcode, source, operand }
    :sense(to, operand) => Fields { opcode: sense_opcode, extra: to, operand }
    :jump(target) => Fields { opcode: jump_opcode, extra: u16(target) }
    :checkpoint(saved) => Fields { opcode: checkpoint_opcode, extra: saved }
    :poll(saved, limit) => Fields {
      opcode: poll_opcode,
      extra: saved,
      operand: Operand { constant: limit },
    }
    :compute(operation, to, source, operand) => Fields {
      opcode: first_compute_opcode + u8(Int(operation)),
      source,
      extra: to,
      operand,
    }
    :branch(condition, source, operand, target) => Fields {
      opcode: first_branch_opcode + u8(Int(condition)),
      source,
      extra: u16(target),
      operand,
    }
  }
}

fn from_fields(fields: Fields) -> Instruction? {
  Fields { opcode, source, extra, operand } = fields
  if Operation.all.get(Int(opcode) - first_compute_opcode) is some(operation) {
    return :compute(operation, try Destination.of(extra), source, operand)
  }

  if Condition.all.get(Int(opcode) - first_branch_opcode) is some(condition) {
    return :branch(condition, source, operand, extra)
  }

  match opcode {
    image.halt_opcode => :halt
    image.load_opcode => :load(try Destination.of(extra), operand)
    image.store_opcode => :store(source, operand)
    image.sense_opcode => :sense(try Destination.of(extra), operand)
    image.jump_opcode => :jump(extra)
    image.checkpoint_opcode => :checkpoint(extra)
    image.poll_opcode => :poll(extra, operand.constant)
    else => none
  }
}
