// The monitor's instruction set, and what each operation computes.
//
// There are no computed jumps, so every path through a program can be seen in its code.

pub const register_count = 16
pub const memory_words = 1 << 16

pub type Memory = [i32; memory_words]

// As many words as the emulator can work on at once.
pub const lane_count = 16
pub type Row = [i32; lane_count]

// r0 always reads as zero, so it can't be a destination.
pub type Register = u8 where it < register_count
pub type Destination = u8 where 1 <= it < register_count

// Bit n stands for register n.
pub type RegisterSet = u16

// The position of an instruction in its program.
pub type Target = u32

// A register plus a constant. With r0 it's a plain constant, and with 0 a plain register.
pub data Operand { register: Register = 0, constant: i32 = 0 }

pub type Operation = add | sub | mul | div | rem | bit_and | bit_or | bit_xor | shl | shr | sar

// `ltu` and `geu` compare words as unsigned numbers.
pub type Condition = eq | ne | lt | ge | ltu | geu

pub type Instruction =
  | halt
  | compute(Operation, Destination, Register, Operand)
  | load(Destination, Operand)
  | store(Register, Operand)
  | sense(Destination, Operand)  // Fetches the strain reading that has the operand's number.
  | jump(Target)
  | branch(Condition, Register, Operand, Target)
  | checkpoint(RegisterSet)
  | poll(RegisterSet, i32)  // A checkpoint that's skipped until the region's timer passes a limit.

pub fn Operation.mnemonic(self) -> Text { @name.trim_prefix("bit_") }

pub fn Condition.mnemonic(self) -> Text { "b{@name}" }

// Arithmetic wraps, and a shift uses the low five bits of its count. Nothing traps: a division by
// zero gives -1, and leaves the whole dividend as its remainder.
pub inline fn Operation.apply(self, x: i32, y: i32) -> i32 {
  match self {
    :add => x +% y
    :sub => x -% y
    :mul => x *% y
    :div => if y == 0 { -1 } else { i32.wrap(Int(x) / Int(y)) }
    :rem => if y == 0 { x } else { i32(Int(x) % Int(y)) }
    :bit_and => x & y
    :bit_or => x | y
    :bit_xor => x ^ y
    :shl => x <<% (y & 31)
    :shr => i32.wrap(u32.wrap(x) >> (y & 31))
    :sar => x >> (y & 31)
  }
}

pub inline fn Condition.holds(self, x: i32, y: i32) -> Bool {
  match self {
    :eq => x == y
    :ne => x != y
    :lt => x < y
    :ge => x >= y
    :ltu => u32.wrap(x) < u32.wrap(y)
    :geu => u32.wrap(x) >= u32.wrap(y)
  }
}

pub table opposite(condition: Condition) -> Condition {
  :eq  => :ne
  :ne  => :eq
  :lt  => :ge
  :ge  => :lt
  :ltu => :geu
  :geu => :ltu
}

pub proof fn opposite_holds_otherwise(condition: Condition, x: i32, y: i32) {
  claim opposite(condition).holds(x, y) != condition.holds(x, y)
}

// The address bus has 16 lines, so addresses wrap around memory.
pub fn address_of(word: i32) -> u16 { u16.wrap(word) }

pub fn has_register(set: RegisterSet, register: Register) -> Bool { (set >> register) & 1 == 1 }

pub fn only_register(register: Register) -> RegisterSet { u16(1) << register }

pub fn Instruction.target(self) -> Target? {
  if self is :jump(target) | :branch(_, _, _, target) { target } else { none }
}

// Whether the instruction that follows this one can run next.
pub fn Instruction.falls_through(self) -> Bool { self is not :halt | :jump(_) }

// Whether the instruction may take a checkpoint.
pub fn Instruction.can_save(self) -> Bool { self is :checkpoint(_) | :poll(_, _) }

// Whether it's one of the program's own instructions, short of its halt.
pub spec fn Instruction.is_work(self) -> Bool { self is not :halt and not @can_save() }

// Whether it only works on registers and memory, so that it can be part of a stretch.
pub fn Instruction.is_movable(self) -> Bool {
  self is :compute(_, _, _, _) | :load(_, _) | :store(_, _) | :sense(_, _)
}

pub fn Instruction.destination(self) -> Destination? {
  if self is :compute(_, to, _, _) | :load(to, _) | :sense(to, _) { to } else { none }
}

// The register and the operand that it reads. r0 stands in for any that it doesn't have.
pub fn Instruction.inputs(self) -> (Register, Operand) {
  match self {
    :compute(_, _, x, y) | :store(x, y) | :branch(_, x, y, _) => (x, y)
    :load(_, y) | :sense(_, y) => (0, y)
    :halt | :jump(_) | :checkpoint(_) | :poll(_, _) => (0, Operand {})
  }
}

// If all that the instruction does is set a register to an operand, returns that operand.
pub fn Instruction.as_move(self) -> Operand? {
  :compute(operation, _, source, operand) = self else return none
  match (operation, source, operand.register) {
    (:add, 0, _) => operand
    (:add, _, 0) => Operand { register: source, constant: operand.constant }
    (:sub, _, 0) => Operand { register: source, constant: 0 -% operand.constant }
    else => none
  }
}
