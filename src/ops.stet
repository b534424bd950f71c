// A program in the form that the emulator runs fastest. There's an op for each instruction, at the
// same position, and its kind alone says what to do.
import ./isa { Condition, Instruction, Operand, Operation, Register }
import ./program { Program }
import ./storage { transfer_cycles }

// A kind that ends in `_constant` is for an operand with no register.
pub type Kind =
  | add
  | sub
  | mul
  | div
  | rem
  | bit_and
  | bit_or
  | bit_xor
  | shl
  | shr
  | sar
  | add_constant
  | and_constant
  | shr_constant
  | load
  | store
  | sense
  | jump
  | beq
  | bne
  | blt
  | bge
  | bltu
  | bgeu
  | poll
  | checkpoint
  | halt

// The fields that a kind doesn't use are zero.
pub data Op {
  kind: Kind,
  to: Register = 0,
  source: Register = 0,
  base: Register = 0,  // The operand's register.
  constant: i32 = 0,   // The operand's constant, or a poll's limit.
  extra: u16 = 0,      // The branch's target, or the set of registers to save.
  cycles: u8 = 0,      // What that save takes.
}

pub type Code { pub readonly ops: List<Op> }

pub fn Code.new(program: Program) -> Code { Code { ops: program.code.map(op_for) } }

fn op_for(instruction: Instruction) -> Op {
  match instruction {
    :compute(operation, to, source, operand) => Op { ..computation(operation, source, operand), to }
    :load(to, operand) => Op { ..with_operand(:load, operand), to }
    :store(source, operand) => Op { ..with_operand(:store, operand), source }
    :sense(to, operand) => Op { ..with_operand(:sense, operand), to }
    :jump(target) => Op { kind: :jump, extra: u16(target) }
    :branch(condition, source, operand, target) => Op {
      ..with_operand(branch_kind(condition), operand),
      source,
      extra: u16(target),
    }
    :poll(saved, limit) => Op {
      kind: :poll,
      constant: limit,
      extra: saved,
      cycles: u8(transfer_cycles(saved)),
    }
    :checkpoint(saved) => Op { kind: :checkpoint, extra: saved, cycles: u8(transfer_cycles(saved)) }
    :halt => Op { kind: :halt }
  }
}

fn with_operand(kind: Kind, operand: Operand) -> Op {
  Op { kind, base: operand.register, constant: operand.constant }
}

fn computation(operation: Operation, source: Register, operand: Operand) -> Op {
  Operand { register, constant } = operand
  match (operation, source, register) {
    (:add, _, 0) => Op { kind: :add_constant, source, constant }
    (:add, 0, _) => Op { kind: :add_constant, source: register, constant }
    (:sub, _, 0) => Op { kind: :add_constant, source, constant: 0 -% constant }
    (:bit_and, _, 0) => Op { kind: :and_constant, source, constant }
    (:shr, _, 0) => Op { kind: :shr_constant, source, constant }
    else => Op { ..with_operand(computation_kind(operation), operand), source }
  }
}

table computation_kind(operation: Operation) -> Kind {
  :add     => :add
  :sub     => :sub
  :mul     => :mul
  :div     => :div
  :rem     => :rem
  :bit_and => :bit_and
  :bit_or  => :bit_or
  :bit_xor => :bit_xor
  :shl     => :shl
  :shr     => :shr
  :sar     => :sar
}

table branch_kind(condition: Condition) -> Kind {
  :eq  => :beq
  :ne  => :bne
  :lt  => :blt
  :ge  => :bge
  :ltu => :bltu
  :geu => :bgeu
}
