// A program in the form that the emulator runs fastest. There's an op for each instruction, at the
// same position, and its kind alone says what to do. Choosing what to do takes as long as doing it,
// so a kind may take in the next few ops too. Those keep kinds of their own, for a branch or a
// restore that lands on them.
import ./charge { Firmware, are_long_enough, is_long_enough }
import ./isa { Condition, Instruction, Operand, Operation, Register, RegisterSet }
import ./liveness
import ./plan { Plan }
import ./program { Program }
import ./storage { transfer_cycles }

// A kind that ends in `_constant` is for an operand with no register.
pub type Kind =
  | add
  | sub
  | mul
  | div
  | rem
  | bit_and
  | bit_or
  | bit_xor
  | shl
  | shr
  | sar
  | add_constant
  | and_constant
  | shr_constant
  | load
  | load_constant
  | store
  | store_constant
  | sense
  | jump
  | beq
  | bne
  | blt
  | bge
  | bltu
  | bgeu
  | poll
  | checkpoint
  | early_checkpoint  // One that's sure to be followed by another, or a halt, in a known time.
  | halt
  // Stands for the first instruction of a loop that has a plan, whose number is its constant.
  | sweep

  // These run two or three ops, and `fused` says which. `get` and `put` have constant addresses.
  | load_save_store
  | add_save_put
  | sub_save_put
  | offset_save_put
  | save_store
  | save_put
  | load_store
  | add_put
  | sub_put
  | offset_put
  | mask_put
  | put_put
  | store_offset
  | get_get
  | load_add
  | get_add
  | get_sub
  | get_offset
  | get_mask
  | mask_load
  | shift_load
  | shift_mask
  | offset_mask
  | offset_offset
  | sense_offset
  | offset_blt
  | offset_bne

  // These load a word, add to it and store it back, without or with a checkpoint before the store.
  | update
  | update_saving
  | update_constant
  | update_constant_saving

// The most ops that one kind runs.
pub const max_fused = 4

// The fields that a kind doesn't use are zero.
pub data Op {
  kind: Kind,
  to: Register = 0,
  source: Register = 0,
  base: Register = 0,  // The operand's register.
  constant: i32 = 0,   // The operand's constant, or a poll's limit.
  extra: u16 = 0,      // The branch's target, or the set of registers to save.
  cycles: u8 = 0,      // What that save takes.
}

pub type Code {
  pub readonly ops: List<Op>,
  pub readonly plans: List<Plan>,
  pub readonly firmware: ProofOnly<Firmware>,
  pub readonly waits: ProofOnly<List<i32?>>,
  pub readonly unfused: ProofOnly<List<Op>>,  // The ops, before any kind takes in the next few.
}
  claim @firmware.is_valid() and are_long_enough(@waits, @firmware.code)
  claim @ops.size == @firmware.code.size + max_fused - 1 and @unfused.size == @ops.size
  claim every at in 0..@firmware.code.size { is_fused(@ops[at], @unfused, at) }
  claim every at in 0..@firmware.code.size {
    stands_for(@unfused[at], at, @firmware, @waits, @plans)
  }
  claim every at in @firmware.code.size..@ops.size { @unfused[at].kind is :halt }

pub spec fn is_fused(op: Op, unfused: [Op], at: Int) -> Bool {
  0 <= at <= unfused.size - max_fused
    and op == Op { ..unfused[at], kind: kind_for(unfused[at..at + max_fused]) }
}

pub spec fn stands_for(op: Op, at: Int, firmware: Firmware, waits: [i32?], plans: [Plan]) -> Bool {
  if op.kind is not :sweep { return is_decoded(op, at, firmware.code, waits) }
  plans.get(op.constant) is some(plan)
    and plan.is_for(firmware.code, firmware.live)
    and plan.shape.first == at
}

pub spec fn is_decoded(op: Op, at: Int, code: [Instruction], waits: [i32?]) -> Bool {
  0 <= at < code.size
    and if op.kind is :early_checkpoint {
      code[at] is :checkpoint(saved)
        and op.extra == saved
        and op.cycles == transfer_cycles(saved)
        and waits.get(at + 1) is some(some(wait))
        and op.constant == at + op.cycles + wait
    } else {
      is_op_for(op, code[at])
    }
}

// Whether the op does what the instruction does, given that r0 is zero.
pub spec fn is_op_for(op: Op, instruction: Instruction) -> Bool {
  Op { kind, to, source, base, constant, extra, cycles } = op
  operand = Operand { register: base, constant }
  match instruction {
    :compute(operation, into, x, y) => into == to and match kind {
      :add_constant => base == 0 and instruction.as_move() == Operand { register: source, constant }
      :and_constant => base == 0 and (operation, x, y) == (Operation.bit_and, source, operand)
      :shr_constant => base == 0 and (operation, x, y) == (Operation.shr, source, operand)
      else => kind == computation_kind(operation) and (x, y) == (source, operand)
    }
    :load(into, y) =>
      (into, y) == (to, operand) and (kind is :load or (kind is :load_constant and base == 0))
    :store(x, y) =>
      (x, y) == (source, operand) and (kind is :store or (kind is :store_constant and base == 0))
    :sense(into, y) => (into, y) == (to, operand) and kind is :sense
    :jump(target) => kind is :jump and extra == target
    :branch(condition, x, y, target) =>
      kind == branch_kind(condition) and (x, y) == (source, operand) and extra == target
    :poll(saved, limit) =>
      kind is :poll and (extra, constant) == (saved, limit) and cycles == transfer_cycles(saved)
    :checkpoint(saved) =>
      kind is :checkpoint and extra == saved and cycles == transfer_cycles(saved)
    :halt => kind is :halt
  }
}

pub fn Code.new(program: Program) -> Code {
  claim result.firmware.code == program.code

  code = program.code[..]
  (live, waits) = (liveness.live_registers(code), cycles_until_saved(code))
  spec firmware = Firmware { code, live }
  var ops = decode(code, waits)
  plans = plan_loops(code, live, edit ops, proof_only(waits))

  // The padding lets any op look at those that follow it.
  ops.grow_by(max_fused - 1, Op { kind: :halt })
  spec unfused = ops
  for at in 0..code.size {
    // Going forward means that each kind is chosen from ops that haven't been fused yet.
    invariant ops.size == unfused.size
      and every later in at..ops.size { ops[later] == unfused[later] }

    ops[at].kind = kind_for(ops[at..at + max_fused])
  }

  Code {
    ops,
    plans,
    firmware: proof_only(firmware),
    waits: proof_only(waits),
    unfused: proof_only(unfused),
  }
}

// The kind that runs as many of these ops as it can, starting with the first.
fn kind_for(next: [Op]) -> Kind {
  require next.size == max_fused
  claim never panics

  is_constant = next[0].kind is :load_constant
  if is_update(next[0], next[1], next[2]) {
    return if is_constant { :update_constant } else { :update }
  }

  if next[2].kind is :early_checkpoint and is_update(next[0], next[1], next[3]) {
    return if is_constant { :update_constant_saving } else { :update_saving }
  }

  fused(next[0].kind, next[1].kind, next[2].kind) else next[0].kind
}

fn is_update(load: Op, add: Op, store: Op) -> Bool {
  word = load.to
  load.kind is :load | :load_constant
    and add.kind is :add | :add_constant
    and store.kind is :store | :store_constant
    and (add.to, add.source, store.source) == (word, word, word)
    and (store.base, store.constant) == (load.base, load.constant)
    and load.base != word
    and add.base != word
}

table fused(first: Kind, second: Kind, third: Kind) -> Kind? {
  :load             | :early_checkpoint | :store          => :load_save_store
  :add              | :early_checkpoint | :store_constant => :add_save_put
  :sub              | :early_checkpoint | :store_constant => :sub_save_put
  :add_constant     | :early_checkpoint | :store_constant => :offset_save_put
  :early_checkpoint | :store            | _               => :save_store
  :early_checkpoint | :store_constant   | _               => :save_put
  :load             | :store            | _               => :load_store
  :add              | :store_constant   | _               => :add_put
  :sub              | :store_constant   | _               => :sub_put
  :add_constant     | :store_constant   | _               => :offset_put
  :and_constant     | :store_constant   | _               => :mask_put
  :store_constant   | :store_constant   | _               => :put_put
  :store            | :add_constant     | _               => :store_offset
  :load_constant    | :load_constant    | _               => :get_get
  :load             | :add              | _               => :load_add
  :load_constant    | :add              | _               => :get_add
  :load_constant    | :sub              | _               => :get_sub
  :load_constant    | :add_constant     | _               => :get_offset
  :load_constant    | :and_constant     | _               => :get_mask
  :and_constant     | :load             | _               => :mask_load
  :shr_constant     | :load             | _               => :shift_load
  :shr_constant     | :and_constant     | _               => :shift_mask
  :add_constant     | :and_constant     | _               => :offset_mask
  :add_constant     | :add_constant     | _               => :offset_offset
  :sense            | :add_constant     | _               => :sense_offset
  :add_constant     | :blt              | _               => :offset_blt
  :add_constant     | :bne              | _               => :offset_bne
  _                 | _                 | _               => none
}

fn plan_loops(
  code: [Instruction],
  live: [RegisterSet],
  edit ops: [Op],
  waits: ProofOnly<List<i32?>>,
) -> List<Plan> {
  spec firmware = Firmware { code, live }
  proved require live.size == code.size and ops.size == code.size
  proved require every at in 0..code.size { stands_for(ops[at], at, firmware, waits, []) }
  claim every at in 0..code.size { stands_for(ops[at], at, firmware, waits, result) }

  var plans = List<Plan>()
  for last in 0..code.size {
    (first, found) = plan.for_loop(code, live, last) else continue
    ops[first] = Op { kind: :sweep, constant: i32(plans.size) }
    plans.push(found)
  }

  plans
}

// If a charge is sure to last until the next checkpoint is complete, this one can never be
// restored, so there's no need to copy its registers. Its constant is the least such deadline.
fn decode(code: [Instruction], waits: [i32?]) -> List<Op> {
  claim result.size == code.size
  claim every at in 0..code.size { is_decoded(result[at], at, code, waits) }

  var ops = List<Op>()
  ops.reserve(code.size + max_fused - 1)
  for at, instruction in code {
    var op = op_for(instruction)
    if instruction is :checkpoint(saved) and waits[at + 1] is some(wait) {
      (op.kind, op.constant) = (:early_checkpoint, i32(at + transfer_cycles(saved) + wait))
    }

    ops.push(op)
  }

  ops
}

// The most that it can take to run from each instruction to the end of a checkpoint or a halt. It's
// none if a poll may come first, or if the way there may go back more than once.
fn cycles_until_saved(code: [Instruction]) -> List<i32?> {
  claim are_long_enough(result, code)

  var waits = List<i32?>.filled(code.size, none)
  for _ in 0..2 {
    // A wait is right as soon as it's set, so stopping after two rounds only leaves some unknown.
    invariant are_long_enough(waits, code)

    for at in reverse 0..code.size {
      if waits[at] is none { waits[at] = wait_at(code[at], at, waits) }
    }
  }

  waits
}

fn wait_at(instruction: Instruction, at: Int, waits: [i32?]) -> i32? {
  proved require every each in waits { each is none or (each is some(wait) and wait >= 1) }
  claim if result is some(wait) { is_long_enough(wait, instruction, at, waits) }

  match instruction {
    :checkpoint(saved) => i32(transfer_cycles(saved))
    :halt => 1
    :poll(_, _) => none
    :jump(target) => 1 + try waits[target]
    :branch(_, _, _, target) => 1 + max(try waits[target], try waits[at + 1])
    :compute(_, _, _, _) | :load(_, _) | :store(_, _) | :sense(_, _) => 1 + try waits[at + 1]
  }
}

fn op_for(instruction: Instruction) -> Op {
  claim is_op_for(result, instruction)

  match instruction {
    :compute(_, to, _, _) if instruction.as_move() is some(from) => Op {
      kind: :add_constant,
      to,
      source: from.register,
      constant: from.constant,
    }
    :compute(operation, to, source, operand) => Op { ..computation(operation, source, operand), to }
    :load(to, Operand { register: 0, constant }) => Op { kind: :load_constant, to, constant }
    :load(to, operand) => Op { ..with_operand(:load, operand), to }
    :store(source, Operand { register: 0, constant }) => Op {
      kind: :store_constant,
      source,
      constant,
    }
    :store(source, operand) => Op { ..with_operand(:store, operand), source }
    :sense(to, operand) => Op { ..with_operand(:sense, operand), to }
    :jump(target) => Op { kind: :jump, extra: u16(target) }
    :branch(condition, source, operand, target) => Op {
      ..with_operand(branch_kind(condition), operand),
      source,
      extra: u16(target),
    }
    :poll(saved, limit) => Op {
      kind: :poll,
      constant: limit,
      extra: saved,
      cycles: u8(transfer_cycles(saved)),
    }
    :checkpoint(saved) => Op { kind: :checkpoint, extra: saved, cycles: u8(transfer_cycles(saved)) }
    :halt => Op { kind: :halt }
  }
}

fn with_operand(kind: Kind, operand: Operand) -> Op {
  Op { kind, base: operand.register, constant: operand.constant }
}

fn computation(operation: Operation, source: Register, operand: Operand) -> Op {
  Operand { register, constant } = operand
  match (operation, register) {
    (:bit_and, 0) => Op { kind: :and_constant, source, constant }
    (:shr, 0) => Op { kind: :shr_constant, source, constant }
    else => Op { ..with_operand(computation_kind(operation), operand), source }
  }
}

table computation_kind(operation: Operation) -> Kind {
  :add     => :add
  :sub     => :sub
  :mul     => :mul
  :div     => :div
  :rem     => :rem
  :bit_and => :bit_and
  :bit_or  => :bit_or
  :bit_xor => :bit_xor
  :shl     => :shl
  :shr     => :shr
  :sar     => :sar
}

table branch_kind(condition: Condition) -> Kind {
  :eq  => :beq
  :ne  => :bne
  :lt  => :blt
  :ge  => :bge
  :ltu => :bltu
  :geu => :bgeu
}
