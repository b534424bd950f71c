// The shape that a loop has to have before its passes can be run side by side: a straight run of
// instructions with at most one store, whose only branches skip a `mov`.
import ./isa { Instruction, Operand, Register, lane_count, register_count }
import ./liveness { writes_register }
import ./plain { fetch }

// What a loop does with a register.
pub type Role =
  | fixed
  | counter(stride: i32)  // Its only write adds a constant.
  | other

pub data Usage { role: Role = :fixed, writes: Int = 0, first_write: Int = 0 }
pub data Usages { registers: [Usage; register_count] }

// The body leaves out any poll before it and the branch that ends it. It starts at `first`.
pub spec data LoopShape { body: List<Instruction>, first: Int, usages: Usages }

pub spec fn LoopShape.is_regular(self) -> Bool {
  @body.size <= Int.max_value()
    and (every at in 0..@body.size { is_straight(@body, @first, at) })
    and (every r: Register { @usages.registers[r].describes(r, @body, 0) })
    and are_independent(@body, @usages)
}

// Whether every pass runs this instruction.
pub spec fn LoopShape.always_reaches(self, j: Int) -> Bool {
  0 <= j <= @body.size and fetch(@body, j - 1) is not :branch(_, _, _, _)
}

// What a register goes up by in each pass, if that's always the same.
pub spec fn LoopShape.stride_of(self, r: Register) -> i32? {
  match @usages.role(r) {
    :fixed => 0
    :counter(stride) => stride
    :other => none
  }
}

pub spec fn LoopShape.has_store(self, from: Int, to: Int) -> Bool {
  any j in from..to { fetch(@body, j) is :store(_, _) }
}

spec fn is_straight(body: [Instruction], first: Int, at: Int) -> Bool {
  0 <= at < body.size and match body[at] {
    :compute(_, _, _, _) | :load(_, _) | :sense(_, _) | :store(_, _) => true
    :branch(_, _, _, target) =>
      target == first + at + 2 and at + 1 < body.size and is_copy(body[at + 1])
    else => false
  }
}

// Whether all that the instruction does is copy one register to another.
pub fn is_copy(instruction: Instruction) -> Bool {
  :compute(_, to, _, _) = instruction else return false
  instruction.as_move() is some(from) and from.register != to and from.constant == 0
}

// Whether this is how the instructions from `from` on use the register.
spec fn Usage.describes(self, r: Register, body: [Instruction], from: Int) -> Bool {
  if @role is :fixed {
    return @writes == 0 and every at in max(from, 0)..body.size { not writes_register(body[at], r) }
  }

  @writes >= 1
    and max(from, 0) <= @first_write < body.size
    and writes_register(body[@first_write], r)
    and (every at in max(from, 0)..body.size {
      if writes_register(body[at], r) { at == @first_write or (at > @first_write and @writes > 1) }
    })
    and if @role is :counter(stride) {
      @writes == 1 and body[@first_write].as_move() == Operand { register: r, constant: stride }
    } else {
      true
    }
}

// Returns none unless the body is regular. Going backward finds an inner loop at once.
pub fn usages_in(body: [Instruction], first: Int) -> Usages? {
  claim if result is some(usages) { LoopShape { body, first, usages }.is_regular() }

  var usages = Usages { registers: [Usage {}; register_count] }
  for at, instruction in reverse body {
    invariant every r: Register { usages.registers[r].describes(r, body, at) }

    skips_one = instruction is :branch(_, _, _, target) and target == first + at + 2
    if skips_one and at + 1 < body.size and is_copy(body[at + 1]) { continue }
    if instruction is :store(_, _) { continue }
    :compute(_, to, _, _) | :load(to, _) | :sense(to, _) = instruction else return none
    writes = usages.registers[to].writes + 1
    role: Role = match instruction.as_move() {
      some(from) if from.register == to and writes == 1 => :counter(from.constant)
      else => :other
    }

    usages.registers[to] = Usage { role, writes, first_write: at }
  }

  if accesses_are_independent(body, usages) { usages } else { none }
}

pub fn Usages.role(self, register: Register) -> Role { @registers[register].role }

// What the operand is at this point of a pass, in terms of its register's value at the pass's
// start.
pub fn Usages.from_start(self, operand: Operand, at: Int) -> Operand {
  usage = @registers[operand.register]
  added = if usage.role is :counter(stride) and usage.first_write < at { stride } else { 0 }
  Operand { ..operand, constant: operand.constant +% added }
}

// The same, if the operand goes up by one in each pass.
pub fn Usages.as_run(self, operand: Operand, at: Int) -> Operand? {
  if @role(operand.register) == :counter(1) { @from_start(operand, at) } else { none }
}

// Whether there's at most one store, and no lane can load a word that another lane stores.
spec fn are_independent(body: [Instruction], usages: Usages) -> Bool {
  every store_at in 0..body.size {
    every at in 0..body.size {
      if body[store_at] is :store(_, to) { can_go_beside(body[at], at, to, store_at, usages) }
    }
  }
}

fn accesses_are_independent(body: [Instruction], usages: Usages) -> Bool {
  claim if result { are_independent(body, usages) }

  store_at = body.find_where(instruction => instruction is :store(_, _)) else return true
  :store(_, to) = body[store_at] else return true
  every at in 0..body.size { can_go_beside(body[at], at, to, store_at, usages) }
}

fn can_go_beside(
  instruction: Instruction,
  at: Int,
  stored: Operand,
  store_at: Int,
  usages: Usages,
) -> Bool {
  if instruction is :store(_, _) { return at == store_at }
  :load(_, loaded) = instruction else return true
  from = usages.as_run(loaded, at) else return false
  to = usages.as_run(stored, store_at) else return false
  distance = Int(i16.wrap(from.constant -% to.constant))
  from.register == to.register and (distance == 0 or distance.abs() >= lane_count)
}
