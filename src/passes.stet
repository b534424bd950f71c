// A regular loop's passes, one after another, and what its shape says about them. Nothing here is
// compiled.
import ./batch { counted }
import ./isa { Memory, Operand, Register, address_of, lane_count }
import ./liveness { writes_register }
import ./loop_shape { LoopShape }
import ./plain { Core, execute, fetch, value_of }
import ./storage { Registers }

// The passes that start from these registers and this memory, as if the loop never ended.
pub spec data Passes { shape: LoopShape, seed: u64, registers: Registers, memory: Memory }

pub spec fn Passes.is_regular(self) -> Bool { @shape.is_regular() and @registers[0] == 0 }

// The machine in pass k, once the first j instructions of the body have been run or skipped.
pub spec fn Passes.core(self, k: Int, j: Int) -> Core {
  decreases (max(k, 0), max(j, 0))

  LoopShape { body, first, .. } = @shape
  if j <= 0 and k <= 0 {
    return Core { at: first, registers: @registers, memory: @memory }
  }

  if j <= 0 { return Core { ..@core(k - 1, body.size), at: first } }
  before = @core(k, j - 1)
  if before.at == first + j - 1 { execute(fetch(body, j - 1), @seed, before) } else { before }
}

// How many of those j instructions pass k skips.
pub spec fn Passes.skips(self, k: Int, j: Int) -> Int {
  claim 0 <= result <= max(j, 0)

  if j <= 0 {
    0
  } else {
    @skips(k, j - 1) + Int(@core(k, j - 1).at != @shape.first + j - 1)
  }
}

// The same for the first n passes together.
pub spec fn Passes.skipped(self, n: Int, j: Int) -> Int {
  claim result >= 0

  if n <= 0 { 0 } else { @skipped(n - 1, j) + @skips(n - 1, j) }
}

pub proof fn goes_straight(p: Passes, k: Int, j: Int) {
  spec at = p.core(k, j).at

  require p.is_regular(), 0 <= j <= p.shape.body.size

  claim at == p.shape.first + j or (at == p.shape.first + j + 1 and not p.shape.always_reaches(j))

  if j > 0 { goes_straight(p, k, j - 1) }
}

pub proof fn register_is_left_alone(p: Passes, r: Register, k: Int, from: Int, to: Int) {
  require 0 <= from <= to <= p.shape.body.size
  require every j in from..to { not writes_register(p.shape.body[j], r) }
  claim p.core(k, to).registers[r] == p.core(k, from).registers[r]

  if to > from { register_is_left_alone(p, r, k, from, to - 1) }
}

// A register that has one write carries its value from that to the same point of the next pass.
pub proof fn only_write_carries(p: Passes, r: Register, k: Int) {
  spec j = p.shape.usages.registers[r].first_write

  require p.is_regular(), p.shape.usages.registers[r].writes == 1, k >= 0

  claim every i in 0..=j { p.core(k, i).registers[r] == p.core(k, 0).registers[r] }
  claim every i in j + 1..=p.shape.body.size {
    p.core(k, i).registers[r] == p.core(k + 1, 0).registers[r]
  }

  prove every i in j + 1..=p.shape.body.size {
    p.core(k, i).registers[r] == p.core(k + 1, 0).registers[r]
  } by {
    register_is_left_alone(p, r, k, i, p.shape.body.size)
  }
}

pub proof fn operand_counts(p: Passes, operand: Operand, stride: i32, k: Int, j: Int) {
  spec start = value_of(p.shape.usages.from_start(operand, j), p.registers)

  require p.is_regular(), p.shape.stride_of(operand.register) == stride
  require k >= 0, 0 <= j <= p.shape.body.size

  claim value_of(operand, p.core(k, j).registers) == counted(start, stride, k)

  register_counts(p, operand.register, stride, k)
  register_counts(p, operand.register, stride, k + 1)
  if p.shape.usages.role(operand.register) is :fixed {
    register_is_left_alone(p, operand.register, k, 0, j)
  } else {
    only_write_carries(p, operand.register, k)
  }
}

pub proof fn register_counts(p: Passes, r: Register, stride: i32, k: Int) {
  require p.is_regular(), p.shape.stride_of(r) == stride, k >= 0
  claim p.core(k, 0).registers[r] == counted(p.registers[r], stride, k)

  if k > 0 {
    register_counts(p, r, stride, k - 1)
    register_moves_on(p, r, stride, k - 1)
  }
}

proof fn register_moves_on(p: Passes, r: Register, stride: i32, k: Int) {
  require p.is_regular(), p.shape.stride_of(r) == stride, k >= 0
  claim p.core(k + 1, 0).registers[r] == p.core(k, 0).registers[r] +% stride

  if p.shape.usages.role(r) is :fixed {
    register_is_left_alone(p, r, k, 0, p.shape.body.size)
  } else {
    j = p.shape.usages.registers[r].first_write
    only_write_carries(p, r, k)
    goes_straight(p, k, j)
    r0_stays_zero(p, k, j)
    prove p.core(k, j + 1).registers[r] == p.core(k, j).registers[r] +% stride
  }
}

pub proof fn r0_stays_zero(p: Passes, k: Int, j: Int) {
  decreases (max(k, 0), max(j, 0))
  claim p.core(k, j).registers[0] == p.registers[0]

  if j > 0 {
    r0_stays_zero(p, k, j - 1)
  } else if k > 0 {
    r0_stays_zero(p, k - 1, p.shape.body.size)
  }
}

pub proof fn memory_is_left_alone(p: Passes, k: Int, from: Int, to: Int) {
  require 0 <= from <= to, not p.shape.has_store(from, to)
  claim p.core(k, to).memory == p.core(k, from).memory

  if to > from { memory_is_left_alone(p, k, from, to - 1) }
}

pub proof fn memory_never_changes(p: Passes, k: Int, j: Int) {
  require not p.shape.has_store(0, p.shape.body.size), k >= 0, 0 <= j <= p.shape.body.size
  claim p.core(k, j).memory == p.memory

  if k > 0 { memory_never_changes(p, k - 1, p.shape.body.size) }
}

// The address that instruction j loads or stores in pass k.
pub spec fn Passes.address(self, k: Int, j: Int) -> u16 {
  :load(_, y) | :store(_, y) = fetch(@shape.body, j) else return 0
  address_of(value_of(y, @core(k, j).registers))
}

// All that a pass does to memory is its one store.
pub proof fn pass_stores(p: Passes, k: Int, store_at: Int) {
  spec core = p.core(k, store_at)

  require p.is_regular(), k >= 0, fetch(p.shape.body, store_at) is :store(_, _)

  claim core.memory == p.core(k, 0).memory
  claim p.core(k + 1, 0).memory == execute(p.shape.body[store_at], p.seed, core).memory

  goes_straight(p, k, store_at)
  memory_is_left_alone(p, k, 0, store_at)
  memory_is_left_alone(p, k, store_at + 1, p.shape.body.size)
}

proof fn word_is_left_alone(p: Passes, store_at: Int, address: u16, from: Int, to: Int) {
  require p.is_regular(), fetch(p.shape.body, store_at) is :store(_, _), 0 <= from <= to
  require every k in from..to { p.address(k, store_at) != address }
  claim p.core(to, 0).memory[address] == p.core(from, 0).memory[address]

  if to > from {
    word_is_left_alone(p, store_at, address, from, to - 1)
    pass_stores(p, to - 1, store_at)
  }
}

proof fn lanes_are_apart(p: Passes, j: Int, store_at: Int, k: Int, other: Int) {
  require p.is_regular(), 0 <= k < lane_count, 0 <= other < lane_count
  require fetch(p.shape.body, j) is :load(_, _), fetch(p.shape.body, store_at) is :store(_, _)
  claim other == k or p.address(other, store_at) != p.address(k, j)

  if p.shape.body[j] is :load(_, from) and p.shape.body[store_at] is :store(_, to) {
    operand_counts(p, from, 1, k, j)
    operand_counts(p, to, 1, other, store_at)
  }
}

// A load gets the same word whether the other lanes' stores have all been done, or none has.
pub proof fn load_ignores_other_lanes(p: Passes, lanes: Int, k: Int, j: Int) {
  spec address = p.address(k, j)

  require p.is_regular(), 0 <= k < lanes <= lane_count
  require fetch(p.shape.body, j) is :load(_, _)

  claim p.core(k, j).memory[address]
    == if p.shape.has_store(0, j) { p.core(lanes, 0).memory[address] } else { p.memory[address] }

  if p.shape.body.find_where(instruction => instruction is :store(_, _)) is some(store_at) {
    prove every other in 0..lanes { other == k or p.address(other, store_at) != address } by {
      lanes_are_apart(p, j, store_at, k, other)
    }

    if store_at < j {
      memory_is_left_alone(p, k, j, p.shape.body.size)
      word_is_left_alone(p, store_at, address, k + 1, lanes)
    } else {
      memory_is_left_alone(p, k, 0, j)
      word_is_left_alone(p, store_at, address, 0, k)
    }
  } else {
    memory_never_changes(p, k, j)
  }
}
