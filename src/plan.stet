// Finds the loops whose passes can be run side by side, one in each lane of a row, and plans how.
//
// Such a loop is a straight run of instructions, perhaps after a poll, that ends with a branch on a
// counter. It has at most one store. No pass depends on an earlier one, except through counters,
// sums and peaks. A peak is kept by a branch over a `mov`, which is the only other branch allowed.
import ./isa { Condition, Instruction, Operand, Operation, Register, RegisterSet }
import ./isa { has_register, register_count }
import ./loops { Usages }

// What to do for all the lanes of a batch. Each register has a row, with its value in each lane.
pub type Step =
  | spread(Operand, stride: i32)  // Fills the register's row, counting from the operand's value.
  | compute(Operation, to: Register, source: Register, Operand)

  // These go up one at a time from the operand's value in the first lane.
  | load_run(to: Register, Operand)
  | store_run(source: Register, Operand)
  | sense_run(to: Register, Operand)

  // These take the operand from its row.
  | load_each(to: Register, Operand)
  | store_each(source: Register, Operand)
  | sense_each(to: Register, Operand)
  | sum(to: Register, Operand, sign: i32)
  | peak(to: Register, source: Register, Order)  // Takes each value that `to` comes before.

  | keep(Register)                // Sets the register to its row's value in the last pass.
  | count(Register, stride: i32)  // Moves a counter on, past the whole batch.

// Any comparison but `eq` and `ne`, as a signed one of words that have some bits flipped.
pub data Order { flip: i32, or_equal: Bool }

pub spec fn Order.holds(self, x: i32, y: i32) -> Bool {
  if @or_equal { (x ^ @flip) <= (y ^ @flip) } else { (x ^ @flip) < (y ^ @flip) }
}

table order_of(condition: Condition) -> Order? {
  :lt        => Order { flip: 0, or_equal: false }
  :ge        => Order { flip: -1, or_equal: true }
  :ltu       => Order { flip: i32.min_value(), or_equal: false }
  :geu       => Order { flip: i32.max_value(), or_equal: true }
  :eq or :ne => none
}

fn Order.with_sides_swapped(self) -> Order { Order { ..self, flip: ~@flip } }

// The loop goes on at least while the counter comes before the limit. The counter's constant makes
// it the value that the first pass tests.
pub data Test { counter: Operand, stride: i32, order: Order, limit: Operand }

pub data Plan {
  steps: List<Step>,
  test: Test,
  size: Size,  // The most instructions in a pass, not counting the poll.
  poll_limit: i32?,
  store_offset: Size,  // The instructions before the store. It's 0 if there's no store.
}

// Returns a plan for the loop that ends at `last`, and where its first instruction is after any
// poll.
pub fn for_loop(code: [Instruction], live: [RegisterSet], last: Int) -> (Int, Plan)? {
  :branch(condition, source, operand, head) = code[last] else return none
  if head > last { return none }
  poll_limit = if code[head] is :poll(_, limit) { limit } else { none }
  first = Int(head) + Int(poll_limit is not none)
  body = code[first..last]

  var planner = Planner(try loops.usages_in(body, first))
  while planner.at < body.size {
    if body[planner.at] is :branch(skips, x, y, _) {
      try planner.add_peak(isa.opposite(skips), x, y, body[planner.at + 1])
    } else {
      try planner.add(body[planner.at])
    }
  }

  test = try test_of(condition, source, operand, planner.usages, body.size)
  for register in 0..register_count {
    if register != test.counter.register { planner.finish(Register(register), live[last]) }
  }

  store_offset = body.find_where(instruction => instruction is :store(_, _)) else 0

  // A `mov` that may be skipped would make the time of the store uncertain.
  if body[..store_offset].any(instruction => instruction.target() is not none) { return none }
  (first, Plan { steps: planner.steps, test, size: body.size + 1, poll_limit, store_offset })
}

type Planner {
  usages: Usages,
  at: Size = 0,  // The next instruction of the body.
  steps: List<Step> = [],

  // Whether each register's row has its value at this point of the pass.
  has_row: [Bool; register_count],
}

fn Planner.new(usages: Usages) -> Planner {
  var has_row = [false; register_count]
  has_row[0] = true
  Planner { usages, has_row }
}

// Returns none if the instruction needs something from an earlier pass.
fn Planner.add(edit self, instruction: Instruction) -> ()? {
  if instruction is :compute(_, to, _, _) and @usages.role(to) is :counter(_) {
    (@has_row[to], @at) = (false, @at + 1)
    return ()
  }

  step = try @step_for(instruction)
  match step {
    :compute(_, _, source, operand) | :store_each(source, operand) => {
      try @need_row(source)
      try @need_row(operand.register)
    }
    :load_each(_, operand) | :sense_each(_, operand) | :sum(_, operand, _) =>
      try @need_row(operand.register)
    :store_run(source, _) => try @need_row(source)
    else => {}
  }

  @push(step)
  ()
}

fn Planner.step_for(self, instruction: Instruction) -> Step? {
  match instruction {
    :compute(operation, to, source, operand) => match @as_sum(instruction) {
      some((term, sign)) => Step.sum(to, term, sign)
      none => :compute(operation, to, source, operand)
    }
    :load(to, address) => match @usages.as_run(address, @at) {
      some(start) => Step.load_run(to, start)
      none => :load_each(to, address)
    }
    :sense(to, number) => match @usages.as_run(number, @at) {
      some(start) => Step.sense_run(to, start)
      none => :sense_each(to, number)
    }
    :store(source, address) => match @usages.as_run(address, @at) {
      some(start) => Step.store_run(source, start)
      none => :store_each(source, address)
    }
    :halt | :jump(_) | :branch(_, _, _, _) | :checkpoint(_) | :poll(_, _) => none
  }
}

// Adds a `mov` that runs only if the condition holds. Returns none unless it keeps a peak.
fn Planner.add_peak(
  edit self,
  condition: Condition,
  x: Register,
  y: Operand,
  move: Instruction,
) -> ()? {
  :compute(_, to, _, _) = move else return none
  value = try move.as_move()
  if @usages.registers[to].writes > 1 { return none }
  order = if x == to and y == value {
    try order_of(condition)
  } else if x == value.register and y == Operand { register: to } {
    (try order_of(condition)).with_sides_swapped()
  } else {
    return none
  }

  try @need_row(value.register)
  @push(:peak(to, value.register, order))
  ()
}

// A sum or a peak never has a row, so a loop that reads one for anything else is turned down here.
fn Planner.need_row(edit self, register: Register) -> ()? {
  if @has_row[register] { return () }
  stride = match @usages.role(register) {
    :fixed => 0
    :counter(stride) => stride
    :other => return none
  }

  @push(:spread(@usages.from_start(Operand { register }, @at), stride))
  ()
}

// Leaves the register as the last pass would, unless nothing is going to read it.
fn Planner.finish(edit self, register: Register, live: RegisterSet) {
  match @usages.role(register) {
    :counter(stride) => @push(:count(register, stride))
    :other => if @has_row[register] and has_register(live, register) { @push(:keep(register)) }
    :fixed => {}
  }
}

fn Planner.push(edit self, step: Step) {
  @steps.push(step)
  match step {
    :spread(start, _) => @has_row[start.register] = true
    :compute(_, to, _, _)
      | :load_run(to, _)
      | :load_each(to, _)
      | :sense_run(to, _)
      | :sense_each(to, _) => (@has_row[to], @at) = (true, @at + 1)
    :store_run(_, _) | :store_each(_, _) | :sum(_, _, _) => @at += 1
    :peak(_, _, _) => @at += 2
    :keep(_) | :count(_, _) => {}
  }
}

// If the instruction adds to a register or takes from it, and nothing else writes that register,
// returns the term and its sign.
fn Planner.as_sum(self, instruction: Instruction) -> (Operand, i32)? {
  :compute(operation, to, source, operand) = instruction else return none
  if @usages.registers[to].writes > 1 { return none }
  match operation {
    :add if source == to => (operand, 1)
    :add if operand.register == to => (Operand { ..operand, register: source }, 1)
    :sub if source == to => (operand, -1)
    else => none
  }
}

// Returns none unless the branch at `at` compares a fixed limit with a counter that's heading for
// it.
fn test_of(
  condition: Condition,
  source: Register,
  operand: Operand,
  usages: Usages,
  at: Int,
) -> Test? {
  left = Operand { register: source }
  counter_is_left = usages.role(source) is :counter(_)
  (counter, limit) = if counter_is_left { (left, operand) } else { (operand, left) }
  :counter(stride) = usages.role(counter.register) else return none
  if stride == 0 or usages.role(limit.register) is not :fixed { return none }

  order = if condition is :ne {
    Order { flip: if stride > 0 { 0 } else { -1 }, or_equal: false }
  } else if counter_is_left {
    try order_of(condition)
  } else {
    (try order_of(condition)).with_sides_swapped()
  }

  is_rising = order.flip & 1 == 0
  if is_rising != (stride > 0) { return none }
  Test { counter: usages.from_start(counter, at), stride, order, limit }
}
