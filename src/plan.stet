// Finds the loops whose passes can be run side by side, one in each lane of a row, and plans how.
//
// Such a loop is a straight run of instructions, perhaps after a poll, that ends with a branch on a
// counter. It has at most one store. No pass depends on an earlier one, except through counters,
// sums and peaks. A peak is kept by a branch over a `mov`, which is the only other branch allowed.
import ./isa { Condition, Instruction, Operand, Operation, Register, RegisterSet }
import ./isa { has_register, register_count }
import ./loop_shape { LoopShape, Usages }
import ./plain { fetch, value_of }
import ./stages { Stage, a_write_can_be_passed, an_allowed_step_keeps_up, first_stage }
import ./stages { is_peak, is_sum, no_steps_reach_the_first_stage, reach }
import ./storage { Registers }

// What to do for all the lanes of a batch. Each register has a row, with its value in each lane.
pub type Step =
  | spread(Operand, stride: i32)  // Fills the register's row, counting from the operand's value.
  | compute(Operation, to: Register, source: Register, Operand)

  // These go up one at a time from the operand's value in the first lane.
  | load_run(to: Register, Operand)
  | store_run(source: Register, Operand)
  | sense_run(to: Register, Operand)

  // These take the operand from its row.
  | load_each(to: Register, Operand)
  | store_each(source: Register, Operand)
  | sense_each(to: Register, Operand)
  | sum(to: Register, Operand, sign: i32)
  | peak(to: Register, source: Register, Order)  // Takes each value that `to` comes before.

  | keep(Register)                // Sets the register to its row's value in the last pass.
  | count(Register, stride: i32)  // Moves a counter on, past the whole batch.

// Any comparison but `eq` and `ne`, as a signed one of words that have some bits flipped.
pub data Order { flip: i32, or_equal: Bool }

pub spec fn Order.holds(self, x: i32, y: i32) -> Bool {
  if @or_equal { (x ^ @flip) <= (y ^ @flip) } else { (x ^ @flip) < (y ^ @flip) }
}

proof fn order_matches(condition: Condition) {
  claim if order_of(condition) is some(order) {
    every x: i32 {
      every y: i32 {
        order.holds(x, y) == condition.holds(x, y)
          and order.with_sides_swapped().holds(y, x) == condition.holds(x, y)
      }
    }
  }
}

table order_of(condition: Condition) -> Order? {
  :lt        => Order { flip: 0, or_equal: false }
  :ge        => Order { flip: -1, or_equal: true }
  :ltu       => Order { flip: i32.min_value(), or_equal: false }
  :geu       => Order { flip: i32.max_value(), or_equal: true }
  :eq or :ne => none
}

fn Order.with_sides_swapped(self) -> Order { Order { ..self, flip: ~@flip } }

// The loop goes on at least while the counter comes before the limit. The counter's constant makes
// it the value that the first pass tests.
pub data Test { counter: Operand, stride: i32, order: Order, limit: Operand }

pub data Plan {
  steps: List<Step>,
  test: Test,
  size: Size,  // The most instructions in a pass, not counting the poll.
  poll_limit: i32?,
  store_offset: Size,  // The instructions before the store. It's 0 if there's no store.
  shape: ProofOnly<LoopShape>,
  stage: ProofOnly<Stage>,  // How far all the steps get.
}

// Whether this is a right plan for the loop that starts at its shape's first instruction.
pub spec fn Plan.is_for(self, code: [Instruction], live: [RegisterSet]) -> Bool {
  LoopShape { body, first, .. } = @shape
  last = first + body.size
  0 <= first
    and last < code.size
    and live.size == code.size
    and body == code[first..last]
    and @size == body.size + 1
    and code[last] is :branch(condition, source, operand, head)
    and (if @poll_limit is some(limit) {
      head == first - 1 and code[head] is :poll(_, its) and its == limit
    } else {
      head == first
    })
    and @test.is_for(condition, source, operand, @shape)
    and @does_whole_passes(live[last])
    and @has_store_offset()
}

// The steps leave every register that's needed as the last pass would, apart from the test's
// counter.
pub spec fn Plan.does_whole_passes(self, live: RegisterSet) -> Bool {
  reach(@steps, @stage, @shape) and @stage.at == @shape.body.size and every r: Register {
    role = @shape.usages.role(r)
    if r == @test.counter.register {
      not @stage.is_final[r]
    } else {
      @stage.is_final[r] or role is :fixed or (role is :other and not has_register(live, r))
    }
  }
}

pub spec fn Plan.has_store_offset(self) -> Bool {
  @store_offset <= @shape.body.size and every at in 0..@shape.body.size {
    if at < @store_offset {
      @shape.body[at] is :compute(_, _, _, _) | :load(_, _) | :sense(_, _)
    } else {
      at == @store_offset or @shape.body[at] is not :store(_, _)
    }
  }
}

// Whether the loop's last branch is taken whenever the counter comes before the limit.
pub spec fn Test.is_for(
  self,
  condition: Condition,
  source: Register,
  operand: Operand,
  shape: LoopShape,
) -> Bool {
  tested = counter_in(source, operand, shape)
  shape.body.size <= Int.max_value()
    and @counter == shape.usages.from_start(tested, shape.body.size)
    and shape.usages.role(tested.register) == :counter(@stride)
    and shape.usages.role(@limit.register) is :fixed
    and @order.suits(@stride)
    and every r: Registers {
      if @order.holds(value_of(tested, r), value_of(@limit, r)) {
        condition.holds(r[source], value_of(operand, r))
      }
    }
}

pub spec fn counter_in(source: Register, operand: Operand, shape: LoopShape) -> Operand {
  if shape.usages.role(source) is :counter(_) { Operand { register: source } } else { operand }
}

// Whether a counter with this stride goes through the order from first to last.
pub spec fn Order.suits(self, stride: i32) -> Bool {
  (stride > 0 and (@flip == 0 or @flip == i32.min_value()))
    or (stride < 0 and (@flip == -1 or @flip == i32.max_value()))
}

// Returns a plan for the loop that ends at `last`, and where its first instruction is after any
// poll.
pub fn for_loop(code: [Instruction], live: [RegisterSet], last: Int) -> (Int, Plan)? {
  claim if result is some((first, plan)) and live.size == code.size {
    plan.is_for(code, live) and plan.shape.first == first
  }

  :branch(condition, source, operand, head) = code[last] else return none
  if head > last { return none }
  poll_limit = if code[head] is :poll(_, limit) { limit } else { none }
  first = Int(head) + Int(poll_limit is not none)
  body = code[first..last]

  usages = try loop_shape.usages_in(body, first)
  spec shape = LoopShape { body, first, usages }
  var planner = Planner(usages, proof_only(shape))
  while planner.at < body.size {
    invariant planner.shape == shape and planner.is_tidy()

    if body[planner.at] is :branch(skips, x, y, _) {
      try planner.add_peak(isa.opposite(skips), x, y, body[planner.at + 1])
    } else {
      try planner.add(body[planner.at])
    }
  }

  test = try test_of(condition, source, operand, usages, body.size, proof_only(shape))
  needed = live[last]
  spec gathered = planner
  for register in 0..register_count {
    invariant planner.shape == shape
      and planner.at == body.size
      and planner.has_row == gathered.has_row
    invariant every r: Register {
      is_done = r < register and r != test.counter.register
      planner.is_final[r]
        == (gathered.is_final[r] or (is_done and gathered.has_to_finish(r, needed)))
    }

    if register != test.counter.register { planner.finish(Register(register), needed) }
  }

  store_offset = body.find_where(instruction => instruction is :store(_, _)) else 0

  // A `mov` that may be skipped would make the time of the store uncertain.
  if body[..store_offset].any(instruction => instruction.target() is not none) { return none }
  spec stage = planner.stage()
  (
    first,
    Plan {
      steps: planner.steps,
      test,
      size: body.size + 1,
      poll_limit,
      store_offset,
      shape: proof_only(shape),
      stage: proof_only(stage),
    },
  )
}

type Planner {
  usages: Usages,
  at: Size = 0,  // The next instruction of the body.
  steps: List<Step> = [],

  // Whether each register's row has its value at this point of the pass.
  has_row: [Bool; register_count],

  shape: ProofOnly<LoopShape>,
  is_final: ProofOnly<[Bool; register_count]> = proof_only([false; register_count]),
}
  claim @usages == @shape.usages and @at <= @shape.body.size and @has_row[0]
  claim reach(@steps, Stage { at: @at, has_row: @has_row, is_final: @is_final }, @shape)

spec fn Planner.stage(self) -> Stage { Stage { at: @at, has_row: @has_row, is_final: @is_final } }

// Each register that the pass has written so far, if it isn't a counter, has a row or was gathered.
spec fn Planner.is_tidy(self) -> Bool {
  every r: Register {
    usage = @usages.registers[r]
    is_written = usage.role is :other and usage.first_write < @at
    if @is_final[r] {
      is_written and usage.writes == 1 and not @has_row[r]
    } else {
      usage.role is not :other or @has_row[r] == is_written
    }
  }
}

spec fn Planner.has_to_finish(self, r: Register, live: RegisterSet) -> Bool {
  role = @usages.role(r)
  role is :counter(_) or (role is :other and @has_row[r] and has_register(live, r))
}

fn Planner.new(usages: Usages, shape: ProofOnly<LoopShape>) -> Planner {
  proved require shape.is_regular() and shape.usages == usages
  claim result.shape == shape and result.is_tidy()

  var has_row = [false; register_count]
  has_row[0] = true
  proof no_steps_reach_the_first_stage(shape)
  Planner { usages, has_row, shape }
}

// Returns none if the instruction needs something from an earlier pass.
fn Planner.add(edit self, instruction: Instruction) -> ()? {
  proved require @is_tidy() and @at < @shape.body.size and instruction == @shape.body[@at]
  claim @shape == old @shape and (result is none or @is_tidy())

  if instruction is :compute(_, to, _, _) and @usages.role(to) is :counter(_) {
    proof a_write_can_be_passed(@steps, to, @stage(), @shape)
    (@has_row[to], @at) = (false, @at + 1)
    return ()
  }

  step = try @step_for(instruction)
  match step {
    :compute(_, _, source, operand) | :store_each(source, operand) => {
      try @need_row(source)
      try @need_row(operand.register)
    }
    :load_each(_, operand) | :sense_each(_, operand) | :sum(_, operand, _) =>
      try @need_row(operand.register)
    :store_run(source, _) => try @need_row(source)
    else => {}
  }

  @push(step)
  ()
}

fn Planner.step_for(self, instruction: Instruction) -> Step? {
  match instruction {
    :compute(operation, to, source, operand) => match @as_sum(instruction) {
      some((term, sign)) => Step.sum(to, term, sign)
      none => :compute(operation, to, source, operand)
    }
    :load(to, address) => match @usages.as_run(address, @at) {
      some(start) => Step.load_run(to, start)
      none => :load_each(to, address)
    }
    :sense(to, number) => match @usages.as_run(number, @at) {
      some(start) => Step.sense_run(to, start)
      none => :sense_each(to, number)
    }
    :store(source, address) => match @usages.as_run(address, @at) {
      some(start) => Step.store_run(source, start)
      none => :store_each(source, address)
    }
    :halt | :jump(_) | :branch(_, _, _, _) | :checkpoint(_) | :poll(_, _) => none
  }
}

// Adds a `mov` that runs only if the condition holds. Returns none unless it keeps a peak.
fn Planner.add_peak(
  edit self,
  condition: Condition,
  x: Register,
  y: Operand,
  move: Instruction,
) -> ()? {
  proved require @is_tidy() and @at + 1 < @shape.body.size and move == @shape.body[@at + 1]
  proved require @shape.body[@at] is :branch(skips, left, right, _)
    and (isa.opposite(skips), left, right) == (condition, x, y)
  claim @shape == old @shape and (result is none or @is_tidy())

  :compute(_, to, _, _) = move else return none
  value = try move.as_move()
  if @usages.registers[to].writes > 1 { return none }
  order = if x == to and y == value {
    try order_of(condition)
  } else if x == value.register and y == Operand { register: to } {
    (try order_of(condition)).with_sides_swapped()
  } else {
    return none
  }

  proof order_matches(condition)
  try @need_row(value.register)
  @push(:peak(to, value.register, order))
  ()
}

// A sum or a peak never has a row, so a loop that reads one for anything else is turned down here.
fn Planner.need_row(edit self, register: Register) -> ()? {
  proved require @is_tidy()
  claim @is_tidy() and @shape == old @shape
  claim @stage()
    == if result is none { (old self).stage() } else { (old self).stage().with_row(register, true) }

  if @has_row[register] { return () }
  stride = match @usages.role(register) {
    :fixed => 0
    :counter(stride) => stride
    :other => return none
  }

  @push(:spread(@usages.from_start(Operand { register }, @at), stride))
  ()
}

// Leaves the register as the last pass would, unless nothing is going to read it.
fn Planner.finish(edit self, register: Register, live: RegisterSet) {
  proved require @at == @shape.body.size
    and not (@is_final[register] and @usages.role(register) is :counter(_))
  claim @shape == old @shape and @at == old @at and @has_row == old @has_row
  claim every r: Register {
    @is_final[r] == (old @is_final[r] or (r == register and @has_to_finish(r, live)))
  }

  match @usages.role(register) {
    :counter(stride) => @push(:count(register, stride))
    :other => if @has_row[register] and has_register(live, register) { @push(:keep(register)) }
    :fixed => {}
  }
}

fn Planner.push(edit self, step: Step) {
  proved require @stage().allows(step, @shape)
  proved require if step is :sum(to, _, _) | :peak(to, _, _) { not @has_row[to] } else { true }
  claim @stage() == (old self).stage().after(step) and @shape == old @shape

  proof an_allowed_step_keeps_up(@steps, step, @stage(), @shape)
  @is_final = proof_only(@stage().after(step).is_final)
  @steps.push(step)
  match step {
    :spread(start, _) => @has_row[start.register] = true
    :compute(_, to, _, _)
      | :load_run(to, _)
      | :load_each(to, _)
      | :sense_run(to, _)
      | :sense_each(to, _) => (@has_row[to], @at) = (true, @at + 1)
    :store_run(_, _) | :store_each(_, _) | :sum(_, _, _) => @at += 1
    :peak(_, _, _) => @at += 2
    :keep(_) | :count(_, _) => {}
  }
}

// If the instruction adds to a register or takes from it, and nothing else writes that register,
// returns the term and its sign.
fn Planner.as_sum(self, instruction: Instruction) -> (Operand, i32)? {
  claim if result is some((term, sign)) and instruction is :compute(_, to, _, _) {
    is_sum(instruction, to, term, sign) and @usages.registers[to].writes <= 1
  }

  :compute(operation, to, source, operand) = instruction else return none
  if @usages.registers[to].writes > 1 { return none }
  match operation {
    :add if source == to => (operand, 1)
    :add if operand.register == to => (Operand { ..operand, register: source }, 1)
    :sub if source == to => (operand, -1)
    else => none
  }
}

// Returns none unless the branch at `at` compares a fixed limit with a counter that's heading for
// it.
fn test_of(
  condition: Condition,
  source: Register,
  operand: Operand,
  usages: Usages,
  at: Int,
  shape: ProofOnly<LoopShape>,
) -> Test? {
  proved require shape.usages == usages and shape.body.size == at
  claim if result is some(test) { test.is_for(condition, source, operand, shape) }

  left = Operand { register: source }
  counter_is_left = usages.role(source) is :counter(_)
  (counter, limit) = if counter_is_left { (left, operand) } else { (operand, left) }
  :counter(stride) = usages.role(counter.register) else return none
  if stride == 0 or usages.role(limit.register) is not :fixed { return none }

  order = if condition is :ne {
    Order { flip: if stride > 0 { 0 } else { -1 }, or_equal: false }
  } else if counter_is_left {
    try order_of(condition)
  } else {
    (try order_of(condition)).with_sides_swapped()
  }

  is_rising = order.flip & 1 == 0
  if is_rising != (stride > 0) { return none }
  Test { counter: usages.from_start(counter, at), stride, order, limit }
}
