// Finds the loops whose passes can be run side by side, one in each lane of a row, and plans how.
//
// Such a loop is a straight run of instructions, perhaps after a poll, that ends with a branch on a
// counter. It has at most one store. No pass depends on an earlier one, except through counters,
// sums and peaks. A peak is kept by a branch over a `mov`, which is the only other branch allowed.
import ./isa { Condition, Instruction, Operand, Operation, Register, RegisterSet }
import ./isa { has_register, lane_count, register_count }

// What to do for all the lanes of a batch. Each register has a row, with its value in each lane.
pub type Step =
  | spread(Operand, stride: i32)  // Fills the register's row, counting from the operand's value.
  | compute(Operation, to: Register, source: Register, Operand)

  // These go up one at a time from the operand's value in the first lane.
  | load_run(to: Register, Operand)
  | store_run(source: Register, Operand)
  | sense_run(to: Register, Operand)

  // These take the operand from its row.
  | load_each(to: Register, Operand)
  | store_each(source: Register, Operand)
  | sense_each(to: Register, Operand)
  | sum(to: Register, Operand, sign: i32)
  | peak(to: Register, source: Register, Order)  // Takes each value that `to` comes before.

  | keep(Register)                // Sets the register to its row's value in the last pass.
  | count(Register, stride: i32)  // Moves a counter on, past the whole batch.

// Any comparison but `eq` and `ne`, as a signed one of words that have some bits flipped.
pub data Order { flip: i32, or_equal: Bool }

pub spec fn Order.holds(self, x: i32, y: i32) -> Bool {
  if @or_equal { (x ^ @flip) <= (y ^ @flip) } else { (x ^ @flip) < (y ^ @flip) }
}

table order_of(condition: Condition) -> Order? {
  :lt        => Order { flip: 0, or_equal: false }
  :ge        => Order { flip: -1, or_equal: true }
  :ltu       => Order { flip: i32.min_value(), or_equal: false }
  :geu       => Order { flip: i32.max_value(), or_equal: true }
  :eq or :ne => none
}

fn Order.with_sides_swapped(self) -> Order { Order { ..self, flip: ~@flip } }

// The loop goes on at least while the counter comes before the limit. The counter's constant makes
// it the value that the first pass tests.
pub data Test { counter: Operand, stride: i32, order: Order, limit: Operand }

pub data Plan {
  steps: List<Step>,
  test: Test,
  size: Size,  // The most instructions in a pass, not counting the poll.
  poll_limit: i32?,
  store_offset: Size,  // The instructions before the store. It's 0 if there's no store.
}

// Returns a plan for the loop that ends at `last`, and where its first instruction is after any
// poll.
pub fn for_loop(code: [Instruction], live: [RegisterSet], last: Int) -> (Int, Plan)? {
  :branch(condition, source, operand, head) = code[last] else return none
  if head > last { return none }
  poll_limit = if code[head] is :poll(_, limit) { limit } else { none }
  first = Int(head) + Int(poll_limit is not none)
  body = code[first..last]

  var planner = try Planner.of(body, first)
  var at = 0
  while at < body.size {
    if body[at] is :branch(skips, x, y, _) {
      try planner.add_peak(isa.opposite(skips), x, y, body[at + 1])
      at += 2
    } else {
      try planner.add(body[at])
      at += 1
    }
  }

  test = try planner.test_of(condition, source, operand)
  if not planner.accesses_are_independent() { return none }

  var steps = planner.steps
  for register, role in planner.roles {
    if role is :counter(stride) and register != test.counter.register {
      steps.push(:count(Register(register), stride))
    } else if role is :other and planner.has_row[register] {
      if has_register(live[last], Register(register)) { steps.push(:keep(Register(register))) }
    }
  }

  store_offset = body.find_where(instruction => instruction is :store(_, _)) else 0

  // A `mov` that may be skipped would make the time of the store uncertain.
  if body[..store_offset].any(instruction => instruction.target() is not none) { return none }
  (first, Plan { steps, test, size: body.size + 1, poll_limit, store_offset })
}

// What a loop does with a register.
type Role =
  | fixed
  | counter(stride: i32)  // Its only write adds a constant.
  | other

type Planner {
  roles: [Role; register_count],
  writes: [Int; register_count],
  steps: List<Step> = [],

  // What this pass has added to each counter so far.
  offsets: [i32; register_count] = [0; register_count],

  // Whether each register's row has its value at this point of the pass.
  has_row: [Bool; register_count] = [false; register_count],
}

// Returns none unless the body is a straight run, apart from branches over one instruction. Going
// backward finds an inner loop at once.
fn Planner.of(body: [Instruction], first: Int) -> Planner? {
  var roles = [Role.fixed; register_count], writes = [0; register_count]
  for at, instruction in reverse body {
    skips_one = instruction is :branch(_, _, _, target) and target == first + at + 2
    if (skips_one and at + 1 < body.size) or instruction is :store(_, _) { continue }
    :compute(_, to, _, _) | :load(to, _) | :sense(to, _) = instruction else return none
    writes[to] += 1
    roles[to] = match instruction.as_move() {
      some(from) if from.register == to and writes[to] == 1 => :counter(from.constant)
      else => :other
    }
  }

  var planner = Planner { roles, writes }
  planner.has_row[0] = true
  planner
}

// Returns none if the instruction needs something from an earlier pass.
fn Planner.add(edit self, instruction: Instruction) -> ()? {
  match instruction {
    :compute(_, to, _, _) if @roles[to] is :counter(stride) => {
      @offsets[to] = stride
      @has_row[to] = false
    }
    :compute(operation, to, source, operand) => if @as_sum(instruction) is some((term, sign)) {
      try @need_row(term.register)
      @steps.push(:sum(to, term, sign))
    } else {
      try @need_row(source)
      try @need_row(operand.register)
      @set_row(to, :compute(operation, to, source, operand))
    }
    :load(to, address) => if @as_run(address) is some(start) {
      @set_row(to, :load_run(to, start))
    } else {
      try @need_row(address.register)
      @set_row(to, :load_each(to, address))
    }
    :sense(to, number) => if @as_run(number) is some(start) {
      @set_row(to, :sense_run(to, start))
    } else {
      try @need_row(number.register)
      @set_row(to, :sense_each(to, number))
    }
    :store(source, address) => {
      try @need_row(source)
      if @as_run(address) is some(start) {
        @steps.push(:store_run(source, start))
      } else {
        try @need_row(address.register)
        @steps.push(:store_each(source, address))
      }
    }
    :halt | :jump(_) | :branch(_, _, _, _) | :checkpoint(_) | :poll(_, _) => return none
  }

  ()
}

// Adds an instruction that runs only if the condition holds. Returns none unless it keeps a peak.
fn Planner.add_peak(
  edit self,
  condition: Condition,
  x: Register,
  y: Operand,
  move: Instruction,
) -> ()? {
  :compute(_, to, _, _) = move else return none
  value = try move.as_move()
  if @writes[to] > 1 or value.register == to or value.constant != 0 { return none }
  order = if x == to and y == value {
    try order_of(condition)
  } else if x == value.register and y == Operand { register: to } {
    (try order_of(condition)).with_sides_swapped()
  } else {
    return none
  }

  try @need_row(value.register)
  @steps.push(:peak(to, value.register, order))
  ()
}

fn Planner.set_row(edit self, to: Register, step: Step) {
  @steps.push(step)
  @has_row[to] = true
}

// A sum or a peak never has a row, so a loop that reads one for anything else is turned down here.
fn Planner.need_row(edit self, register: Register) -> ()? {
  if @has_row[register] { return () }
  stride = match @roles[register] {
    :fixed => 0
    :counter(stride) => stride
    :other => return none
  }

  @set_row(register, :spread(Operand { register, constant: @offsets[register] }, stride))
  ()
}

// If the operand goes up by one in each pass, returns its value in terms of the pass's start.
fn Planner.as_run(self, operand: Operand) -> Operand? {
  if @roles[operand.register] == :counter(1) { @from_start(operand) } else { none }
}

fn Planner.from_start(self, operand: Operand) -> Operand {
  Operand { ..operand, constant: operand.constant +% @offsets[operand.register] }
}

// If the instruction adds to a register or takes from it, and nothing else writes that register,
// returns the term and its sign.
fn Planner.as_sum(self, instruction: Instruction) -> (Operand, i32)? {
  :compute(operation, to, source, operand) = instruction else return none
  if @writes[to] > 1 { return none }
  match operation {
    :add if source == to => (operand, 1)
    :add if operand.register == to => (Operand { ..operand, register: source }, 1)
    :sub if source == to => (operand, -1)
    else => none
  }
}

// Returns none unless the branch compares a fixed limit with a counter that's heading for it.
fn Planner.test_of(self, condition: Condition, source: Register, operand: Operand) -> Test? {
  left = Operand { register: source }
  counter_is_left = @roles[source] is :counter(_)
  (counter, limit) = if counter_is_left { (left, operand) } else { (operand, left) }
  :counter(stride) = @roles[counter.register] else return none
  if stride == 0 or @roles[limit.register] is not :fixed { return none }

  order = if condition is :ne {
    Order { flip: if stride > 0 { 0 } else { -1 }, or_equal: false }
  } else if counter_is_left {
    try order_of(condition)
  } else {
    (try order_of(condition)).with_sides_swapped()
  }

  is_rising = order.flip & 1 == 0
  if is_rising != (stride > 0) { return none }
  Test { counter: @from_start(counter), stride, order, limit }
}

// Whether no lane can load a word that another lane stores, and there's at most one store.
fn Planner.accesses_are_independent(self) -> Bool {
  stores = @steps.filter(step => step is :store_run(_, _) | :store_each(_, _))
  [store] = stores else return stores.is_empty()
  @steps.all(step => match (step, store) {
    (:load_run(_, from), :store_run(_, to)) if from.register == to.register => {
      distance = Int(i16.wrap(from.constant -% to.constant))
      distance == 0 or distance.abs() >= lane_count
    }
    else => step is not :load_run(_, _) | :load_each(_, _)
  })
}
