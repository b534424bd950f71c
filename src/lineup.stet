// A new order for a stretch, built a step at a time, with a register for each value.
import ./dependences { Dependences }
import ./isa { Destination, Instruction, Operand, Register, RegisterSet }
import ./isa { has_register, only_register, register_count }
import ./stretches { Value, result_of }

pub type Lineup {
  dependences: read Dependences,
  pub readonly order: List<Int> = [],
  pub readonly is_placed: List<Bool>,
  homes: List<Home>,      // One for each value.
  busy: RegisterSet = 0,  // The registers whose values are still to be read, and r0.
  contents: [Value; register_count] = [0; register_count],
  promised: RegisterSet = 0,  // Those that a final step will need.
}

// When only one reader is left, the sum of their offsets says which.
data Home { register: Register = 0, readers_left: Int, reader_sum: Int }

pub fn Lineup.new(dependences: Dependences) -> Lineup {
  homes = List.filled_by(dependences.readers.node_count, value => {
    readers = dependences.readers.successors(value)
    Home { readers_left: readers.size, reader_sum: readers.sum(reader => Int(reader)) }
  })

  var lineup = Lineup { dependences, is_placed: List.filled(dependences.steps.size, false), homes }
  for r in 0..register_count { lineup.put(r, Register(r)) }
  for step in dependences.steps {
    if step.is_final and step.instruction.destination() is some(to) {
      lineup.promised |= only_register(to)
    }
  }

  lineup
}

// How many registers a checkpoint would have to save here.
pub fn Lineup.live_count(self) -> Int { @busy.count_ones() - 1 }

// Adds a step, once those that it needs are placed. Returns false if its result has no register.
pub fn Lineup.place(edit self, offset: Int) -> Bool {
  step = @dependences.steps[offset]
  @count_reader(offset, -1)
  if step.instruction.destination() is some(own) {
    register = @register_for(offset, own) else {
      @count_reader(offset, 1)
      return false
    }

    @put(result_of(offset), register)
  }

  @order.push(offset)
  @is_placed[offset] = true
  true
}

// Takes back all but the first `size` steps.
pub fn Lineup.truncate(edit self, size: Int) {
  while @order.size > size and @order.pop() is some(offset) {
    @busy &= ~@written_by(offset)
    @count_reader(offset, 1)
    @is_placed[offset] = false
  }
}

// The values that are in registers, and still to be read.
pub fn Lineup.held(self) -> List<Value> {
  var found = List<Value>()
  for r, value in @contents {
    if has_register(@busy, u8(r)) { found.push(value) }
  }

  found
}

// Whether one of the step's inputs is in a register that the stretch will free.
pub fn Lineup.holds_input_of(self, offset: Int) -> Bool {
  @dependences.steps[offset].inputs.any(
    value => @contents[@homes[value].register] == value and not @dependences.outlasts(value)
  )
}

// Looks among the steps that are all that keeps some register busy.
pub fn Lineup.find_last_reader(self, is_wanted: fn(Int) -> Bool) -> Int? {
  for r, value in @contents {
    Home { readers_left, reader_sum, .. } = @homes[value]
    is_last = has_register(@busy, u8(r)) and readers_left == 1 and reader_sum < @is_placed.size
    if is_last and is_wanted(reader_sum) { return reader_sum }
  }

  none
}

pub fn Lineup.code(self) -> List<Instruction> {
  @order.map(offset => {
    step = @dependences.steps[offset]
    (to, x) = (@homes[result_of(offset)].register, @homes[step.inputs[0]].register)
    y = Operand { ..step.instruction.inputs().1, register: @homes[step.inputs[1]].register }
    match step.instruction {
      :compute(operation, _, _, _) => Instruction.compute(operation, to, x, y)
      :load(_, _) => Instruction.load(to, y)
      :sense(_, _) => Instruction.sense(to, y)
      :store(_, _) => Instruction.store(x, y)
      else => panic("a stretch has an instruction that can't move")
    }
  })
}

fn Lineup.put(edit self, value: Value, register: Register) {
  @homes[value].register = register
  @contents[register] = value
  @busy &= ~only_register(register)
  if @homes[value].readers_left > 0 { @busy |= only_register(register) }
}

fn Lineup.count_reader(edit self, offset: Int, change: Int) {
  [x, y] = @dependences.steps[offset].inputs
  for value in [x, y] {
    @homes[value].readers_left += change
    @homes[value].reader_sum += change * offset
    @put(value, @homes[value].register)
    if x == y { break }
  }
}

fn Lineup.read_by(self, offset: Int) -> RegisterSet {
  [x, y] = @dependences.steps[offset].inputs
  only_register(@homes[x].register) | only_register(@homes[y].register)
}

fn Lineup.written_by(self, offset: Int) -> RegisterSet {
  if @dependences.steps[offset].instruction.destination() is none { return 0 }
  only_register(@homes[result_of(offset)].register)
}

// A result goes in the register that it was written with, if that's free.
fn Lineup.register_for(edit self, offset: Int, own: Destination) -> Register? {
  free = ~@busy
  if has_register(free, own) { return own }
  if free == 0 { return none }
  if not @dependences.steps[offset].is_final {
    best = if free & ~@promised == 0 { free } else { free & ~@promised }
    return Register(best.trailing_zeros())
  }

  for other in 1..register_count {
    if has_register(free, u8(other)) and @exchange(own, u8(other), offset) { return own }
  }

  none
}

// Swaps two registers in all the steps since both were last free, which frees `taken` for the
// result of step `next`. Returns false if they've never been free together.
fn Lineup.exchange(edit self, taken: Register, free: Register, next: Int) -> Bool {
  pair = only_register(taken) | only_register(free)
  var busy = @busy | @read_by(next), since = @order.size
  while busy & pair != 0 {
    if since == 0 { return false }
    since -= 1
    busy &= ~@written_by(@order[since])

    // A step reads its inputs before it writes, so the two may be free just in between.
    if busy & pair != 0 { busy |= @read_by(@order[since]) }
  }

  for place in since..@order.size {
    offset = @order[place]
    if @written_by(offset) & pair != 0 { @homes[result_of(offset)].register ^= taken ^ free }
  }

  @put(@contents[taken], free)
  true
}
