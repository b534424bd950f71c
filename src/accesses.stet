// Works out which addresses each load and store can reach, by running the program on intervals
// until they stop growing. Nothing is assumed about a word that comes from memory.
import ./flow
import ./gauge
import ./interval { Interval, any_word, exactly }
import ./isa { Condition, Instruction, Operand, Register, RegisterSet, register_count }
import ./liveness

pub type Access = nothing | reads(Interval) | writes(Interval)

// How often a register's bounds may grow at the end of a loop before they're given up. Each loop
// around it usually takes two of these.
const max_growths = 8

data Bounds { registers: [Interval; register_count] }

// What's known on arriving at each instruction. A register that isn't live there can't affect any
// address, so it's left out, which saves most of the room.
type States {
  live: List<RegisterSet>,
  is_reached: List<Bool>,
  starts: List<u32>,  // Where each instruction's entries begin, in the lists below.
  intervals: List<Interval>,
  growths: List<u8>,  // Counted only until they're over `max_growths`.
}

fn States.new(take live: List<RegisterSet>) -> States {
  count = live.size
  var starts = List.filled(count, u32(0)), size = 0
  for at, registers in live {
    starts[at] = u32(size)
    size += registers.count_ones()
  }

  States {
    live,
    is_reached: List.filled(count, false),
    starts,
    intervals: List.filled(size, any_word),
    growths: List.filled(size, 0),
  }
}

// Calls `visit` with each register that's live at an instruction, and the place of its entry.
inline fn for_each_entry(live: RegisterSet, start: u32, visit: fn(Register, Int)) {
  var rest = live, place = Int(start)
  while rest != 0 {
    visit(Register(rest.trailing_zeros()), place)
    (rest, place) = (rest & (rest - 1), place + 1)
  }
}

fn States.bounds_at(self, at: Int) -> Bounds {
  var bounds = Bounds { registers: [any_word; register_count] }
  bounds.registers[0] = exactly(0)
  for_each_entry(@live[at], @starts[at], (register, place) => {
    bounds.registers[register] = @intervals[place]
  })

  bounds
}

// Returns an Access for each instruction. One that can never run accesses nothing.
pub fn find(code: [Instruction]) -> List<Access> { find_from(code, liveness.live_registers(code)) }

fn find_from(code: [Instruction], take live: List<RegisterSet>) -> List<Access> {
  states = analyze(code, live)
  List.filled_by(code.size, at => match (code[at], states.is_reached[at]) {
    (:load(_, address), true) => Access.reads(states.bounds_at(at).of(address).addresses())
    (:store(_, address), true) => :writes(states.bounds_at(at).of(address).addresses())
    else => :nothing
  })
}

fn analyze(code: [Instruction], take live: List<RegisterSet>) -> States {
  depths = flow.loop_depths(code)
  var states = States(live)
  _ = states.merge(0, Bounds { registers: [exactly(0); register_count] }, Role { goes_back: false })

  // Taking the earliest instruction first lets a loop settle before the code that follows it.
  var due = Heap<Int>(), is_due = List.filled(code.size, false)
  due.push(0, (a, b) => a < b)
  while due.pop((a, b) => a < b) is some(at) {
    is_due[at] = false
    before = states.bounds_at(at)
    before.step(code[at], at, (next, arriving) => {
      has_changed = states.merge(next, arriving, role_of(code[next], next, depths))
      if has_changed and not replace(edit is_due[next], true) { due.push(next, (a, b) => a < b) }
    })
  }

  states
}

fn Bounds.of(self, operand: Operand) -> Interval {
  interval.apply(:add, @registers[operand.register], exactly(operand.constant))
}

fn Bounds.setting(self, register: Register, values: Interval) -> Bounds {
  var changed = self
  changed.registers[register] = values
  changed
}

// Calls `go_to` with each instruction that can follow the one at `at`, and the bounds on that path.
fn Bounds.step(self, instruction: Instruction, at: Int, go_to: fn(Int, Bounds)) {
  match instruction {
    :halt => {}
    :compute(operation, to, source, operand) =>
      go_to(at + 1, @setting(to, interval.apply(operation, @registers[source], @of(operand))))
    :load(to, _) => go_to(at + 1, @setting(to, any_word))
    :sense(to, _) => go_to(at + 1, @setting(to, Interval { low: 0, high: gauge.max_reading }))
    :store(_, _) | :checkpoint(_) | :poll(_, _) => go_to(at + 1, self)
    :jump(target) => go_to(target, self)
    :branch(condition, source, operand, target) => {
      if @assuming(condition, source, operand) is some(taken) { go_to(target, taken) }
      if @assuming(isa.opposite(condition), source, operand) is some(rest) { go_to(at + 1, rest) }
    }
  }
}

fn Bounds.assuming(self, condition: Condition, source: Register, operand: Operand) -> Bounds? {
  (left, right) = try interval.assume(condition, @registers[source], @of(operand))
  narrowed = @setting(source, left)
  if operand.constant == 0 { narrowed.setting(operand.register, right) } else { narrowed }
}

// An instruction's part in a loop. `compared` is set if it may decide whether the loop goes on.
data Role { goes_back: Bool, compared: (Register, Operand)? = none }

fn role_of(instruction: Instruction, at: Int, depths: [i32]) -> Role {
  match instruction {
    :branch(_, source, operand, target) if target <= at or depths[target] < depths[at] => Role {
      goes_back: target <= at,
      compared: (source, operand),
    }
    :jump(target) => Role { goes_back: target <= at }
    else => Role { goes_back: false }
  }
}

// What a loop's test compares the register with, which is a good guess at where it will stop.
fn Role.limit_for(self, register: Int, bounds: Bounds) -> Interval? {
  (source, operand) = try @compared
  if register == source { return bounds.of(operand) }
  if register == operand.register and operand.constant == 0 {
    bounds.registers[source]
  } else {
    none
  }
}

// Widens a state to cover `arriving`, and returns whether it had to. So as not to follow a loop
// pass by pass, it widens further than it must, which is always safe. Every loop has an instruction
// that goes back, and giving up there is what makes the analysis end.
fn States.merge(edit self, at: Int, arriving: Bounds, role: Role) -> Bool {
  is_first = not replace(edit @is_reached[at], true)
  var has_changed = is_first
  for_each_entry(@live[at], @starts[at], (register, place) => {
    if is_first { @intervals[place] = arriving.registers[register] }
    known = @intervals[place]
    var grown = known.union(arriving.registers[register])
    if grown == known { return }

    if @growths[place] <= max_growths { @growths[place] += 1 }
    if role.goes_back and @growths[place] > max_growths {
      grown = widen(known, grown, any_word)
    } else if role.limit_for(register, arriving) is some(limit) and limit != any_word {
      grown = widen(known, grown, limit)
    }

    @intervals[place] = grown
    has_changed = true
  })

  has_changed
}

// Takes each bound that has moved since `known` on as far as the limit.
fn widen(known: Interval, grown: Interval, limit: Interval) -> Interval {
  claim result.low <= grown.low and result.high >= grown.high

  Interval {
    low: if grown.low < known.low { min(grown.low, limit.low) } else { grown.low },
    high: if grown.high > known.high { max(grown.high, limit.high) } else { grown.high },
  }
}
