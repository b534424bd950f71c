// Works out which addresses each load and store can reach, by running the program on intervals
// until they stop growing. Nothing is assumed about a word that comes from memory.
//
// The search isn't proved. Its answer is checked, and the check is.
import ./gauge
import ./interval { Interval, any_word, exactly }
import ./isa { Condition, Instruction, Operand, Register, RegisterSet, address_of, register_count }
import ./liveness
import ./nesting
import ./origin { only_adds_saves, origin, origins, own_steps, runs_match }
import ./plain { Core, after, boot, execute, fetch, value_of }
import ./storage { Registers }

pub type Access = nothing | reads(Interval) | writes(Interval)

// How often a register's bounds may grow at the end of a loop before they're given up. Each loop
// around it usually takes two of these.
const max_growths = 8

data Bounds { registers: [Interval; register_count] }

const at_boot = Bounds { registers: [exactly(0); register_count] }

// What's known on arriving at each instruction. A register that isn't live there can't affect any
// address, so it's left out, which saves most of the room.
type States {
  live: List<RegisterSet>,
  is_reached: List<Bool>,
  starts: List<u32>,  // Where each instruction's entries begin, in the lists below.
  intervals: List<Interval>,
  growths: List<u8>,  // Counted only until they're over `max_growths`.
}

fn States.new(take live: List<RegisterSet>) -> States {
  count = live.size
  var starts = List.filled(count, u32(0)), size = 0
  for at, registers in live {
    starts[at] = u32(size)
    size += registers.count_ones()
  }

  States {
    live,
    is_reached: List.filled(count, false),
    starts,
    intervals: List.filled(size, any_word),
    growths: List.filled(size, 0),
  }
}

// Calls `visit` with each register that's live at an instruction, and the place of its entry.
inline fn for_each_entry(live: RegisterSet, start: u32, visit: fn(Register, Int)) {
  var rest = live, place = Int(start)
  while rest != 0 {
    visit(Register(rest.trailing_zeros()), place)
    (rest, place) = (rest & (rest - 1), place + 1)
  }
}

fn States.bounds_at(self, at: Int) -> Bounds {
  var bounds = Bounds { registers: [any_word; register_count] }
  bounds.registers[0] = exactly(0)
  for_each_entry(@live[at], @starts[at], (register, place) => {
    bounds.registers[register] = @intervals[place]
  })

  bounds
}

// Whether each load and store of every run is within its instruction's Access.
pub spec fn cover(accesses: [Access], code: [Instruction]) -> Bool {
  accesses.size == code.size and every seed: u64 {
    every steps: Size { foresee(accesses, code, after(code, seed, boot(), steps)) }
  }
}

pub spec fn foresee(accesses: [Access], code: [Instruction], core: Core) -> Bool {
  (accesses.get(core.at) else Access.nothing).foresees(fetch(code, core.at), core.registers)
}

pub spec fn Access.foresees(self, instruction: Instruction, r: Registers) -> Bool {
  match instruction {
    :load(_, y) => self is :reads(range) and range.has(address_of(value_of(y, r)))
    :store(_, y) => self is :writes(range) and range.has(address_of(value_of(y, r)))
    else => true
  }
}

// Returns an Access for each instruction. One that can never run accesses nothing.
pub fn find(code: [Instruction]) -> List<Access> {
  claim cover(result, code)

  find_from(code, liveness.live_registers(code))
}

// Lays out the accesses of some bare code to match `code`, which is that with saves added.
pub fn among_saves(accesses: [Access], code: [Instruction]) -> List<Access> {
  claim every bare: List<Instruction> {
    if cover(accesses, bare) and only_adds_saves(code, bare) { cover(result, code) }
  }

  places = origins(code)
  moved = List.filled_by(code.size, at => if code[at].can_save() {
    Access.nothing
  } else {
    accesses[places[at]]
  })

  prove every bare: List<Instruction> {
    if cover(accesses, bare) and only_adds_saves(code, bare) { cover(moved, code) }
  } by {
    cover_moves(accesses, bare, moved, code)
  }

  moved
}

proof fn cover_moves(
  accesses: [Access],
  bare: [Instruction],
  moved: [Access],
  code: [Instruction],
) {
  require cover(accesses, bare), only_adds_saves(code, bare), moved.size == code.size
  require every at in 0..code.size {
    code[at].can_save() or accesses.get(origin(code, at)) == moved[at]
  }

  claim cover(moved, code)

  prove every seed: u64 {
    every steps: Size { foresee(moved, code, after(code, seed, boot(), steps)) }
  } by {
    runs_match(code, bare, seed, steps)
  }
}

fn find_from(code: [Instruction], take live: List<RegisterSet>) -> List<Access> {
  claim cover(result, code)

  checked_accesses(code, analyze(code, live)) else panic("the address analysis missed a value")
}

// Returns none unless the states allow for the first boot, and for every step from any of them.
fn checked_accesses(code: [Instruction], states: States) -> List<Access>? {
  claim if result is some(accesses) { cover(accesses, code) }

  if not states.allow(0, at_boot) { return none }
  var accesses = List<Access>()
  for at, instruction in code { accesses.push(try states.checked_access(instruction, at)) }

  prove every seed: u64 {
    every steps: Size { foresee(accesses, code, after(code, seed, boot(), steps)) }
  } by {
    every_run_is_admitted(states, accesses, code, seed, steps)
  }

  accesses
}

fn States.checked_access(self, instruction: Instruction, at: Size) -> Access? {
  claim if result is some(access) { is_checked(self, access, instruction, at) }

  if not @is_reached[at] { return Access.nothing }
  bounds = @bounds_at(at)
  var is_closed = true
  bounds.step(instruction, at, (next, arriving) => {
    if not @allow(next, arriving) { is_closed = false }
  })

  if not is_closed { return none }
  match instruction {
    :load(_, address) => Access.reads(bounds.of(address).addresses())
    :store(_, address) => Access.writes(bounds.of(address).addresses())
    else => Access.nothing
  }
}

fn States.allow(self, at: Int, arriving: Bounds) -> Bool {
  claim if result {
    every registers: Registers {
      if arriving.have(registers) { @admit(at, registers) }
    }
  }

  if not @is_reached[at] { return false }
  bounds = @bounds_at(at)
  every r in 0..register_count { bounds.registers[r].includes(arriving.registers[r]) }
}

spec fn Bounds.have(self, registers: Registers) -> Bool {
  every r in 0..register_count { @registers[r].has(registers[r]) }
}

spec fn States.admit(self, at: Int, registers: Registers) -> Bool {
  0 <= at < @is_reached.size
    and @is_reached[at]
    and @bounds_at(at) returns _
    and @bounds_at(at).have(registers)
}

spec fn is_checked(states: States, access: Access, instruction: Instruction, at: Int) -> Bool {
  every seed: u64 {
    every core: Core {
      next = execute(instruction, seed, core)
      if core.at == at and states.admit(at, core.registers) {
        states.admit(next.at, next.registers) and access.foresees(instruction, core.registers)
      }
    }
  }
}

spec fn are_checked(states: States, accesses: [Access], code: [Instruction]) -> Bool {
  accesses.size <= code.size
    and every at in 0..accesses.size { is_checked(states, accesses[at], code[at], at) }
}

proof fn every_run_is_admitted(
  states: States,
  accesses: [Access],
  code: [Instruction],
  seed: u64,
  steps: Int,
) {
  spec core = after(code, seed, boot(), steps)

  require accesses.size == code.size, are_checked(states, accesses, code)
  require states.admit(0, boot().registers)

  claim states.admit(core.at, core.registers)

  if steps > 0 {
    every_run_is_admitted(states, accesses, code, seed, steps - 1)
  }
}

fn analyze(code: [Instruction], take live: List<RegisterSet>) -> States {
  // This search takes the code in the order it's written, and gives up at a branch that goes back.
  // So it goes by layout too, when it guesses which of the forward branches end a loop.
  depths_by_layout = nesting.depths_by_layout(code)
  var states = States(live)
  _ = states.merge(0, at_boot, Role { goes_back: false })

  // Taking the earliest instruction first lets a loop settle before the code that follows it.
  var due = Heap<Int>(), is_due = List.filled(code.size, false)
  due.push(0, (a, b) => a < b)
  while due.pop((a, b) => a < b) is some(at) {
    is_due[at] = false
    before = states.bounds_at(at)
    before.step(code[at], at, (next, arriving) => {
      has_changed = states.merge(next, arriving, role_of(code[next], next, depths_by_layout))
      if has_changed and not replace(edit is_due[next], true) { due.push(next, (a, b) => a < b) }
    })
  }

  states
}

fn Bounds.of(self, operand: Operand) -> Interval {
  claim every r: Registers {
    if @have(r) { result.has(value_of(operand, r)) }
  }

  interval.apply(:add, @registers[operand.register], exactly(operand.constant))
}

fn Bounds.setting(self, register: Register, values: Interval) -> Bounds {
  var changed = self
  changed.registers[register] = values
  changed
}

// Calls `go_to` with each instruction that can follow the one at `at`, and the bounds on that path.
fn Bounds.step(self, instruction: Instruction, at: Int, go_to: fn(Int, Bounds)) {
  match instruction {
    :halt => {}
    :compute(operation, to, source, operand) =>
      go_to(at + 1, @setting(to, interval.apply(operation, @registers[source], @of(operand))))
    :load(to, _) => go_to(at + 1, @setting(to, any_word))
    :sense(to, _) => go_to(at + 1, @setting(to, Interval { low: 0, high: gauge.max_reading }))
    :store(_, _) | :checkpoint(_) | :poll(_, _) => go_to(at + 1, self)
    :jump(target) => go_to(target, self)
    :branch(condition, source, operand, target) => {
      if @assuming(condition, source, operand) is some(taken) { go_to(target, taken) }
      if @assuming(isa.opposite(condition), source, operand) is some(rest) { go_to(at + 1, rest) }
    }
  }
}

fn Bounds.assuming(self, condition: Condition, source: Register, operand: Operand) -> Bounds? {
  claim every r: Registers {
    if @have(r) and condition.holds(r[source], value_of(operand, r)) {
      result is some(narrowed) and narrowed.have(r)
    }
  }

  (left, right) = try interval.assume(condition, @registers[source], @of(operand))
  narrowed = @setting(source, left)
  if operand.constant == 0 { narrowed.setting(operand.register, right) } else { narrowed }
}

// An instruction's part in a loop. `compared` is set if it may decide whether the loop goes on.
data Role { goes_back: Bool, compared: (Register, Operand)? = none }

fn role_of(instruction: Instruction, at: Int, depths_by_layout: [i32]) -> Role {
  match instruction {
    :branch(_, source, operand, target) if target <= at => Role {
      goes_back: true,
      compared: (source, operand),
    }
    :branch(_, source, operand, target) if depths_by_layout[target] < depths_by_layout[at] => Role {
      goes_back: false,
      compared: (source, operand),
    }
    :jump(target) => Role { goes_back: target <= at }
    else => Role { goes_back: false }
  }
}

// What a loop's test compares the register with, which is a good guess at where it will stop.
fn Role.limit_for(self, register: Int, bounds: Bounds) -> Interval? {
  (source, operand) = try @compared
  if register == source { return bounds.of(operand) }
  if register == operand.register and operand.constant == 0 {
    bounds.registers[source]
  } else {
    none
  }
}

// Widens a state to cover `arriving`, and returns whether it had to. So as not to follow a loop
// pass by pass, it widens further than it must, which is always safe. Every loop has an instruction
// that goes back, and giving up there is what makes the analysis end.
fn States.merge(edit self, at: Int, arriving: Bounds, role: Role) -> Bool {
  is_first = not replace(edit @is_reached[at], true)
  var has_changed = is_first
  for_each_entry(@live[at], @starts[at], (register, place) => {
    if is_first { @intervals[place] = arriving.registers[register] }
    known = @intervals[place]
    var grown = known.union(arriving.registers[register])
    if grown == known { return }

    if @growths[place] <= max_growths { @growths[place] += 1 }
    if role.goes_back and @growths[place] > max_growths {
      grown = widen(known, grown, any_word)
    } else if role.limit_for(register, arriving) is some(limit) and limit != any_word {
      grown = widen(known, grown, limit)
    }

    @intervals[place] = grown
    has_changed = true
  })

  has_changed
}

// Takes each bound that has moved since `known` on as far as the limit.
fn widen(known: Interval, grown: Interval, limit: Interval) -> Interval {
  claim result.low <= grown.low and result.high >= grown.high

  Interval {
    low: if grown.low < known.low { min(grown.low, limit.low) } else { grown.low },
    high: if grown.high > known.high { max(grown.high, limit.high) } else { grown.high },
  }
}
