// Works out which addresses each load and store can reach, by running the program on intervals
// until they stop growing. Nothing is assumed about a word that comes from memory.
import ./flow
import ./gauge
import ./interval { Interval, any_word, exactly }
import ./isa { Condition, Instruction, Operand, Register, register_count }

pub type Access = nothing | reads(Interval) | writes(Interval)

// How often a register's bounds may grow at the end of a loop before they're given up. Each loop
// around it usually takes two of these.
const max_growths = 8

data Bounds { registers: [Interval; register_count] }

// What's known on arriving at an instruction.
data State { bounds: Bounds, growths: [Int; register_count] = [0; register_count] }

// Returns an Access for each instruction. One that can never run accesses nothing.
pub fn find(code: [Instruction]) -> List<Access> {
  states = analyze(code)
  List.filled_by(code.size, at => match (code[at], states[at]) {
    (:load(_, address), some(state)) => Access.reads(state.bounds.of(address).addresses())
    (:store(_, address), some(state)) => :writes(state.bounds.of(address).addresses())
    else => :nothing
  })
}

fn analyze(code: [Instruction]) -> List<State?> {
  depths = flow.loop_depths(code)
  var states = List<State?>.filled(code.size, none)
  states[0] = State { bounds: Bounds { registers: [exactly(0); register_count] } }

  // Taking the earliest instruction first lets a loop settle before the code that follows it.
  var due = Heap<Int>(), is_due = List.filled(code.size, false)
  due.push(0, (a, b) => a < b)
  while due.pop((a, b) => a < b) is some(at) {
    is_due[at] = false
    before = states[at]?.bounds else panic("an instruction is only due once it has been reached")
    before.step(code[at], at, (next, arriving) => {
      has_changed = if edit states[next] is some(state) {
        state.merge(arriving, role_of(code[next], next, depths))
      } else {
        states[next] = State { bounds: arriving }
        true
      }

      if has_changed and not replace(edit is_due[next], true) { due.push(next, (a, b) => a < b) }
    })
  }

  states
}

fn Bounds.of(self, operand: Operand) -> Interval {
  interval.apply(:add, @registers[operand.register], exactly(operand.constant))
}

fn Bounds.setting(self, register: Register, values: Interval) -> Bounds {
  var changed = self
  changed.registers[register] = values
  changed
}

// Calls `go_to` with each instruction that can follow the one at `at`, and the bounds on that path.
fn Bounds.step(self, instruction: Instruction, at: Int, go_to: fn(Int, Bounds)) {
  match instruction {
    :halt => {}
    :compute(operation, to, source, operand) =>
      go_to(at + 1, @setting(to, interval.apply(operation, @registers[source], @of(operand))))
    :load(to, _) => go_to(at + 1, @setting(to, any_word))
    :sense(to, _) => go_to(at + 1, @setting(to, Interval { low: 0, high: gauge.max_reading }))
    :store(_, _) | :checkpoint(_) | :poll(_, _) => go_to(at + 1, self)
    :jump(target) => go_to(target, self)
    :branch(condition, source, operand, target) => {
      if @assuming(condition, source, operand) is some(taken) { go_to(target, taken) }
      if @assuming(isa.opposite(condition), source, operand) is some(rest) { go_to(at + 1, rest) }
    }
  }
}

fn Bounds.assuming(self, condition: Condition, source: Register, operand: Operand) -> Bounds? {
  (left, right) = try interval.assume(condition, @registers[source], @of(operand))
  narrowed = @setting(source, left)
  if operand.constant == 0 { narrowed.setting(operand.register, right) } else { narrowed }
}

// An instruction's part in a loop. `compared` is set if it may decide whether the loop goes on.
data Role { goes_back: Bool, compared: (Register, Operand)? = none }

fn role_of(instruction: Instruction, at: Int, depths: [Int]) -> Role {
  match instruction {
    :branch(_, source, operand, target) if target <= at or depths[target] < depths[at] => Role {
      goes_back: target <= at,
      compared: (source, operand),
    }
    :jump(target) => Role { goes_back: target <= at }
    else => Role { goes_back: false }
  }
}

// What a loop's test compares the register with, which is a good guess at where it will stop.
fn Role.limit_for(self, register: Int, bounds: Bounds) -> Interval? {
  (source, operand) = try @compared
  if register == source { return bounds.of(operand) }
  if register == operand.register and operand.constant == 0 {
    bounds.registers[source]
  } else {
    none
  }
}

// Widens the state to cover `arriving`, and returns whether it had to. So as not to follow a loop
// pass by pass, it widens further than it must, which is always safe. Every loop has an instruction
// that goes back, and giving up there is what makes the analysis end.
fn State.merge(edit self, arriving: Bounds, role: Role) -> Bool {
  var has_changed = false
  for register in 0..register_count {
    known = @bounds.registers[register]
    var grown = known.union(arriving.registers[register])
    if grown == known { continue }

    @growths[register] += 1
    if role.goes_back and @growths[register] > max_growths {
      grown = widen(known, grown, any_word)
    } else if role.limit_for(register, arriving) is some(limit) and limit != any_word {
      grown = widen(known, grown, limit)
    }

    @bounds.registers[register] = grown
    has_changed = true
  }

  has_changed
}

// Takes each bound that has moved since `known` on as far as the limit.
fn widen(known: Interval, grown: Interval, limit: Interval) -> Interval {
  claim result.low <= grown.low and result.high >= grown.high

  Interval {
    low: if grown.low < known.low { min(grown.low, limit.low) } else { grown.low },
    high: if grown.high > known.high { max(grown.high, limit.high) } else { grown.high },
  }
}
