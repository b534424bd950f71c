// Divides bare code into stretches, and names the values that each one works on. A stretch is a run
// of instructions with no branch, jump or halt, which can only be entered at its start.
import ./isa { Instruction, register_count }
import ./plain { fetch }

pub data Stretch { first: Size, end: Size } where first <= end

// Whether the position is anywhere but between two instructions of one stretch.
pub spec fn is_edge(code: [Instruction], at: Int) -> Bool {
  not fetch(code, at - 1).is_movable()
    or not fetch(code, at).is_movable()
    or any instruction in code { instruction.target() is some(target) and target == at }
}

// The last edge up to this position.
pub spec fn last_edge(code: [Instruction], at: Int) -> Int {
  claim 0 <= result <= max(at, 0)
  claim every inside in result..at { fetch(code, inside).is_movable() }

  if at <= 0 { 0 } else if is_edge(code, at) { at } else { last_edge(code, at - 1) }
}

pub spec fn ends_stretch(code: [Instruction], at: Int) -> Bool {
  is_edge(code, at) and fetch(code, at - 1).is_movable()
}

pub fn find(code: [Instruction]) -> List<Stretch> {
  claim every end in 1..code.size {
    if ends_stretch(code, end) {
      any stretch in result {
        stretch.first == last_edge(code, end - 1) and stretch.end == end
      }
    }
  }

  var is_target = List.filled(code.size, false)
  for at, instruction in code {
    invariant every to in 0..code.size {
      is_target[to] == any from in 0..at { code[from].target() is some(target) and target == to }
    }

    if instruction.target() is some(target) { is_target[target] = true }
  }

  var found = List<Stretch>(), first = 0
  for at in 1..code.size {
    invariant first == last_edge(code, at - 1)

    if code[at - 1].is_movable() {
      if code[at].is_movable() and not is_target[at] { continue }
      found.push(Stretch { first, end: at })
    }

    first = at
  }

  found
}

// Names a word by where it came from, whichever register it's in. What a register holds at the
// start of the stretch has that register's number, and the instructions' results follow those.
pub type Value = Int

pub fn result_of(offset: Size) -> Value { register_count + offset }

// The offset in the stretch of the instruction that makes the value, if any does.
pub fn maker_of(value: Value) -> Int? {
  if value >= register_count { value - register_count } else { none }
}

pub type Values = [Value; register_count]

pub spec fn are_values(found: [Values], code: [Instruction]) -> Bool {
  found.size == code.size + 1 and every offset in 0..found.size { follows_on(found, code, offset) }
}

pub spec fn follows_on(found: [Values], code: [Instruction], offset: Int) -> Bool {
  0 <= offset < found.size and every r in 0..register_count {
    found[offset][r]
      == if offset == 0 {
        r
      } else if fetch(code, offset - 1).destination() is some(to) and to == r {
        register_count + offset - 1
      } else {
        found[offset - 1][r]
      }
  }
}

// What the registers hold before each of a stretch's instructions, and after the last.
pub fn values(code: [Instruction]) -> List<Values> {
  claim are_values(result, code)

  var held: Values = [0; register_count]
  for r in 0..register_count { held[r] = r }

  var found: List<Values> = [held]
  for offset, instruction in code {
    invariant found.size == offset + 1 and found[offset] == held
    invariant every done in 0..found.size { follows_on(found, code, done) }

    if instruction.destination() is some(to) { held[to] = result_of(offset) }
    found.push(held)
  }

  found
}
