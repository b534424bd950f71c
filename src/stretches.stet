// Divides bare code into stretches, and names the values that each one works on. A stretch is a run
// of instructions with no branch, jump or halt, which can only be entered at its start.
import ./isa { Instruction, register_count }

pub data Stretch { first: Size, end: Size } where first <= end

pub fn find(code: [Instruction]) -> List<Stretch> {
  var is_target = List.filled(code.size, false)
  for instruction in code {
    if instruction.target() is some(target) { is_target[target] = true }
  }

  var found = List<Stretch>(), first = 0
  for at in 1..code.size {
    if code[at - 1].is_movable() {
      if code[at].is_movable() and not is_target[at] { continue }
      found.push(Stretch { first, end: at })
    }

    first = at
  }

  found
}

// Names a word by where it came from, whichever register it's in. What a register holds at the
// start of the stretch has that register's number, and the instructions' results follow those.
pub type Value = Int

pub fn result_of(offset: Size) -> Value { register_count + offset }

// The offset in the stretch of the instruction that makes the value, if any does.
pub fn maker_of(value: Value) -> Int? {
  if value >= register_count { value - register_count } else { none }
}

pub type Values = [Value; register_count]

// What the registers hold before each of a stretch's instructions, and after the last.
pub fn values(code: [Instruction]) -> List<Values> {
  var held: Values = [0; register_count]
  for r in 0..register_count { held[r] = r }

  var found: List<Values> = [held]
  for offset, instruction in code {
    if instruction.destination() is some(to) { held[to] = result_of(offset) }
    found.push(held)
  }

  found
}
