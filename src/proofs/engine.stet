// Lemmas for the claims in engine.stet.
part of engine

// Whether one op may take the engine from one point to the other.
spec fn is_move(code: Code, from: Point, to: Point) -> Bool {
  code.firmware.allows(from, to) or is_within(code, from, to, max_fused)
}

// Whether `to` is at most this many instructions on, and each of them can be passed.
spec fn is_within(code: Code, from: Point, to: Point, count: Int) -> Bool {
  if from == to { return true }
  instruction = fetch(code.firmware.code, from.core.at)
  next = from.past(instruction)
  can_skip_copy = instruction is :checkpoint(_)
    and code.waits.get(next.core.at) is some(some(wait))
    and next.left >= wait
  count > 0
    and (from.can_pass(instruction) or can_skip_copy)
    and is_within(code, next, to, count - 1)
}

proof fn a_move_is_allowed(code: Code, start: Point, from: Point, to: Point) {
  require code.firmware.allows(start, from), is_move(code, from, to)

  about code.firmware.allows(start, from), is_move(code, from, to)
  claim code.firmware.allows(start, to)

  if is_within(code, from, to, max_fused) {
    instructions_are_allowed(code, start, from, to, max_fused)
  } else {
    // A sweep proves that its own move is allowed.
    charge.moves_join(code.firmware, start, from, to)
  }
}

proof fn instructions_are_allowed(code: Code, start: Point, from: Point, to: Point, count: Int) {
  require code.firmware.allows(start, from), is_within(code, from, to, count)
  decreases max(count, 0)
  claim code.firmware.allows(start, to)

  if from != to {
    instruction = fetch(code.firmware.code, from.core.at)
    if instruction is :checkpoint(_) {
      charge.skipping_a_copy_is_allowed(code.firmware, code.waits, from)
    } else {
      charge.passing_is_allowed(code.firmware, from)
    }

    // With the joins in this file pruned, the proof of `run_op` took ten times as long.
    charge.moves_join(code.firmware, start, from, from.past(instruction))
    instructions_are_allowed(code, start, from.past(instruction), to, count - 1)
  }
}
