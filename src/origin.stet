// Ties a program that has checkpoints and polls to the bare one that's left without them.
import ./isa { Instruction, Target }
import ./plain { Core, after, boot, fetch, step }

// Where an instruction is in the bare code. A checkpoint or a poll is where the next one is.
pub spec fn origin(code: [Instruction], at: Int) -> Int {
  claim 0 <= result <= max(at, 0)

  if at <= 0 {
    0
  } else {
    origin(code, at - 1) + Int(not fetch(code, at - 1).can_save())
  }
}

// Has one more item than the code, for its end.
pub fn origins(code: [Instruction]) -> List<u32> {
  claim result.size == code.size + 1
  claim every at in 0..=code.size { result[at] == origin(code, at) }

  var found = List.filled(code.size + 1, u32(0))
  for at, instruction in code {
    found[at + 1] = found[at] + u32(Int(not instruction.can_save()))
  }

  found
}

// Whether the code is the bare one's instructions in order, with only checkpoints and polls between
// them, and each branch leads to the same instruction in both.
pub spec fn only_adds_saves(code: [Instruction], bare: [Instruction]) -> Bool {
  origin(code, code.size) == bare.size and every at in 0..code.size {
    code[at].can_save() or is_moved(code, code[at], fetch(bare, origin(code, at)))
  }
}

spec fn is_moved(code: [Instruction], moved: Instruction, bare: Instruction) -> Bool {
  match (moved, bare) {
    (:jump(to), :jump(was)) => to < code.size and origin(code, to) == was
    (:branch(test, x, y, to), :branch(bare_test, bare_x, bare_y, was)) =>
      (test, x, y) == (bare_test, bare_x, bare_y) and to < code.size and origin(code, to) == was
    else => moved == bare
  }
}

pub fn has_same_instructions(code: [Instruction], bare: [Instruction]) -> Bool {
  claim result == only_adds_saves(code, bare)

  places = origins(code)
  if places[code.size] != bare.size { return false }
  for at, instruction in code {
    if instruction.can_save() { continue }
    var moved_back = instruction
    if edit moved_back is :jump(target) | :branch(_, _, _, target) {
      if target >= code.size { return false }
      target = places[target]
    }

    if moved_back != (bare.get(places[at]) else Instruction.halt) { return false }
  }

  true
}

// How many of a run's first steps are the program's own work, and not checkpoints or polls.
pub spec fn own_steps(code: [Instruction], seed: u64, steps: Int) -> Int {
  claim 0 <= result <= max(steps, 0)

  if steps <= 0 { return 0 }
  last = fetch(code, after(code, seed, boot(), steps - 1).at)
  own_steps(code, seed, steps - 1) + Int(last.is_work())
}

// Both programs run the same instructions in the same order, on the same registers and memory.
pub proof fn runs_match(code: [Instruction], bare: [Instruction], seed: u64, steps: Int) {
  spec core = after(code, seed, boot(), steps)

  require only_adds_saves(code, bare)

  claim 0 <= core.at <= code.size
  claim after(bare, seed, boot(), own_steps(code, seed, steps))
    == Core { ..core, at: origin(code, core.at) }
  claim every n in 0..own_steps(code, seed, steps) {
    fetch(bare, after(bare, seed, boot(), n).at) is not :halt
  }

  if steps > 0 {
    runs_match(code, bare, seed, steps - 1)
    steps_match(code, bare, seed, after(code, seed, boot(), steps - 1))
  }
}

proof fn steps_match(code: [Instruction], bare: [Instruction], seed: u64, core: Core) {
  spec next = step(code, seed, core)
  spec bare_core = Core { ..core, at: origin(code, core.at) }

  require only_adds_saves(code, bare), 0 <= core.at <= code.size

  claim 0 <= next.at <= code.size
  claim Core { ..next, at: origin(code, next.at) }
    == if fetch(code, core.at).can_save() { bare_core } else { step(bare, seed, bare_core) }
}
