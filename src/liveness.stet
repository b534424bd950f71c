// Which registers a program still needs at each instruction.
import ./isa { Instruction, Register, RegisterSet, has_register, memory_words, only_register }
import ./plain { Core, agree_on, fetch, leads_to, loads, step, stores }

pub spec fn reads_register(instruction: Instruction, r: Register) -> Bool {
  match instruction {
    :compute(_, _, x, y) | :store(x, y) | :branch(_, x, y, _) => r == x or r == y.register
    :load(_, y) | :sense(_, y) => r == y.register
    :halt | :jump(_) | :checkpoint(_) | :poll(_, _) => false
  }
}

pub spec fn writes_register(instruction: Instruction, r: Register) -> Bool {
  instruction is :compute(_, to, _, _) | :load(to, _) | :sense(to, _) and to == r
}

// Whether `before` has each register that the instruction reads, or leaves for `after`.
spec fn provides(before: RegisterSet, instruction: Instruction, after: RegisterSet) -> Bool {
  every r: Register {
    is_passed_on = has_register(after, r) and not writes_register(instruction, r)
    if r != 0 and (reads_register(instruction, r) or is_passed_on) { has_register(before, r) }
  }
}

// Whether no set leaves out a register that's needed.
pub spec fn are_enough(live: [RegisterSet], code: [Instruction]) -> Bool {
  live.size == code.size and every at in 0..code.size {
    every next in 0..code.size {
      if leads_to(code[at], at, next) { provides(live[at], code[at], live[next]) }
    }
  }
}

// A register that isn't live can hold anything, without changing what the program does.
pub proof fn only_live_registers_matter(
  code: [Instruction],
  live: [RegisterSet],
  seed: u64,
  a: Core,
  b: Core,
) {
  spec x = step(code, seed, a)
  spec y = step(code, seed, b)

  require are_enough(live, code), 0 <= a.at < code.size, 0 <= x.at < code.size
  require agree_on(live[a.at], a, b)
  require every address in 0..memory_words {
    if loads(code, a, address) { a.memory[address] == b.memory[address] }
  }

  claim agree_on(live[x.at], x, y)
  claim every address in 0..memory_words {
    stores(code, a, address) == stores(code, b, address)
      and if stores(code, a, address) {
        x.memory[address] == y.memory[address]
      } else {
        x.memory[address] == a.memory[address] and y.memory[address] == b.memory[address]
      }
  }

  claim if a.memory == b.memory { x.memory == y.memory }
}

// Whether each checkpoint and poll saves all that's needed after it.
pub spec fn are_saved(live: [RegisterSet], code: [Instruction]) -> Bool {
  are_enough(live, code) and every at in 1..code.size {
    if code[at - 1] is :checkpoint(saved) | :poll(saved, _) { includes(saved, live[at]) }
  }
}

pub spec fn saves_enough(code: [Instruction]) -> Bool {
  any live: List<RegisterSet> { are_saved(live, code) }
}

pub fn check_saves(code: [Instruction]) -> Bool {
  claim if result { saves_enough(code) }

  live = live_registers(code)
  for at in 1..code.size {
    if code[at - 1] is :checkpoint(saved) | :poll(saved, _) and live[at] & ~saved != 0 {
      return false
    }
  }

  true
}

// For each instruction, the registers whose values it or a later one may read.
pub fn live_registers(code: [Instruction]) -> List<RegisterSet> {
  claim are_enough(result, code)
  claim every set in result { not has_register(set, 0) }

  // The branches to each instruction, as a linked list. A Graph would take several times the room.
  var last_to = List<u32?>.filled(code.size, none), earlier = List<u32?>.filled(code.size, none)
  for at, instruction in code {
    invariant are_linked(code, last_to, earlier, at)

    if instruction.target() is some(target) { earlier[at] = replace(edit last_to[target], u32(at)) }
  }

  // `after` gathers what the instructions that can follow each one need.
  var live = List.filled(code.size, RegisterSet(0)), after = List.filled(code.size, RegisterSet(0))
  var due = List.filled_by(code.size, at => u32(at))
  while due.pop() is some(at) {
    invariant are_gathered(code, live, after, -1)
    invariant are_settled(code, live, after, due)

    before = live_before(code[at], after[at]) & ~only_register(0)
    if replace(edit live[at], before) == before { continue }
    if at > 0 and code[at - 1].falls_through() { pass_back(before, at - 1, edit after, edit due) }
    var branch = last_to[at]
    while branch is some(from) {
      invariant are_gathered(code, live, after, at)
      invariant if branch is some(b) { b < code.size and code[b].target() == at }
      invariant every p in 0..code.size {
        is_left = branch is some(b) and p <= b and code[p].target() == at
        if leads_to(code[p], p, at) and not is_left { includes(after[p], before) }
      }

      pass_back(before, from, edit after, edit due)
      branch = earlier[from]
    }
  }

  live
}

pub spec fn includes(set: RegisterSet, part: RegisterSet) -> Bool {
  every r: Register {
    if has_register(part, r) { has_register(set, r) }
  }
}

// Whether each list goes down through exactly those branches before `end` that have its target.
spec fn are_linked(code: [Instruction], last_to: [u32?], earlier: [u32?], end: Int) -> Bool {
  last_to.size == code.size
    and earlier.size == code.size
    and 0 <= end <= code.size
    and (every target in 0..code.size { is_last_to(code, target, end, last_to[target]) })
    and every at in 0..end {
      if code[at].target() is some(target) { is_last_to(code, target, at, earlier[at]) }
    }
}

spec fn is_last_to(code: [Instruction], target: Int, end: Int, link: u32?) -> Bool {
  (link is none or (link is some(b) and b < end and goes_to(code, b, target)))
    and every p in 0..end {
      if goes_to(code, p, target) { link is some(b) and p <= b }
    }
}

spec fn goes_to(code: [Instruction], at: Int, target: Int) -> Bool {
  fetch(code, at).target() is some(its) and its == target
}

spec fn are_gathered(
  code: [Instruction],
  live: [RegisterSet],
  after: [RegisterSet],
  but: Int,
) -> Bool {
  live.size == code.size and after.size == code.size and every at in 0..code.size {
    every next in 0..code.size {
      if leads_to(code[at], at, next) and next != but { includes(after[at], live[next]) }
    }
  }
}

spec fn are_settled(
  code: [Instruction],
  live: [RegisterSet],
  after: [RegisterSet],
  due: [u32],
) -> Bool {
  live.size == code.size and after.size == code.size and every at in 0..code.size {
    provides(live[at], code[at], after[at]) or any waiting in due { waiting == at }
  }
}

fn pass_back(needed: RegisterSet, to: u32, edit after: [RegisterSet], edit due: List<u32>) {
  claim includes(after[to], needed) and includes(after[to], old after[to])
  claim after == (old after).with_item_at(to, after[to])
  claim due == old due + [to] or (due == old due and after == old after)

  if needed & ~after[to] == 0 { return }
  after[to] |= needed
  due.push(to)
}

pub fn live_before(instruction: Instruction, after: RegisterSet) -> RegisterSet {
  claim provides(result & ~only_register(0), instruction, after)

  match instruction {
    :compute(_, to, source, operand) =>
      (after & ~only_register(to)) | only_register(source) | only_register(operand.register)
    :load(to, operand) | :sense(to, operand) =>
      (after & ~only_register(to)) | only_register(operand.register)
    :store(source, operand) | :branch(_, source, operand, _) =>
      after | only_register(source) | only_register(operand.register)
    :halt | :jump(_) | :checkpoint(_) | :poll(_, _) => after
  }
}
