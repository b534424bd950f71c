// Control flow: where code can go, which registers it still needs, and how to edit it without
// breaking its branches.
import graph { Graph }
import ./isa { Instruction, RegisterSet, Target, only_register }

// Has a node for each instruction, with an edge to each one that can run next.
pub fn graph_of(code: [Instruction]) -> Graph {
  Graph.filled_by(code.size, (edit edges, at) => {
    if code[at].falls_through() { edges.add(at + 1) }
    if code[at].target() is some(target) { edges.add(target) }
  })
}

// Lists every node after its successors, apart from those that it reaches by closing a loop.
pub fn postorder(edges: Graph) -> List<u32> {
  edges.postorder(List.filled_by(edges.node_count, at => at))
}

// Replaces each instruction with any number of others, and repairs the branches. One that went to
// an instruction now goes to the start of its replacement, or to what follows if that's empty.
pub fn splice(code: [Instruction], replacement: fn(Int) -> List<Instruction>) -> List<Instruction> {
  var spliced = List<Instruction>(), moved_to = List<Target>()
  for at in 0..code.size {
    moved_to.push(Target(spliced.size))
    spliced.append(replacement(at))
  }

  for edit instruction in spliced {
    if edit instruction is :jump(target) | :branch(_, _, _, target) { target = moved_to[target] }
  }

  spliced
}

pub fn without_checkpoints(code: [Instruction]) -> List<Instruction> {
  splice(code, at => if code[at].can_save() { [] } else { [code[at]] })
}

// The last position of each loop, by its first. A loop runs from a label to the last branch back to
// it. That misjudges tangled code, so it's only used for choices that can't make a result wrong.
pub fn loops(code: [Instruction]) -> Map<Int, Int> {
  var ends = Map<Int, Int>()
  for at, instruction in code {
    if instruction.target() is some(target) and target <= at { ends[target] = at }
  }

  ends
}

// How many loops each instruction is in.
pub fn loop_depths(code: [Instruction]) -> List<i32> {
  var depths = List.filled(code.size + 1, i32(0))
  for first, last in loops(code) {
    depths[first] += 1
    depths[last + 1] -= 1
  }

  for at in 1..code.size { depths[at] += depths[at - 1] }
  depths.truncate(code.size)
  depths
}

// For each instruction, the registers whose values it or a later one may read.
pub fn live_registers(code: [Instruction]) -> List<RegisterSet> {
  // The branches to each instruction, as a linked list. A Graph would take several times the room.
  var last_to = List<u32?>.filled(code.size, none), earlier = List<u32?>.filled(code.size, none)
  for at, instruction in code {
    if instruction.target() is some(target) { earlier[at] = replace(edit last_to[target], u32(at)) }
  }

  // `after` gathers what the instructions that can follow each one need.
  var live = List.filled(code.size, RegisterSet(0)), after = List.filled(code.size, RegisterSet(0))
  var due = List.filled_by(code.size, at => u32(at))
  while due.pop() is some(at) {
    before = live_before(code[at], after[at]) & ~only_register(0)
    if replace(edit live[at], before) == before { continue }
    if at > 0 and code[at - 1].falls_through() { pass_back(before, at - 1, edit after, edit due) }
    var branch = last_to[at]
    while branch is some(from) {
      pass_back(before, from, edit after, edit due)
      branch = earlier[from]
    }
  }

  live
}

fn pass_back(needed: RegisterSet, to: u32, edit after: [RegisterSet], edit due: List<u32>) {
  if needed & ~after[to] == 0 { return }
  after[to] |= needed
  due.push(to)
}

fn live_before(instruction: Instruction, after: RegisterSet) -> RegisterSet {
  match instruction {
    :compute(_, to, source, operand) =>
      (after & ~only_register(to)) | only_register(source) | only_register(operand.register)
    :load(to, operand) | :sense(to, operand) =>
      (after & ~only_register(to)) | only_register(operand.register)
    :store(source, operand) | :branch(_, source, operand, _) =>
      after | only_register(source) | only_register(operand.register)
    :halt | :jump(_) | :checkpoint(_) | :poll(_, _) => after
  }
}
