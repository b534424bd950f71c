// Control flow: where code can go, and how to edit it without breaking its branches.
import graph { Graph }
import ./isa { Instruction, Target }

// Has a node for each instruction, with an edge to each one that can run next.
pub fn graph_of(code: [Instruction]) -> Graph {
  Graph.filled_by(code.size, (edit edges, at) => {
    if code[at].falls_through() { edges.add(at + 1) }
    if code[at].target() is some(target) { edges.add(target) }
  })
}

// Lists every node after its successors, apart from those that it reaches by closing a loop.
pub fn postorder(edges: Graph) -> List<u32> {
  edges.postorder(List.filled_by(edges.node_count, at => at))
}

// Replaces each instruction with any number of others, and repairs the branches. One that went to
// an instruction now goes to the start of its replacement, or to what follows if that's empty.
pub fn splice(code: [Instruction], replacement: fn(Int) -> List<Instruction>) -> List<Instruction> {
  splice_skipping(code, replacement, (_, _) => false)
}

// The same, but a branch lands one instruction further on if `skips` says so of where it was and
// where it went.
pub fn splice_skipping(
  code: [Instruction],
  replacement: fn(Int) -> List<Instruction>,
  skips: fn(Int, Int) -> Bool,
) -> List<Instruction> {
  var spliced = List<Instruction>(), moved_to = List<Target>(), came_from = List<Int>()
  for at in 0..code.size {
    moved_to.push(Target(spliced.size))
    spliced.append(replacement(at))
    came_from.grow_to(spliced.size, at)
  }

  for at, edit instruction in spliced {
    if edit instruction is :jump(target) | :branch(_, _, _, target) {
      target = moved_to[target] + Target(Int(skips(came_from[at], target)))
    }
  }

  spliced
}

fn without(code: [Instruction], is_dropped: [Bool]) -> List<Instruction> {
  splice(code, at => if is_dropped[at] { [] } else { [code[at]] })
}

pub fn without_checkpoints(code: [Instruction]) -> List<Instruction> {
  claim every instruction in result { not instruction.can_save() }

  without(code, code.map(instruction => instruction.can_save()))
}

pub spec fn has_checkpoints(code: [Instruction]) -> Bool {
  any instruction in code { instruction is :checkpoint(_) }
}

pub fn without_polls(code: [Instruction]) -> List<Instruction> {
  claim every instruction in result {
    if instruction.can_save() { code.has(instruction) }
  }

  claim if not has_checkpoints(code) and without_checkpoints(code) returns bare { result == bare }

  without(code, code.map(instruction => instruction is :poll(_, _)))
}
