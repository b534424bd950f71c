import ./samples { code_of, nested_loops, random_nests, random_tangle }
import ./slow_loops

fn depths_of(source: Str) -> List<Int> {
  code = code_of(source)
  nest = Nest(code)
  List.filled_by(code.size - 1, at => nest.depth(at))
}

test "a loop has just the code that can lead back to it, wherever that is" {
  expect depths_of("top: beq r1, 0, on / halt / on: jmp top") == [1, 0, 1]
  expect depths_of("top: beq r1, 0, far / back: bne r1, 0, top / halt / far: jmp back")
    == [1, 1, 0, 1]
  expect depths_of("jmp start / last: halt / start: jmp last") == [0, 0, 0]
}

test "a loop that exits straight to the head of the one around it is inside that" {
  expect depths_of("outer: mov r1, 0 / inner: beq r1, 0, outer / jmp inner") == [1, 2, 2]
}

test "a loop with two ways in is still a loop" {
  expect depths_of("beq r1, 0, middle / top: mov r1, 1 / middle: bne r1, 0, top") == [0, 1, 1]
}

test "loops are those of the textbook" (seed: u64) {
  code = random_nests(seed).code
  (nest, loops) = (Nest(code), slow_loops.find(code))
  for at in 0..code.size {
    expect nest.depth(at) == loops.count(one => one.has[at])
    for one in loops { expect nest.is_entry(at, one.head) != one.has[at] }
  }
}

test "in tangled code, an instruction is in a loop just if it can lead to itself" (seed: u64) {
  code = random_tangle(seed).code
  (nest, edges) = (Nest(code), flow.graph_of(code))
  for at in 0..code.size {
    expect (nest.depth(at) > 0) == edges.reached(edges.successors(at).map(to => Int(to)))[at]
  }
}

test "by layout, a loop is all that's written between its label and its last branch back" {
  expect depths_by_layout(nested_loops()) == [0, 1, 2, 2, 1, 1, 0, 0]
  expect depths_by_layout(code_of("top: beq r1, 0, on / halt / on: jmp top")) == [1, 1, 1, 0]
}
