import random
import ./flow
import ./hazards
import ./samples { code_of, random_program }

fn is_passed(source: Str) -> Bool {
  code = code_of(source)
  passes(code, accesses.find(code))
}

test is_passed {
  "load r1, [0] / store r1, [0]"                                    => false
  "load r1, [0] / checkpoint / store r1, [0]"                       => true
  "load r1, [0] / poll 9 / store r1, [0]"                           => false
  "store r1, [0] / load r1, [0]"                                    => true
  "load r1, [63] / store r1, [64] / store r1, [127]"                => true
  "load r1, [-1] / store r1, [65535]"                               => false
  "load r1, [9] / store r1, [r1]"                                   => false
  "top: store r1, [0] / load r1, [0] / bne r1, 0, top"              => false
  "load r1, [0] / beq r1, 0, put / checkpoint / put: store r1, [0]" => false
  "sense r1, 0 / beq r1, 0, put / load r1, [0] / halt / put: store r1, [0]" => true
}

// Whether some read leads to a write that may overwrite it, found by a search from each read.
fn plain_has_hazard(code: [Instruction], access: [Access]) -> Bool {
  edges = flow.graph_of(code)
  for start, first in access {
    :reads(read) = first else continue
    reached = edges.reached_along([start], (from, _) => code[from] is not :checkpoint(_))
    for at, later in access {
      if reached[at] and later is :writes(written) and written.overlaps(read) { return true }
    }
  }

  false
}

test "the check finds the hazards that a search from each read does" (seed: u64) {
  var rng = random.new(seed)
  bare = random_program(seed).code
  access = accesses.find(bare)
  var code = hazards.separate(bare, access)
  for edit instruction in code {
    if instruction is :checkpoint(_) and rng.chance(0.2) { instruction = :poll(0, 99) }
  }

  moved = accesses.among_saves(access, code)
  expect passes(code, moved) == not plain_has_hazard(code, moved)
}
