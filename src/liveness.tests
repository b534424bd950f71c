import ./assembler { assemble }
import ./flow { graph_of }
import ./samples { nested_loops, random_program }

expect live_registers(nested_loops())
  == [0b111000, 0b111010, 0b111110, 0b111110, 0b111010, 0b111010, 0b110000, 0]

// Goes over the whole program until nothing changes.
fn plain_live_registers(code: [Instruction]) -> List<RegisterSet> {
  edges = graph_of(code)
  var live = List.filled(code.size, RegisterSet(0)), has_changed = true
  while replace(edit has_changed, false) {
    for at in reverse 0..code.size {
      var after = RegisterSet(0)
      for next in edges.successors(at) { after |= live[next] }
      before = live_before(code[at], after) & ~only_register(0)
      if replace(edit live[at], before) != before { has_changed = true }
    }
  }

  live
}

test "live registers are those that the plain version finds" (seed: u64) {
  code = random_program(seed).code
  expect live_registers(code) == plain_live_registers(code)
}

test "a save that leaves out a register that's needed later is found" {
  source = "top: {each("checkpoint", "poll 9,")} r1, r2\nadd r1, r1, 1\nblt r1, r2, top\nhalt"
  expect check_saves(assemble(source).code)
  expect not check_saves(assemble(source.replace("r1, r2\n", each("r1\n", "r2\n"))).code)
}
