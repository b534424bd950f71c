import ./assembler { assemble }
import ./samples { random_program }

fn nested_loops() -> List<Instruction> {
  assemble("""
           mov r1, 0
    outer: mov r2, 0
    inner: add r2, r2, 1
           blt r2, r3, inner
           add r1, r1, 1
           blt r1, 9, outer
           store r4, [r5]
           halt
    """).code
}

expect loop_depths(nested_loops()) == [0, 1, 2, 2, 1, 1, 0, 0]

expect live_registers(nested_loops())
  == [0b111000, 0b111010, 0b111110, 0b111110, 0b111010, 0b111010, 0b110000, 0]

test "a branch lands on what's put before its target, and skips what's put after another" {
  code = assemble("top: beq r1, 0, end\njmp top\nmov r1, 1\nend: halt").code
  spliced = splice(code, at => match at {
    2 => [code[at], :checkpoint(0b010)]
    3 => [:checkpoint(0b100), code[at]]
    else => [code[at]]
  })

  expect spliced
    == assemble(
      "top: beq r1, 0, end\njmp top\nmov r1, 1\ncheckpoint r1\nend: checkpoint r2\nhalt"
    ).code
  expect without_checkpoints(spliced) == code
}

// Goes over the whole program until nothing changes.
fn plain_live_registers(code: [Instruction]) -> List<RegisterSet> {
  edges = graph_of(code)
  var live = List.filled(code.size, RegisterSet(0)), has_changed = true
  while replace(edit has_changed, false) {
    for at in reverse 0..code.size {
      var after = RegisterSet(0)
      for next in edges.successors(at) { after |= live[next] }
      before = live_before(code[at], after) & ~only_register(0)
      if replace(edit live[at], before) != before { has_changed = true }
    }
  }

  live
}

test "live registers are those that the plain version finds" (seed: u64) {
  code = random_program(seed).code
  expect live_registers(code) == plain_live_registers(code)
}
