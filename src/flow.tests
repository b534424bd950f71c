import ./assembler { assemble }

fn nested_loops() -> List<Instruction> {
  assemble("""
           mov r1, 0
    outer: mov r2, 0
    inner: add r2, r2, 1
           blt r2, r3, inner
           add r1, r1, 1
           blt r1, 9, outer
           store r4, [r5]
           halt
    """).code
}

expect loop_depths(nested_loops()) == [0, 1, 2, 2, 1, 1, 0, 0]

test "a branch lands on what's put before its target, and skips what's put after another" {
  code = assemble("top: beq r1, 0, end\njmp top\nmov r1, 1\nend: halt").code
  spliced = splice(code, at => match at {
    2 => [code[at], :checkpoint(0b010)]
    3 => [:checkpoint(0b100), code[at]]
    else => [code[at]]
  })

  expect spliced
    == assemble(
      "top: beq r1, 0, end\njmp top\nmov r1, 1\ncheckpoint r1\nend: checkpoint r2\nhalt"
    ).code
  expect without_checkpoints(spliced) == code
}
