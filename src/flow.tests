import ./assembler { assemble }

test "a branch lands on what's put before its target, and skips what's put after another" {
  code = assemble("top: beq r1, 0, end\njmp top\nmov r1, 1\nend: halt").code
  spliced = splice(code, at => match at {
    2 => [code[at], :checkpoint(0b010)]
    3 => [:checkpoint(0b100), code[at]]
    else => [code[at]]
  })

  expect spliced
    == assemble(
      "top: beq r1, 0, end\njmp top\nmov r1, 1\ncheckpoint r1\nend: checkpoint r2\nhalt"
    ).code
  expect without_checkpoints(spliced) == code
}
