import ./assembler { assemble }

expect cycles_until_saved(
  assemble("""
    top:  add r1, r1, 1
          beq r1, 5, save
          add r2, r2, 1
    save: checkpoint r1
          jmp top
    """).code
) == [6, 5, 4, 3, 7]

expect cycles_until_saved(assemble("add r1, r1, 1\nhalt").code) == [2, 1]

test "there's no telling when a checkpoint will come after a loop or a poll" {
  way = each("top: bne r1, 0, top", "poll 9")
  expect cycles_until_saved(assemble("{way}\ncheckpoint\nhalt").code)[0] is none
}

test "an op that's taken into an earlier one keeps a kind of its own" {
  code = Code(assemble("top: load r1, [5]\nadd r1, r1, r2\ncheckpoint r1\nstore r1, [5]\njmp top"))
  expect code.ops[..5].map(op => op.kind)
    == [:update_constant_saving, :add_save_put, :save_put, :store_constant, :jump]
}
