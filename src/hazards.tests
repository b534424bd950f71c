import ./hazard_check
import ./samples { code_of, random_nests, random_program, random_tangle, with_random_saves }
import ./slow_loops { SlowLoop }
import ./tracer

fn separated(code: [Instruction]) -> List<Instruction> { separate(code, accesses.find(code)) }

// Takes the checkpoints out of a program, and expects to get them back.
fn expect_placed(source: Str) {
  expected = code_of(source)
  expect separated(flow.without_checkpoints(expected)) == expected
}

test "a write needs a checkpoint only if it follows a read of its word" {
  expect_placed("load r1, [0] / checkpoint / store r1, [0]")
  expect_placed("load r1, [0] / checkpoint / store r1, [65536]")
  expect_placed("load r1, [0] / store r1, [1]")
  expect_placed("store r1, [0] / load r1, [0]")
}

test "an uncertain address is a hazard, whether it's read or written" {
  expect_placed("load r1, [0] / checkpoint / store r1, [r1]")
  expect_placed("load r1, [0] / load r2, [r1] / checkpoint / store r2, [9]")
}

test "one checkpoint serves several writes" {
  expect_placed("load r1, [0] / load r2, [1] / checkpoint / store r1, [1] / store r2, [0]")
}

test "a branch to a write lands on its checkpoint" {
  expect_placed("load r1, [0] / beq r1, 0, put / mov r1, 1 / put: checkpoint / store r1, [0]")
}

test "a read at the end of a loop is a hazard for the next pass" {
  expect_placed("top: checkpoint / store r1, [0] / load r1, [0] / bne r1, 0, top")
}

test "a later checkpoint in a loop serves the start of the next pass" {
  expect_placed(
    "top: store r1, [0] / load r1, [0] / load r2, [1] / checkpoint / store r2, [1] / jmp top"
  )
}

test "a loop that overwrites what an earlier one read needs one checkpoint, between them" {
  scan = "scan: load r3, [r1] / add r1, r1, 1 / blt r1, 8, scan"
  clear = "clear: store r0, [r2] / add r2, r2, 1 / test: blt r2, 8, clear"
  expect_placed("{scan} / checkpoint / {clear}")
  expect_placed("{scan} / checkpoint / jmp test / {clear}")
}

test "a checkpoint ahead of a loop serves every way in, and the loop's own branches skip it" {
  clear = "enter: checkpoint / top: store r0, [0] / beq r1, 1, top / beq r1, 2, top"
  expect_placed("load r1, [0] / beq r1, 0, enter / mov r2, 1 / {clear}")
  expect_placed("load r1, [0] / jmp enter / {clear}")
  expect_placed("load r1, [0] / beq r1, 0, enter / beq r1, 9, enter / halt / {clear}")
  expect_placed("jmp scan / {clear} / halt / scan: load r1, [0] / beq r1, 0, enter / jmp scan")
  expect_placed("jmp scan / {clear} / halt / scan: load r1, [0] / beq r1, 0, enter / jmp enter")
}

test "a checkpoint before a branch to a loop stays there if it serves the other side too" {
  (choice, clear) = ("load r1, [0] / checkpoint / beq r1, 0, top", "top: store r0, [0] / jmp top")
  expect_placed("{choice} / store r1, [0] / {clear}")
  expect_placed("{choice} / other: store r1, [0] / jmp other / {clear}")
}

test "a checkpoint ahead of a loop serves each way out of it" {
  (first, second) = ("store r0, [0] / halt", "store r1, [0] / halt")
  expect_placed(
    "load r1, [0] / checkpoint / top: beq r1, 1, on / {first} / on: beq r1, 2, back / {second} / back: jmp top"
  )
}

test "copying needs checkpoints only if the arrays overlap" {
  expect_placed("top: load r2, [r1] / store r2, [r1 + 8] / add r1, r1, 1 / blt r1, 8, top")
  expect_placed(
    "top: load r2, [r1] / checkpoint / store r2, [r1 + 7] / add r1, r1, 1 / blt r1, 8, top"
  )
}

// Each + is a checkpoint that's to be added to those that are there.
fn expect_added(source: Str) {
  code = code_of(source.replace("+ /", ""))
  expect separate(code, accesses.find(flow.without_checkpoints(code)))
    == code_of(source.replace("+ /", "checkpoint /"))
}

test "a checkpoint that's already there stays, needed or not, and ends its region" {
  expect_added("load r1, [0] / checkpoint r4 / mov r1, 1 / store r1, [0]")
  expect_added("checkpoint / checkpoint / store r1, [0] / halt / checkpoint")
  expect_added("checkpoint / load r1, [0] / + / store r1, [0] / checkpoint")
  expect_added("load r1, [0] / top: checkpoint / store r1, [0] / bne r1, 0, top")
}

test "a write needs a new checkpoint only if a branch from a read skips the one that's there" {
  expect_added("load r1, [0] / beq r1, 0, put / checkpoint r1 / put: + / store r1, [0]")
  expect_added("load r1, [0] / beq r1, 0, put / put: checkpoint r1 / store r1, [0]")
  expect_added("sense r1, 0 / beq r1, 0, put / load r1, [0] / checkpoint r1 / put: store r1, [0]")
  expect_added(
    "load r1, [0] / beq r1, 0, go / checkpoint r1 / go: / + / top: store r1, [0] / jmp top"
  )
}

test "no run overwrites a word that it has read since its last checkpoint" (seed: u64) {
  code = separated(random_program(seed).code)
  var loaded = Set<Int>()
  for step in tracer.steps(code) {
    if step.saved is not none { loaded = Set() }
    address = step.address else continue
    if code[step.at] is :load(_, _) { loaded.add(address) } else { expect not loaded.has(address) }
  }
}

test "no checkpoint that's added to a program's own could be left out" (seed: u64) {
  sample =
    with_random_saves(each(random_program(seed), random_tangle(seed), random_nests(seed)), seed)

  // The program's own name a register, which tells them from those that are added.
  own = flow.without_polls(sample.code)
    .map(one => if one.can_save() { :checkpoint(2) } else { one })
  access = accesses.find(flow.without_checkpoints(own))
  code = separate(own, access)
  for added, instruction in code {
    if instruction != :checkpoint(0) { continue }
    fewer = flow.splice(code, at => if at == added { [] } else { [code[at]] })
    expect not hazard_check.passes(fewer, accesses.among_saves(access, fewer))
  }
}

// Moves a checkpoint to just ahead of the loop's head, where only the loop's own branches skip it.
fn moved_ahead(code: [Instruction], checkpoint: Int, around: SlowLoop) -> List<Instruction> {
  lines = List.filled_by(code.size, at => {
    var line = code[at]
    if edit line is :jump(to) | :branch(_, _, _, to) {
      is_past = to > around.head or (to == around.head and around.has[at])
      to = u32(Int(to) + Int(is_past))
    }

    line
  })

  more = lines[..around.head] + [Instruction.checkpoint(0)] + lines[around.head..]
  dropped = checkpoint + Int(checkpoint >= around.head)
  flow.splice(more, at => if at == dropped { [] } else { [more[at]] })
}

test "no checkpoint is in a loop if one just ahead of a loop would do instead" (seed: u64) {
  bare = random_nests(seed).code
  access = accesses.find(bare)
  code = separate(bare, access)
  loops = slow_loops.find(code)
  depths = List.filled_by(code.size, at => loops.count(one => one.has[at]))
  for around in loops {
    // If the loop runs on into its head, there's no place that it could skip.
    above = around.head - 1
    if code[above].falls_through() and around.has[above] { continue }
    for at, instruction in code {
      if not instruction.can_save() or depths[at] < depths[around.head] { continue }
      moved = moved_ahead(code, at, around)
      expect not hazard_check.passes(moved, accesses.among_saves(access, moved))
    }
  }
}
