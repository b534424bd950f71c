// Tests of the commands with `--reorder`.
import server/scenarios { CommandResult, read_file_bytes, run_command }
import ./assembler { assemble }
import ./main { budget_in, save_as, verdict_of, with_tool }
import ./program { Program }
import ./samples { code_of, for_words, random_updates }

const totals = """
  ; Three totals, all through r1. After the loop, r1 is needed, and so is the zero in r3.
  top:    add r2, r2, 1
          load r1, [0]
          add r1, r1, 1
          store r1, [0]
          load r1, [1]
          add r1, r1, r2
          store r1, [1]
          load r1, [2]
          sub r1, r1, 3
          store r1, [2]
          blt r2, 100, top
          store r1, [3]
          store r3, [4]
          halt
  """

test "with --reorder, one checkpoint serves three totals" with scenarios {
  with_tool(() => {
    save_as("totals.bin", assemble(totals))
    stdout = """
      original instructions             14
      checkpoints added                  1
      polls added                        0
      saved by reordering                2
      budget in cycles               5,000
      outages                            0
      checkpoints taken                100
      checkpoints torn                   0
      cycles                         1,805
        useful work                  1,103
        checkpoint overhead            700  +63.5%
        restores                         2  +0.2%
        repeated work                    0  +0.0%
      [0]                              100
      [1]                            5,050
      [2]                             -300
      [3]                             -300
      [4]                                0
      final memory matches an uninterrupted run

      """
    expect run_command("run totals.bin --reorder --charge 5000 --show 5")
      == CommandResult { stdout }

    refused = run_command("run totals.bin --reorder --as-is")
    expect refused.exit_code == 2 and refused.stdout == "" and refused.stderr.contains("--as-is")
  })
}

const record = """
          load r2, [9]            ; An uncertain address, which turns out to be 0.
          load r1, [r2]           ; Two fields of one record.
          add r1, r1, 5
          store r1, [r2]
          load r1, [r2 + 1]
          add r1, r1, 7
          store r1, [r2 + 1]
          jmp maybe
  maybe:  load r1, [r2 + 1]       ; This may be word 1, and is.
          add r1, r1, 1
          store r1, [r2 + 1]
          load r1, [1]
          mul r1, r1, 3
          store r1, [1]
          jmp wraps
  wraps:  load r1, [r2]           ; These two addresses are one word.
          add r1, r1, 1
          store r1, [r2]
          load r1, [r2 + 65536]
          mul r1, r1, 2
          store r1, [r2 + 65536]
          halt
  """

test "a record's fields are reordered, but not addresses that may be one word" with scenarios {
  with_tool(() => {
    save_as("record.bin", assemble(record))
    stdout = """
      original instructions             22
      checkpoints added                  5
      polls added                        0
      saved by reordering                1
      budget in cycles                 200
      outages                            0
      checkpoints taken                  5
      checkpoints torn                   0
      cycles                            45
        useful work                     22
        checkpoint overhead             21  +95.5%
        restores                         2  +9.1%
        repeated work                    0  +0.0%
      [0]                               12
      [1]                               24
      final memory matches an uninterrupted run

      """
    expect run_command("run record.bin --reorder --charge 200 --show 2") == CommandResult { stdout }
  })
}

test "twenty totals take two groups, or gain nothing on the smallest budget" with scenarios {
  with_tool(() => {
    updates = for_words(0, 20, "load r1, [#] / add r1, r1, # + 1 / store r1, [#]")
    save_as("twenty.bin", Program(code_of(updates)))
    stdout = """
      original instructions             61
      checkpoints added                  2
      polls added                        0
      saved by reordering               18
      budget in cycles                 200

      """
    expect run_command("rewrite twenty.bin --reorder -o safe.bin") == CommandResult { stdout }
    expect run_command("list safe.bin").stdout.count("checkpoint") == 2
    expect verdict_of("safe.bin --as-is --charge 1..200") == CommandResult {}

    tight = """
      original instructions             61
      checkpoints added                 20
      polls added                       19
      saved by reordering                0
      budget in cycles                   7
      outages                           39
      checkpoints taken                 39
      checkpoints torn                   0
      cycles                           278
        useful work                     61
        checkpoint overhead             98  +160.7%
        restores                       100  +163.9%
        repeated work                   19  +31.1%
      [0]                                1
      [1]                                2
      final memory matches an uninterrupted run

      """
    expect run_command("run twenty.bin --reorder --charge 7 --show 2")
      == CommandResult { stdout: tight }
  })
}

// The first two stretches each load word 1 and then store it, so they need a checkpoint each in any
// order. But the second's store is a long way from the first.
fn far_source(total_count: Int) -> Text {
  "load r3, [1] / store r3, [1] / load r2, [0] / blt r2, 5, totals / load r2, [1] / store r3, [0]"
    + " / {for_words(0, 100, "add r9, r9, 1")} / store r3, [1]"
    + " / totals: {for_words(10, 10 + total_count)}"
}

test "a stretch that only seems to gain doesn't cost the totals theirs" with scenarios {
  with_tool(() => {
    (total_count, size, saved) = each((2, 114, 1), (3, 117, 2))
    save_as("far.bin", Program(code_of(far_source(total_count))))
    stdout = """
      original instructions            {size}
      checkpoints added                  3
      polls added                        0
      saved by reordering                {saved}
      budget in cycles                 200

      """
    expect run_command("rewrite far.bin --reorder -o safe.bin") == CommandResult { stdout }
  })
}

const slower = """
  top:    load r1, [0]
          add r1, r1, 1
          store r1, [0]
          load r2, [1]
          load r3, [2]
          load r4, [3]
          load r5, [4]
          add r6, r6, 1
          blt r6, 1000, top
          store r2, [4]
          store r3, [1]
          store r4, [2]
          store r5, [3]
          halt
  """

test "a loop isn't reordered to save a checkpoint that runs once" with scenarios {
  with_tool(() => {
    save_as("slower.bin", assemble(slower))
    stdout = """
      original instructions             14
      checkpoints added                  2
      polls added                        0
      saved by reordering                0
      budget in cycles              50,000
      outages                            0
      checkpoints taken              1,001
      checkpoints torn                   0
      cycles                        13,013
        useful work                  9,005
        checkpoint overhead          4,006  +44.5%
        restores                         2  +0.0%
        repeated work                    0  +0.0%
      [0]                            1,000
      final memory matches an uninterrupted run

      """
    expect run_command("run slower.bin --reorder --charge 50000 --show 1")
      == CommandResult { stdout }

    expect run_command("rewrite slower.bin -o usual.bin").exit_code == 0
    expect run_command("rewrite slower.bin --reorder -o reordered.bin").exit_code == 0
    expect read_file_bytes("reordered.bin") == read_file_bytes("usual.bin")
  })
}

test "--reorder has no say in which budget is chosen or refused" (seed: u64, longest: u8)
    with scenarios {
  with_tool(() => {
    save_as("any.bin", random_updates(seed))
    command = "run any.bin --charge 1..{1 + longest % 50}"
    (plain, reordered) = (run_command(command), run_command("{command} --reorder"))
    expect (reordered.exit_code, reordered.stderr) == (plain.exit_code, plain.stderr)
    expect budget_in(reordered) == budget_in(plain)
  })
}
