// Tests of the commands with `--keep-checkpoints`.
import server/scenarios { CommandResult, read_file_bytes, run_command }
import ./assembler { assemble }
import ./main { budget_in, refusal, save_as, verdict_of, with_tool }

const rare = """
  ; Word 0 is written on every pass, and read on one in 32.
  top:    add r1, r1, 1
          and r2, r1, 31
          bne r2, 0, quiet
          load r3, [0]
          store r3, [1]
          checkpoint r1
  quiet:  store r1, [0]
          blt r1, 100, top
          halt
  """

test "a kept checkpoint in a rare branch spares one on every pass" with scenarios {
  with_tool(() => {
    save_as("rare.bin", assemble(rare))
    kept = """
      original instructions              8
      checkpoints kept                   1
      checkpoints added                  0
      polls added                        1
      budget in cycles               5,000
      outages                            0
      checkpoints taken                  3
      checkpoints torn                   0
      cycles                           618
        useful work                    507
        checkpoint overhead            109  +21.5%
        restores                         2  +0.4%
        repeated work                    0  +0.0%
      [0]                              100
      [1]                               95
      final memory matches an uninterrupted run

      """
    expect run_command("run rare.bin --keep-checkpoints --charge 5000 --show 2")
      == CommandResult { stdout: kept }

    dropped = """
      original instructions              8
      checkpoints added                  1
      polls added                        0
      budget in cycles               5,000
      outages                            0
      checkpoints taken                100
      checkpoints torn                   0
      cycles                           809
        useful work                    507
        checkpoint overhead            300  +59.2%
        restores                         2  +0.4%
        repeated work                    0  +0.0%
      [0]                              100
      [1]                               95
      final memory matches an uninterrupted run

      """
    expect run_command("run rare.bin --charge 5000 --show 2") == CommandResult { stdout: dropped }
  })
}

const mixed = """
          load r1, [0]
          add r1, r1, 5
          mov r4, 9
          checkpoint r1, r4       ; Nothing needs r4.
          add r1, r1, 2
          store r1, [0]
          poll 3, r1
          load r2, [1]
          store r1, [1]           ; This write has no checkpoint of mine.
          sub r2, r2, r1
          checkpoint r2           ; No write needs this one.
          store r2, [2]
          halt
  """

test "kept checkpoints are saved with the tool's own, in an ordinary image" with scenarios {
  with_tool(() => {
    save_as("mixed.bin", assemble(mixed))
    stdout = """
      original instructions             10
      checkpoints kept                   2
      checkpoints added                  1
      polls added                        0
      budget in cycles                 200

      """
    expect run_command("rewrite mixed.bin --keep-checkpoints -o safe.bin")
      == CommandResult { stdout }

    listed = """
              load r1, [0]
              add r1, r1, 5
              mov r4, 9
              checkpoint r1, r4
              add r1, r1, 2
              store r1, [0]
              load r2, [1]
              checkpoint r1, r2
              store r1, [1]
              sub r2, r2, r1
              checkpoint r2
              store r2, [2]
              halt

      """
    expect run_command("list safe.bin") == CommandResult { stdout: listed }
    expect verdict_of("safe.bin --as-is --charge 14") == CommandResult {}
  })
}

test "kept checkpoints are taken and torn like any others" with scenarios {
  with_tool(() => {
    save_as("mixed.bin", assemble(mixed))
    stdout = """
      original instructions             10
      checkpoints kept                   2
      checkpoints added                  1
      polls added                        0
      budget in cycles                 200
      outages                            2
      checkpoints taken                  3
      checkpoints torn                   2
      cycles                            39
        useful work                     10
        checkpoint overhead             11  +110.0%
        restores                        10  +100.0%
        repeated work                    8  +80.0%
      [0]                                7
      [1]                                7
      [2]                               -7
      final memory matches an uninterrupted run

      """
    expect run_command("run mixed.bin --keep-checkpoints --charge 14 --budget 200 --show 3")
      == CommandResult { stdout }
  })
}

test "with no checkpoints to keep, the report says 0 and the image is the usual one"
    with scenarios {
  with_tool(() => {
    usual = run_command("rewrite count.bin -o usual.bin").stdout
    row = "checkpoints kept                   0\n"
    expect run_command("rewrite count.bin --keep-checkpoints -o kept.bin")
      == CommandResult { stdout: usual.replace("checkpoints added", "{row}checkpoints added") }
    expect read_file_bytes("kept.bin") == read_file_bytes("usual.bin")
  })
}

// Restoring its four registers takes 6 cycles, the halt 1, and a save of nothing 2.
test "a kept checkpoint's registers can call for a larger budget" with scenarios {
  with_tool(() => {
    save_as("wide.bin", assemble("checkpoint r1, r2, r3, r4\nhalt"))
    expect verdict_of("wide.bin --charge 1..8") == CommandResult {}
    expect verdict_of("wide.bin --charge 1..8 --keep-checkpoints")
      == refusal(3, "a budget of 8 cycles is too short for progress: this program needs 9")

    run = run_command("run wide.bin --charge 1..50 --keep-checkpoints")
    expect run.exit_code == 0 and budget_in(run) == "budget in cycles                   9"
  })
}

test "--keep-checkpoints is bad input with --as-is or --reorder" with scenarios {
  with_tool(() => {
    (command, other) =
      each(("run", "--as-is"), ("run", "--reorder"), ("rewrite -o safe.bin", "--reorder"))
    refused = run_command("{command} count.bin --keep-checkpoints {other}")
    expect refused.exit_code == 2 and refused.stdout == ""
    expect refused.stderr.contains("--keep-checkpoints can't be used with {other}")
    expect read_file_bytes("safe.bin") is none
  })
}
