// These tests run the real main on a simulated computer.
import random
import server/scenarios { CommandResult, read_file, read_file_bytes, run_command, write_file }
import ./isa { Instruction }
import ./samples { code_of, for_words, random_chains, random_updates }

// Adds 1 to word 0, a thousand times.
const counter = """
  top:
    load r1, [0]
    add r1, r1, 1
    store r1, [0]
    add r2, r2, 1
    blt r2, 1000, top
    halt
  """

// Runs a test's commands in a folder that has count.s and its image, count.bin.
fn with_tool(scene: fn()) {
  scenarios.run(main, autostart: false, files: [("count.s", counter)], () => {
    expect run_command("asm count.s -o count.bin") == CommandResult {}
    scene()
  })
}

fn refusal(exit_code: u8, message: Str) -> CommandResult {
  CommandResult { exit_code, stderr: "powercut: {message}\n" }
}

test "an image is listed as text" with scenarios {
  with_tool(() => {
    stdout = """
      L0:     load r1, [0]
              add r1, r1, 1
              store r1, [0]
              add r2, r2, 1
              blt r2, 1000, L0
              halt

      """
    expect run_command("list count.bin") == CommandResult { stdout }
  })
}

test "bad input is named, and nothing is written" with scenarios {
  with_tool(() => {
    write_file("bad.s", "halt\njmp r1")
    expect run_command("asm bad.s -o bad.bin")
      == refusal(2, "bad.s: line 2: expected a label (the machine has no computed jumps)")
    expect run_command("list bad.bin") == refusal(2, "\"bad.bin\": no such file or folder")
    expect run_command("list count.s")
      == refusal(2, "count.s: this isn't a program image (`powercut asm` makes one)")
    expect run_command("asm count.s -o count.s") == refusal(2, "--out would overwrite the input")
    expect read_file("count.s") == counter
  })
}

test "the largest image is read, and a larger file isn't" with scenarios {
  with_tool(() => {
    largest = image.encode(Program(List.filled(65_536, Instruction.halt)))
    write_file("largest.bin", largest)
    write_file("larger.bin", largest + [0])
    expect verdict_of("largest.bin --as-is") == CommandResult {}
    expect verdict_of("larger.bin --as-is") == refusal(2, "\"larger.bin\": it's too large")
  })
}

test "a rewritten image has its checkpoint" with scenarios {
  with_tool(() => {
    stdout = """
      original instructions              6
      checkpoints added                  1
      polls added                        0
      budget in cycles                 200

      """
    expect run_command("rewrite count.bin -o safe.bin") == CommandResult { stdout }
    expect run_command("list safe.bin").stdout
      .contains("checkpoint r1, r2\n        store r1, [0]\n")
  })
}

test "a budget that's too short is refused, and nothing is written" with scenarios {
  with_tool(() => {
    expect run_command("rewrite count.bin -o safe.bin --budget 8")
      == refusal(3, "a budget of 8 cycles is too short for progress: this program needs 9")
    expect read_file("safe.bin") is none
  })
}

// A restore takes 4 cycles and a pass 9, so a charge of 14 completes one pass and loses one cycle.
// The first charge has less to do, so it loses 6, and ends inside its second checkpoint.
test "a run's report, worked by hand" with scenarios {
  with_tool(() => {
    stdout = """
      original instructions              6
      checkpoints added                  1
      polls added                        0
      budget in cycles                  14
      outages                        1,000
      checkpoints taken              1,000
      checkpoints torn                   1
      cycles                        14,008
        useful work                  5,001
        checkpoint overhead          4,000  +80.0%
        restores                     4,002  +80.0%
        repeated work                1,005  +20.1%
      [0]                            1,000
      final memory matches an uninterrupted run

      """
    expect run_command("run count.bin --charge 14 --show 1") == CommandResult { stdout }
  })
}

fn verdict_of(arguments: Str) -> CommandResult {
  CommandResult { ..run_command("run {arguments}"), stdout: "" }
}

test "charges that are too short are reported, unless some are long enough" with scenarios {
  with_tool(() => {
    expect verdict_of("count.bin --charge 1..9") == CommandResult {}
    expect verdict_of("count.bin --charge 1..8")
      == refusal(3, "a budget of 8 cycles is too short for progress: this program needs 9")

    stuck = "charges are too short for progress: "
      + "the longest can't get from instruction 0 to the end of a checkpoint"
    expect verdict_of("count.bin --as-is") == refusal(3, stuck)
    expect verdict_of("count.bin --charge 7 --budget 200") == refusal(3, stuck)
  })
}

test "a checkpoint that was put in the wrong place by hand is found out" with scenarios {
  with_tool(() => {
    write_file("wrong.s", counter.replace("top:", "top: checkpoint r2"))
    expect run_command("asm wrong.s -o wrong.bin") == CommandResult {}
    expect verdict_of("wrong.bin --as-is --charge 14")
      == refusal(1, "final memory is wrong: [0] is 1998, but an uninterrupted run leaves 1000")
    expect verdict_of("wrong.bin --charge 14") == CommandResult {}
  })
}

test "a run can be limited, and its options are checked" with scenarios {
  with_tool(() => {
    expect verdict_of("count.bin --max-cycles 500")
      == refusal(4, "the program hadn't halted after 500 cycles")
    for options in ["--charge 0", "--charge 9..8", "--show 65537", "--as-is --budget 50"] {
      expect verdict_of("count.bin {options}").exit_code == 2
    }
  })
}

test "checkpoints that rewriting drops don't count toward the limit" with scenarios {
  with_tool(() => {
    write_file("old.s", "checkpoint r1, r2, r3\nhalt")
    expect run_command("asm old.s -o old.bin") == CommandResult {}
    expect verdict_of("old.bin --max-cycles 3") == CommandResult {}
  })
}

test "if it's the uninterrupted run that's over the limit, the message says so" with scenarios {
  with_tool(() => {
    write_file("wait.s", "mov r1, 1\ntop: checkpoint\nbne r1, 0, top\nhalt")
    expect run_command("asm wait.s -o wait.bin") == CommandResult {}
    expect verdict_of("wait.bin --as-is --max-cycles 500")
      == refusal(4, "an uninterrupted run hadn't halted after 500 cycles")
  })
}

fn cycles_in(stdout: Str) -> Int {
  row = stdout.lines().first_where(line => line.starts_with("cycles")) else panic("no report")
  row.trim_prefix("cycles").trim().replace(",", "").to_int() else panic("no count")
}

test "a limit stops just those runs that report more cycles" (seed: u64) with scenarios {
  with_tool(() => {
    write_file("any.bin", image.encode(random_chains(seed)))
    command = "run any.bin --charge {each("20..60", "100000")}"
    unlimited = run_command(command)
    cycles = cycles_in(unlimited.stdout)
    expect run_command("{command} --max-cycles {cycles}") == unlimited
    expect run_command("{command} --max-cycles {cycles - 1}").exit_code == 4
  })
}

// The second loop is only run if an outage in the first has lost r1.
fn assemble_detour(passes: Int, waits: Int) {
  source = """
          mov r1, 1
    top:  checkpoint r2
          add r2, r2, 1
          blt r2, {passes}, top
          bne r1, 0, end
    wait: checkpoint r3
          add r3, r3, 1
          blt r3, {waits}, wait
    end:  halt
    """
  write_file("detour.bin", image.encode(assembler.assemble(source)))
}

test "extra work is allowed up to a million instructions, or 100 times over" with scenarios {
  with_tool(() => {
    (passes, waits) = each((100, 490_000), (3000, 740_000))
    assemble_detour(passes, waits)
    expect verdict_of("detour.bin --as-is") == CommandResult {}

    assemble_detour(passes, waits + 20_000)
    astray = "outages keep setting the program back: an uninterrupted run halts after "
      + "{5 * passes + 5} cycles (--max-cycles lets this one go on)"
    expect run_command("run detour.bin --as-is") == refusal(3, astray)
    expect verdict_of("detour.bin --as-is --max-cycles 9000000") == CommandResult {}
  })
}

test "any program that halts on steady power gets a verdict as it is" (seed: u64) with scenarios {
  with_tool(() => {
    // Each checkpoint saves any registers at all, so the loop's counter is often lost.
    var rng = random.new(seed)
    code = random_chains(seed).code.map(instruction => if instruction.can_save() {
      Instruction.checkpoint(u16(rng.below(256)))
    } else {
      instruction
    })

    write_file("any.bin", image.encode(Program(code)))
    expect verdict_of("any.bin --as-is --charge 100..200").exit_code is 0 | 1 | 3
  })
}

fn save_as(name: Str, source: Str) { write_file(name, image.encode(assembler.assemble(source))) }

const totals = """
  ; Three totals, all through r1. After the loop, r1 is needed, and so is the zero in r3.
  top:    add r2, r2, 1
          load r1, [0]
          add r1, r1, 1
          store r1, [0]
          load r1, [1]
          add r1, r1, r2
          store r1, [1]
          load r1, [2]
          sub r1, r1, 3
          store r1, [2]
          blt r2, 100, top
          store r1, [3]
          store r3, [4]
          halt
  """

test "with --reorder, one checkpoint serves three totals" with scenarios {
  with_tool(() => {
    save_as("totals.bin", totals)
    stdout = """
      original instructions             14
      checkpoints added                  1
      polls added                        0
      saved by reordering                2
      budget in cycles               5,000
      outages                            0
      checkpoints taken                100
      checkpoints torn                   0
      cycles                         1,805
        useful work                  1,103
        checkpoint overhead            700  +63.5%
        restores                         2  +0.2%
        repeated work                    0  +0.0%
      [0]                              100
      [1]                            5,050
      [2]                             -300
      [3]                             -300
      [4]                                0
      final memory matches an uninterrupted run

      """
    expect run_command("run totals.bin --reorder --charge 5000 --show 5")
      == CommandResult { stdout }

    refused = run_command("run totals.bin --reorder --as-is")
    expect refused.exit_code == 2 and refused.stdout == "" and refused.stderr.contains("--as-is")
  })
}

const record = """
          load r2, [9]            ; An uncertain address, which turns out to be 0.
          load r1, [r2]           ; Two fields of one record.
          add r1, r1, 5
          store r1, [r2]
          load r1, [r2 + 1]
          add r1, r1, 7
          store r1, [r2 + 1]
          jmp maybe
  maybe:  load r1, [r2 + 1]       ; This may be word 1, and is.
          add r1, r1, 1
          store r1, [r2 + 1]
          load r1, [1]
          mul r1, r1, 3
          store r1, [1]
          jmp wraps
  wraps:  load r1, [r2]           ; These two addresses are one word.
          add r1, r1, 1
          store r1, [r2]
          load r1, [r2 + 65536]
          mul r1, r1, 2
          store r1, [r2 + 65536]
          halt
  """

test "a record's fields are reordered, but not addresses that may be one word" with scenarios {
  with_tool(() => {
    save_as("record.bin", record)
    stdout = """
      original instructions             22
      checkpoints added                  5
      polls added                        0
      saved by reordering                1
      budget in cycles                 200
      outages                            0
      checkpoints taken                  5
      checkpoints torn                   0
      cycles                            45
        useful work                     22
        checkpoint overhead             21  +95.5%
        restores                         2  +9.1%
        repeated work                    0  +0.0%
      [0]                               12
      [1]                               24
      final memory matches an uninterrupted run

      """
    expect run_command("run record.bin --reorder --charge 200 --show 2") == CommandResult { stdout }
  })
}

test "twenty totals take two groups, or gain nothing on the smallest budget" with scenarios {
  with_tool(() => {
    write_file(
      "twenty.bin",
      image.encode(
        Program(code_of(for_words(0, 20, "load r1, [#] / add r1, r1, # + 1 / store r1, [#]")))
      ),
    )
    stdout = """
      original instructions             61
      checkpoints added                  2
      polls added                        0
      saved by reordering               18
      budget in cycles                 200

      """
    expect run_command("rewrite twenty.bin --reorder -o safe.bin") == CommandResult { stdout }
    expect run_command("list safe.bin").stdout.count("checkpoint") == 2
    expect verdict_of("safe.bin --as-is --charge 1..200") == CommandResult {}

    tight = """
      original instructions             61
      checkpoints added                 20
      polls added                       19
      saved by reordering                0
      budget in cycles                   7
      outages                           39
      checkpoints taken                 39
      checkpoints torn                   0
      cycles                           278
        useful work                     61
        checkpoint overhead             98  +160.7%
        restores                       100  +163.9%
        repeated work                   19  +31.1%
      [0]                                1
      [1]                                2
      final memory matches an uninterrupted run

      """
    expect run_command("run twenty.bin --reorder --charge 7 --show 2")
      == CommandResult { stdout: tight }
  })
}

fn budget_in(result: CommandResult) -> Text? {
  result.stdout.lines().first_where(line => line.starts_with("budget"))
}

test "--reorder has no say in which budget is chosen or refused" (seed: u64, longest: u8)
    with scenarios {
  with_tool(() => {
    write_file("any.bin", image.encode(random_updates(seed)))
    command = "run any.bin --charge 1..{1 + longest % 50}"
    (plain, reordered) = (run_command(command), run_command("{command} --reorder"))
    expect (reordered.exit_code, reordered.stderr) == (plain.exit_code, plain.stderr)
    expect budget_in(reordered) == budget_in(plain)
  })
}

const rare = """
  ; Word 0 is written on every pass, and read on one in 32.
  top:    add r1, r1, 1
          and r2, r1, 31
          bne r2, 0, quiet
          load r3, [0]
          store r3, [1]
          checkpoint r1
  quiet:  store r1, [0]
          blt r1, 100, top
          halt
  """

test "a kept checkpoint in a rare branch spares one on every pass" with scenarios {
  with_tool(() => {
    save_as("rare.bin", rare)
    kept = """
      original instructions              8
      checkpoints kept                   1
      checkpoints added                  0
      polls added                        1
      budget in cycles               5,000
      outages                            0
      checkpoints taken                  3
      checkpoints torn                   0
      cycles                           618
        useful work                    507
        checkpoint overhead            109  +21.5%
        restores                         2  +0.4%
        repeated work                    0  +0.0%
      [0]                              100
      [1]                               95
      final memory matches an uninterrupted run

      """
    expect run_command("run rare.bin --keep-checkpoints --charge 5000 --show 2")
      == CommandResult { stdout: kept }

    dropped = """
      original instructions              8
      checkpoints added                  1
      polls added                        0
      budget in cycles               5,000
      outages                            0
      checkpoints taken                100
      checkpoints torn                   0
      cycles                           809
        useful work                    507
        checkpoint overhead            300  +59.2%
        restores                         2  +0.4%
        repeated work                    0  +0.0%
      [0]                              100
      [1]                               95
      final memory matches an uninterrupted run

      """
    expect run_command("run rare.bin --charge 5000 --show 2") == CommandResult { stdout: dropped }
  })
}

const mixed = """
          load r1, [0]
          add r1, r1, 5
          mov r4, 9
          checkpoint r1, r4       ; Nothing needs r4.
          add r1, r1, 2
          store r1, [0]
          poll 3, r1
          load r2, [1]
          store r1, [1]           ; This write has no checkpoint of mine.
          sub r2, r2, r1
          checkpoint r2           ; No write needs this one.
          store r2, [2]
          halt
  """

test "kept checkpoints are saved with the tool's own, in an ordinary image" with scenarios {
  with_tool(() => {
    save_as("mixed.bin", mixed)
    stdout = """
      original instructions             10
      checkpoints kept                   2
      checkpoints added                  1
      polls added                        0
      budget in cycles                 200

      """
    expect run_command("rewrite mixed.bin --keep-checkpoints -o safe.bin")
      == CommandResult { stdout }

    listed = """
              load r1, [0]
              add r1, r1, 5
              mov r4, 9
              checkpoint r1, r4
              add r1, r1, 2
              store r1, [0]
              load r2, [1]
              checkpoint r1, r2
              store r1, [1]
              sub r2, r2, r1
              checkpoint r2
              store r2, [2]
              halt

      """
    expect run_command("list safe.bin") == CommandResult { stdout: listed }
    expect verdict_of("safe.bin --as-is --charge 14") == CommandResult {}
  })
}

test "kept checkpoints are taken and torn like any others" with scenarios {
  with_tool(() => {
    save_as("mixed.bin", mixed)
    stdout = """
      original instructions             10
      checkpoints kept                   2
      checkpoints added                  1
      polls added                        0
      budget in cycles                 200
      outages                            2
      checkpoints taken                  3
      checkpoints torn                   2
      cycles                            39
        useful work                     10
        checkpoint overhead             11  +110.0%
        restores                        10  +100.0%
        repeated work                    8  +80.0%
      [0]                                7
      [1]                                7
      [2]                               -7
      final memory matches an uninterrupted run

      """
    expect run_command("run mixed.bin --keep-checkpoints --charge 14 --budget 200 --show 3")
      == CommandResult { stdout }
  })
}

test "--keep-checkpoints is bad input with --as-is or --reorder" with scenarios {
  with_tool(() => {
    (command, other) =
      each(("run", "--as-is"), ("run", "--reorder"), ("rewrite -o safe.bin", "--reorder"))
    refused = run_command("{command} count.bin --keep-checkpoints {other}")
    expect refused.exit_code == 2 and refused.stdout == ""
    expect refused.stderr.contains("--keep-checkpoints can't be used with {other}")
    expect read_file_bytes("safe.bin") is none
  })
}

test "with no checkpoints to keep, the report says 0 and the image is the usual one"
    with scenarios {
  with_tool(() => {
    usual = run_command("rewrite count.bin -o usual.bin").stdout
    row = "checkpoints kept                   0\n"
    expect run_command("rewrite count.bin --keep-checkpoints -o kept.bin")
      == CommandResult { stdout: usual.replace("checkpoints added", "{row}checkpoints added") }
    expect read_file_bytes("kept.bin") == read_file_bytes("usual.bin")
  })
}

// Restoring its four registers takes 6 cycles, the halt 1, and a save of nothing 2.
test "a kept checkpoint's registers can call for a larger budget" with scenarios {
  with_tool(() => {
    save_as("wide.bin", "checkpoint r1, r2, r3, r4\nhalt")
    expect verdict_of("wide.bin --charge 1..8") == CommandResult {}
    expect verdict_of("wide.bin --charge 1..8 --keep-checkpoints")
      == refusal(3, "a budget of 8 cycles is too short for progress: this program needs 9")

    run = run_command("run wide.bin --charge 1..50 --keep-checkpoints")
    expect run.exit_code == 0 and budget_in(run) == "budget in cycles                   9"
  })
}

const clear = """
  sum:    bge r1, 1000, clear
          load r2, [r1 + 1]
          add r3, r3, r2
          add r1, r1, 1
          jmp sum
  clear:  bge r4, 1000, done
          store r0, [r4 + 1]
          add r4, r4, 1
          jmp clear
  done:   store r3, [0]
          halt
  """

test "summing a table and then clearing it takes one checkpoint in all" with scenarios {
  with_tool(() => {
    save_as("clear.bin", clear)
    stdout = """
      original instructions             11
      checkpoints added                  1
      polls added                        2
      budget in cycles              50,000
      outages                            0
      checkpoints taken                  1
      checkpoints torn                   0
      cycles                        11,012
        useful work                  9,004
        checkpoint overhead          2,006  +22.3%
        restores                         2  +0.0%
        repeated work                    0  +0.0%
      final memory matches an uninterrupted run

      """
    expect run_command("run clear.bin --charge 50000") == CommandResult { stdout }
  })
}

// The first two stretches each load word 1 and then store it, so they need a checkpoint each in any
// order. But the second's store is a long way from the first.
fn far_source(total_count: Int) -> Text {
  "load r3, [1] / store r3, [1] / load r2, [0] / blt r2, 5, totals / load r2, [1] / store r3, [0]"
    + " / {for_words(0, 100, "add r9, r9, 1")} / store r3, [1]"
    + " / totals: {for_words(10, 10 + total_count)}"
}

test "a stretch that only seems to gain doesn't cost the totals theirs" with scenarios {
  with_tool(() => {
    (total_count, size, saved) = each((2, 114, 1), (3, 117, 2))
    write_file("far.bin", image.encode(Program(code_of(far_source(total_count)))))
    stdout = """
      original instructions            {size}
      checkpoints added                  3
      polls added                        0
      saved by reordering                {saved}
      budget in cycles                 200

      """
    expect run_command("rewrite far.bin --reorder -o safe.bin") == CommandResult { stdout }
  })
}

const slower = """
  top:    load r1, [0]
          add r1, r1, 1
          store r1, [0]
          load r2, [1]
          load r3, [2]
          load r4, [3]
          load r5, [4]
          add r6, r6, 1
          blt r6, 1000, top
          store r2, [4]
          store r3, [1]
          store r4, [2]
          store r5, [3]
          halt
  """

test "a loop isn't reordered to save a checkpoint that runs once" with scenarios {
  with_tool(() => {
    save_as("slower.bin", slower)
    stdout = """
      original instructions             14
      checkpoints added                  2
      polls added                        0
      saved by reordering                0
      budget in cycles              50,000
      outages                            0
      checkpoints taken              1,001
      checkpoints torn                   0
      cycles                        13,013
        useful work                  9,005
        checkpoint overhead          4,006  +44.5%
        restores                         2  +0.0%
        repeated work                    0  +0.0%
      [0]                            1,000
      final memory matches an uninterrupted run

      """
    expect run_command("run slower.bin --reorder --charge 50000 --show 1")
      == CommandResult { stdout }

    expect run_command("rewrite slower.bin -o usual.bin").exit_code == 0
    expect run_command("rewrite slower.bin --reorder -o reordered.bin").exit_code == 0
    expect read_file_bytes("reordered.bin") == read_file_bytes("usual.bin")
  })
}

const edges = """
  size = 0x10 - 9
          mov r1, -size
          div r2, r1, 2           ; Rounds toward zero.
          store r2, [0]
          rem r2, r1, 2
          store r2, [1]
          div r2, r1, r0          ; By zero.
          store r2, [2]
          rem r2, r1, 0
          store r2, [3]
          shr r2, r1, 60          ; Only the count's low five bits.
          store r2, [r1 + 65547]  ; Wraps to word 4.
          bltu r1, 1, end         ; Unsigned, so not taken.
          mov r2, 0x7fffffff
          add r2, r2, 1
          store r2, [5]
  end:    halt
  """

test "a listing gives each constant as a signed number, and names a label by its position"
    with scenarios {
  with_tool(() => {
    save_as("edges.bin", edges)
    stdout = """
              mov r1, -7
              div r2, r1, 2
              store r2, [0]
              rem r2, r1, 2
              store r2, [1]
              div r2, r1, 0
              store r2, [2]
              rem r2, r1, 0
              store r2, [3]
              shr r2, r1, 60
              store r2, [r1 + 65547]
              bltu r1, 1, L15
              mov r2, 2147483647
              add r2, r2, 1
              store r2, [5]
      L15:    halt

      """
    expect run_command("list edges.bin") == CommandResult { stdout }
  })
}

test "division, shifts, addresses and sums behave as documented at their edges" with scenarios {
  with_tool(() => {
    save_as("edges.bin", edges)
    stdout = """
      original instructions             16
      checkpoints added                  0
      polls added                        0
      budget in cycles               1,000
      outages                            0
      checkpoints taken                  0
      checkpoints torn                   0
      cycles                            18
        useful work                     16
        checkpoint overhead              0  +0.0%
        restores                         2  +12.5%
        repeated work                    0  +0.0%
      [0]                               -3
      [1]                               -1
      [2]                               -1
      [3]                               -7
      [4]                               15
      [5]                   -2,147,483,648
      final memory matches an uninterrupted run

      """
    expect run_command("run edges.bin --charge 1000 --show 6") == CommandResult { stdout }
  })
}

const early = """
  top:    checkpoint r2           ; Ahead of the load, where it does no good.
          load r1, [0]
          add r1, r1, 1
          store r1, [0]
          add r2, r2, 1
          blt r2, 10, top
          halt
  """

test "a run that ends with the wrong memory still gets its report" with scenarios {
  with_tool(() => {
    save_as("early.bin", early)
    stdout = """
      outages                            9
      checkpoints taken                 10
      checkpoints torn                   0
      cycles                           135
        useful work                     51
        checkpoint overhead             30  +58.8%
        restores                        29  +56.9%
        repeated work                   25  +49.0%
      [0]                               18

      """
    wrong = refusal(1, "final memory is wrong: [0] is 18, but an uninterrupted run leaves 10")
    expect run_command("run early.bin --as-is --charge 14 --show 1")
      == CommandResult { ..wrong, stdout }
  })
}

test "a run whose budget is refused prints no report" with scenarios {
  with_tool(() => {
    save_as("early.bin", early)
    expect run_command("run early.bin --charge 1..8")
      == refusal(3, "a budget of 8 cycles is too short for progress: this program needs 9")
  })
}

test "a run that's stopped at its limit reports the cycles up to there" with scenarios {
  with_tool(() => {
    save_as("early.bin", early)
    stdout = """
      original instructions              6
      checkpoints added                  1
      polls added                        0
      budget in cycles                  14
      outages                            4
      checkpoints taken                  3
      checkpoints torn                   1
      cycles                            50
        useful work                     12
        checkpoint overhead             12  +100.0%
        restores                        14  +116.7%
        repeated work                   12  +100.0%

      """
    expect run_command("run early.bin --charge 14 --max-cycles 50")
      == CommandResult { ..refusal(4, "the program hadn't halted after 50 cycles"), stdout }
  })
}

test "asm saves the image of its source, and prints nothing" with scenarios {
  with_tool(() => {
    source = each(counter, edges, early)
    write_file("any.s", source)
    expect run_command("asm any.s -o any.bin") == CommandResult {}
    expect read_file_bytes("any.bin") == image.encode(assembler.assemble(source))
  })
}

test "asm refuses a computed jump" with scenarios {
  with_tool(() => {
    write_file("jump.s", "mov r1, 2\njmp r1\nhalt\n")
    expect run_command("asm jump.s -o jump.bin")
      == refusal(2, "jump.s: line 2: expected a label (the machine has no computed jumps)")
  })
}
