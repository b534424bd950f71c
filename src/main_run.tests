// Tests of `run`: its report, then its verdicts, then its limits.
import random
import server/scenarios { CommandResult, run_command }
import ./assembler { assemble }
import ./isa { Instruction }
import ./main { counter, early, edges, refusal, save_as, verdict_of, with_tool }
import ./program { Program }
import ./samples { random_chains }

// A restore takes 4 cycles and a pass 9, so a charge of 14 completes one pass and loses one cycle.
// The first charge has less to do, so it loses 6, and ends inside its second checkpoint.
test "a run's report, worked by hand" with scenarios {
  with_tool(() => {
    stdout = """
      original instructions              6
      checkpoints added                  1
      polls added                        0
      budget in cycles                  14
      outages                        1,000
      checkpoints taken              1,000
      checkpoints torn                   1
      cycles                        14,008
        useful work                  5,001
        checkpoint overhead          4,000  +80.0%
        restores                     4,002  +80.0%
        repeated work                1,005  +20.1%
      [0]                            1,000
      final memory matches an uninterrupted run

      """
    expect run_command("run count.bin --charge 14 --show 1") == CommandResult { stdout }
  })
}

test "division, shifts, addresses and sums behave as documented at their edges" with scenarios {
  with_tool(() => {
    save_as("edges.bin", assemble(edges))
    stdout = """
      original instructions             16
      checkpoints added                  0
      polls added                        0
      budget in cycles               1,000
      outages                            0
      checkpoints taken                  0
      checkpoints torn                   0
      cycles                            18
        useful work                     16
        checkpoint overhead              0  +0.0%
        restores                         2  +12.5%
        repeated work                    0  +0.0%
      [0]                               -3
      [1]                               -1
      [2]                               -1
      [3]                               -7
      [4]                               15
      [5]                   -2,147,483,648
      final memory matches an uninterrupted run

      """
    expect run_command("run edges.bin --charge 1000 --show 6") == CommandResult { stdout }
  })
}

const clear = """
  sum:    bge r1, 1000, clear
          load r2, [r1 + 1]
          add r3, r3, r2
          add r1, r1, 1
          jmp sum
  clear:  bge r4, 1000, done
          store r0, [r4 + 1]
          add r4, r4, 1
          jmp clear
  done:   store r3, [0]
          halt
  """

test "summing a table and then clearing it takes one checkpoint in all" with scenarios {
  with_tool(() => {
    save_as("clear.bin", assemble(clear))
    stdout = """
      original instructions             11
      checkpoints added                  1
      polls added                        2
      budget in cycles              50,000
      outages                            0
      checkpoints taken                  1
      checkpoints torn                   0
      cycles                        11,012
        useful work                  9,004
        checkpoint overhead          2,006  +22.3%
        restores                         2  +0.0%
        repeated work                    0  +0.0%
      final memory matches an uninterrupted run

      """
    expect run_command("run clear.bin --charge 50000") == CommandResult { stdout }
  })
}

test "charges that are too short are reported, unless some are long enough" with scenarios {
  with_tool(() => {
    expect verdict_of("count.bin --charge 1..9") == CommandResult {}
    expect verdict_of("count.bin --charge 1..8")
      == refusal(3, "a budget of 8 cycles is too short for progress: this program needs 9")

    stuck = "charges are too short for progress: "
      + "the longest can't get from instruction 0 to the end of a checkpoint"
    expect verdict_of("count.bin --as-is") == refusal(3, stuck)
    expect verdict_of("count.bin --charge 7 --budget 200") == refusal(3, stuck)
  })
}

test "a run whose budget is refused prints no report" with scenarios {
  with_tool(() => {
    save_as("early.bin", assemble(early))
    expect run_command("run early.bin --charge 1..8")
      == refusal(3, "a budget of 8 cycles is too short for progress: this program needs 9")
  })
}

test "a checkpoint that was put in the wrong place by hand is found out" with scenarios {
  with_tool(() => {
    save_as("wrong.bin", assemble(counter.replace("top:", "top: checkpoint r2")))
    expect verdict_of("wrong.bin --as-is --charge 14")
      == refusal(1, "final memory is wrong: [0] is 1998, but an uninterrupted run leaves 1000")
    expect verdict_of("wrong.bin --charge 14") == CommandResult {}
  })
}

test "a run that ends with the wrong memory still gets its report" with scenarios {
  with_tool(() => {
    save_as("early.bin", assemble(early))
    stdout = """
      outages                            9
      checkpoints taken                 10
      checkpoints torn                   0
      cycles                           135
        useful work                     51
        checkpoint overhead             30  +58.8%
        restores                        29  +56.9%
        repeated work                   25  +49.0%
      [0]                               18

      """
    wrong = refusal(1, "final memory is wrong: [0] is 18, but an uninterrupted run leaves 10")
    expect run_command("run early.bin --as-is --charge 14 --show 1")
      == CommandResult { ..wrong, stdout }
  })
}

test "any program that halts on steady power gets a verdict as it is" (seed: u64) with scenarios {
  with_tool(() => {
    // Each checkpoint saves any registers at all, so the loop's counter is often lost.
    var rng = random.new(seed)
    code = random_chains(seed).code.map(instruction => if instruction.can_save() {
      Instruction.checkpoint(u16(rng.below(256)))
    } else {
      instruction
    })

    save_as("any.bin", Program(code))
    expect verdict_of("any.bin --as-is --charge 100..200").exit_code is 0 | 1 | 3
  })
}

// The second loop is only run if an outage in the first has lost r1.
fn save_detour(passes: Int, waits: Int) {
  source = """
          mov r1, 1
    top:  checkpoint r2
          add r2, r2, 1
          blt r2, {passes}, top
          bne r1, 0, end
    wait: checkpoint r3
          add r3, r3, 1
          blt r3, {waits}, wait
    end:  halt
    """
  save_as("detour.bin", assemble(source))
}

test "extra work is allowed up to a million instructions, or 100 times over" with scenarios {
  with_tool(() => {
    (passes, waits) = each((100, 490_000), (3000, 740_000))
    save_detour(passes, waits)
    expect verdict_of("detour.bin --as-is") == CommandResult {}

    save_detour(passes, waits + 20_000)
    astray = "outages keep setting the program back: an uninterrupted run halts after "
      + "{5 * passes + 5} cycles (--max-cycles lets this one go on)"
    expect run_command("run detour.bin --as-is") == refusal(3, astray)
    expect verdict_of("detour.bin --as-is --max-cycles 9000000") == CommandResult {}
  })
}

test "a run can be limited, and its options are checked" with scenarios {
  with_tool(() => {
    expect verdict_of("count.bin --max-cycles 500")
      == refusal(4, "the program hadn't halted after 500 cycles")
    for options in ["--charge 0", "--charge 9..8", "--show 65537", "--as-is --budget 50"] {
      expect verdict_of("count.bin {options}").exit_code == 2
    }
  })
}

test "a run that's stopped at its limit reports the cycles up to there" with scenarios {
  with_tool(() => {
    save_as("early.bin", assemble(early))
    stdout = """
      original instructions              6
      checkpoints added                  1
      polls added                        0
      budget in cycles                  14
      outages                            4
      checkpoints taken                  3
      checkpoints torn                   1
      cycles                            50
        useful work                     12
        checkpoint overhead             12  +100.0%
        restores                        14  +116.7%
        repeated work                   12  +100.0%

      """
    expect run_command("run early.bin --charge 14 --max-cycles 50")
      == CommandResult { ..refusal(4, "the program hadn't halted after 50 cycles"), stdout }
  })
}

test "checkpoints that rewriting drops don't count toward the limit" with scenarios {
  with_tool(() => {
    save_as("old.bin", assemble("checkpoint r1, r2, r3\nhalt"))
    expect verdict_of("old.bin --max-cycles 3") == CommandResult {}
  })
}

test "if it's the uninterrupted run that's over the limit, the message says so" with scenarios {
  with_tool(() => {
    save_as("wait.bin", assemble("mov r1, 1\ntop: checkpoint\nbne r1, 0, top\nhalt"))
    expect verdict_of("wait.bin --as-is --max-cycles 500")
      == refusal(4, "an uninterrupted run hadn't halted after 500 cycles")
  })
}

fn cycles_in(stdout: Str) -> Int {
  row = stdout.lines().first_where(line => line.starts_with("cycles")) else panic("no report")
  row.trim_prefix("cycles").trim().replace(",", "").to_int() else panic("no count")
}

test "a limit stops just those runs that report more cycles" (seed: u64) with scenarios {
  with_tool(() => {
    save_as("any.bin", random_chains(seed))
    command = "run any.bin --charge {each("20..60", "100000")}"
    unlimited = run_command(command)
    cycles = cycles_in(unlimited.stdout)
    expect run_command("{command} --max-cycles {cycles}") == unlimited
    expect run_command("{command} --max-cycles {cycles - 1}").exit_code == 4
  })
}
