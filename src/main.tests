// These tests run the real main on a simulated computer.
import server/scenarios { CommandResult, read_file, run_command, write_file }

// Adds 1 to word 0, a thousand times.
const counter = """
  top:
    load r1, [0]
    add r1, r1, 1
    store r1, [0]
    add r2, r2, 1
    blt r2, 1000, top
    halt
  """

// Runs a test's commands in a folder that has count.s and its image, count.bin.
fn with_tool(scene: fn()) {
  scenarios.run(main, autostart: false, files: [("count.s", counter)], () => {
    expect run_command("asm count.s -o count.bin") == CommandResult {}
    scene()
  })
}

fn refusal(exit_code: u8, message: Str) -> CommandResult {
  CommandResult { exit_code, stderr: "powercut: {message}\n" }
}

test "an image is listed as text" with scenarios {
  with_tool(() => {
    stdout = """
      L0:     load r1, [0]
              add r1, r1, 1
              store r1, [0]
              add r2, r2, 1
              blt r2, 1000, L0
              halt

      """
    expect run_command("list count.bin") == CommandResult { stdout }
  })
}

test "bad input is named, and nothing is written" with scenarios {
  with_tool(() => {
    write_file("bad.s", "halt\njmp r1")
    expect run_command("asm bad.s -o bad.bin")
      == refusal(2, "bad.s: line 2: expected a label (the machine has no computed jumps)")
    expect run_command("list bad.bin") == refusal(2, "\"bad.bin\": no such file or folder")
    expect run_command("list count.s")
      == refusal(2, "count.s: this isn't a program image (`powercut asm` makes one)")
    expect run_command("asm count.s -o count.s") == refusal(2, "--out would overwrite the input")
    expect read_file("count.s") == counter
  })
}

test "a rewritten image has its checkpoint" with scenarios {
  with_tool(() => {
    stdout = """
      original instructions              6
      checkpoints added                  1
      polls added                        0
      budget in cycles                 200

      """
    expect run_command("rewrite count.bin -o safe.bin") == CommandResult { stdout }
    expect run_command("list safe.bin").stdout
      .contains("checkpoint r1, r2\n        store r1, [0]\n")
  })
}

test "a budget that's too short is refused, and nothing is written" with scenarios {
  with_tool(() => {
    expect run_command("rewrite count.bin -o safe.bin --budget 8")
      == refusal(3, "a budget of 8 cycles is too short for progress: this program needs 9")
    expect read_file("safe.bin") is none
  })
}
