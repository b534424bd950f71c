// These tests run the real main on a simulated computer. This file has the helpers that they share,
// and the tests of `asm`, `list` and `rewrite`. The other files whose names start with main_ have
// those of `run`, `--reorder` and `--keep-checkpoints`.
import server/scenarios { CommandResult, read_file, read_file_bytes, run_command, write_file }
import ./assembler { assemble }
import ./isa { Instruction }

// Adds 1 to word 0, a thousand times.
pub const counter = """
  top:
    load r1, [0]
    add r1, r1, 1
    store r1, [0]
    add r2, r2, 1
    blt r2, 1000, top
    halt
  """

// Runs a test's commands in a folder that has the counter's image, count.bin.
pub fn with_tool(scene: fn()) {
  scenarios.run(main, autostart: false, () => {
    save_as("count.bin", assemble(counter))
    scene()
  })
}

pub fn save_as(name: Str, program: Program) { write_file(name, image.encode(program)) }

pub fn refusal(exit_code: u8, message: Str) -> CommandResult {
  CommandResult { exit_code, stderr: "powercut: {message}\n" }
}

// The exit code and the message of a run, without its report.
pub fn verdict_of(arguments: Str) -> CommandResult {
  CommandResult { ..run_command("run {arguments}"), stdout: "" }
}

pub fn budget_in(result: CommandResult) -> Text? {
  result.stdout.lines().first_where(line => line.starts_with("budget"))
}

// Arithmetic and addresses at their edges.
pub const edges = """
  size = 0x10 - 9
          mov r1, -size
          div r2, r1, 2           ; Rounds toward zero.
          store r2, [0]
          rem r2, r1, 2
          store r2, [1]
          div r2, r1, r0          ; By zero.
          store r2, [2]
          rem r2, r1, 0
          store r2, [3]
          shr r2, r1, 60          ; Only the count's low five bits.
          store r2, [r1 + 65547]  ; Wraps to word 4.
          bltu r1, 1, end         ; Unsigned, so not taken.
          mov r2, 0x7fffffff
          add r2, r2, 1
          store r2, [5]
  end:    halt
  """

// Counts to ten in word 0, and isn't safe to run as it is.
pub const early = """
  top:    checkpoint r2           ; Ahead of the load, where it does no good.
          load r1, [0]
          add r1, r1, 1
          store r1, [0]
          add r2, r2, 1
          blt r2, 10, top
          halt
  """

test "asm saves the image of its source, and prints nothing" with scenarios {
  with_tool(() => {
    source = each(counter, edges, early, "checkpoint r1, r2, r3\ntop: checkpoint\njmp top")
    write_file("any.s", source)
    expect run_command("asm any.s -o any.bin") == CommandResult {}
    expect read_file_bytes("any.bin") == image.encode(assemble(source))
  })
}

test "asm refuses a computed jump" with scenarios {
  with_tool(() => {
    write_file("jump.s", "mov r1, 2\njmp r1\nhalt\n")
    expect run_command("asm jump.s -o jump.bin")
      == refusal(2, "jump.s: line 2: expected a label (the machine has no computed jumps)")
  })
}

test "bad input is named, and nothing is written" with scenarios {
  with_tool(() => {
    write_file("count.s", counter)
    write_file("bad.s", "halt\njmp r1")
    expect run_command("asm bad.s -o bad.bin")
      == refusal(2, "bad.s: line 2: expected a label (the machine has no computed jumps)")
    expect run_command("list bad.bin") == refusal(2, "\"bad.bin\": no such file or folder")
    expect run_command("list count.s")
      == refusal(2, "count.s: this isn't a program image (`powercut asm` makes one)")
    expect run_command("asm count.s -o count.s") == refusal(2, "--out would overwrite the input")
    expect read_file("count.s") == counter
  })
}

test "the largest image is read, and a larger file isn't" with scenarios {
  with_tool(() => {
    largest = Program(List.filled(65_536, Instruction.halt))
    save_as("largest.bin", largest)
    write_file("larger.bin", image.encode(largest) + [0])
    expect verdict_of("largest.bin --as-is") == CommandResult {}
    expect verdict_of("larger.bin --as-is") == refusal(2, "\"larger.bin\": it's too large")
  })
}

test "an image is listed as text" with scenarios {
  with_tool(() => {
    stdout = """
      L0:     load r1, [0]
              add r1, r1, 1
              store r1, [0]
              add r2, r2, 1
              blt r2, 1000, L0
              halt

      """
    expect run_command("list count.bin") == CommandResult { stdout }
  })
}

test "a listing gives each constant as a signed number, and names a label by its position"
    with scenarios {
  with_tool(() => {
    save_as("edges.bin", assemble(edges))
    stdout = """
              mov r1, -7
              div r2, r1, 2
              store r2, [0]
              rem r2, r1, 2
              store r2, [1]
              div r2, r1, 0
              store r2, [2]
              rem r2, r1, 0
              store r2, [3]
              shr r2, r1, 60
              store r2, [r1 + 65547]
              bltu r1, 1, L15
              mov r2, 2147483647
              add r2, r2, 1
              store r2, [5]
      L15:    halt

      """
    expect run_command("list edges.bin") == CommandResult { stdout }
  })
}

test "a rewritten image has its checkpoint" with scenarios {
  with_tool(() => {
    stdout = """
      original instructions              6
      checkpoints added                  1
      polls added                        0
      budget in cycles                 200

      """
    expect run_command("rewrite count.bin -o safe.bin") == CommandResult { stdout }
    expect run_command("list safe.bin").stdout
      .contains("checkpoint r1, r2\n        store r1, [0]\n")
  })
}

test "a budget that's too short is refused, and nothing is written" with scenarios {
  with_tool(() => {
    expect run_command("rewrite count.bin -o safe.bin --budget 8")
      == refusal(3, "a budget of 8 cycles is too short for progress: this program needs 9")
    expect read_file("safe.bin") is none
  })
}
