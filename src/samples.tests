// Programs for tests. The random ones use few addresses, so that accesses often collide.
import random { Rng }
import ./assembler { assemble }
import ./isa { Condition, Instruction, Operation }
import ./program { Program }

// r1 to r6 hold data, r7 to r9 count loops, r10 counts the backward jumps that go just anywhere,
// and r11 to r13 hold the loops' limits.
const data_registers = 6
const max_depth_of_loops = 3
const max_wild_jumps = 5

// These include the edges of memory and of a word.
const constants = [0, 0, 1, 1, 2, 3, 4, 5, 7, 8, -1, -2, 31, 65_535, 65_537, 0x7fffffff, 0x80000000]

type Writer {
  rng: Rng,
  text: Text = "",
  label_count: Int = 0,
  open_labels: List<Text> = [],  // Those that a wild jump may go to.
  is_sealed: Bool = false,       // Inside a loop that might not end if it were entered midway.
}

// A slash separates the lines.
pub fn program_of(source: Str) -> Program { assemble(source.replace("/", "\n")) }

// The same, but a halt is added, with the label `end`.
pub fn code_of(source: Str) -> List<Instruction> { program_of("{source} / end: halt").code }

// Lines for `code_of`: the pattern once for each number, which takes the place of its #.
pub fn for_words(
  first: Int,
  end: Int,
  pattern: Str = "load r1, [#] / add r1, r1, 1 / store r1, [#]",
) -> Text {
  List.filled_by(end - first, n => pattern.replace("#", "{first + n}")).join(" / ")
}

pub fn nested_loops() -> List<Instruction> {
  assemble("""
           mov r1, 0
    outer: mov r2, 0
    inner: add r2, r2, 1
           blt r2, r3, inner
           add r1, r1, 1
           blt r1, 9, outer
           store r4, [r5]
           halt
    """).code
}

// It always halts.
pub fn random_program(seed: u64) -> Program {
  var writer = Writer { rng: random.new(seed) }
  for _ in 0..3 { writer.block(0) }

  // Storing the registers makes a mistake in one show up in memory.
  last_stored = writer.pick([data_registers, data_registers, 15])
  for r in 1..=last_stored {
    if writer.rng.chance(0.7) { writer.line("store r{r}, [{100 + r}]") }
  }

  assemble("{writer.text}halt")
}

fn Writer.line(edit self, line: Str) { @text.add("{line}\n") }

fn Writer.label(edit self) -> Text {
  @label_count += 1
  if not @is_sealed { @open_labels.push("L{@label_count}") }
  "L{@label_count}"
}

fn Writer.pick<T: Copy>(edit self, choices: [T]) -> T { choices[@rng.below(choices.size)] }

fn Writer.register(edit self) -> Text { "r{@rng.below(data_registers + max_depth_of_loops + 1)}" }

fn Writer.destination(edit self) -> Text { "r{1 + @rng.below(data_registers)}" }

fn Writer.operand(edit self) -> Text {
  match @rng.below(3) {
    0 => "{@pick(constants)}"
    1 => @register()
    else => "{@register()} + {@pick(constants)}"
  }
}

fn Writer.block(edit self, depth: Int) {
  for _ in 0..1 + @rng.below(5) {
    match @rng.below(18) {
      0..=2 => @line("load {@destination()}, [{@operand()}]")
      3..=5 => @line("store {@register()}, [{@operand()}]")
      6 => @line("sense {@destination()}, {@operand()}")
      7 => {
        (register, address) = (@destination(), @operand())
        @line(
          "load {register}, [{address}]\nadd {register}, {register}, 1\nstore {register}, [{address}]"
        )
      }
      8 | 9 if depth < max_depth_of_loops => @counted_loop(depth)
      10 if depth < max_depth_of_loops => {
        end = @label()
        @line("{@pick(Condition.all).mnemonic()} {@register()}, {@operand()}, {end}")
        @block(depth + 1)
        @line("{end}:")
      }
      11 => {
        end = @label()
        target = @pick(@open_labels + [end])
        @line("add r10, r10, 1\nblt r10, {max_wild_jumps}, {target}\n{end}:")
      }
      12 | 13 if depth < max_depth_of_loops => @exact_loop(depth)
      else =>
        @line("{@pick(Operation.all).mnemonic()} {@destination()}, {@register()}, {@operand()}")
    }
  }
}

// Each kind ends, even if a wild jump enters it with a count that another loop left, such as
// 65,533.
fn Writer.counted_loop(edit self, depth: Int) {
  (top, end, passes) = (@label(), @label(), 1 + @rng.below(7))
  count = "r{data_registers + 1 + depth}"
  (opening, closing) = match @rng.below(3) {
    0 => ("mov {count}, 0\n{top}:", "add {count}, {count}, 1\nbltu {count}, {passes}, {top}")
    1 => ("mov {count}, {passes}\n{top}:", "sub {count}, {count}, 1\nbge {count}, 0, {top}")
    else =>
      ("mov {count}, 0\n{top}: bge {count}, {passes}, {end}", "add {count}, {count}, 2\njmp {top}")
  }

  @line(opening)
  @block(depth + 1)
  @line("{closing}\n{end}:")
}

// A loop whose counter lands exactly on its limit, so that it can be closed by `bne`. The limit may
// be in a register, and may depend on the data.
fn Writer.exact_loop(edit self, depth: Int) {
  was_sealed = replace(edit @is_sealed, true)
  (top, end) = (@label(), @label())
  (count, bound) = ("r{data_registers + 1 + depth}", "r{11 + depth}")
  (start, stride) = (@pick([0, 0, 0, 3, -2, 65_533]), @pick([1, 1, 2, -1]))
  @line(@pick(["mov {bound}, {@rng.below(6)}", "and {bound}, {@register()}, 3"]))
  @line("mul {bound}, {bound}, {stride}\nadd {bound}, {bound}, {start + stride}")
  limit = @pick([bound, bound, "{bound} + {stride}", "{start + stride * (1 + @rng.below(6))}"])
  test = @pick([
    "bne {count}, {limit}",
    "bne {bound}, {count}",
    if stride > 0 { "blt {count}, {limit}" } else { "bge {count}, {limit}" },
    if stride > 0 { "bge {bound}, {count}" } else { "blt {bound}, {count}" },
  ])
  (opening, closing) = @pick([
    ("{top}:", "{test}, {top}"),
    ("jmp {end}\n{top}:", "{end}: {test}, {top}"),
    ("{top}: beq {count}, {limit}, {end}", "jmp {top}\n{end}:"),
  ])

  @line("mov {count}, {start}\n{opening}")
  @block(depth + 1)
  @line("add {count}, {count}, {stride}\n{closing}")
  @is_sealed = was_sealed
}

// Any instruction may follow any other, and a branch may go anywhere. So loops overlap, some code
// can't be reached, and it may not halt.
pub fn random_tangle(seed: u64) -> Program {
  var writer = Writer { rng: random.new(seed) }
  size = writer.pick([2, 8, 16, 40])
  for at in 0..size { writer.line("L{at}: {writer.any_instruction(size)}") }
  assemble("{writer.text}L{size}: {writer.pick(["halt", "halt", "halt", "jmp L1"])}")
}

fn Writer.any_instruction(edit self, last_label: Int) -> Text {
  target = "L{@rng.below(last_label + 1)}"
  match @rng.below(20) {
    0..=3 => "load {@destination()}, [{@operand()}]"
    4..=7 => "store {@register()}, [{@operand()}]"
    8 => "sense {@destination()}, {@operand()}"
    9..=12 => "{@pick(Condition.all).mnemonic()} {@register()}, {@operand()}, {target}"
    13 => @pick(["jmp {target}", "halt", "checkpoint {@register()}", "poll 9, {@register()}"])
    else => "{@pick(Operation.all).mnemonic()} {@destination()}, {@register()}, {@operand()}"
  }
}

// The same program with checkpoints and polls just anywhere, which name any registers at all. A
// branch may reach one or skip it.
pub fn with_random_saves(program: Program, seed: u64) -> Program {
  var rng = random.new(seed), code = List<Instruction>(), starts = List<Int>()
  for instruction in program.code {
    starts.push(code.size)
    while rng.chance(0.2) {
      named = u16(rng.below(if rng.chance(0.2) { 65_536 } else { 16 }))
      code.push(if rng.chance(0.75) { :checkpoint(named) } else { :poll(named, 9) })
    }

    code.push(instruction)
  }

  starts.push(code.size)
  for edit instruction in code {
    if edit instruction is :jump(target) | :branch(_, _, _, target) {
      target = u32(starts[target] + rng.below(starts[target + 1] - starts[target]))
    }
  }

  Program(code)
}

// Straight loops on a counter, in the shapes that can be swept and those that just can't. They
// may not halt. r1 and r2 count, r3 and r4 are scratch, r5 and r6 gather results, and r7 is fixed.
pub fn random_loops(seed: u64) -> Program {
  var writer = Writer { rng: random.new(seed) }
  writer.line(
    "fill: sense r3, r1\nsub r3, r3, 2048\nsar r3, r3, 4\nstore r3, [r1 - 40]\nadd r1, r1, 1\nblt r1, 80, fill"
  )
  for number in 0..4 {
    writer.line("checkpoint r1, r2, r3, r4, r5, r6")
    writer.straight_loop()
    for r in 1..=7 { writer.line("store r{r}, [{200 + 8 * number + r}]") }
  }

  assemble("{writer.text}halt")
}

fn Writer.straight_loop(edit self) {
  (top, stride) = (@label(), @pick([1, 1, 1, 1, -1, 2, -3]))
  start = @pick([0, 0, 50, -9, 1010, 0x7fff_ffe0])
  limit = i32.wrap(start + stride * @rng.below(40) + @rng.below(2))
  @line("mov r1, {start}\nmov r7, {limit}\n{top}:")
  if @rng.chance(0.7) { @line("poll {@rng.below(200)}, r1, r2, r4, r5, r6, r7") }

  var lines: List<Text> = ["add r1, r1, {stride}"]
  if @rng.chance(0.5) { lines.push("sub r2, r2, {@pick([-1, 5])}") }
  for _ in 0..@rng.below(4) { lines.push(@loop_line()) }
  @rng.shuffle(edit lines)
  @line("{@pick(["load r3, [{@index()}]", "sense r3, {@index()}"])}\n{lines.join("\n")}")

  // Most of these let the loop go on until its counter gets to the limit.
  (forward, backward) = (@pick(["blt", "bltu", "bne"]), @pick(["bge", "bgeu", "bne"]))
  (left, right) = @pick([("r1", "r7"), ("r1", "{limit}"), ("r7", "r1"), ("r7", "r1 + 2")])
  is_forward = ((stride > 0) == (left == "r1")) != @rng.chance(0.1)
  @line("{if is_forward { forward } else { backward }} {left}, {right}, {top}")
}

fn Writer.index(edit self) -> Text {
  "r{@pick([1, 1, 1, 1, 1, 2, 7, 0, 4])} + {@pick([0, 0, 1, -1, 15, -15, 16, -16, 65_536])}"
}

fn Writer.loop_line(edit self) -> Text {
  (value, result) = ("r{@pick([3, 3, 3, 1, 2, 7, 4, 5])}", "r{@pick([5, 6])}")
  match @rng.below(12) {
    0 => "load r4, [{@index()}]"
    1 | 2 | 3 => "store {value}, [{@index()}]"
    4 => "{@pick(["add", "sub"])} {result}, {result}, {value} + {@pick(constants)}"
    5 => "{@pick(["add", "sub"])} {result}, {value}, {result} + {@pick(constants)}"
    6 | 7 | 8 => {
      (end, other) = (@label(), if @rng.chance(0.1) { "{value} + 1" } else { value })
      compared = @pick(["{result}, {other}", "{value}, {result}"])
      "{@pick(Condition.all).mnemonic()} {compared}, {end}\nmov {result}, {value}\n{end}:"
    }
    else => "{@pick(Operation.all).mnemonic()} r{@pick([3, 4])}, {value}, {@index()}"
  }
}

// A loop of short runs of the commonest instructions, on few registers and addresses.
pub fn random_chains(seed: u64) -> Program {
  var writer = Writer { rng: random.new(seed) }
  writer.line("top:")
  for _ in 0..8 { writer.chain() }
  writer.line("add r7, r7, 1\n{writer.pick(["blt", "bne"])} r7, 9, top")
  for r in 1..=3 { writer.line("store r{r}, [{100 + r}]") }
  assemble("{writer.text}halt")
}

// It mostly keeps to one register and one address, so it's often an update or very nearly one.
fn Writer.chain(edit self) {
  (word, base) = (1 + @rng.below(3), @pick([0, 0, 1, 7]))
  anything = ["load", "store", "sense", "add", "sub", "and", "shr", "checkpoint"]
  for usual in ["load", "add", "checkpoint", "store"] {
    name = if @rng.chance(0.6) { usual } else { @pick(anything) }
    (to, source) = (@usually(word), @usually(word))
    operand = "r{@pick([0, 0, 0, 2, 7])} + {1 + @rng.below(7)}"
    match name {
      "load" | "store" => @line("{name} r{to}, [r{@usually(base)} + {@usually(1)}]")
      "sense" => @line("sense r{to}, {operand}")
      "checkpoint" => if @rng.chance(0.6) { @line("checkpoint r{to}, r7") }
      else => @line("{name} r{to}, r{source}, {operand}")
    }
  }
}

fn Writer.usually(edit self, number: Int) -> Int {
  if @rng.chance(0.85) { number } else { 1 + @rng.below(3) }
}

// A loop of stretches that mostly update words, with anything from one to ten registers to spare.
// r1 to r3 are scratch, r4 is an uncertain address, and r5 counts. It always halts.
pub fn random_updates(seed: u64) -> Program {
  var writer = Writer { rng: random.new(seed) }
  writer.line("sense r1, 0\nand r1, r1, 3\nstore r1, [99]\nload r4, [99]\ntop:")
  for _ in 0..1 + writer.rng.below(3) {
    (end, words) = (writer.label(), writer.pick([3, 8, 40]))
    if writer.rng.chance(0.5) { writer.line("blt {writer.register()}, 2, {end}") }
    for _ in 0..1 + writer.rng.below(writer.pick([4, 20])) { writer.update(words) }
    writer.line("{end}:")
  }

  writer.line("add r5, r5, 1\nblt r5, 4, top")
  for r in 1..=writer.pick([3, 13, 15]) {
    if r > 3 or writer.rng.chance(0.5) { writer.line("store r{r}, [{100 + r}]") }
  }

  assemble("{writer.text}halt")
}

fn Writer.update(edit self, words: Int) {
  (x, y, z) = ("r{@usually(1)}", "r{@usually(2)}", "r{1 + @rng.below(3)}")
  word = "[r{@pick([0, 0, 0, 0, 0, 0, 4, 5])} + {@rng.below(words) + @pick([0, 0, 0, 65_536])}]"
  @line(match @rng.below(12) {
    0 => "load {z}, {word}"
    1 => "store {z}, {word}"
    2 => "{@pick(Operation.all).mnemonic()} {z}, {x}, {y} + 1"
    3 => @pick(["xor r4, r4, 1", "checkpoint {z}", "sense {z}, {x}"])
    4 => "load {x}, {word}\nsense {y}, r5\nadd {x}, {x}, {y}\nstore {x}, {word}"
    5 => "load {x}, {word}\nsub {x}, {x}, {z}\nstore {x}, {word}"
    else => "load {x}, {word}\nadd {x}, {x}, {1 + @rng.below(9)}\nstore {x}, {word}"
  })
}

// Loops and choices, nested and back to back, that load and store a few words. Each loop has one
// way in, but the pieces between jumps are often laid out in any order. It may not halt.
pub fn random_nests(seed: u64) -> Program {
  var writer = Writer { rng: random.new(seed) }
  writer.line("sense r5, 0\nsense r6, 1")
  for _ in 0..2 { writer.nest(0) }

  var pieces = "{writer.text}halt\n".split_text(end_of_piece).map(piece => copy piece)
  if writer.rng.chance(0.5) { writer.rng.shuffle(edit pieces[1..]) }
  assemble(pieces.join("\n"))
}

const end_of_piece = "; end of piece"

fn Writer.nest(edit self, depth: Int) {
  // No analysis can tell which way this goes.
  test = "bne r5, r6"
  for _ in 0..1 + @rng.below(3) {
    (top, end) = (@label(), @label())
    if depth == max_depth_of_loops or @rng.chance(0.5) {
      @straight_code()
      continue
    }

    (opening, closing) = @pick([
      ("{top}:", "{test}, {top}"),
      ("{top}: {test}, {end}", "jmp {top}\n{end_of_piece}\n{end}:"),
      ("jmp {end}\n{end_of_piece}\n{top}:", "{end}: {test}, {top}"),
      ("{test}, {end}", "{end}:"),
      ("{test}, {top}\njmp {end}\n{end_of_piece}\n{top}:", "jmp {end}\n{end_of_piece}\n{end}:"),
    ])

    @line(opening)
    @nest(depth + 1)
    @line(closing)
  }
}

fn Writer.straight_code(edit self) {
  for _ in 0..1 + @rng.below(4) {
    (x, word) = ("r{1 + @rng.below(3)}", "[{@rng.below(6)}]")
    @line(match @rng.below(20) {
      0..=6 => "load {x}, {word}"
      7..=13 => "store {x}, {word}"
      14..=18 => "load {x}, {word}\nadd {x}, {x}, 1\nstore {x}, {word}"
      else => "add r4, r4, 1\n".repeat(@pick([1, 110]))
    })
  }
}

// Stretches that share three words, with long calculations between their loads and stores, and
// branches either way. It may not halt.
pub fn random_far_hazards(seed: u64) -> Program {
  var writer = Writer { rng: random.new(seed) }
  writer.line("sense r5, 0\nsense r6, 1")
  count = 2 + writer.rng.below(3)
  for label in 0..count {
    writer.line("L{label}:")
    for _ in 0..2 + writer.rng.below(5) {
      name = writer.pick(["load", "store"])
      writer.line("{name} r{1 + writer.rng.below(3)}, [{writer.rng.below(3)}]")
      if writer.rng.chance(0.2) { writer.line("add r4, r4, 1\n".repeat(110)) }
    }

    writer.line("bne r5, r6, L{writer.pick([count, writer.rng.below(count + 1)])}")
  }

  assemble("{writer.text}L{count}: halt")
}
