import ./listing
import ./program { Invalid }

test "labels, constants, comments and each kind of operand" {
  source = """
    base = 0x100  ; a comment: with = in it
    last = base + 8 - 1
    top:
      mov r1, -5
      and r2, r1, 0xffffffff
      load r3, [r2 + base]
      store r3, [ last ]
      sense r4, r1 - 1
      bltu r1, r2, end
      checkpoint r1, r15
      poll 90, r2
      jmp top
    end: halt
    """
  expect assemble(source).code == [
    :compute(:add, 1, 0, Operand { constant: -5 }),
    :compute(:bit_and, 2, 1, Operand { constant: -1 }),
    :load(3, Operand { register: 2, constant: 256 }),
    :store(3, Operand { constant: 263 }),
    :sense(4, Operand { register: 1, constant: -1 }),
    :branch(:ltu, 1, Operand { register: 2 }, 9),
    :checkpoint(0x8002),
    :poll(0b100, 90),
    :jump(0),
    :halt,
  ]
}

test "any term may be negative" {
  expect assemble("sense r1, r2 + -1 - -10 + 100\nhalt").code[0]
    == :sense(1, Operand { register: 2, constant: 109 })
}

// The problem with a line that comes second in its program.
fn problem_in(line: Str) -> Problem? {
  _ = assemble("top:\n{line}\nhalt") catch SyntaxError { line_number: 2, problem } {
    return problem
  }

  none
}

test problem_in {
  "mov r1, -2147483648" => none
  "mov r1, -2147483649" => :out_of_range
  "mov r1, 0x100000000" => :out_of_range
  "nop"                 => :unknown_form
  "add r1, r2"          => :unknown_form
  "halt r1"             => :unknown_form
  "r1 = 4"              => :bad_name
  "9lives:"             => :bad_name
  "top = 1"             => :duplicate_name
  "mov r1, missing"     => :bad_value
  "mov r1, top"         => :bad_value  // Rewriting moves labels, so they can't be data.
  "mov r1, 1 +"         => :bad_value
  "mov r1,"             => :bad_value
  "mov r16, 1"          => :bad_register
  "mov r0, 1"           => :write_to_zero
  "mov r1, r2 + r3"     => :misplaced_register
  "load r1, r2"         => :missing_brackets
  "jmp r1"              => :bad_target
}

test "a named constant from 0x80000000 up isn't negative" {
  expect assemble("sign = 0x80000000\nand r1, r1, sign - 1\nhalt").code[0]
    == :compute(:bit_and, 1, 1, Operand { constant: 0x7fff_ffff })
}

test "a poll's limit isn't wrapped" { expect problem_in("poll 0xffffffff") is not none }

// A number near zero, or near an edge of a signed or an unsigned word.
fn near_edge(offset: i8) -> Int { each(-(1 << 31), 0, 1 << 31, 1 << 32) + offset % 3 }

fn fits_word(number: Int) -> Bool { -(1 << 31) <= number < 1 << 32 }

test "a sum of names is the sum of their numbers, or is out of range" (a: i8, b: i8) {
  (x, y) = (near_edge(a), near_edge(b))
  (sign, total) = each(("+", x + y), ("-", x - y))
  source = "x = {x}\ny = {y}\nsense r1, x {sign} y\nhalt"
  if [x, y, total].all(fits_word) {
    expect assemble(source).code[0] == :sense(1, Operand { constant: i32.wrap(total) })
  } else {
    expect assemble(source) fails SyntaxError { problem: :out_of_range, .. }
  }
}

test "a poll has just the limit that was written, or is refused" (offset: i8) {
  written = near_edge(offset)
  source = "poll {written}\nhalt"
  if i32.of(written) is some(limit) {
    expect assemble(source).code[0] == :poll(0, limit)
  } else {
    expect assemble(source) fails SyntaxError { .. }
  }
}

test "a program has to end, and its labels have to be inside it" {
  expect assemble("mov r1, 1") fails Invalid.open_end
  expect assemble("jmp end\nend:") fails Invalid.stray_target(0)
}

test "a listing assembles back to its program" (instructions: List<Instruction>) {
  code = instructions.filter(each => (each.target() else 0) < 2) + [:halt, :halt]
  expect assemble(listing.list(Program(code))).code == code
}
