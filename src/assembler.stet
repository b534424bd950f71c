// Turns assembly text into a program. README.md has the syntax.
import ./isa {
  Condition, Destination, Instruction, Operand, Operation, Register, RegisterSet, Target,
}
import ./program { Program }

const signs = ascii_set("+-")

pub data SyntaxError { line_number: Int, problem: Problem }

pub table Problem    | message: LogLine {
  unknown_form       | "there's no such instruction, or it has the wrong number of operands"
  bad_name           | "a name has letters, digits and underscores, and can't be a number or a register"
  duplicate_name     | "this name is already defined"
  bad_value          | "expected a number, or a constant that's defined"
  out_of_range       | "the value doesn't fit in 32 bits"
  limit_too_large    | "a poll's limit can't be over 2147483647"
  bad_register       | "expected a register from r0 to r15"
  write_to_zero      | "r0 is always zero, and can't be written"
  misplaced_register | "an operand can only have a register as its first term"
  missing_brackets   | "an address goes in square brackets"
  bad_target         | "expected a label (the machine has no computed jumps)"
}

SyntaxError is Shown {
  fn text(self) -> LogLine { "line {@line_number}: {@problem.message}" }
}

// A word as it's written, whether signed or unsigned. It's only wrapped to go into an operand.
type Constant = Int where i32.min_value() <= it <= u32.max_value()

type Symbol = label(Target) | constant(Constant)
type Symbols { by_name: Map<Text, Symbol> = Map() }

pub fn assemble(source: Str) -> Program {
  // The first pass collects the names, since a branch may come before its label.
  var symbols = Symbols {}, statements = List<(Int, Str)>()
  for index, line in source.lines() {
    line_number = index + 1
    statement = symbols.read_definition(line, u32(statements.size)) catch problem {
      fail SyntaxError { line_number, problem }
    }

    if not statement.is_empty() { statements.push((line_number, statement)) }
  }

  var code = List<Instruction>()
  for (line_number, statement) in statements {
    code.push(symbols.instruction(statement) catch problem {
      fail SyntaxError { line_number, problem }
    })
  }

  Program(code)
}

// Records the label or constant that the line defines, and returns its instruction, which may be
// "".
fn Symbols.read_definition(edit self, line: Str, position: Target) -> Str {
  (text, _) = line.cut(';')
  if text.cut('=') is (name, some(value)) {
    @define(name.trim(), :constant(@constant(value)))
    return ""
  }

  (label, some(rest)) = text.cut(':') else return text.trim()
  @define(label.trim(), :label(position))
  rest.trim()
}

fn Symbols.define(edit self, name: Str, symbol: Symbol) {
  if not is_name(name) { fail Problem.bad_name }
  if @by_name.has(name) { fail Problem.duplicate_name }
  @by_name[name] = symbol
}

fn is_name(text: Str) -> Bool {
  first = text.get(0) else return false
  not first.is_digit()
    and register_named(text) is none
    and text.bytes.all(c => c.is_letter() or c.is_digit() or c == '_')
}

fn Symbols.instruction(self, statement: Str) -> Instruction {
  mnemonic = statement.words().first() else fail Problem.unknown_form
  rest = statement.trim_prefix(mnemonic)
  operands: List<Str> = if rest.is_empty() { [] } else { rest.split(',').map(part => part.trim()) }

  if Operation.all.first_where(each => each.mnemonic() == mnemonic) is some(operation) {
    [to, left, right] = operands else fail Problem.unknown_form
    return :compute(operation, destination(to), register(left), @operand(right))
  }

  if Condition.all.first_where(each => each.mnemonic() == mnemonic) is some(condition) {
    [left, right, label] = operands else fail Problem.unknown_form
    return :branch(condition, register(left), @operand(right), @target(label))
  }

  match (mnemonic, operands[..]) {
    ("halt", []) => :halt
    ("mov", [to, value]) => :compute(:add, destination(to), 0, @operand(value))
    ("load", [to, address]) => :load(destination(to), @address(address))
    ("store", [source, address]) => :store(register(source), @address(address))
    ("sense", [to, number]) => :sense(destination(to), @operand(number))
    ("jmp", [label]) => :jump(@target(label))
    ("checkpoint", _) => :checkpoint(register_set(operands))
    ("poll", [limit, ..]) =>
      :poll(register_set(operands[1..]), i32.of(@constant(limit)) else fail Problem.limit_too_large)
    else => fail Problem.unknown_form
  }
}

fn Symbols.target(self, label: Str) -> Target {
  some(:label(position)) = @by_name.get(label) else fail Problem.bad_target
  position
}

fn Symbols.address(self, text: Str) -> Operand {
  @operand(text.strip_prefix("[")?.strip_suffix("]") else fail Problem.missing_brackets)
}

// Reads "r1", "size - 1" or "r1 + size - 1".
fn Symbols.operand(self, text: Str) -> Operand {
  first_term = text.split_in(signs)[0]
  base = register_named(first_term.trim()) else return Operand { constant: @word(text) }
  offset = text.trim_prefix(first_term)
  Operand { register: base, constant: if offset.is_empty() { 0 } else { @word(offset) } }
}

fn Symbols.word(self, text: Str) -> i32 { i32.wrap(@constant(text)) }

// Adds up numbers and named constants.
fn Symbols.constant(self, text: Str) -> Constant {
  var total = i128(0), sign = 1, end = 0
  terms = text.split_in(signs)
  for index, term in terms {
    // Nothing has to come before a sign, as in "-1" or "size + -1".
    if not term.is_blank() or index == terms.size - 1 {
      total += sign * @term(term.trim())
      sign = 1
    }

    end += term.size
    if text.get(end) == '-' { sign = -sign }
    end += 1
  }

  Constant.of(total) else fail Problem.out_of_range
}

fn Symbols.term(self, text: Str) -> Int {
  if @by_name.get(text) is some(:constant(value)) { return value }
  if register_named(text) is not none { fail Problem.misplaced_register }
  number = if text.strip_prefix("0x") is some(hex) {
    hex.parse_digits(16)
  } else {
    text.parse_digits(10)
  }

  number else fail Problem.bad_value
}

fn register_named(text: Str) -> Register? {
  Register.of(try text.strip_prefix("r")?.parse_digits(10))
}

fn register(text: Str) -> Register { register_named(text) else fail Problem.bad_register }

fn destination(text: Str) -> Destination {
  Destination.of(register(text)) else fail Problem.write_to_zero
}

fn register_set(names: [Str]) -> RegisterSet {
  var set = RegisterSet(0)
  for name in names { set |= isa.only_register(register(name)) }
  set
}
