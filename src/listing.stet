// Prints a program as assembly text that assembles back to it.
import ./isa { Instruction, Operand, Register, RegisterSet }
import ./program { Program }

// Each branch target gets a label with its position, such as L12.
pub fn list(program: Program) -> Text {
  targets = Set.of(program.code.filter_map(instruction => instruction.target()))
  var text = ""
  for at, instruction in program.code {
    label = if targets.has(u32(at)) { "L{at}:" } else { "" }
    text.add("{label.pad_end(8)}{instruction_text(instruction)}\n")
  }

  text
}

fn instruction_text(instruction: Instruction) -> Text {
  match instruction {
    :halt => "halt"
    :compute(:add, to, 0, value) => "mov r{to}, {operand_text(value)}"
    :compute(operation, to, left, right) =>
      "{operation.mnemonic()} r{to}, r{left}, {operand_text(right)}"
    :load(to, address) => "load r{to}, [{operand_text(address)}]"
    :store(source, address) => "store r{source}, [{operand_text(address)}]"
    :sense(to, number) => "sense r{to}, {operand_text(number)}"
    :jump(target) => "jmp L{target}"
    :branch(condition, left, right, target) =>
      "{condition.mnemonic()} r{left}, {operand_text(right)}, L{target}"
    :checkpoint(0) => "checkpoint"
    :checkpoint(saved) => "checkpoint {register_names(saved)}"
    :poll(0, limit) => "poll {limit}"
    :poll(saved, limit) => "poll {limit}, {register_names(saved)}"
  }
}

fn operand_text(operand: Operand) -> Text {
  Operand { register, constant } = operand
  if register == 0 { return "{constant}" }
  if constant == 0 { return "r{register}" }
  "r{register} {if constant < 0 { "-" } else { "+" }} {constant.abs()}"
}

fn register_names(set: RegisterSet) -> Text {
  var names = List<Text>()
  for number in 0..isa.register_count {
    if isa.has_register(set, Register(number)) { names.push("r{number}") }
  }

  names.join(", ")
}
