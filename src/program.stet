// Code that the machine can hold, and that can't run off its end.
import ./isa { Instruction }

// The program counter has 16 bits.
pub const max_instructions = 1 << 16

pub type Program { pub readonly code: List<Instruction> }
  claim is_valid(@code)

pub type Invalid = empty | too_long(Size) | open_end | stray_target(Size)

Invalid is Shown {
  fn text(self) -> LogLine {
    match self {
      :empty => "the program has no instructions"
      :too_long(size) => "{size} instructions don't fit the machine, which holds {max_instructions}"
      :open_end => "the last instruction has to be halt or jmp"
      :stray_target(at) => "instruction {at} branches outside the program"
    }
  }
}

pub spec fn is_valid(code: [Instruction]) -> Bool {
  1 <= code.size <= max_instructions
    and not code[code.size - 1].falls_through()
    and every instruction in code {
      if instruction.target() is some(target) { target < code.size }
    }
}

pub fn Program.new(take code: List<Instruction>) -> Program {
  claim succeeds == is_valid(old code)
  claim if succeeds { result.code == old code }

  last = code.last() else fail Invalid.empty
  if code.size > max_instructions { fail Invalid.too_long(code.size) }
  if last.falls_through() { fail Invalid.open_end }
  for at, instruction in code {
    if instruction.target() is some(target) and target >= code.size {
      fail Invalid.stray_target(at)
    }
  }

  Program { code }
}
