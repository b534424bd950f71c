// What a program means: the machine on steady power, one instruction at a time, with no short cuts.
// Nothing here is compiled. The claims about the rewriter and the emulator are stated in its terms.
import ./gauge
import ./isa { Instruction, Memory, Operand, Register, RegisterSet }
import ./isa { address_of, has_register, memory_words, register_count }
import ./storage { Registers }

pub spec data Core { at: Int, registers: Registers, memory: Memory }

pub spec fn boot() -> Core {
  Core { at: 0, registers: [0; register_count], memory: [0; memory_words] }
}

// Anything outside the code reads as a halt, though a Program never gets there.
pub spec fn fetch(code: [Instruction], at: Int) -> Instruction {
  if 0 <= at < code.size { code[at] } else { :halt }
}

pub spec fn value_of(operand: Operand, registers: Registers) -> i32 {
  registers[operand.register] +% operand.constant
}

// A halt stays where it is. A checkpoint or a poll does nothing that the program can see.
pub spec fn execute(instruction: Instruction, seed: u64, core: Core) -> Core {
  r = core.registers
  var next = Core { ..core, at: core.at + 1 }
  match instruction {
    :halt => next.at = core.at
    :compute(operation, to, x, y) => next.registers[to] = operation.apply(r[x], value_of(y, r))
    :load(to, y) => next.registers[to] = core.memory[address_of(value_of(y, r))]
    :store(x, y) => next.memory[address_of(value_of(y, r))] = r[x]
    :sense(to, y) => next.registers[to] = gauge.reading(seed, u32.wrap(value_of(y, r)))
    :jump(target) => next.at = target
    :branch(condition, x, y, target) => if condition.holds(r[x], value_of(y, r)) {
      next.at = target
    }
    :checkpoint(_) | :poll(_, _) => {}
  }

  next
}

pub spec fn step(code: [Instruction], seed: u64, core: Core) -> Core {
  execute(fetch(code, core.at), seed, core)
}

pub spec fn after(code: [Instruction], seed: u64, start: Core, steps: Int) -> Core {
  if steps <= 0 { start } else { step(code, seed, after(code, seed, start, steps - 1)) }
}

pub spec fn loads(code: [Instruction], core: Core, address: Int) -> Bool {
  fetch(code, core.at) is :load(_, y) and address_of(value_of(y, core.registers)) == address
}

pub spec fn stores(code: [Instruction], core: Core, address: Int) -> Bool {
  fetch(code, core.at) is :store(_, y) and address_of(value_of(y, core.registers)) == address
}

// The registers that the instruction saves, if it takes a checkpoint. The timer counts the cycles
// since the last save or restore began.
pub spec fn saved_by(instruction: Instruction, timer: Int) -> RegisterSet? {
  match instruction {
    :checkpoint(saved) => saved
    :poll(saved, limit) if timer > limit => saved
    else => none
  }
}

pub spec fn cycles_for(instruction: Instruction, timer: Int) -> Int {
  if saved_by(instruction, timer) is some(saved) { saved.count_ones() + 2 } else { 1 }
}

pub spec fn next_timer(instruction: Instruction, timer: Int) -> Int {
  if instruction is :halt { return timer }
  cycles_for(instruction, timer) + if saved_by(instruction, timer) is none { timer } else { 0 }
}

// The first boot is a restore of no registers.
pub spec fn timer_after(code: [Instruction], seed: u64, steps: Int) -> Int {
  claim result >= 2

  if steps <= 0 { return 2 }
  last = fetch(code, after(code, seed, boot(), steps - 1).at)
  next_timer(last, timer_after(code, seed, steps - 1))
}

// Whether the instruction at `at` may be followed by the one at `next`.
pub spec fn leads_to(instruction: Instruction, at: Int, next: Int) -> Bool {
  (instruction.falls_through() and next == at + 1)
    or (instruction.target() is some(target) and next == target)
}

// Whether the cores are at the same place, with the same words in r0 and in these registers.
pub spec fn agree_on(set: RegisterSet, a: Core, b: Core) -> Bool {
  a.at == b.at and every r: Register {
    if r == 0 or has_register(set, r) { a.registers[r] == b.registers[r] }
  }
}
