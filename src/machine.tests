import random
import ./assembler { assemble }
import ./isa { Instruction, Operand }
import ./program { Program }
import ./samples { random_chains, random_loops, random_program }
import ./gauge

test "a sum of squares, on steady power" {
  program = assemble("""
    top:
      add r1, r1, 1
      mul r2, r1, r1
      add r3, r3, r2
      bne r1, 10, top
      store r3, [r1 - 11]
      halt
    """)
  var machine = Machine(0)
  expect machine.run_charge(Code(program), 44) == :halted
  expect machine.memory()[65_535] == 385
  expect machine.tally == Tally { useful: 42, restoring: 2 }
}

test "an outage keeps memory, and forgets the registers that weren't saved" {
  program = assemble("""
    mov r1, 5
    mov r2, 6
    checkpoint r1
    store r1, [1]
    store r2, [2]
    halt
    """)
  var machine = Machine(0)
  expect machine.run_charge(Code(program), 6) == :outage  // This tears the checkpoint.
  expect machine.run_charge(Code(program), 9) == :outage
  expect machine.memory()[1..3] == [5, 6]
  expect machine.run_charge(Code(program), 2) == :outage  // This is too short for the restore.
  expect machine.run_charge(Code(program), 6) == :halted
  expect machine.memory()[1..3] == [5, 0]
  expect machine.tally == Tally {
    useful: 5,
    checkpointing: 3,
    restoring: 9,
    repeated: 6,
    checkpoints: 1,
    torn_checkpoints: 1,
    outages: 3,
  }
}

// A plain version of the machine, whose checkpoints are all or nothing.
data Model {
  memory: Map<Int, i32> = Map(),
  resume_at: Int = 0,
  saved: Map<Int, i32> = Map(),
  tally: Tally = Tally {},
}

fn Model.run_charge(edit self, code: [Instruction], charge: Int) -> Ending {
  var registers = List.filled_by(16, r => @saved.get(r) else 0), at = @resume_at
  var timer = @saved.size + 2, used = min(timer, charge), work = 0, polls = 0
  @tally.restoring += used
  while used < charge {
    instruction = code[at]
    at += 1
    var to_save: u16? = none
    match instruction {
      :compute(operation, to, x, y) =>
        registers[to] = operation.apply(registers[x], i32.wrap(sum(y, registers)))
      :load(to, y) => registers[to] = @memory.get(sum(y, registers).floor_mod(65_536)) else 0
      :store(x, y) => @memory[sum(y, registers).floor_mod(65_536)] = registers[x]
      :sense(to, y) => registers[to] = gauge.reading(1, u32.wrap(sum(y, registers)))
      :jump(target) => at = target
      :branch(condition, x, y, target) => if condition.holds(
        registers[x],
        i32.wrap(sum(y, registers)),
      ) {
        at = target
      }
      :checkpoint(set) => to_save = set
      :poll(set, limit) => if timer > limit { to_save = set }
      :halt => {
        @tally.useful += work + 1
        @tally.checkpointing += polls
        return :halted
      }
    }

    set = to_save else {
      if instruction is :poll(_, _) { polls += 1 } else { work += 1 }
      (timer, used) = (timer + 1, used + 1)
      continue
    }

    var saved = Map<Int, i32>()
    for r in 0..16 {
      if (set >> r) % 2 == 1 { saved[r] = registers[r] }
    }

    timer = saved.size + 2
    if used + timer > charge {
      @tally.torn_checkpoints += 1
      break
    }

    @tally.useful += work
    @tally.checkpointing += polls + timer
    @tally.checkpoints += 1
    (@saved, @resume_at, used, work, polls) = (saved, at, used + timer, 0, 0)
  }

  @tally.repeated += work + polls + charge - used
  @tally.outages += 1
  :outage
}

fn sum(operand: Operand, registers: [i32]) -> Int {
  Int(registers[operand.register]) + operand.constant
}

test "the machine agrees with the plain version, charge by charge" (seed: u64) {
  var rng = random.new(seed), code = random_program(seed).code
  for at in 0..code.size - 1 {
    saved = u16.wrap(rng.next())
    if rng.chance(0.1) { code[at] = :checkpoint(saved) }
    if rng.chance(0.1) { code[at] = :poll(saved, i32(rng.below(30))) }
  }

  expect_agreement(Program(code), List.filled_by(30, _ => rng.below(60)))
}

test "the machine agrees with the plain version on loops that are swept" (seed: u64) {
  var rng = random.new(seed)
  longest = each(120, 1200)
  expect_agreement(
    random_loops(seed),
    [500] + List.filled_by(6000 / longest, _ => rng.below(longest)),
  )
}

test "the machine agrees with the plain version on ops that are fused" (seed: u64) {
  var rng = random.new(seed)
  expect_agreement(random_chains(seed), List.filled_by(40, _ => rng.below(70)))
}

fn expect_agreement(program: Program, charges: [Int]) {
  code = Code(program)
  var machine = Machine(1), model = Model {}, supplied = 0
  for charge in charges {
    supplied += charge
    ending = machine.run_charge(code, charge)
    expect ending == model.run_charge(program.code, charge) and machine.tally == model.tally
    for address, word in model.memory { expect machine.memory()[address] == word }
    if ending is :halted { break }
    expect machine.tally.cycles() == supplied
  }

  expect machine.memory().count(word => word != 0) == model.memory.count((_, word) => word != 0)
}
