import ./assembler { assemble }
import ./machine { Machine }
import ./ops { Code }
import ./power { Supply }
import ./runs { run_steadily, run_with_outages }
import ./samples {
  code_of, for_words, random_chains, random_nests, random_program, random_tangle, random_updates,
  with_random_saves,
}
import ./tracer

// A rare sample runs millions of instructions, and short charges can spend hundreds of cycles on
// each.
const plenty = 1 << 40

// Enough for any program: 17 cycles to restore every register, one to run, and 17 to save.
const always_enough = 35

fn expect_same_results(original: Program, supply: Supply, seed: u64) {
  expect_to_end_like(original, rewrite_for(original, supply).program, supply, seed)
}

fn expect_to_end_like(original: Program, rewritten: Program, supply: Supply, seed: u64) {
  steady = run_steadily(original, seed, plenty)
  run = run_with_outages(rewritten, supply, seed, plenty)
  expect steady.outcome == :finished and run.outcome == :finished
  expect run.machine.first_difference(steady.machine) is none
  expect run.machine.tally.useful == steady.machine.tally.useful

  // Those two runs share the emulator's short cuts, and the tracer has none.
  plain = tracer.run(original.code, seed)
  for address, word in plain.memory { expect run.machine.memory()[address] == word }
  expect run.machine.memory().count(word => word != 0) == plain.memory.count((_, word) => word != 0)
  expect run.machine.tally.useful
    == plain.steps.count(step => not original.code[step.at].can_save())
}

test "outages change neither final memory nor useful work" (seed: u64, slack: u8, spread: u8) {
  min_charge = Charge(always_enough + slack / 4)
  supply = Supply { min_charge, max_charge: min_charge + spread / 4 }
  expect_same_results(random_program(seed), supply, seed)
}

test "outages change no result on the smallest budget, or if most charges are under it" (
  seed: u64,
  slack: u8,
) {
  original = each(random_program(seed), random_chains(seed))
  smallest = rewrite_for(original, Supply { min_charge: 1, max_charge: always_enough }).budget
  max_charge = smallest + slack % 8
  expect_same_results(original, Supply { min_charge: each(1, max_charge), max_charge }, seed)
}

test "outages change no result of a sample that needs eight million charges" {
  set_time_limit(120s)
  seed: u64 = 2_700_795_660_095_867_002
  expect_same_results(random_program(seed), Supply { min_charge: 1, max_charge: 33 }, seed)
}

// The proofs say nothing of a rewrite that panics, so this is what shows that the checks pass.
test "tangled code passes the checks on any budget, and ends the same if it halts" (seed: u64) {
  original = random_tangle(seed)
  smallest = rewrite_for(original, Supply { min_charge: 1, max_charge: always_enough }).budget
  budget = each(smallest, always_enough, i32.max_value())
  supply = Supply { min_charge: budget, max_charge: budget }
  if run_steadily(original, seed, 1000).outcome == :finished {
    expect_same_results(original, supply, seed)
  } else {
    expect run_with_outages(rewrite(original, budget), supply, seed, 1000).outcome != :stuck
  }
}

test "rewriting adds nothing but checkpoints, and can be done again" (seed: u64) {
  original = random_program(seed)
  rewritten = rewrite(original, always_enough)
  expect flow.without_checkpoints(rewritten.code) == original.code
  expect rewrite(rewritten, 200).code == rewrite(original, 200).code
}

// Adds 1, 2 and 3 to a word, and keeps its last value in another.
const sums = """
  top:
    add r1, r1, 1
    load r2, [0]
    store r2, [1]
    add r2, r2, r1
    store r2, [0]
    blt r1, 3, top
    halt
  """

fn memory_after(program: Program, charges: [Size]) -> List<i32> {
  var machine = Machine(0)
  for charge in charges {
    if machine.run_charge(Code(program), charge) is :halted { return machine.memory()[..2] }
  }

  panic("the program didn't finish")
}

test "the power may fail at any cycle, and again at any cycle after that" {
  rewritten = rewrite(assemble(sums), always_enough)
  for first in 0..36 {
    for second in 0..36 {
      expect memory_after(rewritten, [first, second, plenty]) == [6, 3]
    }
  }
}

test "an outage spoils sums that weren't rewritten" {
  expect memory_after(assemble(sums), [10, plenty]) == [7, 4]
}

test "a program that always uses every register needs a budget of 35" {
  stores = List.filled_by(15, at => "store r{at + 1}, [{at}]\n").join("")
  busy = assemble("top: {stores}jmp top")
  expect rewrite_for(busy, Supply { min_charge: 1, max_charge: 35 }).budget == 35
  expect rewrite_for(busy, Supply { min_charge: 1, max_charge: 34 }) fails TooSmall {
    budget: 34,
    needed: 35,
  }
}

test "a program that leaves no room for its checkpoints is refused" {
  full = Program(List.filled(65_535, assemble(sums).code[0]) + [:halt])
  expect rewrite(full, 60_000) fails Invalid.too_long(65_537)
}

const monitor: [u8] = embed "../examples/monitor.s"

test "the monitor needs one checkpoint for its eight stores, and survives short charges" {
  original = assemble(monitor.utf8_lossy().replace("windows = 58000", "windows = 40"))
  expect rewrite(original, 200).code.count(instruction => instruction is :checkpoint(_)) == 1
  expect_same_results(original, Supply { min_charge: each(35, 200), max_charge: 200 }, 1)
}

fn expect_no_loss(original: Program, budget: Charge) -> Program {
  Reordered { program: reordered, saved } = rewrite_reordered(original, budget)
  in_order = rewrite(original, budget)
  expect reordered.code.count(instruction => instruction.can_save()) + saved
    == in_order.code.count(instruction => instruction.can_save())
  expect saved > 0 or reordered.code == in_order.code
  reordered
}

test "reordering never loses, and changes neither memory nor useful work" (seed: u64, slack: u8) {
  original = each(random_updates(seed), random_chains(seed), random_program(seed))
  smallest = rewrite_for(original, Supply { min_charge: 1, max_charge: always_enough }).budget
  expect rewrite_reordered(original, smallest - 1) fails TooSmall { .. }

  budget = each(smallest + slack % 16, 200)
  supply = Supply { min_charge: budget, max_charge: budget + 20 }
  expect_to_end_like(original, expect_no_loss(original, budget), supply, seed)
}

test "tangled code passes the checks when it's reordered" (seed: u64) {
  expect expect_no_loss(random_tangle(seed), each(always_enough, i32.max_value())) succeeds
}

test "a program that only fits the machine when it's reordered is accepted" {
  set_time_limit(120s)
  updates = code_of(for_words(0, 3))
  nearly_full = Program(updates + List.filled(65_535 - updates.size, Instruction.halt))
  expect rewrite(nearly_full, 200) fails Invalid.too_long(65_538)
  expect rewrite_reordered(nearly_full, 200).saved == 2
  expect rewrite_reordered(Program(nearly_full.code + [:halt]), 200) fails Invalid.too_long(65_537)
}

const ring: [u8] = embed "../examples/ring.s"

test "reordered, the ring takes one checkpoint on each pass, as small as one placed by hand" {
  original = assemble(ring.utf8_lossy().replace("readings = 20000000", "readings = 100"))
  Reordered { program: reordered, saved } = rewrite_reordered(original, 200)
  tally = run_steadily(reordered, 1, plenty).machine.tally
  expect saved == 3 and tally.checkpoints == 100 and tally.checkpointing == 900
  expect_to_end_like(original, reordered, Supply { min_charge: 1, max_charge: 200 }, 1)
}

fn expect_kept(source: Str, rewritten: Str) {
  expect rewrite_keeping(Program(code_of(source)), 200).code == code_of(rewritten)
}

test "a branch reaches a kept checkpoint or skips it as before, even by way of an old poll" {
  expect_kept(
    "beq r0, 1, to / beq r0, 2, past / to: poll 1 / checkpoint r4 / past: poll 2 / mov r1, 1",
    "beq r0, 1, to / beq r0, 2, past / to: checkpoint r4 / past: mov r1, 1",
  )
  expect_kept(
    "load r1, [0] / beq r1, 0, put / checkpoint r1, r4 / put: store r1, [0]",
    "load r1, [0] / beq r1, 0, put / checkpoint r1, r4 / put: checkpoint r1 / store r1, [0]",
  )
  expect_kept("halt / top: checkpoint r9 / jmp top", "halt / top: checkpoint r9 / jmp top")
}

test "a kept checkpoint also saves a register that's needed, but that it didn't name" {
  expect_kept(
    "mov r1, 7 / checkpoint r4 / store r1, [0]",
    "mov r1, 7 / checkpoint r1, r4 / store r1, [0]",
  )
}

// The least budget that the program is said to need with its checkpoints kept.
fn least_to_keep(original: Program) -> Charge {
  _ = rewrite_keeping(original, 1) catch TooSmall { needed, .. } { return Charge(needed) }
  panic("one cycle is never enough")
}

// The checkpoints that a run takes, each with the useful work that came before it.
fn checkpoints_taken(code: [Instruction]) -> List<(Int, u16)> {
  var taken = List<(Int, u16)>(), work = 0
  for step in tracer.steps(code) {
    if code[step.at] is :checkpoint(saved) { taken.push((work, saved)) }
    if not code[step.at].can_save() { work += 1 }
  }

  taken
}

test "kept checkpoints are taken when they were, and the result is the same" (
  seed: u64,
  slack: u8,
) {
  original = with_random_saves(each(random_program(seed), random_updates(seed)), seed)
  budget = each(least_to_keep(original) + slack % 4, 200)
  rewritten = rewrite_keeping(original, budget)
  expect_to_end_like(original, rewritten, Supply { min_charge: budget, max_charge: budget + 20 }, 1)

  mine = checkpoints_taken(original.code)
  var found = 0
  for (work, saved) in checkpoints_taken(rewritten.code) {
    if mine.get(found) is some((when, named)) and when == work and named & ~saved == 0 {
      found += 1
    }
  }

  expect found == mine.size
}

test "tangled code passes the checks with its checkpoints kept" (seed: u64) {
  original = with_random_saves(each(random_tangle(seed), random_nests(seed)), seed)
  least = least_to_keep(original)
  expect rewrite_keeping(original, least - 1) fails TooSmall { .. }
  expect rewrite_keeping(original, each(least, 37, i32.max_value())) succeeds
}

test "keeping a rewritten program's checkpoints leaves no write that needs another" (seed: u64) {
  original = with_random_saves(each(random_program(seed), random_tangle(seed)), seed)
  rewritten = each(rewrite(original, 40), rewrite_keeping(original, 40))
  expect flow.without_polls(rewrite_keeping(rewritten, 200).code)
    == flow.without_polls(rewritten.code)
}

test "with no checkpoints to keep, the code is the usual code" (seed: u64, slack: u8) {
  sample = with_random_saves(each(random_program(seed), random_tangle(seed)), seed)
  original = Program(sample.code.map(one => if one is :checkpoint(_) { :poll(6, 3) } else { one }))
  budget = least_to_keep(original) + slack
  expect rewrite_keeping(original, budget).code == rewrite(original, budget).code
  expect rewrite(original, least_to_keep(original) - 1) fails TooSmall { .. }
}

test "kept checkpoints take up room in the machine" {
  padding = List.filled(65_532, Instruction.halt)
  full = Program([Instruction.checkpoint(0)] + code_of("load r1, [0] / store r1, [0]") + padding)
  expect rewrite(full, 200).code.size == 65_536
  expect rewrite_keeping(full, 200) fails Invalid.too_long(65_537)
}
