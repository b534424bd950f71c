// Rewrites a program into regions that are safe to repeat, and that each fit one charge.
import ./accesses { Access }
import ./budget { TooSmall }
import ./budget_check
import ./flow
import ./hazard_check { has_no_hazards }
import ./hazards
import ./isa { Instruction }
import ./keep_check { keeps_checkpoints }
import ./liveness { saves_enough }
import ./origin { has_same_instructions, only_adds_saves }
import ./outages { always_fits, ends_like, reordered_code_survives, safe_code_survives }
import ./power { Charge, Supply }
import ./program { Invalid, Program, max_instructions }
import ./reorder
import ./reorder_check { is_reordering }

// All that's promised of rewritten code.
pub spec fn is_safe_rewrite(original: [Instruction], code: [Instruction], budget: Int) -> Bool {
  ends_like(original, code)
    and always_fits(code, budget)
    and has_no_hazards(code)
    and saves_enough(code)
    and any bare: List<Instruction> {
      only_adds_saves(original, bare) and only_adds_saves(code, bare)
    }
}

// The same, but each stretch only has to do what the original's does, in any order.
pub spec fn is_safe_reordering(original: [Instruction], code: [Instruction], budget: Int) -> Bool {
  ends_like(original, code)
    and always_fits(code, budget)
    and has_no_hazards(code)
    and saves_enough(code)
    and any bare: List<Instruction> {
      any moved: List<Instruction> {
        only_adds_saves(original, bare)
          and is_reordering(bare, moved)
          and only_adds_saves(code, moved)
      }
    }
}

pub type Mode = usual | reordering | keeping

pub spec fn is_safe(original: [Instruction], code: [Instruction], budget: Int, mode: Mode) -> Bool {
  match mode {
    :usual => is_safe_rewrite(original, code, budget)
    :reordering =>
      is_safe_rewrite(original, code, budget) or is_safe_reordering(original, code, budget)
    :keeping => is_safe_rewrite(original, code, budget) and keeps_checkpoints(original, code)
  }
}

// A budget that's never refused.
spec fn enough_budget(original: [Instruction], mode: Mode) -> Int {
  if mode is :keeping { budget.enough_for(original) } else { budget.always_enough }
}

// Checkpoints that the program already has are dropped, so it can be fitted to a new budget.
// Fails if the budget is too small, or if the result is too long for the machine.
pub fn rewrite(original: Program, budget_cycles: Charge) -> Program {
  claim if succeeds { is_safe_rewrite(original.code, result.code, budget_cycles) }
  claim if fails TooSmall(refusal) { budget_cycles < refusal.needed <= budget.always_enough }

  bare = flow.without_checkpoints(original.code)
  checked(original.code, bare, add_saves(bare, bare, budget_cycles), budget_cycles)
}

// Like `rewrite`, but only drops the program's polls, and works around its checkpoints.
pub fn rewrite_keeping(original: Program, budget_cycles: Charge) -> Program {
  claim if succeeds {
    is_safe_rewrite(original.code, result.code, budget_cycles)
      and keeps_checkpoints(original.code, result.code)
  }

  claim if fails TooSmall(refusal) {
    budget_cycles < refusal.needed <= budget.enough_for(original.code)
  }

  // With none to keep, it gives the very same code as `rewrite`, or the same refusal of the budget.
  claim if not flow.has_checkpoints(original.code) {
    (if rewrite(original, budget_cycles) returns usual { succeeds and result.code == usual.code })
      and if rewrite(original, budget_cycles) fails TooSmall(usual) {
        fails TooSmall(refusal) and refusal == usual
      }
  }

  bare = flow.without_checkpoints(original.code)
  unchecked = add_saves(flow.without_polls(original.code), bare, budget_cycles)
  rewritten = checked(original.code, bare, unchecked, budget_cycles)
  if not keep_check.passes(original.code, rewritten.code) {
    panic("rewriting dropped or moved a checkpoint that was to be kept")
  }

  rewritten
}

// Code with its checkpoints and polls, and what each instruction of its bare code accesses.
data Unchecked { code: List<Instruction>, access: List<Access> }

// `code` is the bare code, with any checkpoints that are to be kept.
fn add_saves(code: [Instruction], bare: [Instruction], budget_cycles: Charge) -> Unchecked {
  claim if succeeds { accesses.cover(result.access, bare) }
  claim if fails TooSmall(refusal) { budget_cycles < refusal.needed <= budget.enough_for(code) }

  access = accesses.find(bare)
  Unchecked { code: budget.fit(hazards.separate(code, access), budget_cycles), access }
}

// The rewriting isn't proved, so its result is checked. Only a bug can make this panic.
fn checked(
  original: [Instruction],
  bare: [Instruction],
  take unchecked: Unchecked,
  budget_cycles: Charge,
) -> Program {
  proved require accesses.cover(unchecked.access, bare)
  claim if succeeds { is_safe_rewrite(original, result.code, budget_cycles) }
  claim if succeeds {
    result.code == old unchecked.code and only_adds_saves(result.code, bare)
  }

  claim fails == (old unchecked.code.size > max_instructions)

  rewritten = Program(take unchecked.code) catch e {
    if e is :too_long(_) { fail e }
    panic("rewriting spoiled the program")
  }

  code = rewritten.code[..]
  if not has_same_instructions(original, bare) or not has_same_instructions(code, bare) {
    panic("rewriting changed the program's own instructions")
  }

  if not hazard_check.passes(code, accesses.among_saves(unchecked.access, code)) {
    panic("a region may overwrite what it read")
  }

  if not budget_check.passes(rewritten, budget_cycles) { panic("a region may not fit the budget") }
  if not liveness.check_saves(code) { panic("a checkpoint leaves out a live register") }

  proof safe_code_survives(original, bare, code, budget_cycles)
  rewritten
}

// `saved` is how many fewer checkpoints and polls it has than it would in its own order.
pub data Reordered { program: Program, saved: Size }

// Like `rewrite`, but reorders the program if that takes fewer checkpoints and polls.
pub fn rewrite_reordered(original: Program, budget_cycles: Charge) -> Reordered {
  claim if succeeds {
    is_safe(original.code, result.program.code, budget_cycles, :reordering)
  }

  claim if fails TooSmall(refusal) { budget_cycles < refusal.needed <= budget.always_enough }

  // It never loses: whatever `rewrite` accepts gets fewer saves, or else the very same code.
  claim if rewrite(original, budget_cycles) returns usual {
    succeeds
      and result.program.code.size + result.saved == usual.code.size
      and (result.saved > 0 or result.program.code == usual.code)
  }

  claim if rewrite(original, budget_cycles) fails TooSmall(usual) {
    fails TooSmall(refusal) and refusal == usual
  }

  stripped = Program(flow.without_checkpoints(original.code)) catch _ {
    panic("dropping the checkpoints spoiled the program")
  }

  bare = stripped.code
  in_order = add_saves(bare, bare, budget_cycles)
  prove if rewrite(original, budget_cycles) returns usual {
    usual.code == in_order.code and in_order.code.size <= max_instructions
  }

  moved = reorder.choose(bare, in_order.access, budget_cycles)
  reordered = with_fewer_saves(moved.code, budget_cycles, in_order.code.size)
    else return Reordered {
      program: checked(original.code, bare, in_order, budget_cycles),
      saved: 0,
    }

  if not has_same_instructions(original.code, bare)
      or not reorder_check.passes(bare, in_order.access, moved.code, moved.order) {
    panic("reordering changed what the program does")
  }

  rewritten = checked(moved.code, moved.code, reordered, budget_cycles)
  proof reordered_code_survives(original.code, bare, moved.code, rewritten.code)
  Reordered { saved: in_order.code.size - rewritten.code.size, program: rewritten }
}

fn with_fewer_saves(moved: [Instruction], budget_cycles: Charge, size_to_beat: Size) -> Unchecked? {
  claim if result is some(found) {
    found.code.size < size_to_beat and accesses.cover(found.access, moved)
  }

  unchecked = add_saves(moved, moved, budget_cycles) catch TooSmall { .. } { return none }
  if unchecked.code.size < size_to_beat { unchecked } else { none }
}

// `saved` is set if reordering was asked for, and `kept` if keeping the checkpoints was.
pub data Rewritten { program: Program, budget: Charge, saved: Size? = none, kept: Size? = none }

pub fn rewrite_within(original: Program, budget_cycles: Charge, mode: Mode) -> Rewritten {
  claim if succeeds {
    result.budget == budget_cycles
      and is_safe(original.code, result.program.code, budget_cycles, mode)
  }

  claim if fails TooSmall(refusal) {
    budget_cycles < refusal.needed <= enough_budget(original.code, mode)
  }

  // Reordering accepts whatever the usual mode does.
  claim if succeeds and mode is :usual { rewrite(original, budget_cycles) returns _ }
  claim if mode is :reordering and rewrite(original, budget_cycles) returns _ { succeeds }

  match mode {
    :usual => Rewritten { program: rewrite(original, budget_cycles), budget: budget_cycles }
    :reordering => {
      Reordered { program, saved } = rewrite_reordered(original, budget_cycles)
      Rewritten { program, budget: budget_cycles, saved }
    }
    :keeping => {
      kept = original.code.count(instruction => instruction is :checkpoint(_))
      Rewritten { program: rewrite_keeping(original, budget_cycles), budget: budget_cycles, kept }
    }
  }
}

// Chooses a budget within the supply's charges. Reordering has no say in it, unless the program
// fits on none without. It's still tried first, since it also gives the program's size in its own
// order, which nearly always settles the matter with no second rewrite.
pub fn rewrite_for(original: Program, supply: Supply, mode: Mode = :usual) -> Rewritten {
  claim if succeeds {
    is_safe(original.code, result.program.code, result.budget, mode)
  }

  claim if succeeds { supply.min_charge <= result.budget <= supply.max_charge }

  // Charges are only called too short if even the longest is.
  claim if fails TooSmall(refusal) {
    supply.max_charge < refusal.needed <= enough_budget(original.code, mode)
  }

  // A program is only called too long if it is with the longest charge, and that size is named.
  claim if fails Invalid(refusal) {
    rewrite_within(original, supply.max_charge, mode) fails Invalid(longest) and refusal == longest
  }

  first = first_that_fits(original, supply, mode)
  if mode is not :reordering or first.would_fit_in_own_order() { return first }

  larger = Supply { ..supply, min_charge: first.budget }
  if budget_in_own_order(original, larger) is some(usual) {
    rewrite_within(original, usual, mode)
  } else {
    first
  }
}

fn Rewritten.would_fit_in_own_order(self) -> Bool {
  @program.code.size + (@saved else 0) <= max_instructions
}

// The budget that's chosen without reordering, or none if the program is too long on them all.
fn budget_in_own_order(original: Program, supply: Supply) -> Charge? {
  claim if succeeds and result is some(chosen) {
    supply.min_charge <= chosen <= supply.max_charge and rewrite(original, chosen) returns _
  }

  claim if fails TooSmall(refusal) { supply.max_charge < refusal.needed <= budget.always_enough }

  usual = first_that_fits(original, supply, :usual) catch Invalid(_) { return none }
  usual.budget
}

// Starts with the shortest charge, or else the smallest budget that works, and doubles it while the
// result is too long for the machine. The last that's tried is the longest charge.
fn first_that_fits(original: Program, supply: Supply, mode: Mode) -> Rewritten {
  claim if succeeds {
    is_safe(original.code, result.program.code, result.budget, mode)
      and supply.min_charge <= result.budget <= supply.max_charge
  }

  claim if succeeds and mode is :usual { rewrite(original, result.budget) returns _ }

  claim if fails TooSmall(refusal) {
    supply.max_charge < refusal.needed <= enough_budget(original.code, mode)
  }

  claim if fails Invalid(refusal) {
    rewrite_within(original, supply.max_charge, mode) fails Invalid(longest) and refusal == longest
  }

  var budget_cycles = Int(supply.min_charge)
  while budget_cycles < supply.max_charge {
    invariant budget_cycles >= supply.min_charge

    return rewrite_within(original, Charge(budget_cycles), mode) catch e {
      budget_cycles = match e {
        TooSmall(refusal) => refusal.needed
        Invalid(_) => 2 * budget_cycles
      }

      continue
    }
  }

  rewrite_within(original, supply.max_charge, mode)
}
