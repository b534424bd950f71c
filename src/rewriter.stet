// Rewrites a program into regions that are safe to repeat, and that each fit one charge.
import ./accesses
import ./budget { TooSmall }
import ./budget_check
import ./flow
import ./hazard_check
import ./hazards
import ./isa { Instruction }
import ./liveness
import ./origin { has_same_instructions, only_adds_saves }
import ./power { Charge, Supply }
import ./program { Program }

// Checkpoints that the program already has are dropped, so it can be fitted to a new budget.
// Fails if the budget is too small, or if the result is too long for the machine.
//
// The rewriting isn't proved, so its result is checked. A check fails only if there's a bug.
pub fn rewrite(original: Program, budget_cycles: Charge) -> Program {
  claim if succeeds {
    any bare: List<Instruction> {
      only_adds_saves(original.code, bare) and only_adds_saves(result.code, bare)
    }
  }

  claim if succeeds { budget_check.regions_fit(result.code, budget_cycles) }
  claim if succeeds { hazard_check.has_no_hazards(result.code) }
  claim if succeeds { liveness.saves_enough(result.code) }

  bare = flow.without_checkpoints(original.code)
  access = accesses.find(bare)
  rewritten = Program(budget.fit(hazards.separate(bare, access), budget_cycles))
  if not has_same_instructions(original.code, bare)
      or not has_same_instructions(rewritten.code, bare) {
    panic("rewriting changed the program's own instructions")
  }

  if not budget_check.passes(rewritten, budget_cycles) { panic("a region may not fit the budget") }
  if not hazard_check.passes(rewritten.code, accesses.among_saves(access, rewritten.code)) {
    panic("a region may overwrite what it read")
  }

  if not liveness.check_saves(rewritten.code) { panic("a checkpoint leaves out a live register") }
  rewritten
}

// Fits the program to the supply's shortest charge, and returns the budget too. If that charge is
// no use but a longer one would be, it takes the smallest budget that works.
pub fn rewrite_for(original: Program, supply: Supply) -> (Program, Charge) {
  (rewrite(original, supply.min_charge), supply.min_charge) catch TooSmall { needed, .. } {
    longer = Charge(min(needed, Int(supply.max_charge)))
    (rewrite(original, longer), longer)
  }
}
