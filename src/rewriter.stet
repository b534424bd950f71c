// Rewrites a program into regions that are safe to repeat, and that each fit one charge.
import ./accesses
import ./budget { TooSmall }
import ./budget_check
import ./flow
import ./hazard_check { has_no_hazards }
import ./hazards
import ./isa { Instruction }
import ./liveness { saves_enough }
import ./origin { has_same_instructions, only_adds_saves }
import ./outages { always_fits, ends_like, safe_code_survives }
import ./power { Charge, Supply }
import ./program { Program }

// All that's promised of rewritten code.
pub spec fn is_safe_rewrite(original: [Instruction], code: [Instruction], budget: Int) -> Bool {
  ends_like(original, code)
    and always_fits(code, budget)
    and has_no_hazards(code)
    and saves_enough(code)
    and any bare: List<Instruction> {
      only_adds_saves(original, bare) and only_adds_saves(code, bare)
    }
}

// Checkpoints that the program already has are dropped, so it can be fitted to a new budget.
// Fails if the budget is too small, or if the result is too long for the machine.
pub fn rewrite(original: Program, budget_cycles: Charge) -> Program {
  claim if succeeds { is_safe_rewrite(original.code, result.code, budget_cycles) }
  claim if fails TooSmall(refusal) { budget_cycles < refusal.needed <= budget.always_enough }

  bare = flow.without_checkpoints(original.code)
  access = accesses.find(bare)
  rewritten = Program(budget.fit(hazards.separate(bare, access), budget_cycles))

  // The rewriting isn't proved, so its result is checked. Only a bug can fail one of these.
  code = rewritten.code[..]
  if not has_same_instructions(original.code, bare) or not has_same_instructions(code, bare) {
    panic("rewriting changed the program's own instructions")
  }

  if not hazard_check.passes(code, accesses.among_saves(access, code)) {
    panic("a region may overwrite what it read")
  }

  if not budget_check.passes(rewritten, budget_cycles) { panic("a region may not fit the budget") }
  if not liveness.check_saves(code) { panic("a checkpoint leaves out a live register") }

  proof safe_code_survives(original.code, bare, code, budget_cycles)
  rewritten
}

// Fits the program to the supply's shortest charge, and returns the budget too. If that charge is
// no use but a longer one would be, it takes the smallest budget that works.
pub fn rewrite_for(original: Program, supply: Supply) -> (Program, Charge) {
  claim if succeeds { is_safe_rewrite(original.code, result.0.code, result.1) }
  claim if succeeds { supply.min_charge <= result.1 <= supply.max_charge }

  // Charges are only called too short if even the longest is.
  claim if fails TooSmall(refusal) { supply.max_charge < refusal.needed <= budget.always_enough }

  (rewrite(original, supply.min_charge), supply.min_charge) catch TooSmall { needed, .. } {
    longer = Charge(min(needed, Int(supply.max_charge)))
    (rewrite(original, longer), longer)
  }
}
