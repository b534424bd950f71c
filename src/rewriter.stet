// Rewrites a program into regions that are safe to repeat, and that each fit one charge.
import ./budget
import ./flow
import ./hazards
import ./power { Charge }
import ./program { Program }

// Checkpoints that the program already has are dropped, so it can be fitted to a new budget.
// Fails if the budget is too small, or if the result is too long for the machine.
pub fn rewrite(original: Program, budget_cycles: Charge) -> Program {
  plain = flow.without_checkpoints(original.code)
  Program(budget.fit(hazards.separate(plain), budget_cycles))
}
