// The outage model, and whole runs of a program on it or on steady power.
import random
import ./machine { Machine }
import ./ops { Code }
import ./program { Program }

pub type Charge = i32 where it >= 1

// Each charge lasts a number of cycles that's drawn evenly from this range.
pub data Supply { min_charge: Charge, max_charge: Charge } where min_charge <= max_charge

pub Supply is Shown {
  fn text(self) -> Text { "{@min_charge}..{@max_charge}" }
}

pub Supply is FromText {
  misfit = "must be a number of cycles from 1 to 2147483647, or a range such as 200..400"

  fn read(text: Str) -> Supply? {
    (first, last) = text.cut_text("..")
    min_charge = try Charge.of(try first.parse_digits(10))
    max_charge = try Charge.of(try (last else first).parse_digits(10))
    if min_charge <= max_charge { Supply { min_charge, max_charge } } else { none }
  }
}

// After this many charges in a row without a checkpoint, the monitor waits for a full one. If that
// fails too, no charge can succeed, so a run is never given up for mere bad luck.
const patience = 16

pub type Outcome =
  | finished
  | stuck  // A full charge can't get from the last checkpoint to the next.
  | over_limit

pub data Run { machine: Machine, outcome: Outcome }

// Runs the program until it halts, or has used `max_cycles`.
pub fn run_steadily(program: Program, seed: u64, max_cycles: Size) -> Run {
  var machine = Machine(seed)
  ending = machine.run_charge(Code(program), max_cycles)
  Run { machine, outcome: if ending is :halted { :finished } else { :over_limit } }
}

// The seed chooses both the readings and the charges.
pub fn run_with_outages(program: Program, supply: Supply, seed: u64, max_cycles: Size) -> Run {
  code = Code(program)
  var machine = Machine(seed), rng = random.new(seed), fruitless_charges = 0
  while fruitless_charges <= patience {
    charge = if fruitless_charges == patience {
      Int(supply.max_charge)
    } else {
      rng.between(supply.min_charge, supply.max_charge)
    }

    before = machine.tally
    allowed = max_cycles - before.cycles()
    if machine.run_charge(code, min(charge, allowed)) is :halted {
      return Run { machine, outcome: :finished }
    }

    if allowed <= charge { return Run { machine, outcome: :over_limit } }
    made_progress = machine.tally.checkpoints > before.checkpoints
    fruitless_charges = if made_progress { 0 } else { fruitless_charges + 1 }
  }

  Run { machine, outcome: :stuck }
}
