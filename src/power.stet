// The outage model, and whole runs of a program on it or on steady power.
import random { Rng }
import ./machine { Machine }
import ./ops { Code }

pub type Charge = i32 where it >= 1

// Each charge lasts a number of cycles that's drawn evenly from this range.
pub data Supply { min_charge: Charge, max_charge: Charge } where min_charge <= max_charge

pub Supply is Shown {
  fn text(self) -> Text { "{@min_charge}..{@max_charge}" }
}

pub Supply is FromText {
  misfit = "must be a number of cycles from 1 to 2147483647, or a range such as 200..400"

  fn read(text: Str) -> Supply? {
    (first, last) = text.cut_text("..")
    min_charge = try Charge.of(try first.parse_digits(10))
    max_charge = try Charge.of(try (last else first).parse_digits(10))
    if min_charge <= max_charge { Supply { min_charge, max_charge } } else { none }
  }
}

// After this many charges in a row without a checkpoint, the monitor waits for a full one. If that
// fails too, no charge can succeed, so a run is never given up for mere bad luck.
const patience = 16

pub type Outcome =
  | finished
  | stuck  // A full charge can't get from the last checkpoint to the next.
  | over_limit

// A run can be done a part at a time. It has no outcome until it's over.
pub type SteadyRun {
  pub readonly machine: Machine,
  pub readonly outcome: Outcome? = none,
  supplied: Size,
  max_cycles: Size,
}

// So that the first part has time for the first boot.
const first_supply = 2

pub fn SteadyRun.new(seed: u64, max_cycles: Size) -> SteadyRun {
  var run = SteadyRun {
    machine: Machine(seed),
    supplied: min(first_supply, max_cycles),
    max_cycles,
  }

  run.machine.power_up(run.supplied)
  run
}

// Goes on until the run is over, or has had this many cycles in all.
pub fn SteadyRun.run_until(edit self, code: Code, cycles: Int) {
  if @outcome is not none { return }
  total = cycles.clamp(@supplied, @max_cycles)
  @machine.top_up(total - @supplied)
  @supplied = total
  if @machine.run(code) {
    @outcome = :finished
  } else if total == @max_cycles {
    @machine.lose_power(code)
    @outcome = :over_limit
  }
}

pub type OutageRun {
  pub readonly machine: Machine,
  pub readonly outcome: Outcome? = none,
  supply: Supply,
  rng: Rng,
  fruitless_charges: Int = 0,
  supplied: Size = 0,
  max_cycles: Size,
}

// The seed chooses both the readings and the charges.
pub fn OutageRun.new(supply: Supply, seed: u64, max_cycles: Size) -> OutageRun {
  OutageRun { machine: Machine(seed), supply, rng: random.new(seed), max_cycles }
}

// Runs whole charges until the run is over, or has had at least this many cycles in all.
pub fn OutageRun.run_until(edit self, code: Code, cycles: Int) {
  while @outcome is none and @supplied < cycles { @outcome = @run_charge(code) }
}

fn OutageRun.run_charge(edit self, code: Code) -> Outcome? {
  drawn = if @fruitless_charges == patience {
    Int(@supply.max_charge)
  } else {
    @rng.between(@supply.min_charge, @supply.max_charge)
  }

  charge = min(drawn, @max_cycles - @supplied)
  @supplied += charge
  checkpoints_before = @machine.tally.checkpoints
  if @machine.run_charge(code, charge) is :halted { return :finished }
  if @supplied == @max_cycles { return :over_limit }

  made_progress = @machine.tally.checkpoints > checkpoints_before
  @fruitless_charges = if made_progress { 0 } else { @fruitless_charges + 1 }
  if @fruitless_charges > patience { :stuck } else { none }
}
