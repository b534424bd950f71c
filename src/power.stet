// The outage model, and whole runs of a program on it or on steady power.
part proofs/power

import random { Rng }
import ./charge { counts_can_be_added_later, finish }
import ./device { Counts, first_boot, max_run_cycles }
import ./history { can_meet, halts_with, history_begins, history_goes_on, one_charge_is_steady }
import ./machine { Machine, Recharge, Remains, Tally, remains_are_all_that_lasts }
import ./ops { Code }
import ./outages { always_fits }

pub type Charge = i32 where it >= 1

// Each charge lasts a number of cycles that's drawn evenly from this range.
pub data Supply { min_charge: Charge, max_charge: Charge } where min_charge <= max_charge

pub Supply is Shown {
  fn text(self) -> Text { "{@min_charge}..{@max_charge}" }
}

pub Supply is FromText {
  misfit = "must be a number of cycles from 1 to 2147483647, or a range such as 200..400"

  fn read(text: Str) -> Supply? {
    (first, last) = text.cut_text("..")
    min_charge = try Charge.of(try first.parse_digits(10))
    max_charge = try Charge.of(try (last else first).parse_digits(10))
    if min_charge <= max_charge { Supply { min_charge, max_charge } } else { none }
  }
}

// After this many charges in a row without a checkpoint, the monitor waits for a full one. If that
// fails too, no charge can succeed, so a run is never given up for mere bad luck.
const patience = 16

pub type Outcome =
  | finished
  | stuck  // A full charge can't get from the last checkpoint to the next.
  | over_limit

// The seed chooses both the readings and the charges.
pub data Conditions { supply: Supply, seed: u64, max_cycles: Size }

// A run can be done a part at a time. It has no outcome until it's over.
pub type SteadyRun {
  pub readonly machine: Machine,
  pub readonly outcome: Outcome? = none,
  supplied: Size,
  max_cycles: Size,
}

// So that the first part has time for the first boot.
const first_supply = 2

// Whether the run is one that a machine with no short cuts makes of this code, on steady power.
pub spec fn SteadyRun.is_faithful(self, code: Code, seed: u64) -> Bool {
  firmware = code.firmware
  @machine.seed() == seed and match @outcome {
    none => @machine.is_in_earnest() and every extra in 0..=@max_cycles - @supplied {
      left = @supplied + extra - first_boot().timer
      @machine.fate(code, extra)
        == firmware.visible(finish(firmware.code, seed, first_boot(), left))
    }
    some(:finished) => halts_with(firmware.code, seed, @machine.words(), @machine.tally.useful - 1)
    some(:stuck) => false
    some(:over_limit) => true
  }
}

pub fn SteadyRun.new(seed: u64, max_cycles: Size) -> SteadyRun {
  claim every code: Code { result.is_faithful(code, seed) }

  var run = SteadyRun {
    machine: Machine(seed),
    supplied: min(first_supply, max_cycles),
    max_cycles,
  }

  run.machine.power_up(run.supplied)
  run
}

// Goes on until the run is over, or has had this many cycles in all.
pub fn SteadyRun.run_until(edit self, code: Code, cycles: Int) {
  spec seed = (old @machine).seed()
  claim if (old self).is_faithful(code, seed) { @is_faithful(code, seed) }

  if @outcome is not none { return }
  total = cycles.clamp(@supplied, @max_cycles)
  @machine.top_up(total - @supplied)
  @supplied = total
  if @machine.run(code) {
    proof one_charge_is_steady(
      code.firmware.code,
      seed,
      first_boot(),
      0,
      total - first_boot().timer,
    )
    @outcome = :finished
  } else if total == @max_cycles {
    @machine.lose_power(code)
    @outcome = :over_limit
  }
}

// The charges of a run, one after another.
type Harvester {
  supply: Supply,
  max_cycles: Size,
  rng: Rng,
  draws: Int = 0,
  supplied: Size = 0,
  fruitless_charges: Int = 0,
}

fn Harvester.new(conditions: Conditions) -> Harvester {
  Conditions { supply, seed, max_cycles } = conditions
  Harvester { supply, max_cycles, rng: random.new(seed) }
}

spec fn Harvester.is_under(self, conditions: Conditions) -> Bool {
  @supply == conditions.supply and @supplied <= @max_cycles and @max_cycles == conditions.max_cycles
}

fn Harvester.next_charge(edit self) -> Size {
  claim result <= @supply.max_charge and (result >= @supply.min_charge or @supplied == @max_cycles)

  drawn = if @fruitless_charges == patience {
    Int(@supply.max_charge)
  } else {
    @draws += 1
    @rng.between(@supply.min_charge, @supply.max_charge)
  }

  charge = min(drawn, @max_cycles - @supplied)
  @supplied += charge
  charge
}

// Returns an outcome if there's to be no other charge.
fn Harvester.end_charge(edit self, made_progress: Bool) -> Outcome? {
  if @supplied == @max_cycles { return :over_limit }
  @fruitless_charges = if made_progress { 0 } else { @fruitless_charges + 1 }
  if @fruitless_charges > patience { :stuck } else { none }
}

// Under the same conditions, this decides all the charges to come.
fn Harvester.place(self) -> (Int, Int, Int) { (@draws, @supplied, @fruitless_charges) }

pub type OutageRun {
  pub readonly machine: Machine,
  pub readonly outcome: Outcome? = none,
  harvester: Harvester,
}

// Whether the run is one that a machine with no short cuts can make of this code, has counted each
// cycle once, and is stuck only if some region is too long. `earlier` is what was done before its
// tally began.
pub spec fn OutageRun.is_faithful(
  self,
  code: Code,
  conditions: Conditions,
  earlier: Tally,
) -> Bool {
  fate = if @outcome == :finished { @machine.as_halted() } else { @machine.as_waiting() }
  unspent = @harvester.supplied - earlier.total() - @machine.tally.total()
  @machine.seed() == conditions.seed
    and @harvester.is_under(conditions)
    and can_meet(code.firmware, conditions.seed, fate.plus(earlier.counts()), @harvester.supplied)
    and (unspent == 0 or (unspent > 0 and @outcome == :finished))
    and match @outcome {
      none => @harvester.fruitless_charges <= patience
      some(:stuck) => not always_fits(code.firmware.code, conditions.supply.max_charge)
      some(:over_limit) => @harvester.supplied == conditions.max_cycles
      some(:finished) => true
    }
}

pub fn OutageRun.new(conditions: Conditions) -> OutageRun {
  claim every code: Code { result.is_faithful(code, conditions, Tally {}) } by {
    history_begins(code.firmware, conditions.seed)
  }

  OutageRun { machine: Machine(conditions.seed), harvester: Harvester(conditions) }
}

// The cycles of all the charges so far.
pub fn OutageRun.supplied(self) -> Size { @harvester.supplied }

// Runs whole charges until the run is over, or has had at least this many cycles in all.
pub fn OutageRun.run_until(edit self, code: Code, cycles: Int) {
  claim @has_gone_on_from(old self, code)

  while @outcome is none and @harvester.supplied < cycles { @run_charge(code) }
}

inline fn OutageRun.run_charge(edit self, code: Code) {
  proved require @outcome is none
  claim @has_gone_on_from(old self, code)

  (checkpoints, charge) = (@machine.tally.checkpoints, @harvester.next_charge())
  @outcome = match @machine.run_charge(code, charge) {
    :halted => :finished
    :outage => @harvester.end_charge(@machine.tally.checkpoints > checkpoints)
  }

  prove every conditions: Conditions {
    every earlier: Tally {
      if (old self).is_faithful(code, conditions, earlier) {
        @is_faithful(code, conditions, earlier)
      }
    }
  } by {
    charge_is_faithful(
      old @machine,
      @machine,
      code,
      earlier.counts(),
      old @harvester.supplied,
      charge,
    )
  }
}

pub spec fn OutageRun.has_gone_on_from(self, before: OutageRun, code: Code) -> Bool {
  @machine.seed() == before.machine.seed() and every conditions: Conditions {
    every earlier: Tally {
      if before.is_faithful(code, conditions, earlier) { @is_faithful(code, conditions, earlier) }
    }
  }
}

// All that decides how a run goes on from an outage.
pub type Snapshot { remains: Remains, harvester: Harvester }

pub fn Snapshot.supplied(self) -> Size { @harvester.supplied }

pub spec fn Snapshot.is_under(self, conditions: Conditions) -> Bool {
  @harvester.is_under(conditions)
}

pub spec fn Snapshot.shows(self, run: OutageRun) -> Bool {
  run.outcome is none
    and run.harvester.place() == @harvester.place()
    and @remains.match_those_of(run.machine)
}

// Whether this is a faithful sequel to any faithful run that gets to the snapshot.
pub spec fn OutageRun.carries_on(self, snapshot: Snapshot, code: Code) -> Bool {
  every run: OutageRun {
    every conditions: Conditions {
      is_alike = snapshot.is_under(conditions) and @machine.seed() == conditions.seed
      if is_alike and snapshot.shows(run) and run.is_faithful(code, conditions, Tally {}) {
        @is_faithful(code, conditions, run.machine.tally)
      }
    }
  }
}

pub fn OutageRun.is_at(self, snapshot: Snapshot) -> Bool {
  claim if result { snapshot.shows(self) }

  @outcome is none
    and @harvester.place() == snapshot.harvester.place()
    and @machine.has_remains(snapshot.remains)
}

// Jumps to the snapshot, and goes on as `run_until` does. The tally starts again from there.
pub fn OutageRun.run_from(edit self, snapshot: Snapshot, code: Code, cycles: Int) {
  claim @machine.seed() == (old @machine).seed() and @carries_on(snapshot, code)

  @machine.reset_to(snapshot.remains)
  (@harvester, @outcome) = (snapshot.harvester, none)

  // Apart from its tally, this machine is now the same as that of any run which gets here.
  prove every run: OutageRun {
    if snapshot.shows(run) {
      @machine.as_waiting().plus(run.machine.tally.counts()) == run.machine.as_waiting()
    }
  } by {
    remains_are_all_that_lasts(snapshot.remains, run.machine, @machine)
  }

  prove @carries_on(snapshot, code)
  @run_until(code, cycles)
}

// Moves on to the end of `later`, which has to have started where this run is.
pub fn OutageRun.join(edit self, edit later: OutageRun) {
  claim later.machine.seed() == (old @machine).seed()
  claim every code: Code {
    every conditions: Conditions {
      if (old later).is_faithful(code, conditions, old @machine.tally) {
        @is_faithful(code, conditions, Tally {})
      }
    }
  }

  later.machine.add_tally(@machine.tally)
  swap(edit self, edit later)
}

// Guesses where a run will be, faster than it can get there. It assumes that a region does the same
// each time it's run, so it runs each only once, and just counts off the charges that it takes.
pub type Scout { machine: Machine, harvester: Harvester }

pub spec fn Scout.is_under(self, conditions: Conditions) -> Bool { @harvester.is_under(conditions) }

pub fn Scout.new(conditions: Conditions) -> Scout {
  Scout { machine: Machine(conditions.seed), harvester: Harvester(conditions) }
}

// Goes on to an outage soon after this many cycles. Returns false, and is of no more use, if the
// run would be over by then.
pub fn Scout.look_ahead(edit self, code: Code, cycles: Int) -> Bool {
  claim every conditions: Conditions {
    if (old self).is_under(conditions) { @is_under(conditions) }
  }

  @machine.power_up(@harvester.next_charge())
  is_there = @machine.skim(code, @harvester.supply.max_charge, (needed, made_progress) => {
    charge = try @harvester.next_charge_of(needed, made_progress)
    Recharge { charge, is_last: @harvester.supplied >= cycles }
  })

  // The last charge is run in earnest, so that memory has what its outage leaves half done.
  is_there and not @machine.run(code) and @harvester.end_charge(made_progress: true) is none
}

// Ends this charge, and any after it that are under `needed`. Returns none if that ends the run.
fn Harvester.next_charge_of(edit self, needed: Int, made_progress: Bool) -> Size? {
  var outcome = @end_charge(made_progress)
  while outcome is none {
    charge = @next_charge()
    if charge >= needed { return charge }
    outcome = @end_charge(made_progress: false)
  }

  none
}

pub fn Scout.guess(self) -> Snapshot {
  Snapshot { remains: @machine.remains(), harvester: @harvester }
}
