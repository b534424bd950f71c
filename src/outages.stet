// The proof that code which passes the rewriter's checks ends the same wherever the power fails.
// Nothing here is compiled.
import ./budget_check { regions_fit }
import ./device { Device, Event, History, device_after, max_run_cycles }
import ./hazard_check { has_no_hazards, is_safe, was_read }
import ./isa { Instruction, RegisterSet, memory_words }
import ./liveness { are_saved, only_live_registers_matter, saves_enough }
import ./origin { only_adds_saves, own_steps, runs_match }
import ./plain { after, agree_on, boot, cycles_for, fetch, loads, saved_by, stores, timer_after }
import ./program { is_valid }
import ./reorder_check { is_reordering }

// Whether, for any seed and wherever the power fails, `code` only halts with the memory that
// `original` halts with on steady power, and with the same count of useful work.
pub spec fn ends_like(original: [Instruction], code: [Instruction]) -> Bool {
  every seed: u64 {
    every history: History {
      every steps: Size {
        halts_alike(original, code, seed, steps, device_after(code, seed, history.events))
      }
    }
  }
}

spec fn halts_alike(
  original: [Instruction],
  code: [Instruction],
  seed: u64,
  steps: Int,
  device: Device,
) -> Bool {
  steady = after(original, seed, boot(), steps)
  if fetch(code, device.core.at) is :halt and fetch(original, steady.at) is :halt {
    device.core.memory == steady.memory and device.counts.useful == own_steps(original, seed, steps)
  }
}

// Whether, wherever the power fails, a charge of this many cycles gets from a restore to the end of
// the next save, or to a halt.
pub spec fn always_fits(code: [Instruction], budget: Int) -> Bool {
  every seed: u64 {
    every history: History {
      device = device_after(code, seed, history.events)
      device.timer + cycles_for(fetch(code, device.core.at), device.timer) <= budget
    }
  }
}

pub proof fn safe_code_survives(
  original: [Instruction],
  bare: [Instruction],
  code: [Instruction],
  budget: Int,
) {
  require is_valid(code), only_adds_saves(original, bare), only_adds_saves(code, bare)
  require has_no_hazards(code), saves_enough(code), regions_fit(code, budget)
  claim ends_like(original, code) and always_fits(code, budget)

  prove every live: List<RegisterSet> {
    if are_saved(live, code) { ends_like(original, code) and always_fits(code, budget) }
  } by {
    survives_with(original, bare, code, live, budget)
  }
}

proof fn survives_with(
  original: [Instruction],
  bare: [Instruction],
  code: [Instruction],
  live: [RegisterSet],
  budget: Int,
) {
  require is_valid(code), only_adds_saves(original, bare), only_adds_saves(code, bare)
  require has_no_hazards(code), are_saved(live, code), regions_fit(code, budget)
  claim ends_like(original, code) and always_fits(code, budget)

  prove every seed: u64 {
    every history: History {
      device = device_after(code, seed, history.events)
      device.timer + cycles_for(fetch(code, device.core.at), device.timer) <= budget
    }
  } by {
    stays_on_track(code, live, seed, history.events)
  }

  prove every seed: u64 {
    every history: History {
      every steps: Size {
        halts_alike(original, code, seed, steps, device_after(code, seed, history.events))
      }
    }
  } by {
    halts_as_if_steady(code, live, seed, history.events)
    halts_match(original, bare, code, seed, steps, place_after(code, seed, history.events).steps)
  }
}

proof fn halts_match(
  original: [Instruction],
  bare: [Instruction],
  code: [Instruction],
  seed: u64,
  m: Int,
  n: Int,
) {
  spec a = after(original, seed, boot(), m)
  spec b = after(code, seed, boot(), n)

  require only_adds_saves(original, bare), only_adds_saves(code, bare)

  claim if fetch(original, a.at) is :halt and fetch(code, b.at) is :halt {
    a.memory == b.memory and own_steps(original, seed, m) == own_steps(code, seed, n)
  }

  runs_match(original, bare, seed, m)
  runs_match(code, bare, seed, n)
}

pub proof fn reordered_code_survives(
  original: [Instruction],
  bare: [Instruction],
  moved: [Instruction],
  code: [Instruction],
) {
  require only_adds_saves(original, bare), is_reordering(bare, moved), ends_like(moved, code)
  claim ends_like(original, code)

  prove every seed: u64 {
    every history: History {
      every steps: Size {
        halts_alike(original, code, seed, steps, device_after(code, seed, history.events))
      }
    }
  } by {
    reordering_halts_too(original, bare, moved, seed, steps)
  }
}

proof fn reordering_halts_too(
  original: [Instruction],
  bare: [Instruction],
  moved: [Instruction],
  seed: u64,
  steps: Size,
) {
  spec work = own_steps(original, seed, steps)
  spec a = after(original, seed, boot(), steps)
  spec b = after(moved, seed, boot(), work)

  require only_adds_saves(original, bare), is_reordering(bare, moved)

  claim own_steps(moved, seed, work) == work
  claim if fetch(original, a.at).is_work() { fetch(moved, b.at).is_work() }
  claim if fetch(original, a.at) is :halt { fetch(moved, b.at) is :halt and a.memory == b.memory }

  if steps > 0 { reordering_halts_too(original, bare, moved, seed, steps - 1) }
  runs_match(original, bare, seed, steps)
}

proof fn halt_stays(code: [Instruction], seed: u64, steps: Int, later: Int) {
  spec core = after(code, seed, boot(), steps)

  decreases max(later - steps, 0)

  claim if fetch(code, core.at) is :halt and later >= steps {
    after(code, seed, boot(), later) == core
  }

  if later > steps { halt_stays(code, seed, steps, later - 1) }
}

proof fn halts_as_if_steady(code: [Instruction], live: [RegisterSet], seed: u64, events: [Event]) {
  spec device = device_after(code, seed, events)
  spec place = place_after(code, seed, events)
  spec steady = after(code, seed, boot(), place.steps)

  require is_valid(code), has_no_hazards(code), are_saved(live, code), events.size <= max_run_cycles

  claim device.core.at == steady.at and device.counts.useful == own_steps(code, seed, place.steps)
  claim if fetch(code, device.core.at) is :halt { device.core.memory == steady.memory }

  stays_on_track(code, live, seed, events)
  if fetch(code, device.core.at) is :halt {
    // No earlier attempt got past the halt, so none has left a store that's still to be repeated.
    prove every n in place.steps..place.reach { after(code, seed, boot(), n) == steady } by {
      halt_stays(code, seed, place.steps, n)
    }
  }
}

// How many steps into the steady run a device is, its checkpoint is, and any attempt has got.
spec data Place { steps: Int, saved_steps: Int, reach: Int }

spec fn Place.stepped(self, code: [Instruction], device: Device) -> Place {
  steps = @steps + 1
  saves = saved_by(fetch(code, device.core.at), device.timer) is not none
  Place { steps, saved_steps: if saves { steps } else { @saved_steps }, reach: max(@reach, steps) }
}

spec fn place_after(code: [Instruction], seed: u64, events: [Event]) -> Place {
  last = events.last() else return Place { steps: 0, saved_steps: 0, reach: 0 }
  earlier = events[..events.size - 1]
  before = place_after(code, seed, earlier)
  if last is :outage {
    Place { ..before, steps: before.saved_steps }
  } else {
    before.stepped(code, device_after(code, seed, earlier))
  }
}

spec fn is_stored_during(code: [Instruction], seed: u64, from: Int, to: Int, address: Int) -> Bool {
  any n in from..to { stores(code, after(code, seed, boot(), n), address) }
}

// The heart of the proof. A device is where the steady run is after as many steps, except in words
// that an earlier attempt stored. This attempt will store those again before its next checkpoint,
// so it can't read them first.
spec fn follows(
  code: [Instruction],
  live: [RegisterSet],
  seed: u64,
  device: Device,
  steps: Int,
  reach: Int,
) -> Bool {
  steady = after(code, seed, boot(), steps)
  0 <= steady.at < live.size
    and agree_on(live[steady.at], steady, device.core)
    and device.core.registers[0] == 0
    and device.timer == timer_after(code, seed, steps)
    and device.counts.useful == own_steps(code, seed, steps)
    and every address in 0..memory_words {
      device.core.memory[address] == steady.memory[address]
        or is_stored_during(code, seed, steps, reach, address)
    }
}

spec fn is_on_track(
  code: [Instruction],
  live: [RegisterSet],
  seed: u64,
  device: Device,
  place: Place,
) -> Bool {
  Place { steps, saved_steps, reach } = place
  0 <= saved_steps <= steps <= reach
    and follows(code, live, seed, device, steps, reach)
    and follows(code, live, seed, device.restored(), saved_steps, reach)
    and has_no_checkpoint(code, seed, saved_steps, reach)
}

spec fn has_no_checkpoint(code: [Instruction], seed: u64, from: Int, to: Int) -> Bool {
  every n in from..to {
    fetch(code, after(code, seed, boot(), n).at) is not :checkpoint(_)
  }
}

proof fn stays_on_track(code: [Instruction], live: [RegisterSet], seed: u64, events: [Event]) {
  require is_valid(code), has_no_hazards(code), are_saved(live, code), events.size <= max_run_cycles
  claim place_after(code, seed, events).reach <= events.size
  claim is_on_track(
    code,
    live,
    seed,
    device_after(code, seed, events),
    place_after(code, seed, events),
  )

  if events.size > 0 {
    earlier = events[..events.size - 1]
    stays_on_track(code, live, seed, earlier)
    step_stays_on_track(
      code,
      live,
      seed,
      device_after(code, seed, earlier),
      place_after(code, seed, earlier),
    )
  }
}

proof fn step_stays_on_track(
  code: [Instruction],
  live: [RegisterSet],
  seed: u64,
  device: Device,
  place: Place,
) {
  spec next = device.stepped(code, seed)
  spec next_place = place.stepped(code, device)

  require is_valid(code), has_no_hazards(code), are_saved(live, code)
  require is_on_track(code, live, seed, device, place), place.reach <= max_run_cycles

  claim is_on_track(code, live, seed, next, next_place)

  steady = after(code, seed, boot(), place.steps)
  prove every address in 0..memory_words {
    if loads(code, steady, address) {
      not is_stored_during(code, seed, place.steps, place.reach, address)
    }
  } by {
    read_word_is_not_stored(code, seed, place.steps, place.reach, address)
  }

  only_live_registers_matter(code, live, seed, steady, device.core)
  prove follows(code, live, seed, next, next_place.steps, next_place.reach)
  prove follows(code, live, seed, next.restored(), next_place.saved_steps, next_place.reach)
}

proof fn read_word_is_not_stored(
  code: [Instruction],
  seed: u64,
  from: Size,
  to: Size,
  address: Int,
) {
  require is_safe(code, address), has_no_checkpoint(code, seed, from, to), from <= to
  claim if loads(code, after(code, seed, boot(), from), address) {
    not is_stored_during(code, seed, from, to, address)
      and (to == from or was_read(code, seed, to, address))
  }

  if to > from { read_word_is_not_stored(code, seed, from, to - 1, address) }
}
