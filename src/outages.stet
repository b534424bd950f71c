// What a program means when the power can fail, and the proof that a safe one ends the same anyway.
// Nothing here is compiled.
import ./budget_check { regions_fit }
import ./hazard_check { has_no_hazards, is_safe, was_read }
import ./isa { Instruction, RegisterSet, has_register, memory_words, register_count }
import ./liveness { are_saved, only_live_registers_matter, saves_enough }
import ./origin { only_adds_saves, own_steps, runs_match }
import ./plain { Core, after, agree_on, boot, cycles_for, fetch, loads, next_timer, saved_by, step }
import ./plain { stores, timer_after }
import ./program { is_valid }
import ./storage { Registers }

// A save that's torn leaves storage as it was, so it's just an outage before that instruction.
pub type Event = instruction | outage

// `steps` counts the instructions run, apart from those that an outage has made it go back over.
pub spec data Checkpoint { at: Int, registers: Registers, timer: Int, steps: Int }
pub spec data Device { core: Core, timer: Int, steps: Int, checkpoint: Checkpoint }

pub spec fn keeping_only(saved: RegisterSet, registers: Registers) -> Registers {
  claim every r in 0..register_count {
    result[r] == if has_register(saved, u8(r)) { registers[r] } else { 0 }
  }

  var kept = registers
  for r in 0..register_count {
    if not has_register(saved, u8(r)) { kept[r] = 0 }
  }

  kept
}

pub spec fn Device.restored(self) -> Device {
  Checkpoint { at, registers, timer, steps } = @checkpoint
  Device { ..self, core: Core { at, registers, memory: @core.memory }, timer, steps }
}

pub spec fn Device.stepped(self, code: [Instruction], seed: u64) -> Device {
  instruction = fetch(code, @core.at)
  (core, timer, steps) = (step(code, seed, @core), next_timer(instruction, @timer), @steps + 1)
  checkpoint = if saved_by(instruction, @timer) is some(saved) {
    Checkpoint { at: core.at, registers: keeping_only(saved, core.registers), timer, steps }
  } else {
    @checkpoint
  }

  Device { core, timer, steps, checkpoint }
}

pub spec fn device_after(code: [Instruction], seed: u64, events: [Event]) -> Device {
  last = events.last() else {
    checkpoint = Checkpoint { at: 0, registers: boot().registers, timer: 2, steps: 0 }
    return Device { core: boot(), timer: 2, steps: 0, checkpoint }
  }

  before = device_after(code, seed, events[..events.size - 1])
  if last is :outage { before.restored() } else { before.stepped(code, seed) }
}

// Whether, on any readings and wherever the power fails, `code` only halts with the memory that
// `original` halts with on steady power.
pub spec fn ends_like(original: [Instruction], code: [Instruction]) -> Bool {
  every seed: u64 {
    every events: List<Event> {
      every steps: Size {
        device = device_after(code, seed, events)
        steady = after(original, seed, boot(), steps)
        if fetch(code, device.core.at) is :halt and fetch(original, steady.at) is :halt {
          device.core.memory == steady.memory
        }
      }
    }
  }
}

// Whether, wherever the power fails, a charge of this many cycles gets from a restore to the end of
// the next save, or to a halt.
pub spec fn always_fits(code: [Instruction], budget: Int) -> Bool {
  every seed: u64 {
    every events: List<Event> {
      device = device_after(code, seed, events)
      device.timer + cycles_for(fetch(code, device.core.at), device.timer) <= budget
    }
  }
}

pub proof fn safe_code_survives(
  original: [Instruction],
  bare: [Instruction],
  code: [Instruction],
  budget: Int,
) {
  require is_valid(code), only_adds_saves(original, bare), only_adds_saves(code, bare)
  require has_no_hazards(code), saves_enough(code), regions_fit(code, budget)
  claim ends_like(original, code) and always_fits(code, budget)

  prove every live: List<RegisterSet> {
    if are_saved(live, code) { ends_like(original, code) and always_fits(code, budget) }
  } by {
    survives_with(original, bare, code, live, budget)
  }
}

proof fn survives_with(
  original: [Instruction],
  bare: [Instruction],
  code: [Instruction],
  live: [RegisterSet],
  budget: Int,
) {
  require is_valid(code), only_adds_saves(original, bare), only_adds_saves(code, bare)
  require has_no_hazards(code), are_saved(live, code), regions_fit(code, budget)
  claim ends_like(original, code) and always_fits(code, budget)

  prove every seed: u64 {
    every events: List<Event> {
      device = device_after(code, seed, events)
      device.timer + cycles_for(fetch(code, device.core.at), device.timer) <= budget
    }
  } by {
    stays_on_track(code, live, seed, events)
  }

  prove every seed: u64 {
    every events: List<Event> {
      every steps: Size {
        device = device_after(code, seed, events)
        steady = after(original, seed, boot(), steps)
        if fetch(code, device.core.at) is :halt and fetch(original, steady.at) is :halt {
          device.core.memory == steady.memory
        }
      }
    }
  } by {
    halts_as_if_steady(code, live, seed, events)
    halts_match(original, bare, code, seed, steps, device_after(code, seed, events).steps)
  }
}

proof fn halts_match(
  original: [Instruction],
  bare: [Instruction],
  code: [Instruction],
  seed: u64,
  m: Int,
  n: Int,
) {
  spec a = after(original, seed, boot(), m)
  spec b = after(code, seed, boot(), n)

  require only_adds_saves(original, bare), only_adds_saves(code, bare)

  claim if fetch(original, a.at) is :halt and fetch(code, b.at) is :halt { a.memory == b.memory }

  runs_match(original, bare, seed, m)
  runs_match(code, bare, seed, n)
  halt_stays(bare, seed, own_steps(original, seed, m), own_steps(code, seed, n))
  halt_stays(bare, seed, own_steps(code, seed, n), own_steps(original, seed, m))
}

proof fn halt_stays(code: [Instruction], seed: u64, steps: Int, later: Int) {
  spec core = after(code, seed, boot(), steps)

  decreases max(later - steps, 0)

  claim if fetch(code, core.at) is :halt and later >= steps {
    after(code, seed, boot(), later) == core
  }

  if later > steps { halt_stays(code, seed, steps, later - 1) }
}

proof fn halts_as_if_steady(code: [Instruction], live: [RegisterSet], seed: u64, events: [Event]) {
  spec device = device_after(code, seed, events)
  spec steady = after(code, seed, boot(), device.steps)

  require is_valid(code), has_no_hazards(code), are_saved(live, code), events.size <= 1 << 56

  claim device.core.at == steady.at
  claim if fetch(code, device.core.at) is :halt { device.core.memory == steady.memory }

  stays_on_track(code, live, seed, events)
  if fetch(code, device.core.at) is :halt {
    prove every n in device.steps..furthest(code, seed, events) {
      after(code, seed, boot(), n) == steady
    } by {
      halt_stays(code, seed, device.steps, n)
    }

    prove every address in 0..memory_words { device.core.memory[address] == steady.memory[address] }
  }
}

// The most steps that any attempt has got to.
spec fn furthest(code: [Instruction], seed: u64, events: [Event]) -> Int {
  if events.size == 0 { return 0 }
  max(furthest(code, seed, events[..events.size - 1]), device_after(code, seed, events).steps)
}

spec fn is_stored_during(code: [Instruction], seed: u64, from: Int, to: Int, address: Int) -> Bool {
  any n in from..to { stores(code, after(code, seed, boot(), n), address) }
}

// The heart of the proof. A device is where the steady run is after as many steps, except in words
// that an earlier attempt stored. This attempt will store those again before its next checkpoint,
// so it can't read them first.
spec fn follows(
  code: [Instruction],
  live: [RegisterSet],
  seed: u64,
  device: Device,
  reach: Int,
) -> Bool {
  steady = after(code, seed, boot(), device.steps)
  0 <= steady.at < live.size
    and agree_on(live[steady.at], steady, device.core)
    and device.core.registers[0] == 0
    and device.timer == timer_after(code, seed, device.steps)
    and every address in 0..memory_words {
      device.core.memory[address] == steady.memory[address]
        or is_stored_during(code, seed, device.steps, reach, address)
    }
}

spec fn is_on_track(
  code: [Instruction],
  live: [RegisterSet],
  seed: u64,
  device: Device,
  reach: Int,
) -> Bool {
  0 <= device.checkpoint.steps <= device.steps <= reach
    and follows(code, live, seed, device, reach)
    and follows(code, live, seed, device.restored(), reach)
    and has_no_checkpoint(code, seed, device.checkpoint.steps, reach)
}

spec fn has_no_checkpoint(code: [Instruction], seed: u64, from: Int, to: Int) -> Bool {
  every n in from..to {
    fetch(code, after(code, seed, boot(), n).at) is not :checkpoint(_)
  }
}

proof fn stays_on_track(code: [Instruction], live: [RegisterSet], seed: u64, events: [Event]) {
  require is_valid(code), has_no_hazards(code), are_saved(live, code), events.size <= 1 << 56
  claim furthest(code, seed, events) <= events.size
  claim is_on_track(
    code,
    live,
    seed,
    device_after(code, seed, events),
    furthest(code, seed, events),
  )

  if events.size > 0 {
    earlier = events[..events.size - 1]
    stays_on_track(code, live, seed, earlier)
    step_stays_on_track(
      code,
      live,
      seed,
      device_after(code, seed, earlier),
      furthest(code, seed, earlier),
    )
  }
}

proof fn step_stays_on_track(
  code: [Instruction],
  live: [RegisterSet],
  seed: u64,
  device: Device,
  reach: Size,
) {
  spec next = device.stepped(code, seed)
  spec next_reach = max(reach, next.steps)

  require is_valid(code), has_no_hazards(code), are_saved(live, code)
  require is_on_track(code, live, seed, device, reach)

  claim is_on_track(code, live, seed, next, next_reach)

  steady = after(code, seed, boot(), device.steps)
  prove every address in 0..memory_words {
    if loads(code, steady, address) {
      not is_stored_during(code, seed, device.steps, reach, address)
    }
  } by {
    read_word_is_not_stored(code, seed, device.steps, reach, address)
  }

  only_live_registers_matter(code, live, seed, steady, device.core)
  prove follows(code, live, seed, next, next_reach)
  prove follows(code, live, seed, next.restored(), next_reach)
}

proof fn read_word_is_not_stored(
  code: [Instruction],
  seed: u64,
  from: Size,
  to: Size,
  address: Int,
) {
  require is_safe(code, address), has_no_checkpoint(code, seed, from, to), from <= to
  claim if loads(code, after(code, seed, boot(), from), address) {
    not is_stored_during(code, seed, from, to, address)
      and (to == from or was_read(code, seed, to, address))
  }

  if to > from { read_word_is_not_stored(code, seed, from, to - 1, address) }
}
