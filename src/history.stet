// Ties the end of a charge to a whole run of the machine with no short cuts. Nothing here is
// compiled.
import ./charge { Fate, Firmware, dead_registers_are_unseen, finish }
import ./device { Device, Event, History, device_after, first_boot, max_run_cycles }
import ./isa { Instruction, Memory }
import ./origin { own_steps }
import ./outages { always_fits, ends_like }
import ./plain { after, boot, cycles_for, fetch, saved_by }
import ./program { is_valid }

// Whether the code halts on steady power, with this memory, after this many of its own
// instructions.
pub spec fn halts_with(code: [Instruction], seed: u64, memory: Memory, useful: Int) -> Bool {
  any steps: Size {
    core = after(code, seed, boot(), steps)
    fetch(code, core.at) is :halt
      and core.memory == memory
      and own_steps(code, seed, steps) == useful
  }
}

pub proof fn one_charge_is_steady(
  code: [Instruction],
  seed: u64,
  device: Device,
  steps: Size,
  left: Int,
) {
  require device.core == after(code, seed, boot(), steps), steps + left <= max_run_cycles
  require device.counts.useful == own_steps(code, seed, steps)
  decreases max(left, 0)
  claim if finish(code, seed, device, left) is :halted(memory, counts) {
    halts_with(code, seed, memory, counts.useful)
  }

  instruction = fetch(code, device.core.at)
  cycles = cycles_for(instruction, device.timer)
  if left >= cycles and instruction is not :halt {
    one_charge_is_steady(code, seed, device.stepped(code, seed), steps + 1, left - cycles)
  }
}

// Whether at most this many instructions and outages, from the first boot, can lead to the fate.
pub spec fn can_meet(firmware: Firmware, seed: u64, fate: Fate, max_events: Int) -> Bool {
  opaque

  any history: History {
    history.events.size <= max_events
      and has_met(firmware, device_after(firmware.code, seed, history.events), fate)
  }
}

spec fn has_met(firmware: Firmware, device: Device, fate: Fate) -> Bool {
  match fate {
    :halted(memory, counts) => fetch(firmware.code, device.core.at) is :halt
      and device.core.memory == memory
      and device.counts == counts
    :outage(memory, checkpoint, _) => device.core.memory == memory
      and firmware.live_part(device.checkpoint) == firmware.live_part(checkpoint)
  }
}

pub proof fn fates_agree(
  original: [Instruction],
  firmware: Firmware,
  seed: u64,
  fate: Fate,
  steady: Fate,
) {
  require ends_like(original, firmware.code), can_meet(firmware, seed, fate, max_run_cycles)

  claim if (fate, steady) is (:halted(memory, counts), :halted(steady_memory, steady_counts)) {
    if halts_with(original, seed, steady_memory, steady_counts.useful) {
      memory == steady_memory and counts.useful == steady_counts.useful
    }
  }
}

pub proof fn history_begins(firmware: Firmware, seed: u64) {
  claim can_meet(firmware, seed, :outage(boot().memory, first_boot().checkpoint, false), 0)

  prove device_after(firmware.code, seed, History { events: [] }.events) == first_boot()
}

pub spec fn is_progress(fate: Fate, start: Device) -> Bool {
  :outage(_, checkpoint, _) = fate else return true
  checkpoint.counts.checkpoints > start.counts.checkpoints
}

// A charge that starts where some run left off ends where a longer one does. If every region fits
// the charge, it gets past a checkpoint or halts.
pub proof fn history_goes_on(
  firmware: Firmware,
  seed: u64,
  device: Device,
  supplied: Size,
  charge: Size,
) {
  spec fate = finish(firmware.code, seed, device, charge - device.timer)
  spec last = Fate.outage(device.core.memory, device.checkpoint, false)

  require firmware.is_valid(), device == device.restored(), device.core.registers[0] == 0
  require can_meet(firmware, seed, last, supplied), supplied + charge <= max_run_cycles

  claim can_meet(firmware, seed, fate, supplied + charge)
  claim if charge > 0 and always_fits(firmware.code, charge) { is_progress(fate, device) }

  prove every history: History {
    if history.events.size <= supplied
        and has_met(firmware, device_after(firmware.code, seed, history.events), last) {
      can_meet(firmware, seed, fate, supplied + charge)
        and if charge > 0 and always_fits(firmware.code, charge) { is_progress(fate, device) }
    }
  } by {
    events_go_on(firmware, seed, history.events, device, supplied, charge)
  }
}

proof fn events_go_on(
  firmware: Firmware,
  seed: u64,
  events: [Event],
  device: Device,
  supplied: Size,
  charge: Size,
) {
  spec code = firmware.code
  spec left = charge - device.timer
  spec fate = finish(code, seed, device, left)
  spec plain = device_after(code, seed, events)

  require firmware.is_valid(), device == device.restored(), device.core.registers[0] == 0
  require has_met(firmware, plain, :outage(device.core.memory, device.checkpoint, false))
  require events.size <= supplied, supplied + charge <= max_run_cycles

  claim can_meet(firmware, seed, fate, supplied + charge)
  claim if charge > 0 and always_fits(firmware.code, charge) { is_progress(fate, device) }

  device_is_sound(code, seed, events)
  dead_registers_are_unseen(firmware, seed, plain.restored(), device, left)
  if charge > 0 and always_fits(code, charge) {
    region_is_completed(code, seed, events + [:outage], charge, left)
  }

  if left > 0 {
    fate_is_met(firmware, seed, events + [:outage], left, fate, supplied + charge)
  }
}

proof fn device_is_sound(code: [Instruction], seed: u64, events: [Event]) {
  spec device = device_after(code, seed, events)

  require is_valid(code)

  claim 0 <= device.core.at < code.size and device.core.registers[0] == 0
  claim 0 <= device.checkpoint.at < code.size and device.checkpoint.registers[0] == 0
  claim device.checkpoint.timer >= 2

  if events.size > 0 { device_is_sound(code, seed, events[..events.size - 1]) }
}

proof fn fate_is_met(
  firmware: Firmware,
  seed: u64,
  events: [Event],
  left: Int,
  fate: Fate,
  max_events: Int,
) {
  spec code = firmware.code
  spec device = device_after(code, seed, events)

  require firmware.visible(fate) == firmware.visible(finish(code, seed, device, left))
  require left >= 0, events.size + left <= max_events <= max_run_cycles
  decreases left

  claim can_meet(firmware, seed, fate, max_events)

  instruction = fetch(code, device.core.at)
  cycles = cycles_for(instruction, device.timer)
  if left >= cycles and instruction is not :halt {
    fate_is_met(firmware, seed, events + [:instruction], left - cycles, fate, max_events)
  }
}

proof fn region_is_completed(
  code: [Instruction],
  seed: u64,
  events: [Event],
  charge: Int,
  left: Int,
) {
  spec device = device_after(code, seed, events)

  require always_fits(code, charge), device.timer + left == charge
  require events.size + max(left, 0) <= max_run_cycles
  decreases max(left, 0)

  claim is_progress(finish(code, seed, device, left), device)

  instruction = fetch(code, device.core.at)
  cycles = cycles_for(instruction, device.timer)
  if saved_by(instruction, device.timer) is not none {
    progress_is_kept(code, seed, device, device.stepped(code, seed), left - cycles)
  } else if instruction is not :halt {
    region_is_completed(code, seed, events + [:instruction], charge, left - cycles)
  }
}

proof fn progress_is_kept(
  code: [Instruction],
  seed: u64,
  start: Device,
  device: Device,
  left: Int,
) {
  require device.counts.checkpoints > start.counts.checkpoints
  require device.checkpoint.counts.checkpoints > start.counts.checkpoints
  decreases max(left, 0)

  claim is_progress(finish(code, seed, device, left), start)

  cycles = cycles_for(fetch(code, device.core.at), device.timer)
  if left >= cycles {
    progress_is_kept(code, seed, start, device.stepped(code, seed), left - cycles)
  }
}
