// What a program means when the power can fail. Nothing here is compiled.
import ./isa { Instruction, RegisterSet, has_register, register_count }
import ./plain { Core, boot, cycles_for, fetch, next_timer, saved_by, step }
import ./storage { Registers }

// What a run has done, leaving out whatever an outage has made it go back over.
pub spec data Counts { useful: Int = 0, overhead: Int = 0, checkpoints: Int = 0 }

pub spec fn Counts.plus(self, other: Counts) -> Counts {
  Counts {
    useful: @useful + other.useful,
    overhead: @overhead + other.overhead,
    checkpoints: @checkpoints + other.checkpoints,
  }
}

// A restore takes as long as the save did, so it brings back the timer too.
pub spec data Checkpoint { at: Int, registers: Registers, timer: Int, counts: Counts }

pub spec data Device { core: Core, timer: Int, counts: Counts, checkpoint: Checkpoint }

pub spec fn Checkpoint.plus(self, earlier: Counts) -> Checkpoint {
  Checkpoint { ..self, counts: @counts.plus(earlier) }
}

pub spec fn Device.plus(self, earlier: Counts) -> Device {
  Device { ..self, counts: @counts.plus(earlier), checkpoint: @checkpoint.plus(earlier) }
}

pub spec fn keeping_only(saved: RegisterSet, registers: Registers) -> Registers {
  claim every r in 0..register_count {
    result[r] == if has_register(saved, u8(r)) { registers[r] } else { 0 }
  }

  var kept = registers
  for r in 0..register_count {
    if not has_register(saved, u8(r)) { kept[r] = 0 }
  }

  kept
}

pub spec fn Device.restored(self) -> Device {
  Checkpoint { at, registers, timer, counts } = @checkpoint
  Device { ..self, core: Core { at, registers, memory: @core.memory }, timer, counts }
}

// Runs one whole instruction. A halt changes nothing.
pub spec fn Device.stepped(self, code: [Instruction], seed: u64) -> Device {
  instruction = fetch(code, @core.at)
  (core, timer) = (step(code, seed, @core), next_timer(instruction, @timer))
  counts = Counts {
    useful: @counts.useful + Int(instruction.is_work()),
    overhead: @counts.overhead
      + if instruction.can_save() { cycles_for(instruction, @timer) } else { 0 },
    checkpoints: @counts.checkpoints + Int(saved_by(instruction, @timer) is not none),
  }

  checkpoint = if saved_by(instruction, @timer) is some(saved) {
    Checkpoint { at: core.at, registers: keeping_only(saved, core.registers), timer, counts }
  } else {
    @checkpoint
  }

  Device { core, timer, counts, checkpoint }
}

// A save that's torn leaves storage as it was, so it's just an outage before that instruction.
pub type Event = instruction | outage

// A claim about every List only covers 2^48 items, and a run may be longer.
pub spec data History { events: List<Event> } where events.size <= max_run_cycles

// This would take years.
pub const max_run_cycles: Size = 1 << 56

pub spec fn first_boot() -> Device {
  checkpoint = Checkpoint { at: 0, registers: boot().registers, timer: 2, counts: Counts {} }
  Device { core: boot(), timer: 2, counts: Counts {}, checkpoint }
}

pub spec fn device_after(code: [Instruction], seed: u64, events: [Event]) -> Device {
  last = events.last() else return first_boot()
  before = device_after(code, seed, events[..events.size - 1])
  if last is :outage { before.restored() } else { before.stepped(code, seed) }
}
