// How one charge ends on a machine with no short cuts, and which moves can't change that. The
// emulator is proved to make only such moves. Nothing here is compiled.
import ./device { Checkpoint, Counts, Device, keeping_only }
import ./isa { Instruction, Memory, RegisterSet }
import ./liveness { are_enough, only_live_registers_matter }
import ./plain { Core, agree_on, cycles_for, execute, fetch, leads_to }
import ./program { is_valid }

// The counts leave out the halt itself.
pub spec type Fate = halted(Memory, Counts) | outage(Memory, Checkpoint, is_torn: Bool)

// Runs instructions one at a time, for as long as there's power for the whole of the next.
pub spec fn finish(code: [Instruction], seed: u64, device: Device, left: Int) -> Fate {
  decreases max(left, 0)

  instruction = fetch(code, device.core.at)
  cycles = cycles_for(instruction, device.timer)
  if left < cycles {
    return :outage(device.core.memory, device.checkpoint, left > 0)
  }

  if instruction is :halt { return :halted(device.core.memory, device.counts) }
  finish(code, seed, device.stepped(code, seed), left - cycles)
}

pub spec fn Fate.plus(self, earlier: Counts) -> Fate {
  match self {
    :halted(memory, counts) => :halted(memory, counts.plus(earlier))
    :outage(memory, checkpoint, is_torn) => :outage(memory, checkpoint.plus(earlier), is_torn)
  }
}

// This lets part of a run be counted from zero.
pub proof fn counts_can_be_added_later(
  code: [Instruction],
  seed: u64,
  device: Device,
  earlier: Counts,
  left: Int,
) {
  decreases max(left, 0)
  claim finish(code, seed, device.plus(earlier), left)
    == finish(code, seed, device, left).plus(earlier)

  cycles = cycles_for(fetch(code, device.core.at), device.timer)
  if left >= cycles {
    counts_can_be_added_later(code, seed, device.stepped(code, seed), earlier, left - cycles)
  }
}

pub spec data Firmware { code: List<Instruction>, live: List<RegisterSet> }

pub spec fn Firmware.is_valid(self) -> Bool { is_valid(@code) and are_enough(@live, @code) }

// A sweep doesn't keep up the registers that will never be read, so fates are compared without
// them.
pub spec fn Firmware.visible(self, fate: Fate) -> Fate {
  :outage(memory, checkpoint, is_torn) = fate else return fate
  :outage(memory, @live_part(checkpoint), is_torn)
}

pub spec fn Firmware.live_part(self, checkpoint: Checkpoint) -> Checkpoint {
  live = @live.get(checkpoint.at) else 0
  Checkpoint { ..checkpoint, registers: keeping_only(live, checkpoint.registers) }
}

// The emulator partway through a charge. The last three count from its last real save or restore.
pub spec data Point {
  core: Core,
  seed: u64,
  left: Int,
  timer: Int,
  overhead: Int,
  checkpoints: Int,
}

pub spec fn Point.device(self, last: Checkpoint) -> Device {
  counts = Counts {
    useful: last.counts.useful + @timer - last.timer - @overhead,
    overhead: last.counts.overhead + @overhead,
    checkpoints: last.counts.checkpoints + @checkpoints,
  }

  Device { core: @core, timer: @timer, counts, checkpoint: last }
}

// The fate from this point, if that's the last checkpoint and the charge is topped up by `extra`.
pub spec fn Firmware.fate(self, point: Point, last: Checkpoint, extra: Int) -> Fate {
  @visible(finish(@code, point.seed, point.device(last), point.left + extra))
}

// Whether going from one point to the other changes nothing about how the charge will end.
pub spec fn Firmware.allows(self, from: Point, to: Point) -> Bool {
  opaque

  every last: Checkpoint {
    every extra: Size { @fate(to, last, extra) == @fate(from, last, extra) }
  }
}

pub proof fn moves_join(firmware: Firmware, a: Point, b: Point, c: Point) {
  require firmware.allows(a, b), firmware.allows(b, c)
  claim firmware.allows(a, c)
}

pub spec fn Point.moved(self, core: Core, cycles: Int, overhead: Int) -> Point {
  Point {
    ..self,
    core,
    left: @left - cycles,
    timer: @timer + cycles,
    overhead: @overhead + overhead,
  }
}

// Goes past an instruction without saving anything, even if it's a checkpoint.
pub spec fn Point.past(self, instruction: Instruction) -> Point {
  core = execute(instruction, @seed, @core)
  if instruction is not :checkpoint(_) { return @moved(core, 1, Int(instruction is :poll(_, _))) }
  cycles = cycles_for(instruction, @timer)
  Point { ..@moved(core, cycles, cycles), checkpoints: @checkpoints + 1 }
}

// Only a store needs power, since an outage loses whatever the others do.
pub spec fn Point.can_pass(self, instruction: Instruction) -> Bool {
  match instruction {
    :store(_, _) => @left > 0
    :poll(_, limit) => @timer <= limit
    :halt | :checkpoint(_) => false
    else => true
  }
}

pub proof fn passing_is_allowed(firmware: Firmware, point: Point) {
  spec instruction = fetch(firmware.code, point.core.at)
  spec next = point.past(instruction)

  require point.can_pass(instruction)

  claim firmware.allows(point, next)
}

// Whether each wait is enough to get from its instruction to the end of a checkpoint or a halt.
pub spec fn are_long_enough(waits: [i32?], code: [Instruction]) -> Bool {
  waits.size == code.size and every at in 0..code.size {
    if waits[at] is some(wait) { is_long_enough(wait, code[at], at, waits) }
  }
}

pub spec fn is_long_enough(wait: Int, instruction: Instruction, at: Int, waits: [i32?]) -> Bool {
  if instruction is :checkpoint(_) | :halt { return wait >= cycles_for(instruction, 0) }
  instruction is not :poll(_, _) and wait >= 1 and every next in 0..waits.size {
    if leads_to(instruction, at, next) { waits[next] is some(later) and later < wait }
  }
}

// A checkpoint that the same charge is sure to replace can never be the one that's restored.
pub proof fn skipping_a_copy_is_allowed(firmware: Firmware, waits: [i32?], point: Point) {
  spec code = firmware.code
  spec instruction = fetch(code, point.core.at)
  spec next = point.past(instruction)

  require firmware.is_valid(), are_long_enough(waits, code), instruction is :checkpoint(_)
  require waits.get(next.core.at) is some(some(wait)) and next.left >= wait

  claim firmware.allows(point, next)

  prove every last: Checkpoint {
    every extra: Size {
      firmware.fate(next, last, extra) == firmware.fate(point, last, extra)
    }
  } by {
    saved = point.device(last).stepped(code, point.seed)
    checkpoint_is_replaced(code, waits, point.seed, saved, next.device(last), next.left + extra)
  }
}

proof fn checkpoint_is_replaced(
  code: [Instruction],
  waits: [i32?],
  seed: u64,
  a: Device,
  b: Device,
  left: Int,
) {
  require is_valid(code), are_long_enough(waits, code), a.core == b.core, a.counts == b.counts
  require waits.get(a.core.at) is some(some(wait)) and left >= wait
  decreases max(left, 0)
  claim finish(code, seed, a, left) == finish(code, seed, b, left)

  if code[a.core.at] is not :checkpoint(_) | :halt {
    checkpoint_is_replaced(
      code,
      waits,
      seed,
      a.stepped(code, seed),
      b.stepped(code, seed),
      left - 1,
    )
  }
}

pub proof fn changing_dead_registers_is_allowed(firmware: Firmware, point: Point, core: Core) {
  spec next = Point { ..point, core }

  require firmware.is_valid(), 0 <= core.at < firmware.code.size
  require agree_on(firmware.live[core.at], point.core, core), core.memory == point.core.memory

  claim firmware.allows(point, next)

  prove every last: Checkpoint {
    every extra: Size {
      firmware.fate(next, last, extra) == firmware.fate(point, last, extra)
    }
  } by {
    dead_registers_are_unseen(
      firmware,
      point.seed,
      point.device(last),
      next.device(last),
      point.left + extra,
    )
  }
}

pub proof fn dead_registers_are_unseen(
  firmware: Firmware,
  seed: u64,
  a: Device,
  b: Device,
  left: Int,
) {
  spec code = firmware.code

  require firmware.is_valid(), 0 <= a.core.at < code.size
  require agree_on(firmware.live[a.core.at], a.core, b.core), a.core.memory == b.core.memory
  require a.timer == b.timer, a.counts == b.counts
  require firmware.live_part(a.checkpoint) == firmware.live_part(b.checkpoint)
  decreases max(left, 0)

  claim firmware.visible(finish(code, seed, a, left))
    == firmware.visible(finish(code, seed, b, left))

  cycles = cycles_for(code[a.core.at], a.timer)
  if left >= cycles and code[a.core.at] is not :halt {
    only_live_registers_matter(code, firmware.live, seed, a.core, b.core)
    dead_registers_are_unseen(
      firmware,
      seed,
      a.stepped(code, seed),
      b.stepped(code, seed),
      left - cycles,
    )
  }
}
