// Checkpoint storage: two slots, and a word that says which is current. It outlasts an outage, and
// programs can't address it. It's written one word per cycle, and the power can fail between any
// two.
import ./isa { Register, RegisterSet, has_register, register_count }

pub type Registers = [i32; register_count]

// All that the processor forgets in an outage.
pub data Processor { position: u16 = 0, registers: Registers = [0; register_count] }

// This fills one word.
data Header { position: u16 = 0, saved: RegisterSet = 0 }

data Slot { header: Header = Header {}, values: Registers = [0; register_count] }
type SlotNumber = Int where 0 <= it <= 1

// Blank storage reads as a checkpoint at the first instruction, so the first boot is a restore too.
pub type Storage { slots: [Slot; 2], current: SlotNumber }

pub fn Storage.new() -> Storage { Storage { slots: [Slot {}; 2], current: 0 } }

// The cycles that a save or a restore takes: one for each register, the header and the slot's
// number.
pub fn transfer_cycles(saved: RegisterSet) -> Int { saved.count_ones() + 2 }

// Writes as much of a checkpoint as there's power for, and returns whether that was all of it.
pub fn Storage.save(
  edit self,
  position: u16,
  registers: Registers,
  saved: RegisterSet,
  cycles: Size,
) -> Bool {
  claim result == (cycles >= transfer_cycles(saved))

  // Power lost midway leaves the previous checkpoint exactly as it was.
  claim if not result {
    @restore() == (old self).restore() and @restore_cycles() == (old self).restore_cycles()
  }

  // A whole checkpoint brings back the position and each register that it names, and no others.
  claim if result {
    @restore().position == position and @restore_cycles() == transfer_cycles(saved)
  }

  claim if result {
    every r: Register {
      @restore().registers[r] == if has_register(saved, r) { registers[r] } else { 0 }
    }
  }

  spare = 1 - @current
  var unsaved = saved, left = cycles
  while unsaved != 0 {
    invariant @slots[@current] == (old self).slots[@current]
    invariant left >= 0 and left - unsaved.count_ones() == cycles - saved.count_ones()
    invariant every r: Register {
      if has_register(saved, r) and not has_register(unsaved, r) {
        @slots[spare].values[r] == registers[r]
      }
    }

    if left == 0 { return false }
    register = take_lowest(edit unsaved)
    @slots[spare].values[register] = registers[register]
    left -= 1
  }

  if left == 0 { return false }
  @slots[spare].header = Header { position, saved }

  // This one write commits the checkpoint, so it has to come last.
  if left == 1 { return false }
  @current = spare
  true
}

// Registers that the checkpoint didn't save come back as zero.
pub fn Storage.restore(self) -> Processor {
  slot = @slots[@current]
  var registers: Registers = [0; register_count]
  for r in 0..register_count {
    if has_register(slot.header.saved, Register(r)) { registers[r] = slot.values[r] }
  }

  Processor { position: slot.header.position, registers }
}

pub fn Storage.restore_cycles(self) -> Int { transfer_cycles(@slots[@current].header.saved) }

inline fn take_lowest(edit set: RegisterSet) -> Register {
  require set != 0
  claim set.count_ones() == (old set).count_ones() - 1 by bits
  claim every r in 0..16 {
    has_register(set, u8(r)) == (has_register(old set, u8(r)) and r != result)
  } by bits

  lowest = Register(set.trailing_zeros())
  set &= set - 1
  lowest
}
