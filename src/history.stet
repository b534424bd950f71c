// Ties the end of a charge to a whole run of the machine with no short cuts. Nothing here is
// compiled.
import ./charge { finish }
import ./device { Device }
import ./isa { Instruction, Memory }
import ./plain { after, boot, cycles_for, fetch }

// Whether the code halts on steady power, and leaves this memory.
pub spec fn halts_with(code: [Instruction], seed: u64, memory: Memory) -> Bool {
  any steps: Size {
    core = after(code, seed, boot(), steps)
    fetch(code, core.at) is :halt and core.memory == memory
  }
}

pub proof fn one_charge_is_steady(
  code: [Instruction],
  seed: u64,
  device: Device,
  steps: Size,
  left: Int,
) {
  require device.core == after(code, seed, boot(), steps), steps + left <= 1 << 56
  decreases max(left, 0)
  claim if finish(code, seed, device, left) is :halted(memory, _) { halts_with(code, seed, memory) }

  instruction = fetch(code, device.core.at)
  cycles = cycles_for(instruction, device.timer)
  if left >= cycles and instruction is not :halt {
    one_charge_is_steady(code, seed, device.stepped(code, seed), steps + 1, left - cycles)
  }
}
