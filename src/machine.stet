// The emulator, which runs a program for one charge at a time. Each instruction takes one cycle,
// apart from a checkpoint. Nothing but memory and checkpoint storage lasts from charge to charge.
import ./gauge
import ./isa { Operand, address_of, memory_words }
import ./program { Program }
import ./storage { Processor, Registers, Storage, transfer_cycles }

pub type Memory = [i32; memory_words]

pub data Tally {
  // Each cycle goes into one of these four.
  useful: Int = 0,         // The program's own instructions, in regions that were completed.
  checkpointing: Int = 0,  // The polls in those regions, and the checkpoints that ended them.
  restoring: Int = 0,
  repeated: Int = 0,  // All that an outage cut off before its checkpoint was complete.

  checkpoints: Int = 0,
  torn_checkpoints: Int = 0,
  outages: Int = 0,
}

pub fn Tally.cycles(self) -> Int { @useful + @checkpointing + @restoring + @repeated }

pub type Machine {
  pub readonly memory: Box<Memory>,
  pub readonly tally: Tally,
  storage: Storage,
  gauge_seed: u64,
}

pub fn Machine.new(gauge_seed: u64) -> Machine {
  Machine {
    memory: Box.of([i32(0); memory_words]),
    tally: Tally {},
    storage: Storage(),
    gauge_seed,
  }
}

// The instruction that the next charge will start from.
pub fn Machine.resume_position(self) -> u16 { @storage.restore().position }

// The lowest address at which two machines' memories differ.
pub fn Machine.first_difference(self, other: Machine) -> Int? {
  claim (result is none)
    == every address in 0..memory_words { @memory[address] == other.memory[address] }

  for address in 0..memory_words {
    if @memory[address] != other.memory[address] { return address }
  }

  none
}

pub type Ending = halted | outage

// Resumes from the last checkpoint, and runs until the program halts or the charge is spent.
pub fn Machine.run_charge(edit self, program: Program, charge: Size) -> Ending {
  var restore_cycles = @storage.restore_cycles()
  @tally.restoring += min(restore_cycles, charge)
  if charge < restore_cycles { return @lose_power(0) }

  resumed = @storage.restore()
  var registers = resumed.registers, position = Int(resumed.position)
  var left = charge - restore_cycles, left_at_boundary = left, skipped_polls = 0
  code = program.code[..]
  while left > 0 {
    instruction = code[position]
    position += 1
    match instruction {
      :compute(operation, to, source, operand) =>
        registers[to] = operation.apply(registers[source], value_of(operand, registers))
      :load(to, operand) => registers[to] = @memory[address_of(value_of(operand, registers))]
      :store(source, operand) =>
        @memory[address_of(value_of(operand, registers))] = registers[source]
      :sense(to, operand) =>
        registers[to] = gauge.reading(@gauge_seed, u32.wrap(value_of(operand, registers)))
      :jump(target) => position = target
      :branch(condition, source, operand, target) => if condition.holds(
        registers[source],
        value_of(operand, registers),
      ) {
        position = target
      }

      // The timer counts a restore whether or not there was one, so a region that's run again
      // ends at the same poll.
      :poll(_, limit) if restore_cycles + left_at_boundary - left <= limit => skipped_polls += 1
      :poll(saved, _) | :checkpoint(saved) => {
        if not @storage.save(Processor { position: u16(position), registers }, saved, left) {
          @tally.torn_checkpoints += 1
          break
        }

        @count_region(left_at_boundary - left, skipped_polls)
        @tally.checkpoints += 1
        @tally.checkpointing += transfer_cycles(saved)
        left -= transfer_cycles(saved)
        (restore_cycles, left_at_boundary, skipped_polls) = (transfer_cycles(saved), left, 0)
        continue
      }
      :halt => {
        @count_region(left_at_boundary - left + 1, skipped_polls)
        return :halted
      }
    }

    left -= 1
  }

  @lose_power(left_at_boundary)
}

inline fn value_of(operand: Operand, registers: Registers) -> i32 {
  registers[operand.register] +% operand.constant
}

fn Machine.count_region(edit self, cycles: Int, skipped_polls: Int) {
  @tally.useful += cycles - skipped_polls
  @tally.checkpointing += skipped_polls
}

fn Machine.lose_power(edit self, lost_cycles: Int) -> Ending {
  @tally.repeated += lost_cycles
  @tally.outages += 1
  :outage
}
