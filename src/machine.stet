// The emulator, which runs a program for one charge at a time. Each instruction takes one cycle,
// apart from a checkpoint. Nothing but memory and checkpoint storage lasts from charge to charge.
import ./engine { Cursor }
import ./isa { Memory, memory_words }
import ./ops { Code }
import ./storage { Processor, Storage }

pub data Tally {
  // Each cycle goes into one of these four.
  useful: Int = 0,         // The program's own instructions, in regions that were completed.
  checkpointing: Int = 0,  // The polls in those regions, and the checkpoints that ended them.
  restoring: Int = 0,
  repeated: Int = 0,  // All that an outage cut off before its checkpoint was complete.

  checkpoints: Int = 0,
  torn_checkpoints: Int = 0,
  outages: Int = 0,
}

pub fn Tally.cycles(self) -> Int { @useful + @checkpointing + @restoring + @repeated }

pub type Machine {
  pub readonly memory: Box<Memory>,
  pub readonly tally: Tally,
  storage: Storage,
  gauge_seed: u64,
}

pub fn Machine.new(gauge_seed: u64) -> Machine {
  Machine {
    memory: Box.of([i32(0); memory_words]),
    tally: Tally {},
    storage: Storage(),
    gauge_seed,
  }
}

// The instruction that the next charge will start from.
pub fn Machine.resume_position(self) -> u16 { @storage.restore().position }

// The lowest address at which two machines' memories differ.
pub fn Machine.first_difference(self, other: Machine) -> Int? {
  claim (result is none)
    == every address in 0..memory_words { @memory[address] == other.memory[address] }

  for address in 0..memory_words {
    if @memory[address] != other.memory[address] { return address }
  }

  none
}

pub type Ending = halted | outage

// Resumes from the last checkpoint, and runs until the program halts or the charge is spent.
pub fn Machine.run_charge(edit self, code: Code, charge: Size) -> Ending {
  restore_cycles = @storage.restore_cycles()
  @tally.restoring += min(restore_cycles, charge)
  if charge < restore_cycles { return @lose_power(0) }

  resumed = @storage.restore()
  var registers = resumed.registers, at = cursor_after(resumed.position, restore_cycles, charge)
  loop {
    at = engine.run(code.ops, at, edit registers, edit @memory, @gauge_seed)
    left_at_boundary = at.timer_start - @storage.restore_cycles()
    if at.left() <= 0 { return @lose_power(left_at_boundary) }

    op = code.ops[at.position]
    if op.kind is :halt {
      @count_region(left_at_boundary - at.left() + 1, at.overhead)
      return :halted
    }

    next = u16(at.position + 1)
    if not @storage.save(Processor { position: next, registers }, op.extra, at.left()) {
      @tally.torn_checkpoints += 1
      return @lose_power(left_at_boundary)
    }

    @count_region(left_at_boundary - at.left() + op.cycles, at.overhead + op.cycles)
    @tally.checkpoints += at.checkpoints + 1
    at = cursor_after(next, op.cycles, at.left())
  }
}

// Where a save or a restore leaves the processor, if it began with `left` cycles. The timer counts
// either one, so a region that's run again ends at the same poll.
fn cursor_after(position: u16, transfer_cycles: Int, left: Int) -> Cursor {
  Cursor { position, deadline: position + left - transfer_cycles, timer_start: left }
}

fn Machine.count_region(edit self, cycles: Int, overhead: Int) {
  @tally.useful += cycles - overhead
  @tally.checkpointing += overhead
}

fn Machine.lose_power(edit self, lost_cycles: Int) -> Ending {
  @tally.repeated += lost_cycles
  @tally.outages += 1
  :outage
}
