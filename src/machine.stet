// The emulator, which runs a program for one charge at a time. Each instruction takes one cycle,
// apart from a checkpoint. Nothing but memory and checkpoint storage lasts from charge to charge.
part proofs/machine

import ./charge { Fate, Firmware, Point, finish }
import ./device { Checkpoint, Counts, Device }
import ./engine { Cursor, is_stop }
import ./isa { Memory, memory_words }
import ./ops { Code }
import ./plain { Core, fetch }
import ./plan { Plan }
import ./state { State }
import ./storage { Processor, Storage }

pub data Tally {
  // Each cycle goes into one of these four.
  useful: Int = 0,         // The program's own instructions, in regions that were completed.
  checkpointing: Int = 0,  // The polls in those regions, and the checkpoints that ended them.
  restoring: Int = 0,
  repeated: Int = 0,  // All that an outage cut off before its checkpoint was complete.

  checkpoints: Int = 0,
  torn_checkpoints: Int = 0,
  outages: Int = 0,
}

pub spec fn Tally.total(self) -> Int { @useful + @checkpointing + @restoring + @repeated }

pub spec fn Tally.counts(self) -> Counts {
  Counts { useful: @useful, overhead: @checkpointing, checkpoints: @checkpoints }
}

pub fn Tally.cycles(self) -> Int {
  claim result == @total()

  @useful + @checkpointing + @restoring + @repeated
}

pub type Machine {
  pub readonly tally: Tally = Tally {},
  state: Box<State>,
  storage: Storage,
  cursor: Cursor = Cursor { position: 0, deadline: 0, timer_start: 0 },
}
  claim @state.is_clean() and @storage.restore().registers[0] == 0

pub spec fn Machine.seed(self) -> u64 { @state.gauge.seed }

pub spec fn Machine.words(self) -> Memory { @state.memory }

pub spec fn Machine.checkpoint(self) -> Checkpoint {
  Processor { position, registers } = @storage.restore()
  Checkpoint { at: position, registers, timer: @storage.restore_cycles(), counts: @tally.counts() }
}

// The machine with no short cuts that this one stands for, once it has restored its checkpoint.
pub spec fn Machine.resumed(self) -> Device {
  checkpoint = @checkpoint()
  Checkpoint { at, registers, timer, counts } = checkpoint
  Device { core: Core { at, registers, memory: @state.memory }, timer, counts, checkpoint }
}

// What that machine would make of a charge.
pub spec fn Machine.plain_fate(self, code: Code, charge: Int) -> Fate {
  device = @resumed()
  code.firmware.visible(finish(code.firmware.code, @seed(), device, charge - device.timer))
}

// What it would make of the rest of this charge, and `extra` cycles more.
pub spec fn Machine.fate(self, code: Code, extra: Int) -> Fate {
  code.firmware.fate(@cursor.point(@state), @checkpoint(), extra)
}

// Only a scout runs on credit.
pub spec fn Machine.is_in_earnest(self) -> Bool { @cursor.credit == 0 }

// The tally counts the halt as useful work, and a Fate doesn't.
pub spec fn Machine.as_halted(self) -> Fate {
  counts = @checkpoint().counts
  :halted(@state.memory, Counts { ..counts, useful: counts.useful - 1 })
}

pub spec fn Machine.as_waiting(self) -> Fate { :outage(@state.memory, @checkpoint(), false) }

pub spec fn Machine.as_cut_off(self, code: Code, is_torn: Bool) -> Fate {
  code.firmware.visible(:outage(@state.memory, @checkpoint(), is_torn))
}

pub fn Machine.new(gauge_seed: u64) -> Machine {
  claim result.seed() == gauge_seed and result.tally == Tally {}
  claim result.resumed() == device.first_boot()

  Machine { state: state.blank(gauge_seed), storage: Storage() }
}

pub fn Machine.memory(self) -> [i32] { @state.memory[..] }

// The instruction that the next charge will start from.
pub fn Machine.resume_position(self) -> u16 { @storage.restore().position }

// The lowest address at which two machines' memories differ.
pub fn Machine.first_difference(self, other: Machine) -> Int? {
  claim (result is none)
    == every address in 0..memory_words { @state.memory[address] == other.state.memory[address] }

  for address in 0..memory_words {
    if @state.memory[address] != other.state.memory[address] { return address }
  }

  none
}

pub type Ending = halted | outage

// Resumes from the last checkpoint, and runs until the program halts or the charge is spent.
pub fn Machine.run_charge(edit self, code: Code, charge: Size) -> Ending {
  spec before = (old self).tally
  spec expected = (old self).plain_fate(code, charge)

  // Memory, the checkpoint and the counts are just what a machine with no short cuts would leave.
  claim if result is :halted {
    @as_halted() == expected
  } else {
    @as_cut_off(code, @tally.torn_checkpoints > before.torn_checkpoints) == expected
  }

  // Each cycle is counted once.
  claim @tally.restoring == before.restoring + min((old self).checkpoint().timer, charge)
  claim if result is :halted {
    @tally.total() <= before.total() + charge and @tally.repeated == before.repeated
  } else {
    @tally.total() == before.total() + charge
  }

  claim @tally.outages == before.outages + Int(result is :outage)
  claim 0 <= @tally.torn_checkpoints - before.torn_checkpoints <= Int(result is :outage)
  claim @seed() == (old self).seed()

  @power_up(charge)
  if @run(code) { return :halted }
  @lose_power(code)
  :outage
}

// Starts a charge, by restoring the last checkpoint.
pub fn Machine.power_up(edit self, charge: Size) {
  claim @is_in_earnest() and @seed() == (old self).seed()
  claim every code: Code {
    every extra: Size {
      @fate(code, extra) == (old self).plain_fate(code, charge + extra)
    }
  }

  claim @tally == Tally { ..old @tally, restoring: @tally.restoring }
  claim @tally.restoring == old @tally.restoring + min((old self).checkpoint().timer, charge)
  claim @uncounted() == charge - (old self).checkpoint().timer

  resumed = @storage.restore()
  @state.registers = resumed.registers
  @cursor = cursor_after(resumed.position, @storage.restore_cycles(), charge)
  @tally.restoring += min(@storage.restore_cycles(), charge)
}

// Makes the present charge longer, so that a run on steady power can be done in parts.
pub fn Machine.top_up(edit self, cycles: Size) {
  claim @is_in_earnest() == (old self).is_in_earnest() and @seed() == (old self).seed()
  claim every code: Code {
    every extra: Size { @fate(code, extra) == (old self).fate(code, cycles + extra) }
  }

  @cursor.deadline += cycles
  @cursor.timer_start += cycles
}

// Goes as far as the charge allows, and returns whether the program halted.
pub fn Machine.run(edit self, code: Code) -> Bool {
  spec is_earnest = (old self).is_in_earnest()
  claim @seed() == (old self).seed() and @tally.has_same_losses(old @tally)
  claim if is_earnest and result {
    (old self).fate(code, 0) == @as_halted()
      and @tally.total() <= (old @tally).total() + (old self).uncounted()
  }

  claim if is_earnest and not result {
    @is_in_earnest()
      and @has_gone_on_from(old self, code)
      and @fate(code, 0) == @as_cut_off(code, @is_saving(code))
  }

  var at = @cursor
  loop {
    invariant if is_earnest {
      at.credit == 0 and Machine { ..self, cursor: at }.has_gone_on_from(old self, code)
    }

    at = engine.run(code, at, edit @state)
    prove if is_earnest {
      Machine { ..self, cursor: at }.has_gone_on_from(old self, code)
    }

    spec (point, last) = (at.point(@state), @checkpoint())
    proof if is_earnest { what_a_stop_means(code, point, last) }
    op = code.ops[at.position]
    if at.left() <= 0 or op.kind is :sweep { break }

    region_cycles = @left_at_boundary(at) - at.left()
    if op.kind is :halt {
      @count_region(region_cycles + 1, at.overhead, at.checkpoints)
      return true
    }

    position = u16(at.position + 1)
    if not @storage.save(position, @state.registers, op.extra, at.left()) { break }
    @count_region(region_cycles + op.cycles, at.overhead + op.cycles, at.checkpoints + 1)
    at = cursor_after(position, op.cycles, at.left())
    spec saved = point.device(last).stepped(code.firmware.code, point.seed)
    prove if is_earnest { @checkpoint().timer == op.cycles }
    prove if is_earnest { @checkpoint().registers == saved.checkpoint.registers }
    prove if is_earnest { at.point(@state).device(@checkpoint()) == saved }
  }

  @cursor = at
  false
}

// A charge that covers a region, and whether it's the one to stop skimming at.
pub data Recharge { charge: Size, is_last: Bool }

// Runs each region only once, with `credit` cycles to finish it if its charge ends too soon.
// `recharge` is then given the cycles that the region needs, and whether that charge completed a
// checkpoint. The machine goes on as if it had run the region again on the new charge.
//
// Nothing is saved, and the tally is spoiled. Returns true when `run` can take over, at the first
// save of the last charge, or false if the program halts or runs out of credit or charges.
pub fn Machine.skim(
  edit self,
  code: Code,
  credit: Size,
  recharge: fn(Int, Bool) -> Recharge?,
) -> Bool {
  var at = @cursor.on_charge(@cursor.timer_start, credit)
  loop {
    at = engine.run(code, at, edit @state)
    op = code.ops[at.position]
    if at.left() <= 0 or op.kind is :halt | :sweep { return false }
    if at.left() - credit < op.cycles {
      next = recharge(at.timer() + op.cycles, at.checkpoints > 0) else return false
      if next.is_last {
        @cursor = at.on_charge(next.charge, 0)
        return true
      }

      at = at.on_charge(next.charge, credit)
    }

    at = at.past_save(op)
  }
}

// All that lasts through an outage. Memory's trailing zeros are left off.
pub type Remains { memory: List<i32>, storage: Storage }
  claim @storage.restore().registers[0] == 0

pub spec fn Remains.match_those_of(self, machine: Machine) -> Bool {
  @storage.restore() == machine.storage.restore()
    and @storage.restore_cycles() == machine.storage.restore_cycles()
    and every address in 0..memory_words {
      machine.state.memory[address] == (@memory.get(address) else 0)
    }
}

pub proof fn remains_are_all_that_lasts(remains: Remains, a: Machine, b: Machine) {
  require remains.match_those_of(a), remains.match_those_of(b), b.tally == Tally {}
  claim b.as_waiting().plus(a.tally.counts()) == a.as_waiting()
}

pub fn Machine.remains(self) -> Remains {
  Remains { memory: @state.memory[..@words_in_use()], storage: @storage }
}

// Whether the next charge would go just the same from these remains.
pub fn Machine.has_remains(self, remains: Remains) -> Bool {
  claim if result { remains.match_those_of(self) }

  @storage.restore() == remains.storage.restore()
    and @storage.restore_cycles() == remains.storage.restore_cycles()
    and @state.memory[..@words_in_use()] == remains.memory
}

// Takes on the remains, and starts a new tally.
pub fn Machine.reset_to(edit self, remains: Remains) {
  claim remains.match_those_of(self) and @tally == Tally {} and @seed() == (old self).seed()

  (size, in_use) = (remains.memory.size, @words_in_use())
  @state.memory[..size].copy_from(remains.memory)
  if in_use > size { @state.memory[size..in_use].fill(0) }
  (@storage, @tally) = (remains.storage, Tally {})
}

// Counts whole pages, up to the last that isn't all zeros.
simd fn Machine.words_in_use(self) -> Size {
  claim every address in result..memory_words { @state.memory[address] == 0 }

  for page in reverse 0..memory_words / page_words {
    end = (page + 1) * page_words
    if not is_blank(@state.memory[page * page_words..end]) { return end }
  }

  0
}

const page_words = 1024

inline fn is_blank(words: [i32]) -> Bool {
  claim if result {
    every word in words { word == 0 }
  }

  var bits: i32 = 0
  for word in words { bits |= word }

  bits == 0
}

pub fn Machine.add_tally(edit self, other: Tally) {
  @tally = Tally {
    useful: @tally.useful + other.useful,
    checkpointing: @tally.checkpointing + other.checkpointing,
    restoring: @tally.restoring + other.restoring,
    repeated: @tally.repeated + other.repeated,
    checkpoints: @tally.checkpoints + other.checkpoints,
    torn_checkpoints: @tally.torn_checkpoints + other.torn_checkpoints,
    outages: @tally.outages + other.outages,
  }
}

// Ends a charge that `run` has spent.
pub fn Machine.lose_power(edit self, code: Code) {
  was_saving = @is_saving(code)
  @tally.repeated += max(@left_at_boundary(@cursor), 0)
  @tally.torn_checkpoints += Int(was_saving)
  @tally.outages += 1
}

fn Machine.is_saving(self, code: Code) -> Bool {
  @cursor.left() > 0 and code.ops.get(@cursor.position)?.kind != :sweep
}

// What was left of the charge after the last save or restore. It's negative if that was cut short.
fn Machine.left_at_boundary(self, at: Cursor) -> Int { at.timer_start - @storage.restore_cycles() }

// Where a save or a restore leaves the processor, if it began with `left` cycles. The timer counts
// either one, so a region that's run again ends at the same poll.
fn cursor_after(position: u16, transfer_cycles: Int, left: Int) -> Cursor {
  Cursor { position, deadline: position + left - transfer_cycles, timer_start: left }
}

fn Machine.count_region(edit self, cycles: Int, overhead: Int, checkpoints: Int) {
  @tally.useful += cycles - overhead
  @tally.checkpointing += overhead
  @tally.checkpoints += checkpoints
}
