// The emulator's inner loop, which runs ops until it comes to something that the machine has to
// see to: a save, a halt or the end of the charge.
//
// It doesn't count each cycle, or test the power at each one. Registers are lost in an outage, so
// it does no harm to compute a little past the end of a charge, as long as nothing is stored.
part proofs/engine

import ./charge { Firmware, Point }
import ./isa { Condition, Operation, address_of }
import ./laps { is_at_loop }
import ./ops { Code, Kind, Op, max_fused }
import ./plain { fetch, saved_by }
import ./plan { Plan }
import ./state { State }
import ./sweep

// Where the processor is in its program, and in its charge.
pub data Cursor {
  position: Int,

  // The position at which the power would fail if no branch were taken. An op takes one cycle and
  // moves one place on, so only a branch or a save has to change this.
  deadline: Int,

  // What was left of the charge when the last save or restore began. A poll's timer runs from then.
  timer_start: Int,

  // How much of the charge is only lent, to get to the end of a region. It can't pay for a save.
  credit: Int = 0,

  // Since the last save or restore, the checkpoints that were passed without a copy, and the cycles
  // that went on those and on skipped polls.
  checkpoints: Int = 0,
  overhead: Int = 0,
}

// This is negative if the processor has run past the end of its charge.
pub inline fn Cursor.left(self) -> Int { @deadline - @position }

pub inline fn Cursor.timer(self) -> Int { @timer_start - @left() }

pub spec fn Cursor.point(self, state: State) -> Point {
  left = @deadline - @position
  Point {
    core: state.core(@position),
    seed: state.gauge.seed,
    left,
    timer: @timer_start - left,
    overhead: @overhead,
    checkpoints: @checkpoints,
  }
}

// The op at the cursor can't be run here, or the charge is spent.
type Stop {}

// Whether the engine is right to leave the next instruction to the machine, or to the outage.
pub spec fn is_stop(code: Code, point: Point) -> Bool {
  at = point.core.at
  0 <= at < code.firmware.code.size
    and (point.left <= 0 or match code.ops[at].kind {
      :sweep => code.plans.get(code.ops[at].constant) is some(plan)
        and is_at_loop(plan, code.firmware, point)
        and point.left <= plan.store_offset
      :halt => code.firmware.code[at] is :halt
      else => saved_by(code.firmware.code[at], point.timer) == code.ops[at].extra
        and code.ops[at].cycles == code.ops[at].extra.count_ones() + 2
    })
}

pub simd fn run(code: Code, start: Cursor, edit state: State) -> Cursor {
  proved require state.is_clean()
  claim state.is_clean()
    and state.gauge.seed == old state.gauge.seed
    and result.credit == start.credit

  // Whatever short cuts it takes, the charge will end just as it would have without them.
  claim if start.credit == 0 {
    code.firmware.allows(start.point(old state), result.point(state))
      and result.timer_start == start.timer_start
      and is_stop(code, result.point(state))
  }

  ops = code.ops[..]
  var at = start
  {
    loop {
      // Each op is an allowed move, and a chain of those is one too.
      invariant if start.credit == 0 {
        code.firmware.allows(start.point(old state), at.point(state))
          and at.timer_start == start.timer_start
      }

      at.run_op(code, ops, edit state)
    }
  } catch Stop {} {}

  at
}

inline fn Cursor.run_op(edit self, code: Code, ops: [Op], edit state: State) {
  proved require state.is_clean() and ops == code.ops
  claim state.is_clean() and state.gauge.seed == old state.gauge.seed and @credit == old @credit
  claim if @credit == 0 {
    is_move(code, (old self).point(old state), @point(state)) and @timer_start == old @timer_start
  }

  claim if @credit == 0 and fails { is_stop(code, @point(state)) }

  next = ops[@position..@position + max_fused]
  op = next[0]
  match op.kind {
    :add => @compute(:add, op, edit state)
    :sub => @compute(:sub, op, edit state)
    :mul => @compute(:mul, op, edit state)
    :div => @compute(:div, op, edit state)
    :rem => @compute(:rem, op, edit state)
    :bit_and => @compute(:bit_and, op, edit state)
    :bit_or => @compute(:bit_or, op, edit state)
    :bit_xor => @compute(:bit_xor, op, edit state)
    :shl => @compute(:shl, op, edit state)
    :shr => @compute(:shr, op, edit state)
    :sar => @compute(:sar, op, edit state)
    :add_constant => @compute_constant(:add, op, edit state)
    :and_constant => @compute_constant(:bit_and, op, edit state)
    :shr_constant => @compute_constant(:shr, op, edit state)
    :load => @load(address(op, state), op, edit state)
    :load_constant => @load(fixed_address(op), op, edit state)
    :store => @store(address(op, state), op, edit state)
    :store_constant => @store(fixed_address(op), op, edit state)
    :sense => @sense(op, edit state)
    :jump => @jump(op)
    :beq => @branch(:eq, op, state)
    :bne => @branch(:ne, op, state)
    :blt => @branch(:lt, op, state)
    :bge => @branch(:ge, op, state)
    :bltu => @branch(:ltu, op, state)
    :bgeu => @branch(:geu, op, state)
    :poll => @poll(op)
    :early_checkpoint => @early_checkpoint(op)
    :sweep => @sweep(code.plans[op.constant], edit state, code.firmware)
    :checkpoint | :halt => fail Stop {}
    :load_save_store => @saving(:load, :store, next, edit state)
    :add_save_put => @saving(:add, :store_constant, next, edit state)
    :sub_save_put => @saving(:sub, :store_constant, next, edit state)
    :offset_save_put => @saving(:add_constant, :store_constant, next, edit state)
    :save_store => @pair(:early_checkpoint, :store, next, edit state)
    :save_put => @pair(:early_checkpoint, :store_constant, next, edit state)
    :load_store => @pair(:load, :store, next, edit state)
    :add_put => @pair(:add, :store_constant, next, edit state)
    :sub_put => @pair(:sub, :store_constant, next, edit state)
    :offset_put => @pair(:add_constant, :store_constant, next, edit state)
    :mask_put => @pair(:and_constant, :store_constant, next, edit state)
    :put_put => @pair(:store_constant, :store_constant, next, edit state)
    :store_offset => @pair(:store, :add_constant, next, edit state)
    :get_get => @pair(:load_constant, :load_constant, next, edit state)
    :load_add => @pair(:load, :add, next, edit state)
    :get_add => @pair(:load_constant, :add, next, edit state)
    :get_sub => @pair(:load_constant, :sub, next, edit state)
    :get_offset => @pair(:load_constant, :add_constant, next, edit state)
    :get_mask => @pair(:load_constant, :and_constant, next, edit state)
    :mask_load => @pair(:and_constant, :load, next, edit state)
    :shift_load => @pair(:shr_constant, :load, next, edit state)
    :shift_mask => @pair(:shr_constant, :and_constant, next, edit state)
    :offset_mask => @pair(:add_constant, :and_constant, next, edit state)
    :offset_offset => @pair(:add_constant, :add_constant, next, edit state)
    :sense_offset => @pair(:sense, :add_constant, next, edit state)
    :offset_blt => @pair(:add_constant, :blt, next, edit state)
    :offset_bne => @pair(:add_constant, :bne, next, edit state)
    :update => @update(address(op, state), :store, next, edit state)
    :update_saving => @update(address(op, state), :early_checkpoint, next, edit state)
    :update_constant => @update(fixed_address(op), :store, next, edit state)
    :update_constant_saving => @update(fixed_address(op), :early_checkpoint, next, edit state)
  }
}

inline fn operand_of(op: Op, state: State) -> i32 { state.registers[op.base] +% op.constant }

inline fn address(op: Op, state: State) -> u16 { address_of(operand_of(op, state)) }

inline fn fixed_address(op: Op) -> u16 { address_of(op.constant) }

inline fn Cursor.compute(edit self, operation: Operation, op: Op, edit state: State) {
  state.registers[op.to] = operation.apply(state.registers[op.source], operand_of(op, state))
  @position += 1
}

inline fn Cursor.compute_constant(edit self, operation: Operation, op: Op, edit state: State) {
  state.registers[op.to] = operation.apply(state.registers[op.source], op.constant)
  @position += 1
}

inline fn Cursor.load(edit self, from: u16, op: Op, edit state: State) {
  state.registers[op.to] = state.memory[from]
  @position += 1
}

inline fn Cursor.store(edit self, to: u16, op: Op, edit state: State) {
  if @position >= @deadline { fail Stop {} }
  state.memory[to] = state.registers[op.source]
  @position += 1
}

inline fn Cursor.sense(edit self, op: Op, edit state: State) {
  state.registers[op.to] = state.gauge.read(u32.wrap(operand_of(op, state)))
  @position += 1
}

// Testing the power here is what ends a loop that never stores.
inline fn Cursor.jump(edit self, op: Op) {
  @deadline += op.extra - @position - 1
  @position = op.extra
  if @position >= @deadline { fail Stop {} }
}

inline fn Cursor.branch(edit self, condition: Condition, op: Op, state: State) {
  if condition.holds(state.registers[op.source], operand_of(op, state)) {
    @jump(op)
  } else {
    @position += 1
  }
}

inline fn Cursor.poll(edit self, op: Op) {
  if @timer() > op.constant { fail Stop {} }
  @overhead += 1
  @position += 1
}

// Without credit this leaves the timer alone, since neither a poll nor an outage can come before
// the next checkpoint.
inline fn Cursor.early_checkpoint(edit self, op: Op) {
  if @credit == 0 {
    if @deadline < op.constant { fail Stop {} }
  } else {
    // A region that's run on credit is never run again, so no checkpoint needs a copy.
    if @left() - @credit < op.cycles { fail Stop {} }
    @timer_start = @left()
  }

  @deadline -= op.cycles - 1
  @overhead += op.cycles
  @checkpoints += 1
  @position += 1
}

// This leaves the cursor at the branch that ends the last pass.
inline fn Cursor.sweep(edit self, plan: Plan, edit state: State, firmware: ProofOnly<Firmware>) {
  left = @left()
  if left <= plan.store_offset { fail Stop {} }
  done = sweep.run(plan, left, @timer(), edit state, firmware, proof_only(@point(state)))
  @position += plan.size - 1
  @deadline = @position + left - done.cycles
  @overhead += done.polls
}

inline fn Cursor.pair(edit self, first: Kind, second: Kind, next: [Op], edit state: State) {
  @part(first, next[0], edit state)
  @part(second, next[1], edit state)
}

// Runs two ops with a checkpoint between them.
inline fn Cursor.saving(edit self, first: Kind, last: Kind, next: [Op], edit state: State) {
  @pair(first, :early_checkpoint, next, edit state)
  @part(last, next[2], edit state)
}

// The kind is always a literal, so only its own arm is compiled.
inline fn Cursor.part(edit self, kind: Kind, op: Op, edit state: State) {
  match kind {
    :add => @compute(:add, op, edit state)
    :sub => @compute(:sub, op, edit state)
    :add_constant => @compute_constant(:add, op, edit state)
    :and_constant => @compute_constant(:bit_and, op, edit state)
    :shr_constant => @compute_constant(:shr, op, edit state)
    :load => @load(address(op, state), op, edit state)
    :load_constant => @load(fixed_address(op), op, edit state)
    :store => @store(address(op, state), op, edit state)
    :store_constant => @store(fixed_address(op), op, edit state)
    :sense => @sense(op, edit state)
    :blt => @branch(:lt, op, state)
    :bne => @branch(:ne, op, state)
    :early_checkpoint => @early_checkpoint(op)
    else => panic("this kind is never fused")
  }
}

// The third op is the store, or a checkpoint before it, which tests the power for both.
inline fn Cursor.update(edit self, at: u16, third: Kind, next: [Op], edit state: State) {
  word = state.memory[at] +% operand_of(next[1], state)
  state.registers[next[0].to] = word
  @position += 2
  if third is :early_checkpoint {
    @early_checkpoint(next[2])
  } else if @position >= @deadline {
    fail Stop {}
  }

  state.memory[at] = word
  @position += 1
}

// Where a save leaves the cursor, if its copy isn't needed.
pub inline fn Cursor.past_save(self, op: Op) -> Cursor {
  Cursor {
    ..self,
    position: @position + 1,
    deadline: @deadline + 1 - op.cycles,
    timer_start: @left(),
    checkpoints: @checkpoints + 1,
  }
}

// The same place in the same region, had it been restored at the start of this charge.
pub inline fn Cursor.on_charge(self, charge: Int, credit: Size) -> Cursor {
  timer_start = charge + credit
  Cursor { position: @position, deadline: @position + timer_start - @timer(), timer_start, credit }
}
