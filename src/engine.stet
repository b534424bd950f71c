// The emulator's inner loop, which runs ops until it comes to something that the machine has to
// see to: a save, a halt or the end of the charge.
//
// It doesn't count each cycle, or test the power at each one. Registers are lost in an outage, so
// it does no harm to compute a little past the end of a charge, as long as nothing is stored.
import hint
import ./isa { Condition, Operation, address_of }
import ./ops { Code, Kind, Op, max_fused }
import ./plan { Plan }
import ./state { State }
import ./sweep

// Where the processor is in its program, and in its charge.
pub data Cursor {
  position: Int,

  // The position at which the power would fail if no branch were taken. An op takes one cycle and
  // moves one place on, so only a branch or a save has to change this.
  deadline: Int,

  // What was left of the charge when the last save or restore began. A poll's timer runs from then.
  timer_start: Int,

  // How much of the charge is only lent, to get to the end of a region. It can't pay for a save.
  credit: Int = 0,

  // Since the last save or restore, the checkpoints that were passed without a copy, and the cycles
  // that went on those and on skipped polls.
  checkpoints: Int = 0,
  overhead: Int = 0,
}

// This is negative if the processor has run past the end of its charge.
pub inline fn Cursor.left(self) -> Int { @deadline - @position }

pub inline fn Cursor.timer(self) -> Int { @timer_start - @left() }

// The op at the cursor can't be run here, or the charge is spent.
type Stop {}

pub simd fn run(code: Code, start: Cursor, edit state: State) -> Cursor {
  hint.no_inline()
  ops = code.ops[..]
  var at = start
  {
    loop {
      next = ops[at.position..at.position + max_fused]
      op = next[0]
      match op.kind {
        :add => at.compute(:add, op, edit state)
        :sub => at.compute(:sub, op, edit state)
        :mul => at.compute(:mul, op, edit state)
        :div => at.compute(:div, op, edit state)
        :rem => at.compute(:rem, op, edit state)
        :bit_and => at.compute(:bit_and, op, edit state)
        :bit_or => at.compute(:bit_or, op, edit state)
        :bit_xor => at.compute(:bit_xor, op, edit state)
        :shl => at.compute(:shl, op, edit state)
        :shr => at.compute(:shr, op, edit state)
        :sar => at.compute(:sar, op, edit state)
        :add_constant => at.compute_constant(:add, op, edit state)
        :and_constant => at.compute_constant(:bit_and, op, edit state)
        :shr_constant => at.compute_constant(:shr, op, edit state)
        :load => at.load(op, edit state)
        :store => at.store(op, edit state)
        :sense => at.sense(op, edit state)
        :jump => at.jump(op)
        :beq => at.branch(:eq, op, state)
        :bne => at.branch(:ne, op, state)
        :blt => at.branch(:lt, op, state)
        :bge => at.branch(:ge, op, state)
        :bltu => at.branch(:ltu, op, state)
        :bgeu => at.branch(:geu, op, state)
        :poll => at.poll(op)
        :early_checkpoint => at.early_checkpoint(op)
        :sweep => at.sweep(code.plans[op.constant], edit state)
        :checkpoint | :halt => fail Stop {}
        :load_save_store => at.then_save(:load, next, edit state)
        :add_save_store => at.then_save(:add, next, edit state)
        :sub_save_store => at.then_save(:sub, next, edit state)
        :offset_save_store => at.then_save(:add_constant, next, edit state)
        :save_store => at.pair(:early_checkpoint, :store, next, edit state)
        :load_store => at.pair(:load, :store, next, edit state)
        :add_store => at.pair(:add, :store, next, edit state)
        :sub_store => at.pair(:sub, :store, next, edit state)
        :offset_store => at.pair(:add_constant, :store, next, edit state)
        :mask_store => at.pair(:and_constant, :store, next, edit state)
        :store_store => at.pair(:store, :store, next, edit state)
        :store_offset => at.pair(:store, :add_constant, next, edit state)
        :load_load => at.pair(:load, :load, next, edit state)
        :load_add => at.pair(:load, :add, next, edit state)
        :load_sub => at.pair(:load, :sub, next, edit state)
        :load_offset => at.pair(:load, :add_constant, next, edit state)
        :load_mask => at.pair(:load, :and_constant, next, edit state)
        :mask_load => at.pair(:and_constant, :load, next, edit state)
        :shift_load => at.pair(:shr_constant, :load, next, edit state)
        :shift_mask => at.pair(:shr_constant, :and_constant, next, edit state)
        :offset_mask => at.pair(:add_constant, :and_constant, next, edit state)
        :offset_offset => at.pair(:add_constant, :add_constant, next, edit state)
        :sense_offset => at.pair(:sense, :add_constant, next, edit state)
        :offset_blt => at.pair(:add_constant, :blt, next, edit state)
        :offset_bne => at.pair(:add_constant, :bne, next, edit state)
        :update => at.update(next, edit state, is_saving: false)
        :update_saving => at.update(next, edit state, is_saving: true)
      }
    }
  } catch Stop {} {}

  at
}

inline fn operand_of(op: Op, state: State) -> i32 { state.registers[op.base] +% op.constant }

inline fn Cursor.compute(edit self, operation: Operation, op: Op, edit state: State) {
  state.registers[op.to] = operation.apply(state.registers[op.source], operand_of(op, state))
  @position += 1
}

inline fn Cursor.compute_constant(edit self, operation: Operation, op: Op, edit state: State) {
  state.registers[op.to] = operation.apply(state.registers[op.source], op.constant)
  @position += 1
}

inline fn Cursor.load(edit self, op: Op, edit state: State) {
  state.registers[op.to] = state.memory[address_of(operand_of(op, state))]
  @position += 1
}

inline fn Cursor.store(edit self, op: Op, edit state: State) {
  if @position >= @deadline { fail Stop {} }
  state.memory[address_of(operand_of(op, state))] = state.registers[op.source]
  @position += 1
}

inline fn Cursor.sense(edit self, op: Op, edit state: State) {
  state.registers[op.to] = state.gauge.read(u32.wrap(operand_of(op, state)))
  @position += 1
}

// Testing the power here is what ends a loop that never stores.
inline fn Cursor.jump(edit self, op: Op) {
  @deadline += op.extra - @position - 1
  @position = op.extra
  if @position >= @deadline { fail Stop {} }
}

inline fn Cursor.branch(edit self, condition: Condition, op: Op, state: State) {
  if condition.holds(state.registers[op.source], operand_of(op, state)) {
    @jump(op)
  } else {
    @position += 1
  }
}

inline fn Cursor.poll(edit self, op: Op) {
  if @timer() > op.constant { fail Stop {} }
  @overhead += 1
  @position += 1
}

// This leaves the timer alone, since no poll can come before the next checkpoint.
inline fn Cursor.early_checkpoint(edit self, op: Op) {
  if @deadline - @credit < op.constant { fail Stop {} }
  @deadline -= op.cycles - 1
  @overhead += op.cycles
  @checkpoints += 1
  @position += 1
}

// This leaves the cursor at the branch that ends the last pass.
inline fn Cursor.sweep(edit self, plan: Plan, edit state: State) {
  left = @left()
  if left <= plan.store_offset { fail Stop {} }
  done = sweep.run(plan, left, @timer(), edit state)
  @position += plan.size - 1
  @deadline = @position + left - done.cycles
  @overhead += done.polls
}

inline fn Cursor.pair(edit self, first: Kind, second: Kind, next: [Op], edit state: State) {
  @part(first, next[0], edit state)
  @part(second, next[1], edit state)
}

// Runs an op, a checkpoint and a store.
inline fn Cursor.then_save(edit self, first: Kind, next: [Op], edit state: State) {
  @pair(first, :early_checkpoint, next, edit state)
  @store(next[2], edit state)
}

// The kind is always a literal, so only its own arm is compiled.
inline fn Cursor.part(edit self, kind: Kind, op: Op, edit state: State) {
  match kind {
    :add => @compute(:add, op, edit state)
    :sub => @compute(:sub, op, edit state)
    :add_constant => @compute_constant(:add, op, edit state)
    :and_constant => @compute_constant(:bit_and, op, edit state)
    :shr_constant => @compute_constant(:shr, op, edit state)
    :load => @load(op, edit state)
    :store => @store(op, edit state)
    :sense => @sense(op, edit state)
    :blt => @branch(:lt, op, state)
    :bne => @branch(:ne, op, state)
    :early_checkpoint => @early_checkpoint(op)
    else => panic("this kind is never fused")
  }
}

inline fn Cursor.update(edit self, next: [Op], edit state: State, is_saving: Bool) {
  address = address_of(operand_of(next[0], state))
  word = state.memory[address] +% operand_of(next[1], state)
  state.registers[next[0].to] = word
  @position += 2
  if is_saving { @early_checkpoint(next[2]) } else if @position >= @deadline { fail Stop {} }
  state.memory[address] = word
  @position += 1
}
