// The emulator's inner loop, which runs ops until it comes to something that the machine has to
// see to: a save, a halt or the end of the charge.
//
// It doesn't count each cycle, or test the power at each one. Registers are lost in an outage, so
// it does no harm to compute a little past the end of a charge, as long as nothing is stored.
import hint
import ./isa { Condition, Operation, address_of }
import ./ops { Code, Op }
import ./plan { Plan }
import ./state { State }
import ./sweep

// Where the processor is in its program, and in its charge.
pub data Cursor {
  position: Int,

  // The position at which the power would fail if no branch were taken. An op takes one cycle and
  // moves one place on, so only a branch or a save has to change this.
  deadline: Int,

  // What was left of the charge when the last save or restore began. A poll's timer runs from then.
  timer_start: Int,

  // Since then, the checkpoints that were passed without a copy, and the cycles that went on those
  // and on skipped polls.
  checkpoints: Int = 0,
  overhead: Int = 0,
}

// This is negative if the processor has run past the end of its charge.
pub inline fn Cursor.left(self) -> Int { @deadline - @position }

pub inline fn Cursor.timer(self) -> Int { @timer_start - @left() }

// The op at the cursor can't be run here, or the charge is spent.
type Stop {}

pub simd fn run(code: Code, start: Cursor, edit state: State) -> Cursor {
  hint.no_inline()
  ops = code.ops[..]
  var at = start
  {
    loop {
      op = ops[at.position]
      match op.kind {
        :add => at.compute(:add, op, edit state)
        :sub => at.compute(:sub, op, edit state)
        :mul => at.compute(:mul, op, edit state)
        :div => at.compute(:div, op, edit state)
        :rem => at.compute(:rem, op, edit state)
        :bit_and => at.compute(:bit_and, op, edit state)
        :bit_or => at.compute(:bit_or, op, edit state)
        :bit_xor => at.compute(:bit_xor, op, edit state)
        :shl => at.compute(:shl, op, edit state)
        :shr => at.compute(:shr, op, edit state)
        :sar => at.compute(:sar, op, edit state)
        :add_constant => at.compute_constant(:add, op, edit state)
        :and_constant => at.compute_constant(:bit_and, op, edit state)
        :shr_constant => at.compute_constant(:shr, op, edit state)
        :load => at.load(op, edit state)
        :store => at.store(op, edit state)
        :sense => at.sense(op, edit state)
        :jump => at.jump(op)
        :beq => at.branch(:eq, op, state)
        :bne => at.branch(:ne, op, state)
        :blt => at.branch(:lt, op, state)
        :bge => at.branch(:ge, op, state)
        :bltu => at.branch(:ltu, op, state)
        :bgeu => at.branch(:geu, op, state)
        :poll => at.poll(op)
        :early_checkpoint => at.early_checkpoint(op)
        :sweep => at.sweep(code.plans[op.constant], edit state)
        :checkpoint | :halt => fail Stop {}
      }
    }
  } catch Stop {} {}

  at
}

inline fn operand_of(op: Op, state: State) -> i32 { state.registers[op.base] +% op.constant }

inline fn Cursor.compute(edit self, operation: Operation, op: Op, edit state: State) {
  state.registers[op.to] = operation.apply(state.registers[op.source], operand_of(op, state))
  @position += 1
}

inline fn Cursor.compute_constant(edit self, operation: Operation, op: Op, edit state: State) {
  state.registers[op.to] = operation.apply(state.registers[op.source], op.constant)
  @position += 1
}

inline fn Cursor.load(edit self, op: Op, edit state: State) {
  state.registers[op.to] = state.memory[address_of(operand_of(op, state))]
  @position += 1
}

inline fn Cursor.store(edit self, op: Op, edit state: State) {
  if @position >= @deadline { fail Stop {} }
  state.memory[address_of(operand_of(op, state))] = state.registers[op.source]
  @position += 1
}

inline fn Cursor.sense(edit self, op: Op, edit state: State) {
  state.registers[op.to] = state.gauge.read(u32.wrap(operand_of(op, state)))
  @position += 1
}

// Testing the power here is what ends a loop that never stores.
inline fn Cursor.jump(edit self, op: Op) {
  @deadline += op.extra - @position - 1
  @position = op.extra
  if @position >= @deadline { fail Stop {} }
}

inline fn Cursor.branch(edit self, condition: Condition, op: Op, state: State) {
  if condition.holds(state.registers[op.source], operand_of(op, state)) {
    @jump(op)
  } else {
    @position += 1
  }
}

inline fn Cursor.poll(edit self, op: Op) {
  if @timer() > op.constant { fail Stop {} }
  @overhead += 1
  @position += 1
}

// This leaves the timer alone, since no poll can come before the next checkpoint.
inline fn Cursor.early_checkpoint(edit self, op: Op) {
  if @deadline < op.constant { fail Stop {} }
  @deadline -= op.cycles - 1
  @overhead += op.cycles
  @checkpoints += 1
  @position += 1
}

// This leaves the cursor at the branch that ends the last pass.
inline fn Cursor.sweep(edit self, plan: Plan, edit state: State) {
  left = @left()
  if left <= plan.store_offset { fail Stop {} }
  done = sweep.run(plan, left, @timer(), edit state)
  @position += plan.size - 1
  @deadline = @position + left - done.cycles
  @overhead += done.polls
}
