// The emulator's inner loop, which runs ops until it comes to something that the machine has to
// see to: a save, a halt or the end of the charge.
//
// It doesn't count each cycle, or test the power at each one. Registers are lost in an outage, so
// it does no harm to compute a little past the end of a charge, as long as nothing is stored.
import hint
import ./gauge { Gauge }
import ./isa { Condition, Memory, Operation, address_of }
import ./ops { Code, Op }
import ./storage { Registers }
import ./sweep { Rows }

// Where the processor is in its program, and in its charge.
pub data Cursor {
  position: Int,

  // The position at which the power would fail if no branch were taken. An op takes one cycle and
  // moves one place on, so only a branch or a save has to change this.
  deadline: Int,

  // What was left of the charge when the last save or restore began. A poll's timer runs from then.
  timer_start: Int,

  // Since then, the checkpoints that were passed without a copy, and the cycles that went on those
  // and on skipped polls.
  checkpoints: Int = 0,
  overhead: Int = 0,
}

// This is negative if the processor has run past the end of its charge.
pub inline fn Cursor.left(self) -> Int { @deadline - @position }

pub inline fn Cursor.timer(self) -> Int { @timer_start - @left() }

// The op at the cursor can't be run here, or the charge is spent.
type Stop {}

pub simd fn run(
  code: Code,
  start: Cursor,
  edit r: Registers,
  edit memory: Memory,
  edit gauge: Gauge,
  edit rows: Rows,
) -> Cursor {
  hint.no_inline()
  ops = code.ops[..]
  var at = start
  {
    loop {
      op = ops[at.position]
      match op.kind {
        :add => at.compute(:add, op, edit r)
        :sub => at.compute(:sub, op, edit r)
        :mul => at.compute(:mul, op, edit r)
        :div => at.compute(:div, op, edit r)
        :rem => at.compute(:rem, op, edit r)
        :bit_and => at.compute(:bit_and, op, edit r)
        :bit_or => at.compute(:bit_or, op, edit r)
        :bit_xor => at.compute(:bit_xor, op, edit r)
        :shl => at.compute(:shl, op, edit r)
        :shr => at.compute(:shr, op, edit r)
        :sar => at.compute(:sar, op, edit r)
        :add_constant => at.compute_constant(:add, op, edit r)
        :and_constant => at.compute_constant(:bit_and, op, edit r)
        :shr_constant => at.compute_constant(:shr, op, edit r)
        :load => at.load(op, edit r, memory)
        :store => at.store(op, r, edit memory)
        :sense => at.sense(op, edit r, edit gauge)
        :jump => at.jump(op)
        :beq => at.branch(:eq, op, r)
        :bne => at.branch(:ne, op, r)
        :blt => at.branch(:lt, op, r)
        :bge => at.branch(:ge, op, r)
        :bltu => at.branch(:ltu, op, r)
        :bgeu => at.branch(:geu, op, r)
        :poll => at.poll(op)
        :early_checkpoint => at.early_checkpoint(op)
        :sweep => {
          plan = code.plans[op.constant]
          if at.left() <= plan.store_offset { fail Stop {} }
          sweep.run(plan, edit at, edit r, edit memory, edit rows, gauge.seed)
        }
        :checkpoint | :halt => fail Stop {}
      }
    }
  } catch Stop {} {}

  at
}

inline fn operand_of(op: Op, r: Registers) -> i32 { r[op.base] +% op.constant }

inline fn Cursor.compute(edit self, operation: Operation, op: Op, edit r: Registers) {
  r[op.to] = operation.apply(r[op.source], operand_of(op, r))
  @position += 1
}

inline fn Cursor.compute_constant(edit self, operation: Operation, op: Op, edit r: Registers) {
  r[op.to] = operation.apply(r[op.source], op.constant)
  @position += 1
}

inline fn Cursor.load(edit self, op: Op, edit r: Registers, memory: Memory) {
  r[op.to] = memory[address_of(operand_of(op, r))]
  @position += 1
}

inline fn Cursor.store(edit self, op: Op, r: Registers, edit memory: Memory) {
  if @position >= @deadline { fail Stop {} }
  memory[address_of(operand_of(op, r))] = r[op.source]
  @position += 1
}

inline fn Cursor.sense(edit self, op: Op, edit r: Registers, edit gauge: Gauge) {
  r[op.to] = gauge.read(u32.wrap(operand_of(op, r)))
  @position += 1
}

// Testing the power here is what ends a loop that never stores.
inline fn Cursor.jump(edit self, op: Op) {
  @deadline += op.extra - @position - 1
  @position = op.extra
  if @position >= @deadline { fail Stop {} }
}

inline fn Cursor.branch(edit self, condition: Condition, op: Op, r: Registers) {
  if condition.holds(r[op.source], operand_of(op, r)) { @jump(op) } else { @position += 1 }
}

inline fn Cursor.poll(edit self, op: Op) {
  if @timer() > op.constant { fail Stop {} }
  @overhead += 1
  @position += 1
}

// This leaves the timer alone, since no poll can come before the next checkpoint.
inline fn Cursor.early_checkpoint(edit self, op: Op) {
  if @deadline < op.constant { fail Stop {} }
  @deadline -= op.cycles - 1
  @overhead += op.cycles
  @checkpoints += 1
  @position += 1
}
