// What each step of a plan means, one lane after another. Nothing here is compiled.
import ./gauge
import ./isa { Memory, Operand, Register, Row, address_of, lane_count }
import ./plain { value_of }
import ./plan { Order, Step }
import ./state { Rows, State }
import ./storage { Registers }

// How many lanes of a batch are in use. The others are computed too, but never stored.
pub type Lanes = Int where 1 <= it <= lane_count

// `skipped` counts the instructions that its passes have branched over.
pub spec data Batch { rows: Rows, registers: Registers, memory: Memory, seed: u64, skipped: Int }

pub spec fn batch_of(state: State, skipped: Int) -> Batch {
  State { rows, registers, memory, gauge } = state
  Batch { rows, registers, memory, seed: gauge.seed, skipped }
}

// Whether r0 and its row are zero.
pub spec fn Batch.is_clean(self) -> Bool {
  @registers[0] == 0 and every k in 0..lane_count { @rows[0][k] == 0 }
}

pub spec fn Batch.after_steps(self, steps: [Step], lanes: Lanes) -> Batch {
  last = steps.last() else return self
  @after_steps(steps[..steps.size - 1], lanes).after_step(last, lanes)
}

pub spec fn Batch.after_step(self, step: Step, lanes: Lanes) -> Batch {
  var next = self
  match step {
    :spread(start, _) => next.rows[start.register] = @row_for(step, lanes)
    :compute(_, to, _, _)
      | :load_run(to, _)
      | :load_each(to, _)
      | :sense_run(to, _)
      | :sense_each(to, _) => next.rows[to] = @row_for(step, lanes)
    :store_run(source, start) =>
      next.memory = stored(@memory, @run_from(start), @rows[source], lanes)
    :store_each(source, address) =>
      next.memory = stored(@memory, @row_of(address), @rows[source], lanes)
    :sum(to, term, sign) => next.registers[to] = summed(@registers[to], @row_of(term), sign, lanes)
    :peak(to, source, order) => {
      next.registers[to] = peak_of(@registers[to], @rows[source], order, lanes)
      next.skipped += lanes - peaks_taken(@registers[to], @rows[source], order, lanes)
    }
    :keep(register) => next.registers[register] = @rows[register][lanes - 1]
    :count(counter, stride) => next.registers[counter] = counted(@registers[counter], stride, lanes)
  }

  next
}

// What a step that fills a row puts in lane k.
pub spec fn Batch.word_for(self, step: Step, lanes: Lanes, k: Int) -> i32 {
  require 0 <= k < lane_count

  match step {
    :spread(start, stride) => counted(value_of(start, @registers), stride, k)
    :compute(:div | :rem, _, _, _) if k >= lanes => 0
    :compute(operation, _, source, operand) =>
      operation.apply(@rows[source][k], @row_of(operand)[k])
    :load_run(_, start) => @memory[address_of(@run_from(start)[k])]
    :load_each(_, address) => @memory[address_of(@row_of(address)[k])]
    :sense_run(_, start) => gauge.reading(@seed, u32.wrap(@run_from(start)[k]))
    :sense_each(_, number) => gauge.reading(@seed, u32.wrap(@row_of(number)[k]))
    else => 0
  }
}

pub spec fn Batch.row_for(self, step: Step, lanes: Lanes) -> Row {
  opaque

  claim every k in 0..lane_count { result[k] == @word_for(step, lanes, k) }

  var row: Row = [0; lane_count]
  for k in 0..lane_count { row[k] = @word_for(step, lanes, k) }
  row
}

pub spec fn Batch.row_of(self, operand: Operand) -> Row {
  opaque

  claim every k in 0..lane_count { result[k] == @rows[operand.register][k] +% operand.constant }

  var row = @rows[operand.register]
  for k in 0..lane_count { row[k] = row[k] +% operand.constant }
  row
}

pub spec fn Batch.run_from(self, start: Operand) -> Row {
  opaque

  claim every k in 0..lane_count { result[k] == counted(value_of(start, @registers), 1, k) }

  var row: Row = [0; lane_count]
  for k in 0..lane_count { row[k] = counted(value_of(start, @registers), 1, k) }
  row
}

// Each of these does the work of the first n lanes, in order.

pub spec fn counted(start: i32, stride: i32, n: Int) -> i32 { i32.wrap(start + n * stride) }

pub spec fn stored(memory: Memory, addresses: Row, words: Row, n: Int) -> Memory {
  if n <= 0 or n > lane_count { return memory }
  var next = stored(memory, addresses, words, n - 1)
  next[address_of(addresses[n - 1])] = words[n - 1]
  next
}

pub spec fn summed(start: i32, terms: Row, sign: i32, n: Int) -> i32 {
  if n <= 0 or n > lane_count { return start }
  summed(start, terms, sign, n - 1) +% sign *% terms[n - 1]
}

pub spec fn peak_of(start: i32, values: Row, order: Order, n: Int) -> i32 {
  if n <= 0 or n > lane_count { return start }
  earlier = peak_of(start, values, order, n - 1)
  if order.holds(earlier, values[n - 1]) { values[n - 1] } else { earlier }
}

pub spec fn peaks_taken(start: i32, values: Row, order: Order, n: Int) -> Int {
  claim 0 <= result <= max(n, 0)

  if n <= 0 or n > lane_count { return 0 }
  is_taken = order.holds(peak_of(start, values, order, n - 1), values[n - 1])
  peaks_taken(start, values, order, n - 1) + Int(is_taken)
}
