// Runs a planned loop's passes side by side, a batch of up to sixteen at a time.
part proofs/sweep

import ./batch { Batch, Lanes, batch_of, counted, peak_of, peaks_taken, stored, summed }
import ./charge { Firmware, Point }
import ./gauge
import ./isa { Memory, Operand, Operation, Register, Row }
import ./isa { address_of, lane_count, memory_words, register_count }
import ./laps { a_batch_is_allowed, after_batch, at_bottom, at_top, goes_on, has_room, is_at_loop }
import ./plan { Order, Plan, Step, Test }
import ./state { Rows, State }
import ./storage { Registers }

// The cycles that a sweep took, and the polls among them.
pub data Swept { cycles: Int, polls: Int }

// Runs passes from the loop's first instruction, for as long as it's sure that the loop goes on,
// its poll is skipped and there's power for its store. It stops just before the last pass's branch.
pub simd fn run(
  plan: Plan,
  left: Int,
  timer: Int,
  edit state: State,
  firmware: ProofOnly<Firmware>,
  start: ProofOnly<Point>,
) -> Swept {
  spec is_ready = is_at_loop(plan, firmware, start)
    and (old state).is_clean()
    and (old state).is_at(start)
    and (left, timer) == (start.left, start.timer)
  require left > plan.store_offset
  claim if is_ready { state.is_clean() and state.gauge.seed == start.seed }
  claim if is_ready {
    firmware.allows(
      start,
      start.moved(state.core(start.core.at + plan.size - 1), result.cycles, result.polls),
    )
  }

  // Another pass may start if those before it have taken no more than this.
  var room = left - plan.store_offset - 1, poll_cycles = 0
  if plan.poll_limit is some(limit) {
    room = min(room, max(limit + 1 - timer, 0))
    poll_cycles = 1
  }

  pass_cycles = plan.size + poll_cycles
  sure_passes = fewest_passes(plan.test, state.registers)
  var passes = 0, cycles = 0
  while passes < sure_passes and cycles <= room {
    invariant if is_ready {
      has_swept(plan, firmware, start, batch_of(state, 0), passes, cycles, sure_passes)
    }

    var lanes = Lanes(min(sure_passes - passes, lane_count))
    if (lanes - 1) * pass_cycles > room - cycles { lanes = (room - cycles) / pass_cycles + 1 }
    proof if is_ready {
      sweeps_on(plan, firmware, start, batch_of(state, 0), passes, cycles, sure_passes, lanes)
    }

    cycles += lanes * pass_cycles - run_batch(plan, lanes, edit state)
    passes += lanes
  }

  Swept { cycles: cycles - poll_cycles - 1, polls: (passes - 1) * poll_cycles }
}

// Returns how many instructions were skipped.
inline fn run_batch(plan: Plan, lanes: Lanes, edit state: State) -> Int {
  claim batch_of(state, result) == after_batch(plan, batch_of(old state, 0), lanes)

  var skipped = 0
  for done, step in plan.steps {
    invariant batch_of(state, skipped)
      == batch_of(old state, 0).after_steps(plan.steps[..done], lanes)

    skipped += run_step(step, lanes, edit state)
  }

  count(plan.test.counter.register, plan.test.stride, lanes, edit state.registers)
  skipped
}

// How many passes there will be at least, including this one.
inline fn fewest_passes(test: Test, r: Registers) -> Int {
  claim if test.order.suits(test.stride) { result >= 1 and goes_on(test, r, result - 1) }

  Test { stride, order, .. } = test
  (counter, limit) = (value_of(test.counter, r) ^ order.flip, value_of(test.limit, r) ^ order.flip)
  gap = max(Int(limit) - counter + Int(order.or_equal), 0)
  proof if order.suits(stride) { gap_lasts(test, r, gap) }
  1 + if stride is 1 | -1 { gap } else { gap.ceil_div(Int(stride).abs()) }
}

inline fn value_of(operand: Operand, r: Registers) -> i32 {
  r[operand.register] +% operand.constant
}

inline fn count(counter: Register, stride: i32, lanes: Lanes, edit r: Registers) {
  claim r == (old r).with_item_at(counter, counted(old r[counter], stride, lanes))

  r[counter] = r[counter] +% stride *% i32(lanes)
}

// Returns how many instructions were skipped.
inline fn run_step(step: Step, lanes: Lanes, edit state: State) -> Int {
  claim batch_of(state, result) == batch_of(old state, 0).after_step(step, lanes)

  seed = state.gauge.seed
  edit r = state.registers
  edit rows = state.rows
  edit memory = state.memory
  match step {
    :spread(start, stride) => rows[start.register] = counting(value_of(start, r), stride)
    :compute(operation, to, source, operand) =>
      rows[to] = apply(operation, rows[source], row_of(operand, rows), lanes)
    :load_run(to, start) => rows[to] = load_run(memory, value_of(start, r))
    :store_run(source, start) => store_run(edit memory, value_of(start, r), rows[source], lanes)
    :sense_run(to, start) => rows[to] = state.gauge.read_row(u32.wrap(value_of(start, r)))
    :load_each(to, address) => rows[to] = load_each(memory, row_of(address, rows))
    :store_each(source, address) =>
      store_each(edit memory, row_of(address, rows), rows[source], lanes)
    :sense_each(to, number) => rows[to] = sense_each(seed, row_of(number, rows))
    :sum(to, term, sign) => r[to] = add_up(r[to], row_of(term, rows), sign, lanes)
    :peak(to, source, order) => return lanes - raise_peak(edit r[to], rows[source], order, lanes)
    :keep(register) => r[register] = rows[register][lanes - 1]
    :count(counter, stride) => count(counter, stride, lanes, edit r)
  }

  0
}

inline fn row_of(operand: Operand, rows: Rows) -> Row {
  claim every k in 0..lane_count { result[k] == rows[operand.register][k] +% operand.constant }

  var row = rows[operand.register]
  for k in 0..lane_count { row[k] = row[k] +% operand.constant }
  row
}

inline fn counting(start: i32, stride: i32) -> Row {
  claim every k in 0..lane_count { result[k] == counted(start, stride, k) }

  var row: Row = [0; lane_count]
  for k in 0..lane_count { row[k] = start +% i32(k) *% stride }
  row
}

// Naming the operation in each arm gives each a vector loop of its own.
inline fn apply(operation: Operation, x: Row, y: Row, lanes: Lanes) -> Row {
  claim every k in 0..lane_count {
    result[k]
      == if k >= lanes and operation is :div | :rem { 0 } else { operation.apply(x[k], y[k]) }
  }

  match operation {
    :add => apply_to_each(:add, x, y)
    :sub => apply_to_each(:sub, x, y)
    :mul => apply_to_each(:mul, x, y)
    :div | :rem => divide_each(operation, x, y, lanes)
    :bit_and => apply_to_each(:bit_and, x, y)
    :bit_or => apply_to_each(:bit_or, x, y)
    :bit_xor => apply_to_each(:bit_xor, x, y)
    :shl => apply_to_each(:shl, x, y)
    :shr => apply_to_each(:shr, x, y)
    :sar => apply_to_each(:sar, x, y)
  }
}

inline fn apply_to_each(operation: Operation, x: Row, y: Row) -> Row {
  var row: Row = [0; lane_count]
  for k in 0..lane_count { row[k] = operation.apply(x[k], y[k]) }
  row
}

// No processor has vectors for this, so it leaves out the lanes that aren't in use.
fn divide_each(operation: Operation, x: Row, y: Row, lanes: Lanes) -> Row {
  var row: Row = [0; lane_count]
  for k in 0..lanes { row[k] = operation.apply(x[k], y[k]) }
  row
}

inline fn add_up(start: i32, terms: Row, sign: i32, lanes: Lanes) -> i32 {
  claim result == summed(start, terms, sign, lanes)

  proof sign_comes_out(start, terms, sign, lanes)
  start +% sign *% sum(terms, lanes)
}

inline fn sum(terms: Row, lanes: Lanes) -> i32 {
  claim result == summed(0, terms, 1, lanes)

  var total: i32 = 0
  for k in 0..lane_count {
    invariant total == summed(0, terms, 1, min(k, lanes))

    total = total +% if i32(k) < i32(lanes) { terms[k] } else { 0 }
  }

  total
}

// Returns how many of the values became the peak in their turn.
inline fn raise_peak(edit peak: i32, values: Row, order: Order, lanes: Lanes) -> Int {
  claim peak == peak_of(old peak, values, order, lanes)
  claim result == peaks_taken(old peak, values, order, lanes)

  start = peak ^ order.flip
  var keys: Row = [0; lane_count]
  for k in 0..lane_count { keys[k] = values[k] ^ order.flip }

  // Each line doubles the number of earlier lanes that a lane has seen.
  var highest = max_with_earlier(keys, 1)
  highest = max_with_earlier(highest, 2)
  highest = max_with_earlier(highest, 4)
  highest = max_with_earlier(highest, 8)
  for k in 0..lane_count { highest[k] = max(highest[k], start) }

  prove every k in 0..lane_count { is_highest(highest[k], start, keys, k + 1) }
  prove every k in 0..lane_count {
    highest[k] == peak_of(peak, values, order, k + 1) ^ order.flip
  }

  var before: Row = [0; lane_count], above: u32 = 0, level: u32 = 0
  for k in 0..lane_count {
    before[k] = if k >= 1 { highest[k - 1] } else { start }
  }

  for k in 0..lane_count {
    invariant every j in 0..lane_count { has_bit32(above, j) == (j < k and keys[j] > before[j]) }

    above |= if keys[k] > before[k] { u32(1) << k } else { 0 }
  }

  for k in 0..lane_count {
    invariant every j in 0..lane_count { has_bit32(level, j) == (j < k and keys[j] >= before[j]) }

    level |= if keys[k] >= before[k] { u32(1) << k } else { 0 }
  }

  taken = if order.or_equal { level } else { above }
  proof bits_count_peaks(peak, values, order, taken, lanes)
  peak = highest[lanes - 1] ^ order.flip
  (taken & ((u32(1) << lanes) - 1)).count_ones()
}

inline fn max_with_earlier(row: Row, distance: Size) -> Row {
  claim every k in 0..lane_count { result[k] == max(row[max(k - distance, 0)], row[k]) }

  var earlier: Row = [0; lane_count]
  for k in 0..lane_count { earlier[k] = row[max(k - distance, 0)] }
  for k in 0..lane_count { earlier[k] = max(earlier[k], row[k]) }
  earlier
}

inline fn load_run(memory: Memory, start: i32) -> Row {
  claim every k in 0..lane_count { result[k] == memory[address_of(counted(start, 1, k))] }

  first = Int(address_of(start))
  if first > memory_words - lane_count { return load_each(memory, counting(start, 1)) }
  var row: Row = [0; lane_count]
  for k in 0..lane_count { row[k] = memory[first + k] }
  row
}

inline fn store_run(edit memory: Memory, start: i32, words: Row, lanes: Lanes) {
  claim memory == stored(old memory, counting(start, 1), words, lanes)

  first = Int(address_of(start))
  if first > memory_words - lane_count {
    return store_each(edit memory, counting(start, 1), words, lanes)
  }

  var row: Row = [0; lane_count]
  for k in 0..lane_count { row[k] = memory[first + k] }
  for k in 0..lane_count {
    row[k] = if i32(k) < i32(lanes) { words[k] } else { row[k] }
  }

  for k in 0..lane_count { memory[first + k] = row[k] }
  proof run_is_stored(old memory, counting(start, 1), words, first, lanes)
}

inline fn load_each(memory: Memory, addresses: Row) -> Row {
  var row: Row = [0; lane_count]
  for k in 0..lane_count { row[k] = memory[address_of(addresses[k])] }
  row
}

inline fn store_each(edit memory: Memory, addresses: Row, words: Row, lanes: Lanes) {
  claim memory == stored(old memory, addresses, words, lanes)

  for k in 0..lanes { memory[address_of(addresses[k])] = words[k] }
}

inline fn sense_each(seed: u64, numbers: Row) -> Row {
  var row: Row = [0; lane_count]
  for k in 0..lane_count { row[k] = gauge.reading(seed, u32.wrap(numbers[k])) }
  row
}
