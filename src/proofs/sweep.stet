// Lemmas for the claims in sweep.stet.
part of sweep

import ../plain

proof fn sign_comes_out(start: i32, terms: Row, sign: i32, n: Int) {
  require 0 <= n <= lane_count
  claim summed(start, terms, sign, n) == start +% sign *% summed(0, terms, 1, n)

  if n > 0 { sign_comes_out(start, terms, sign, n - 1) }
}

spec fn is_highest(word: i32, start: i32, keys: Row, n: Int) -> Bool {
  0 <= n <= lane_count
    and word >= start
    and (every k in 0..n { word >= keys[k] })
    and (word == start or any k in 0..n { word == keys[k] })
}

proof fn bits_count_peaks(start: i32, values: Row, order: Order, taken: u32, n: Int) {
  require 0 <= n <= lane_count
  require every k in 0..lane_count {
    has_bit32(taken, k) == order.holds(peak_of(start, values, order, k), values[k])
  }

  claim (taken & ((u32(1) << n) - 1)).count_ones() == peaks_taken(start, values, order, n)

  if n > 0 {
    bits_count_peaks(start, values, order, taken, n - 1)
    one_more_bit(taken, n - 1)
  }
}

proof fn one_more_bit(bits: u32, n: Int) {
  require 0 <= n < lane_count
  claim (bits & ((u32(1) << (n + 1)) - 1)).count_ones()
    == (bits & ((u32(1) << n) - 1)).count_ones() + Int(has_bit32(bits, n)) by bits
}

proof fn run_is_stored(memory: Memory, addresses: Row, words: Row, first: Int, n: Int) {
  require 0 <= n <= lane_count, every k in 0..lane_count { address_of(addresses[k]) == first + k }
  claim every at in 0..memory_words {
    stored(memory, addresses, words, n)[at]
      == if first <= at < first + n { words[at - first] } else { memory[at] }
  }

  if n > 0 { run_is_stored(memory, addresses, words, first, n - 1) }
}

proof fn gap_lasts(test: Test, r: Registers, gap: Int) {
  spec counter = value_of(test.counter, r)
  spec flip = test.order.flip
  spec pace = Int(test.stride).abs()

  require test.order.suits(test.stride)
  require gap
    == max((value_of(test.limit, r) ^ flip) - (counter ^ flip) + Int(test.order.or_equal), 0)

  claim goes_on(test, r, gap.ceil_div(pace))

  prove every k in 0..gap.ceil_div(pace) {
    test.order.holds(counted(counter, test.stride, k), value_of(test.limit, r))
  } by {
    key_rises(counter, test.order, test.stride, k)
  }
}

proof fn key_rises(counter: i32, order: Order, stride: i32, k: Int) {
  spec key = (counter ^ order.flip) + k * Int(stride).abs()

  require order.suits(stride), k >= 0, key <= i32.max_value()

  claim counted(counter, stride, k) ^ order.flip == key

  if k > 0 {
    key_rises(counter, order, stride, k - 1)
    key_steps(counted(counter, stride, k - 1), order, stride)
  }
}

proof fn key_steps(counter: i32, order: Order, stride: i32) {
  spec key = (counter ^ order.flip) + Int(stride).abs()

  require order.suits(stride), key <= i32.max_value()

  claim (counter +% stride) ^ order.flip == key by bits
}

// What's true of a sweep between its batches.
spec fn has_swept(
  plan: Plan,
  firmware: Firmware,
  start: Point,
  now: Batch,
  passes: Int,
  cycles: Int,
  sure_passes: Int,
) -> Bool {
  (test, r) = (plan.test, start.core.registers)
  now.is_clean()
    and now.seed == start.seed
    and passes >= 0
    and cycles >= 0
    and plain.value_of(test.limit, now.registers) == plain.value_of(test.limit, r)
    and plain.value_of(test.counter, now.registers)
      == counted(plain.value_of(test.counter, r), test.stride, passes)
    and (if passes == 0 {
      cycles == 0
    } else {
      firmware.allows(start, at_bottom(plan, start, now.registers, now.memory, passes, cycles))
    })
    and if passes < sure_passes and has_room(plan, start, cycles) {
      firmware.allows(start, at_top(plan, start, now.registers, now.memory, passes, cycles))
    } else {
      true
    }
}

proof fn sweeps_on(
  plan: Plan,
  firmware: Firmware,
  start: Point,
  now: Batch,
  passes: Int,
  cycles: Int,
  sure_passes: Int,
  lanes: Lanes,
) {
  spec pass_cycles = plan.size + laps.poll_cycles(plan)
  spec end = after_batch(plan, now, lanes)
  spec taken = lanes * pass_cycles - end.skipped

  require is_at_loop(plan, firmware, start), now.skipped == 0
  require has_swept(plan, firmware, start, now, passes, cycles, sure_passes)
  require passes + lanes <= sure_passes, goes_on(plan.test, start.core.registers, sure_passes - 1)
  require has_room(plan, start, cycles + (lanes - 1) * pass_cycles)

  claim has_swept(
    plan,
    firmware,
    start,
    Batch { ..end, skipped: 0 },
    passes + lanes,
    cycles + taken,
    sure_passes,
  )

  top = at_top(plan, start, now.registers, now.memory, passes, cycles)
  counter = plain.value_of(plan.test.counter, start.core.registers)
  prove every k in 0..=lanes {
    counted(counted(counter, plan.test.stride, passes), plan.test.stride, k)
      == counted(counter, plan.test.stride, passes + k)
  }

  a_batch_is_allowed(plan, firmware, top, now, lanes)
  charge.moves_join(
    firmware,
    start,
    top,
    at_bottom(plan, start, end.registers, end.memory, passes + lanes, cycles + taken),
  )
  if passes + lanes < sure_passes and has_room(plan, start, cycles + taken) {
    charge.moves_join(
      firmware,
      start,
      top,
      at_top(plan, start, end.registers, end.memory, passes + lanes, cycles + taken),
    )
  }
}
