// Lemmas for the claims in sweep.stet.
part of sweep

proof fn sign_comes_out(start: i32, terms: Row, sign: i32, n: Int) {
  require 0 <= n <= lane_count
  claim summed(start, terms, sign, n) == start +% sign *% summed(0, terms, 1, n)

  if n > 0 { sign_comes_out(start, terms, sign, n - 1) }
}

spec fn is_highest(word: i32, start: i32, keys: Row, n: Int) -> Bool {
  0 <= n <= lane_count
    and word >= start
    and (every k in 0..n { word >= keys[k] })
    and (word == start or any k in 0..n { word == keys[k] })
}

proof fn peak_is_highest(start: i32, values: Row, order: Order, keys: Row, n: Int) {
  require 0 <= n <= lane_count, every k in 0..lane_count { keys[k] == values[k] ^ order.flip }
  claim is_highest(peak_of(start, values, order, n) ^ order.flip, start ^ order.flip, keys, n)

  if n > 0 { peak_is_highest(start, values, order, keys, n - 1) }
}

proof fn bits_count_peaks(start: i32, values: Row, order: Order, taken: u32, n: Int) {
  require 0 <= n <= lane_count
  require every k in 0..lane_count {
    has_bit32(taken, k) == order.holds(peak_of(start, values, order, k), values[k])
  }

  claim (taken & ((u32(1) << n) - 1)).count_ones() == peaks_taken(start, values, order, n)

  if n > 0 {
    bits_count_peaks(start, values, order, taken, n - 1)
    one_more_bit(taken, n - 1)
  }
}

proof fn one_more_bit(bits: u32, n: Int) {
  require 0 <= n < lane_count
  claim (bits & ((u32(1) << (n + 1)) - 1)).count_ones()
    == (bits & ((u32(1) << n) - 1)).count_ones() + Int(has_bit32(bits, n)) by bits
}

proof fn run_is_stored(memory: Memory, addresses: Row, words: Row, first: Int, n: Int) {
  require 0 <= n <= lane_count, every k in 0..lane_count { address_of(addresses[k]) == first + k }
  claim every at in 0..memory_words {
    stored(memory, addresses, words, n)[at]
      == if first <= at < first + n { words[at - first] } else { memory[at] }
  }

  if n > 0 { run_is_stored(memory, addresses, words, first, n - 1) }
}
