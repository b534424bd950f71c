// Arithmetic on words that are only known to lie between two bounds. A result may be wider than it
// needs to be, but never leaves out a value that the machine could compute.
import ./isa { Condition, Operation, address_of, memory_words }

pub data Interval { low: i32, high: i32 } where low <= high

pub const any_word = Interval { low: i32.min_value(), high: i32.max_value() }
pub const any_address = Interval { low: 0, high: memory_words - 1 }

pub fn exactly(word: i32) -> Interval { Interval { low: word, high: word } }

pub fn Interval.has(self, value: Int) -> Bool { @low <= value <= @high }

pub fn Interval.union(self, other: Interval) -> Interval {
  Interval { low: min(@low, other.low), high: max(@high, other.high) }
}

pub fn Interval.includes(self, other: Interval) -> Bool {
  @low <= other.low and other.high <= @high
}

fn Interval.only_value(self) -> i32? {
  if @low == @high { @low } else { none }
}

// A result that may have wrapped could be any word.
fn between(low: Int, high: Int) -> Interval {
  require low <= high

  if low < any_word.low or high > any_word.high { return any_word }
  Interval { low: i32(low), high: i32(high) }
}

pub fn apply(operation: Operation, x: Interval, y: Interval) -> Interval {
  claim every left: i32 {
    every right: i32 {
      if x.has(left) and y.has(right) { result.has(operation.apply(left, right)) }
    }
  }

  if x.only_value() is some(left) and y.only_value() is some(right) {
    return exactly(operation.apply(left, right))
  }

  match (operation, y.only_value()) {
    (:add, _) => between(Int(x.low) + y.low, Int(x.high) + y.high)
    (:sub, _) => between(Int(x.low) - y.high, Int(x.high) - y.low)
    (:mul, _) if x.low >= 0 and y.low >= 0 => between(Int(x.low) * y.low, Int(x.high) * y.high)
    (:div, some(divisor)) if divisor > 0 => between(Int(x.low) / divisor, Int(x.high) / divisor)
    (:rem, _) if y.low > 0 => between(if x.low >= 0 { 0 } else { 1 - y.high }, y.high - 1)
    (:bit_and, _) if y.low >= 0 => between(0, y.high)
    (:bit_and, _) if x.low >= 0 => between(0, x.high)
    (:bit_or | :bit_xor, _) if x.low >= 0 and y.low >= 0 => between(0, Int(x.high) + y.high)
    (:shl, some(count)) => shift_left(x, count)
    (:sar, some(count)) => shift_right(x, count)
    (:shr, some(count)) if x.low >= 0 => shift_right(x, count)
    (:shr, some(count)) => between(0, u32.max_value() >> (count & 31))
    else => any_word
  }
}

fn shift_left(x: Interval, count: i32) -> Interval {
  factor = Int(1) << (count & 31)
  between(x.low * factor, x.high * factor)
}

fn shift_right(x: Interval, count: i32) -> Interval {
  between(x.low >> (count & 31), x.high >> (count & 31))
}

// Narrows x and y to the values for which the condition can hold. Returns none if there are none.
pub fn assume(condition: Condition, x: Interval, y: Interval) -> (Interval, Interval)? {
  match condition {
    :eq => (try x.limited_to(y.low, y.high), try y.limited_to(x.low, x.high))
    :ne => (try x.differing_from(y), try y.differing_from(x))
    :lt => assume_less(x, y)
    :ge => assume_at_least(x, y)
    :ltu if y.low >= 0 => assume_less(try x.limited_to(0, x.high), y)
    :geu if x.low >= 0 => assume_at_least(x, try y.limited_to(0, y.high))
    :ltu | :geu => (x, y)
  }
}

fn assume_less(x: Interval, y: Interval) -> (Interval, Interval)? {
  (try x.limited_to(x.low, Int(y.high) - 1), try y.limited_to(Int(x.low) + 1, y.high))
}

fn assume_at_least(x: Interval, y: Interval) -> (Interval, Interval)? {
  (try x.limited_to(y.low, x.high), try y.limited_to(y.low, x.high))
}

fn Interval.limited_to(self, low: Int, high: Int) -> Interval? {
  (first, last) = (max(low, Int(@low)), min(high, Int(@high)))
  if first <= last { between(first, last) } else { none }
}

fn Interval.differing_from(self, other: Interval) -> Interval? {
  if other.only_value() == @low { return @limited_to(Int(@low) + 1, @high) }
  if other.only_value() == @high { return @limited_to(@low, Int(@high) - 1) }
  self
}

// The addresses that these words can name. If they run past the end of memory, that's any address.
pub fn Interval.addresses(self) -> Interval {
  claim every word: i32 {
    if @has(word) { result.has(address_of(word)) }
  }

  first = Int(address_of(@low))
  last = first + @high - @low
  if last < memory_words { between(first, last) } else { any_address }
}

pub fn Interval.overlaps(self, other: Interval) -> Bool {
  @low <= other.high and other.low <= @high
}

pub proof fn results_are_covered(operation: Operation, xs: Interval, ys: Interval, x: i32, y: i32) {
  require xs.has(x), ys.has(y)

  claim apply(operation, xs, ys).has(operation.apply(x, y))
}

pub proof fn no_way_through_a_branch_is_lost(
  condition: Condition,
  xs: Interval,
  ys: Interval,
  x: i32,
  y: i32,
) {
  require xs.has(x), ys.has(y), condition.holds(x, y)

  claim assume(condition, xs, ys) is some((left, right)) and left.has(x) and right.has(y)
}

pub proof fn a_shared_address_is_seen(xs: Interval, ys: Interval, x: i32, y: i32) {
  require xs.has(x), ys.has(y), address_of(x) == address_of(y)

  claim xs.addresses().overlaps(ys.addresses())
}
