// Made-up readings from a 12-bit strain gauge: the deck's sway, passing vehicles, and noise.
import splitmix
import ./isa { Row, lane_count }

pub const max_reading = 4095

const at_rest = 2048
const sway_period = 128
const crossing_period = 1024

// A reading depends only on the seed and its number, so taking it again gives the same value.
pub fn reading(seed: u64, number: u32) -> i32 {
  claim 0 <= result <= max_reading

  sway = 6 * triangle(number, sway_period) - 192

  // About half of the crossings have a vehicle, whose load peaks at midspan.
  weight = max(random_byte(~seed, number / crossing_period) - 128, 0)
  vehicle = weight * triangle(number, crossing_period) / 64

  noise = random_byte(seed, number) / 8 - 16
  i32(at_rest + sway + vehicle + noise)
}

// Rises from 0 to half the period, and falls back.
inline fn triangle(number: u32, period: Int) -> Int {
  phase = Int(number) % period
  min(phase, period - phase)
}

fn random_byte(seed: u64, number: u32) -> Int {
  Int(splitmix.mix(seed +% u64(number) *% splitmix.increment) >> 56)
}

// Whether these are the readings from number `first` on.
pub spec fn are_readings(words: [i32], seed: u64, first: u32) -> Bool {
  every k in 0..words.size { words[k] == reading(seed, u32.wrap(first + k)) }
}

// The readings in one crossing share a vehicle, which saves a hash.
inline fn row_from(seed: u64, first: u32) -> Row {
  claim are_readings(result, seed, first)

  var row: Row = [0; lane_count]
  phase = i32(first % crossing_period)
  if phase > crossing_period - lane_count { return row_across_crossings(seed, first) }

  weight = i32(max(random_byte(~seed, first / crossing_period) - 128, 0))
  start = seed +% u64(first) *% splitmix.increment
  for k in 0..lane_count {
    invariant every j in 0..k { row[j] == random_byte(seed, u32(first + j)) / 8 }

    proof increments_add_up(seed, first, k)
    row[k] = i32(splitmix.mix(start +% lane_increments[k]) >> 59)
  }

  for k in 0..lane_count {
    invariant every j in 0..k { row[j] == reading(seed, u32(first + j)) }
    invariant every j in k..lane_count { row[j] == random_byte(seed, u32(first + j)) / 8 }

    (in_crossing, in_sway) = (phase + i32(k), (phase + i32(k)) & (sway_period - 1))
    sway = 6 * min(in_sway, sway_period - in_sway) - 192
    vehicle = (weight * min(in_crossing, crossing_period - in_crossing)) >> 6
    prove (first + k) / crossing_period == first / crossing_period
    prove in_crossing == (first + k) % crossing_period and in_sway == (first + k) % sway_period
    prove vehicle == weight * triangle(u32(first + k), crossing_period) / 64
    row[k] += at_rest + sway + vehicle - 16
    prove row[k] == reading(seed, u32(first + k))
  }

  row
}

const lane_increments = increments_by_lane()

fn increments_by_lane() -> [u64; lane_count] {
  var increments = [u64(0); lane_count]
  for k in 0..lane_count { increments[k] = u64(k) *% splitmix.increment }
  increments
}

proof fn increments_add_up(seed: u64, first: u32, k: Int) {
  require 0 <= k < lane_count, first + k <= u32.max_value()
  claim (seed +% u64(first) *% splitmix.increment) +% lane_increments[k]
    == seed +% u64(first + k) *% splitmix.increment
}

fn row_across_crossings(seed: u64, first: u32) -> Row {
  claim are_readings(result, seed, first)

  var row: Row = [0; lane_count]
  for k in 0..lane_count { row[k] = reading(seed, first +% u32(k)) }
  row
}

const log_size = 1024

// The log is moved only after this many misses in a row that are near each other, so a program that
// jumps about doesn't pay for a whole log each time.
const misses_per_move = 32
const misses_per_row = 4  // A whole row takes about as long as this many single readings.

// Most programs take their readings in order, so a block of them is worked out at once.
pub type Gauge {
  pub readonly seed: u64,
  first: u32,
  log: [i32; log_size],
  misses: Int = 0,
  last_miss: u32 = 0,
}
  claim are_readings(@log, @seed, @first)

pub fn Gauge.new(seed: u64) -> Gauge {
  claim result.seed == seed

  var log = [i32(0); log_size]
  fill_log(edit log, seed, 0)
  Gauge { seed, first: 0, log }
}

pub inline fn Gauge.read(edit self, number: u32) -> i32 {
  claim result == reading(@seed, number) and @seed == old @seed
  claim 0 <= result <= max_reading

  offset = number -% @first
  if offset < log_size { @log[offset] } else { @read_outside_log(number) }
}

pub inline fn Gauge.read_row(edit self, first: u32) -> Row {
  claim are_readings(result, @seed, first) and @seed == old @seed
  claim every word in result { 0 <= word <= max_reading }

  offset = Int(first -% @first)
  if offset > log_size - lane_count { return @read_row_outside_log(first) }
  var row: Row = [0; lane_count]
  for k in 0..lane_count { row[k] = @log[offset + k] }
  row
}

fn Gauge.read_outside_log(edit self, number: u32) -> i32 {
  @count_miss(number, 1)
  reading(@seed, number)
}

simd fn Gauge.read_row_outside_log(edit self, first: u32) -> Row {
  @count_miss(first, misses_per_row)
  row_from(@seed, first)
}

fn Gauge.count_miss(edit self, number: u32, misses: Int) {
  is_near = Int(i32.wrap(number -% @last_miss)).abs() < log_size
  @misses = if is_near { @misses + misses } else { 0 }
  @last_miss = number
  if @misses >= misses_per_move { @move_log(number) }
}

fn Gauge.move_log(edit self, number: u32) {
  (@first, @misses) = (number - number % lane_count, 0)
  fill_log(edit @log, @seed, @first)
}

simd fn fill_log(edit log: [i32; log_size], seed: u64, first: u32) {
  claim are_readings(log, seed, first)

  for at in 0..log_size by lane_count {
    row = row_from(seed, first +% u32(at))
    for k in 0..lane_count { log[at + k] = row[k] }
  }
}
