// Made-up readings from a 12-bit strain gauge: the deck's sway, passing vehicles, and noise.
import splitmix

pub const max_reading = 4095

const at_rest = 2048
const sway_period = 128
const crossing_period = 1024

// A reading depends only on the seed and its number, so taking it again gives the same value.
pub fn reading(seed: u64, number: u32) -> i32 {
  claim 0 <= result <= max_reading

  sway = 6 * triangle(number, sway_period) - 192

  // About half of the crossings have a vehicle, whose load peaks at midspan.
  weight = max(random_byte(~seed, number / crossing_period) - 128, 0)
  vehicle = weight * triangle(number, crossing_period) / 64

  noise = random_byte(seed, number) / 8 - 16
  i32(at_rest + sway + vehicle + noise)
}

// Rises from 0 to half the period, and falls back.
inline fn triangle(number: u32, period: Int) -> Int {
  phase = Int(number) % period
  min(phase, period - phase)
}

fn random_byte(seed: u64, number: u32) -> Int {
  Int(splitmix.mix(seed +% u64(number) *% splitmix.increment) >> 56)
}
