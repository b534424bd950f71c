// A set of addresses.
import ./interval { Interval }

// Has a bit for each address, in blocks of 64 that go as far as the highest.
pub type Words { blocks: List<u64> }

pub fn Words.new() -> Words { Words { blocks: [] } }

pub fn Words.add(edit self, added: Interval) {
  @blocks.grow_to(added.high / 64 + 1, 0)
  for block in added.low / 64..=added.high / 64 { @blocks[block] |= bits_in(block, added) }
}

pub fn Words.overlap(self, other: Interval) -> Bool {
  for block in other.low / 64..min(other.high / 64 + 1, @blocks.size) {
    if @blocks[block] & bits_in(block, other) != 0 { return true }
  }

  false
}

fn bits_in(block: Int, addresses: Interval) -> u64 {
  (first, last) = (max(addresses.low - 64 * block, 0), min(addresses.high - 64 * block, 63))
  (u64.max_value() <<% first) & (u64.max_value() >> (63 - last))
}

test "a set overlaps just what its parts do" (parts: List<(u8, u8)>, last: (u8, u8)) {
  var words = Words()
  (start, longest): (i32, i32) = each((0, 8), (0, 256), (65_000, 256))
  other = Interval { low: start + last.0, high: start + last.0 + last.1 % longest }
  runs = parts.map(((low, size)) => Interval {
    low: start + low,
    high: start + low + size % (4 * longest),
  })

  for run in runs { words.add(run) }
  expect words.overlap(other) == runs.any(run => run.overlaps(other))
}
