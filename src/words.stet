// A set of addresses.
import ./interval { Interval }

pub type Words { runs: List<Interval> }  // They're sorted, and no two overlap or touch.

pub fn Words.new() -> Words { Words { runs: [] } }

pub fn Words.add(edit self, added: Interval) {
  first = @runs.partition_point(run => Int(run.high) + 1 < added.low)
  end = @runs.partition_point(run => Int(run.low) - 1 <= added.high)
  var merged = added
  for run in @runs[first..end] { merged = merged.union(run) }
  @runs.remove_range(first, end)
  @runs.insert(first, merged)
}

pub fn Words.overlap(self, other: Interval) -> Bool {
  @runs.get(@runs.partition_point(run => run.high < other.low)) is some(run) and run.overlaps(other)
}

test "a set overlaps just what its parts do" (parts: List<(u8, u8)>, last: (u8, u8)) {
  var words = Words()
  other = Interval { low: last.0, high: i32(last.0) + last.1 % 8 }
  runs = parts.map(((low, size)) => Interval { low, high: i32(low) + size % 32 })
  for run in runs { words.add(run) }
  expect words.overlap(other) == runs.any(run => run.overlaps(other))
}
