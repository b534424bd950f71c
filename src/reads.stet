// The addresses that a region has read, and whether some writes may overwrite any of them.
import ./interval { Interval }
import ./words { Words }

// Each read is in just one of two places, because neither is quick for every program. A list has
// to be gone through for each store, which is slow in a long region. A Words takes up to 1,024
// steps to add an uncertain address, which is slow if it's only compared a few times, as most are.
// So a read starts in the list, and is filed in the Words if the region goes on for long.
pub type Reads { recent: List<Interval>, filed: Words, comparisons: Int }

const comparisons_before_filing = 16

pub fn Reads.new() -> Reads { Reads { recent: [], filed: Words(), comparisons: 0 } }

pub fn Reads.add(edit self, addresses: Interval) { @recent.push(addresses) }

pub fn Reads.overlap(edit self, writes: [Interval]) -> Bool {
  @comparisons += 1
  if @comparisons % comparisons_before_filing == 0 { @file_recent() }
  writes.any(addresses => @filed.overlap(addresses)) or may_overwrite(@recent, writes)
}

fn Reads.file_recent(edit self) {
  for addresses in @recent { @filed.add(addresses) }
  @recent.clear()
}

fn may_overwrite(reads: [Interval], writes: [Interval]) -> Bool {
  claim result == any x in reads {
    any y in writes { x.overlaps(y) }
  }

  // Sorting all of a long region's reads is slow, and few are anywhere near these writes.
  var extent = writes.first() else return false
  for at, addresses in writes {
    invariant every y in writes[..at] { extent.low <= y.low and y.high <= extent.high }

    extent = extent.union(addresses)
  }

  any_overlap(reads.filter(addresses => addresses.overlaps(extent)), writes)
}

fn any_overlap(reads: [Interval], writes: [Interval]) -> Bool {
  claim result == any x in reads {
    any y in writes { x.overlaps(y) }
  }

  (xs, ys) = (reads.sorted_by(x => x.low), writes.sorted_by(y => y.low))
  var i = 0, j = 0
  while i < xs.size and j < ys.size {
    invariant every a in 0..xs.size {
      every b in 0..ys.size {
        if a < i or b < j { not xs[a].overlaps(ys[b]) }
      }
    }

    if xs[i].overlaps(ys[j]) { return true }
    if xs[i].high < ys[j].low { i += 1 } else { j += 1 }
  }

  false
}
