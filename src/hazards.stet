// Puts a checkpoint between every read and any later write that may overwrite what it read. A
// region with no such pair reads the same words each time it's run, so it's safe to repeat.
//
// It starts with more checkpoints than it needs, and takes away each that it can do without, so the
// code is safe after every step. Those in the deepest loops are tried first, since they cost most.
import graph { Graph }
import ./accesses { Access }
import ./flow
import ./interval { Interval }
import ./isa { Instruction }

// The new checkpoints don't name any registers yet.
pub fn separate(code: [Instruction]) -> List<Instruction> {
  padded = with_candidates(code)
  depths = flow.loop_depths(padded)
  var regions = Regions(padded)
  for at in List.filled_by(padded.size, at => at).sorted_by(at => -depths[at]) {
    if regions.is_boundary[at] { regions.is_boundary[at] = regions.is_needed(at) }
  }

  flow.splice(padded, at => {
    if padded[at] is :checkpoint(_) and not regions.is_boundary[at] { [] } else { [padded[at]] }
  })
}

// Adds a checkpoint before every store, which is enough by itself. It also adds one on each way
// into a loop, which can stand in for those inside when the reads that they guard are outside.
fn with_candidates(code: [Instruction]) -> List<Instruction> {
  depths = flow.loop_depths(code)
  loops = flow.loops(code)
  flow.splice(code, at => {
    var replacement = List<Instruction>()
    jumps_into_loop = code[at].target() is some(target) and depths[target] > depths[at]
    if code[at] is :store(_, _) or jumps_into_loop { replacement.push(:checkpoint(0)) }
    replacement.push(code[at])
    if code[at].falls_through() and loops.has(at + 1) { replacement.push(:checkpoint(0)) }
    replacement
  })
}

type Regions {
  forward: Graph,
  backward: Graph,
  accesses: List<Access>,
  is_boundary: List<Bool>,
  is_marked: List<Bool>,  // Scratch space, which is all false between searches.
}

fn Regions.new(code: [Instruction]) -> Regions {
  forward = flow.graph_of(code)
  Regions {
    backward: forward.reversed(),
    forward,
    accesses: accesses.find(code),
    is_boundary: code.map(instruction => instruction is :checkpoint(_)),
    is_marked: List.filled(code.size, false),
  }
}

// Whether this boundary is all that stands between some read and a write that may overwrite it.
fn Regions.is_needed(edit self, boundary: Int) -> Bool {
  writes = reach(@forward, boundary, @is_boundary, edit @is_marked)
    .filter_map(at => if @accesses[at] is :writes(addresses) { addresses } else { none })
  if writes.is_empty() { return false }

  // Sorting all of a long region's reads is slow, and few are anywhere near these writes.
  var extent = writes[0]
  for addresses in writes { extent = extent.union(addresses) }
  reads = reach(@backward, boundary, @is_boundary, edit @is_marked).filter_map(at => {
    if @accesses[at] is :reads(addresses) and addresses.overlaps(extent) { addresses } else { none }
  })

  any_overlap(reads, writes)
}

// The instructions that the edges lead to from `start`, short of any other boundary.
fn reach(edges: Graph, start: Int, is_boundary: [Bool], edit is_marked: [Bool]) -> List<u32> {
  // allow(slow-guard): the list that's checked has one item.
  reached = edges.mark_reached(edit is_marked, [start], (_, next) => not is_boundary[next])
  for at in reached { is_marked[at] = false }
  reached
}

fn any_overlap(reads: [Interval], writes: [Interval]) -> Bool {
  claim result == any x in reads {
    any y in writes { x.overlaps(y) }
  }

  (xs, ys) = (reads.sorted_by(x => x.low), writes.sorted_by(y => y.low))
  var i = 0, j = 0
  while i < xs.size and j < ys.size {
    invariant every a in 0..xs.size {
      every b in 0..ys.size {
        if a < i or b < j { not xs[a].overlaps(ys[b]) }
      }
    }

    if xs[i].overlaps(ys[j]) { return true }
    if xs[i].high < ys[j].low { i += 1 } else { j += 1 }
  }

  false
}
