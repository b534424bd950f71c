// Puts a checkpoint between every read and any later write that may overwrite what it read. A
// region with no such pair reads the same words each time it's run, so it's safe to repeat.
//
// It starts with more checkpoints than it needs, and takes away each that it can do without, so the
// code is safe after every step. Those in the deepest loops are tried first, since they cost most.
import graph { Graph }
import ./accesses { Access }
import ./flow
import ./interval { Interval }
import ./isa { Instruction }

// Takes code with no polls, and what each instruction of its bare code accesses. Any checkpoints
// that it has stay as they are. The new ones don't name any registers yet.
pub fn separate(code: [Instruction], access: [Access]) -> List<Instruction> {
  claim every instruction in result {
    if instruction is :checkpoint(named) { named == 0 or code.has(instruction) }
  }

  padded = with_candidates(code)
  is_needed = needed_checkpoints(padded, accesses.among_saves(access, padded))
  flow.splice(padded, at => {
    if padded[at] != undecided { return [padded[at]] }
    if is_needed[at] { [:checkpoint(0)] } else { [] }
  })
}

// Holds the place of a checkpoint that may be needed. As a poll, it can't be taken for the code's
// own.
const undecided = Instruction.poll(0, 0)

// Adds a candidate before every store, which is enough by itself. It also adds one on each way
// into a loop, which can stand in for those inside when the reads that they guard are outside.
fn with_candidates(code: [Instruction]) -> List<Instruction> {
  claim every instruction in result {
    if instruction is :checkpoint(_) { code.has(instruction) }
  }

  depths = flow.loop_depths(code)
  loops = flow.loops(code)
  flow.splice(code, at => {
    var replacement = List<Instruction>()
    jumps_into_loop = code[at].target() is some(target) and depths[target] > depths[at]
    if code[at] is :store(_, _) or jumps_into_loop { replacement.push(undecided) }
    replacement.push(code[at])
    if code[at].falls_through() and loops.has(at + 1) { replacement.push(undecided) }
    replacement
  })
}

// Keeps each candidate that's all that stands between a read and a write that may overwrite it.
fn needed_checkpoints(code: [Instruction], access: [Access]) -> List<Bool> {
  (edges, depths) = (flow.graph_of(code), flow.loop_depths(code))
  var is_boundary = code.map(instruction => instruction.can_save())
  var behind = Search(edges.reversed()), ahead = Search(edges), reads = List<Interval>()
  var candidates = List<Int>()
  for at, instruction in code {
    if instruction == undecided { candidates.push(at) }
  }

  candidates.sort_by(at => -depths[at])
  for candidate in candidates {
    // If the last candidate was taken away and leads to this one, all that was behind it is behind
    // this one too. Carrying on from there saves searching a long region again for every store.
    if not behind.edges.successors(candidate).any(previous => ahead.is_reached[previous]) {
      behind.clear()
      reads.clear()
    }

    for at in behind.extend(candidate, is_boundary) {
      if access[at] is :reads(addresses) { reads.push(addresses) }
    }

    ahead.clear()
    writes = ahead.extend(candidate, is_boundary)
      .filter_map(at => if access[at] is :writes(addresses) { addresses } else { none })
    if may_overwrite(reads, writes) { ahead.clear() } else { is_boundary[candidate] = false }
  }

  is_boundary
}

// The instructions that some edges have led to.
type Search { edges: Graph, is_reached: List<Bool>, reached: List<u32> = [] }

fn Search.new(take edges: Graph) -> Search {
  Search { is_reached: List.filled(edges.node_count, false), edges }
}

// Follows the edges from `start`, short of any other boundary, and returns what's newly reached.
fn Search.extend(edit self, start: Int, is_boundary: [Bool]) -> List<u32> {
  // allow(slow-guard): the list that's checked has one item.
  found = @edges.mark_reached(edit @is_reached, [start], (_, next) => not is_boundary[next])
  @reached.extend(found)
  found
}

fn Search.clear(edit self) {
  for at in @reached { @is_reached[at] = false }
  @reached.clear()
}

fn may_overwrite(reads: [Interval], writes: [Interval]) -> Bool {
  claim result == any x in reads {
    any y in writes { x.overlaps(y) }
  }

  // Sorting all of a long region's reads is slow, and few are anywhere near these writes.
  var extent = writes.first() else return false
  for at, addresses in writes {
    invariant every y in writes[..at] { extent.low <= y.low and y.high <= extent.high }

    extent = extent.union(addresses)
  }

  any_overlap(reads.filter(addresses => addresses.overlaps(extent)), writes)
}

fn any_overlap(reads: [Interval], writes: [Interval]) -> Bool {
  claim result == any x in reads {
    any y in writes { x.overlaps(y) }
  }

  (xs, ys) = (reads.sorted_by(x => x.low), writes.sorted_by(y => y.low))
  var i = 0, j = 0
  while i < xs.size and j < ys.size {
    invariant every a in 0..xs.size {
      every b in 0..ys.size {
        if a < i or b < j { not xs[a].overlaps(ys[b]) }
      }
    }

    if xs[i].overlaps(ys[j]) { return true }
    if xs[i].high < ys[j].low { i += 1 } else { j += 1 }
  }

  false
}
