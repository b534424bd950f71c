// Takes candidates for a checkpoint away one at a time, so long as that leaves the code safe.
import ./accesses { Access }
import ./flow
import ./interval { Interval }
import ./isa { Instruction }
import ./reads { Reads }
import ./search { Search }

pub type Sieve {
  access: [Access],
  pub readonly is_boundary: List<Bool>,  // Whether each instruction still ends a region.
  behind: Search,
  ahead: Search,
  reads: Reads = Reads(),  // Those that `behind` has reached.
}

// Every checkpoint and poll starts as a boundary.
pub fn Sieve.new(code: [Instruction], access: [Access]) -> Sieve {
  edges = flow.graph_of(code)
  is_boundary = code.map(instruction => instruction.can_save())
  Sieve { access, is_boundary, behind: Search(edges.reversed()), ahead: Search(edges) }
}

// The instructions that can run just before this one.
pub fn Sieve.ways_into(self, at: Int) -> [u32] { @behind.edges.successors(at) }

// Takes the candidate away, unless a write after it may overwrite a read before it.
pub fn Sieve.try_to_drop(edit self, candidate: Int) {
  @start_on(candidate)
  @drop_unless_hazard(candidate, @writes_after(candidate))
}

// The same, but it also stays if it would be needed for the writes after the other one.
pub fn Sieve.drop_unless_it_could_replace(edit self, candidate: Int, other: Int) {
  @start_on(candidate)

  // The candidate's own search comes last, because `start_on` looks at what that reached.
  further = @writes_after(other)
  @drop_unless_hazard(candidate, @writes_after(candidate) + further)
}

// If the last candidate was taken away and leads to this one, all that was behind it is behind this
// one too. Carrying on from there saves searching a long region again for every store.
fn Sieve.start_on(edit self, candidate: Int) {
  if @ways_into(candidate).any(previous => @ahead.is_reached[previous]) { return }
  @behind.clear()
  @reads = Reads()
}

// Starts a new search ahead, as far as the next boundaries.
fn Sieve.writes_after(edit self, start: Int) -> List<Interval> {
  @ahead.clear()
  found = @ahead.extend(start, @is_boundary, _ => false)
  found.filter_map(at => if @access[at] is :writes(addresses) { addresses } else { none })
}

fn Sieve.drop_unless_hazard(edit self, candidate: Int, writes: [Interval]) {
  // One hazard is enough, and it's usually with the nearest write.
  (access, nearest) = (@access, writes.first())
  found = @behind.extend(candidate, @is_boundary, at => {
    access[at] is :reads(addresses) and nearest is some(written) and addresses.overlaps(written)
  })

  for at in found {
    if access[at] is :reads(addresses) { @reads.add(addresses) }
  }

  if @reads.overlap(writes) { @ahead.clear() } else { @is_boundary[candidate] = false }
}
