// Puts a checkpoint between every read and any later write that may overwrite what it read. A
// region with no such pair reads the same words each time it's run, so it's safe to repeat.
//
// It starts with more checkpoints than it needs, and takes away each that it can do without, so the
// code is safe after every step. Those in the deepest loops are tried first, since they cost most.
import ./accesses { Access }
import ./flow
import ./interval { Interval }
import ./isa { Instruction }
import ./nesting { Loop, Nest }
import ./reads { Reads }
import ./search { Search }

// Takes code with no polls, and what each instruction of its bare code accesses. Any checkpoints
// that it has stay as they are. The new ones don't name any registers yet.
pub fn separate(code: [Instruction], access: [Access]) -> List<Instruction> {
  claim every instruction in result {
    if instruction is :checkpoint(named) { named == 0 or code.has(instruction) }
  }

  separate_within(code, access, Nest(code)).code
}

// `loops` has the innermost loop of each checkpoint that was added.
pub data Separated { code: List<Instruction>, loops: List<Loop> }

// The same for part of a program, whose loops can't be told from the part alone.
pub fn separate_within(code: [Instruction], access: [Access], nest: Nest) -> Separated {
  claim every instruction in result.code {
    if instruction is :checkpoint(named) { named == 0 or code.has(instruction) }
  }

  (padded, padded_nest) = with_candidates(code, nest)
  is_needed = needed_checkpoints(padded, accesses.among_saves(access, padded), padded_nest)
  var loops = List<Loop>()
  for at, instruction in padded {
    if instruction == undecided and is_needed[at] { loops.push(padded_nest.innermost[at]) }
  }

  separated = flow.splice(padded, at => {
    if padded[at] != undecided { return [padded[at]] }
    if is_needed[at] { [:checkpoint(0)] } else { [] }
  })

  Separated { code: separated, loops }
}

// Holds the place of a checkpoint that may be needed. As a poll, it can't be taken for the code's
// own.
const undecided = Instruction.poll(0, 0)

// Adds a candidate before every store, which is enough by itself. It also adds one at each loop's
// entrance, and before each branch that goes into a deeper loop. Those can stand in for the ones
// inside, when the reads that they guard are outside.
fn with_candidates(code: [Instruction], nest: Nest) -> (List<Instruction>, Nest) {
  claim every instruction in result.0 {
    if instruction is :checkpoint(_) { code.has(instruction) }
  }

  entrances = find_entrances(code, nest)
  var innermost = List<Loop>()
  padded = flow.splice_skipping(
    code,
    at => {
      var replacement = List<Instruction>()
      if entrances[at] is some(around) {
        replacement.push(undecided)
        innermost.push(around)
      }

      goes_deeper = code[at].target() is some(target) and nest.depth(target) > nest.depth(at)
      if code[at] is :store(_, _) or goes_deeper {
        replacement.push(undecided)
        innermost.push(nest.innermost[at])
      }

      replacement.push(code[at])
      innermost.push(nest.innermost[at])
      replacement
    },
    (from, to) => entrances[to] is not none and not nest.is_entry(from, to),
  )

  (padded, nest.with_innermost(innermost))
}

// An entrance is a place just ahead of an instruction where a loop is entered, which the loop
// itself can skip. So there's none if the loop runs on into that instruction from the line above.
// For each instruction that has one, this gives the innermost loop that the entrance is in.
fn find_entrances(code: [Instruction], nest: Nest) -> List<Loop?> {
  edges = flow.graph_of(code)
  var entrances = List<Loop?>.filled(code.size, none)
  for from in 0..code.size {
    for to in edges.successors(from) {
      runs_on_into_it = to > 0 and code[to - 1].falls_through() and not nest.is_entry(to - 1, to)
      if runs_on_into_it or not nest.is_entry(from, to) { continue }
      around = nest.around_both(from, to)
      entrances[to] = min(entrances[to] else around, around)
    }
  }

  entrances
}

// Keeps each candidate that's all that stands between a read and a write that may overwrite it.
fn needed_checkpoints(code: [Instruction], access: [Access], nest: Nest) -> List<Bool> {
  depths_by_layout = nesting.depths_by_layout(code)
  var sieve = Sieve(code, access), candidates = List<Int>()
  for at, instruction in code {
    if instruction == undecided { candidates.push(at) }
  }

  // Going by layout as well lets one at a loop's entrance serve all of its ways out.
  candidates.sort_by(at => (-nest.depth(at), -depths_by_layout[at]))
  for level in candidates.chunks_by(at => nest.depth(at)) {
    // One before a branch to an entrance may serve the branch's other side too. So if it could
    // stand in for the entrance, both wait for the rest. The entrance goes last, and stays if
    // either would do.
    var before_branches = List<Int>(), awaited = List<Int>()
    for at in level {
      if is_entrance(code, nest, at) and sieve.is_guarded_branch_target(at) {
        awaited.push(at)
      } else if code[at + 1].target() is some(to) and is_entrance(code, nest, to) {
        if not sieve.try_to_drop(at, standing_in_for: to) { before_branches.push(at) }
      } else {
        _ = sieve.try_to_drop(at)
      }
    }

    for at in before_branches + awaited { _ = sieve.try_to_drop(at) }
  }

  sieve.is_boundary
}

fn is_entrance(code: [Instruction], nest: Nest, at: Int) -> Bool {
  code[at] == undecided and nest.is_entry(at, at + 1)
}

type Sieve {
  code: [Instruction],
  access: [Access],
  is_boundary: List<Bool>,
  behind: Search,
  ahead: Search,
  reads: Reads = Reads(),  // Those that `behind` has reached.
}

fn Sieve.new(code: [Instruction], access: [Access]) -> Sieve {
  edges = flow.graph_of(code)
  is_boundary = code.map(instruction => instruction.can_save())
  Sieve { code, access, is_boundary, behind: Search(edges.reversed()), ahead: Search(edges) }
}

// Whether some branch to this position still has a candidate before it.
fn Sieve.is_guarded_branch_target(self, at: Int) -> Bool {
  @behind.edges.successors(at).any(from => {
    from > 0
      and @code[from].target() == at
      and @code[from - 1] == undecided
      and @is_boundary[from - 1]
  })
}

// Takes the candidate away, unless a write after it, or after the one that it's standing in for,
// may overwrite a read before it.
fn Sieve.try_to_drop(edit self, candidate: Int, standing_in_for: Int? = none) -> Bool {
  // If the last candidate was taken away and leads to this one, all that was behind it is behind
  // this one too. Carrying on from there saves searching a long region again for every store.
  if not @behind.edges.successors(candidate).any(previous => @ahead.is_reached[previous]) {
    @behind.clear()
    @reads = Reads()
  }

  var writes = List<Interval>()
  if standing_in_for is some(other) { writes = @search_ahead(other) }
  writes = @search_ahead(candidate) + writes

  // One hazard is enough, and it's usually with the nearest write.
  (access, nearest) = (@access, writes.first())
  found = @behind.extend(candidate, @is_boundary, at => {
    access[at] is :reads(addresses) and nearest is some(written) and addresses.overlaps(written)
  })

  for at in found {
    if access[at] is :reads(addresses) { @reads.add(addresses) }
  }

  if @reads.overlap(writes) { @ahead.clear() } else { @is_boundary[candidate] = false }
  not @is_boundary[candidate]
}

// Starts a new search, and returns the writes that it finds.
fn Sieve.search_ahead(edit self, start: Int) -> List<Interval> {
  @ahead.clear()
  found = @ahead.extend(start, @is_boundary, _ => false)
  found.filter_map(at => if @access[at] is :writes(addresses) { addresses } else { none })
}
