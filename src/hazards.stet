// Puts a checkpoint between every read and any later write that may overwrite what it read. A
// region with no such pair reads the same words each time it's run, so it's safe to repeat.
//
// It starts with more checkpoints than it needs, and takes away each that it can do without, so the
// code is safe after every step. Those in the deepest loops are tried first, since they cost most.
import ./accesses { Access }
import ./flow
import ./isa { Instruction }
import ./nesting { Loop, Nest }
import ./sieve { Sieve }

// Takes code with no polls, and what each instruction of its bare code accesses. Any checkpoints
// that it has stay as they are. The new ones don't name any registers yet.
pub fn separate(code: [Instruction], access: [Access]) -> List<Instruction> {
  claim every instruction in result {
    if instruction is :checkpoint(named) { named == 0 or code.has(instruction) }
  }

  separate_within(code, access, Nest(code)).code
}

// `loops` has the innermost loop of each checkpoint that was added.
pub data Separated { code: List<Instruction>, loops: List<Loop> }

// The same for part of a program, whose loops can't be told from the part alone.
pub fn separate_within(code: [Instruction], access: [Access], nest: Nest) -> Separated {
  claim every instruction in result.code {
    if instruction is :checkpoint(named) { named == 0 or code.has(instruction) }
  }

  (padded, padded_nest) = with_candidates(code, nest)
  is_needed = needed_checkpoints(padded, accesses.among_saves(access, padded), padded_nest)
  var loops = List<Loop>()
  for at, instruction in padded {
    if instruction == undecided and is_needed[at] { loops.push(padded_nest.innermost[at]) }
  }

  separated = flow.splice(padded, at => {
    if padded[at] != undecided { return [padded[at]] }
    if is_needed[at] { [:checkpoint(0)] } else { [] }
  })

  Separated { code: separated, loops }
}

// Holds the place of a checkpoint that may be needed. As a poll, it can't be taken for the code's
// own.
const undecided = Instruction.poll(0, 0)

// Adds a candidate before every store, which is enough by itself. It also adds one at each loop's
// entrance, and before each branch that goes into a deeper loop. Those can stand in for the ones
// inside, when the reads that they guard are outside.
fn with_candidates(code: [Instruction], nest: Nest) -> (List<Instruction>, Nest) {
  claim every instruction in result.0 {
    if instruction is :checkpoint(_) { code.has(instruction) }
  }

  entrances = find_entrances(code, nest)
  var innermost = List<Loop>()
  padded = flow.splice_skipping(
    code,
    at => {
      var replacement = List<Instruction>()
      if entrances[at] is some(around) {
        replacement.push(undecided)
        innermost.push(around)
      }

      goes_deeper = code[at].target() is some(target) and nest.depth(target) > nest.depth(at)
      if code[at] is :store(_, _) or goes_deeper {
        replacement.push(undecided)
        innermost.push(nest.innermost[at])
      }

      replacement.push(code[at])
      innermost.push(nest.innermost[at])
      replacement
    },
    (from, to) => entrances[to] is not none and not nest.is_entry(from, to),
  )

  (padded, nest.with_innermost(innermost))
}

// An entrance is a place just ahead of an instruction where a loop is entered, which the loop
// itself can skip. So there's none if the loop runs on into that instruction from the line above.
// For each instruction that has one, this gives the innermost loop that the entrance is in.
fn find_entrances(code: [Instruction], nest: Nest) -> List<Loop?> {
  edges = flow.graph_of(code)
  var entrances = List<Loop?>.filled(code.size, none)
  for from in 0..code.size {
    for to in edges.successors(from) {
      runs_on_into_it = to > 0 and code[to - 1].falls_through() and not nest.is_entry(to - 1, to)
      if runs_on_into_it or not nest.is_entry(from, to) { continue }
      around = nest.around_both(from, to)
      entrances[to] = min(entrances[to] else around, around)
    }
  }

  entrances
}

// Keeps each candidate that's all that stands between a read and a write that may overwrite it.
fn needed_checkpoints(code: [Instruction], access: [Access], nest: Nest) -> List<Bool> {
  var sieve = Sieve(code, access)
  candidates = deepest_first(code, nest)
  for level in candidates.chunks_by(at => nest.depth(at)) {
    rivals = decide_all_but_rivals(edit sieve, level, code, nest)

    // Whichever is tried last stays if either would do, and that's to be the entrance.
    for at in rivals.before_branches + rivals.entrances { sieve.try_to_drop(at) }
  }

  sieve.is_boundary
}

// Of those that are equally deep, the ones written inside a loop come first, though they can only
// leave it. So they're dropped while its entrance still stands, which can serve all of its ways
// out.
fn deepest_first(code: [Instruction], nest: Nest) -> List<Int> {
  depths_by_layout = nesting.depths_by_layout(code)
  var candidates = List<Int>()
  for at, instruction in code {
    if instruction == undecided { candidates.push(at) }
  }

  candidates.sort_by(at => (-nest.depth(at), -depths_by_layout[at]))
  candidates
}

// A loop's entrance and a candidate before a branch to it are rivals, if either would do for the
// loop. The one before the branch may serve the branch's other side too, which can't be known until
// the rest of their level has been decided.
data Rivals { before_branches: List<Int> = [], entrances: List<Int> = [] }

fn decide_all_but_rivals(
  edit sieve: Sieve,
  level: [Int],
  code: [Instruction],
  nest: Nest,
) -> Rivals {
  var rivals = Rivals {}
  for at in level {
    if is_entrance(code, nest, at) and has_candidate_before_a_branch_to(at, sieve, code) {
      rivals.entrances.push(at)
    } else if code[at + 1].target() is some(to) and is_entrance(code, nest, to) {
      sieve.drop_unless_it_could_replace(at, to)
      if sieve.is_boundary[at] { rivals.before_branches.push(at) }
    } else {
      sieve.try_to_drop(at)
    }
  }

  rivals
}

fn is_entrance(code: [Instruction], nest: Nest, at: Int) -> Bool {
  code[at] == undecided and nest.is_entry(at, at + 1)
}

// One that has been dropped doesn't count.
fn has_candidate_before_a_branch_to(target: Int, sieve: Sieve, code: [Instruction]) -> Bool {
  sieve.ways_into(target).any(from => {
    from > 0
      and code[from].target() == target
      and code[from - 1] == undecided
      and sieve.is_boundary[from - 1]
  })
}
