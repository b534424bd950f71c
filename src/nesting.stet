// Which loops each instruction is in, told in two ways.
//
// A `Nest` goes by control flow, and is what "a loop" means in the rewriter's rules. A loop is code
// that can lead back to its head, wherever it's laid out, and its head is where a search from the
// program's start first enters it.
//
// `depths_by_layout` goes by where the code is written. It only guides two choices that can't make
// a result wrong: a tie in src/hazards.stet, and a guess in src/accesses.stet. Each would give
// other images if it used a Nest.
import ./flow
import ./isa { Instruction }

// Each loop's number is lower than those of the loops around it. The highest stands for the whole
// program, which is all that's around an instruction that's in no loop.
pub type Loop = Int

pub type Nest {
  pub readonly innermost: List<Loop>,  // For each instruction.
  loops: Frozen<Loops>,
}

// For each loop, the next one out and how many it's in.
data Loops { outer: List<Loop>, depths: List<Int> }

// In postorder, a head comes after the rest of its loop. So the loop is all that leads to the head
// without a later instruction, and any loops inside it are known by then.
pub fn Nest.new(code: [Instruction]) -> Nest {
  edges = flow.graph_of(code)
  (arrivals, order) = (edges.reversed(), flow.postorder(edges))
  var is_done = List.filled(code.size, false), owners = List<Loop?>.filled(code.size, none)
  var outer = List<Loop>(), outermost = List<Loop>(), ways_in = List<List<u32>>()
  for head in order {
    is_done[head] = true
    if not arrivals.successors(head).any(from => is_done[from]) { continue }

    found = outer.size
    owners[head] = found
    outer.push(found)
    outermost.push(found)
    var due = copy arrivals.successors(head), entries = List<u32>()
    while due.pop() is some(from) {
      if not is_done[from] {
        entries.push(from)
      } else if owners[from] is some(owner) {
        inner = follow(edit outermost, owner)
        if inner == found { continue }
        (outer[inner], outermost[inner]) = (found, found)
        due.append(replace(edit ways_in[inner], []))
      } else {
        owners[from] = found
        due.extend(arrivals.successors(from))
      }
    }

    ways_in.push(entries)
  }

  whole = outer.size
  var depths = List.filled(whole + 1, 0)
  for one in reverse 0..whole {
    if outer[one] == one { outer[one] = whole }
    depths[one] = depths[outer[one]] + 1
  }

  Nest {
    innermost: owners.map(owner => owner else whole),
    loops: Frozen.of(Loops { outer, depths }),
  }
}

// Follows links until one leads to itself, and shortens the way for next time.
fn follow(edit links: List<Loop>, start: Loop) -> Loop {
  var one = start
  while links[one] != one {
    links[one] = links[links[one]]
    one = links[one]
  }

  one
}

// The same loops, for other code whose instructions are in these ones.
pub fn Nest.with_innermost(self, take innermost: List<Loop>) -> Nest {
  Nest { innermost, loops: @loops }
}

// For part of the code, followed by one instruction that's in no loop.
pub fn Nest.excerpt(self, first: Int, end: Int) -> Nest {
  @with_innermost(@innermost[first..end] + [@loops.outer.size])
}

// How many loops the instruction is in.
pub fn Nest.depth(self, at: Int) -> Int { @loops.depths[@innermost[at]] }

// Whether the inner loop is the outer one, or is inside it.
pub fn Nest.encloses(self, outer: Loop, inner: Loop) -> Bool {
  var one = inner
  while one < outer { one = @loops.outer[one] }
  one == outer
}

// The innermost loop that both instructions are in.
pub fn Nest.around_both(self, first: Int, second: Int) -> Loop {
  var a = @innermost[first], b = @innermost[second]
  while a != b {
    if a < b { a = @loops.outer[a] } else { b = @loops.outer[b] }
  }

  a
}

// For each loop, how many of these it encloses.
pub fn Nest.totals(self, loops: [Loop]) -> List<Int> {
  var counts = List.filled(@loops.depths.size, 0)
  for one in loops { counts[one] += 1 }
  for one, around in @loops.outer { counts[around] += counts[one] }
  counts
}

// Whether going from one instruction to the other is a way into a loop.
pub fn Nest.is_entry(self, from: Int, to: Int) -> Bool {
  not @encloses(@innermost[to], @innermost[from])
}

// How many loops each instruction is written inside, where one runs from a label to the last branch
// back to it. Unlike `Nest.depth`, that takes in any code between them that can only leave the
// loop.
pub fn depths_by_layout(code: [Instruction]) -> List<i32> {
  var last_branch_to = Map<Int, Int>()
  for at, instruction in code {
    if instruction.target() is some(target) and target <= at { last_branch_to[target] = at }
  }

  var depths = List.filled(code.size + 1, i32(0))
  for first, last in last_branch_to {
    depths[first] += 1
    depths[last + 1] -= 1
  }

  for at in 1..code.size { depths[at] += depths[at - 1] }
  depths.truncate(code.size)
  depths
}
