// Finds loops by the textbook's definition, for tests. It only suits loops that have one way in.
import ./flow
import ./isa { Instruction }

// Every way into the loop goes through its head. `has` has a flag for each instruction.
pub data SlowLoop { head: Int, has: List<Bool> }

pub fn find(code: [Instruction]) -> List<SlowLoop> {
  edges = flow.graph_of(code)
  arrivals = edges.reversed()
  var found = List<SlowLoop>()
  for head in 0..code.size {
    bypasses = edges.reached_along([0], (from, to) => from != head and to != head)
    ends = arrivals.successors(head).map(at => Int(at)).filter(at => head == 0 or not bypasses[at])
    if ends.is_empty() { continue }
    has = arrivals.reached_along(ends + [head], (from, _) => from != head)
    found.push(SlowLoop { head, has })
  }

  found
}

pub fn innermost(loops: [SlowLoop], at: Int) -> SlowLoop? {
  copy try loops.filter(one => one.has[at]).min_by(one => one.has.count(is_in => is_in))
}
