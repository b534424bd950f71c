// A search along a program's edges, which can be carried on from a new start. Clearing it takes
// only as long as what it has reached, so it can be used again for each of thousands of stores.
import graph { Graph }

pub type Search {
  pub readonly edges: Graph,
  pub readonly is_reached: List<Bool>,
  reached: List<u32> = [],
}

pub fn Search.new(take edges: Graph) -> Search {
  Search { is_reached: List.filled(edges.node_count, false), edges }
}

// Follows the edges from `start`, short of any other boundary, and returns what's newly reached.
// It stops early if it reaches a goal.
pub fn Search.extend(
  edit self,
  start: Int,
  is_boundary: [Bool],
  is_goal: fn(Int) -> Bool,
) -> List<u32> {
  var is_over = false

  // allow(slow-guard): the list that's checked has one item.
  found = @edges.mark_reached(edit @is_reached, [start], (_, next) => {
    if is_over or is_boundary[next] { return false }
    is_over = is_goal(next)
    true
  })

  @reached.extend(found)
  found
}

pub fn Search.clear(edit self) {
  for at in @reached { @is_reached[at] = false }
  @reached.clear()
}
