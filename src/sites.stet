// Finds the stretches that are worth reordering, and how much of the program each is judged in.
// Rewriting all of it for each arrangement would take too long.
import ./accesses { Access }
import ./isa { Instruction }
import ./nesting { Nest }
import ./program { max_instructions }
import ./stretches { Stretch }

// The part of the program that's rewritten to judge a stretch.
pub data View { first: Int, end: Int }

// A stretch that has loads and stores. Its arrangements are compared in the near view, and the best
// has to gain in the wide one too.
pub data Site { stretch: Stretch, near: View, wide: View }

// The near view has this many instructions on each side.
const margin = 100

// Code can take a time that grows with the square of its branches and loops, so the wide view has
// at most this many on each side.
const max_branches = 250

// The wide view takes in a number of other sites on each side, and all the code up to the next. The
// number keeps the work for any program within a few rewrites of the largest.
pub fn find(bare: [Instruction], access: [Access], nest: Nest) -> List<Site> {
  found = stretches.find(bare).filter(stretch => {
    own = access[stretch.first..stretch.end]
    own.any(one => one is :reads(_)) and own.any(one => one is :writes(_))
  })

  reach = max_instructions / bare.size
  branches = List
    .filled_by(bare.size, at => at)
    .filter(at => bare[at].target() is not none or (at > 0 and nest.is_entry(at - 1, at)))
  List.filled_by(found.size, index => {
    stretch = found[index]
    near = View { first: max(stretch.first - margin, 0), end: min(stretch.end + margin, bare.size) }

    next_branch = branches.partition_point(at => at < stretch.first)
    first =
      max(found.get(index - reach - 1)?.end else 0, branches.get(next_branch - max_branches) else 0)
    end = min(
      found.get(index + reach + 1)?.first else bare.size,
      branches.get(next_branch + max_branches) else bare.size,
    )
    wide = View { first: min(first, near.first), end: max(end, near.end) }
    Site { stretch, near, wide }
  })
}
