// Checks that a finished program still has the checkpoints that were placed by hand. It uses
// nothing that was worked out while the program was rewritten.
import ./isa { Instruction }
import ./liveness { includes }
import ./origin { origin, origins }
import ./plain { fetch }

pub spec fn keeps_checkpoints(original: [Instruction], code: [Instruction]) -> Bool {
  any places: List<Int> { are_kept_at(original, code, places) }
}

// `places` says where each of the original's instructions is in the code. Each checkpoint is there,
// in order, between the same instructions, with the registers that it named. Each branch lands on
// the same side of it as before.
spec fn are_kept_at(original: [Instruction], code: [Instruction], places: [Int]) -> Bool {
  places.size == original.size and every at in 0..original.size {
    origin(code, places[at]) == origin(original, at)
      and if original[at] is :checkpoint(named) {
        (fetch(code, places[at]) is :checkpoint(saved) and includes(saved, named))
          and (every later in at + 1..original.size { places[at] < places[later] })
          and every from in 0..original.size {
            if original[from].target() is some(was) {
              fetch(code, places[from]).target() is some(to) and (was <= at) == (to <= places[at])
            }
          }
      }
  }
}

pub fn passes(original: [Instruction], code: [Instruction]) -> Bool {
  claim if result { keeps_checkpoints(original, code) }

  has_them_at(original, code, find_places(original, code))
}

fn has_them_at(original: [Instruction], code: [Instruction], places: [Int]) -> Bool {
  require places.size == original.size
  claim if result { are_kept_at(original, code, places) }

  (old_origins, new_origins) = (origins(original), origins(code))
  spans = find_spans(original, places)
  for at, instruction in original {
    moved = code.get(places[at]) else return false
    if new_origins[places[at]] != old_origins[at] or not spans[at].has(places[at]) { return false }
    if instruction is :checkpoint(named) {
      :checkpoint(saved) = moved else return false
      if named & ~saved != 0 { return false }
    }

    if instruction.target() is some(was) {
      to = moved.target() else return false
      if was >= original.size or not spans[was].has(to) { return false }
    }
  }

  true
}

// The code that's past one kept checkpoint, up to and including the next.
data Span { after: Int = -1, last: Int = Int.max_value() }

fn Span.has(self, place: Int) -> Bool { @after < place <= @last }

// The span that each of the original's instructions has to stay in, along with any branch to it.
fn find_spans(original: [Instruction], places: [Int]) -> List<Span> {
  require places.size == original.size
  claim result.size == original.size and every at in 0..original.size {
    every kept in 0..original.size {
      if original[kept] is :checkpoint(_) {
        if kept < at { places[kept] <= result[at].after } else { result[at].last <= places[kept] }
      }
    }
  }

  var spans = List.filled(original.size, Span {}), span = Span {}
  for at, instruction in original {
    invariant every kept in 0..at {
      if original[kept] is :checkpoint(_) {
        places[kept] <= span.after
          and every later in kept + 1..at { places[kept] <= spans[later].after }
      }
    }

    spans[at].after = span.after
    if instruction is :checkpoint(_) { span.after = max(span.after, places[at]) }
  }

  for at, instruction in reverse original {
    invariant every kept in at..original.size {
      if original[kept] is :checkpoint(_) {
        span.last <= places[kept]
          and every earlier in at..=kept { spans[earlier].last <= places[kept] }
      }
    }

    if instruction is :checkpoint(_) { span.last = min(span.last, places[at]) }
    spans[at].last = span.last
  }

  spans
}

// Where several saves are in a row, those that were kept come first, since nothing needs a save
// just ahead of a checkpoint.
fn find_places(original: [Instruction], code: [Instruction]) -> List<Int> {
  var places = List<Int>(), next = 0
  for instruction in original {
    if not instruction.can_save() {
      while next < code.size and code[next].can_save() { next += 1 }
    }

    places.push(next)
    if instruction is not :poll(_, _) { next += 1 }
  }

  places
}
