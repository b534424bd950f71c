// Checks that reordered code does what the bare code did. It shares only the stretches and their
// values, the live registers and the checked address bounds with the search that chose the order.
part proofs/reorder_check

import ./accesses { Access, cover, foresee }
import ./isa { Instruction, RegisterSet, address_of, has_register, memory_words, register_count }
import ./liveness { are_enough, only_live_registers_matter }
import ./plain { Core, after, agree_on, boot, execute, fetch, value_of }
import ./program { is_valid }
import ./stretches { Stretch, Value, Values, are_values, ends_stretch, is_edge, last_edge }

// Whether only the stretches differ, and each leaves the same memory and the same needed registers
// in both programs. So each branch goes the same way.
pub spec fn is_reordering(bare: [Instruction], moved: [Instruction]) -> Bool {
  has_same_outline(bare, moved) and any live: List<RegisterSet> {
    are_enough(live, bare) and every seed: u64 {
      every steps: Size { keep_pace(bare, moved, live, seed, steps) }
    }
  }
}

pub spec fn has_same_outline(bare: [Instruction], moved: [Instruction]) -> Bool {
  moved.size == bare.size and every at in 0..bare.size {
    if bare[at].is_movable() { moved[at].is_movable() } else { moved[at] == bare[at] }
  }
}

pub spec fn keep_pace(
  bare: [Instruction],
  moved: [Instruction],
  live: [RegisterSet],
  seed: u64,
  steps: Int,
) -> Bool {
  (a, b) = (after(bare, seed, boot(), steps), after(moved, seed, boot(), steps))
  0 <= a.at < live.size
    and a.at == b.at
    and if is_edge(bare, a.at) { agree_on(live[a.at], a, b) and a.memory == b.memory }
}

// For each instruction of a stretch in `moved`, `order` has the offset in it that it came from.
pub fn passes(bare: [Instruction], access: [Access], moved: [Instruction], order: [Int]) -> Bool {
  proved require cover(access, bare)
  claim if result and is_valid(bare) { is_reordering(bare, moved) }

  if moved.size != bare.size or order.size != bare.size { return false }
  for at, instruction in bare {
    is_kept = if instruction.is_movable() {
      moved[at].is_movable()
    } else {
      moved[at] == instruction
    }

    if not is_kept { return false }
  }

  live = liveness.live_registers(bare)
  for stretch in stretches.find(bare) {
    if not stretch_passes(bare, access, moved, order, live, stretch) { return false }
  }

  prove if is_valid(bare) { is_reordering(bare, moved) } by {
    stretches_are_enough(bare, moved, live)
  }

  true
}

// One version of a stretch. `places` has each instruction's offset in the other version.
data Version { code: List<Instruction>, values: List<Values>, places: List<Int> }

fn Version.new(code: [Instruction], places: [Int]) -> Version {
  Version { code, values: stretches.values(code), places }
}

fn stretch_passes(
  bare: [Instruction],
  access: [Access],
  moved: [Instruction],
  order: [Int],
  live: [RegisterSet],
  stretch: Stretch,
) -> Bool {
  proved require cover(access, bare), has_same_outline(bare, moved), live.size == bare.size
  claim if result { does_the_same(bare, moved, live, stretch.first, stretch.end) }

  Stretch { first, end } = stretch
  was = Version(bare[first..end], inverse(order[first..end]) else return false)
  now = Version(moved[first..end], order[first..end])
  if not has_same_values(was, now, live[first], live[end]) { return false }
  if not has_same_accesses(was, access[first..end]) { return false }

  proof checked_stretch_does_the_same(bare, access, moved, live, first, end, was, now)
  true
}

// Returns none unless the order has each offset once.
fn inverse(order: [Int]) -> List<Int>? {
  claim if result is some(places) { are_inverse(places, order) }

  var places = List.filled(order.size, 0)
  for place, offset in order {
    if offset < 0 or offset >= order.size { return none }
    places[offset] = place
  }

  for k in 0..order.size {
    if order[places[k]] != k or places[order[k]] != k { return none }
  }

  places
}

// Whether each instruction does the same to the same values, and each register that's needed
// afterwards ends with the same one.
fn has_same_values(was: Version, now: Version, before: RegisterSet, needed: RegisterSet) -> Bool {
  proved require are_versions(was, now)
  claim if result {
    read_the_same(was, now, before) and leave_the_same(was, now, before, needed)
  }

  for j, instruction in now.code {
    i = now.places[j]
    ((x, y), (new_x, new_y)) = (was.code[i].inputs(), instruction.inputs())
    if not is_alike(was.code[i], instruction)
        or not is_same_value(was.values[i][x], now.values[j][new_x], was.places, before)
        or not is_same_value(
          was.values[i][y.register],
          now.values[j][new_y.register],
          was.places,
          before,
        ) {
      return false
    }
  }

  (last, new_last) = (was.values[was.code.size], now.values[now.code.size])
  every r in 0..register_count {
    not has_register(needed, u8(r)) or is_same_value(last[r], new_last[r], was.places, before)
  }
}

// Whether the instructions differ only in their registers.
fn is_alike(a: Instruction, b: Instruction) -> Bool {
  a.inputs().1.constant == b.inputs().1.constant and match (a, b) {
    (:compute(operation, _, _, _), :compute(other, _, _, _)) => operation == other
    (:load(_, _), :load(_, _)) | (:store(_, _), :store(_, _)) | (:sense(_, _), :sense(_, _)) => true
    else => false
  }
}

// The two versions are only known to start with the same words in r0 and the `live` registers.
fn is_same_value(was: Value, now: Value, places: [Int], live: RegisterSet) -> Bool {
  claim if result { stands_for(was, now, places, live) }

  if was >= register_count { return now == register_count + places[was - register_count] }
  now == was and (was == 0 or has_register(live, u8(was)))
}

// Whether no store has passed a load or a store that may reach the same word.
fn has_same_accesses(was: Version, access: [Access]) -> Bool {
  proved require was.is_whole(), access.size == was.code.size
  claim if result { only_passes_others(was, access) }

  // If two have passed each other, one of them has gone at least half of the way.
  for i in 0..was.code.size {
    invariant every a in 0..i {
      every b in 0..was.code.size {
        if was.goes_halfway(a, b) {
          passes_safely(was, access, a, b) and passes_safely(was, access, b, a)
        }
      }
    }

    far = 2 * was.places[i] - i
    for k in max(min(i, far), 0)..min(max(i, far) + 1, was.code.size) {
      if not may_pass(was, access, i, k) or not may_pass(was, access, k, i) { return false }
    }
  }

  true
}

fn may_pass(was: Version, access: [Access], i: Int, k: Int) -> Bool {
  claim if result and was.is_whole() and access.size == was.code.size {
    passes_safely(was, access, i, k)
  }

  (k < i) == (was.places[k] < was.places[i])
    or was.code[i] is not :store(_, _)
    or are_apart(was, access, i, k)
}

fn are_apart(was: Version, access: [Access], i: Int, k: Int) -> Bool {
  claim if result and was.is_whole() and access.size == was.code.size {
    cannot_meet(was, access, i, k)
  }

  (:reads(xs) | :writes(xs), :reads(ys) | :writes(ys)) = (access[i], access[k]) else return true
  (x, y) = (was.code[i].inputs().1, was.code[k].inputs().1)
  has_one_base = was.values[i][x.register] == was.values[k][y.register]
  not xs.overlaps(ys) or (has_one_base and address_of(x.constant) != address_of(y.constant))
}
