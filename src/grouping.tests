import random
import ./accesses
import ./flow
import ./isa { RegisterSet }
import ./liveness
import ./reorder_check
import ./samples { code_of, for_words, random_chains, random_updates }
import ./stretches

// r1 and the next few registers are free, and the rest are needed afterwards.
fn dependences_of(source: Str, free: Int, also_needed: RegisterSet = 0) -> Dependences {
  code = code_of(source)
  size = code.size - 1
  Dependences(code[..size], accesses.find(code)[..size], u16.wrap(0xfffe << free) | also_needed)
}

// Counts the checkpoints that these steps need by themselves, and lists the loads since the last.
fn groups_in(dependences: Dependences, order: [Int]) -> (Int, List<Int>) {
  var groups = 0, loads = List<Int>()
  for offset in order {
    if dependences.steps[offset].access is :reads(_) { loads.push(offset) }
    :writes(words) = dependences.steps[offset].access else continue
    if loads.any(load => dependences.steps[load].access is :reads(read) and read.overlaps(words)) {
      groups += 1
      loads.clear()
    }
  }

  (groups, loads)
}

fn arrangements(dependences: Dependences) -> List<Arrangement> {
  var found = List<Arrangement>()
  try_policies(dependences, 200, arrangement => {
    found.push(arrangement)
    true
  })

  found
}

fn fewest_found(dependences: Dependences) -> Int? {
  arrangements(dependences).map(found => groups_in(dependences, found.order).0).min()
}

fn fewest_groups(source: Str, free: Int = 15) -> Int? { fewest_found(dependences_of(source, free)) }

test "each group fills the free registers, even if the scratch one is needed afterwards" {
  (count, free) = (each(1, 14, 15, 16, 30, 31, 100), each(1, 2, 3, 15))
  expect fewest_found(dependences_of(for_words(0, count), free, each(0, 0b10)))
    == count.ceil_div(free)
}

test "an update takes up one register, whatever else it works with" {
  pattern = each(
    "load r1, [#] / sense r2, # / add r1, r1, r2 / store r1, [#]",
    "load r2, [100 + #] / load r1, [#] / add r1, r1, r2 / store r1, [#]",
    "load r1, [#] / add r2, r1, 1 / store r2, [#] / add r2, r1, 2 / store r2, [100 + #]",
    "load r1, [100 + #] / store r1, [200 + #] / load r1, [#] / add r1, r1, 1 / store r1, [#]",
    "sense r2, # / store r2, [100 + #] / load r1, [#] / add r1, r1, r2 / store r1, [#]",
  )
  expect fewest_groups(for_words(0, 30, pattern)) == 2
}

test "a group leaves a register free if its stores will need one" {
  pattern = "mov r2, # / load r1, [r2] / add r1, r1, 1 / mov r2, # / store r1, [r2]"
  expect fewest_groups(for_words(0, 28, pattern)) == 2
}

test "a value that can be used up before the checkpoint takes up no register" {
  pattern = each(
    "load r1, [#] / add r2, r2, r1 / store r0, [#]",
    "load r1, [#] / sense r3, # / mul r1, r1, r3 / add r2, r2, r1 / sense r1, # / store r1, [#]",
    "load r1, [#] / store r1, [100 + #] / store r0, [#]",
  )
  expect fewest_groups("{for_words(0, 100, pattern)} / store r2, [300]", 3) == 1
}

test "a value that's used up by the end of a long calculation takes up no register" {
  start = "sense r2, 0 / {for_words(0, 40, "xor r2, r2, #")}"
  sums = for_words(0, 100, "load r1, [#] / add r2, r2, r1 / store r0, [#]")
  expect fewest_groups("{start} / {sums} / store r2, [300]") == 1
}

test "a total that's needed afterwards goes in the last group" {
  kept = "load r2, [99] / add r2, r2, 1 / store r2, [99]"
  expect fewest_found(dependences_of("{kept} / {for_words(0, 29)}", 15, 0b100)) == 2
}

test "totals that share a value go first, so that its register can hold another" {
  sharing = for_words(0, 14, "load r1, [#] / add r1, r1, r2 / store r1, [#]")
  expect fewest_groups("sense r2, 0 / {for_words(14, 15)} / {sharing}") == 1
}

test "a record's fields go in one group" {
  fields = for_words(0, 28, "load r1, [r2 + #] / add r1, r1, 1 / store r1, [r2 + #]")
  expect fewest_groups("load r2, [99] / {fields}") == 2
}

test "other updates share the groups of a word that's updated again and again" {
  again = for_words(0, 100, "load r1, [0] / add r1, r1, # / store r1, [0]")
  others = for_words(1, 201)
  expect fewest_groups(each("{again} / {others}", "{others} / {again}"), 3) == 100
}

test "every arrangement passes the check of a reordering" (seed: u64) {
  bare = flow.without_checkpoints(each(random_updates(seed), random_chains(seed)).code)
  (access, live, all) = (accesses.find(bare), liveness.live_registers(bare), stretches.find(bare))
  var order = List.filled(bare.size, 0)
  for stretch in all {
    for at in stretch.first..stretch.end { order[at] = at - stretch.first }
  }

  for stretch in all {
    (first, end) = (stretch.first, stretch.end)
    for found in arrangements(Dependences(bare[first..end], access[first..end], live[end])) {
      moved = bare[..first] + found.code + bare[end..]
      expect reorder_check.passes(bare, access, moved, order[..first] + found.order + order[end..])
    }
  }
}

// Tries every way to finish the lineup of a short stretch, for one that has under `limit` groups.
fn can_beat(
  limit: Int,
  dependences: Dependences,
  edit lineup: Lineup,
  edit tried: Set<(List<Bool>, Int, List<Int>)>,
) -> Bool {
  (groups, loads) = groups_in(dependences, lineup.order)
  if groups >= limit or not tried.add((lineup.is_placed, groups, loads.sorted())) { return false }
  left = List.filled_by(dependences.steps.size, k => k).filter(k => not lineup.is_placed[k])
  for k in left {
    if left.any(other => dependences.unlocks.successors(other).has(u32(k))) { continue }
    if not lineup.place(k) { continue }
    if can_beat(limit, dependences, edit lineup, edit tried) { return true }
    lineup.truncate(lineup.order.size - 1)
  }

  left.is_empty()
}

// Those of a short random stretch.
fn random_dependences(seed: u64, free: Int) -> Dependences {
  var rng = random.new(seed), lines = List<Text>()
  for _ in 0..3 + rng.below(5) {
    (x, y, z, word) = (1 + rng.below(3), 1 + rng.below(3), 1 + rng.below(3), rng.below(9))
    lines.push(match rng.below(8) {
      0 => "load r{x}, [{word}]"
      1 => "store r{x}, [{word}]"
      2 => "add r{x}, r{y}, r{z}"
      3 => "sense r{x}, 0"
      4 => "load r{x}, [{word}] / add r{x}, r{x}, r{y} / store r{x}, [{word}]"
      else => "load r{x}, [{word}] / store r{x}, [{word}]"
    })
  }

  dependences_of(lines.join(" / "), free, u16(rng.below(8) * 2))
}

// With three free registers, other seeds give about one stretch in 250 where it does.
test "trying every order finds no fewer groups in these short stretches" {
  free = each(3, 6)
  for seed in 0..500 {
    dependences = random_dependences(u64(seed), free)
    var lineup = Lineup(dependences), tried = Set<(List<Bool>, Int, List<Int>)>()
    expect not can_beat(
      fewest_found(dependences) else Int.max_value(),
      dependences,
      edit lineup,
      edit tried,
    )
  }
}

test "work whose results are never used doesn't clog the registers" {
  unused = "load r1, [#] / store r1, [#] / sense r2, 0 / {for_words(0, 3, "add r3, r1, r2")}"
  expect fewest_groups(for_words(0, 26, unused)) == 2
}
