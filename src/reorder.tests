import random
import ./budget
import ./dependences { Dependences }
import ./hazards
import ./liveness
import ./nesting { Nest }
import ./origin { origins }
import ./samples { code_of, for_words, random_far_hazards, random_nests }
import ./slow_loops

fn reordered(source: Str, budget_cycles: Charge = 200) -> List<Instruction> {
  bare = code_of(source)
  choose(bare, accesses.find(bare), budget_cycles).code
}

// Returns the checkpoints and the polls.
fn saves_in(source: Str, budget_cycles: Charge = 200) -> (Int, Int) {
  code = reordered(source, budget_cycles)
  separated = hazards.separate(code, accesses.find(code))
  (separated.size - code.size, budget.fit(separated, budget_cycles).size - separated.size)
}

test "loads are gathered ahead of stores" {
  expect saves_in(for_words(0, 15)) == (1, 0)
  expect saves_in(for_words(0, 16)) == (2, 0)
}

test "a tight budget gets smaller groups" { expect saves_in(for_words(0, 60), 20) == (20, 0) }

test "a stretch that can't gain is left alone, and the others still gain" {
  stuck = each(
    "{for_words(0, 1)} / {for_words(0, 1)} / load r2, [7] / store r2, [8]",
    for_words(0, 4, "load r1, [#] / store r1, [100 + #]"),
  )
  source = "{stuck} / jmp go / go: {for_words(10, 20)}"
  size = code_of(stuck).size - 1
  expect reordered(source)[..size] == code_of(stuck)[..size]
  expect saves_in(source) == (saves_in(stuck).0 + 1, 0)
}

test "a stretch whose groups wouldn't fit the budget doesn't stop another's" {
  busy = "{for_words(0, 4)} / jmp use / use: {for_words(2, 9, "store r#, [50 + #]")}"
  expect reordered(busy, 21) == code_of(busy)

  // As it's written, this has seven checkpoints and the same five polls.
  expect saves_in("{busy} / jmp go / go: {for_words(10, 13)}", 21) == (5, 5)
}

test "hazards with other stretches count, however far away those are" {
  gap = "jmp gap / gap: {for_words(0, each(1, 150), "add r2, r2, #")} / jmp go / go:"
  expect saves_in("load r1, [0] / {gap} store r0, [0] / {for_words(1, 2)}").0 == 1

  clear = "top: store r0, [1] / add r3, r3, 1 / blt r3, 9, top"
  expect saves_in("{for_words(0, 1)} / load r1, [1] / {clear}").0 == 1
}

test "a gain that's undone a long way off is no gain, even among many other stretches" {
  (gap, others) = each((1, 1), (5000, 1), (150, 600))
  stuck =
    "load r3, [1] / store r3, [1] / load r2, [0] / blt r2, 5, on / load r2, [1] / store r3, [0]"
      + " / {for_words(0, gap, "add r9, r9, 1")} / store r3, [1] / on:"
  totals = for_words(0, others, "{for_words(10, 12)} / jmp L# / L#:")
  source = "{stuck} / {totals}"
  size = code_of(stuck).size - 1
  expect reordered(source)[..size] == code_of(source)[..size]
}

// Loading the other words early spares the stores a checkpoint, but enlarges the update's.
const update_and_loads =
  "load r1, [0] / add r1, r1, 1 / store r1, [0] / load r2, [1] / load r3, [2]"

const later_stores = "store r2, [2] / store r3, [1]"

test "a saving outside its innermost loop doesn't move a stretch, however long the loop is" {
  others = for_words(0, each(1, 400), "{for_words(10, 12)} / beq r9, 1, L# / L#:")
  inner = "inner: {others} / {update_and_loads} / bne r9, 0, inner"
  source =
    each("{inner} / {later_stores}", "outer: sense r9, 0 / {inner} / {later_stores} / jmp outer")
  (bare, moved) = (code_of(source), reordered(source))
  first = bare.find(code_of(update_and_loads)[0]) else panic("no update")
  expect moved[first..] == bare[first..] and moved[..first] != bare[..first]
}

test "nor does a saving ahead of a loop whose branch back is out of sight" {
  others = for_words(0, each(1, 400), "beq r9, 1, L# / L#: {for_words(10, 12)}")
  source = "load r2, [5] / top: sense r9, 0 / store r0, [5] / {for_words(0, 1)} / {others} / bne r9, 0, top"
  (bare, moved) = (code_of(source), reordered(source))
  expect moved[..6] == bare[..6] and moved != bare
}

test "a saving further on in the same loop does" {
  source = "top: {update_and_loads} / beq r9, 0, on / on: {later_stores} / bne r9, 0, top"
  expect saves_in(source) == (1, 0)
}

test "a gain that's undone at the far end of a long loop doesn't move a stretch" {
  others = for_words(0, 400, "load r4, [10] / store r4, [11] / beq r9, 1, L# / L#:")
  in_loop = "top: load r3, [1] / store r3, [1] / load r2, [0] / beq r9, 0, on / on: load r2, [1]"
    + " / store r3, [0] / {others} / store r3, [1] / bne r9, 0, top"
  source = "{in_loop} / {for_words(20, 22)}"
  size = code_of(in_loop).size - 1
  expect reordered(source)[..size] == code_of(source)[..size] and saves_in(source).0 == 3
}

test "a word that's set and then updated needs no checkpoint of its own" {
  expect saves_in("{for_words(0, 3)} / store r0, [5] / {for_words(3, 6)}") == (1, 0)
}

test "a long stretch's one checkpoint goes where it needs no poll" {
  (before, between, after) = each((150, 1, 150), (1, 150, 150), (150, 150, 1), (100, 100, 100))
  work = [before, between, after].map(count => for_words(0, count, "xor r2, r2, #"))
  expect saves_in("{work[0]} / {for_words(0, 1)} / {work[1]} / {for_words(1, 2)} / {work[2]}")
    == (1, 0)
}

// Stretches among any branches, where no load follows a store to its word and registers are ample.
fn without_reloads(seed: u64) -> Text {
  var rng = random.new(seed), lines = List<Text>()
  count = 1 + rng.below(6)
  for label in 0..count {
    lines.push("L{label}: sense r4, r4")
    var stored = Set<Int>()
    for _ in 0..rng.below(12) {
      (x, y, word) = (1 + rng.below(3), 1 + rng.below(3), rng.below(5))
      if stored.has(word) or rng.chance(0.4) {
        lines.push("mov r{x}, r4 + {y} / store r{x}, [{word}]")
        stored.add(word)
      } else {
        lines.push("load r{x}, [{word}] / add r4, r4, r{x}")
      }
    }

    lines.push("beq r4, 0, L{rng.below(count)}")
    if rng.chance(0.2) {
      lines.push("{for_words(0, 110, "xor r4, r4, #")} / beq r4, 0, end")
    }
  }

  lines.join(" / ")
}

// In a loop it may keep several, if no single group would leave fewer both there and in all.
fn expect_one_checkpoint_each(seed: u64) {
  (bare, code) = (code_of(without_reloads(seed)), reordered(without_reloads(seed), 1_000_000))
  (access, live, chosen) =
    (accesses.find(code), liveness.live_registers(code), whole(code, 1_000_000))
  (crowded, nest) = (crowded_in(chosen.separated), Nest(code))
  expect crowded.all(stretch => nest.depth(stretch.first) > 0)
  for stretch in crowded {
    Stretch { first, end } = stretch
    to_beat = min(in_loop_around(code, first), in_loop_around(bare, first))
    dependences = Dependences(code[first..end], access[first..end], live[end])
    grouping.try_policies(dependences, 1_000_000, tried => {
      other = code[..first] + tried.code + code[end..]
      if is_one_group(tried.code) and whole(other, 1_000_000).saves < chosen.saves {
        expect in_loop_around(other, first) >= to_beat
      }

      false
    })
  }
}

test "a stretch that never loads what it stored gets one checkpoint at most" (seed: u64) {
  expect_one_checkpoint_each(seed)
}

test "but not if one group would cost more, or leave its loop as many as it began with" {
  expect_one_checkpoint_each(each(6_225_999_827_776_674_401, 10_242_047_680_971_963_916))
}

test "a stretch gets its gain back if the one that took it is put back" {
  expect_one_checkpoint_each(541_320_873_397_807_995)
}

// The stretches of the bare code that have several checkpoints.
fn crowded_in(separated: [Instruction]) -> List<Stretch> {
  filled = separated.map(one => if one.can_save() { code_of("mov r1, 0")[0] } else { one })
  places = origins(separated)
  stretches.find(filled)
    .filter(found => separated[found.first..found.end].count(one => one.can_save()) > 1)
    .map(found => Stretch { first: places[found.first], end: places[found.end] })
}

// Unlike `checkpoints_around`, this copes with loops that have several ways in.
fn in_loop_around(code: [Instruction], at: Int) -> Int {
  nest = Nest(code)
  nest.totals(hazards.separate_within(code, accesses.find(code), nest).loops)[nest.innermost[at]]
}

data Whole { separated: List<Instruction>, checkpoints: Int, saves: Int }

fn whole(code: [Instruction], budget_cycles: Charge) -> Whole {
  separated = hazards.separate(code, accesses.find(code))
  saves = budget.fit(separated, budget_cycles).size - code.size
  Whole { checkpoints: separated.size - code.size, saves, separated }
}

// The instruction of the bare code that each checkpoint is ahead of.
fn positions(separated: [Instruction]) -> List<Int> {
  places = origins(separated)
  var found = List<Int>()
  for at, instruction in separated {
    if instruction.can_save() { found.push(places[at]) }
  }

  found
}

// Each stretch that has been moved, with the code that has just that one put back.
fn each_put_back(bare: [Instruction], moved: [Instruction]) -> List<(Stretch, List<Instruction>)> {
  stretches.find(bare)
    .map(one => (one, moved[..one.first] + bare[one.first..one.end] + moved[one.end..]))
    .filter(((_, code)) => code != moved)
}

test "each stretch that's moved gains in the whole program, or had two checkpoints" (seed: u64) {
  bare = random_far_hazards(seed).code
  budget_cycles: Charge = each(60, 200)
  moved = choose(bare, accesses.find(bare), budget_cycles).code
  chosen = whole(moved, budget_cycles)
  for (stretch, code) in each_put_back(bare, moved) {
    other = whole(code, budget_cycles)
    own = positions(other.separated).count(at => stretch.first <= at <= stretch.end)
    expect chosen.saves <= other.saves
    expect chosen.checkpoints < other.checkpoints or own > 1
  }
}

// The checkpoints in the innermost loop around a stretch, if it's in any.
fn checkpoints_around(code: [Instruction], stretch: Stretch) -> Int? {
  separated = hazards.separate(code, accesses.find(code))
  at = origins(separated).find_last_where(place => place == stretch.first) else panic("it's gone")
  around = try slow_loops.innermost(slow_loops.find(separated), at)
  List
    .filled_by(separated.size, k => around.has[k] and separated[k].can_save())
    .count(is_in => is_in)
}

test "a stretch in a loop is only moved if that leaves the loop fewer checkpoints" (seed: u64) {
  bare = random_nests(seed).code
  moved = choose(bare, accesses.find(bare), 200).code
  for (stretch, code) in each_put_back(bare, moved) {
    count = checkpoints_around(moved, stretch) else continue
    for other in [code, bare] {
      expect checkpoints_around(other, stretch) is some(n) and count < n
    }
  }
}
