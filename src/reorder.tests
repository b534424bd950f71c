import random
import ./budget
import ./dependences { Dependences }
import ./hazards { Separated }
import ./liveness
import ./nesting { Loop, Nest }
import ./origin { origins }
import ./samples { code_of, for_words, random_far_hazards, random_nests }
import ./slow_loops

fn moved_code(bare: [Instruction], budget_cycles: Charge = 200) -> List<Instruction> {
  choose(bare, accesses.find(bare), budget_cycles).code
}

fn reordered(source: Str, budget_cycles: Charge = 200) -> List<Instruction> {
  moved_code(code_of(source), budget_cycles)
}

// What the rewriter would add to all of some bare code. It's counted without src/costing.stet, so
// that a slip there shows. `loops` has the innermost loop of each checkpoint.
data Placed { separated: List<Instruction>, loops: List<Loop>, checkpoints: Int, saves: Int }

fn place(code: [Instruction], budget_cycles: Charge = 200) -> Placed {
  Separated { code: separated, loops } =
    hazards.separate_within(code, accesses.find(code), Nest(code))
  saves = budget.fit(separated, budget_cycles).size - code.size
  Placed { checkpoints: separated.size - code.size, saves, separated, loops }
}

// The instruction of the bare code that each checkpoint is ahead of.
fn Placed.positions(self) -> List<Int> {
  places = origins(@separated)
  var found = List<Int>()
  for at, instruction in @separated {
    if instruction.can_save() { found.push(places[at]) }
  }

  found
}

// The stretches of the bare code that have several checkpoints.
fn Placed.crowded(self) -> List<Stretch> {
  filled = @separated.map(one => if one.can_save() { code_of("mov r1, 0")[0] } else { one })
  places = origins(@separated)
  stretches.find(filled)
    .filter(found => @separated[found.first..found.end].count(one => one.can_save()) > 1)
    .map(found => Stretch { first: places[found.first], end: places[found.end] })
}

// The checkpoints in the innermost loop around a stretch, if it's in any, by the slow model of
// loops.
fn Placed.in_textbook_loop(self, stretch: Stretch) -> Int? {
  at = origins(@separated).find_last_where(origin => origin == stretch.first)
    else panic("it's gone")
  around = try slow_loops.innermost(slow_loops.find(@separated), at)
  List
    .filled_by(@separated.size, k => around.has[k] and @separated[k].can_save())
    .count(is_in => is_in)
}

// The same by the rewriter's own loops, which may have several ways in.
fn Placed.in_loop(self, nest: Nest, stretch: Stretch) -> Int {
  nest.totals(@loops)[nest.innermost[stretch.first]]
}

// The checkpoints and the polls, once it's reordered.
fn saves_in(source: Str, budget_cycles: Charge = 200) -> (Int, Int) {
  placed = place(reordered(source, budget_cycles), budget_cycles)
  (placed.checkpoints, placed.saves - placed.checkpoints)
}

test "loads are gathered ahead of stores" {
  expect saves_in(for_words(0, 15)) == (1, 0)
  expect saves_in(for_words(0, 16)) == (2, 0)
}

test "a tight budget gets smaller groups" { expect saves_in(for_words(0, 60), 20) == (20, 0) }

test "a stretch that can't gain is left alone, and the others still gain" {
  stuck = each(
    "{for_words(0, 1)} / {for_words(0, 1)} / load r2, [7] / store r2, [8]",
    for_words(0, 4, "load r1, [#] / store r1, [100 + #]"),
  )
  source = "{stuck} / jmp go / go: {for_words(10, 20)}"
  size = code_of(stuck).size - 1
  expect reordered(source)[..size] == code_of(stuck)[..size]
  expect saves_in(source) == (saves_in(stuck).0 + 1, 0)
}

test "a stretch whose groups wouldn't fit the budget doesn't stop another's" {
  busy = "{for_words(0, 4)} / jmp use / use: {for_words(2, 9, "store r#, [50 + #]")}"
  expect reordered(busy, 21) == code_of(busy)

  // As it's written, this has seven checkpoints and the same five polls.
  expect saves_in("{busy} / jmp go / go: {for_words(10, 13)}", 21) == (5, 5)
}

test "hazards with other stretches count, however far away those are" {
  gap = "jmp gap / gap: {for_words(0, each(1, 150), "add r2, r2, #")} / jmp go / go:"
  expect saves_in("load r1, [0] / {gap} store r0, [0] / {for_words(1, 2)}").0 == 1

  clear = "top: store r0, [1] / add r3, r3, 1 / blt r3, 9, top"
  expect saves_in("{for_words(0, 1)} / load r1, [1] / {clear}").0 == 1
}

test "a gain that's undone a long way off is no gain, even among many other stretches" {
  (gap, others) = each((1, 1), (5000, 1), (150, 600))
  stuck =
    "load r3, [1] / store r3, [1] / load r2, [0] / blt r2, 5, on / load r2, [1] / store r3, [0]"
      + " / {for_words(0, gap, "add r9, r9, 1")} / store r3, [1] / on:"
  totals = for_words(0, others, "{for_words(10, 12)} / jmp L# / L#:")
  source = "{stuck} / {totals}"
  size = code_of(stuck).size - 1
  expect reordered(source)[..size] == code_of(source)[..size]
}

// Loading the other words early spares the stores a checkpoint, but enlarges the update's.
const update_and_loads =
  "load r1, [0] / add r1, r1, 1 / store r1, [0] / load r2, [1] / load r3, [2]"

const later_stores = "store r2, [2] / store r3, [1]"

test "a saving outside its innermost loop doesn't move a stretch, however long the loop is" {
  others = for_words(0, each(1, 400), "{for_words(10, 12)} / beq r9, 1, L# / L#:")
  inner = "inner: {others} / {update_and_loads} / bne r9, 0, inner"
  source =
    each("{inner} / {later_stores}", "outer: sense r9, 0 / {inner} / {later_stores} / jmp outer")
  (bare, moved) = (code_of(source), reordered(source))
  first = bare.find(code_of(update_and_loads)[0]) else panic("no update")
  expect moved[first..] == bare[first..] and moved[..first] != bare[..first]
}

test "a saving ahead of a loop doesn't move a stretch, even if the branch back is out of sight" {
  others = for_words(0, each(1, 400), "beq r9, 1, L# / L#: {for_words(10, 12)}")
  source = "load r2, [5] / top: sense r9, 0 / store r0, [5] / {for_words(0, 1)} / {others} / bne r9, 0, top"
  (bare, moved) = (code_of(source), reordered(source))
  expect moved[..6] == bare[..6] and moved != bare
}

test "a saving further on in the same loop moves a stretch" {
  source = "top: {update_and_loads} / beq r9, 0, on / on: {later_stores} / bne r9, 0, top"
  expect saves_in(source) == (1, 0)
}

test "a gain that's undone at the far end of a long loop doesn't move a stretch" {
  others = for_words(0, 400, "load r4, [10] / store r4, [11] / beq r9, 1, L# / L#:")
  in_loop = "top: load r3, [1] / store r3, [1] / load r2, [0] / beq r9, 0, on / on: load r2, [1]"
    + " / store r3, [0] / {others} / store r3, [1] / bne r9, 0, top"
  source = "{in_loop} / {for_words(20, 22)}"
  size = code_of(in_loop).size - 1
  expect reordered(source)[..size] == code_of(source)[..size] and saves_in(source).0 == 3
}

test "a word that's set and then updated needs no checkpoint of its own" {
  expect saves_in("{for_words(0, 3)} / store r0, [5] / {for_words(3, 6)}") == (1, 0)
}

test "a long stretch's one checkpoint goes where it needs no poll" {
  (before, between, after) = each((150, 1, 150), (1, 150, 150), (150, 150, 1), (100, 100, 100))
  work = [before, between, after].map(count => for_words(0, count, "xor r2, r2, #"))
  expect saves_in("{work[0]} / {for_words(0, 1)} / {work[1]} / {for_words(1, 2)} / {work[2]}")
    == (1, 0)
}

// Stretches among any branches, where no load follows a store to its word and registers are ample.
fn without_reloads(seed: u64) -> Text {
  var rng = random.new(seed), lines = List<Text>()
  count = 1 + rng.below(6)
  for label in 0..count {
    lines.push("L{label}: sense r4, r4")
    var stored = Set<Int>()
    for _ in 0..rng.below(12) {
      (x, y, word) = (1 + rng.below(3), 1 + rng.below(3), rng.below(5))
      if stored.has(word) or rng.chance(0.4) {
        lines.push("mov r{x}, r4 + {y} / store r{x}, [{word}]")
        stored.add(word)
      } else {
        lines.push("load r{x}, [{word}] / add r4, r4, r{x}")
      }
    }

    lines.push("beq r4, 0, L{rng.below(count)}")
    if rng.chance(0.2) {
      lines.push("{for_words(0, 110, "xor r4, r4, #")} / beq r4, 0, end")
    }
  }

  lines.join(" / ")
}

const ample_budget = 1_000_000

// In a loop it may keep several, if no single group would leave fewer both there and in all.
fn expect_one_checkpoint_each(seed: u64) {
  bare = code_of(without_reloads(seed))
  code = moved_code(bare, ample_budget)
  (access, live, nest) = (accesses.find(code), liveness.live_registers(code), Nest(code))
  (chosen, as_written) = (place(code, ample_budget), place(bare, ample_budget))
  crowded = chosen.crowded()
  expect crowded.all(stretch => nest.depth(stretch.first) > 0)
  for stretch in crowded {
    Stretch { first, end } = stretch
    to_beat = min(chosen.in_loop(nest, stretch), as_written.in_loop(nest, stretch))
    dependences = Dependences(code[first..end], access[first..end], live[end])
    grouping.try_policies(dependences, ample_budget, tried => {
      other = place(code[..first] + tried.code + code[end..], ample_budget)
      if is_one_group(tried.code) and other.saves < chosen.saves {
        expect other.in_loop(nest, stretch) >= to_beat
      }

      false
    })
  }
}

test "a stretch that never loads what it stored gets one checkpoint at most" (seed: u64) {
  expect_one_checkpoint_each(seed)
}

test "a stretch keeps several checkpoints if one group would cost more, or not help its loop" {
  expect_one_checkpoint_each(each(6_225_999_827_776_674_401, 10_242_047_680_971_963_916))
}

test "a stretch gets its gain back if the one that took it is put back" {
  expect_one_checkpoint_each(541_320_873_397_807_995)
}

// Each stretch that has been moved, with the code that has just that one put back.
fn each_put_back(bare: [Instruction], moved: [Instruction]) -> List<(Stretch, List<Instruction>)> {
  stretches.find(bare)
    .map(one => (one, moved[..one.first] + bare[one.first..one.end] + moved[one.end..]))
    .filter(((_, code)) => code != moved)
}

test "each stretch that's moved gains in the whole program, or had two checkpoints" (seed: u64) {
  bare = random_far_hazards(seed).code
  budget_cycles: Charge = each(60, 200)
  moved = moved_code(bare, budget_cycles)
  chosen = place(moved, budget_cycles)
  for (stretch, code) in each_put_back(bare, moved) {
    other = place(code, budget_cycles)
    own = other.positions().count(at => stretch.first <= at <= stretch.end)
    expect chosen.saves <= other.saves
    expect chosen.checkpoints < other.checkpoints or own > 1
  }
}

test "a stretch in a loop is only moved if that leaves the loop fewer checkpoints" (seed: u64) {
  bare = random_nests(seed).code
  moved = moved_code(bare)
  for (stretch, code) in each_put_back(bare, moved) {
    count = place(moved).in_textbook_loop(stretch) else continue
    for other in [code, bare] {
      expect place(other).in_textbook_loop(stretch) is some(n) and count < n
    }
  }
}
