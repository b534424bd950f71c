import ./samples { code_of }

fn accepts(source: Str, reordered: Str, order: List<Int>) -> Bool {
  bare = code_of(source)
  passes(bare, accesses.find(bare), code_of(reordered), order + [0])
}

test "values may change registers, so long as each instruction gets its own" {
  source = "load r1, [0] / store r1, [2] / load r1, [1] / store r1, [3]"
  order: List<Int> = [0, 2, 1, 3]
  expect accepts(source, "load r1, [0] / load r2, [1] / store r1, [2] / store r2, [3]", order)
  expect not accepts(source, "load r1, [0] / load r1, [1] / store r1, [2] / store r1, [3]", order)
  expect not accepts(
    source,
    "load r1, [0] / load r2, [r1 + 1] / store r1, [2] / store r2, [3]",
    order,
  )
}

test "no instruction may be changed, added, dropped or repeated" {
  source = "mov r1, 1 / mov r2, 2"
  expect accepts(source, "mov r2, 2 / mov r1, 1", [1, 0])
  expect not accepts(source, "mov r2, 3 / mov r1, 1", [1, 0])
  expect not accepts(source, "sub r2, r0, 2 / mov r1, 1", [1, 0])
  expect not accepts(source, "mov r1, 1 / mov r1, 1", [0, each(0, 2, -1)])
  expect not accepts(source, "mov r1, 1", [0])
  expect not accepts("load r1, [0]", "sense r1, 0", [0])
}

test "a register that's needed afterwards keeps its value, even if that's the zero from boot" {
  rest = "jmp go / go: store r1, [0] / store r3, [1]"
  source = "mov r1, 1 / mov r1, 2 / {rest}"
  expect accepts(source, "mov r1, 2 / mov r2, 1 / {rest}", [1, 0, 0, 0, 1])
  expect not accepts(source, "mov r1, 2 / mov {each("r1", "r3")}, 1 / {rest}", [1, 0, 0, 0, 1])
}

test "branches stay as they are, and nothing leaves its stretch" {
  source = "a: mov r1, 1 / b: mov r2, 2 / beq r0, 1, b"
  expect accepts(source, source, [0, 0, 0])
  expect not accepts(source, source.replace("1, b", "1, a"), [0, 0, 0])
  expect not accepts(source, "mov r2, 2 / b: mov r1, 1 / beq r0, 1, b", [each(0, 1), 0, 0])
}

// r2 and r3 are uncertain.
fn may_swap(first: Str, second: Str) -> Bool {
  start = "load r2, [8] / load r3, [9]"
  accepts("{start} / {first} / {second}", "{start} / {second} / {first}", [0, 1, 3, 2])
}

test "a store only passes accesses to other words" {
  (first, second) = each(("store", "load"), ("load", "store"), ("store", "store"))
  for (x, y) in [("0", "1"), ("r2", "r2 + 1")] {
    expect may_swap("{first} r4, [{x}]", "{second} r5, [{y}]")
  }

  for (x, y) in [("0", "65536"), ("r2", "1"), ("r2", "r3 + 1"), ("r2 - 1", "r2 + 65535")] {
    expect not may_swap("{first} r4, [{x}]", "{second} r5, [{y}]")
    expect may_swap("load r4, [{x}]", "load r5, [{y}]")
  }
}

test "a store can't pass its word's load, however far each of them moves" {
  (ahead, behind) = (each(0..5), each(0..5))
  (first, second) = each(("store", "load"), ("load", "store"))
  (x, y) = ("{first} r4, [0]", "{second} r5, [0]")
  idle = List.filled(ahead + behind, "mov r1, 0")
  moved = idle[..ahead] + [y, x] + idle[ahead..]
  order = List.filled_by(ahead, k => 1 + k)
    + [idle.size + 1, 0]
    + List.filled_by(behind, k => 1 + ahead + k)
  for (word, is_allowed) in [("[0]", false), ("[1]", true)] {
    other = y.replace("[0]", word)
    expect accepts(([x] + idle + [other]).join(" / "), moved.join(" / ").replace(y, other), order)
      == is_allowed
  }
}

test "offsets tell nothing if their register changed in between" {
  expect not accepts(
    "load r2, [9] / store r0, [r2 + 1] / add r2, r2, 1 / load r1, [r2]",
    "load r2, [9] / add r3, r2, 1 / load r1, [r3] / store r0, [r2 + 1]",
    [0, 2, 3, 1],
  )
}
