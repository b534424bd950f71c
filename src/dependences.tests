import ./samples { code_of }

// Whether the last instruction has to wait for the one at `offset`.
fn waits_for(offset: Int, source: Str, needed: RegisterSet = 0) -> Bool {
  code = code_of(source)
  size = code.size - 1
  Dependences(code[..size], accesses.find(code)[..size], needed).unlocks.reached([offset])[size - 1]
}

test "using a register again only matters if the new value is needed afterwards" {
  expect waits_for(0, "load r1, [0] / store r1, [1]")
  expect not waits_for(0, "store r1, [0] / load r1, [1]")
  expect waits_for(0, "store r1, [0] / load r1, [1]", needed: 0b10)
  expect not waits_for(1, "load r1, [0] / store r1, [0] / load r1, [1]", needed: 0b10)
}

test "accesses keep their order if one is a store, and they may reach the same word" {
  (first, second) = each(("store", "load"), ("load", "store"), ("store", "store"))
  for (x, y, may_meet) in [
    ("0", "1", false),
    ("r2", "r2 + 1", false),
    ("0", "65536", true),
    ("r2", "1", true),
    ("r2 - 1", "r2 + 65535", true),
  ] {
    expect waits_for(1, "load r2, [9] / {first} r4, [{x}] / {second} r5, [{y}]") == may_meet
    expect not waits_for(1, "load r2, [9] / load r4, [{x}] / load r5, [{y}]")
  }

  expect waits_for(1, "load r2, [9] / {first} r4, [r2 + 1] / add r2, r2, 1 / {second} r5, [r2]")
}

test "a step with very many conflicts still waits for them all" {
  stores = List.filled_by(100, word => "store r0, [{word}]").join("/")
  expect waits_for(each(1, 35, 36, 37, 100), "load r2, [200] / {stores} / load r1, [r2]")
}
