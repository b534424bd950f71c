// The proof that code which passes the check is a reordering. Nothing here is compiled.
part of reorder_check

// What the check finds out about a stretch.

spec fn Version.is_whole(self) -> Bool { are_values(@values, @code) and @places.size == @code.size }

spec fn are_inverse(places: [Int], order: [Int]) -> Bool {
  places.size == order.size and every k in 0..order.size { go_back(places, order, k) }
}

spec fn go_back(places: [Int], order: [Int], k: Int) -> Bool {
  places.size == order.size
    and 0 <= k < order.size
    and 0 <= places[k] < order.size
    and 0 <= order[k] < order.size
    and order[places[k]] == k
    and places[order[k]] == k
}

spec fn are_versions(was: Version, now: Version) -> Bool {
  was.is_whole() and now.is_whole() and are_inverse(was.places, now.places)
}

spec fn Version.value(self, offset: Int, r: Int) -> Value {
  if 0 <= offset < @values.size and 0 <= r < register_count { @values[offset][r] } else { 0 }
}

spec fn Version.place(self, offset: Int) -> Int { @places.get(offset) else 0 }

spec fn stands_for(was: Value, now: Value, places: [Int], live: RegisterSet) -> Bool {
  if was >= register_count {
    was - register_count < places.size and now == register_count + places[was - register_count]
  } else {
    now == was and was >= 0 and (was == 0 or has_register(live, u8(was)))
  }
}

spec fn reads_the_same(was: Version, now: Version, live: RegisterSet, j: Int) -> Bool {
  i = now.place(j)
  (a, b) = (fetch(was.code, i), fetch(now.code, j))
  is_alike(a, b)
    and stands_for(was.value(i, a.inputs().0), now.value(j, b.inputs().0), was.places, live)
    and stands_for(
      was.value(i, a.inputs().1.register),
      now.value(j, b.inputs().1.register),
      was.places,
      live,
    )
}

spec fn read_the_same(was: Version, now: Version, live: RegisterSet) -> Bool {
  every j in 0..now.code.size { reads_the_same(was, now, live, j) }
}

spec fn leave_the_same(was: Version, now: Version, live: RegisterSet, needed: RegisterSet) -> Bool {
  every r in 0..register_count {
    if has_register(needed, u8(r)) {
      stands_for(was.value(was.code.size, r), now.value(now.code.size, r), was.places, live)
    }
  }
}

spec fn cannot_meet(was: Version, access: [Access], i: Int, k: Int) -> Bool {
  (x, y) = (fetch(was.code, i).inputs().1, fetch(was.code, k).inputs().1)
  0 <= i < access.size
    and 0 <= k < access.size
    and if (access[i], access[k]) is (:reads(xs) | :writes(xs), :reads(ys) | :writes(ys)) {
      not xs.overlaps(ys)
        or (was.value(i, x.register) == was.value(k, y.register)
          and address_of(x.constant) != address_of(y.constant))
    }
}

spec fn Version.swaps(self, i: Int, k: Int) -> Bool { (k < i) != (@place(k) < @place(i)) }

spec fn only_passes_others(was: Version, access: [Access]) -> Bool {
  every i in 0..was.code.size {
    every k in 0..was.code.size {
      if was.code[i] is :store(_, _) and was.swaps(i, k) { cannot_meet(was, access, i, k) }
    }
  }
}

spec fn passes_safely(was: Version, access: [Access], i: Int, k: Int) -> Bool {
  if fetch(was.code, i) is :store(_, _) and was.swaps(i, k) { cannot_meet(was, access, i, k) }
}

// Whether one instruction has moved at least half of the way to where the other was.
spec fn Version.goes_halfway(self, from: Int, to: Int) -> Bool {
  far = 2 * (@places.get(from) else from) - from
  min(from, far) <= to <= max(from, far)
}

// One run through one version of a stretch.
spec data Pass { code: List<Instruction>, seed: u64, start: Core }

spec fn Pass.core(self, offset: Int) -> Core {
  if offset <= 0 { @start } else { execute(fetch(@code, offset - 1), @seed, @core(offset - 1)) }
}

spec fn Pass.source(self, offset: Int) -> i32 {
  @core(offset).registers[fetch(@code, offset).inputs().0]
}

spec fn Pass.operand(self, offset: Int) -> i32 {
  value_of(fetch(@code, offset).inputs().1, @core(offset).registers)
}

spec fn Pass.outcome(self, offset: Int) -> i32 {
  if fetch(@code, offset).destination() is some(to) { @core(offset + 1).registers[to] } else { 0 }
}

spec fn Pass.word(self, value: Int) -> i32 {
  if 0 <= value < register_count {
    @start.registers[value]
  } else {
    @outcome(value - register_count)
  }
}

spec fn Pass.stores(self, offset: Int, address: Int) -> Bool {
  fetch(@code, offset) is :store(_, _) and address_of(@operand(offset)) == address
}

spec fn Pass.reaches(self, offset: Int, address: Int) -> Bool {
  fetch(@code, offset) is :load(_, _) | :store(_, _) and address_of(@operand(offset)) == address
}

// The last store to the address before this offset, or -1.
spec fn Pass.last_store(self, offset: Int, address: Int) -> Int {
  claim result == -1 or (0 <= result < offset and @stores(result, address))

  if offset <= 0 { return -1 }
  if @stores(offset - 1, address) { offset - 1 } else { @last_store(offset - 1, address) }
}

proof fn no_store_is_later(pass: Pass, offset: Int, address: Int, store: Int) {
  claim if 0 <= store < offset and pass.stores(store, address) {
    store <= pass.last_store(offset, address)
  }

  if offset > 0 { no_store_is_later(pass, offset - 1, address, store) }
}

proof fn memory_has_last_store(pass: Pass, offset: Int, address: Int) {
  spec last = pass.last_store(offset, address)

  require 0 <= address < memory_words

  claim pass.core(offset).memory[address]
    == if last < 0 { pass.start.memory[address] } else { pass.source(last) }

  if offset > 0 { memory_has_last_store(pass, offset - 1, address) }
}

proof fn register_has_value(version: Version, pass: Pass, offset: Int, r: Int) {
  spec value = version.value(offset, r)

  require version.is_whole(), pass.code == version.code
  require 0 <= offset <= pass.code.size, 0 <= r < register_count

  claim 0 <= value < register_count + offset and pass.core(offset).registers[r] == pass.word(value)

  if offset > 0 { register_has_value(version, pass, offset - 1, r) }
}

// Whether each store stays on its side of every other access to the word that it really reaches.
spec fn keeps_order(was: Version, a: Pass) -> Bool {
  every i in 0..a.code.size {
    every k in 0..a.code.size { keeps_pair(was, a, i, k) }
  }
}

spec fn keeps_pair(was: Version, a: Pass, i: Int, k: Int) -> Bool {
  address = address_of(a.operand(i))
  if a.stores(i, address) and a.reaches(k, address) { not was.swaps(i, k) }
}

proof fn pair_is_kept(was: Version, access: [Access], a: Pass, i: Int, k: Int) {
  spec x = fetch(a.code, i).inputs().1
  spec y = fetch(a.code, k).inputs().1

  require was.is_whole(), a.code == was.code, only_passes_others(was, access)
  require access.size == a.code.size, 0 <= i < a.code.size, 0 <= k < a.code.size
  require access[i].foresees(a.code[i], a.core(i).registers)
  require access[k].foresees(a.code[k], a.core(k).registers)

  claim keeps_pair(was, a, i, k)

  register_has_value(was, a, i, x.register)
  register_has_value(was, a, k, y.register)
}

// A run through each version of a stretch that has passed the check, from the same state.
spec data Twins { was: Version, now: Version, a: Pass, b: Pass, live: RegisterSet }

spec fn Twins.are_sound(self) -> Bool {
  are_versions(@was, @now)
    and @a.code == @was.code
    and @b.code == @now.code
    and @a.seed == @b.seed
    and @a.start.memory == @b.start.memory
    and agree_on(@live, @a.start, @b.start)
    and read_the_same(@was, @now, @live)
    and keeps_order(@was, @a)
}

// Whether the instruction that's now at `j` works on the same words as it did, with the same
// effect.
spec fn Twins.agree_at(self, j: Int) -> Bool {
  i = @now.place(j)
  is_alike(fetch(@a.code, i), fetch(@b.code, j))
    and @a.source(i) == @b.source(j)
    and @a.operand(i) == @b.operand(j)
    and @a.outcome(i) == @b.outcome(j)
}

spec fn Twins.agree_before(self, end: Int) -> Bool {
  every j in 0..end { @agree_at(j) }
}

proof fn registers_agree(twins: Twins, i: Int, r: Int, j: Int, new_r: Int) {
  spec value = twins.was.value(i, r)

  require twins.are_sound(), twins.agree_before(j)
  require 0 <= i <= twins.a.code.size, 0 <= j <= twins.b.code.size
  require 0 <= r < register_count, 0 <= new_r < register_count
  require stands_for(value, twins.now.value(j, new_r), twins.was.places, twins.live)

  claim twins.a.core(i).registers[r] == twins.b.core(j).registers[new_r]

  register_has_value(twins.was, twins.a, i, r)
  register_has_value(twins.now, twins.b, j, new_r)
}

// If the same stores to a word have been done, then the same one was last.
proof fn words_agree(twins: Twins, i: Int, j: Int, address: Int) {
  require twins.are_sound(), twins.agree_before(j), 0 <= address < memory_words
  require 0 <= i <= twins.a.code.size, 0 <= j <= twins.b.code.size
  require every k in 0..twins.a.code.size {
    if twins.a.stores(k, address) { (k < i) == (twins.was.place(k) < j) }
  }

  claim twins.a.core(i).memory[address] == twins.b.core(j).memory[address]

  Twins { was, now, a, b, .. } = twins
  (last, new_last) = (a.last_store(i, address), b.last_store(j, address))

  // Each word holds what its last store put there.
  memory_has_last_store(a, i, address)
  memory_has_last_store(b, j, address)
  if last >= 0 {
    prove go_back(was.places, now.places, last)
    prove twins.agree_at(was.place(last))
    no_store_is_later(b, j, address, was.place(last))
  }

  if new_last >= 0 {
    prove go_back(was.places, now.places, new_last)
    prove a.stores(now.place(new_last), address)
    prove keeps_pair(was, a, last, now.place(new_last))

    // Stores to one word keep their order, so neither of these can be later than the other.
    prove now.place(new_last) == last
  }
}

proof fn next_instruction_agrees(twins: Twins, j: Int) {
  require twins.are_sound(), twins.agree_before(j), 0 <= j < twins.b.code.size
  claim twins.agree_at(j)

  Twins { was, now, a, b, live } = twins
  i = now.place(j)
  prove reads_the_same(was, now, live, j)
  ((x, y), (new_x, new_y)) = (fetch(a.code, i).inputs(), fetch(b.code, j).inputs())
  registers_agree(twins, i, x, j, new_x)
  registers_agree(twins, i, y.register, j, new_y.register)  // The same goes for the operand.
  prove a.source(i) == b.source(j) and a.operand(i) == b.operand(j)
  if fetch(a.code, i) is :load(_, _) { words_agree(twins, i, j, address_of(a.operand(i))) }
}

proof fn instructions_agree(twins: Twins, end: Int) {
  require twins.are_sound(), 0 <= end <= twins.b.code.size
  claim twins.agree_before(end)

  if end > 0 {
    instructions_agree(twins, end - 1)
    next_instruction_agrees(twins, end - 1)
  }
}

proof fn twins_end_alike(twins: Twins, needed: RegisterSet) {
  spec size = twins.a.code.size
  spec a = twins.a.core(size)
  spec b = twins.b.core(size)

  require twins.are_sound(), leave_the_same(twins.was, twins.now, twins.live, needed)
  require a.at == b.at, a.registers[0] == b.registers[0]

  claim agree_on(needed, a, b) and a.memory == b.memory

  instructions_agree(twins, size)
  prove every address in 0..memory_words { a.memory[address] == b.memory[address] } by {
    words_agree(twins, size, size, address)
  }

  prove every r in 0..register_count {
    if has_register(needed, u8(r)) { a.registers[r] == b.registers[r] }
  } by {
    registers_agree(twins, size, r, size, r)
  }
}

// From one stretch to whole runs.

spec fn is_straight(code: [Instruction], first: Int, end: Int) -> Bool {
  0 <= first <= end <= code.size and every at in first..end { fetch(code, at).is_movable() }
}

spec fn keep_pace_through(
  bare: [Instruction],
  moved: [Instruction],
  live: [RegisterSet],
  first: Int,
  end: Int,
  seed: u64,
  steps: Int,
) -> Bool {
  entry = steps - (end - first)
  (a, b) = (after(bare, seed, boot(), entry), after(moved, seed, boot(), entry))
  if entry >= 0
      and is_straight(bare, first, end)
      and first < live.size
      and a.at == first
      and agree_on(live[first], a, b)
      and a.memory == b.memory {
    keep_pace(bare, moved, live, seed, steps)
  }
}

// Whether runs that agree as they enter the stretch still do as they leave it.
spec fn does_the_same(
  bare: [Instruction],
  moved: [Instruction],
  live: [RegisterSet],
  first: Int,
  end: Int,
) -> Bool {
  opaque

  every seed: u64 {
    every steps: Size {
      keep_pace_through(bare, moved, live, first, end, seed, steps)
    }
  }
}

proof fn pass_is_part_of_run(
  code: [Instruction],
  first: Int,
  end: Int,
  pass: Pass,
  entry: Int,
  offset: Int,
) {
  require is_straight(code, first, end), pass.code == code[first..end], 0 <= offset <= end - first
  require entry >= 0, pass.start == after(code, pass.seed, boot(), entry), pass.start.at == first

  claim pass.core(offset) == after(code, pass.seed, boot(), entry + offset)
  claim pass.core(offset).at == first + offset
    and pass.core(offset).registers[0] == pass.start.registers[0]

  if offset > 0 {
    pass_is_part_of_run(code, first, end, pass, entry, offset - 1)
  }
}

proof fn access_is_foreseen(
  bare: [Instruction],
  access: [Access],
  first: Int,
  end: Int,
  a: Pass,
  entry: Int,
  steps: Size,
) {
  spec offset = steps - entry

  require cover(access, bare),
    is_straight(bare, first, end),
    a.code == bare[first..end],
    0 <= offset < end - first
  require entry >= 0, a.start == after(bare, a.seed, boot(), entry), a.start.at == first

  claim access[first..end][offset].foresees(a.code[offset], a.core(offset).registers)

  pass_is_part_of_run(bare, first, end, a, entry, offset)
}

proof fn checked_stretch_does_the_same(
  bare: [Instruction],
  access: [Access],
  moved: [Instruction],
  live: [RegisterSet],
  first: Int,
  end: Int,
  was: Version,
  now: Version,
) {
  require cover(access, bare),
    has_same_outline(bare, moved),
    live.size == bare.size,
    0 <= first <= end < bare.size
  require are_versions(was, now), was.code == bare[first..end], now.code == moved[first..end]
  require read_the_same(was, now, live[first]), leave_the_same(was, now, live[first], live[end])
  require only_passes_others(was, access[first..end])

  claim does_the_same(bare, moved, live, first, end)

  size = end - first
  prove every seed: u64 {
    every steps: Size {
      keep_pace_through(bare, moved, live, first, end, seed, steps)
    }
  } by {
    entry = steps - size
    a = Pass { code: was.code, seed, start: after(bare, seed, boot(), entry) }
    b = Pass { code: now.code, seed, start: after(moved, seed, boot(), entry) }
    is_entered = entry >= 0 and is_straight(bare, first, end) and a.start.at == first
    if is_entered and agree_on(live[first], a.start, b.start) and a.start.memory == b.start.memory {
      prove every i in 0..size {
        every k in 0..size { keeps_pair(was, a, i, k) }
      } by {
        access_is_foreseen(bare, access, first, end, a, entry, entry + i)
        access_is_foreseen(bare, access, first, end, a, entry, entry + k)
        pair_is_kept(was, access[first..end], a, i, k)
      }

      pass_is_part_of_run(bare, first, end, a, entry, size)
      pass_is_part_of_run(moved, first, end, b, entry, size)
      twins_end_alike(Twins { was, now, a, b, live: live[first] }, live[end])
    }
  }
}

spec fn all_do_the_same(bare: [Instruction], moved: [Instruction], live: [RegisterSet]) -> Bool {
  every end in 1..bare.size {
    if ends_stretch(bare, end) {
      does_the_same(bare, moved, live, last_edge(bare, end - 1), end)
    }
  }
}

// A run can only get into a stretch by way of its start.
proof fn came_from_edge(bare: [Instruction], seed: u64, steps: Size) {
  spec at = after(bare, seed, boot(), steps).at
  spec first = last_edge(bare, at)

  require is_valid(bare)

  claim 0 <= at < bare.size and is_edge(bare, first)
  claim steps >= at - first and after(bare, seed, boot(), steps - (at - first)).at == first

  if steps > 0 { came_from_edge(bare, seed, steps - 1) }
}

proof fn runs_keep_pace(
  bare: [Instruction],
  moved: [Instruction],
  live: [RegisterSet],
  seed: u64,
  steps: Size,
) {
  require is_valid(bare),
    has_same_outline(bare, moved),
    are_enough(live, bare),
    all_do_the_same(bare, moved, live)
  decreases steps
  claim keep_pace(bare, moved, live, seed, steps)

  if steps > 0 {
    (a, b) = (after(bare, seed, boot(), steps - 1), after(moved, seed, boot(), steps - 1))
    runs_keep_pace(bare, moved, live, seed, steps - 1)
    came_from_edge(bare, seed, steps - 1)
    if not fetch(bare, a.at).is_movable() {
      only_live_registers_matter(bare, live, seed, a, b)
    } else if is_edge(bare, a.at + 1) {
      (first, end) = (last_edge(bare, a.at), a.at + 1)
      runs_keep_pace(bare, moved, live, seed, steps - (end - first))
      prove does_the_same(bare, moved, live, first, end)
      prove keep_pace_through(bare, moved, live, first, end, seed, steps)
    }
  }
}

proof fn stretches_are_enough(bare: [Instruction], moved: [Instruction], live: List<RegisterSet>) {
  require is_valid(bare),
    has_same_outline(bare, moved),
    are_enough(live, bare),
    all_do_the_same(bare, moved, live)
  claim is_reordering(bare, moved)

  prove every seed: u64 {
    every steps: Size { keep_pace(bare, moved, live, seed, steps) }
  } by {
    runs_keep_pace(bare, moved, live, seed, steps)
  }
}
