// Orders a stretch into groups, whose loads all come ahead of the stores that need a checkpoint.
//
// It fills one region at a time. A step that takes up no more registers than it frees goes in as
// soon as it can. So do loads and stores while there's room, but a store that would overwrite
// something read in this region is put off to the next. Other steps wait until they're needed.
import ./dependences { Dependences }
import ./interval { any_address }
import ./isa { Instruction, register_count }
import ./lineup { Lineup }
import ./storage { transfer_cycles }
import ./words { Words }

// `order` has the offset in its stretch that each instruction came from.
pub data Arrangement { code: List<Instruction>, order: List<Int> }

type Approach =
  | in_place  // Moves only what it must, which keeps a checkpoint near the middle of long code.
  | earliest_first
  | longest_first  // Starts with the steps that have the most checkpoints still to follow.

data Policy {
  approach: Approach,

  // Supposes that earlier code has read every word, and that later code overwrites them all.
  is_wary: Bool,

  // How many registers a group may fill.
  room: Int,

  budget_cycles: Int,
}

// How long a region can get, and still have time for a restore, a group's loads and a save.
fn Policy.spare_steps(self) -> Int { @budget_cycles - @room - 2 * (@room + transfer_cycles(0)) }

// No policy is best for every stretch and every budget, so this passes on what each one gives. It
// starts with large groups, and `judge` returns whether smaller ones are worth trying.
pub fn try_policies(dependences: Dependences, budget_cycles: Int, judge: fn(Arrangement) -> Bool) {
  var verdicts = Map<List<Int>, Bool>()
  for approach in Approach.all {
    for is_wary in [false, true] {
      var room = register_count - 1
      while room >= 0 {
        var grouper = Grouper(dependences, Policy { approach, is_wary, room, budget_cycles })
        if grouper.place_all() {
          found = Arrangement { code: grouper.lineup.code(), order: copy grouper.lineup.order }
          goes_on = verdicts.get_or_insert_by(copy found.order, () => judge(found))
          if not goes_on { break }
        }

        room = grouper.room_used - 1
      }
    }
  }
}

// These keep the time linear. A region ends once this many anchors have been turned away, and a
// step that isn't needed yet only goes in early if it brings at most this many with it.
const patience = 32
const max_early_steps = 16

// Each step is first offered a place on the terms that it takes up no more registers. An anchor
// that can't meet those comes round again.
type Turn = free_store | free_step | anchor

data Offer { turn: Turn, rank: Int, offset: Int }

fn Offer.is_before(self, other: Offer) -> Bool {
  (Int(@turn), @rank, @offset) < (Int(other.turn), other.rank, other.offset)
}

type Grouper {
  dependences: read Dependences,
  policy: Policy,
  lineup: Lineup,
  is_anchor: List<Bool>,
  ranks: List<Int>,
  waits: List<Int>,  // This gets to 0 once every anchor that has to precede the step is placed.
  was_refused: List<Bool>,  // It would have freed a register, but couldn't have its own.
  is_overdue: List<Bool>,  // For each value.
  offers: Heap<Offer> = Heap(),
  put_off: List<Int> = [],
  region_reads: Words = Words(),
  room_used: Int = 0,
  next_step: Int = 0,    // Every step that was written before this is placed.
  next_anchor: Int = 0,  // So is every anchor before this.
}

fn Grouper.new(dependences: Dependences, policy: Policy) -> Grouper {
  size = dependences.steps.size
  var waits = List.filled(dependences.unlocks.node_count, 0)
  for node in 0..waits.size {
    for next in dependences.unlocks.successors(node) { waits[next] += 1 }
  }

  Grouper {
    dependences,
    policy,
    lineup: Lineup(dependences),
    is_anchor: anchors(dependences, policy),
    ranks: if policy.approach is :longest_first {
      longest_first(dependences)
    } else {
      List.filled(size, 0)
    },
    waits,
    was_refused: List.filled(size, false),
    is_overdue: List.filled(dependences.readers.node_count, false),
  }
}

// An anchor is a step whose region matters: a store, or a load whose word may be overwritten later.
fn anchors(dependences: Dependences, policy: Policy) -> List<Bool> {
  var is_anchor = List.filled(dependences.unlocks.node_count, false), written = Words()
  for offset, step in reverse dependences.steps {
    match step.access {
      :reads(words) => is_anchor[offset] = policy.is_wary or written.overlap(words)
      :writes(words) => {
        is_anchor[offset] = true
        written.add(words)
      }
      :nothing => {}
    }
  }

  is_anchor
}

// A step's rank is lower for each load and overwriting store on the longest chain that waits for
// it.
fn longest_first(dependences: Dependences) -> List<Int> {
  steps = dependences.steps
  var is_overwrite = List.filled(steps.size, false), read = Words()
  for offset, step in steps {
    is_overwrite[offset] = step.access is :writes(words) and read.overlap(words)
    if step.access is :reads(words) { read.add(words) }
  }

  var ranks = List.filled(dependences.unlocks.node_count, 0)
  for offset in reverse 0..steps.size {
    for node in [dependences.join_after(offset), offset] {
      for next in dependences.unlocks.successors(node) {
        ranks[node] = min(ranks[node], ranks[next])
      }
    }

    if is_overwrite[offset] { ranks[offset] -= 1 }
  }

  tie_break = tie_breaks(dependences)
  List.filled_by(steps.size, offset => 3 * ranks[offset] + tie_break[offset])
}

// Gives 1 to work that leads to a final step, which fills a register for good. Otherwise it
// gives -1 to work that reads a shared value, whose register is free once all such work is done.
fn tie_breaks(dependences: Dependences) -> List<Int> {
  var tie_break = List.filled(dependences.steps.size, 0)
  for offset, step in reverse dependences.steps {
    is_sharing = step.inputs.any(
      value => dependences.readers.successors(value).size > 1 and not dependences.outlasts(value)
    )
    if step.is_final { tie_break[offset] = 1 }
    if is_sharing and tie_break[offset] == 0 { tie_break[offset] = -1 }
    for need in dependences.needs.successors(offset) {
      if tie_break[need] == 0 { tie_break[need] = tie_break[offset] }
    }
  }

  tie_break
}

// Returns false if the registers fill up with values that can't be finished with.
fn Grouper.place_all(edit self) -> Bool {
  size = @dependences.steps.size
  @unlock(List.filled_by(size, offset => offset).filter(offset => @waits[offset] == 0))
  if @policy.is_wary { @region_reads.add(any_address) }
  @free_registers()
  @keep_from(0)
  @fill_region()
  while not @put_off.is_empty() {
    placed = @lineup.order.size
    @region_reads = Words()
    for offset in replace(edit @put_off, []) { @offer(offset) }
    @fill_region()
    if @lineup.order.size == placed { return false }
  }

  for offset in 0..size {
    if not @lineup.is_placed[offset] and not @try_to_place(offset, max_steps: size) { return false }
  }

  true
}

fn Grouper.fill_region(edit self) {
  if @policy.approach is :in_place { @go_on_as_written() }
  var refusals = 0
  while refusals < patience and @offers.pop((a, b) => a.is_before(b)) is some(offer) {
    offset = offer.offset
    if @lineup.is_placed[offset] { continue }
    refusal = @consider(offer) else continue
    if offer.turn is :anchor { refusals += 1 }
    if refusal is :hazard or offer.turn is :anchor {
      @put_off.push(offset)
    } else if @is_anchor[offset] {
      @offer_again(offset, @ranks[offset])
    } else if refusal is :too_much_at_once and @lineup.holds_input_of(offset) {
      // Otherwise such steps could pile up until their inputs filled every register.
      @offer_again(offset, Int.min_value())
    }
  }
}

// Gets as far as the first hazard, and then further while the region has time.
fn Grouper.go_on_as_written(edit self) {
  (size, full_size) = (@dependences.steps.size, @lineup.order.size + @policy.spare_steps())
  while @next_step < size and @lineup.is_placed[@next_step] { @next_step += 1 }

  var skipped = 0
  for offset in @next_step..size {
    if skipped == patience or (skipped > 0 and @lineup.order.size >= full_size) { return }
    if @lineup.is_placed[offset] { continue }
    if @waits[offset] > 0 {
      skipped += 1
    } else if @consider(Offer { turn: :anchor, rank: 0, offset }) is not none {
      skipped += 1
      @put_off.push(offset)
    }
  }
}

fn Grouper.is_hazard(self, offset: Int) -> Bool {
  @dependences.steps[offset].access is :writes(words) and @region_reads.overlap(words)
}

type Refusal = hazard | too_much_at_once | no_room

// Places the step, or says why not.
fn Grouper.consider(edit self, offer: Offer) -> Refusal? {
  if @is_hazard(offer.offset) { return :hazard }
  (placed, was_live) = (@lineup.order.size, @lineup.live_count())
  max_steps = if offer.turn is :anchor { @dependences.steps.size } else { max_early_steps }
  if not @try_to_place(offer.offset, max_steps) {
    @lineup.truncate(placed)
    return :too_much_at_once
  }

  // Until something has been put off, there's no group whose size could be limited.
  live = @lineup.live_count()
  if live > was_live and not (offer.turn is :anchor and @put_off.is_empty()) {
    if offer.turn is not :anchor or live > @policy.room {
      @lineup.truncate(placed)
      return :no_room
    }

    @room_used = max(@room_used, live)
  }

  @keep_from(placed)
  none
}

// Settles on the steps from this place in the lineup on.
fn Grouper.keep_from(edit self, first: Int) {
  var unlocked = List<Int>()
  for place in first..@lineup.order.size {
    offset = @lineup.order[place]
    if @dependences.steps[offset].access is :reads(words) { @region_reads.add(words) }
    if @is_anchor[offset] { @stop_waiting_for(offset, edit unlocked) }
  }

  @unlock(unlocked)
  @offer_overdue()
}

// Places what the step needs, then the step, then whatever can free a register. If it returns
// false, it may have got part of the way.
fn Grouper.try_to_place(edit self, offset: Int, max_steps: Int) -> Bool {
  for step in reverse (@with_needs(offset, max_steps) else return false) {
    if not @lineup.place(step) { return false }
  }

  @free_registers()
  true
}

fn Grouper.free_registers(edit self) {
  if @policy.approach is :in_place { return }
  while @lineup.find_last_reader(reader => @can_follow(reader)) is some(reader) {
    @was_refused[reader] = not @lineup.place(reader)
  }
}

// The step and all that it needs which isn't placed, latest first.
fn Grouper.with_needs(self, offset: Int, max_steps: Int) -> List<Int>? {
  var found = List<Int>(), due = Heap<Int>()
  due.push(offset, (a, b) => a > b)
  while due.pop((a, b) => a > b) is some(step) {
    if found.last() == step { continue }
    if found.size == max_steps { return none }
    found.push(step)
    for need in @dependences.needs.successors(step) {
      if not @lineup.is_placed[need] { due.push(need, (a, b) => a > b) }
    }
  }

  found
}

fn Grouper.can_follow(self, offset: Int) -> Bool {
  is_allowed = match @dependences.steps[offset].access {
    :nothing => not @was_refused[offset]
    :reads(_) => false
    :writes(_) => @waits[offset] == 0 and not @is_hazard(offset)
  }

  is_allowed and @dependences.needs.successors(offset).all(need => @lineup.is_placed[need])
}

// Offers these steps, and all that were only waiting for them because of an anchor behind them.
fn Grouper.unlock(edit self, take nodes: List<Int>) {
  while nodes.pop() is some(node) {
    if node < @dependences.steps.size { @offer(node) }
    if not @is_anchor[node] { @stop_waiting_for(node, edit nodes) }
  }
}

fn Grouper.stop_waiting_for(edit self, node: Int, edit unlocked: List<Int>) {
  for next in @dependences.unlocks.successors(node) {
    @waits[next] -= 1
    if @waits[next] == 0 { unlocked.push(next) }
  }
}

fn Grouper.offer(edit self, offset: Int) {
  access = @dependences.steps[offset].access
  if @policy.approach is :in_place and not (access is :reads(_) and @is_anchor[offset]) { return }
  turn: Turn = if access is :writes(_) { :free_store } else { :free_step }
  @offers.push(Offer { turn, rank: 0, offset }, (a, b) => a.is_before(b))
}

fn Grouper.offer_again(edit self, offset: Int, rank: Int) {
  @offers.push(Offer { turn: :anchor, rank, offset }, (a, b) => a.is_before(b))
}

// Offers the readers of each value that would be used up by now, in the code as it was written.
fn Grouper.offer_overdue(edit self) {
  size = @dependences.steps.size
  while @next_anchor < size and (@lineup.is_placed[@next_anchor] or not @is_anchor[@next_anchor]) {
    @next_anchor += 1
  }

  dependences = @dependences
  for value in @lineup.held() {
    readers = dependences.readers.successors(value)
    if readers[readers.size - 1] >= @next_anchor { continue }
    if replace(edit @is_overdue[value], true) { continue }
    for reader in readers { @offer_again(reader, Int.min_value()) }
  }
}
