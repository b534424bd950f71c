// Chooses an order for each stretch, by counting the checkpoints and polls that it would lead to.
// One that can't gain is left as it was written.
import ./accesses { Access }
import ./budget { TooSmall }
import ./dependences { Dependences }
import ./grouping { Arrangement }
import ./hazards
import ./isa { Instruction, RegisterSet, Target, only_register }
import ./liveness
import ./origin { origins }
import ./power { Charge }
import ./stretches { Stretch }

// Each list has an item for each instruction, in the new order.
pub type Draft {
  pub readonly code: List<Instruction>,
  pub readonly order: List<Int>,  // The offset in its stretch that it came from.
  access: List<Access>,
  live: List<RegisterSet>,
}

// Takes bare code, and what each of its instructions accesses.
pub fn choose(bare: [Instruction], access: [Access], budget_cycles: Charge) -> Draft {
  live = liveness.live_registers(bare)
  var draft = Draft { code: bare, order: List.filled(bare.size, 0), access, live }
  var spares = List<(Stretch, Arrangement)>()
  for stretch in stretches.find(bare) {
    if draft.improve(stretch, access, budget_cycles) is some(spare) {
      spares.push((stretch, spare))
    }
  }

  // Code that's far away, or was reordered later, may give a stretch a checkpoint that wasn't seen.
  while not spares.is_empty() {
    crowded = draft.crowded_stretches()
    count = spares.size
    spares.retain(((stretch, spare)) => {
      is_crowded = crowded.has(stretch.first)
      if is_crowded { draft.adopt(stretch, spare, access) }
      not is_crowded
    })

    if spares.size == count { break }
  }

  draft
}

// The less the better, in this order.
data Cost { saves: Int, checkpoints: Int, saved_registers: Int }

Cost is Ordered

// Gives the stretch its cheapest arrangement, if that has fewer checkpoints. Unless it's then one
// group, returns any arrangement that is and that has no more saves.
fn Draft.improve(
  edit self,
  stretch: Stretch,
  access: [Access],
  budget_cycles: Charge,
) -> Arrangement? {
  Stretch { first, end } = stretch
  var best = Arrangement { code: @code[first..end], order: List.filled_by(end - first, k => k) }
  @adopt(stretch, best, access)
  own = access[first..end]
  if not own.any(one => one is :reads(_)) or not own.any(one => one is :writes(_)) { return none }

  as_written = try @cost_near(stretch, budget_cycles)
  var least = as_written, singles = List<(Cost, Arrangement)>()
  ties = Dependences(best.code, own, @live[end])
  grouping.try_policies(ties, budget_cycles, tried => {
    @adopt(stretch, tried, access)
    cost = @cost_near(stretch, budget_cycles) else return true
    gains = cost.checkpoints < as_written.checkpoints
    if gains and cost < least { (best, least) = (tried, cost) }
    if is_one_group(tried.code) { singles.push((cost, tried)) }

    // Smaller groups may need fewer polls, but seldom fewer checkpoints.
    gains and cost.checkpoints <= least.saves + 1
  })

  @adopt(stretch, best, access)
  (cost, spare) = try singles.min_by(single => single.0)
  if cost.saves <= least.saves and not is_one_group(best.code) { spare } else { none }
}

// If no load follows a store, one checkpoint is enough whatever the rest of the program does.
fn is_one_group(code: [Instruction]) -> Bool {
  first_store = code.find_where(instruction => instruction is :store(_, _)) else return true
  not code[first_store..].any(instruction => instruction is :load(_, _))
}

// `access` is in the order that the code was written in.
fn Draft.adopt(edit self, stretch: Stretch, arrangement: Arrangement, access: [Access]) {
  for place, offset in reverse arrangement.order {
    at = stretch.first + place
    @code[at] = arrangement.code[place]
    @order[at] = offset
    @access[at] = access[stretch.first + offset]
    @live[at] = liveness.live_before(@code[at], @live[at + 1])
  }
}

// Rewriting the whole program for each arrangement would take too long. So only the stretch is
// rewritten, with this many instructions on each side.
const margin = 100

// Returns none if the budget is too small.
fn Draft.cost_near(self, stretch: Stretch, budget_cycles: Charge) -> Cost? {
  (first, end) = (max(stretch.first - margin, 0), min(stretch.end + margin, @code.size))
  var excerpt = @code[first..end] + [Instruction.halt]
  for edit instruction in excerpt {
    if edit instruction is :jump(target) | :branch(_, _, _, target) {
      target = Target(if first <= target < end { target - first } else { end - first })
    }
  }

  separated = hazards.separate(excerpt, @access[first..end] + [Access.nothing])
  live = origins(separated)[..separated.size]
    .map(at => if first + at < end { @live[first + at] & ~only_register(0) } else { 0 })
  fitted = budget.fit_saving(separated, live, budget_cycles) catch TooSmall { .. } { return none }
  Cost {
    saves: fitted.size - excerpt.size,
    checkpoints: separated.size - excerpt.size,
    saved_registers: fitted.sum(instruction => saved_count(instruction)),
  }
}

fn saved_count(instruction: Instruction) -> Int {
  if instruction is :checkpoint(saved) | :poll(saved, _) { saved.count_ones() } else { 0 }
}

// The start of each stretch that has several checkpoints when the whole program is rewritten.
fn Draft.crowded_stretches(self) -> Set<Int> {
  separated = hazards.separate(@code, @access)
  entries = Set.of(separated.filter_map(instruction => instruction.target()))
  places = origins(separated)
  var crowded = Set<Int>(), first = 0, count = 0
  for at, instruction in separated {
    if entries.has(Target(at)) { (first, count) = (at, 0) }
    if instruction.can_save() {
      count += 1
      if count > 1 { crowded.add(places[first]) }
    } else if not instruction.is_movable() {
      (first, count) = (at + 1, 0)
    }
  }

  crowded
}
