// Chooses an order for each stretch, by counting the checkpoints and polls that it would lead to.
// One that can't gain is left as it was written. In a loop, only a gain in that loop counts.
import ./accesses { Access }
import ./budget { TooSmall }
import ./dependences { Dependences }
import ./gain { Cost }
import ./grouping { Arrangement }
import ./hazards { Separated }
import ./isa { Instruction, RegisterSet, Target, only_register }
import ./liveness
import ./nesting { Nest }
import ./origin { origins }
import ./power { Charge }
import ./sites { Site, View }
import ./stretches { Stretch }

// Each list has an item for each instruction, in the new order.
pub type Draft {
  pub readonly code: List<Instruction>,
  pub readonly order: List<Int>,  // The offset in its stretch that it came from.
  access: List<Access>,
  live: List<RegisterSet>,
}

// What's to be reordered: bare code, what each of its instructions accesses, and its loops.
data Job { bare: [Instruction], access: [Access], nest: Nest, budget_cycles: Charge }

pub fn choose(bare: [Instruction], access: [Access], budget_cycles: Charge) -> Draft {
  job = Job { bare, access, nest: Nest(bare), budget_cycles }
  var order = List.filled(bare.size, 0)
  for stretch in stretches.find(bare) {
    for at in stretch.first..stretch.end { order[at] = at - stretch.first }
  }

  var draft = Draft { code: bare, order, access, live: liveness.live_registers(bare) }
  var could_be_one_group = List<Site>()
  all_sites = sites.find(bare, access, job.nest)
  for site in all_sites {
    var single = draft.improve(job, site.stretch, site.near)
    if site.wide != site.near and draft.undo_unless_it_gains(job, site) {
      single = draft.improve(job, site.stretch, site.wide)
    }

    if single is not none { could_be_one_group.push(site) }
  }

  // A change to one stretch may crowd another, or take its gain. Undoing that change may give the
  // gain back, so each has a second chance.
  var had_second_chance = Set<Int>()
  loop {
    draft.relieve_crowded(job, edit could_be_one_group)
    undone = all_sites.filter(site => draft.undo_unless_it_gains(job, site))
    if undone.is_empty() and not draft.undo_in_loops_with_no_gain(job, all_sites) { return draft }
    for site in undone {
      if not had_second_chance.add(site.stretch.first) { continue }
      if draft.improve(job, site.stretch, site.wide) is not none { could_be_one_group.push(site) }
    }
  }
}

fn Job.as_written(self, stretch: Stretch) -> Arrangement {
  Stretch { first, end } = stretch
  Arrangement { code: @bare[first..end], order: List.filled_by(end - first, offset => offset) }
}

// Gives a stretch that's as it was written its cheapest arrangement, if that has fewer checkpoints.
// Unless it's then one group, returns the cheapest arrangement that is.
fn Draft.improve(edit self, job: Job, stretch: Stretch, view: View) -> Arrangement? {
  as_written = try @cost_in(job, stretch, view)
  var best = job.as_written(stretch), least = as_written, singles = List<(Cost, Arrangement)>()
  if as_written.in_loop == 0 and is_one_group(best.code) { return none }

  ties = Dependences(best.code, job.access[stretch.first..stretch.end], @live[stretch.end])
  grouping.try_policies(ties, job.budget_cycles, tried => {
    @adopt(job, stretch, tried)
    cost = @cost_in(job, stretch, view) else return true
    if gain.is_gain(cost, as_written) and cost < least { (best, least) = (tried, cost) }
    if is_one_group(tried.code) { singles.push((cost, tried)) }

    // Smaller groups may need fewer polls, but seldom fewer checkpoints.
    gain.has_fewer_checkpoints(cost, as_written) and cost.checkpoints <= least.saves + 1
  })

  @adopt(job, stretch, best)
  if is_one_group(best.code) { return none }
  (try singles.min_by(single => single.0)).1
}

// If no load follows a store, one checkpoint is enough whatever the rest of the program does.
fn is_one_group(code: [Instruction]) -> Bool {
  first_store = code.find_where(instruction => instruction is :store(_, _)) else return true
  not code[first_store..].any(instruction => instruction is :load(_, _))
}

// Code that's far away, or was reordered later, may give a stretch a checkpoint that wasn't seen.
// So each of these sites, which could be one group but aren't, is tried again if it has several.
fn Draft.relieve_crowded(edit self, job: Job, edit sites: List<Site>) {
  while not sites.is_empty() {
    crowded = crowded_stretches(hazards.separate_within(@code, @access, job.nest).code)
    count = sites.size
    sites.retain(site => {
      is_crowded = crowded.has(site.stretch.first)
      if is_crowded { @try_again(job, site) }
      not is_crowded
    })

    if sites.size == count { break }
  }
}

// This time the stretch becomes one group, unless that costs more.
fn Draft.try_again(edit self, job: Job, site: Site) {
  Site { stretch, wide, .. } = site
  @adopt(job, stretch, job.as_written(stretch))
  single = @improve(job, stretch, wide) else return
  (best, before) = (@arrangement_of(stretch), @cost_in(job, stretch, wide) else return)
  @adopt(job, stretch, single)
  is_no_worse = @cost_in(job, stretch, wide) is some(after) and gain.may_replace_best(after, before)
  if not is_no_worse { @adopt(job, stretch, best) }
}

// Returns whether it was put back as it was written.
fn Draft.undo_unless_it_gains(edit self, job: Job, site: Site) -> Bool {
  Site { stretch, wide, .. } = site
  if not @has_moved(job, stretch) { return false }

  (moved, cost) = (@arrangement_of(stretch), @cost_in(job, stretch, wide))
  @adopt(job, stretch, job.as_written(stretch))
  (some(chosen), some(as_written)) = (cost, @cost_in(job, stretch, wide)) else return true
  gains = gain.is_gain(chosen, as_written)
    or (gain.is_enough_if_crowded(chosen, as_written, job.nest.depth(stretch.first) > 0)
      and crowded_stretches(@separate_in(job, wide).code).has(stretch.first - wide.first))
  if gains { @adopt(job, stretch, moved) }
  not gains
}

// A loop may be longer than any view, so this counts its checkpoints in the whole program. Returns
// whether it put any stretch back.
fn Draft.undo_in_loops_with_no_gain(edit self, job: Job, sites: [Site]) -> Bool {
  moved = sites
    .map(site => site.stretch)
    .filter(stretch => job.nest.depth(stretch.first) > 0 and @has_moved(job, stretch))
  if moved.is_empty() { return false }

  before = job.nest.totals(hazards.separate_within(job.bare, job.access, job.nest).loops)
  after = job.nest.totals(hazards.separate_within(@code, @access, job.nest).loops)
  idle = moved.filter(stretch => {
    around = job.nest.innermost[stretch.first]
    not gain.helps_loop(after[around], before[around])
  })

  for stretch in idle { @adopt(job, stretch, job.as_written(stretch)) }
  not idle.is_empty()
}

fn Draft.has_moved(self, job: Job, stretch: Stretch) -> Bool {
  @code[stretch.first..stretch.end] != job.bare[stretch.first..stretch.end]
}

fn Draft.arrangement_of(self, stretch: Stretch) -> Arrangement {
  Stretch { first, end } = stretch
  Arrangement { code: @code[first..end], order: @order[first..end] }
}

fn Draft.adopt(edit self, job: Job, stretch: Stretch, arrangement: Arrangement) {
  for place, offset in reverse arrangement.order {
    at = stretch.first + place
    @code[at] = arrangement.code[place]
    @order[at] = offset
    @access[at] = job.access[stretch.first + offset]
    @live[at] = liveness.live_before(@code[at], @live[at + 1])
  }
}

// Places the checkpoints of just this code. Each way out of it leads to a halt that's added.
fn Draft.separate_in(self, job: Job, view: View) -> Separated {
  View { first, end } = view
  var excerpt = @code[first..end] + [Instruction.halt]
  for edit instruction in excerpt {
    if edit instruction is :jump(target) | :branch(_, _, _, target) {
      target = Target(if first <= target < end { target - first } else { end - first })
    }
  }

  access = @access[first..end] + [Access.nothing]
  hazards.separate_within(excerpt, access, job.nest.excerpt(first, end))
}

// Returns none if the budget is too small.
fn Draft.cost_in(self, job: Job, stretch: Stretch, view: View) -> Cost? {
  View { first, end } = view
  Separated { code: separated, loops } = @separate_in(job, view)
  live = origins(separated)[..separated.size]
    .map(at => if first + at < end { @live[first + at] & ~only_register(0) } else { 0 })
  fitted = budget.fit_saving(separated, live, job.budget_cycles) catch TooSmall { .. } {
    return none
  }

  around = job.nest.innermost[stretch.first]
  Cost {
    saves: fitted.count(instruction => instruction.can_save()),
    checkpoints: loops.size,
    saved_registers: fitted.sum(instruction => saved_count(instruction)),
    in_loop: loops.count(one => job.nest.encloses(around, one)),
  }
}

fn saved_count(instruction: Instruction) -> Int {
  if instruction is :checkpoint(saved) | :poll(saved, _) { saved.count_ones() } else { 0 }
}

// Where each stretch that has several checkpoints starts, in the bare code.
fn crowded_stretches(separated: [Instruction]) -> Set<Int> {
  entries = Set.of(separated.filter_map(instruction => instruction.target()))
  places = origins(separated)
  var crowded = Set<Int>(), first = 0, count = 0
  for at, instruction in separated {
    if entries.has(Target(at)) { (first, count) = (at, 0) }
    if instruction.can_save() {
      count += 1
      if count > 1 { crowded.add(places[first]) }
    } else if not instruction.is_movable() {
      (first, count) = (at + 1, 0)
    }
  }

  crowded
}
