// Chooses an order for each stretch, by counting the checkpoints and polls that it would lead to.
// One that can't gain is left as it was written. In a loop, only a gain in that loop counts.
import ./accesses { Access }
import ./draft { Draft }
import ./gain { Cost }
import ./grouping { Arrangement }
import ./isa { Instruction }
import ./power { Charge }
import ./sites { Site, View }
import ./stretches { Stretch }

// Returns the whole program in its new order.
pub fn choose(bare: [Instruction], access: [Access], budget_cycles: Charge) -> Arrangement {
  var draft = Draft(bare, access, budget_cycles)
  var could_be_one_group = List<Site>()
  all_sites = sites.find(bare, access, draft.written.nest)
  for site in all_sites {
    var single = improve(edit draft, site.stretch, site.near)
    if site.wide != site.near and undo_unless_it_gains(edit draft, site) {
      single = improve(edit draft, site.stretch, site.wide)
    }

    if single is not none { could_be_one_group.push(site) }
  }

  // A change to one stretch may crowd another, or take its gain. Undoing that change may give the
  // gain back, so each has a second chance.
  var had_second_chance = Set<Int>()
  loop {
    relieve_crowded(edit draft, edit could_be_one_group)
    undone = all_sites.filter(site => undo_unless_it_gains(edit draft, site))
    if undone.is_empty() and not undo_in_loops_with_no_gain(edit draft, all_sites) {
      return Arrangement { code: draft.current.code, order: draft.order }
    }

    for site in undone {
      if not had_second_chance.add(site.stretch.first) { continue }
      if improve(edit draft, site.stretch, site.wide) is not none { could_be_one_group.push(site) }
    }
  }
}

// Gives a stretch its cheapest arrangement, if that gains. Unless it's then one group, returns the
// cheapest arrangement that is.
fn improve(edit draft: Draft, stretch: Stretch, view: View) -> Arrangement? {
  var best = draft.as_written(stretch), singles = List<(Cost, Arrangement)>()
  as_written = try draft.cost_with(stretch, best, view)
  if as_written.in_loop == 0 and is_one_group(best.code) { return none }

  var least = as_written
  grouping.try_policies(draft.dependences_of(stretch), draft.budget_cycles, tried => {
    cost = draft.cost_with(stretch, tried, view) else return true
    if gain.is_gain(cost, as_written) and cost < least { (best, least) = (tried, cost) }
    if is_one_group(tried.code) { singles.push((cost, tried)) }

    // Smaller groups may need fewer polls, but seldom fewer checkpoints.
    gain.has_fewer_checkpoints(cost, as_written) and cost.checkpoints <= least.saves + 1
  })

  draft.adopt(stretch, best)
  if is_one_group(best.code) { return none }
  (try singles.min_by(single => single.0)).1
}

// If no load follows a store, one checkpoint is enough whatever the rest of the program does.
fn is_one_group(code: [Instruction]) -> Bool {
  first_store = code.find_where(instruction => instruction is :store(_, _)) else return true
  not code[first_store..].any(instruction => instruction is :load(_, _))
}

// Code that's far away, or was reordered later, may give a stretch a checkpoint that wasn't seen.
// So each of these sites, which could be one group but aren't, is tried again if it has several.
fn relieve_crowded(edit draft: Draft, edit sites: List<Site>) {
  while not sites.is_empty() {
    crowded = draft.current.crowded_stretches()
    count = sites.size
    sites.retain(site => {
      is_crowded = crowded.has(site.stretch.first)
      if is_crowded { try_again(edit draft, site) }
      not is_crowded
    })

    if sites.size == count { break }
  }
}

// This time the stretch becomes one group, unless that costs more.
fn try_again(edit draft: Draft, site: Site) {
  Site { stretch, wide, .. } = site
  draft.adopt(stretch, draft.as_written(stretch))
  single = improve(edit draft, stretch, wide) else return
  best = draft.cost_with(stretch, draft.as_it_stands(stretch), wide) else return
  one_group = draft.cost_with(stretch, single, wide) else return
  if gain.may_replace_best(one_group, best) { draft.adopt(stretch, single) }
}

// Returns whether it was put back as it was written.
fn undo_unless_it_gains(edit draft: Draft, site: Site) -> Bool {
  if not draft.has_moved(site.stretch) or gains(draft, site) { return false }
  draft.adopt(site.stretch, draft.as_written(site.stretch))
  true
}

fn gains(draft: Draft, site: Site) -> Bool {
  Site { stretch, wide, .. } = site
  moved = draft.cost_with(stretch, draft.as_it_stands(stretch), wide) else return false
  as_written = draft.cost_with(stretch, draft.as_written(stretch), wide) else return false
  is_in_loop = draft.written.nest.depth(stretch.first) > 0
  gain.is_gain(moved, as_written)
    or (gain.is_enough_if_crowded(moved, as_written, is_in_loop)
      and draft.is_crowded_as_written(stretch, wide))
}

// A loop may be longer than any view, so this counts its checkpoints in the whole program. Returns
// whether it put any stretch back.
fn undo_in_loops_with_no_gain(edit draft: Draft, sites: [Site]) -> Bool {
  moved = sites
    .map(site => site.stretch)
    .filter(stretch => draft.written.nest.depth(stretch.first) > 0 and draft.has_moved(stretch))
  if moved.is_empty() { return false }

  (before, after) = (draft.written.checkpoints_by_loop(), draft.current.checkpoints_by_loop())
  idle = moved.filter(stretch => {
    around = draft.written.nest.innermost[stretch.first]
    not gain.helps_loop(after[around], before[around])
  })

  for stretch in idle { draft.adopt(stretch, draft.as_written(stretch)) }
  not idle.is_empty()
}
