// Chooses an order for each stretch, by counting the checkpoints and polls that it would lead to.
// One that can't gain is left as it was written. src/gain.stet says what a gain is.
//
// Phase 1 arranges one stretch at a time. But a change to one may crowd another or take its gain,
// so the other phases look at them all again, until there's nothing more to put back.
import ./accesses { Access }
import ./draft { Draft }
import ./gain { Cost }
import ./grouping { Arrangement }
import ./isa { Instruction }
import ./power { Charge }
import ./sites { Site, View }
import ./stretches { Stretch }

// Returns the whole program in its new order.
pub fn choose(bare: [Instruction], access: [Access], budget_cycles: Charge) -> Arrangement {
  var chooser = Chooser(bare, access, budget_cycles)
  chooser.arrange_each()

  // This ends, because it only goes round again after putting back a stretch that had moved. None
  // moves more than four times: in phase 1, on its second chance, and in phase 2 after each of
  // those.
  loop {
    chooser.relieve_crowded()
    losers = chooser.put_back_losers()
    if not losers.is_empty() {
      chooser.give_second_chance(losers)
    } else if not chooser.put_back_unless_loop_gains() {
      return Arrangement { code: chooser.draft.current.code, order: chooser.draft.order }
    }
  }
}

type Chooser {
  draft: Draft,
  sites: List<Site>,
  could_be_one_group: List<Site> = [],  // These were given several, so phase 2 watches them.
  had_second_chance: Set<Int> = Set(),  // Where each of those stretches starts.
}

fn Chooser.new(bare: [Instruction], access: [Access], budget_cycles: Charge) -> Chooser {
  draft = Draft(bare, access, budget_cycles)
  Chooser { sites: sites.find(bare, access, draft.written.nest), draft }
}

// Phase 1. Each stretch takes the arrangement that's best in its near view, which is quick to cost.
// If that doesn't hold up in the wide view, it takes the one that's best there.
fn Chooser.arrange_each(edit self) {
  for site in copy @sites {
    var found = shortlist(@draft, site.stretch, site.near)
    if site.wide != site.near and not holds_up(@draft, site, found.best) {
      found = shortlist(@draft, site.stretch, site.wide)
    }

    @adopt_best(site, found)
  }
}

fn Chooser.adopt_best(edit self, site: Site, found: Shortlist) {
  @draft.adopt(site.stretch, found.best)
  if found.one_group is not none { @could_be_one_group.push(site) }
}

// Phase 2. Code that's far away, or was reordered later, may give a stretch a checkpoint that
// wasn't seen. If it then has several and could be one group, it's arranged again and is no longer
// watched.
fn Chooser.relieve_crowded(edit self) {
  while not @could_be_one_group.is_empty() {
    starts = @draft.current.crowded_stretches()
    crowded = @could_be_one_group.filter(site => starts.has(site.stretch.first))
    if crowded.is_empty() { return }

    @could_be_one_group.retain(site => not starts.has(site.stretch.first))
    for site in crowded { @draft.adopt(site.stretch, best_when_crowded(@draft, site)) }
  }
}

// Phase 3. Puts back each stretch whose arrangement no longer holds up, and returns those.
fn Chooser.put_back_losers(edit self) -> List<Site> {
  var losers = List<Site>()
  for site in @sites {
    if holds_up(@draft, site, @draft.as_it_stands(site.stretch)) { continue }
    @draft.put_back(site.stretch)
    losers.push(site)
  }

  losers
}

// A loser may get its gain back, now that the stretch which took it has been put back too.
fn Chooser.give_second_chance(edit self, losers: [Site]) {
  for site in losers {
    is_first_loss = @had_second_chance.add(site.stretch.first)
    if is_first_loss {
      @adopt_best(site, shortlist(@draft, site.stretch, site.wide))
    }
  }
}

// Phase 4. A loop may be longer than any view, so this counts its checkpoints in the whole program.
// Returns whether it put any stretch back.
fn Chooser.put_back_unless_loop_gains(edit self) -> Bool {
  moved = @sites
    .map(site => site.stretch)
    .filter(stretch => @draft.is_in_loop(stretch) and @draft.has_moved(stretch))
  if moved.is_empty() { return false }

  (current, as_written) =
    (@draft.current.checkpoints_by_loop(), @draft.written.checkpoints_by_loop())
  idle = moved.filter(stretch => {
    around = @draft.written.nest.innermost[stretch.first]
    not gain.helps_loop(current[around], as_written[around])
  })

  for stretch in idle { @draft.put_back(stretch) }
  not idle.is_empty()
}

// What the phases choose from, for one stretch.
data Shortlist {
  best: Arrangement,  // The cheapest that gains, or else the stretch as it was written.
  one_group: Arrangement? = none,  // If the best has several groups, the cheapest that has one.
}

fn shortlist(draft: Draft, stretch: Stretch, view: View) -> Shortlist {
  var best = draft.as_written(stretch), singles = List<(Cost, Arrangement)>()
  as_written = draft.cost_with(stretch, best, view) else return Shortlist { best }
  if as_written.in_loop == 0 and is_one_group(best.code) { return Shortlist { best } }

  var least = as_written
  grouping.try_policies(draft.dependences_of(stretch), draft.budget_cycles, tried => {
    cost = draft.cost_with(stretch, tried, view) else return true
    if gain.is_gain(cost, as_written) and cost < least { (best, least) = (tried, cost) }
    if is_one_group(tried.code) { singles.push((cost, tried)) }

    // Smaller groups may need fewer polls, but seldom fewer checkpoints.
    gain.has_fewer_checkpoints(cost, as_written) and cost.checkpoints <= least.saves + 1
  })

  if is_one_group(best.code) { return Shortlist { best } }
  Shortlist { best, one_group: singles.min_by(single => single.0).map(single => single.1) }
}

// If no load follows a store, one checkpoint is enough whatever the rest of the program does.
fn is_one_group(code: [Instruction]) -> Bool {
  first_store = code.find_where(instruction => instruction is :store(_, _)) else return true
  not code[first_store..].any(instruction => instruction is :load(_, _))
}

// Whether the stretch may have this arrangement, going by its wide view.
fn holds_up(draft: Draft, site: Site, arrangement: Arrangement) -> Bool {
  Site { stretch, wide, .. } = site
  unmoved = draft.as_written(stretch)
  if arrangement.code == unmoved.code { return true }

  moved = draft.cost_with(stretch, arrangement, wide) else return false
  as_written = draft.cost_with(stretch, unmoved, wide) else return false
  gain.is_gain(moved, as_written)
    or (gain.is_enough_if_crowded(moved, as_written, draft.is_in_loop(stretch))
      and draft.is_crowded_as_written(stretch, wide))
}

// One group, unless that costs more than the best arrangement.
fn best_when_crowded(draft: Draft, site: Site) -> Arrangement {
  Site { stretch, wide, .. } = site
  Shortlist { best, one_group } = shortlist(draft, stretch, wide)
  single = one_group else return best
  best_cost = draft.cost_with(stretch, best, wide) else return best
  single_cost = draft.cost_with(stretch, single, wide) else return best
  if gain.may_replace_best(single_cost, best_cost) { single } else { best }
}
