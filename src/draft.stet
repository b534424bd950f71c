// A program that's being reordered. An arrangement can be costed without changing it.
import ./accesses { Access }
import ./costing { Analyzed }
import ./dependences { Dependences }
import ./gain { Cost }
import ./grouping { Arrangement }
import ./isa { Instruction }
import ./power { Charge }
import ./sites { View }
import ./stretches { Stretch }

pub type Draft {
  pub readonly written: Analyzed,
  pub readonly current: Analyzed,
  pub readonly order: List<Int>,  // The offset in its stretch that each instruction came from.
  pub readonly budget_cycles: Charge,
}

pub fn Draft.new(bare: [Instruction], access: [Access], budget_cycles: Charge) -> Draft {
  var order = List.filled(bare.size, 0)
  for stretch in stretches.find(bare) {
    for at in stretch.first..stretch.end { order[at] = at - stretch.first }
  }

  written = Analyzed(bare, access)
  Draft { written, current: written, order, budget_cycles }
}

pub fn Draft.as_written(self, stretch: Stretch) -> Arrangement {
  Stretch { first, end } = stretch
  Arrangement { code: @written.code[first..end], order: List.filled_by(end - first, at => at) }
}

pub fn Draft.as_it_stands(self, stretch: Stretch) -> Arrangement {
  Stretch { first, end } = stretch
  Arrangement { code: @current.code[first..end], order: @order[first..end] }
}

pub fn Draft.has_moved(self, stretch: Stretch) -> Bool {
  @current.code[stretch.first..stretch.end] != @written.code[stretch.first..stretch.end]
}

pub fn Draft.is_in_loop(self, stretch: Stretch) -> Bool { @written.nest.depth(stretch.first) > 0 }

pub fn Draft.dependences_of(self, stretch: Stretch) -> Dependences {
  Stretch { first, end } = stretch
  Dependences(@written.code[first..end], @written.access[first..end], @current.live[end])
}

pub fn Draft.adopt(edit self, stretch: Stretch, arrangement: Arrangement) {
  lay_out(edit @current, stretch.first, arrangement, @written.access[stretch.first..stretch.end])
  for place, offset in arrangement.order { @order[stretch.first + place] = offset }
}

pub fn Draft.put_back(edit self, stretch: Stretch) { @adopt(stretch, @as_written(stretch)) }

// What the view would take with the stretch arranged like this, or none if the budget is too small.
pub fn Draft.cost_with(self, stretch: Stretch, arrangement: Arrangement, view: View) -> Cost? {
  @excerpt_with(stretch, arrangement, view).cost(stretch.first - view.first, @budget_cycles)
}

// Whether the stretch would get several checkpoints in the view, if it were put back.
pub fn Draft.is_crowded_as_written(self, stretch: Stretch, view: View) -> Bool {
  excerpt = @excerpt_with(stretch, @as_written(stretch), view)
  excerpt.crowded_stretches().has(stretch.first - view.first)
}

fn Draft.excerpt_with(self, stretch: Stretch, arrangement: Arrangement, view: View) -> Analyzed {
  Stretch { first, end } = stretch
  var excerpt = @current.excerpt(view)
  lay_out(edit excerpt, first - view.first, arrangement, @written.access[first..end])
  excerpt
}

// `access` is that of the stretch as it was written.
fn lay_out(edit analyzed: Analyzed, first: Int, arrangement: Arrangement, access: [Access]) {
  for place, offset in reverse arrangement.order {
    analyzed.put(first + place, arrangement.code[place], access[offset])
  }
}
