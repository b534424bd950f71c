// Counts the checkpoints and polls that a program would get, or a view of one.
import ./accesses { Access }
import ./budget { TooSmall }
import ./gain { Cost }
import ./hazards { Separated }
import ./isa { Instruction, RegisterSet, Target, only_register }
import ./liveness
import ./nesting { Nest }
import ./origin { origins }
import ./power { Charge }
import ./sites { View }

// Bare code, with what's known of each instruction. An excerpt keeps what the whole program told.
pub type Analyzed {
  pub readonly code: List<Instruction>,
  pub readonly access: List<Access>,
  pub readonly live: List<RegisterSet>,
  pub readonly nest: Nest,
}

pub fn Analyzed.new(bare: [Instruction], access: [Access]) -> Analyzed {
  Analyzed { code: bare, access, live: liveness.live_registers(bare), nest: Nest(bare) }
}

// Just the code in the view. Each way out of it leads to a halt that's added.
pub fn Analyzed.excerpt(self, view: View) -> Analyzed {
  View { first, end } = view
  var code = @code[first..end] + [Instruction.halt]
  for edit instruction in code {
    if edit instruction is :jump(target) | :branch(_, _, _, target) {
      target = Target(if first <= target < end { target - first } else { end - first })
    }
  }

  Analyzed {
    code,
    access: @access[first..end] + [Access.nothing],
    live: @live[first..end] + [RegisterSet(0)],
    nest: @nest.excerpt(first, end),
  }
}

// Replaces one of a stretch's instructions. Those after it have to be replaced first, since they
// decide which registers are live.
pub fn Analyzed.put(edit self, at: Int, instruction: Instruction, access: Access) {
  @code[at] = instruction
  @access[at] = access
  @live[at] = liveness.live_before(instruction, @live[at + 1])
}

// The cost for the stretch that starts at `first`, or none if the budget is too small.
pub fn Analyzed.cost(self, first: Int, budget_cycles: Charge) -> Cost? {
  Separated { code: separated, loops } = @separate()
  live = origins(separated)[..separated.size].map(at => @live[at] & ~only_register(0))
  fitted = budget.fit_saving(separated, live, budget_cycles) catch TooSmall { .. } { return none }
  around = @nest.innermost[first]
  Cost {
    saves: fitted.count(instruction => instruction.can_save()),
    checkpoints: loops.size,
    saved_registers: fitted.sum(instruction => saved_count(instruction)),
    in_loop: loops.count(one => @nest.encloses(around, one)),
  }
}

// How many checkpoints each loop gets, with those of the loops inside it.
pub fn Analyzed.checkpoints_by_loop(self) -> List<Int> { @nest.totals(@separate().loops) }

// Where each stretch that gets several checkpoints starts.
pub fn Analyzed.crowded_stretches(self) -> Set<Int> {
  separated = @separate().code
  entries = Set.of(separated.filter_map(instruction => instruction.target()))
  places = origins(separated)
  var crowded = Set<Int>(), first = 0, count = 0
  for at, instruction in separated {
    if entries.has(Target(at)) { (first, count) = (at, 0) }
    if instruction.can_save() {
      count += 1
      if count > 1 { crowded.add(places[first]) }
    } else if not instruction.is_movable() {
      (first, count) = (at + 1, 0)
    }
  }

  crowded
}

fn Analyzed.separate(self) -> Separated { hazards.separate_within(@code, @access, @nest) }

fn saved_count(instruction: Instruction) -> Int {
  if instruction is :checkpoint(saved) | :poll(saved, _) { saved.count_ones() } else { 0 }
}
