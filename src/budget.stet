// Cuts loops and long regions, so that a restore, a region and its checkpoint fit one charge.
//
// The cuts are polls, which cost one cycle until the charge might not last to the next cut. So a
// short loop takes a checkpoint about once per budget, and not on every pass.
import graph { Graph }
import ./flow
import ./isa { Instruction, RegisterSet, has_register }
import ./liveness
import ./power { Charge }
import ./storage { transfer_cycles }

pub data TooSmall { budget: Charge, needed: Int }

TooSmall is Shown {
  fn text(self) -> LogLine {
    "a budget of {@budget} cycles is too short for progress: this program needs {@needed}"
  }
}

// Enough for any program: 17 cycles to restore every register, one to run, and 17 to save.
pub const always_enough = 35

// r0 is never live, but a checkpoint that names it takes a cycle more to save, and to restore.
pub const enough_with_r0 = always_enough + 2

pub spec fn enough_for(code: [Instruction]) -> Int {
  names_r0 = any instruction in code {
    instruction is :checkpoint(named) and has_register(named, 0)
  }

  if names_r0 { enough_with_r0 } else { always_enough }
}

// Adds polls to code that has none. Each poll and checkpoint saves the live registers, and a
// checkpoint also saves any that it already names.
pub fn fit(code: [Instruction], budget: Charge) -> List<Instruction> {
  claim if fails TooSmall(refusal) { budget < refusal.needed <= enough_for(code) }

  fit_saving(code, liveness.live_registers(code), budget)
}

// The same for part of a program, whose live registers can't be told from the part alone.
pub fn fit_saving(code: [Instruction], live: [RegisterSet], budget: Charge) -> List<Instruction> {
  proved require every set in live { not has_register(set, 0) }
  claim if fails TooSmall(refusal) { budget < refusal.needed <= enough_for(code) }

  saved = List.filled_by(code.size, at => {
    if code[at] is :checkpoint(named) { live[at] | named } else { live[at] }
  })

  transfers = saved.map(registers => transfer_cycles(registers))
  edges = flow.graph_of(code)
  needed = smallest_budget(edges, transfers)
  if budget < needed { fail TooSmall { budget, needed } }

  cuts = choose_cuts(code, edges, transfers, budget)
  flow.splice(code, at => {
    if code[at] is :checkpoint(_) { return [:checkpoint(saved[at])] }
    if not cuts.is_cut[at] { return [code[at]] }

    // The poll can be skipped while there's time for its own cycle and the longest way on.
    [:poll(saved[at], i32(budget - 1 - cuts.cycles_to_safety[at])), code[at]]
  })
}

// Enough to restore, run one instruction and save, anywhere in the code.
fn smallest_budget(edges: Graph, transfers: [Int]) -> Int {
  proved require every transfer in transfers { transfer <= 18 }
  claim result <= enough_with_r0
  claim if (every transfer in transfers { transfer <= 17 }) { result <= always_enough }

  var needed = 0
  for at, restore in transfers {
    needed = max(needed, restore + 1)
    for next in edges.successors(at) { needed = max(needed, restore + 1 + transfers[next]) }
  }

  needed
}

data Cuts {
  // Whether each instruction is a checkpoint, or is to have a poll before it.
  is_cut: List<Bool>,

  // The most that it can take to run from each instruction to a halt, or to a cut and save there.
  cycles_to_safety: List<Int>,
}

// Works backward from the end of each region, and cuts it where it would get too long.
fn choose_cuts(code: [Instruction], edges: Graph, transfers: [Int], budget: Charge) -> Cuts {
  var is_cut = code.map(instruction => instruction.can_save())
  var cycles_to_safety = List.filled(code.size, 0), is_measured = List.filled(code.size, false)
  order = flow.postorder(edges.filter_edges((_, edge) => not is_cut[edge.target]))
  for at in order {
    var longest = 0
    for next in edges.successors(at) {
      closes_loop = not is_measured[next]
      is_too_long = transfers[at] + 1 + cycles_to_safety[next] > budget

      // An earlier poll has to allow for a branch's longer side, however seldom that's taken. If a
      // long side weren't cut off, a loop could save on every pass for fear of what follows it.
      is_long_side =
        code[at] is :branch(_, _, _, _) and cycles_to_safety[next] - transfers[next] > budget / 4

      if closes_loop or is_too_long or is_long_side { is_cut[next] = true }
      longest = max(longest, if is_cut[next] { transfers[next] } else { cycles_to_safety[next] })
    }

    cycles_to_safety[at] = 1 + longest
    is_measured[at] = true
  }

  Cuts { is_cut, cycles_to_safety }
}
