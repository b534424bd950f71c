// Checks that every region of a finished program fits a budget. It uses nothing that was worked out
// while the cuts were chosen.
import ./flow
import ./isa { Instruction }
import ./plain { after, boot, cycles_for, fetch, leads_to, next_timer, timer_after }
import ./program { Program }
import ./storage { transfer_cycles }

// Whether, for any seed, each instruction ends within the budget of the start of its region's
// restore. That includes the save that ends the region.
pub spec fn regions_fit(code: [Instruction], budget: Int) -> Bool {
  every seed: u64 {
    every steps: Size {
      timer = timer_after(code, seed, steps)
      timer + cycles_for(fetch(code, after(code, seed, boot(), steps).at), timer) <= budget
    }
  }
}

pub fn passes(program: Program, budget: Int) -> Bool {
  claim if result { regions_fit(program.code, budget) }

  code = program.code[..]
  needs = cycles_to_safety(code)
  if transfer_cycles(0) + needs[0] > budget { return false }
  for at, instruction in code {
    if not has_time(instruction, at, needs, budget) { return false }
  }

  prove every seed: u64 {
    every steps: Size {
      timer = timer_after(code, seed, steps)
      timer + cycles_for(fetch(code, after(code, seed, boot(), steps).at), timer) <= budget
    }
  } by {
    time_never_runs_out(program, needs, budget, seed, steps)
  }

  true
}

// The longest way from each instruction to a halt, or to the end of the next save. A loop that has
// no save gets a figure that's too small, which the check then finds.
fn cycles_to_safety(code: [Instruction]) -> List<i32> {
  claim result.size == code.size

  edges = flow.graph_of(code).filter_edges((from, _) => not code[from].can_save())
  var needs = List.filled(code.size, i32(0))
  for at in flow.postorder(edges) {
    var longest: i32 = 0
    for next in edges.successors(at) { longest = max(longest, needs[next]) }
    needs[at] = match code[at] {
      :checkpoint(saved) | :poll(saved, _) => i32(transfer_cycles(saved))
      else => 1 + longest
    }
  }

  needs
}

fn has_time(instruction: Instruction, at: Size, needs: [i32], budget: Int) -> Bool {
  claim if result { leaves_time(instruction, at, needs, budget) }

  if needs[at] < 1 { return false }
  match instruction {
    :halt => true
    :jump(target) => needs[at] > needs[target]
    :branch(_, _, _, target) => needs[at] > max(needs[target], needs[at + 1])
    :compute(_, _, _, _) | :load(_, _) | :store(_, _) | :sense(_, _) => needs[at] > needs[at + 1]
    :checkpoint(saved) | :poll(saved, _) => {
      transfer = transfer_cycles(saved)
      timer = if instruction is :poll(_, limit) { max(transfer, Int(limit) + 1) } else { transfer }
      needs[at] >= transfer and timer + needs[at + 1] <= budget
    }
  }
}

// If there's time for what this instruction needs, then there is for what the next one does.
spec fn leaves_time(instruction: Instruction, at: Int, needs: [i32], budget: Int) -> Bool {
  0 <= at < needs.size and needs[at] >= 1 and every timer: Int {
    if timer + needs[at] <= budget {
      timer + cycles_for(instruction, timer) <= budget and every next in 0..needs.size {
        if leads_to(instruction, at, next) {
          next_timer(instruction, timer) + needs[next] <= budget
        }
      }
    }
  }
}

proof fn time_never_runs_out(program: Program, needs: [i32], budget: Int, seed: u64, steps: Int) {
  spec code = program.code
  spec at = after(code, seed, boot(), steps).at

  require needs.size == code.size,
    transfer_cycles(0) + needs[0] <= budget,
    budget <= Int.max_value()
  require every each in 0..code.size { leaves_time(code[each], each, needs, budget) }

  claim 0 <= at < code.size and timer_after(code, seed, steps) + needs[at] <= budget

  if steps > 0 { time_never_runs_out(program, needs, budget, seed, steps - 1) }
}
