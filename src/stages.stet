// When a step may come next in a plan, and the proof that a batch then keeps up with the passes
// that it stands for. Nothing here is compiled.
part proofs/stages

import ./batch { Batch, Lanes, counted, peak_of, peaks_taken, stored, summed }
import ./isa { Instruction, Operand, Register, Row, lane_count, register_count }
import ./loop_shape { LoopShape }
import ./passes { Passes, goes_straight, load_ignores_other_lanes, only_write_carries }
import ./passes { operand_counts, pass_stores, r0_stays_zero, register_counts }
import ./plain { fetch, value_of }
import ./plan { Order, Step }
import ./storage { Registers }

// How far some steps have got through a loop's body.
pub spec data Stage {
  at: Int,
  has_row: [Bool; register_count],   // The row has the register's value here, in each pass.
  is_final: [Bool; register_count],  // The register itself has its value after the last pass.
}

pub spec fn first_stage() -> Stage {
  Stage { at: 0, has_row: [false; register_count], is_final: [false; register_count] }.with_row(
    0,
    true,
  )
}

pub spec fn Stage.with_row(self, r: Register, has_row: Bool) -> Stage {
  var next = self
  next.has_row[r] = has_row
  next
}

spec fn Stage.with_final(self, r: Register) -> Stage {
  var next = self
  next.is_final[r] = true
  next
}

pub spec fn Stage.past(self, instructions: Int) -> Stage {
  Stage { ..self, at: @at + instructions }
}

pub spec fn Stage.after(self, step: Step) -> Stage {
  match step {
    :spread(start, _) => @with_row(start.register, true)
    :compute(_, to, _, _)
      | :load_run(to, _)
      | :load_each(to, _)
      | :sense_run(to, _)
      | :sense_each(to, _) => @with_row(to, true).past(1)
    :store_run(_, _) | :store_each(_, _) => @past(1)
    :sum(to, _, _) => @with_final(to).with_row(to, false).past(1)
    :peak(to, _, _) => @with_final(to).with_row(to, false).past(2)
    :keep(r) | :count(r, _) => @with_final(r)
  }
}

pub spec fn Stage.allows(self, step: Step, shape: LoopShape) -> Bool {
  here = fetch(shape.body, @at)
  match step {
    :spread(start, stride) => start.register != 0
      and @counts_from(start, stride, Operand { register: start.register }, shape)
    :compute(operation, to, source, y) => here is :compute(its, into, x, operand)
      and (its, into, x, operand) == (operation, to, source, y)
      and @has_row[source]
      and @has_row[y.register]
    :load_run(to, start) =>
      here is :load(into, y) and into == to and @counts_from(start, 1, y, shape)
    :sense_run(to, start) =>
      here is :sense(into, y) and into == to and @counts_from(start, 1, y, shape)
    :store_run(source, start) =>
      here is :store(x, y) and x == source and @has_row[x] and @counts_from(start, 1, y, shape)
    :load_each(to, from) =>
      here is :load(into, y) and (into, y) == (to, from) and @has_row[y.register]
    :sense_each(to, from) =>
      here is :sense(into, y) and (into, y) == (to, from) and @has_row[y.register]
    :store_each(source, to) =>
      here is :store(x, y) and (x, y) == (source, to) and @has_row[x] and @has_row[y.register]
    :sum(to, term, sign) =>
      is_sum(here, to, term, sign) and @has_row[term.register] and @can_gather(to, shape)
    :peak(to, source, order) => is_peak(here, fetch(shape.body, @at + 1), to, source, order)
      and @has_row[source]
      and @can_gather(to, shape)
    :keep(r) => @at == shape.body.size and @has_row[r]
    :count(r, stride) => shape.stride_of(r) == stride and not @is_final[r]
  }
}

// Whether the operand is `start` in the first pass, and goes up by the stride in each.
spec fn Stage.counts_from(
  self,
  start: Operand,
  stride: i32,
  operand: Operand,
  shape: LoopShape,
) -> Bool {
  0 <= @at <= Int.max_value()
    and shape.stride_of(operand.register) == stride
    and not @is_final[operand.register]
    and start == shape.usages.from_start(operand, @at)
}

spec fn Stage.can_gather(self, r: Register, shape: LoopShape) -> Bool {
  shape.usages.registers[r].writes == 1 and not @is_final[r]
}

pub spec fn is_sum(instruction: Instruction, to: Register, term: Operand, sign: i32) -> Bool {
  instruction is :compute(operation, into, x, y) and into == to and every r: Registers {
    operation.apply(r[x], value_of(y, r)) == r[to] +% sign *% value_of(term, r)
  }
}

pub spec fn is_peak(
  branch: Instruction,
  move: Instruction,
  to: Register,
  source: Register,
  order: Order,
) -> Bool {
  move is :compute(_, into, _, _)
    and into == to
    and move.as_move() == Operand { register: source }
    and branch is :branch(skips, x, y, _)
    and every r: Registers {
      skips.holds(r[x], value_of(y, r)) != order.holds(r[to], r[source])
    }
}

// Whether a batch has all that the stage says, of the first `lanes` passes.
pub spec fn mirrors(batch: Batch, p: Passes, lanes: Lanes, stage: Stage) -> Bool {
  end = p.core(lanes, 0)
  batch.seed == p.seed
    and batch.is_clean()
    and batch.skipped == p.skipped(lanes, stage.at)
    and batch.memory == (if p.shape.has_store(0, stage.at) { end.memory } else { p.memory })
    and (every r: Register {
      batch.registers[r] == if stage.is_final[r] { end.registers[r] } else { p.registers[r] }
    })
    and every r: Register {
      every k in 0..lanes {
        if stage.has_row[r] { batch.rows[r][k] == p.core(k, stage.at).registers[r] }
      }
    }
}

pub spec fn passes_from(start: Batch, shape: LoopShape) -> Passes {
  Passes { shape, seed: start.seed, registers: start.registers, memory: start.memory }
}

// Whether these steps take any batch to this stage.
pub spec fn reach(steps: [Step], stage: Stage, shape: LoopShape) -> Bool {
  opaque

  shape.is_regular() and shape.always_reaches(stage.at) and every start: Batch {
    every lanes: Lanes {
      if start.is_clean() and start.skipped == 0 {
        mirrors(start.after_steps(steps, lanes), passes_from(start, shape), lanes, stage)
      }
    }
  }
}

pub proof fn no_steps_reach_the_first_stage(shape: LoopShape) {
  require shape.is_regular()
  claim reach([], first_stage(), shape)

  prove every start: Batch {
    every lanes: Lanes {
      if start.is_clean() and start.skipped == 0 {
        mirrors(start, passes_from(start, shape), lanes, first_stage())
      }
    }
  } by {
    starts_mirrored(start, shape, lanes)
  }
}

pub proof fn an_allowed_step_keeps_up(steps: [Step], step: Step, stage: Stage, shape: LoopShape) {
  require reach(steps, stage, shape), stage.allows(step, shape)
  claim reach(steps + [step], stage.after(step), shape)

  prove every start: Batch {
    every lanes: Lanes {
      if start.is_clean() and start.skipped == 0 {
        mirrors(
          start.after_steps(steps + [step], lanes),
          passes_from(start, shape),
          lanes,
          stage.after(step),
        )
      }
    }
  } by {
    step_mirrors(start.after_steps(steps, lanes), passes_from(start, shape), lanes, stage, step)
  }
}

// A counter's own instruction needs no step, but its row is then out of date.
pub proof fn a_write_can_be_passed(steps: [Step], to: Register, stage: Stage, shape: LoopShape) {
  spec next = stage.with_row(to, false).past(1)

  require reach(steps, stage, shape),
    fetch(shape.body, stage.at) is :compute(_, into, _, _) and into == to

  claim reach(steps, next, shape)

  prove every start: Batch {
    every lanes: Lanes {
      if start.is_clean() and start.skipped == 0 {
        mirrors(start.after_steps(steps, lanes), passes_from(start, shape), lanes, next)
      }
    }
  } by {
    all_passes_run(passes_from(start, shape), lanes, stage.at)
  }
}
