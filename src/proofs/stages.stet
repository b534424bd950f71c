// Lemmas for the claims in stages.stet, with one for each kind of step.
part of stages

proof fn starts_mirrored(start: Batch, shape: LoopShape, lanes: Lanes) {
  spec p = passes_from(start, shape)

  require start.is_clean(), start.skipped == 0

  claim mirrors(start, p, lanes, first_stage())

  prove every k in 0..lanes { p.core(k, 0).registers[0] == 0 } by { r0_stays_zero(p, k, 0) }
}

proof fn all_passes_run(p: Passes, n: Int, j: Int) {
  require p.is_regular(), p.shape.always_reaches(j)
  claim p.skipped(n, j + 1) == p.skipped(n, j)
  claim every k in 0..n {
    p.core(k, j + 1) == plain.execute(fetch(p.shape.body, j), p.seed, p.core(k, j))
  }

  if n > 0 {
    all_passes_run(p, n - 1, j)
    goes_straight(p, n - 1, j)
  }
}

spec fn is_ready(batch: Batch, p: Passes, lanes: Lanes, stage: Stage, step: Step) -> Bool {
  p.is_regular()
    and p.shape.always_reaches(stage.at)
    and mirrors(batch, p, lanes, stage)
    and stage.allows(step, p.shape)
}

proof fn step_mirrors(batch: Batch, p: Passes, lanes: Lanes, stage: Stage, step: Step) {
  require is_ready(batch, p, lanes, stage, step)
  claim mirrors(batch.after_step(step, lanes), p, lanes, stage.after(step))

  if step is :spread(start, stride) {
    operand_is_counted(batch, p, lanes, stage, start, stride, Operand { register: start.register })
  } else if step is :count(r, stride) {
    register_counts(p, r, stride, lanes)
  } else if step is :store_run(_, _) | :store_each(_, _) {
    store_mirrors(batch, p, lanes, stage, step)
  } else if step is :sum(to, term, sign) {
    sum_mirrors(batch, p, lanes, stage, to, term, sign)
  } else if step is :peak(to, source, order) {
    peak_mirrors(batch, p, lanes, stage, to, source, order)
  } else if step is not :keep(_) {
    row_mirrors(batch, p, lanes, stage, step)
  }
}

proof fn operand_is_counted(
  batch: Batch,
  p: Passes,
  lanes: Lanes,
  stage: Stage,
  start: Operand,
  stride: i32,
  operand: Operand,
) {
  require p.is_regular(), p.shape.always_reaches(stage.at), mirrors(batch, p, lanes, stage)
  require stage.counts_from(start, stride, operand, p.shape)
  claim every k in 0..lanes {
    value_of(operand, p.core(k, stage.at).registers)
      == counted(value_of(start, batch.registers), stride, k)
  } by {
    operand_counts(p, operand, stride, k, stage.at)
  }
}

proof fn row_mirrors(batch: Batch, p: Passes, lanes: Lanes, stage: Stage, step: Step) {
  spec j = stage.at

  require is_ready(batch, p, lanes, stage, step)
  require step is :compute(_, _, _, _)
    | :load_run(_, _)
    | :load_each(_, _)
    | :sense_run(_, _)
    | :sense_each(_, _)

  claim mirrors(batch.after_step(step, lanes), p, lanes, stage.after(step))

  all_passes_run(p, lanes, j)
  if step is :load_run(_, start) | :sense_run(_, start)
      and fetch(p.shape.body, j) is :load(_, y) | :sense(_, y) {
    operand_is_counted(batch, p, lanes, stage, start, 1, y)
  }

  if fetch(p.shape.body, j) is :load(_, _) {
    prove every k in 0..lanes {
      p.core(k, j).memory[p.address(k, j)] == batch.memory[p.address(k, j)]
    } by {
      load_ignores_other_lanes(p, lanes, k, j)
    }
  }

  if fetch(p.shape.body, j) is :compute(_, to, _, _) | :load(to, _) | :sense(to, _) {
    prove every k in 0..lanes {
      batch.word_for(step, lanes, k) == p.core(k, j + 1).registers[to]
    }
  }
}

proof fn store_mirrors(batch: Batch, p: Passes, lanes: Lanes, stage: Stage, step: Step) {
  require is_ready(batch, p, lanes, stage, step), step is :store_run(_, _) | :store_each(_, _)
  claim mirrors(batch.after_step(step, lanes), p, lanes, stage.after(step))

  all_passes_run(p, lanes, stage.at)
  prove not p.shape.has_store(0, stage.at) and p.shape.has_store(0, stage.at + 1)
  if step is :store_run(source, start) and fetch(p.shape.body, stage.at) is :store(_, y) {
    operand_is_counted(batch, p, lanes, stage, start, 1, y)
    stores_add_up(p, stage.at, batch.run_from(start), batch.rows[source], lanes)
  } else if step is :store_each(source, y) {
    stores_add_up(p, stage.at, batch.row_of(y), batch.rows[source], lanes)
  }
}

proof fn stores_add_up(p: Passes, j: Int, addresses: Row, words: Row, n: Int) {
  require p.is_regular(), 0 <= n <= lane_count
  require fetch(p.shape.body, j) is :store(x, y) and every k in 0..n {
    addresses[k] == value_of(y, p.core(k, j).registers) and words[k] == p.core(k, j).registers[x]
  }

  claim p.core(n, 0).memory == stored(p.memory, addresses, words, n)

  if n > 0 {
    stores_add_up(p, j, addresses, words, n - 1)
    pass_stores(p, n - 1, j)
  }
}

proof fn sum_mirrors(
  batch: Batch,
  p: Passes,
  lanes: Lanes,
  stage: Stage,
  to: Register,
  term: Operand,
  sign: i32,
) {
  spec step = Step.sum(to, term, sign)

  require is_ready(batch, p, lanes, stage, step)

  claim mirrors(batch.after_step(step, lanes), p, lanes, stage.after(step))

  all_passes_run(p, lanes, stage.at)
  terms_add_up(p, stage.at, to, term, sign, batch.row_of(term), lanes)
}

proof fn terms_add_up(
  p: Passes,
  j: Int,
  to: Register,
  term: Operand,
  sign: i32,
  terms: Row,
  n: Int,
) {
  require p.is_regular(), p.shape.always_reaches(j), 0 <= n <= lane_count
  require is_sum(fetch(p.shape.body, j), to, term, sign), p.shape.usages.registers[to].writes == 1
  require every k in 0..n { terms[k] == value_of(term, p.core(k, j).registers) }
  claim p.core(n, 0).registers[to] == summed(p.registers[to], terms, sign, n)

  if n > 0 {
    terms_add_up(p, j, to, term, sign, terms, n - 1)
    only_write_carries(p, to, n - 1)
    goes_straight(p, n - 1, j)
    prove p.shape.usages.registers[to].first_write == j
    prove p.core(n - 1, j + 1).registers[to]
      == p.core(n - 1, j).registers[to] +% sign *% terms[n - 1]
  }
}

proof fn peak_mirrors(
  batch: Batch,
  p: Passes,
  lanes: Lanes,
  stage: Stage,
  to: Register,
  source: Register,
  order: Order,
) {
  spec step = Step.peak(to, source, order)

  require is_ready(batch, p, lanes, stage, step)

  claim mirrors(batch.after_step(step, lanes), p, lanes, stage.after(step))

  peaks_add_up(p, stage.at, to, source, order, batch.rows[source], lanes)
  prove p.shape.has_store(0, stage.at + 2) == p.shape.has_store(0, stage.at)
  prove every k in 0..lanes {
    every r: Register {
      r == to or p.core(k, stage.at + 2).registers[r] == p.core(k, stage.at).registers[r]
    }
  }
}

proof fn peaks_add_up(
  p: Passes,
  j: Int,
  to: Register,
  source: Register,
  order: Order,
  values: Row,
  n: Int,
) {
  require p.is_regular(), p.shape.always_reaches(j), 0 <= n <= lane_count
  require is_peak(fetch(p.shape.body, j), fetch(p.shape.body, j + 1), to, source, order)
  require p.shape.usages.registers[to].writes == 1
  require every k in 0..n { values[k] == p.core(k, j).registers[source] }
  claim p.core(n, 0).registers[to] == peak_of(p.registers[to], values, order, n)
  claim p.skipped(n, j + 2) == p.skipped(n, j) + n - peaks_taken(p.registers[to], values, order, n)

  if n > 0 {
    peaks_add_up(p, j, to, source, order, values, n - 1)
    only_write_carries(p, to, n - 1)
    pass_keeps_peak(p, n - 1, j, to, source, order)
    prove p.shape.usages.registers[to].first_write == j + 1
  }
}

proof fn pass_keeps_peak(p: Passes, k: Int, j: Int, to: Register, source: Register, order: Order) {
  spec r = p.core(k, j).registers
  spec is_taken = order.holds(r[to], r[source])

  require p.is_regular(), p.shape.always_reaches(j)
  require is_peak(fetch(p.shape.body, j), fetch(p.shape.body, j + 1), to, source, order)

  claim p.core(k, j + 2).registers[to] == if is_taken { r[source] } else { r[to] }
  claim p.skips(k, j + 2) == p.skips(k, j) + Int(not is_taken)

  goes_straight(p, k, j)
  r0_stays_zero(p, k, j)
  prove (p.core(k, j + 1).at == p.shape.first + j + 1) == is_taken
}
