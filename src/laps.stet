// The proof that a batch of a planned loop's passes is an allowed move. Nothing here is compiled.
import ./batch { Batch, Lanes, counted }
import ./charge { Firmware, Point, changing_dead_registers_is_allowed, moves_join }
import ./charge { passing_is_allowed }
import ./isa { Memory, Register, has_register }
import ./passes {
  Passes, goes_straight, memory_never_changes, operand_counts, r0_stays_zero, register_counts,
}
import ./plain { Core, value_of }
import ./plan { Order, Plan, Step, Test, counter_in }
import ./stages { Stage, an_allowed_step_keeps_up, mirrors, passes_from, reach }
import ./storage { Registers }

// Whether the point is at the first instruction of the plan's loop.
pub spec fn is_at_loop(plan: Plan, firmware: Firmware, point: Point) -> Bool {
  firmware.is_valid()
    and plan.is_for(firmware.code, firmware.live)
    and point.core.at == plan.shape.first
    and point.core.registers[0] == 0
}

pub spec fn poll_cycles(plan: Plan) -> Int { Int(plan.poll_limit is not none) }

// Whether a pass that starts after this many cycles has its poll skipped, and power for its store.
pub spec fn has_room(plan: Plan, point: Point, cycles: Int) -> Bool {
  cycles + plan.store_offset < point.left
    and if plan.poll_limit is some(limit) {
      cycles <= 0 or point.timer + cycles - 1 <= limit
    } else {
      true
    }
}

// Whether the loop is sure to go on after each of its next n passes.
pub spec fn goes_on(test: Test, r: Registers, n: Int) -> Bool {
  every k in 0..n {
    test.order.holds(counted(value_of(test.counter, r), test.stride, k), value_of(test.limit, r))
  }
}

// The point after some passes that took this many cycles, and that one just before the last branch.
pub spec fn at_top(
  plan: Plan,
  start: Point,
  r: Registers,
  memory: Memory,
  passes: Int,
  cycles: Int,
) -> Point {
  start.moved(
    Core { at: plan.shape.first, registers: r, memory },
    cycles,
    passes * poll_cycles(plan),
  )
}

pub spec fn at_bottom(
  plan: Plan,
  start: Point,
  r: Registers,
  memory: Memory,
  passes: Int,
  cycles: Int,
) -> Point {
  core = Core { at: plan.shape.first + plan.size - 1, registers: r, memory }
  start.moved(core, cycles - poll_cycles(plan) - 1, (passes - 1) * poll_cycles(plan))
}

pub spec fn after_batch(plan: Plan, start: Batch, lanes: Lanes) -> Batch {
  start.after_steps(plan.steps, lanes)
    .after_step(:count(plan.test.counter.register, plan.test.stride), lanes)
}

pub proof fn a_batch_is_allowed(
  plan: Plan,
  firmware: Firmware,
  point: Point,
  start: Batch,
  lanes: Lanes,
) {
  spec end = after_batch(plan, start, lanes)
  spec pass_cycles = plan.size + poll_cycles(plan)
  spec cycles = lanes * pass_cycles - end.skipped
  spec test = plan.test

  require is_at_loop(plan, firmware, point), start.is_clean(), start.skipped == 0
  require (start.registers, start.memory, start.seed)
    == (point.core.registers, point.core.memory, point.seed)
  require has_room(plan, point, (lanes - 1) * pass_cycles),
    goes_on(test, start.registers, lanes - 1)

  claim end.is_clean() and end.seed == start.seed and cycles >= 1
  claim value_of(test.limit, end.registers) == value_of(test.limit, start.registers)
  claim value_of(test.counter, end.registers)
    == counted(value_of(test.counter, start.registers), test.stride, lanes)
  claim firmware.allows(point, at_bottom(plan, point, end.registers, end.memory, lanes, cycles))
  claim if goes_on(test, start.registers, lanes) and has_room(plan, point, cycles) {
    firmware.allows(point, at_top(plan, point, end.registers, end.memory, lanes, cycles))
  }

  p = passes_from(start, plan.shape)
  batch_ends_like_passes(plan, firmware, start, lanes)
  passes_are_allowed(plan, firmware, point, p, lanes)
  exact = after_passes(plan, point, p, lanes)
  bottom = at_bottom(plan, point, end.registers, end.memory, lanes, cycles)
  changing_dead_registers_is_allowed(firmware, exact, bottom.core)
  moves_join(firmware, point, exact, bottom)
  register_counts(p, test.counter.register, test.stride, lanes)
  register_counts(p, test.limit.register, 0, lanes)
  skips_are_bounded(p, lanes)
  if goes_on(test, start.registers, lanes) and has_room(plan, point, cycles) {
    loop_goes_round(plan, firmware, bottom, p, lanes)
  }
}

proof fn skips_are_bounded(p: Passes, n: Int) {
  require n >= 0
  claim p.skipped(n, p.shape.body.size) <= n * p.shape.body.size
}

proof fn batch_ends_like_passes(plan: Plan, firmware: Firmware, start: Batch, lanes: Lanes) {
  spec end = after_batch(plan, start, lanes)
  spec p = passes_from(start, plan.shape)
  spec exact = p.core(lanes, 0)
  spec live = firmware.live[plan.shape.first + plan.size - 1]

  require plan.is_for(firmware.code, firmware.live), start.is_clean(), start.skipped == 0

  claim p.is_regular() and end.is_clean() and end.seed == start.seed and end.memory == exact.memory
  claim end.skipped == p.skipped(lanes, plan.shape.body.size) and exact.registers[0] == 0
  claim every r: Register {
    if plan.shape.usages.role(r) is not :other or has_register(live, r) {
      end.registers[r] == exact.registers[r]
    }
  }

  count = Step.count(plan.test.counter.register, plan.test.stride)
  an_allowed_step_keeps_up(plan.steps, count, plan.stage, plan.shape)
  prove end == start.after_steps(plan.steps + [count], lanes)
  prove p.is_regular() and mirrors(end, p, lanes, plan.stage.after(count))
  r0_stays_zero(p, lanes, 0)
  prove every r: Register {
    if plan.shape.usages.role(r) is :fixed { exact.registers[r] == p.registers[r] }
  } by {
    register_counts(p, r, 0, lanes)
  }

  if not plan.shape.has_store(0, plan.shape.body.size) { memory_never_changes(p, lanes, 0) }
}

// The point just before the branch that ends pass n, with every register exact.
spec fn after_passes(plan: Plan, point: Point, p: Passes, n: Int) -> Point {
  cycles = n * (plan.size + poll_cycles(plan)) - p.skipped(n, plan.shape.body.size)
  at_bottom(plan, point, p.core(n, 0).registers, p.core(n, 0).memory, n, cycles)
}

proof fn passes_are_allowed(plan: Plan, firmware: Firmware, point: Point, p: Passes, n: Int) {
  spec pass_cycles = plan.size + poll_cycles(plan)

  require is_at_loop(plan, firmware, point), p.is_regular(), p.shape == plan.shape, n >= 1
  require p.core(0, 0) == point.core, p.seed == point.seed
  require has_room(plan, point, (n - 1) * pass_cycles), goes_on(plan.test, p.registers, n - 1)

  claim firmware.allows(point, after_passes(plan, point, p, n))

  size = plan.shape.body.size
  cycles = (n - 1) * pass_cycles - p.skipped(n - 1, size)
  top = at_top(plan, point, p.core(n - 1, 0).registers, p.core(n - 1, 0).memory, n - 1, cycles)
  if n > 1 {
    bottom = after_passes(plan, point, p, n - 1)
    passes_are_allowed(plan, firmware, point, p, n - 1)
    loop_goes_round(plan, firmware, bottom, p, n - 1)
    moves_join(firmware, point, bottom, top)
  }

  body_is_allowed(plan, firmware, top, p, n - 1, size)
  goes_straight(p, n - 1, size)
  moves_join(firmware, point, top, after_passes(plan, point, p, n))
}

proof fn body_is_allowed(plan: Plan, firmware: Firmware, top: Point, p: Passes, k: Int, j: Int) {
  spec here = top.moved(p.core(k, j), j - p.skips(k, j), 0)

  require plan.is_for(firmware.code, firmware.live), p.is_regular(), p.shape == plan.shape
  require top.core == p.core(k, 0), top.seed == p.seed, top.left > plan.store_offset
  require 0 <= j <= plan.shape.body.size

  claim firmware.allows(top, here)

  if j > 0 {
    body_is_allowed(plan, firmware, top, p, k, j - 1)
    before = top.moved(p.core(k, j - 1), j - 1 - p.skips(k, j - 1), 0)
    if before.core.at == plan.shape.first + j - 1 {
      passing_is_allowed(firmware, before)
      moves_join(firmware, top, before, here)
    }
  }
}

// Takes the branch that ends pass n, and skips any poll.
proof fn loop_goes_round(plan: Plan, firmware: Firmware, bottom: Point, p: Passes, n: Int) {
  spec last = plan.shape.first + plan.size - 1
  spec top = bottom.moved(
    Core { ..bottom.core, at: plan.shape.first },
    1 + poll_cycles(plan),
    poll_cycles(plan),
  )

  require plan.is_for(firmware.code, firmware.live), p.is_regular(), p.shape == plan.shape
  require n >= 1, goes_on(plan.test, p.registers, n), bottom.core.at == last
  require every r: Register {
    if plan.shape.usages.role(r) is not :other {
      bottom.core.registers[r] == p.core(n, 0).registers[r]
    }
  }

  require if plan.poll_limit is some(limit) { bottom.timer + 1 <= limit } else { true }

  claim firmware.allows(bottom, top)

  if firmware.code[last] is :branch(condition, source, operand, _) {
    tested = counter_in(source, operand, plan.shape)
    r = bottom.core.registers
    operand_counts(p, tested, plan.test.stride, n - 1, plan.shape.body.size)
    register_counts(p, plan.test.limit.register, 0, n)
    prove value_of(tested, r)
      == counted(value_of(plan.test.counter, p.registers), plan.test.stride, n - 1)
    prove condition.holds(r[source], value_of(operand, r))
  }

  head = bottom.past(firmware.code[last])
  passing_is_allowed(firmware, bottom)
  if plan.poll_limit is not none {
    passing_is_allowed(firmware, head)
    moves_join(firmware, bottom, head, top)
  }
}
