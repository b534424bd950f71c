// Lemmas for the claims in machine.stet.
part of machine

// The cycles of this charge that aren't in the tally yet.
spec fn Machine.uncounted(self) -> Int { @cursor.timer_start - @checkpoint().timer }

spec fn Tally.has_same_losses(self, other: Tally) -> Bool {
  (@restoring, @repeated, @torn_checkpoints, @outages)
    == (other.restoring, other.repeated, other.torn_checkpoints, other.outages)
}

spec fn Machine.has_gone_on_from(self, earlier: Machine, code: Code) -> Bool {
  @tally.total() + @uncounted() == earlier.tally.total() + earlier.uncounted()
    and (@uncounted() >= 0 or @uncounted() == earlier.uncounted())
    and every extra: Size { @fate(code, extra) == earlier.fate(code, extra) }
}

proof fn what_a_stop_means(code: Code, point: Point, last: Checkpoint) {
  spec firmware = code.firmware
  spec op = code.ops[point.core.at]
  spec saved = point.device(last).stepped(firmware.code, point.seed)

  require is_stop(code, point)

  claim if point.left <= 0 or op.kind is :sweep {
    firmware.fate(point, last, 0) == firmware.visible(:outage(point.core.memory, last, false))
  } else if op.kind is :halt {
    firmware.fate(point, last, 0) == :halted(point.core.memory, point.device(last).counts)
  } else if point.left < op.cycles {
    firmware.fate(point, last, 0) == firmware.visible(:outage(point.core.memory, last, true))
  } else {
    every extra: Size {
      firmware.fate(point, last, extra) == firmware.visible(
        finish(firmware.code, point.seed, saved, point.left + extra - op.cycles)
      )
    }
  }

  if point.left > 0 and op.kind is :sweep {
    store_is_out_of_reach(
      code.plans[op.constant],
      firmware,
      point.seed,
      point.device(last),
      point.left,
    )
  }
}

proof fn store_is_out_of_reach(
  plan: Plan,
  firmware: Firmware,
  seed: u64,
  device: Device,
  left: Int,
) {
  spec done = device.core.at - plan.shape.first

  require plan.is_for(firmware.code, firmware.live),
    done >= 0,
    left >= 0,
    done + left <= plan.store_offset

  claim finish(firmware.code, seed, device, left)
    == :outage(device.core.memory, device.checkpoint, false)

  if left > 0 {
    store_is_out_of_reach(plan, firmware, seed, device.stepped(firmware.code, seed), left - 1)
  }
}
