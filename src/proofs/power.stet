// Lemmas for the claims in power.stet.
part of power

proof fn charge_is_faithful(
  before: Machine,
  after: Machine,
  code: Code,
  earlier: Counts,
  supplied: Size,
  charge: Size,
) {
  spec firmware = code.firmware
  spec seed = before.seed()
  spec fate = before.plain_fate(code, charge)
  spec was_faithful = can_meet(firmware, seed, before.as_waiting().plus(earlier), supplied)
  spec is_cut_off = fate == after.as_cut_off(code, true) or fate == after.as_cut_off(code, false)

  require supplied + charge <= max_run_cycles

  claim if was_faithful and fate == after.as_halted() {
    can_meet(firmware, seed, after.as_halted().plus(earlier), supplied + charge)
  }

  claim if was_faithful and is_cut_off {
    can_meet(firmware, seed, after.as_waiting().plus(earlier), supplied + charge)
  }

  claim if was_faithful and is_cut_off and charge > 0 and always_fits(firmware.code, charge) {
    after.tally.checkpoints > before.tally.checkpoints
  }

  if was_faithful {
    device = before.resumed()
    counts_can_be_added_later(firmware.code, seed, device, earlier, charge - device.timer)
    history_goes_on(firmware, seed, device.plus(earlier), supplied, charge)
  }
}
