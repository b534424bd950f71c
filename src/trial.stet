// Runs a program through outages, and its original on steady power, on up to four cores.
//
// The work goes in rounds. In each, one core carries the run with outages on for a leg of so many
// cycles, and a helper does the leg after that, from a scout's guess at where it starts. The
// helper's work is kept only if the run arrives at exactly that state, so a wrong guess can't
// change any answer.
import parallel
import ./machine { Tally }
import ./ops { Code }
import ./power { Conditions, OutageRun, Scout, Snapshot, SteadyRun }

pub data Pace {
  leg_cycles: Size = 1 << 22,  // About 2 ms, which is far more than it costs to start a round.
  uses_scout: Bool,
}

// With fewer cores than a round has jobs, a scout costs more time than it saves.
pub fn Pace.for_cores(count: Int) -> Pace { Pace { uses_scout: count >= 4 } }

// Outages can keep setting back code that wasn't rewritten, even as it completes its checkpoints.
// This leaves ample room for code that does extra work after each restore.
const max_work_per_steady_cycle = 100
const always_allowed_work = 1_000_000

// Whether the run has done far more work than the whole of the steady one. Once true, it stays so.
pub fn is_astray(run: OutageRun, steady: SteadyRun) -> Bool {
  work = run.machine.tally.useful
  steady.outcome == :finished
    and work > always_allowed_work
    and work > max_work_per_steady_cycle * steady.machine.tally.cycles()
}

// Goes on until the run with outages is over, and returns it. The steady run is kept a round behind
// and may be left unfinished, since it could go on forever where the other gets stuck.
pub fn run_together(
  prepared: Code,
  conditions: Conditions,
  edit steady: SteadyRun,
  original: Code,
  pace: Pace,
  stops_if_astray: Bool = false,
) -> OutageRun {
  proved require steady.is_faithful(original, conditions.seed)
  claim steady.is_faithful(original, conditions.seed)
  claim result.is_faithful(prepared, conditions, Tally {})
  claim result.outcome is not none or (stops_if_astray and is_astray(result, steady))

  // A short run is over before any thread is started.
  var run = OutageRun(conditions)
  run.run_until(prepared, pace.leg_cycles)
  if run.outcome is not none { return run }

  var scout = Scout(conditions), helper = OutageRun(conditions)
  var guess: Snapshot? = none, is_scouting = pace.uses_scout
  while run.outcome is none and not (stops_if_astray and is_astray(run, steady)) {
    invariant steady.is_faithful(original, conditions.seed)
    invariant run.is_faithful(prepared, conditions, Tally {})
    invariant helper.machine.seed() == conditions.seed and scout.is_under(conditions)
    invariant if guess is some(start) { start.is_under(conditions) }

    middle = guess?.supplied() else run.supplied() + pace.leg_cycles
    end = if guess is none { middle } else { middle + pace.leg_cycles }
    progress = run.machine.tally.useful
    _ = parallel.both_complete(
      () => parallel.both_complete(
        () => run.run_until(prepared, middle),
        () => if is_scouting {
          is_scouting = scout.look_ahead(prepared, end + pace.leg_cycles)
        },
      ),
      () => parallel.both_complete(
        () => steady.run_until(original, progress),
        () => if guess is some(start) { helper.run_from(start, prepared, end) },
      ),
    )

    // A scout that has been wrong once has lost the way for good.
    if guess is some(start) {
      if run.is_at(start) { run.join(edit helper) } else { is_scouting = false }
    }

    // Copying it here and not on the scout's core lets each guess reuse an earlier one's memory.
    guess = if is_scouting { scout.guess() } else { none }
  }

  run
}
