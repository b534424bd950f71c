// What it means for a stretch to gain by being reordered. `is_gain` is the rule, and the functions
// after it are its parts and its two exceptions.

// What the code in a view takes. The less the better, in this order.
pub data Cost {
  saves: Int,  // Checkpoints and polls together.
  checkpoints: Int,
  saved_registers: Int,

  // The checkpoints in the innermost loop around the stretch, or all of them if it's in none.
  in_loop: Int,
}

pub Cost is Ordered

// It takes fewer checkpoints, both in all and in its loop, and polls don't outweigh the saving.
pub fn is_gain(moved: Cost, as_written: Cost) -> Bool {
  has_fewer_checkpoints(moved, as_written) and moved.saves <= as_written.saves
}

// This leaves polls out, because the search can try to be rid of them with smaller groups.
pub fn has_fewer_checkpoints(moved: Cost, as_written: Cost) -> Bool {
  moved.checkpoints < as_written.checkpoints and helps_loop(moved.in_loop, as_written.in_loop)
}

// Takes the checkpoints in a loop. There's no telling how often a loop runs, so nothing that's
// saved outside it can make up for this.
pub fn helps_loop(moved: Int, as_written: Int) -> Bool { moved < as_written }

// Both exceptions are for a crowded stretch, which is one that has several checkpoints. It's meant
// to have one at most, even if the others only move to the code around it.

// So one group may replace the best arrangement that was found, without being any cheaper.
pub fn may_replace_best(one_group: Cost, best: Cost) -> Bool {
  one_group.saves <= best.saves and one_group.in_loop <= best.in_loop
}

// And a stretch that's crowded as it was written may stay reordered without fewer checkpoints in
// all. It still has to help any loop that it's in.
pub fn is_enough_if_crowded(moved: Cost, as_written: Cost, is_in_loop: Bool) -> Bool {
  moved.saves <= as_written.saves
    and (not is_in_loop or helps_loop(moved.in_loop, as_written.in_loop))
}
