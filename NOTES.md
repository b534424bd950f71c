# Notes

## Open questions about the spec
None.

## Rules that must always hold
They hold with `--reorder` and `--keep-checkpoints` too, judged against the program as I wrote it.

1. Wherever the power fails, my program ends with the memory that the original leaves when it runs
   uninterrupted.
2. In a rewritten program, no write overwrites a word that was read since the last checkpoint.
3. Power lost midway through a checkpoint leaves the previous one usable.
4. Every region, with the restore before it and the checkpoint after it, fits the charge that I
   asked for.
5. If charges are too short for progress, the tool says so and stops. It never says so of a
   rewritten program that could finish, unless its budget is refused as below.
6. Rewriting changes nothing but checkpoints: my instructions run in the same order, and each branch
   goes where it went before. With `--reorder` alone, in place of the same order, each stretch leaves
   the same memory and the same needed registers as mine does.
7. The report counts each cycle once, and a rewritten program's useful work is exactly the original's.
8. `run` without `--budget` never refuses a program as too long if it fits with the longest charge as its
   budget, and otherwise names its size there. It takes the first of these that fits the machine:
   - The shortest charge. If that's too small, it's the smallest budget that works, provided that the
     longest charge covers it, however many checkpoints and polls that needs.
   - Twice that, and twice again, as far as the longest charge.
   - With `--reorder`, those are tried for the program in its own order. Only if none fits are they tried
     for the reordered program.
9. `--reorder` never loses. It gives me fewer checkpoints and polls in all, or else the image made without
   it. It refuses the same budgets, and never a program that's accepted without it.
10. A stretch in a loop is reordered only if that leaves fewer checkpoints in the innermost loop around it,
    so a saving outside the loop is never enough. That's fewer than with the stretch as I wrote it, and
    fewer than without the option. Those of the loops inside that one count, and polls don't.
11. With `--keep-checkpoints`, none of my checkpoints is dropped or moved. A branch to one still reaches
    it, and a branch to the instruction after it still skips it.
12. If my program has no checkpoints, `--keep-checkpoints` gives byte for byte the image made without it.

## Other rules
- A reading that's taken again after an outage has the same value: `sense` asks for it by its number.
- A checkpoint may be anywhere between a read and the write that needs it, such as ahead of a loop.
- A loop is the code that can lead back to its head, wherever it's laid out. Code that can only leave it
  is outside it. Several branches back to one head make one loop.
- If one checkpoint just ahead of a loop's first instruction would serve, it goes there, whether I enter
  the loop by a branch or from the line above. The loop's own branches back skip it. It stays before my
  branch only if it serves that branch's other side too, or if I enter the loop in its middle.
- A charge's length is drawn evenly from `--charge`. After 16 in a row that complete no checkpoint,
  the next is the longest. Only if that fails too is the run stuck.
- Only a completed checkpoint counts as progress. So with `--as-is`, code that keeps its place in memory
  alone is called stuck, though it would finish.
- With `--as-is`, a run is also given up for lack of progress, with no report, if its useful work is over
  a million instructions and over 100 times the cycles of the whole uninterrupted run. `--max-cycles`
  takes the place of that limit.
- A budget has to cover a restore, one instruction and a save at every point in the program, even one
  where no checkpoint would go or that can't be reached. A smaller one is refused, with the size that
  would do. A `--budget` that I give is never changed.
- A program is refused if it wouldn't fit the machine with its checkpoints and polls.
- `rewrite` prints its report to standard error if the image is going to standard output.
- A write after a read is a hazard even if the region had already written that word.
- Nothing is assumed about a word that's loaded from memory. An index that's kept there has to be
  masked or tested, or its address is uncertain.
- The cycles of a torn checkpoint count as repeated work. The first boot counts as a restore.
- In assembly, a constant or a sum is from -2^31 to 2^32 - 1, and a name stands for the number that was
  written. A poll's limit has to be under 2^31.
- Division by zero gives -1, and its remainder is the dividend. A shift uses its count's low five bits.
- A program that never halts runs until it's interrupted, unless `--max-cycles` is given. That cuts the
  power for good, which the report counts as an outage. It limits the uninterrupted run only with
  `--as-is`.

## Other rules of `--reorder`
- Stretches are found once old checkpoints and polls are dropped. Any branch's target starts one, even if
  that branch is never taken. Instructions only move within their stretch, and none is added or removed.
- A store never passes a load or store that may reach the same word. Two addresses made from one
  register, unchanged in between, are different words if their offsets differ after wrapping.
- A value that's made and used up within a stretch may go in any register that isn't needed then.
- A stretch gets one checkpoint at most, unless one of its loads may read what it stored earlier, or
  registers or the budget are short. Then it gets as few groups as those allow. Rules 9 and 10 outrank
  this, so it also keeps two if one would take more polls or other checkpoints than that saves, or if the
  whole program gains nothing, as when the second checkpoint only moves ahead of a loop.
- Reordering never adds a `mov`. So a stretch may also keep two checkpoints when a register that's needed
  after it can't be loaded until its old value is stored.
- "As few groups" means the best of a few quick ways, and not of every order. Separate updates do get
  the fewest. Where values are shared and registers are short it can miss: with three free, about one
  short random stretch in 250 does.
- A stretch that can't gain is left as it's written, and doesn't cost the others their gain.
- A stretch's gain is confirmed in the whole program, if that's small. In a large one it's confirmed in
  the code around it, as far as the next few stretches that have both loads and stores: 65,536 divided
  by the program's size, on each side, and no further than 250 branches and loops. A loss beyond that can
  be missed.
- A program that only fits the machine when it's reordered is accepted. If it still doesn't fit, the
  refusal gives its reordered size.
- The report's row `saved by reordering` is how many fewer checkpoints and polls the code has, and may
  be 0.

## Other rules of `--keep-checkpoints`
- Every `checkpoint` in the image is mine, even one that can't be reached or that an earlier rewrite added.
- Each register that mine name takes its cycle, needed or not, even `r0`, and counts against the budget.
  So a budget may be refused, or `run` may choose a larger one, only because of the option.
- There's no warning when a needed register is added to one of mine, but `list` shows it.
- The tool's own checkpoint may be right after mine, if a branch skips that.
- The report's row `checkpoints kept` follows `original instructions`, and may be 0. `checkpoints added`
  counts only the tool's own, and `original instructions` leaves out all checkpoints and polls. In a run,
  the counts of those taken and torn include mine.
