# Notes

## Open questions about the spec
None.

## Rules that must always hold
1. Wherever the power fails, my program ends with the memory that the original leaves when it runs
   uninterrupted.
2. In a rewritten program, no write overwrites a word that was read since the last checkpoint.
3. Power lost midway through a checkpoint leaves the previous one usable.
4. Every region, with the restore before it and the checkpoint after it, fits the charge that I
   asked for.
5. If charges are too short for progress, the tool says so and stops. It never says so of a
   rewritten program that could finish, unless its budget is refused as below.
6. Rewriting changes nothing but checkpoints: my instructions run in the same order, and each branch
   goes where it went before. With `--reorder` alone, in place of the same order, each stretch leaves
   the same memory and the same needed registers as mine does.
7. The report counts each cycle once, and a rewritten program's useful work is exactly the original's.
8. Every other rule here holds with `--reorder` too, judged against the program as I wrote it.
9. `--reorder` never gives me more checkpoints and polls in all, and never gets a program or a budget
   refused that's accepted without it.
10. With `--keep-checkpoints`, none of my checkpoints is dropped or moved. A branch to one still reaches
    it, and a branch to the instruction after it still skips it. Rules 1 to 7 hold too.
11. If my program has no checkpoints, `--keep-checkpoints` gives byte for byte the image made without it.
12. `run` without `--budget` never refuses a program as too long if it fits with the longest charge as
    its budget.
13. A saving outside a loop never gets a stretch inside it reordered.

## Other rules
- A reading that's taken again after an outage has the same value: `sense` asks for it by its number.
- A checkpoint may be anywhere between a read and the write that needs it, such as ahead of a loop.
- A loop is the code that can lead back to its head, wherever it's laid out. Code that can only leave it
  is outside it. Several branches back to one head make one loop.
- If one checkpoint just ahead of a loop's first instruction would serve, it goes there, whether I enter
  the loop by a branch or from the line above. The loop's own branches back skip it. It stays before my
  branch only if it serves that branch's other side too, or if I enter the loop in its middle.
- A charge's length is drawn evenly from `--charge`. After 16 in a row that complete no checkpoint,
  the next is the longest. Only if that fails too is the run stuck.
- Only a completed checkpoint counts as progress. So with `--as-is`, code that keeps its place in memory
  alone is called stuck, though it would finish.
- With `--as-is`, a run is also given up for lack of progress, with no report, if its useful work is over
  a million instructions and over 100 times the cycles of the whole uninterrupted run. `--max-cycles`
  takes the place of that limit.
- A budget has to cover a restore, one instruction and a save at every point in the program, even one
  where no checkpoint would go or that can't be reached. A smaller one is refused, with the size that
  would do. 35 always does, or 37 if a kept checkpoint names `r0`.
- `run` takes the shortest charge as its budget. If that's too small, it takes the smallest budget
  that works, provided that the longest charge covers it, however many checkpoints and polls that needs.
- If that budget leaves the program too long for the machine, `run` doubles it until the program fits,
  never going above the longest charge. It refuses only if the program is too long there too, and names
  that size. A `--budget` that I give is never changed.
- Rewriting drops the polls that a program already has, and without `--keep-checkpoints` its checkpoints
  too. It's refused if the result wouldn't fit the machine.
- `rewrite` prints its report to standard error if the image is going to standard output.
- A write after a read is a hazard even if the region had already written that word.
- Nothing is assumed about a word that's loaded from memory. An index that's kept there has to be
  masked or tested, or its address is uncertain.
- The cycles of a torn checkpoint count as repeated work. The first boot counts as a restore.
- In assembly, a constant or a sum is from -2^31 to 2^32 - 1, and a name stands for the number that was
  written. A poll's limit has to be under 2^31.
- Division by zero gives -1, and its remainder is the dividend. A shift uses its count's low five bits.
- A program that never halts runs until it's interrupted, unless `--max-cycles` is given. That cuts the
  power for good, which the report counts as an outage. It limits the uninterrupted run only with
  `--as-is`.

## Other rules of `--reorder`
- It's bad input with `--as-is`.
- Once old checkpoints and polls are dropped, a stretch is a run of instructions with no branch, jump or
  halt, which can only be entered at its start. Any branch's target starts one, even if that branch is
  never taken. Instructions only move within their stretch, and none is added or removed.
- A store never passes a load or store that may reach the same word. Two addresses made from one
  register, unchanged in between, are different words if their offsets differ after wrapping.
- A value that's made and used up within a stretch may go in any register that isn't needed then.
- A stretch in a loop is reordered only if that leaves fewer checkpoints in the innermost loop around it.
  That's fewer than with the stretch as I wrote it, and fewer than without the option. Those of the loops
  inside that one count, and polls don't. This outranks the next rule.
- A stretch gets one checkpoint at most, unless one of its loads may read what it stored earlier, or
  registers or the budget are short. Then it gets as few groups as those allow. A stretch that can't
  gain is left as it's written, and doesn't cost the others their gain.
- A stretch's gain is confirmed in the whole program, if that's small. In a large one it's confirmed in
  the code around it, as far as the next few stretches that have both loads and stores: 65,536 divided
  by the program's size, on each side, and no further than 250 branches and loops. A loss beyond that can
  be missed.
- Reordering never adds a `mov`. So a stretch may also keep two checkpoints when a register that's needed
  after it can't be loaded until its old value is stored.
- "As few groups" means the best of a few quick ways, and not of every order. Separate updates do get
  the fewest. Where values are shared and registers are short it can miss: with three free, about one
  short random stretch in 250 does.
- Where one checkpoint for a stretch clashes with rule 9, the rule wins. So a stretch keeps two
  checkpoints if one would take more polls or other checkpoints than that saves, or if the whole program
  gains nothing, as when the second checkpoint only moves ahead of a loop.
- Unless checkpoints and polls together come out fewer, the image is the one made without the option.
- A budget is refused, or chosen by `run`, as without the option. Only if the program is too long on
  every budget that `run` would try without it does `run` double the budget for the reordered program.
- A program that only fits the machine when it's reordered is accepted. If it still doesn't fit, the
  refusal gives its reordered size.
- The report's row `saved by reordering` is how many fewer checkpoints and polls there are, and may be 0.
  It counts those in the code, and not cycles: a group's checkpoint saves more registers.

## Other rules of `--keep-checkpoints`
- It's bad input with `--as-is` or `--reorder`.
- Every `checkpoint` in the image is mine, even one that can't be reached or that an earlier rewrite added.
- Mine save the registers that I named, needed or not. Each takes its cycle, even `r0`, and counts against
  the budget. So a budget may be refused, or `run` may choose a larger one, only because of the option.
- Mine also save any needed register that I left out, without a warning, and `list` shows it.
- Mine end a region as the tool's own do. It adds a checkpoint only where a write still needs one, which
  may be right after mine if a branch skips that, and adds polls as usual.
- The report's row `checkpoints kept` follows `original instructions`, and may be 0. `checkpoints added`
  counts only the tool's own, and `original instructions` leaves out all checkpoints and polls. In a run,
  mine count as taken or torn like any others.
