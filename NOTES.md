# Notes

## Open questions about the spec
- **Does a reading that's taken again after an outage have the same value?** It has to, or final
  memory couldn't match an uninterrupted run. So `sense` asks for a reading by its number, as if the
  gauge kept a log. A gauge that only gives its present value isn't modelled.
- **Must a checkpoint come directly before the write that needs it?** It's taken to mean anywhere
  between the read and the write, so that one checkpoint ahead of a loop can serve all its passes.
- **May the emulator count repeated work without doing it?** It's taken to mean no: each charge
  resumes from the last checkpoint. Running each region only once would be up to twice as fast on one
  core, but the check of final memory could then never catch a missing checkpoint.
- **Do charges under 35 cycles matter?** The spec's are a few hundred, so it's taken to mean no, and some
  that would do are refused. `mov r1, 1`, `store r1, [0]`, `halt` runs in 5 cycles but is said to need 6,
  and code that can't be reached counts too. An exact answer would need a second search for cuts.
- **Which budget should `run` choose if the shortest charge is tiny?** It takes the smallest that works,
  which repeats little work but takes many checkpoints. On `--charge 1..400` the example monitor takes
  5.3 million, against 0.9 million with `--budget 100`, and a long program's polls may not fit the
  machine. It could take a share of the mean charge instead.
- **What counts as progress for code that's run `--as-is`?** Only completed checkpoints, within the limit
  on work below. So code that keeps its place in memory alone is called stuck after 17 charges, though
  it would finish. Counting any change to memory would let some broken code run forever.

## Rules that must always hold
1. Wherever the power fails, my program ends with the memory that the original leaves when it runs
   uninterrupted.
2. In a rewritten program, no write overwrites a word that was read since the last checkpoint.
3. Power lost midway through a checkpoint leaves the previous one usable.
4. Every region, with the restore before it and the checkpoint after it, fits the charge that I
   asked for.
5. If charges are too short for progress, the tool says so and stops. It never says so of a
   rewritten program that could finish.
6. Rewriting changes nothing but checkpoints: my instructions run in the same order, and each branch
   goes where it went before.
7. The report counts each cycle once, and a rewritten program's useful work is exactly the original's.

## Other rules
- A charge's length is drawn evenly from `--charge`. After 16 in a row that complete no checkpoint,
  the next is the longest. Only if that fails too is the run stuck.
- With `--as-is`, a run is also given up for lack of progress, with no report, if its useful work is over
  a million instructions and over 100 times the cycles of the whole uninterrupted run. `--max-cycles`
  takes the place of that limit.
- A budget has to cover a restore, one instruction and a save at every point in the program, even one
  where no checkpoint would go. A smaller one is refused, with the size that would do. 35 always does.
- `run` takes the shortest charge as its budget. If that's too small, it takes the smallest budget
  that works, provided that the longest charge covers it.
- Rewriting drops the checkpoints and polls that a program already has. It's refused if the result
  wouldn't fit the machine.
- `rewrite` prints its report to standard error if the image is going to standard output.
- A write after a read is a hazard even if the region had already written that word.
- Nothing is assumed about a word that's loaded from memory. An index that's kept there has to be
  masked or tested, or its address is uncertain.
- The cycles of a torn checkpoint count as repeated work. The first boot counts as a restore.
- In assembly, a constant or a sum is from -2^31 to 2^32 - 1, and a name stands for the number that was
  written. A poll's limit has to be under 2^31.
- Division by zero gives -1, and its remainder is the dividend. A shift uses its count's low five bits.
- A program that never halts runs until it's interrupted, unless `--max-cycles` is given. That cuts the
  power for good, which the report counts as an outage. It limits the uninterrupted run only with
  `--as-is`.
