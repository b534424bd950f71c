# Notes

## Open questions about the spec
- **Does a reading that's taken again after an outage have the same value?** It has to, or final
  memory couldn't match an uninterrupted run. So `sense` asks for a reading by its number, as if the
  gauge kept a log. A gauge that only gives its present value isn't modelled.
- **Must a checkpoint come directly before the write that needs it?** It's taken to mean anywhere
  between the read and the write, so that one checkpoint ahead of a loop can serve all its passes.

## Rules that must always hold
1. Wherever the power fails, my program ends with the memory that the original leaves when it runs
   uninterrupted.
2. In a rewritten program, no write overwrites a word that was read since the last checkpoint.
3. Power lost midway through a checkpoint leaves the previous one usable.
4. Every region, with the restore before it and the checkpoint after it, fits the charge that I
   asked for.
5. If charges are too short for progress, the tool says so and stops. It never says so of a
   rewritten program that could finish.
6. Rewriting changes nothing but checkpoints: my instructions run in the same order, and each branch
   goes where it went before.
7. The report counts each cycle once, and its useful work is exactly the original's.
