# Reviews

## 2027-01-07, at 0507944

**No bug found.**

### What I tried
- 17,880 random programs, each rewritten with no option, with `--reorder` and with `--keep-checkpoints`,
  on budgets from the smallest up. The 13,453 that halt quickly also ran on a separate emulator that I
  wrote. Memory and the run's counts agreed on charges of a fixed length, and with `--as-is` too. Kept
  checkpoints were taken just when the original takes them. Where addresses were constants, each
  checkpoint that the tool added beside them was needed by a write.
- 2,147 runs of up to 60 million cycles gave the same output on one core and on four. For the 869
  rewritten ones that finished, `--max-cycles` allowed exactly the cycles reported, and not one fewer.
- 6,414 stretches that were built to need only one checkpoint. `--reorder` never gave one more.
- Thirty shapes of program, of up to 60,000 instructions: state machines, filters, sorting steps,
  pointers and random branches.
- Odd assembly (CRLF, a byte order mark, names like registers, the edges of a word), the ends of each
  option's range, images cut short or doubled, `--out` through links and to a full disk, and piping the
  commands into each other.

### For the owner to decide
These are at or near gaps that README.md or NOTES.md names, worst first. None gives wrong memory.

1. **`--reorder` can double the overhead.** It counts checkpoints in the code, however seldom they run.
   Here it saves one that runs once, by having the loop's checkpoint save six registers in place of two.
   The report says `saved by reordering 1`, but the overhead goes from +44.5% to +88.8%, and the cycles
   from 13,453 to 17,968. Should it keep the original order when a loop would get slower?

       top:    load r1, [0]
               add r1, r1, 1
               store r1, [0]
               load r2, [1]
               load r3, [2]
               load r4, [3]
               load r5, [4]
               add r6, r6, 1
               blt r6, 1000, top
               store r2, [4]
               store r3, [1]
               store r4, [2]
               store r5, [3]
               halt

2. **A wide `--charge` can get a program refused that would run.** Take 14,000 updates of the form
   `load r1, [i]`, `add r1, r1, 1`, `store r1, [i]`. `run --charge 1..400` chooses the smallest budget,
   and exits with 2: "70000 instructions don't fit the machine". With `--budget 200` it finishes. Should
   `run` try a larger budget, or the message suggest one?
3. **A stretch can keep two checkpoints with twelve registers free.** This one does under `--reorder`,
   though no load reads what it stored. No allowed order does better: `r1` is needed after the stretch,
   so it can't be loaded until its old value is stored. The exceptions to "one checkpoint at most" in
   NOTES.md don't plainly cover that. Should they, or may reordering add a `mov`?

       top:    load r2, [0]
               store r1, [0]
               load r1, [1]
               store r2, [1]
               add r3, r3, 1
               blt r3, 100, top
               halt

4. **Rewriting can take twice README.md's slowest known time.** A state machine of 20,000 states (60,016
   instructions) takes 42 s, or 72 s with `--reorder`. State i is `bne r1, i, next`, `mov r1, i + 1`,
   `jmp top`, and `r1` to `r15` are stored at the end. Similar ones of 12,000 instructions take 1 s.
5. **Charges can be called too short for a program that would finish** (exit code 3).
   - With `--keep-checkpoints --charge 12`: `halt`, then two checkpoints of `r1` to `r6` that can't be
     reached, then `halt`. It's said to need 17 cycles.
   - With `--as-is`: a loop that counts to 100,000 in a word of memory, with no checkpoint.
6. **A kept checkpoint silently saves more than it names.** `checkpoint r1` ahead of `store r2, [0]`
   becomes `checkpoint r1, r2`. This is the open question in NOTES.md.
