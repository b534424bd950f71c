# Reviews

## 2027-01-07, at 0507944

**No bug found.**

### What I tried
- 17,880 random programs, each rewritten with no option, with `--reorder` and with `--keep-checkpoints`,
  on budgets from the smallest up. The 13,453 that halt quickly also ran on a separate emulator that I
  wrote. Memory and the run's counts agreed on charges of a fixed length, and with `--as-is` too. Kept
  checkpoints were taken just when the original takes them. Where addresses were constants, each
  checkpoint that the tool added beside them was needed by a write.
- 2,147 runs of up to 60 million cycles gave the same output on one core and on four. For the 869
  rewritten ones that finished, `--max-cycles` allowed exactly the cycles reported, and not one fewer.
- 6,414 stretches that were built to need only one checkpoint. `--reorder` never gave one more.
- Thirty shapes of program, of up to 60,000 instructions: state machines, filters, sorting steps,
  pointers and random branches.
- Odd assembly (CRLF, a byte order mark, names like registers, the edges of a word), the ends of each
  option's range, images cut short or doubled, `--out` through links and to a full disk, and piping the
  commands into each other.

### For the owner to decide
These are at or near gaps that README.md or NOTES.md names, worst first. None gives wrong memory.

1. **`--reorder` can double the overhead.** It counts checkpoints in the code, however seldom they run.
   Here it saves one that runs once, by having the loop's checkpoint save six registers in place of two.
   The report says `saved by reordering 1`, but the overhead goes from +44.5% to +88.8%, and the cycles
   from 13,453 to 17,968. Should it keep the original order when a loop would get slower?

       top:    load r1, [0]
               add r1, r1, 1
               store r1, [0]
               load r2, [1]
               load r3, [2]
               load r4, [3]
               load r5, [4]
               add r6, r6, 1
               blt r6, 1000, top
               store r2, [4]
               store r3, [1]
               store r4, [2]
               store r5, [3]
               halt

2. **A wide `--charge` can get a program refused that would run.** Take 14,000 updates of the form
   `load r1, [i]`, `add r1, r1, 1`, `store r1, [i]`. `run --charge 1..400` chooses the smallest budget,
   and exits with 2: "70000 instructions don't fit the machine". With `--budget 200` it finishes. Should
   `run` try a larger budget, or the message suggest one?
3. **A stretch can keep two checkpoints with twelve registers free.** This one does under `--reorder`,
   though no load reads what it stored. No allowed order does better: `r1` is needed after the stretch,
   so it can't be loaded until its old value is stored. The exceptions to "one checkpoint at most" in
   NOTES.md don't plainly cover that. Should they, or may reordering add a `mov`?

       top:    load r2, [0]
               store r1, [0]
               load r1, [1]
               store r2, [1]
               add r3, r3, 1
               blt r3, 100, top
               halt

4. **Rewriting can take twice README.md's slowest known time.** A state machine of 20,000 states (60,016
   instructions) takes 42 s, or 72 s with `--reorder`. State i is `bne r1, i, next`, `mov r1, i + 1`,
   `jmp top`, and `r1` to `r15` are stored at the end. Similar ones of 12,000 instructions take 1 s.
5. **Charges can be called too short for a program that would finish** (exit code 3).
   - With `--keep-checkpoints --charge 12`: `halt`, then two checkpoints of `r1` to `r6` that can't be
     reached, then `halt`. It's said to need 17 cycles.
   - With `--as-is`: a loop that counts to 100,000 in a word of memory, with no checkpoint.
6. **A kept checkpoint silently saves more than it names.** `checkpoint r1` ahead of `store r2, [0]`
   becomes `checkpoint r1, r2`. This is the open question in NOTES.md.

## 2027-01-07, at 68849d1

**Two bugs, both in `--reorder`.** Neither gives wrong memory.

### What I tried
- 37,424 random programs with stretches of up to about 2,000 instructions, few free registers, uncertain
  addresses and tight budgets, run with `--reorder` or `--keep-checkpoints`. All finished and matched.
- 44 shapes of unrolled code in one stretch (copies, transforms, matrices, histograms, delay lines), timed
  with `--reorder` at up to 10,000 instructions, and half of them at up to 56,000.
- 63,075 random programs that end with two separate updates, each compared with the same program with
  just those reordered by hand. `--reorder` did worse on 12.
- 5,593 programs rewritten in each mode, then listed, assembled and rewritten with `--keep-checkpoints`.
  The image never changed.
- The largest and smallest poll limits, charges from 1 to 2^31 - 1, loops that are tested at the top,
  and `--out` to a hard link, a named pipe, a device and an appended standard output.

### Bugs
1. **`--reorder` takes 84 s on straight code that's rewritten in 1 s without it.** This copies a table
   and then updates twenty totals. It has 64,061 instructions and no branch.

       awk 'BEGIN {
         for (i = 0; i < 32000; i++) print "load r1, [" 100 + i "]\nstore r1, [" 33000 + i "]"
         for (i = 0; i < 20; i++) print "load r1, [" i "]\nadd r1, r1, 1\nstore r1, [" i "]"
         print "halt" }' > copy.s
       powercut asm copy.s -o copy.bin
       powercut run copy.bin --reorder

   - **Right:** seconds. README.md gives 3 s for one stretch of about this size, and only warns of code
     with thousands of branches. Most of my other shapes took under 7 s at up to 56,000 instructions.
   - **Seen:** 84 s on an idle machine, to get from 20 checkpoints to 2. `rewrite --reorder` took 112 s
     beside two other jobs. Copying 16,000 words takes 27 s, and 8,000 take 7 s.

2. **A stretch that can't gain is reordered, and costs another its gain.** This has 114 instructions, and
   uses the default budget.

       awk 'BEGIN {
         print "load r3, [1]\nstore r3, [1]\nload r2, [0]\nblt r2, 5, totals"
         print "load r2, [1]\nstore r3, [0]"
         for (i = 0; i < 100; i++) print "add r9, r9, 1"
         print "store r3, [1]\ntotals:"
         for (i = 10; i < 12; i++) print "load r1, [" i "]\nadd r1, r1, 1\nstore r1, [" i "]"
         print "halt" }' > totals.s
       powercut asm totals.s -o totals.bin
       powercut rewrite totals.bin --reorder -o safe.bin

   - **Right:** 3 checkpoints, no polls and `saved by reordering 1`. The first two stretches each load word
     1 and then store it, so each needs one checkpoint in any order. The totals can share one. NOTES.md says
     "A stretch that can't gain is left as it's written, and doesn't cost the others their gain". Its
     exceptions for rule 9 don't apply: with just the totals reordered by hand, plain `rewrite` gives 3
     checkpoints and no polls.
   - **Seen:** 4 checkpoints, two of them in the totals, and `saved by reordering 0`. With 96 `add`s in
     place of 100, the answer is right. With a third total (`i < 13`) it saves 1 where it should save 2,
     and `list` shows that the first stretch was reordered and that a poll was added after it.

### For the owner to decide
The last review's six points still stand, since the code hasn't changed.

1. **A loop that's entered straight from another's exit can take a checkpoint on every pass.** This takes
   1,032 checkpoints, for an overhead of +57.0%. If the first loop exits to a needless `mov r4, 0` just
   ahead of `clear`, it takes 58, for +24.2%. README.md says that a checkpoint goes "outside loops where it
   can". Should that cover this form?

       sum:    bge r1, 1000, clear
               load r2, [r1 + 1]
               add r3, r3, r2
               add r1, r1, 1
               jmp sum
       clear:  bge r4, 1000, done
               store r0, [r4 + 1]
               add r4, r4, 1
               jmp clear
       done:   store r3, [0]
               halt
