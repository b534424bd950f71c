# powercut

A batteryless bridge-strain monitor loses power every few hundred instructions, keeping its memory
and forgetting its registers. `powercut` rewrites its machine code into regions that are safe to
repeat, emulates the result through outages, and checks it against an uninterrupted run.

    stet build -o tmp/powercut
    tmp/powercut asm examples/monitor.s -o tmp/monitor.bin
    tmp/powercut run tmp/monitor.bin --charge 200..400 --show 2

That takes about 30 ms on four cores. The percentages are of useful work.

    original instructions             47
    checkpoints added                  1
    polls added                        2
    budget in cycles                 200
    outages                      280,237
    checkpoints taken            351,340
    checkpoints torn               7,917
    cycles                    84,079,558
      useful work             50,682,441
      checkpoint overhead      9,474,040  +18.7%
      restores                 1,857,550  +3.7%
      repeated work           22,065,527  +43.5%
    [0]                           58,000
    [1]                        7,170,139
    final memory matches an uninterrupted run

`run` rewrites the program itself. To keep the rewritten image, read it and run it:

    tmp/powercut rewrite tmp/monitor.bin -o tmp/safe.bin --budget 100
    tmp/powercut list tmp/safe.bin
    tmp/powercut run tmp/safe.bin --as-is --seed 7

A smaller budget means more checkpoints and less repeated work. Unless you give one, `run` chooses it
from the charges, by rule 8 in NOTES.md.

The exit code is 1 if final memory is wrong, 2 for bad input, 3 if charges are too short for progress,
and 4 if `--max-cycles` ran out.

Code that loads, changes and stores one total after another needs a checkpoint for each. With
`--reorder`, `rewrite` and `run` gather the loads ahead of the stores, in spare registers. That takes
examples/ring.s from four checkpoints a pass to one, and its overhead from +87.5% to +37.5%. If it saves
nothing, you get the same image as without it. NOTES.md says what may move.

The tool counts the checkpoints in the code, and not cycles. A group's checkpoint saves more registers, so
compare the overhead with and without the option.

Rewriting drops any checkpoints and polls that a program already has. If you know a better place for a
checkpoint, give `rewrite` or `run` the option `--keep-checkpoints`. Each of yours then stays where you
put it, and saves the registers that you named, along with any others that are needed after it. The tool
adds its own only where a write still needs one, and replaces the polls as usual. The report counts yours
in the row `checkpoints kept`. The option can't be used with `--as-is` or `--reorder`.

    top:    add r1, r1, 1
            and r2, r1, 31
            bne r2, 0, quiet
            load r3, [0]        ; Word 0 is read on only one pass in 32,
            store r3, [1]
            checkpoint r1       ; so this is enough.
    quiet:  store r1, [0]
            blt r1, 100, top
            halt

With `--charge 5000`, keeping that checkpoint takes the overhead from +59.2% to +21.5%.

## The machine

It has 16 registers and 65,536 words of memory, all of 32 bits and zero at first. `r0` is always
zero. Code (up to 65,536 instructions) and checkpoint storage are outside that memory. Arithmetic and
addresses wrap. There are no computed jumps. src/image.stet gives the layout of a program's bytes.

| Instruction | Meaning, where X is a register, a constant or `register + constant` |
|-|-|
| `add r1, r2, X` | Also `sub mul div rem and or xor shl shr sar`. `div` and `rem` are signed |
| `mov r1, X` | Short for `add r1, r0, X` |
| `load r1, [X]`, `store r1, [X]` | Read or write the word at address X |
| `sense r1, X` | Fetch strain reading number X, which is from 0 to 4,095 |
| `beq r1, X, label` | Also `bne blt bge`, and the unsigned `bltu bgeu` |
| `jmp label`, `halt` | The last instruction has to be one of these |
| `checkpoint r1, r2` | Save the position and these registers |
| `poll 180, r1, r2` | The same, but only if the region and its restore have taken over 180 cycles |

In assembly, `name:` is a label, `name = 4 + 0x10` is a constant, and `;` starts a comment.

An instruction takes one cycle. Saving or restoring n registers takes n + 2, and the power can fail
after any of them. A checkpoint fills the spare one of two slots, and its last write switches to it.

## How it rewrites

1. src/accesses.stet bounds each address by interval analysis. One that it can't bound may be any word.
2. src/hazards.stet puts a checkpoint between each read and any write that may overwrite it, outside
   loops where it can. One just ahead of a loop serves every way in, and the loop's own branches skip it.
   Loading several totals before storing any lets one checkpoint serve them all.
3. src/budget.stet cuts loops and long stretches with polls, and saves only the live registers, and any
   that a kept checkpoint names.
4. src/rewriter.stet checks the result. Only a bug can fail a check, and the tool then panics (exit
   code 101) before it writes or runs anything.

The time that this takes can grow with the square of a program's size, if it has thousands of branches
and few hazards. The slowest that's known is a state machine of 20,000 states (60,016 instructions), where
state i is `bne r1, i, next`, `mov r1, i + 1` and `jmp top`, and `r1` to `r15` are stored at the end. It
takes 30 to 45 s, or about 75 s with `--reorder`. `run` rewrites once for each budget that it tries.

## How it reorders

This comes before step 2 above. A *stretch* is straight code that can only be entered at its start.

1. src/dependences.stet finds which of a stretch's instructions have to stay in order.
2. src/grouping.stet proposes orders, with groups of different sizes, and src/lineup.stet finds their
   registers.
3. src/reorder.stet takes the one that gives the fewest checkpoints and polls, in the stretch and the
   code around it. It puts back any stretch that turns out not to gain, in a wider view or in its loop.
4. src/reorder_check.stet checks the result against your program, and the tool panics if that fails.

One stretch of 20,000 updates takes 1 s, or up to 11 s on a budget under 30. Copying 32,000 words ahead of
twenty updates takes 4 s, and the slowest stretch that's known takes 7 s on the default budget. Code with
thousands of branches that's slow to rewrite takes two to six times as long.

## How it emulates

Every charge is emulated from its restore, so a region that isn't safe to repeat does spoil memory.

- src/ops.stet decodes the program once, and fuses common runs of instructions. src/engine.stet tests
  the power only at stores, saves and taken branches. It doesn't copy the registers for a checkpoint
  that the same charge is sure to replace.
- src/plan.stet finds loops whose passes are independent, apart from counters, sums and peaks.
  src/sweep.stet runs sixteen of their passes at once.
- src/trial.stet does the uninterrupted run on a second core. Given four, it also starts stretches of
  the run with outages early, from a guess, and keeps one only if the run arrives at exactly that state.

test/loads.sh runs about 500 million useful instructions of three kinds of firmware:

| Firmware | Four cores | Two | One | Memory |
|-|-|-|-|-|
| examples/monitor.s, with ten times its windows | 0.23 s | 0.42 s | 0.53 s | 3.3 MB |
| examples/ring.s, with a checkpoint every six instructions | 0.54 s | 0.60 s | 1.0 s | 3.3 MB |
| 39,000 instructions in 3,000 stages | 0.23 s | 0.38 s | 0.54 s | 9.0 MB |

## What's proved, and what's tested

The proofs compare the tool with a *plain machine*, which runs one instruction at a time with no short
cuts (src/plain.stet and src/device.stet). They cover every program, the made-up readings of every
seed, and outages at any points, in runs of up to 2^56 cycles.

**Checked on every rewrite.** The searches that bound addresses and place checkpoints aren't proved.
Their result is checked, and the checks are proved. The tool panics if one fails. In code that passes
them (`is_safe_rewrite`):
- Your instructions run in the same order, and each branch goes where it went before.
- No write overwrites a word that was read since the last checkpoint.
- Each checkpoint and poll saves every register that's needed after it.
- Every region fits the budget, with the restore before it and the save after it.
- Wherever the power fails, if the rewritten program and your original both halt, they leave the same
  memory and have done the same useful work.

**Checked on every reordering.** The search for an order isn't proved either, and its check is. With
`--reorder`, your instructions may move within a stretch, but each stretch leaves the same memory and the
same needed registers as yours does. The other rules above still hold (`is_safe_reordering`).

**Checked whenever checkpoints are kept.** With `--keep-checkpoints`, all that's checked on every rewrite
holds too, and so does this, by another proved check (`keeps_checkpoints`):
- Each of your checkpoints is still there, in order and between the same instructions, and saves at least
  the registers that you named.
- A branch that reached one of your checkpoints still reaches it, and one that skipped it still skips it.

**Proved of the emulator:**
- Each charge leaves the memory, the checkpoint and the counts that the plain machine would, apart
  from saved registers that will never be read. That covers fused instructions, loops that run sixteen
  passes at a time, and checkpoints whose copy is skipped.
- A charge that ends in an outage adds exactly its length to the counts of cycles, and one that halts
  adds no more. A whole run, even on four cores, is one that the plain machine could make, with the
  same useful work and checkpoint overhead, and it counts no cycle twice.
- A save that's cut short at any word leaves what a restore returns unchanged. A whole one brings back
  its position and each register that it names.
- Each charge that's drawn is within `--charge`, unless `--max-cycles` cuts it short.
- A reading is from 0 to 4,095, and depends only on the seed and its number.

**Proved of the commands:**
- `rewrite` saves only the image of code that passed the checks.
- An image reads back as the same program, one with the wrong header or size is refused, and none can
  crash the decoder. A program is accepted only if its branches stay inside it and it ends with `halt`
  or `jmp`.
- `run` succeeds only if final memory is what the plain machine leaves on steady power. If it did the
  rewriting, it never finds the memory wrong, and never gets stuck unless `--budget` is above the
  longest charge. With `--as-is`, memory is only checked for that one run, so a match doesn't show that
  the image is safe under other outages.

**Proved of the rewriter:**
- A budget of 35 or more is never refused as too small. If a kept checkpoint names `r0`, make that 37.
- When `run` chooses the budget, it's refused as too small only if the longest charge is under the size
  that the refusal names. A program is refused as too long for the machine only if it would be with the
  longest charge as its budget, and the same size is named.
- At any one budget, a program that's accepted without `--reorder` is accepted with it. It gets the same
  code, or code that's shorter by the number saved. Shorter code may still take more cycles.
- At any one budget, a program that has no checkpoints and is accepted without `--keep-checkpoints` gets
  the same code with it.
- A budget that's refused without `--reorder` is refused with it, and the same size is named. That goes
  for `--keep-checkpoints` too, if the program has no checkpoints.

**Where the proofs stop.** They don't show that a run ends, or rule out a panic outside the decoder. The
plain machine shares the emulator's arithmetic, comparisons, wrapping of addresses and formula for
readings, so a slip there would be in both. Those four are only tested.

**Only tested,** on random programs and on cases worked by hand:
- That the rewriter's result always passes its checks, and that it has few checkpoints. That includes
  having none in a loop if one just ahead of it would do.
- That reordering passes its check, uses each of your instructions once, and saves anything at all. That
  includes one checkpoint for a stretch, and how few groups it makes (see NOTES.md).
- That a stretch is only reordered if it gains, and in a loop only if that leaves the loop fewer
  checkpoints.
- That `run` takes the first doubled budget that fits, and the same one with `--reorder`, and that a program
  which only fits the machine when it's reordered is accepted.
- That rewriting with `--keep-checkpoints` passes its check, adds a checkpoint only where a write still
  needs one, drops the old polls, and adds to your checkpoints only the registers that are needed.
- That the size named when a budget is refused is the smallest that's accepted. The claims would allow
  it to be 35 for every program.
- That at any one budget, a program is refused as too long only if it is. A rewriter that said so of
  every program would satisfy the claims.
- That a run which can't progress does stop, and that one whose budget is above the longest charge
  stops only if it has to. With `--as-is`, a run that would finish may be stopped (see NOTES.md).
- That `--max-cycles` stops a rewritten program only if it takes more cycles.
- That four cores give the same report as one. That includes adding up their outages and torn
  checkpoints, and telling restores from repeated work.
- The assembler, the listing, the layout of an instruction's bytes, the options, the printed report, the
  exit codes and the speed.
