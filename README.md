# powercut

A bridge-strain monitor that lives on the bridge's vibrations loses power every few hundred instructions.
It keeps its memory, but forgets its registers. `powercut` lets you run ordinary code there. It rewrites
your machine code so that it survives these outages, emulates the result through them, and checks that
it leaves the same memory as an uninterrupted run.

## How a program survives

- A *charge* is the number of cycles for which the power lasts, from one outage to the next.
- A *checkpoint* saves the program's position and registers. After an outage, the program is restored
  from the last one, and repeats what it had done since.
- A *region* is the code that runs from one checkpoint to the next. It's safe to repeat if it never
  overwrites a word that it has read, so the tool puts a checkpoint between any such read and write.
- The *budget* is the most cycles that a region may take, with the restore before it and the checkpoint
  after it. A smaller budget means more checkpoints and less repeated work.
- A *poll* is a checkpoint that's skipped until the budget is nearly spent. The tool adds polls to loops
  and long code, so that every region fits the budget.

## Running a program

These commands build the tool, assemble an example into an *image* of bytes, and run that:

    stet build -o tmp/powercut
    tmp/powercut asm examples/monitor.s -o tmp/monitor.bin
    tmp/powercut run tmp/monitor.bin --show 2

`run` rewrites the program, runs it through outages, and prints this report. A checkpoint is *torn* if the
power fails partway through it. The percentages are of the useful work.

    original instructions             47
    checkpoints added                  1
    polls added                        2
    budget in cycles                 200
    outages                      280,237
    checkpoints taken            351,340
    checkpoints torn               7,917
    cycles                    84,079,558
      useful work             50,682,441
      checkpoint overhead      9,474,040  +18.7%
      restores                 1,857,550  +3.7%
      repeated work           22,065,527  +43.5%
    [0]                           58,000
    [1]                        7,170,139
    final memory matches an uninterrupted run

| Option of `run` | What it does |
|-|-|
| `--charge MIN..MAX` | Each charge lasts a random number of cycles in this range, which is 200..400 by default. One number makes them all the same. |
| `--seed N` | This chooses the made-up strain readings and the length of each charge. It's 1 by default. The same seed gives the same report, and another gives other readings and outages. |
| `--budget N` | This sets the budget. By default it's the shortest charge, or more if the program needs that (rule 8 in NOTES.md). |
| `--show N` | This prints the first N words of final memory. |
| `--max-cycles N` | This gives up on a run that takes more cycles. |
| `--as-is` | This runs the image without rewriting it. |

The exit code is 1 if final memory is wrong, 2 for bad input, 3 if charges are too short for progress,
and 4 if `--max-cycles` ran out.

`rewrite` saves the rewritten image, with a budget of 200 unless you give one. You can then read it and
run it:

    tmp/powercut rewrite tmp/monitor.bin -o tmp/safe.bin --budget 100
    tmp/powercut list tmp/safe.bin
    tmp/powercut run tmp/safe.bin --as-is --seed 7

## Taking fewer checkpoints

`rewrite` and `run` each take one of these two options. Neither can be used with `--as-is`.

**`--reorder`** helps code that loads, changes and stores one total after another, and so needs a
checkpoint for each. It gathers the loads ahead of the stores, in spare registers, so that one checkpoint
serves a whole *group*. Instructions only move within a *stretch*, which is a run of them that has no
branch, jump or halt and can only be entered at its start. NOTES.md says what may move, and when.

That takes examples/ring.s from four checkpoints a pass to one, and its overhead from +87.5% to +37.5%.
The tool counts the checkpoints in the code, and not cycles. A group's checkpoint saves more registers, so
compare the overhead with and without the option.

**`--keep-checkpoints`** helps if you know a better place for a checkpoint. Rewriting usually drops any
checkpoints and polls that a program already has. With this option, each of your checkpoints stays where
you put it, and saves the registers that you named, along with any others that are needed after it. The
tool adds its own only where a write still needs one, and still replaces the polls.

    top:    add r1, r1, 1
            and r2, r1, 31
            bne r2, 0, quiet
            load r3, [0]        ; Word 0 is read on only one pass in 32,
            store r3, [1]
            checkpoint r1       ; so this is enough.
    quiet:  store r1, [0]
            blt r1, 100, top
            halt

With `--charge 5000`, keeping that checkpoint takes the overhead from +59.2% to +21.5%.

## The machine

The machine has 16 registers and 65,536 words of memory, all of 32 bits and zero at first. `r0` is always
zero. Code (up to 65,536 instructions) and checkpoint storage are outside that memory. Arithmetic and
addresses wrap. There are no computed jumps. src/image.stet gives the layout of a program's bytes.

| Instruction | Meaning, where X is a register, a constant or `register + constant` |
|-|-|
| `add r1, r2, X` | Also `sub mul div rem and or xor shl shr sar`. `div` and `rem` are signed |
| `mov r1, X` | Short for `add r1, r0, X` |
| `load r1, [X]`, `store r1, [X]` | Read or write the word at address X |
| `sense r1, X` | Fetch strain reading number X, which is from 0 to 4,095 |
| `beq r1, X, label` | Also `bne blt bge`, and the unsigned `bltu bgeu` |
| `jmp label`, `halt` | The last instruction has to be one of these |
| `checkpoint r1, r2` | Save the position and these registers |
| `poll 180, r1, r2` | The same, but only if the region and its restore have taken over 180 cycles |

In assembly, `name:` is a label, `name = 4 + 0x10` is a constant, and `;` starts a comment.

An instruction takes one cycle. Saving or restoring n registers takes n + 2, and the power can fail
after any of them. A checkpoint fills the spare one of two slots, and its last write switches to it.

## What's proved, and what's tested

The proofs compare the tool with a *plain machine*, which runs one instruction at a time with no short
cuts. They cover every program and seed, and outages at any points, in runs of up to 2^56 cycles.

**You can rely on a rewritten program.** The rewriter's searches aren't proved, but their result is
checked on every rewrite, and the checks are proved. If one fails, the tool panics (exit code 101) before
it saves or runs anything. In any program that passes:
- Wherever the power fails, if it and your original both halt, they leave the same memory and have done
  the same useful work.
- No write overwrites a word that was read since the last checkpoint, each checkpoint and poll saves every
  register that's needed after it, and every region fits the budget.
- Your instructions run in the same order, and each branch goes where it went before. With `--reorder`,
  each stretch may have another order, but leaves the same memory and needed registers as yours does.
- With `--keep-checkpoints`, each of yours is still in its place and saves at least the registers that you
  named. A branch reaches it or skips it as it did before.

**You can rely on a run.** All of this is proved:
- `run` succeeds only if final memory is what the plain machine leaves on steady power. If it did the
  rewriting, it never finds the memory wrong, and never gets stuck unless `--budget` is above the longest
  charge. With `--as-is`, a match only shows that this one run was right.
- The run is one that the plain machine could make, with the same useful work and checkpoint overhead, and
  it counts no cycle twice. Each charge is within `--charge`, unless `--max-cycles` cuts it short.
- A torn checkpoint leaves the previous one usable.
- A reading is from 0 to 4,095, and depends only on the seed and its number.
- An image reads back as the same program, and none can crash the decoder. One is refused if its header or
  size is wrong, if a branch leaves the program, or if it doesn't end with `halt` or `jmp`.

**Some limits on refusals are proved too:**
- A budget of 35 or more is never refused as too small. If a kept checkpoint names `r0`, make that 37.
- When `run` chooses the budget, it refuses a program only if the longest charge is under the size that it
  names, or if the program is too long for the machine with that charge as its budget.
- At any one budget, `--reorder` accepts each program that's accepted without it, and gives the same code
  or code that's shorter by the number saved. A budget that's too small without it is too small with it.
  If there are no checkpoints to keep, `--keep-checkpoints` changes neither the code nor such a refusal.

**The rest is only tested,** on random programs and on cases worked by hand:
- The proofs don't show that a rewrite or a run ends, or rule out a panic outside the decoder. So it's only
  tested that the checks always pass, and that a run which can't progress stops.
- The plain machine shares the emulator's arithmetic, comparisons, wrapping of addresses and formula for
  readings, so a slip there would be in both.
- Nothing is proved about how few checkpoints there are, where they go, or whether they save registers that
  aren't needed. Nor is it proved that `--reorder` gains anything, uses each instruction once or keeps its
  rule for loops, or that `--keep-checkpoints` drops the old polls.
- It isn't proved that a refusal names the smallest budget, that a program which is called too long really
  is, or that `run` takes the first budget that fits. The same goes for whether a run had to be stopped,
  by `--max-cycles` or by a budget above the longest charge.
- Four cores are only tested to give the same report as one. That includes counting outages and torn
  checkpoints, and telling restores from repeated work.
- The assembler, the listing, the layout of an instruction's bytes, the options, the printed report, the
  exit codes and the speed have tests alone.

## Where things are

Each name below is a module in src/, which begins with a comment on its job.

**The command** is `main`, which prints with `report`. `isa` and `program` define the machine's code, and
`assembler`, `listing` and `image` turn it to and from text and bytes.

**The rewriter** starts at `rewriter`, which chooses the budget and takes these steps:

| Step | Modules |
|-|-|
| 1. It bounds each address. One that it can't bound may be any word. | `accesses`, `interval` |
| 2. With `--reorder`, it proposes orders for each stretch. | `stretches`, `dependences`, `grouping`, `lineup` |
| 3. It then chooses among those orders, by what they would cost. | `reorder`, `gain`, `sites`, `draft`, `costing` |
| 4. It puts checkpoints between reads and writes, outside loops where it can. | `hazards`, `sieve`, `search`, `reads` |
| 5. It adds polls, and chooses the registers to save. | `budget`, `liveness` |
| 6. It checks the result, with the proved checks. | `origin`, `hazard_check`, `budget_check`, `reorder_check`, `keep_check`, and a check in `liveness` |

The steps share `flow` for branches, `nesting` for loops and `words` for sets of addresses.

**The emulator** runs every charge from its restore, so a region that isn't safe to repeat does spoil
memory.

| Part | Modules |
|-|-|
| It shares the run with outages and the uninterrupted one among up to four cores. | `trial` |
| It draws the charges, and runs one at a time. | `power`, `machine` |
| It decodes the program once, fuses common runs of instructions, and runs those. | `ops`, `engine`, `state` |
| It finds loops whose passes are independent, and runs sixteen passes at once. | `loop_shape`, `plan`, `sweep` |
| It keeps the checkpoints, and makes up the readings. | `storage`, `gauge` |

**The proofs** start from the claims that are written in each function. These modules hold the rest, and
aren't compiled into the tool:
- `plain` and `device` define the plain machine, on steady power and with outages.
- `outages` proves that code which passes the rewriter's checks survives any outage.
- `charge` and `history` tie the emulator's charges to the plain machine. `batch`, `passes`, `stages` and
  `laps` do so for the loops that run sixteen passes at once.
- Each file in src/proofs/ has lemmas for the module of the same name. Stet saves long proofs in proofs/,
  at the top of the project.

**The tests** of a module are beside it, in a .tests file. src/main.tests and src/main_*.tests try the
commands, and `samples`, `runs`, `tracer` and `slow_loops` are .tests files of helpers and slow models. The
scripts in test/ and slow/ give large programs to the built tool. To check a change, run
`stet prove --thorough` and then `stet test --thorough --scripts`.

## How long it takes

The first example takes about 30 ms on four cores. test/loads.sh runs about 500 million useful
instructions of three kinds of firmware:

| Firmware | Four cores | Two | One | Memory |
|-|-|-|-|-|
| examples/monitor.s, with ten times its windows | 0.23 s | 0.42 s | 0.53 s | 3.3 MB |
| examples/ring.s, with a checkpoint every six instructions | 0.54 s | 0.60 s | 1.0 s | 3.3 MB |
| 39,000 instructions in 3,000 stages | 0.23 s | 0.38 s | 0.54 s | 9.0 MB |

Rewriting can take a time that grows with the square of a program's size, if it has thousands of branches
and needs few checkpoints. The slowest that's known is a state machine of 20,000 states (60,016
instructions), where state i is `bne r1, i, next`, `mov r1, i + 1` and `jmp top`, and `r1` to `r15` are
stored at the end. It takes 30 to 45 s, or about 75 s with `--reorder`. `run` rewrites once for each budget
that it tries.

Reordering one stretch of 20,000 updates takes 1 s, or up to 11 s on a budget under 30. The slowest stretch
that's known takes 7 s on the default budget. Code with thousands of branches that's slow to rewrite takes
two to six times as long with `--reorder`.
