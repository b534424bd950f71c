// The powercut command: its options, its files and its exit codes.
import cli
import cores
import io
import system
import ./assembler
import ./budget { TooSmall }
import ./history { fates_agree, halts_with }
import ./image
import ./isa { memory_words }
import ./keep_check { keeps_checkpoints }
import ./listing
import ./machine { Machine }
import ./ops { Code }
import ./outages { always_fits, ends_like }
import ./power { Charge, Conditions, OutageRun, Outcome, SteadyRun, Supply }
import ./program { Invalid, Program }
import ./report
import ./rewriter { Mode }
import ./trial

// Runs ordinary machine code through constant power failures.
type Command =
  | asm(source: cli.File, AsmOptions)         // assemble text into a program image
  | list(image: cli.File)                     // print an image as assembly text
  | rewrite(image: cli.File, RewriteOptions)  // add checkpoints to an image
  | run(image: cli.File, RunOptions)          // rewrite, run through outages and check the result

data AsmOptions {
  out: cli.File,  // where to write the image
}

data RewriteOptions {
  out: cli.File,           // where to write the new image
  budget: Charge = 200,    // the cycles that each region has to fit in
  reorder: Bool,           // move instructions so that one checkpoint serves many writes
  keep_checkpoints: Bool,  // keep the image's own checkpoints, and add only what's still needed
}

data RunOptions {
  charge: Supply = Supply { min_charge: 200, max_charge: 400 },  // the cycles that a charge lasts
  budget: Charge?,  // the cycles that a region has to fit in, if not the shortest charge
  seed: u64 = 1,  // chooses the readings and the outages
  reorder: Bool,  // move instructions so that one checkpoint serves many writes
  keep_checkpoints: Bool,  // keep the image's own checkpoints, and add only what's still needed
  as_is: Bool,  // run the image without rewriting it
  show: WordCount = 0,  // print this many words of final memory
  max_cycles: Size?,  // give up on a run that takes longer
}
  where not (as_is and budget is not none), "--budget has no effect with --as-is",
    not (as_is and reorder), "--reorder can't be used with --as-is",
    not (as_is and keep_checkpoints), "--keep-checkpoints can't be used with --as-is"

type WordCount = Int where 0 <= it <= memory_words

Command is cli.Cli
AsmOptions is cli.Cli { out as "-o --out FILE" }
RewriteOptions is cli.Cli { out as "-o --out FILE" }
RunOptions is cli.Cli { charge as "--charge MIN..MAX" }

const wrong_memory_code: u8 = 1
const bad_input_code: u8 = 2
const no_progress_code: u8 = 3
const over_limit_code: u8 = 4

const no_cycle_limit: Size = 1 << 56  // This would take years.

data Failure { exit_code: u8, message: Text }

fn bad_input(message: Str) -> Failure { Failure { exit_code: bad_input_code, message } }

fn print(text: Str) { io.with_stdout(add => add(text)) }

fn is_stdout(path: Path) -> Bool { io.is_same_file(path, "/dev/stdout") }

fn read_image(file: cli.File) -> Program {
  bytes = io.read(file.path(), max_bytes: image.max_bytes)
  image.decode(bytes) catch e { fail bad_input("{file.text()}: {e}") }
}

fn save_image(program: Program, out: Path, input: cli.File) {
  claim before io.save(_, bytes) { image.is_image(bytes, program.code) }
  claim if succeeds { io.save returned _ }
  claim never uses files except [io.is_same_file, io.save]

  if io.is_same_file(out, input.path()) { fail bad_input("--out would overwrite the input") }
  io.save(out, image.encode(program))
}

fn assemble_file(file: cli.File, options: AsmOptions) {
  source = io.read_text(file.path())
  program = assembler.assemble(source) catch e { fail bad_input("{file.text()}: {e}") }
  save_image(program, options.out.path(), file)
}

fn mode_of(reorder: Bool, keep_checkpoints: Bool) -> Mode {
  claim fails == (reorder and keep_checkpoints)
  claim if succeeds {
    (result is :reordering, result is :keeping) == (reorder, keep_checkpoints)
  }

  if reorder and keep_checkpoints {
    fail bad_input("--keep-checkpoints can't be used with --reorder")
  }

  if reorder { :reordering } else if keep_checkpoints { :keeping } else { :usual }
}

fn rewrite_file(file: cli.File, options: RewriteOptions) {
  claim before save_image(saved, _, _) {
    any read_image(_) returned original {
      mode = mode_of(options.reorder, options.keep_checkpoints)
      rewriter.is_safe(original.code, saved.code, options.budget, mode)
    }
  }

  claim never uses files except [read_image, save_image, io.is_same_file]

  mode = mode_of(options.reorder, options.keep_checkpoints)
  rewritten = rewriter.rewrite_within(read_image(file), options.budget, mode)
  save_image(rewritten.program, options.out.path(), file)
  summary = report.of_rewrite(rewritten)
  if is_stdout(options.out.path()) { io.print_error(summary.trim_end()) } else { print(summary) }
}

fn RunOptions.conditions(self) -> Conditions {
  Conditions { supply: @charge, seed: @seed, max_cycles: @max_cycles else no_cycle_limit }
}

// If a rewritten program halts then so does its original, whose own checkpoints may cost more.
fn RunOptions.max_steady_cycles(self) -> Size {
  if @as_is { @max_cycles else no_cycle_limit } else { no_cycle_limit }
}

// Only code that wasn't rewritten can be set back for ever, and --max-cycles stops that anyway.
fn RunOptions.stops_if_astray(self) -> Bool { @as_is and @max_cycles is none }

spec fn RunOptions.cover_every_region(self) -> Bool {
  not @as_is and if @budget is some(budget) { budget <= @charge.max_charge }
}

// Returns the program that's to face the outages, and reports any rewriting.
fn prepare(original: Program, options: RunOptions) -> Program {
  claim if succeeds and not options.as_is { ends_like(original.code, result.code) }
  claim if succeeds and options.cover_every_region() {
    always_fits(result.code, options.charge.max_charge)
  }

  claim if succeeds and options.keep_checkpoints { keeps_checkpoints(original.code, result.code) }

  if options.as_is { return original }
  mode = mode_of(options.reorder, options.keep_checkpoints)
  rewritten = if options.budget is some(chosen) {
    rewriter.rewrite_within(original, chosen, mode)
  } else {
    rewriter.rewrite_for(original, options.charge, mode)
  }

  print(report.of_rewrite(rewritten))
  rewritten.program
}

fn run_program(program: Program, options: RunOptions) {
  // It only succeeds if memory is what a machine with no short cuts leaves on steady power.
  // The useful work of a rewritten program is then that machine's too, with one cycle for the halt.
  claim if succeeds {
    any trial.run_together returned run {
      any useful: Int {
        halts_with(program.code, options.seed, run.machine.words(), useful)
          and (options.as_is or run.machine.tally.useful == useful + 1)
      }
    }
  }

  // The run faces the charges that were asked for.
  claim before trial.run_together(_, faced, _, _, _, _) { faced.supply == options.charge }

  // A rewritten program never ends with the wrong memory, or gets stuck on charges that it fits.
  claim if fails Failure(failure) {
    (options.as_is or failure.exit_code != wrong_memory_code)
      and (not options.cover_every_region() or failure.exit_code != no_progress_code)
  }

  (prepared, original) = (Code(prepare(program, options)), Code(program))
  var steady = SteadyRun(options.seed, options.max_steady_cycles())
  conditions = options.conditions()
  (pace, stops_if_astray) = (trial.Pace.for_cores(cores.count()), options.stops_if_astray())
  run = trial.run_together(prepared, conditions, edit steady, original, pace, stops_if_astray)
  if stops_if_astray { check_not_astray(run, edit steady, original) }
  report_run(run, options.show)

  steady.run_until(original, options.max_steady_cycles())
  check_finished("an uninterrupted run", steady.outcome, steady.machine)
  proof if not options.as_is {
    fates_agree(
      program.code,
      prepared.firmware,
      options.seed,
      run.machine.as_halted(),
      steady.machine.as_halted(),
    )
  }

  give_verdict(run.machine, steady.machine)
}

fn check_not_astray(run: OutageRun, edit steady: SteadyRun, original: Code) {
  spec seed = (old steady).machine.seed()
  claim if (old steady).is_faithful(original, seed) { steady.is_faithful(original, seed) }

  // Catching up first makes the verdict the same wherever the cores' last round ended.
  steady.run_until(original, run.machine.tally.useful)
  if trial.is_astray(run, steady) {
    fail Failure {
      exit_code: no_progress_code,
      message: "outages keep setting the program back: an uninterrupted run halts after "
        + "{steady.machine.tally.cycles()} cycles (--max-cycles lets this one go on)",
    }
  }
}

// A run that didn't finish gets its counts printed, but not its memory.
fn report_run(run: OutageRun, shown: WordCount) {
  print(report.of_run(run.machine.tally))
  check_finished("the program", run.outcome, run.machine)
  print(report.of_memory(run.machine.memory()[..shown]))
}

fn give_verdict(machine: Machine, steady: Machine) {
  if machine.first_difference(steady) is some(address) {
    fail Failure {
      exit_code: wrong_memory_code,
      message: "final memory is wrong: [{address}] is {machine.memory()[address]}, "
        + "but an uninterrupted run leaves {steady.memory()[address]}",
    }
  }

  print("final memory matches an uninterrupted run\n")
}

fn check_finished(subject: Str, outcome: Outcome?, machine: Machine) {
  match outcome else panic("the run isn't over") {
    :finished => {}
    :stuck => fail Failure {
      exit_code: no_progress_code,
      message: "charges are too short for progress: the longest can't get from instruction "
        + "{machine.resume_position()} to the end of a checkpoint",
    }
    :over_limit => fail Failure {
      exit_code: over_limit_code,
      message: "{subject} hadn't halted after {machine.tally.cycles()} cycles",
    }
  }
}

fn carry_out(command: Command) {
  match command {
    :asm(file, options) => assemble_file(file, options)
    :list(file) => print(listing.list(read_image(file)))
    :rewrite(file, options) => rewrite_file(file, options)
    :run(file, options) => run_program(read_image(file), options)
  }
}

fn main() -> u8 {
  command = cli.read<Command>("powercut") catch e { return cli.report(e) }
  carry_out(command) catch e {
    failure = match e {
      Failure(own) => own
      io.Error(reason) => bad_input("{reason}")
      Invalid(reason) => bad_input("with its checkpoints, {reason}")
      TooSmall(reason) => Failure { exit_code: no_progress_code, message: "{reason}" }
    }

    return io.report(failure.exit_code, "powercut: {system.unquoted_line(failure.message)}")
  }

  0
}
