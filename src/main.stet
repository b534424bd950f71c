// The powercut command: its options, its files and its exit codes.
import cli
import io
import system
import ./assembler
import ./budget { TooSmall }
import ./image
import ./listing
import ./power { Charge }
import ./program { Invalid, Program }
import ./report
import ./rewriter

// Runs ordinary machine code through constant power failures.
type Command =
  | asm(source: cli.File, AsmOptions)         // assemble text into a program image
  | list(image: cli.File)                     // print an image as assembly text
  | rewrite(image: cli.File, RewriteOptions)  // add checkpoints to an image

data AsmOptions {
  out: cli.File,  // where to write the image
}

data RewriteOptions {
  out: cli.File,         // where to write the new image
  budget: Charge = 200,  // the cycles that each region has to fit in
}

Command is cli.Cli
AsmOptions is cli.Cli { out as "-o --out FILE" }
RewriteOptions is cli.Cli { out as "-o --out FILE" }

const bad_input_code: u8 = 2
const no_progress_code: u8 = 3

data Failure { exit_code: u8, message: Text }

fn bad_input(message: Str) -> Failure { Failure { exit_code: bad_input_code, message } }

fn print(text: Str) { io.with_stdout(add => add(text)) }

fn read_image(file: cli.File) -> Program {
  bytes = io.read(file.path())
  image.decode(bytes) catch e { fail bad_input("{file.text()}: {e}") }
}

fn save_image(program: Program, out: Path, input: cli.File) {
  if io.is_same_file(out, input.path()) { fail bad_input("--out would overwrite the input") }
  io.save(out, image.encode(program))
}

fn assemble_file(file: cli.File, options: AsmOptions) {
  source = io.read_text(file.path())
  program = assembler.assemble(source) catch e { fail bad_input("{file.text()}: {e}") }
  save_image(program, options.out.path(), file)
}

fn rewrite_file(file: cli.File, options: RewriteOptions) {
  rewritten = rewriter.rewrite(read_image(file), options.budget)
  save_image(rewritten, options.out.path(), file)
  print(report.of_rewrite(rewritten, options.budget))
}

fn carry_out(command: Command) {
  match command {
    :asm(file, options) => assemble_file(file, options)
    :list(file) => print(listing.list(read_image(file)))
    :rewrite(file, options) => rewrite_file(file, options)
  }
}

fn main() -> u8 {
  command = cli.read<Command>("powercut") catch e { return cli.report(e) }
  carry_out(command) catch e {
    failure = match e {
      Failure(own) => own
      io.Error(reason) => bad_input("{reason}")
      Invalid(reason) => bad_input("with its checkpoints, {reason}")
      TooSmall(reason) => Failure { exit_code: no_progress_code, message: "{reason}" }
    }

    return io.report(failure.exit_code, "powercut: {system.unquoted_line(failure.message)}")
  }

  0
}
