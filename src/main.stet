// The powercut command: its options, its files and its exit codes.
import cli
import io
import system
import ./assembler
import ./image
import ./listing
import ./program { Program }

// Runs ordinary machine code through constant power failures.
type Command =
  | asm(source: cli.File, AsmOptions)  // assemble text into a program image
  | list(image: cli.File)              // print an image as assembly text

data AsmOptions {
  out: cli.File,  // where to write the image
}

Command is cli.Cli
AsmOptions is cli.Cli { out as "-o --out FILE" }

const bad_input_code: u8 = 2

data Failure { exit_code: u8, message: Text }

fn bad_input(message: Str) -> Failure { Failure { exit_code: bad_input_code, message } }

fn print(text: Str) { io.with_stdout(add => add(text)) }

fn read_image(file: cli.File) -> Program {
  bytes = io.read(file.path())
  image.decode(bytes) catch e { fail bad_input("{file.text()}: {e}") }
}

fn save_image(program: Program, out: Path, input: cli.File) {
  if io.is_same_file(out, input.path()) { fail bad_input("--out would overwrite the input") }
  io.save(out, image.encode(program))
}

fn assemble_file(file: cli.File, options: AsmOptions) {
  source = io.read_text(file.path())
  program = assembler.assemble(source) catch e { fail bad_input("{file.text()}: {e}") }
  save_image(program, options.out.path(), file)
}

fn carry_out(command: Command) {
  match command {
    :asm(file, options) => assemble_file(file, options)
    :list(file) => print(listing.list(read_image(file)))
  }
}

fn main() -> u8 {
  command = cli.read<Command>("powercut") catch e { return cli.report(e) }
  carry_out(command) catch e {
    failure = match e {
      Failure(own) => own
      io.Error(reason) => bad_input("{reason}")
    }

    return io.report(failure.exit_code, "powercut: {system.unquoted_line(failure.message)}")
  }

  0
}
