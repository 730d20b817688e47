// The command: reads a drawing, and prints the report on it.
import cli
import io
import system
import ./carton { Carton }
import ./drawing
import ./inspection
import ./mistakes { BadDrawing }
import ./pattern { Pattern }
import ./report { Report }
import ./stance { BadChoice, Choice }

// Folds a flat carton pattern, and reports what's wrong with it.
data Options {
  file: cli.FileOrDash?,  // the drawing, or standard input if it's left out
  base: Text?,            // the name or number of the panel that the carton stands on
  front: Text?,           // the name or number of the panel that faces the front
}

Options is cli.Cli {
  file as "FILE", base as "--base PANEL", front as "--front PANEL"
}

const has_problems: u8 = 1
const unusable_input: u8 = 2
const lost_output: u8 = 3

fn complain(exit_code: u8, message: Str) -> u8 {
  io.report(exit_code, "carton: {system.unquoted_line(message)}")
}

fn read_input(file: cli.FileOrDash?) -> List<u8> {
  reader = io.reader_or_stdin(file?.path())
  reader.read_all()
}

pub fn examine(text: Str, choice: Choice) -> Report {
  pattern = Pattern.of(drawing.parse(text))
  carton = Carton.of(pattern, stance.choose(pattern, choice))
  report.write(carton, inspection.inspect(carton))
}

fn main() -> u8 {
  options = cli.read<Options>("carton") catch e { return cli.report(e) }
  input = read_input(options.file) catch e { return complain(unusable_input, "{e}") }
  text = input.utf8() else return complain(unusable_input, "the drawing isn't UTF-8 text")
  answer = examine(text, Choice { base: options.base, front: options.front }) catch e {
    return match e {
      BadDrawing(bad) => complain(unusable_input, "{bad.position}: {bad.mistake.message}")
      BadChoice(bad) => complain(unusable_input, bad.message)
    }
  }

  io.write_stdout(answer.text) catch e {
    return complain(lost_output, "the report is incomplete: {e}")
  }

  if answer.is_sound { 0 } else { has_problems }
}
