// The command: reads a drawing, and prints the report on it.
import cli
import io
import system
import ./drawing
import ./pattern { Pattern }
import ./report

// Folds a flat carton pattern, and reports what's wrong with it.
data Options {
  file: cli.FileOrDash?,  // the drawing, or standard input if it's left out
}

Options is cli.Cli { file as "FILE" }

const unusable_input: u8 = 2
const lost_output: u8 = 3

fn complain(exit_code: u8, message: Str) -> u8 {
  io.report(exit_code, "carton: {system.unquoted_line(message)}")
}

fn read_input(file: cli.FileOrDash?) -> List<u8> {
  reader = io.reader_or_stdin(file?.path())
  reader.read_all()
}

fn main() -> u8 {
  options = cli.read<Options>("carton") catch e { return cli.report(e) }
  input = read_input(options.file) catch e { return complain(unusable_input, "{e}") }
  text = input.utf8() else return complain(unusable_input, "the drawing isn't UTF-8 text")
  pattern = Pattern.of(drawing.parse(text)) catch e {
    return complain(unusable_input, "{e.position}: {e.mistake.message}")
  }

  io.write_stdout(report.write(pattern)) catch e {
    return complain(lost_output, "the report is incomplete: {e}")
  }

  0
}
