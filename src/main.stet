// slabfold [FILE] [--show N] [--svg FILE]
import cli
import io
import system
import ./ranking { weakest }
import ./report { report }
import ./search { search }
import ./sheet { sheet }
import ./slab { Slab }
import ./slab_file

type Count = Int where it >= 1

// Finds the yield-line patterns along which a concrete slab would collapse.
// The slab is read from FILE, or from standard input. Its lines are, in m and kN:
//
//   corner X Y SUPPORT        in order; the edge to the next corner is free, simple or fixed
//   bottom MX MY              sagging strength of the bars along x and y, in kNm/m
//   top MX MY                 hogging strength, likewise
//   uniform Q                 kN/m2 on the whole slab
//   point P at X Y            kN
//   line W from X Y to X Y    kN/m
//   patch Q from X Y to X Y   kN/m2 on a rectangle with these opposite corners
data Options {
  file: cli.File?,
  show: Count = 3,  // show up to N of the weakest patterns
  svg: cli.File?,   // also save the report, with color plans, as an SVG file
}

Options is cli.Cli { file as "FILE", show as "-n --show" }

// Each case holds the message for the user.
type Failure = bad_slab(Text) | cannot_start(Text) | write_failed(Text)

fn read_input(options: Options) -> List<u8> {
  if options.file is some(input)
      and options.svg is some(output)
      and io.is_same_file(input.path(), output.path()) {
    fail Failure.cannot_start("--svg would overwrite the slab's own file")
  }

  io.reader_or_stdin(options.file?.path()).read_all()
}

fn read_slab(options: Options) -> Slab {
  bytes = read_input(options) catch io.Error(e) { fail Failure.cannot_start("{e}") }
  slab_file.parse(bytes.utf8_lossy()) catch e {
    fail Failure.bad_slab(if e.line is some(line) { "line {line}: {e.message}" } else { e.message })
  }
}

fn run(options: Options) {
  slab = read_slab(options)
  patterns = weakest(search(slab), options.show)
  if patterns.is_empty() {
    fail Failure.bad_slab("the slab is too narrow, or its loads too near a support, to analyze")
  }

  // This comes first, since a closed pipe ends the program.
  if options.svg is some(file) {
    io.save_or_print(file.path(), add => add(sheet(slab, patterns))) catch e {
      fail Failure.write_failed("{e}")
    }
  }

  io.with_stdout(print => print(report(slab, patterns))) catch e {
    fail Failure.write_failed("the output is incomplete: {e.text()}")
  }
}

fn report_error(exit_code: u8, message: Str) -> u8 {
  io.report(exit_code, "slabfold: {system.unquoted_line(message)}")
}

fn main() -> u8 {
  options = cli.read<Options>("slabfold") catch e { return cli.report(e) }
  run(options) catch failure {
    return match failure {
      :bad_slab(message) => report_error(1, message)
      :cannot_start(message) => report_error(2, message)
      :write_failed(message) => report_error(3, message)
    }
  }

  0
}
