// slabfold [FILE] [--show N] [--hinges N] [--svg FILE]
import cli
import cores
import io
import system
import ./funnels
import ./pattern { Pattern }
import ./ranking { weakest, weakest_plain }
import ./report { announces, report }
import ./search { search }
import ./sheet { sheet }
import ./slab { Slab }
import ./slab_file
import ./wording

type Count = Int where it >= 1

// No guess takes much over 150 MB, so this many at once leave room for the patterns in 1 GB.
const cores_for_large_floors = 4

// Finds the yield-line patterns along which a concrete slab would collapse.
// The slab is read from FILE, or from standard input. Its lines are, in m and kN:
//
//   corner X Y SUPPORT        in order; the edge to the next corner is free, simple or fixed
//   bottom MX MY              sagging strength of the bars along x and y, in kNm/m
//   top MX MY                 hogging strength, likewise
//   uniform Q                 kN/m2 on the whole slab
//   point P at X Y            kN
//   line W from X Y to X Y    kN/m
//   patch Q from X Y to X Y   kN/m2 on a rectangle with these opposite corners
//   column at X Y             a point, on which the slab turns freely
//   column W by D at X Y      cast in, W along x and D along y about that center
//   wall from X Y to X Y      a line that the slab runs on over, and may turn about
data Options {
  file: cli.File?,
  show: Count = 3,  // show up to N of the weakest patterns
  hinges: Count?,   // leave out the patterns with more than N hinges, but for the one that governs
  svg: cli.File?,   // also save the report, with color plans, as an SVG file
}

Options is cli.Cli { file as "FILE", show as "-n --show" }

// Each case holds the message for the user.
type Failure = bad_slab(Text) | cannot_start(Text) | write_failed(Text)

// A pipe doesn't say which file it came from, so the slab's file is known by what it holds.
fn is_slab_file(output: Path, input: [u8]) -> Bool {
  stat = io.stat(output) else return false
  stat.kind == :file and stat.size == input.size and io.read(output) == input
}

fn read_slab(options: Options) -> Slab {
  bytes = io.reader_or_stdin(options.file?.path()).read_all() catch e {
    fail Failure.cannot_start("{e}")
  }

  slab = slab_file.parse(bytes.utf8_lossy()) catch e {
    fail Failure.bad_slab(if e.line is some(line) { "line {line}: {e.message}" } else { e.message })
  }

  if options.svg is some(file) {
    is_own = is_slab_file(file.path(), bytes) catch e { fail Failure.write_failed("{e}") }
    if is_own {
      fail Failure.cannot_start("--svg would overwrite the slab's own file")
    }
  }

  slab
}

spec fn is_lowest(pattern: Pattern, found: [Pattern]) -> Bool {
  (any each in found { identical(each, pattern) })
    and every each in found { pattern.load_factor <= each.load_factor }
}

// In any report, the summary and the word "governs" only go to the lowest pattern that was found.
claim before wording.summary(described, pattern) {
  any search(slab) returned found { identical(slab, described) and is_lowest(pattern, found) }
}

claim before wording.heading(rank, described, pattern) {
  any search(slab) returned found {
    identical(slab, described) and (rank != 0 or is_lowest(pattern, found))
  }
}

fn print_report(slab: Slab, patterns: [Pattern]) {
  proved require patterns.size > 0
  proved require every each in patterns { patterns[0].load_factor <= each.load_factor }

  claim if succeeds {
    io.printed() is some(out) and announces(out, wording.collapse_load(slab, patterns[0]))
  }

  io.with_stdout(print => print(report(slab, patterns))) catch e {
    fail Failure.write_failed("the output is incomplete: {e.text()}")
  }
}

fn run(options: Options) {
  // Every run that succeeds has printed the lowest load that was found.
  claim if succeeds {
    any search(slab) returned found {
      any print_report(described, shown) returned _ {
        identical(described, slab) and is_lowest(shown[0], found)
      }
    }
  }

  // Only the pattern that governs may be printed with more hinges than were asked for.
  claim before print_report(_, shown) {
    if options.hinges is some(most) {
      every i in 1..shown.size { wording.hinge_count(shown[i]) <= most }
    }
  }

  slab = read_slab(options)
  if funnels.are_too_large_together(slab) { cores.at_most(cores_for_large_floors) }

  found = search(slab)
  patterns = match options.hinges {
    some(most) => weakest_plain(found, options.show, most)
    none => weakest(found, options.show)
  }

  if patterns.is_empty() {
    fail Failure.bad_slab("the slab is too narrow, or its loads too near a support, to analyze")
  }

  // This comes first, since a closed pipe ends the program.
  if options.svg is some(file) {
    io.save_or_print(file.path(), add => add(sheet(slab, patterns))) catch e {
      fail Failure.write_failed("{e}")
    }
  }

  print_report(slab, patterns)
  if options.hinges is some(most) { explain_excess(patterns[0], most) }
}

fn explain_excess(governing: Pattern, most_hinges: Int) {
  hinges = wording.hinge_count(governing)
  if hinges > most_hinges {
    Log.line("slabfold: pattern 1 has {hinges} hinges, but is shown because it governs")
  }
}

fn report_error(exit_code: u8, message: Str) -> u8 {
  io.report(exit_code, "slabfold: {system.unquoted_line(message)}")
}

fn main() -> u8 {
  options = cli.read<Options>("slabfold") catch e { return cli.report(e) }
  run(options) catch failure {
    return match failure {
      :bad_slab(message) => report_error(1, message)
      :cannot_start(message) => report_error(2, message)
      :write_failed(message) => report_error(3, message)
    }
  }

  0
}
