// quantify FILE --tolerance PERCENT [--calibrant-tolerance PERCENT] [--weight WEIGHT] [--csv]
import cli
import io
import system
import ./analysis { analyze }
import ./calibrants { Method }
import ./fraction { Fraction }
import ./numbers
import ./report
import ./run_file { BadFile, Compound }
import ./weight { Weight }

const some_withheld: u8 = 1
const bad_input: u8 = 2
const output_lost: u8 = 3

// Turns chromatography peak areas into concentrations.
//
// FILE is a CSV file, or - for standard input, with a row for each vial in run order. Its columns
// are "vial", "type" (calibrant, control or sample) and "internal standard", and for each compound,
// "NAME area" and "NAME known". Exits with 1 if any sample's result is withheld.
//
// Any text in the optional column "exclusion reason" excludes that row's vial. It's listed with its
// reason, and its areas aren't used. An excluded sample's result is withheld. An excluded control
// never passes, so the samples beside it are invalid.
//
// --weight multiplies each calibrant's squared error in the fit, where x is its known
// concentration. 1/x and 1/x^2 keep the high calibrants from swamping the low ones.
//
// --calibrant-tolerance rejects calibrants that read outside it, one at a time, and fits the rest
// again. There's no calibration if more than a quarter are rejected, or fewer than three
// concentrations remain.
data Options {
  file: cli.FileOrDash,
  tolerance: Percent,             // how far a control may read from its known concentration
  calibrant_tolerance: Percent?,  // how far a calibrant may read from its known concentration
  weight: Weight = :equal,        // none, 1/x or 1/x^2
  csv: Bool,                      // print CSV in place of tables
}

Options is cli.Cli {
  file as "FILE",
  tolerance as "-t --tolerance PERCENT",
  calibrant_tolerance as "--calibrant-tolerance PERCENT",
  weight as "--weight WEIGHT"
}

fn Options.method(self) -> Method {
  Method { weight: @weight, calibrant_tolerance: @calibrant_tolerance?.value }
}

type Percent { value: Fraction }

Percent is Shown {
  fn text(self) -> Text { numbers.exact_text(@value) }
}

Percent is FromText {
  misfit = "must be a percentage, such as 15 or 7.5%"
  fn read(text: Str) -> Percent? { Percent { value: try numbers.parse(text.trim_suffix("%")) } }
}

fn read_run(file: cli.FileOrDash) -> List<Compound> {
  // A read that fails partway is never taken for a shorter run.
  claim before run_file.parse(contents) { io.Reader.read_all returned contents }
  claim if succeeds { run_file.parse returned result }

  run_file.parse(io.reader_or_stdin(file.path()).read_all())
}

fn report_error(exit_code: u8, message: Str) -> u8 {
  io.report(exit_code, "quantify: {system.unquoted_line(message)}")
}

// Returns whether any sample's result is withheld.
fn print_report(compounds: [Compound], options: Options, print: fn([u8]) fails io.Error) -> Bool {
  // Each compound is analyzed in turn, and none is left out.
  claim before analyze(injections, _, _) {
    compounds.get(analyze.calls.size) is some(next) and injections == next.injections
  }

  claim if succeeds { analyze.calls.size == compounds.size }
  claim if succeeds {
    result == any analyze(injections, _, _) returned found { found.withholds_a_sample(injections) }
  }

  // The tables state one tolerance and method, and every compound is analyzed by them. CSV doesn't.
  claim report.settings.calls.size <= if options.csv { 0 } else { 1 }
  claim before analyze(_, judged_by, fitted_by) {
    options.csv or any report.settings(stated, stated_method) returned _ {
      stated == judged_by and stated_method == fitted_by
    }
  }

  method = options.method()
  var is_any_withheld = false
  print(
    if options.csv {
      report.csv_header(method)
    } else {
      report.settings(options.tolerance.value, method)
    }
  )
  for compound in compounds {
    invariant is_any_withheld
      == any analyze(injections, _, _) returned found { found.withholds_a_sample(injections) }

    analyzed = analyze(compound.injections, options.tolerance.value, method)
    if analyzed.withholds_a_sample(compound.injections) { is_any_withheld = true }
    if options.csv {
      print(report.as_csv(compound, analyzed))
    } else {
      print("\n")
      print(report.as_table(compound, analyzed))
    }
  }

  is_any_withheld
}

fn main() -> u8 {
  // Nothing is reported until the whole file has been understood, and a refusal has its own code.
  claim before io.with_stdout(_) { run_file.parse returned _ }
  claim never uses Stdout except [io.with_stdout, cli.read, cli.report]
  claim if read_run failed or run_file.parse failed { result == 2 }

  // No step is skipped, and the exit code tells a script what to trust.
  claim cli.read called
  claim after cli.read returned _ { read_run called }
  claim after read_run returned _ { io.with_stdout called }
  claim if io.with_stdout failed { result == 3 }
  claim not io.with_stdout returned _
    or (result == 0 and print_report returned false)
    or (result == 1 and print_report returned true)

  // What's analyzed is what the file held, and the settings are the ones that the analyst gave.
  claim before print_report(compounds, _, _) { run_file.parse returned compounds }
  claim before analyze(_, tolerance, method) {
    any cli.read<Options> returned options {
      tolerance == options.tolerance.value
        and method.weight == options.weight
        and method.calibrant_tolerance == options.calibrant_tolerance?.value
    }
  }

  options = cli.read<Options>("quantify") catch e { return cli.report(e) }
  compounds = read_run(options.file) catch e {
    return match e {
      io.Error(error) => report_error(bad_input, "{error}")
      BadFile(bad) => report_error(bad_input, bad.message)
    }
  }

  var exit_code: u8 = 0
  io.with_stdout(print => {
    if print_report(compounds, options, print) { exit_code = some_withheld }
  }) catch e {
    return report_error(output_lost, "the output is incomplete: {e}")
  }

  exit_code
}
