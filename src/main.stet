// windrank [--alpha CHANCE] [--bias | --windy KNOTS] [--forecasts NAMES] [FILE]
//
// Reads the cases, and reports on each airport. Only this module reaches outside the program.
import cli
import io
import system
import ./correction
import ./header
import ./input
import ./report
import ./verdict
import ./windy

// No report rests on a wind above 250 knots. This follows from Knots, and keeps that type narrow.
claim before verdict.judge(airports, _) {
  every airport in airports {
    every case in airport.cases {
      case.observed <= 250 and every forecast in case.forecasts { forecast <= 250 }
    }
  }
}

// Tests whether observed winds fall evenly among their forecasts. FILE, or else standard input, is
// CSV with the columns airport, observed and the forecasts f1, f2 and so on, in whole knots.
data Options {
  file: cli.FileOrDash?,
  alpha: verdict.Alpha?,  // the accepted chance of any false alarm (0.05 by default)
  bias: Bool,             // give the bias in knots (+ is too strong), and judge spread without it
  forecasts: Text?,       // other names in place of f, such as m,control
  windy: windy.Limit?,    // judge just cases with KNOTS or more, observed or forecast (1 to 250)
} where not bias or windy is none, "--windy and --bias can't be used together"

Options is cli.Cli {
  file as "FILE",
  alpha as "--alpha CHANCE",
  forecasts as "--forecasts NAMES",
  windy as "--windy KNOTS"
}

// As the field's default, this would be shown in the help with all nine decimal places.
const default_alpha: verdict.Alpha = 0.05

// The ways that a run can fail. Each one holds the message for the user.
type Failure = bad_input(Text) | wrong_option(Text) | read_failed(Text) | write_failed(Text)

const nothing_to_rank = "no row has both an observed wind and a forecast"

fn run(options: Options) {
  sample = read_sample(options.file, options.forecasts) catch header.WrongName(e) {
    fail Failure.wrong_option("--forecasts: {e.reason}")
  }

  alpha = options.alpha else default_alpha
  match options.windy {
    none => print(report_on_all(sample, alpha, options.bias))
    some(limit) => print(report_on_windy(sample, limit, alpha))
  }
}

fn read_sample(file: cli.FileOrDash?, forecasts: Str?) -> input.Sample {
  names: List<Text> = if forecasts is some(list) { header.parse_forecast_names(list) } else { [] }
  bytes = io.reader_or_stdin(file?.path()).read_all() catch e { fail Failure.read_failed("{e}") }
  input.parse(bytes, names) catch input.Invalid(e) {
    fail Failure.bad_input("line {e.line}: {e.reason}")
  }
}

fn report_on_all(sample: input.Sample, alpha: verdict.Alpha, gives_bias: Bool) -> Text {
  if sample.airports.is_empty() { fail Failure.bad_input(nothing_to_rank) }

  judged = verdict.judge(sample.airports, alpha)
  if gives_bias {
    return report.render_with_bias(sample, correction.apply(judged))
  }

  report.render(sample, judged)
}

fn report_on_windy(take sample: input.Sample, limit: windy.Limit, alpha: verdict.Alpha) -> Text {
  selection = select_windy(sample, limit)
  report.render_windy(selection, verdict.judge(selection.kept.airports, alpha))
}

// Fails if no case is windy. This takes the sample so that the light cases' memory is freed.
fn select_windy(take sample: input.Sample, limit: windy.Limit) -> windy.Selection {
  if sample.airports.is_empty() {
    fail Failure.bad_input("no case is windy, since {nothing_to_rank}")
  }

  selection = windy.select(sample, limit)
  if selection.kept.airports.is_empty() {
    fail Failure.bad_input("no case is windy: none has a wind of {limit} kt or more")
  }

  selection
}

fn print(output: Str) {
  io.with_stdout(printer => printer(output)) catch e {
    fail Failure.write_failed("the output is incomplete: {e.text()}")
  }
}

// Prints the message on standard error, with any control characters escaped, and returns the code.
fn report_error(exit_code: u8, message: Str) -> u8 {
  io.report(exit_code, "windrank: {system.unquoted_line(message)}")
}

fn report_failure(failure: Failure) -> u8 {
  match failure {
    :bad_input(message) => report_error(1, message)
    :wrong_option(message) | :read_failed(message) => report_error(2, message)
    :write_failed(message) => report_error(3, message)
  }
}

fn main() -> u8 {
  options = cli.read<Options>("windrank", prints_help: false) catch e {
    if e.reason is not :help { return cli.report(e) }

    // The library would exit with 101 if it couldn't write the help.
    print(e.help.map(line => "{line}\n").join("")) catch failure { return report_failure(failure) }
    return 0
  }

  run(options) catch failure { return report_failure(failure) }
  0
}
