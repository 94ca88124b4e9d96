// The command line. Only this module reads or prints.
import cli
import io
import ./averages { Basis }
import ./calls { Place }
import ./chart { Chart }
import ./comparison { Divisors }
import ./ranking
import ./report
import ./units { format_time }

// Charges a watch's battery use to the calls in a text chart. A chart named - is standard input.
type Command =
  // rank routines by the charge that they used
  | rank(chart: cli.FileOrDash, RankOptions)
  // compare two charts by call path
  | compare(before: cli.FileOrDash, after: cli.FileOrDash, CompareOptions)

data RankOptions {
  average: Bool,  // divide each charge by the chart's duration
}

data CompareOptions {
  average: Bool,  // divide each charge by its chart's duration
}

Command is cli.Cli

// Each holds the message for the user.
type Failure = rejected(Text) | unreadable(Text) | output_lost(Text)

table exit_code(failure: Failure) -> u8 {
  :rejected(_)    => 1
  :unreadable(_)  => 2
  :output_lost(_) => 3
}

fn locate(file: cli.FileOrDash, place: Place?) -> Text {
  name = if file.path() is none { "standard input" } else { file.text() }
  if place is some(at) { "{name}:{at.line}:{at.column}" } else { name }
}

// Reads a chart, and prints its warnings.
fn load(file: cli.FileOrDash) -> Chart {
  bytes = io.reader_or_stdin(file.path()).read_all() catch e {
    fail Failure.unreadable(e.unquoted())
  }

  text = bytes.utf8() else fail Failure.rejected("{locate(file, none)}: the chart isn't UTF-8 text")
  loaded = chart.read(text) catch e {
    fail Failure.rejected("{locate(file, e.place)}: {e.message}")
  }

  for warning in loaded.warnings() {
    io.print_error("wakeups: {locate(file, warning.place)}: warning: {warning.message}")
  }

  loaded
}

fn warn_of_durations(before: Chart, after: Chart) {
  if before.duration() == after.duration() { return }
  durations = "{format_time(before.duration())} and {format_time(after.duration())}"
  io.print_error(
    "wakeups: warning: the charts last {durations}. Use --average to compare their average currents"
  )
}

fn run(command: Command) {
  // No report is printed unless each chart was accepted, and a rejection is never passed over.
  claim never uses Stdout except [io.with_stdout]
  claim before io.with_stdout(_) { chart.read returned _ and not (chart.read failed _) }
  claim if chart.read failed _ { fails :rejected(_) and io.with_stdout never called }
  claim if succeeds { io.with_stdout returned _ }

  output = match command {
    :rank(file, options) => {
      basis: Basis = if options.average { :per_time } else { :whole }
      loaded = load(file)
      report.ranking_table(ranking.rank(loaded), basis, basis.divisor(loaded))
    }
    :compare(before, after, options) => {
      if before.path() is none and after.path() is none {
        fail Failure.unreadable("only one chart can come from standard input")
      }

      basis: Basis = if options.average { :per_time } else { :whole }
      (first, second) = (load(before), load(after))
      if basis is :whole { warn_of_durations(first, second) }
      divisors = Divisors { before: basis.divisor(first), after: basis.divisor(second) }
      report.comparison_table(comparison.compare(first, second, divisors), basis)
    }
  }

  io.with_stdout(add => add(output)) catch e {
    fail Failure.output_lost("the output is incomplete: {e}")
  }
}

fn main() -> u8 {
  command = cli.read<Command>("wakeups") catch e { return cli.report(e) }
  run(command) catch failure {
    (:rejected(message) | :unreadable(message) | :output_lost(message)) = failure
    io.print_error("wakeups: {message}")
    return exit_code(failure)
  }

  0
}
