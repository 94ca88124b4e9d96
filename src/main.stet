// The command line. Only this module reads or prints.
import cli
import io
import ./averages { Basis }
import ./call_paths
import ./chart { Chart }
import ./comparison
import ./excerpts
import ./limits { Limit }
import ./lines { Place }
import ./ranking
import ./renames { Renames }
import ./report
import ./units { format_time }

// Charges a watch's battery use to the calls in a text chart. A chart named - is standard input.
type Command =
  // rank routines by the charge that they used
  | rank(chart: cli.FileOrDash, RankOptions)
  // compare two charts by call path
  | compare(before: cli.FileOrDash, after: cli.FileOrDash, CompareOptions)

data RankOptions {
  average: Bool,      // divide each charge by the chart's duration
  per: cli.AnyText?,  // give one call's cost, for a whole path such as "main > tick"
} where not average or per is none, "--average and --per can't be used together"

data CompareOptions {
  average: Bool,              // divide each charge by its chart's duration
  per: cli.AnyText?,          // compare one call's cost, for a whole path such as "main > tick"
  limit: Limit?,              // exit with 4 if the total rises by more than this, such as 0.5 or 5%
  rename: List<cli.AnyText>,  // give the first chart's routine OLD the name NEW
} where not average or per is none, "--average and --per can't be used together"

Command is cli.Cli
RankOptions is cli.Cli { per as "--per PATH" }

CompareOptions is cli.Cli {
  per as "--per PATH", limit as "--limit AMOUNT", rename as "--rename 'OLD = NEW'"
}

// Each holds the message for the user.
type Failure =
  | rejected(Text)
  | misused(Text)
  | unreadable(Text)
  | output_lost(Text)
  | over_limit(Text)

table exit_code(failure: Failure) -> u8 {
  :rejected(_)    => 1
  :misused(_)     => 2
  :unreadable(_)  => 2
  :output_lost(_) => 3
  :over_limit(_)  => 4
}

fn locate(file: cli.FileOrDash, place: Place?) -> Text {
  name = if file.path() is none { "standard input" } else { file.text() }
  if place is some(at) { "{name}:{at.line}:{at.column}" } else { name }
}

// Reads a chart, and prints its warnings.
fn load(file: cli.FileOrDash) -> Chart {
  bytes = io.reader_or_stdin(file.path()).read_all() catch e {
    fail Failure.unreadable(e.unquoted())
  }

  text = bytes.utf8() else fail Failure.rejected("{locate(file, none)}: the chart isn't UTF-8 text")
  loaded = chart.read(text) catch e {
    fail Failure.rejected("{locate(file, e.place)}: {e.message}")
  }

  for warning in loaded.warnings() {
    io.print_error("wakeups: {locate(file, warning.place)}: warning: {warning.message}")
  }

  loaded
}

// Renames a chart's bars, and warns of each old name that none of them has.
fn rename(file: cli.FileOrDash, take whole: Chart, wanted: Renames) -> Chart {
  for name in wanted.unused(whole.naming.routines) {
    io.print_error("wakeups: {locate(file, none)}: warning: --rename found no bar named \"{name}\"")
  }

  whole.renamed(wanted)
}

// Turns --average and --per into the one choice that they make. The chart says how PATH is split.
fn basis_for(average: Bool, per: cli.AnyText?, whole: Chart) -> Basis {
  if per is some(path) { return :per_call(call_paths.read(path.text(), whole)) }
  if average { :per_time } else { :whole }
}

// Keeps what the report covers, which is the whole chart unless the basis has a path.
fn covered_part(file: cli.FileOrDash, take whole: Chart, basis: Basis) -> Chart {
  :per_call(path) = basis else return whole
  excerpts.excerpt(whole, path) catch e {
    quoted = "\"{call_paths.write(path)}\""
    fail Failure.rejected(match e {
      :no_call => "{locate(file, none)}: no call has the path {quoted}"
      :doubtful(place) =>
        "{locate(file, place)}: this call may be {quoted}, so the number of those is unknown"
    })
  }
}

fn warn_of_durations(before: Chart, after: Chart) {
  if before.duration() == after.duration() { return }
  durations = "{format_time(before.duration())} and {format_time(after.duration())}"
  io.print_error(
    "wakeups: warning: the charts last {durations}. Use --average to compare their average currents"
  )
}

// `exceeded` is the limit, if the total rose by more than it.
data Outcome { output: Text, exceeded: Limit? = none }

fn rank(file: cli.FileOrDash, options: RankOptions) -> Outcome {
  whole = load(file)
  basis = basis_for(options.average, options.per, whole)
  covered = covered_part(file, whole, basis)
  Outcome { output: report.ranking_table(ranking.rank(covered), basis, basis.divisor(covered)) }
}

fn compare(before: cli.FileOrDash, after: cli.FileOrDash, options: CompareOptions) -> Outcome {
  claim if succeeds and options.limit is not none { Limit.is_exceeded returned _ }

  if before.path() is none and after.path() is none {
    fail Failure.misused("only one chart can come from standard input")
  }

  wanted = renames.read(options.rename.map(value => value.text())) catch e {
    fail Failure.misused("--rename: {e.message()}")
  }

  as_drawn = load(before)
  whole_after = load(after)
  whole_before = rename(before, as_drawn, wanted)
  basis = basis_for(options.average, options.per, whole_before)
  first = covered_part(before, whole_before, basis)
  second = covered_part(after, whole_after, basis)
  if basis is :whole { warn_of_durations(first, second) }

  compared = comparison.compare(first, second, basis.divisors(first, second))
  is_over = options.limit is some(limit) and limit.is_exceeded(first, second, basis)
  Outcome {
    output: report.comparison_table(compared, basis),
    exceeded: if is_over { options.limit } else { none },
  }
}

fn run(command: Command) {
  // No report is printed unless each chart was accepted, and a rejection is never passed over.
  claim never uses Stdout except [io.with_stdout]
  claim before io.with_stdout(_) { chart.read returned _ and not (chart.read failed _) }
  claim if chart.read failed _ { fails :rejected(_) and io.with_stdout never called }
  claim if succeeds { io.with_stdout returned _ }

  // A total that's over the limit always fails the run, but only once the whole report is out.
  claim (fails :over_limit(_)) == (Limit.is_exceeded returned true and io.with_stdout returned _)

  outcome = match command {
    :rank(file, options) => rank(file, options)
    :compare(before, after, options) => compare(before, after, options)
  }

  io.with_stdout(add => add(outcome.output)) catch e {
    fail Failure.output_lost("the output is incomplete: {e}")
  }

  if outcome.exceeded is some(limit) {
    fail Failure.over_limit("the total rose by more than the limit of {limit}")
  }
}

fn main() -> u8 {
  // If only an option's last value counted, a build could pass a limit that it broke.
  command = cli.read<Command>("wakeups", reject_repeats: true) catch e { return cli.report(e) }
  run(command) catch failure {
    (:rejected(message)
      | :misused(message)
      | :unreadable(message)
      | :output_lost(message)
      | :over_limit(message)) = failure
    io.print_error("wakeups: {message}")
    return exit_code(failure)
  }

  0
}
