// import-guard [options] IMPORTER [ARGUMENT...]
//
// The options are the fields of `Options`, whose comments are printed by --help.
import cli
import io
import sockets
import unix
import ./history
import ./importer { Importer }
import ./limits { Factor, Limits, Margin }
import ./monitor { Monitor }
import ./progress
import ./recent { WindowSize }
import ./report
import ./run_together
import ./school_list { SchoolList }
import ./supervisor { ResultsFile }
import ./totals { Totals }
import ./verdict
import ./workers

// Runs an importer, and stops it if its rejections show that the whole file is wrong.
data Options {
  good: List<cli.File>,        // the results of an earlier good import, or a folder of them
  schools: cli.File?,          // the real schools, each on a line with its other spellings
  results: cli.File,           // a new file, to save the importer's output in
  min_rows: WindowSize = 500,  // a rate is taken over this many rows, and never over fewer
  factor: Factor = 2,          // a rate's limit is this many times the usual rate, plus the margin
  margin: Margin = 10,         // in percentage points
  // ten rows rejected for this reason are a general failure, unless they're all one school's
  stop_on: List<Text>,
  grace: Grace = 10s,  // how long the importer gets to shut down before it's killed
  // give the importer a terminal to print to, so that it holds no results back
  line_buffered: Bool,
  importer: cli.Setting,
  arguments: cli.Rest,
}

Options is cli.Cli {
  good as "--good PATH"
  schools as "--schools FILE"
  results as "--results FILE"
  stop_on as "--stop-on REASON"
  grace as "--grace DURATION"
  importer as "IMPORTER"
  arguments as "ARGUMENT"
}

type Grace = Duration where it >= 0s

const not_started: u8 = 2

// Otherwise the next run would take this import for a good one, however it went.
data ResultsAmongGood {}

// The import is judged by the options that were given.
claim before supervisor.supervise(_, judge, _, _) {
  any cli.read<Options>(_, _, _, _, _) returned options {
    judge.min_rows() == options.min_rows
      and judge.rates.factor == options.factor
      and judge.rates.margin == options.margin
      and (judge.list is none) == (options.schools is none)
      and every reason: Text { judge.named.names.has(reason) == options.stop_on.has(reason) }
  }
}

// The earlier imports and this one are read by the same list, which is the one from the file.
claim before history.read(_, _, list) { last read_list returned read and identical(read, list) }

claim before supervisor.supervise(_, judge, _, _) {
  last read_list returned read and identical(read, judge.list)
}

// The report and the verdict are on the outcome as the supervisor left it.
claim before report.write(reported) {
  last supervisor.supervise returned outcome and identical(outcome, reported)
}

claim before verdict.of(judged) {
  last supervisor.supervise returned outcome and identical(outcome, judged)
}

// There's no way to signal a process but those that the supervisor's claims cover.
claim never uses Exec.signal except [supervisor.supervise]
claim never uses Exec.signal_adopted
claim never uses unix.ProcessControl except [workers.wake_suspended]
claim never uses workers.wake_suspended except [supervisor.supervise]

// `Options` keeps only the last list. Making it keep them all would have --help say that the option
// can be repeated. A value that begins with two dashes is joined to its option, so none is counted.
fn has_several_lists(options: Options) -> Bool {
  words = Env.args()
  before_importer = words[..words.size - options.arguments.texts().size - 1]
  before_importer.count(word => word.cut('=').0 == "--schools") > 1
}

fn read_list(options: Options) -> SchoolList? {
  file = try options.schools
  school_list.read(file.path())
}

fn read_limits(options: Options, list: SchoolList?) -> Limits {
  var earlier = Totals.new()
  for good in options.good {
    if io.is_within(options.results.path(), good.path()) { fail ResultsAmongGood {} }
    history.read(edit earlier, good.path(), list)
  }

  Limits { history: earlier, factor: options.factor, margin: options.margin }
}

fn guard(
  options: Options,
  take rates: Limits,
  take list: SchoolList?,
  signals: sockets.SignalQueue,
) -> u8 {
  // Whatever becomes of the report, the way that the program ends tells what happened.
  claim every supervisor.supervise(_, _, _, _) returned outcome {
    (result == 1) == (outcome.monitor.general_failure is not none)
  }

  claim after supervisor.supervise(_, _, _, _) returned outcome {
    if outcome.stop?.cause is some(:interrupted(signal)) {
      Signals.exit_with_signal(sign: signal) called
    }
  }

  claim if result == 0 { io.write_stdout returned _ and verdict.of returned :fine }

  // No row passes as imported because its line couldn't be read.
  claim if result == 0 { progress.unknown_statuses_in(supervisor.output_read()) == 0 }

  // Nor is a row missed because its line was inside another.
  claim if result == 0 and options.line_buffered {
    every number: Int {
      not run_together.ran_together_at(progress.lines_in(supervisor.output_read()), number)
    }
  }

  // Nor does an import pass with ten rows rejected for one named reason.
  claim every supervisor.supervise(_, _, _, _) returned outcome {
    if result == 0 { not outcome.monitor.has_ten_for_a_named_reason() }
  }

  // An existing file may be the only record of an earlier import, so it's never replaced.
  path = options.results.path()
  file = io.create_new(path, replacing: none) catch e {
    return io.report(not_started, "import-guard: {e}")
  }

  arguments = options.arguments.texts()
  how = importer.Options { grace: options.grace, line_buffered: options.line_buffered }
  running = Importer.start(options.importer.setting(), arguments, how) catch e {
    io.remove(path) catch removal { Log.line("import-guard: {removal}") }
    return io.report(not_started, "import-guard: can't run {options.importer.text()}: {e.reason}")
  }

  judge = Monitor.new(rates, options.min_rows, list, options.stop_on)
  results_file = ResultsFile { path, file }
  outcome = supervisor.supervise(running, judge, results_file, signals)
  var found = verdict.of(outcome)
  io.write_stdout(report.write(outcome)) catch e {
    Log.line("import-guard: the report was lost: {e}")
    if found is not :general_failure { found = :incomplete }
  }

  // Shells expect a program to end by the signal that interrupted it.
  if outcome.stop?.cause is some(:interrupted(signal)) { Signals.exit_with_signal(signal) }
  found.exit_code
}

fn main() -> u8 {
  claim every guard(_, _, _, _) returned code { result == code }

  options = cli.read<Options>("import-guard") catch e { return cli.report(e) }
  if has_several_lists(options) {
    return cli.report(cli.invalid("import-guard", "--schools was given twice"))
  }

  list = read_list(options) catch e {
    return io.report(not_started, match e {
      io.Error(cause) => "import-guard: {cause}"
      school_list.NoSchools(empty) => "import-guard: {empty.path} has no schools"
      school_list.Clash(clash) => "import-guard: lines {clash.earlier_line} and {clash.line} of --schools both have {clash.spelling}"
    })
  }

  rates = read_limits(options, list) catch e {
    return io.report(not_started, match e {
      io.Error(cause) => "import-guard: {cause}"
      history.NoResults(empty) => "import-guard: {empty.path} has no result lines"
      ResultsAmongGood(_) => "import-guard: --results can't be among the --good imports"
    })
  }

  sockets.receive_signals(
    [:int, :term, :hup, :quit],
    signals => guard(options, rates, list, signals),
  )
}
