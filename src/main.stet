// import-guard --results FILE IMPORTER [ARGUMENT...]
import cli
import io
import sockets
import ./importer { Importer }
import ./report
import ./supervisor

// Runs an importer, and stops it if its rejections show that the whole file is wrong.
data Options {
  results: cli.File,   // a new file, to save the importer's output in
  grace: Grace = 10s,  // how long the importer gets to shut down before it's killed
  importer: cli.Setting,
  arguments: cli.Rest,
}

Options is cli.Cli {
  results as "--results FILE"
  grace as "--grace DURATION"
  importer as "IMPORTER"
  arguments as "ARGUMENT"
}

type Grace = Duration where it >= 0s

const not_started: u8 = 2

fn guard(options: Options, signals: sockets.SignalQueue) -> u8 {
  // An existing file may be the only record of an earlier import, so it's never replaced.
  results_file = io.create_new(options.results.path(), replacing: none) catch e {
    return io.report(not_started, "import-guard: {e}")
  }

  arguments = options.arguments.texts()
  running = Importer.start(options.importer.setting(), arguments, options.grace) catch e {
    io.remove(options.results.path()) catch removal { Log.line("import-guard: {removal}") }
    return io.report(not_started, "import-guard: can't run {options.importer.text()}: {e.reason}")
  }

  outcome = supervisor.supervise(running, results_file, signals)
  io.write_stdout(report.write(outcome)) catch e {
    return io.report(report.Verdict.incomplete.exit_code, "import-guard: the report was lost: {e}")
  }

  // Shells expect a program to end by the signal that interrupted it.
  if outcome.stop?.cause is some(:interrupted(signal)) { Signals.exit_with_signal(signal) }
  report.verdict(outcome).exit_code
}

fn main() -> u8 {
  options = cli.read<Options>("import-guard") catch e { return cli.report(e) }
  sockets.receive_signals([:int, :term, :hup, :quit], signals => guard(options, signals))
}
