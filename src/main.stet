// import-guard --results FILE IMPORTER [ARGUMENT...]
import cli
import io
import ./importer { Importer }
import ./report
import ./supervisor

// Runs an importer, and stops it if its rejections show that the whole file is wrong.
data Options {
  results: cli.File,  // a new file, to save the importer's output in
  importer: cli.Setting,
  arguments: cli.Rest,
}

Options is cli.Cli {
  results as "--results FILE"
  importer as "IMPORTER"
  arguments as "ARGUMENT"
}

const not_started: u8 = 2

fn guard(options: Options) -> u8 {
  // An existing file may be the only record of an earlier import, so it's never replaced.
  results_file = io.create_new(options.results.path(), replacing: none) catch e {
    return io.report(not_started, "import-guard: {e}")
  }

  running = Importer.start(options.importer.setting(), options.arguments.texts()) catch e {
    io.remove(options.results.path()) catch removal { Log.line("import-guard: {removal}") }
    return io.report(not_started, "import-guard: can't run {options.importer.text()}: {e.reason}")
  }

  outcome = supervisor.supervise(running, results_file)
  io.write_stdout(report.write(outcome)) catch e {
    return io.report(report.Verdict.incomplete.exit_code, "import-guard: the report was lost: {e}")
  }

  report.verdict(outcome).exit_code
}

fn main() -> u8 {
  options = cli.read<Options>("import-guard") catch e { return cli.report(e) }
  guard(options)
}
