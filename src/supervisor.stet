// Follows an import to its end: saves the importer's output, counts its results, and stops it when
// there's cause to.
import io
import sockets
import unix
import ./importer { Ending, Importer }
import ./lines { UnknownStatuses }
import ./monitor { Monitor }
import ./progress { Progress }
import ./results { Place }
import ./run_together
import ./workers

pub type StopCause = general_failure | interrupted(unix.SignalKind) | needs_terminal

// Why the importer was told to stop, and how many rows had been counted by then.
pub data Stop { cause: StopCause, rows_before: Size, had_already_ended: Bool }

// All that's known about an import once it's over.
pub type Outcome {
  pub readonly monitor: Monitor,
  pub readonly last_row: Place?,
  pub readonly other_lines: Size,
  pub readonly unknown_statuses: UnknownStatuses?,
  pub readonly ran_together_at: Size?,  // The first line where results did.
  pub readonly was_cut_short: Bool,     // The output broke off partway through a line.
  pub readonly stop: Stop?,
  pub readonly ending: Ending,
  pub readonly save_failure: io.Error?,
}
  // Every row was judged, unless the output broke off.
  claim @was_cut_short or @monitor.unjudged.size == 0

pub data ResultsFile { path: Path, file: io.File }

type Supervisor {
  importer: Importer,
  progress: Progress,
  troubles_announced: Size = 0,
  has_announced_unknown_status: Bool = false,
  has_announced_unlisted: Bool = false,
  stop: Stop? = none,
  save_failure: io.Error? = none,
}
  claim (@stop is not none) == @importer.was_told_to_stop()
  claim if @stop?.cause is some(:general_failure) { @has_failed() }

spec fn Supervisor.has_failed(self) -> Bool { @progress.monitor.general_failure is not none }

pub spec fn output_read() -> [u8] {
  Importer.next.calls.flat_map(call => if call.result is some(:output(bytes)) {
    bytes[..]
  } else {
    []
  })
}

spec fn has_found_general_failure() -> Bool {
  (any Progress.add(counted, _) returned _ { counted.monitor.general_failure is not none })
    or any Progress.finish(counted, _) returned _ { counted.monitor.general_failure is not none }
}

spec fn has_cause_to_stop() -> Bool {
  has_found_general_failure()
    or any Importer.next(_, _) returned event { event is :interrupted(_) | :needs_terminal }
}

spec fn has_cause_after_enough_rows() -> Bool {
  (any Progress.add(counted, _) returned _ {
    counted.monitor.general_failure is not none
      and counted.monitor.totals.all.rows >= counted.monitor.min_rows()
  }) or any Importer.next(_, _) returned event { event is :interrupted(_) | :needs_terminal }
}

// Stopping the importer doesn't end the loop, so what it prints while it shuts down is handled like
// the rest.
pub fn supervise(
  take running: Importer,
  take judge: Monitor,
  results_file: ResultsFile,
  signals: sockets.SignalQueue,
) -> Outcome {
  proved require judge.totals.all.rows == 0 and judge.general_failure is none
  proved require not running.was_told_to_stop()

  // The importer is told to stop only for a cause, and then always, before any more is read.
  claim before Exec.signal(_, _, _) { has_cause_to_stop() }
  claim before workers.wake_suspended() { has_cause_to_stop() }
  claim before Importer.stop(importer) { has_cause_to_stop() and not importer.was_told_to_stop() }
  claim before Importer.next(_, _) {
    if has_cause_to_stop() { Importer.stop returned _ }
  }

  // A failure that's found with too few rows is found only once there's nothing left to stop.
  claim before Exec.signal(_, _, _) { has_cause_after_enough_rows() }

  // The outcome says so truly, and the last rows have been judged too.
  claim (result.stop is not none) == Importer.stop returned _
  claim (result.stop is not none) == has_cause_to_stop()
  claim (result.monitor.general_failure is not none) == has_found_general_failure()
  claim if result.stop?.cause is some(:general_failure) {
    result.monitor.general_failure is not none
  }

  claim result.monitor.has_missed_nothing() and result.monitor.continues(judge)

  // Returning sooner would lose rows, and kill the importer.
  claim last Importer.next returned :ended(_)

  // The totals have each result line in the importer's output once, whenever it came.
  claim progress.is_tally_of(result.monitor.totals.all, output_read())
  claim lines.count_of(result.unknown_statuses) == progress.unknown_statuses_in(output_read())

  // Results that ran together are looked for just if they came through a terminal.
  claim if running.line_buffered {
    run_together.is_first_to_run_together(progress.lines_in(output_read()), result.ran_together_at)
  } else {
    result.ran_together_at is none
  }

  counted = Progress.new(judge, line_buffered: running.line_buffered)
  var supervisor = Supervisor { importer: running, progress: counted }
  loop {
    invariant supervisor.progress.output() == output_read()
    invariant supervisor.progress.monitor.continues(old judge)
    invariant supervisor.progress.monitor.unjudged.size == 0
    invariant (supervisor.progress.lines.watch is not none) == (old running).line_buffered
    invariant (supervisor.progress.monitor.general_failure is not none)
      == has_found_general_failure()
    invariant (supervisor.stop is not none) == has_cause_to_stop()
    invariant supervisor.progress.monitor.has_not_failed_early()
    invariant has_cause_to_stop() == has_cause_after_enough_rows()
    invariant (supervisor.stop is not none) == Importer.stop returned _

    match supervisor.importer.next(signals) {
      :output(bytes) => {
        supervisor.progress.add(bytes)
        supervisor.act_on_findings()
        supervisor.save(() => results_file.file.add(bytes))
      }
      :interrupted(signal) => supervisor.stop_for(:interrupted(signal))
      :needs_terminal => supervisor.stop_for(:needs_terminal)
      :ended(ending) => {
        supervisor.save(() => results_file.file.sync())
        supervisor.save(() => io.sync_parent(results_file.path))  // The file's name is new too.
        return supervisor.finish(ending)
      }
    }
  }
}

fn Supervisor.finish(take self, ending: Ending) -> Outcome {
  proved require @progress.monitor.unjudged.size == 0
  claim progress.is_tally_of(result.monitor.totals.all, @progress.output())
  claim lines.count_of(result.unknown_statuses) == progress.unknown_statuses_in(@progress.output())
  claim result.monitor.has_missed_nothing() and result.monitor.continues(@progress.monitor)
  claim (result.monitor.general_failure is not none) == has_found_general_failure()
  claim (result.stop is not none) == (@stop is not none or has_found_general_failure())
  claim (Importer.stop returned _) == (@stop is none and has_found_general_failure())
  claim if result.stop?.cause is some(:general_failure) {
    result.monitor.general_failure is not none
  }

  claim if @progress.lines.watch is not none {
    run_together.is_first_to_run_together(
      progress.lines_in(@progress.output()),
      result.ran_together_at,
    )
  } else {
    result.ran_together_at is none
  }

  // A last line with no line ending is harmless if the importer finished.
  was_stopped = @stop is some(stop) and not stop.had_already_ended
  was_cut_short = @progress.is_in_mid_line() and (was_stopped or ending.exit != :exited(0))
  @progress.finish(was_cut_short)
  @act_on_findings()
  Outcome {
    monitor: @progress.monitor,
    last_row: @progress.lines.last_row,
    other_lines: @progress.lines.others,
    unknown_statuses: @progress.lines.unknown_statuses,
    ran_together_at: @progress.lines.watch?.found,
    was_cut_short,
    stop: @stop,
    ending,
    save_failure: @save_failure,
  }
}

fn Supervisor.stop_for(edit self, cause: StopCause) {
  proved require cause is not :general_failure or @has_failed()
  claim @stop is not none and identical(@progress, old @progress)
  claim (Importer.stop returned _) == (old @stop is none)

  if @stop is not none { return }
  @stop = Stop {
    cause,
    rows_before: @progress.monitor.totals.all.rows,
    had_already_ended: @importer.has_ended(),
  }

  @importer.stop()
}

fn Supervisor.act_on_findings(edit self) {
  claim identical(@progress, old @progress)
  claim (@stop is not none) == (old @stop is not none or @has_failed())
  claim (Importer.stop returned _) == (old @stop is none and @has_failed())

  if @progress.monitor.general_failure is not none {
    @stop_for(:general_failure)
  } else {
    @announce_troubles()
  }

  @announce_unlisted()
  @announce_unknown_status()
}

// The report may be hours away, and the operator may want to act sooner.
fn Supervisor.announce_troubles(edit self) {
  troubles = @progress.monitor.troubles.by_school
  if troubles.size == @troubles_announced { return }
  for entry in troubles.entry_list()[@troubles_announced..] {
    Log.line("import-guard: too many rejections for {entry.key}, from {entry.value.first()}")
  }

  @troubles_announced = troubles.size
}

fn Supervisor.announce_unlisted(edit self) {
  if @has_announced_unlisted { return }
  name = @progress.monitor.unlisted.first_in_doubt else return
  Log.line("import-guard: the school {name} is not listed")
  @has_announced_unlisted = true
}

fn Supervisor.announce_unknown_status(edit self) {
  if @has_announced_unknown_status { return }
  unknown = @progress.lines.unknown_statuses else return
  Log.line("import-guard: line {unknown.first_line} of the results has an unknown status")
  @has_announced_unknown_status = true
}

// A full disk is no reason to stop a good import. Nothing is written after a failure, so that the
// file has no gap in it.
fn Supervisor.save(edit self, write: fn() fails io.Error) {
  if @save_failure is not none { return }
  write() catch e { @save_failure = e }
}
