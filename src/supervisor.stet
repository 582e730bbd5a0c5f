// Follows an import to its end: saves the importer's output, counts its results, and stops it when
// there's cause to.
import io
import sockets
import streams
import system
import unix
import ./importer { Ending, Importer }
import ./monitor { Monitor }
import ./results { Place }

pub type StopCause = general_failure | interrupted(unix.SignalKind) | needs_terminal

// Why the importer was told to stop, and how many rows had been counted by then.
pub data Stop { cause: StopCause, rows_before: Size, had_already_ended: Bool }

// All that's known about an import once it's over.
pub data Outcome {
  monitor: Monitor,
  last_row: Place?,
  other_lines: Size,
  was_cut_short: Bool,  // The output broke off partway through a line.
  stop: Stop?,
  ending: Ending,
  save_failure: io.Error?,
}

type Supervisor {
  importer: Importer,
  monitor: Monitor,
  lines: streams.LineReader = streams.LineReader.new(system.no_limit),
  last_row: Place? = none,
  other_lines: Size = 0,
  troubles_announced: Size = 0,
  stop: Stop? = none,
  save_failure: io.Error? = none,
}

// Stopping the importer doesn't end the loop, so what it prints while it shuts down is handled like
// the rest.
pub fn supervise(
  take running: Importer,
  take judge: Monitor,
  results_file: io.File,
  signals: sockets.SignalQueue,
) -> Outcome {
  var supervisor = Supervisor { importer: running, monitor: judge }
  loop {
    match supervisor.importer.next(signals) {
      :output(bytes) => {
        supervisor.count(bytes)
        supervisor.save(() => results_file.add(bytes))
      }
      :interrupted(signal) => supervisor.stop_for(:interrupted(signal))
      :needs_terminal => supervisor.stop_for(:needs_terminal)
      :ended(ending) => {
        supervisor.save(() => results_file.sync())
        return supervisor.finish(ending)
      }
    }
  }
}

fn Supervisor.finish(take self, ending: Ending) -> Outcome {
  // Only the last line can be left, with no line ending. That's harmless if the importer finished.
  var no_bytes = List<u8>()
  has_last_line = @next_line(edit no_bytes, has_ended: true)
  was_cut_short = has_last_line and (@stop is not none or ending.exit != :exited(0))
  if has_last_line { @count_line(was_cut_short) }

  @monitor.judge()
  @act_on_findings()
  Outcome {
    monitor: @monitor,
    last_row: @last_row,
    other_lines: @other_lines,
    was_cut_short,
    stop: @stop,
    ending,
    save_failure: @save_failure,
  }
}

fn Supervisor.stop_for(edit self, cause: StopCause) {
  if @stop is not none { return }
  @stop = Stop {
    cause,
    rows_before: @monitor.totals.all.rows,
    had_already_ended: @importer.has_ended(),
  }

  @importer.stop()
}

fn Supervisor.count(edit self, take bytes: List<u8>) {
  while @next_line(edit bytes, has_ended: false) { @count_line(was_cut_short: false) }
  @act_on_findings()
}

fn Supervisor.next_line(edit self, edit bytes: List<u8>, has_ended: Bool) -> Bool {
  @lines.next_from_buffer(edit bytes, has_ended) catch _ { panic("lines have no limit") }
}

fn Supervisor.count_line(edit self, was_cut_short: Bool) {
  line = if was_cut_short { results.whole_fields(@lines.line()) } else { @lines.line() }
  match results.parse(line, @lines.number) {
    some(row) => {
      @last_row = row.place
      @monitor.add(row)
    }
    none => @other_lines += 1
  }
}

fn Supervisor.act_on_findings(edit self) {
  if @monitor.general_failure is not none {
    @stop_for(:general_failure)
  } else {
    @announce_troubles()
  }
}

// The report may be hours away, and the operator may want to act sooner.
fn Supervisor.announce_troubles(edit self) {
  troubles = @monitor.schools.troubles
  if troubles.size == @troubles_announced { return }
  for entry in troubles.entry_list()[@troubles_announced..] {
    Log.line("import-guard: too many rejections for {entry.key}, from {entry.value.first()}")
  }

  @troubles_announced = troubles.size
}

// A full disk is no reason to stop a good import. Nothing is written after a failure, so that the
// file has no gap in it.
fn Supervisor.save(edit self, write: fn() fails io.Error) {
  if @save_failure is not none { return }
  write() catch e { @save_failure = e }
}
