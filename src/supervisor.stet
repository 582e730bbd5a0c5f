// Follows an import to its end: saves the importer's output, and counts its results.
import io
import streams
import system
import ./importer { Ending, Importer }
import ./results
import ./totals { Totals }

// All that's known about an import once it's over.
pub data Outcome { totals: Totals, other_lines: Size, ending: Ending, save_failure: io.Error? }

type Supervisor {
  lines: streams.LineReader = streams.LineReader.new(system.no_limit),
  totals: Totals = Totals.new(),
  other_lines: Size = 0,
  save_failure: io.Error? = none,
}

pub fn supervise(take running: Importer, results_file: io.File) -> Outcome {
  var supervisor = Supervisor {}
  loop {
    match running.next() {
      :output(bytes) => {
        supervisor.count(bytes, has_ended: false)
        supervisor.save(() => results_file.add(bytes))
      }
      :ended(ending) => {
        supervisor.count([], has_ended: true)
        supervisor.save(() => results_file.sync())
        return Outcome {
          totals: supervisor.totals,
          other_lines: supervisor.other_lines,
          ending,
          save_failure: supervisor.save_failure,
        }
      }
    }
  }
}

fn Supervisor.count(edit self, take bytes: List<u8>, has_ended: Bool) {
  while (@lines.next_from_buffer(edit bytes, has_ended) catch _ { panic("lines have no limit") }) {
    match results.parse(@lines.line(), @lines.number) {
      some(row) => @totals.add(row)
      none => @other_lines += 1
    }
  }
}

// A full disk is no reason to stop a good import. Nothing is written after a failure, so that the
// file has no gap in it.
fn Supervisor.save(edit self, write: fn() fails io.Error) {
  if @save_failure is not none { return }
  write() catch e { @save_failure = e }
}
