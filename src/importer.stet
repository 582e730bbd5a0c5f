// The importer as a tree of processes: starting it, reading its output and stopping it.
import exec
import net
import system
import tasks
import unix

pub data CannotStart { reason: LogLine }

// How the importer's first process ended. `unknown` means that it wasn't seen to end.
pub type Exit = exited(Int) | killed(Int) | unknown

pub data Ending {
  exit: Exit,
  // False if a process that's out of our reach still has the output open, or it couldn't be read.
  was_read_to_end: Bool,
}

pub type Event = output(List<u8>) | ended(Ending)

type Output = open | closed | broken

// Dropping this kills the importer.
pub type Importer {
  child: exec.Child,
  stream: net.ConnId,
  output: Output = :open,
  exit: Exit? = none,
}

const chunk_bytes = 64 << 10

pub fn Importer.start(program: Setting, arguments: [Text]) -> Importer {
  options = exec.Start {
    // It runs in the background, where reading a terminal would suspend it.
    input: if Terminal.is_terminal(:input) { :discard } else { :inherit },
    output: :pipe,
    error: :inherit,
    passes_inherited_fds: true,
    // It hasn't ended until all that it started has, since a worker may outlive its script.
    group: :tree(forever),
  }

  child = match exec.start(exec.any_program(program, arguments), options) {
    :started(started) => started
    :not_runnable => fail CannotStart { reason: "it isn't a program" }
    :failed(cause) => fail CannotStart { reason: "{cause}" }
  }

  stream = Exec.stream(child, :output) else panic("the output is a pipe")
  Importer { child, stream }
}

// Waits for the next event. `ended` is the last, and comes only after all of the output.
pub fn Importer.next(edit self) -> Event {
  var bytes = List<u8>()
  while bytes.is_empty() {
    if @exit is some(exit) { return @drain(exit) }
    @wait(edit bytes)
  }

  :output(bytes)
}

fn Importer.wait(edit self, edit bytes: List<u8>) {
  (output, status) = tasks.race(() => @read(edit bytes), () => Exec.wait(@child))
  @output = output
  match status {
    :exited(code) => @exit = :exited(code)
    :killed(signal) => @exit = :killed(signal)
    :closed | :malformed => @exit = :unknown
    :stopped(_) | :timed_out | :canceled => {}
  }
}

// Waits for output, and returns the state of the stream. Once that has ended, it waits until it's
// canceled, since the importer may still be working.
fn Importer.read(self, edit bytes: List<u8>) -> Output {
  if @output is not :open {
    _ = tasks.sleep(forever)
    return @output
  }

  match Net.read(@stream, edit bytes, chunk_bytes) {
    :ok(_) | :timed_out | :canceled => :open
    :closed => :closed
    :malformed => :broken
  }
}

// The importer has ended, so all that it printed is in the stream by now. This doesn't wait for the
// stream to close, because an unrelated process may have been given it.
fn Importer.drain(edit self, exit: Exit) -> Event {
  if @output is :open {
    var bytes = List<u8>()
    match Net.read_some(@stream, edit bytes, chunk_bytes) {
      :ok(count) => if count > 0 { return :output(bytes) }
      :closed => @output = :closed
      :broken => @output = :broken
    }
  }

  :ended(Ending { exit, was_read_to_end: @output is :closed })
}
