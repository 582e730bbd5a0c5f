// The importer as a tree of processes: starting it, reading its output and stopping it.
import exec
import net
import sockets
import system
import tasks
import unix
import ./workers

pub data CannotStart { reason: LogLine }

// How the importer's first process ended. `unknown` means that it wasn't seen to end.
pub type Exit = exited(Int) | killed(Int) | unknown

pub data Ending {
  exit: Exit,
  outlasted_grace: Bool,
  // False if a process that's out of our reach still has the output open, or it couldn't be read.
  was_read_to_end: Bool,
}

pub type Event =
  | output(List<u8>)
  | interrupted(unix.SignalKind)  // This program got the signal, and the importer didn't.
  | needs_terminal                // It tried to use the terminal, and the system suspended it.
  | ended(Ending)

type Phase = running | stopping(kill_at: MonotonicTime) | stopped_in_time | killed

type Output = open | closed | broken

// Dropping this kills the importer.
pub type Importer {
  child: exec.Child,
  stream: net.Conn,
  pub readonly line_buffered: Bool,
  grace: Duration,
  phase: Phase = :running,
  output: Output = :open,
  exit: Exit? = none,
  events: Deque<Event> = Deque(),
}
  claim every event in @events { event is :interrupted(_) | :needs_terminal }

const chunk_bytes = 64 << 10

pub data Options {
  grace: Duration,  // How long it gets to shut down, between SIGTERM and SIGKILL.
  // Gives it a terminal to print to. Most programs hold back their output to a pipe, and lose it
  // when they're stopped. To a terminal, they print each line at once.
  line_buffered: Bool,
}

pub fn Importer.start(program: Setting, arguments: [Text], options: Options) -> Importer {
  claim if succeeds {
    not result.was_told_to_stop()
      and result.grace == options.grace
      and result.line_buffered == options.line_buffered
  }

  (stream, far_end) = if options.line_buffered { open_terminal() } else { open_pipe() }
  start = exec.Start {
    // It runs in the background, where reading a terminal would suspend it.
    input: if Terminal.is_terminal(:input) { :discard } else { :inherit },
    output: :conn(far_end.id()),
    error: :inherit,
    passes_inherited_fds: true,
    // It hasn't ended until all that it started has, since a worker may outlive its script.
    group: :tree(forever),
    // If this program is killed, the import mustn't go on unwatched.
    parent_death_signal: :term,
    ends_group: :after(options.grace),
  }

  child = match exec.start(exec.any_program(program, arguments), start) {
    :started(started) => started
    :not_runnable => fail CannotStart { reason: "it isn't a program" }
    :failed(cause) => fail CannotStart { reason: "{cause}" }
  }

  // This drops our copy of `far_end`, so the stream closes with the importer's.
  Importer { child, stream, line_buffered: options.line_buffered, grace: options.grace }
}

// Returns the end to read, and the end for the importer.
fn open_pipe() -> (net.Conn, net.Conn) {
  match Exec.pipe() {
    :ok(near_end, far_end) => (near_end, far_end)
    :failed(cause) => fail CannotStart { reason: "can't make a pipe: {cause}" }
  }
}

fn open_terminal() -> (net.Conn, net.Conn) {
  (near_end, far_end) = match Exec.open_terminal(rows: 24, columns: 80) {
    :ok(master, other) => (master, other)
    :failed(cause) => fail CannotStart { reason: "can't open a terminal: {cause}" }
  }

  var modes = exec.TerminalModes {}
  modes.set([:opost], false)  // Otherwise each LF would arrive as CR LF.
  if Exec.set_modes(far_end, modes) is :failed(cause) {
    fail CannotStart { reason: "can't set up a terminal: {cause}" }
  }

  (near_end, far_end)
}

pub fn Importer.has_ended(self) -> Bool { @exit is not none or Exec.has_ended(@child) }

pub spec fn Importer.was_told_to_stop(self) -> Bool { @phase is not :running }

// Asks the importer to shut down. Keep calling `next`, which reads the rest of its output, and
// kills it if it takes too long.
pub fn Importer.stop(edit self) {
  claim @was_told_to_stop()
  claim if not (old self).was_told_to_stop() {
    Exec.signal(kind: unix.SignalKind.term, group: true) called
      or @exit is not none
      or Exec.has_ended returned true
  }

  claim before Exec.signal(_, kind, _) { kind is :term | :cont }

  if @phase is not :running { return }
  @phase = :stopping(Clock.monotonic() + @grace)
  @send(:term)
  @send(:cont)  // A suspended process can't act on SIGTERM.
}

fn Importer.send(self, signal: unix.SignalKind) {
  if @has_ended() { return }
  if Exec.signal(@child, signal, group: true) is :failed(cause) and not @has_ended() {
    Log.line("import-guard: can't signal the importer: {cause}")
  }
}

spec fn has_read_nothing() -> Bool {
  (every Net.read(_, _, _) returned answer { answer is not :ok(1..) })
    and every Net.read_some(_, _, _) returned answer { answer is not :ok(1..) }
}

spec fn has_read(bytes: [u8]) -> Bool {
  (any Net.read(_, into, _) returned _ { into == bytes and into.size > 0 })
    or any Net.read_some(_, into, _) returned _ { into == bytes and into.size > 0 }
}

spec fn has_seen_close() -> Bool { Net.read returned :closed or Net.read_some returned :closed }

// The system has told of this event, in this call or in one that left it among the `queued`.
spec fn is_real(event: Event, queued: Deque<Event>) -> Bool {
  queued.has(event) or match event {
    :interrupted(signal) => any sockets.SignalQueue.next(_, _) returned got { got == signal }
    :needs_terminal => Exec.wait returned :stopped(_) or workers.any_needs_terminal returned true
    :output(_) | :ended(_) => true
  }
}

// Waits for the next event. `ended` is the last, and comes only after all of the output.
pub fn Importer.next(edit self, signals: sockets.SignalQueue) -> Event {
  claim @was_told_to_stop() == (old self).was_told_to_stop()
  claim before Exec.signal(_, _, _) { (old self).was_told_to_stop() }
  claim before workers.wake_suspended() { (old self).was_told_to_stop() }

  // No cause to stop is made up.
  claim is_real(result, old @events) and every event in @events { is_real(event, old @events) }

  // Whatever a read brings is returned as it is, before the next read.
  claim if result is :output(bytes) { has_read(bytes) } else { has_read_nothing() }
  claim before Net.read(_, into, _) { into.is_empty() and has_read_nothing() }
  claim before Net.read_some(_, into, _) { into.is_empty() and has_read_nothing() }

  // It hasn't ended while there's more to read.
  claim if result is :ended(_) {
    @exit is not none and (@output is not :open or last Net.read_some returned :ok(0))
  }

  // A stream that broke, or is held open, doesn't pass as complete.
  claim if result is :ended(ending) { ending.was_read_to_end == (@output is :closed) }
  claim @output is not :closed or old @output is :closed or has_seen_close()

  loop {
    // It only goes round again if no bytes came.
    invariant has_read_nothing()
    invariant @was_told_to_stop() == (old self).was_told_to_stop()

    // Only a wait adds to the queue.
    invariant every event in @events { is_real(event, old @events) }

    if @events.pop_front() is some(event) { return event }
    if @exit is some(exit) { return @drain(exit) }
    @kill_if_overdue()
    bytes = @wait(signals)
    if not bytes.is_empty() { return :output(bytes) }
  }
}

fn Importer.time_left(self) -> Duration {
  if @phase is :stopping(kill_at) { kill_at - Clock.monotonic() } else { forever }
}

fn Importer.kill_if_overdue(edit self) {
  if @time_left() > 0s { return }
  @phase = if @has_ended() { :stopped_in_time } else { :killed }
  @send(:kill)
}

// A suspended worker is looked for each time that the importer has been silent for this long.
const max_silence = 1s

// Returns the output that came, if any. Other things may happen in the same wait, so they're
// queued.
fn Importer.wait(edit self, signals: sockets.SignalQueue) -> List<u8> {
  claim if result.is_empty() { has_read_nothing() } else { has_read(result) }
  claim every event in @events { is_real(event, old @events) }
  claim @output is not :closed or old @output is :closed or has_seen_close()

  var bytes = List<u8>()
  max_wait = min(@time_left(), max_silence)
  (output, status, signal) =
    tasks.race(() => @read(edit bytes), () => Exec.wait(@child), () => signals.next(wait: max_wait))

  @output = output
  is_idle = bytes.is_empty() and signal is none
  if signal is some(received) { @events.push_back(:interrupted(received)) }
  match status {
    :exited(code) => @exit = :exited(code)
    :killed(number) => @exit = :killed(number)
    :closed | :malformed => @exit = :unknown
    :stopped(number) => if workers.is_terminal_signal(number) { @events.push_back(:needs_terminal) }
    :timed_out | :canceled => if is_idle {
      if @phase is not :running {
        // SIGTERM reaches the workers outside the importer's group, but SIGCONT doesn't.
        workers.wake_suspended()
      } else if workers.any_needs_terminal() {
        @events.push_back(:needs_terminal)
      }
    }
  }

  bytes
}

// Waits for output, and returns the state of the stream. Once that has ended, it waits until it's
// canceled, since the importer may still be working.
fn Importer.read(self, edit bytes: List<u8>) -> Output {
  if @output is not :open {
    _ = tasks.sleep(forever)
    return @output
  }

  match Net.read(@stream, edit bytes, chunk_bytes) {
    :ok(_) | :timed_out | :canceled => :open
    :closed => :closed
    :malformed => :broken
  }
}

// The importer has ended, so all that it printed is in the stream by now. This doesn't wait for the
// stream to close, because an unrelated process may have been given it.
fn Importer.drain(edit self, exit: Exit) -> Event {
  if @output is :open {
    var bytes = List<u8>()
    match Net.read_some(@stream, edit bytes, chunk_bytes) {
      :ok(count) => if count > 0 { return :output(bytes) }
      :closed => @output = :closed
      :broken => @output = :broken
    }
  }

  :ended(Ending { exit, outlasted_grace: @phase is :killed, was_read_to_end: @output is :closed })
}
