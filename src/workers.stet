// Looks in /proc for a suspended worker. Waiting only tells of the importer's first process, and
// that isn't suspended with a worker that has outlived it, or that has a process group of its own.
import io
import unix

// Whether any descendant of this program was suspended for trying to use the terminal.
pub fn any_needs_terminal() -> Bool { descendants().any(pid => needs_terminal(stat_of(pid))) }

// Continues each descendant that's suspended, for whatever reason.
pub fn wake_suspended() {
  claim before unix.ProcessControl.signal(_, kind) { kind is :cont }

  for pid in descendants() {
    // If it has ended or isn't ours to signal, there's nothing more to try.
    if pid > 1 and is_suspended(stat_of(pid)) { _ = unix.ProcessControl.signal(pid, :cont) }
  }
}

fn descendants() -> List<Int> {
  var found = List<Int>(), pending = children_of(Process.pid())
  while pending.pop() is some(pid) {
    found.push(pid)
    pending.append(children_of(pid))
  }

  found
}

fn stat_of(pid: Int) -> List<u8> { read_entry("/proc/{pid}/stat") }

fn children_of(pid: Int) -> List<Int> {
  threads = io.list_names("/proc/{pid}/task") catch _ { return [] }  // As in `read_entry`.
  threads.flat_map(thread => {
    read_entry("/proc/{pid}/task/{thread}/children").words().filter_map(child => child.to_int())
  })
}

// A process may end at any time, or be hidden from us. Neither is a reason to stop an import.
fn read_entry(path: Path) -> List<u8> {
  io.read(path) catch _ { [] }
}

// Positions in /proc/PID/stat, counting from the first field after the command's name.
const state_field = 0
const stop_signal_field = 49

fn field(stat: [u8], position: Int) -> [u8]? {
  (_, after_name) = stat.cut_last(')')  // The name may have one too.
  (try after_name).words().get(position)
}

fn is_suspended(stat: [u8]) -> Bool { field(stat, state_field) == "T".bytes }

fn needs_terminal(stat: [u8]) -> Bool {
  is_suspended(stat)
    and field(stat, stop_signal_field)?.to_int() is some(number)
    and is_terminal_signal(number)
}

// Whether this is a signal by which the system suspends a process that tries to use the terminal.
pub fn is_terminal_signal(number: Int) -> Bool {
  unix.SignalKind.of_number(number) is some(:ttin | :ttou)
}
