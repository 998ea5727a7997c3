// A child process on a pseudo-terminal of its own.
import exec
import net
import system
import tasks

// A reader that never pauses would starve the keyboard, so one read takes at most this much.
const max_read_bytes = 64 << 10

// Nothing says when a closed terminal is opened again, so we look this often.
const poll_time = 50ms

pub data WindowSize { columns: Dimension, rows: Dimension }
pub type Dimension = Int where 1 <= it <= 0xffff

pub type NotStarted = not_runnable | failed(system.FsError)

pub NotStarted is Shown {
  fn text(self) -> LogLine {
    match self {
      :not_runnable => "it isn't a program"
      :failed(reason) => "{reason}"
    }
  }
}

// The code that a shell gives in the same case.
pub fn NotStarted.exit_code(self) -> u8 {
  if self is :failed(:missing) { 127 } else { 126 }
}

pub type Pty {
  child: exec.Child,
  master: net.ConnId,
  is_closed: Bool = false,  // Nobody has the other side open.
}

pub fn Pty.start(command: Command, size: WindowSize, modes: exec.TerminalModes?) -> Pty {
  options = exec.Start {
    input: :terminal,
    output: :terminal,
    error: :terminal,
    rows: size.rows,
    columns: size.columns,
    terminal_modes: modes,
    parent_death_signal: :hup,
    passes_inherited_fds: true,
  }

  child = match exec.start(command, options) {
    :started(started) => started
    :not_runnable => fail NotStarted.not_runnable
    :failed(reason) => fail NotStarted.failed(reason)
  }

  master = Exec.stream(child, :input) else panic("the child has a terminal")
  Pty { child, master }
}

// Waits until there may be output or room for keys, and consumes nothing. It doesn't wait for the
// child, which would count as ready for as long as it's stopped. SIGCHLD says when to look at that.
pub fn Pty.wait(self, wants_output: Bool, has_keys: Bool) {
  var targets = List<exec.Awaited>()
  if wants_output { targets.push(:readable(@master)) }
  if has_keys { targets.push(:writable(@master)) }
  if @is_closed or targets.is_empty() or Exec.wait_for_any(targets) is :unknown {
    _ = tasks.sleep(poll_time)
  }
}

// Returns the output that has arrived, without waiting.
pub fn Pty.read(edit self) -> List<u8> {
  var output = List<u8>()
  while output.size < max_read_bytes {
    match Net.read_some(@master, edit output, max_read_bytes - output.size) {
      :ok(count) => {
        @is_closed = false
        if count == 0 { break }
      }
      :closed | :broken => {
        @is_closed = true
        break
      }
    }
  }

  output
}

// Sends as many of the keys as there's room for, and returns how many that was.
pub fn Pty.send(self, keys: [u8]) -> Size {
  claim result <= keys.size

  if Net.write_some(@master, keys) is :sent(count) { count } else { 0 }
}

// Returns the process group that holds the terminal, or none if the terminal has closed.
pub fn Pty.foreground(self) -> Int? {
  if Exec.foreground(@master) is :ok(group) { group } else { none }
}

pub fn Pty.modes(self) -> exec.TerminalModes? {
  if Exec.modes(@master) is :ok(modes) { modes } else { none }
}

pub fn Pty.resize(self, size: WindowSize) {
  // This fails only once the terminal has closed, when its size no longer matters.
  _ = Exec.resize(@master, size.rows, size.columns)
}

// Waits for the child to end, and returns its exit code as a shell would give it.
pub fn Pty.finish(take self) -> u8 {
  match exec.wait_for_end(@child) {
    :exited(code) => u8(code)
    :killed(signal) => u8(128 + signal)
    :timed_out | :gone => panic("nothing else waits for the child, or cancels this wait")
  }
}

pub fn Pty.has_ended(self) -> Bool { Exec.has_ended(@child) }

// Hangs up as a closed window does, and gives a shell time to save its history.
pub fn Pty.hang_up(take self) {
  Net.close(@master)
  _ = tasks.limit_waits(2s, () => exec.wait_for_end(@child))
}
