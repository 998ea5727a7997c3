// The event loop between the user's terminal and the child's.
import error
import exec
import io
import sockets
import system
import tasks
import unix
import ./pty { Dimension, Pty, WindowSize }

// A background job can keep printing after the child has exited. This many reads take far more
// than a terminal buffers, so they get all that the child itself printed.
const final_reads = 16

type Ending = child_exited | interrupted(unix.SignalKind)

type Relay { pty: Pty, keys: List<u8> = [] }

// Runs the command until it exits, and returns its exit code.
pub fn run(command: Command) -> u8 {
  sockets.receive_signals([:winch, :cont, :hup, :term, :int, :quit], signals => {
    var relay = Relay { pty: Pty.start(command, window_size(), terminal_modes()) }
    set_mode(:raw)
    ending = relay.run(signals) catch io.Error(_) { :interrupted(:hup) }  // The terminal is gone.
    _ = Terminal.set_input_mode(:normal)
    match ending {
      :child_exited => (take relay.pty).finish()
      :interrupted(signal) => {
        (take relay.pty).hang_up()
        signal.exit_code()
      }
    }
  })
}

fn window_size() -> WindowSize {
  if Terminal.size(:output) is :ok(width, height)
      and Dimension.of(width) is some(columns)
      and Dimension.of(height) is some(rows) {
    return WindowSize { columns, rows }
  }

  WindowSize { columns: 80, rows: 24 }
}

// The user's own settings, such as the erase key, for the child's terminal to start with.
fn terminal_modes() -> exec.TerminalModes? {
  :ok(input) = Exec.standard_stream(:input) else return none
  if Exec.modes(input) is :ok(modes) { modes } else { none }
}

fn set_mode(mode: unix.InputMode) {
  if Terminal.set_input_mode(mode) is :failed(reason) {
    fail error.other("can't set up the terminal: {reason}")
  }
}

fn Relay.run(edit self, signals: sockets.SignalQueue) -> Ending {
  while not @pty.has_ended() {
    (_, input, signal) = tasks.race(
      () => @pty.wait(true, not @keys.is_empty()),
      () => Stdin.read(4096),
      () => signals.next(),
    )

    _ = @pass_output()
    match input {
      :ok(keys) => @keys.extend(keys)
      :timed_out | :canceled => {}
      :closed | :failed(_) | :malformed => return :interrupted(:hup)
    }

    if not @keys.is_empty() { @keys.remove_range(0, @pty.send(@keys)) }
    match signal {
      none => {}
      some(:winch) => @pty.resize(window_size())
      some(:cont) => set_mode(:raw)  // The shell that stopped us has reset the mode.
      some(other) => return :interrupted(other)
    }
  }

  for _ in 0..final_reads {
    if not @pass_output() { break }
  }

  :child_exited
}

// Returns false if there was none.
fn Relay.pass_output(edit self) -> Bool {
  output = @pty.read()
  if output.is_empty() { return false }
  io.write_stdout(output)
  true
}
