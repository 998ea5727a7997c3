// The event loop between the user's terminal and the child's.
import error
import exec
import io
import sockets
import system
import tasks
import terminal
import unix
import ./keep_folder { Begun }
import ./keeper { Keeper }
import ./pty { Dimension, Pty, WindowSize }
import ./session { Session, Settings }
import ./tracker { Status, settle_time }

// A background job can keep printing after the child has exited. This many reads take far more
// than a terminal buffers, so they get all that the child itself printed.
const final_reads = 16

// The holder of a terminal that has closed. No process group has this ID.
const nobody = 0

type Outcome = child_exited | interrupted(unix.SignalKind)

type Relay { pty: Pty, session: Session, has_child_exited: Bool = false }

// Runs the command until it exits, and returns its exit code.
pub fn run(command: Command, take settings: Settings, take begun: Begun?) -> u8 {
  // These are the only ways to and from the console, and each has its own claims.
  claim never uses Net.write except [Pty.send]
  claim never uses Pty.send except [Relay.send_keys]
  claim never uses Session.mark_sent except [Relay.send_keys]
  claim never uses Pty.read except [Relay.pass_output]
  claim never uses Session.read_output except [Relay.pass_output]
  claim never uses Session.console_exited except [Relay.follow_child]
  claim never uses Session.rest except [Relay.follow_child]
  claim never uses Session.finish except [Relay.follow_child]
  claim never uses Session.hang_up except [Relay.keep_last_lines]
  claim never uses Keeper.keep except [Session.save_lines]

  // What's held is shown, even if a signal ends the session while the browser is open.
  claim if succeeds { Session.close_browser called }

  sockets.receive_signals([:chld, :winch, :cont, :hup, :term, :int, :quit], signals => {
    size = window_size()
    pty = Pty.start(command, size, terminal_modes()) catch e {
      if begun is some(unused) { unused.discard() }
      fail e
    }

    palette = terminal.palette(:output)
    var relay = Relay { pty, session: Session.new(settings, size, palette, begun.take()) }
    set_mode(:raw)
    ending = relay.run(signals) catch io.Error(_) { :interrupted(:hup) }  // The terminal is gone.
    if relay.session.is_keeping() and not relay.has_child_exited { relay.keep_last_lines() }
    relay.session.close_browser() catch _ {}
    _ = Terminal.set_input_mode(:normal)
    match ending {
      :child_exited => (take relay.pty).finish()
      :interrupted(signal) => {
        (take relay.pty).hang_up()
        signal.exit_code()
      }
    }
  })
}

fn window_size() -> WindowSize {
  if Terminal.size(:output) is :ok(width, height)
      and Dimension.of(width) is some(columns)
      and Dimension.of(height) is some(rows) {
    return WindowSize { columns, rows }
  }

  WindowSize { columns: 80, rows: 24 }
}

// The user's own settings, such as the erase key, for the child's terminal to start with.
fn terminal_modes() -> exec.TerminalModes? {
  :ok(input) = Exec.standard_stream(:input) else return none
  if Exec.modes(input) is :ok(modes) { modes } else { none }
}

fn set_mode(mode: unix.InputMode) {
  if Terminal.set_input_mode(mode) is :failed(reason) {
    fail error.other("can't set up the terminal: {reason}")
  }
}

// An open browser outlives the child, so that keys meant for it don't go to the shell outside.
fn Relay.run(edit self, signals: sockets.SignalQueue) -> Outcome {
  while not @has_child_exited or @session.is_browsing() {
    patience = @session.patience(Clock.monotonic())
    (_, input, signal) = tasks.race(
      () => tasks.limit_waits(max(patience, 1ms), () => @wait_for_child()),
      () => Stdin.read(4096),
      () => signals.next(),
    )

    read_until = Clock.monotonic()
    @follow_child(input is :ok(_))
    match input {
      :ok(keys) => @read_keys(keys)
      :timed_out | :canceled => {}
      :closed | :failed(_) | :malformed => return :interrupted(:hup)
    }

    if @session.has_due_keys(read_until) { @session.release_keys(read_until, @status()) }
    if not @session.to_child.is_empty() { @send_keys() }
    match signal {
      none | some(:chld) => {}
      some(:winch) => @resize()
      some(:cont) => {
        set_mode(:raw)  // The shell that stopped us has reset the mode.
        @resize()
      }
      some(other) => return :interrupted(other)
    }

    @session.refresh(@has_child_exited, Clock.monotonic())
  }

  :child_exited
}

// The console's last output has yet to be read, and may be a prompt that ends a block. It's kept
// even if it can't be shown.
fn Relay.keep_last_lines(edit self) {
  @follow_child(false) catch _ {}
  _ = tasks.sleep(settle_time)
  @follow_child(false) catch _ {}
  @session.hang_up(@status())
}

fn Relay.wait_for_child(self) {
  if @has_child_exited {
    _ = tasks.sleep(forever)
  } else {
    @pty.wait(@session.wants_output(), not @session.to_child.is_empty())
  }
}

fn Relay.resize(edit self) {
  size = window_size()
  @pty.resize(size)
  @session.resize(size)
}

fn Relay.read_keys(edit self, keys: [u8]) {
  claim before Session.read_keys(_, _, status) { last Relay.status returned status }

  // The session is given each key once, and in order.
  claim before Session.read_keys(_, rest) {
    keys_taken() + rest.size == keys.size and keys.ends_with(rest)
  }

  claim if succeeds { keys_taken() == keys.size }

  status = @status()
  var at = 0
  while at < keys.size {
    invariant 0 <= at <= keys.size and at == keys_taken()

    at += @session.read_keys(keys[at..], status)
  }
}

spec fn keys_taken() -> Int { Session.read_keys.calls.sum(call => call.result else 0) }

fn Relay.send_keys(edit self) {
  // The console is offered the queue, which loses just the keys that it takes.
  claim Pty.send.calls.size == 1
  claim before Pty.send(_, keys) { keys == old @session.to_child }
  claim last Pty.send returned count and @session.to_child == (old @session.to_child)[count..]

  @session.mark_sent(@pty.send(@session.to_child))
}

fn Relay.status(self) -> Status {
  claim last Pty.foreground returned group and result.holder == (group else nobody)
  claim last Pty.modes returned modes and result.hides_lines == (modes?.hides_lines() else false)

  holder = @pty.foreground() else nobody
  now = Clock.monotonic()
  modes = @pty.modes() else return Status { holder, now }
  Status {
    holder,
    now,
    hides_lines: modes.hides_lines(),
    is_raw: not modes.has(:icanon),
    is_relayed: not modes.has(:isig) and not modes.has(:opost),
  }
}

fn Relay.follow_child(edit self, has_keys: Bool) {
  claim before Session.finish(_, _) { Pty.has_ended returned true }
  claim before Session.rest(_, status) { Relay.status returned status }

  // A console only counts as exited if the kernel has no such process, and another group is in
  // front.
  claim before Session.console_exited(_, group) {
    Process.is_alive(group) returned false
      and any Relay.status returned status { status.holder != group }
  }

  // And once that's been seen, it does count, however much output follows.
  claim if succeeds {
    after exited_among returned groups {
      every group in groups { Session.console_exited(_, group) called }
    }
  }

  if @has_child_exited { return }
  if @pty.has_ended() {
    for _ in 0..final_reads {
      if not @pass_output() { break }
    }

    @has_child_exited = true
    return @session.finish(@status())
  }

  if not @session.wants_output() { return }
  _ = @pass_output()

  // These facts have to hold for all the output. One more read takes more than a terminal buffers,
  // so it has the last words of any console that has exited. A pause needs it to find nothing.
  status = @status()
  exited = exited_among(@session.tracker.console_groups(), status.holder)
  has_more = @pass_output()
  for at, group in exited {
    invariant every done in exited[..at] { Session.console_exited(_, done) called }

    @session.console_exited(group, status.now)
  }

  if not has_more { @session.rest(status, has_keys) }
}

fn exited_among(groups: [Int], holder: Int) -> List<Int> {
  claim every group in result { group != holder and Process.is_alive(group) returned false }

  var exited = List<Int>()
  for group in groups {
    if group != holder and group > nobody and not Process.is_alive(group) { exited.push(group) }
  }

  exited
}

// Returns false if there was none.
fn Relay.pass_output(edit self) -> Bool {
  // The session is given all that's read, once, with what the kernel then says.
  claim Pty.read.calls.size == 1 and Session.read_output.calls.size <= 1
  claim before Session.read_output(_, output, status) {
    last Pty.read returned output and last Relay.status returned status
  }

  claim after Pty.read returned output { output.is_empty() or Session.read_output called }

  output = @pty.read()
  if output.is_empty() { return false }
  @session.read_output(output, @status())
  true
}
