import cli
import exec
import io
import unix
import ./pty
import ./relay

// Runs a console, and divides its scrollback into commands and their results.
data Options {
  program: cli.Setting?,  // the console to run, if not $SHELL
  arguments: List<Text>,  // its arguments, after -- if any starts with a dash
}

Options is cli.Cli { program as "PROGRAM", arguments as "ARGUMENT" }

fn main() -> u8 {
  options = cli.read<Options>("blocks") catch e { return cli.report(e) }
  if not Terminal.is_terminal(:input) or not Terminal.is_terminal(:output) {
    return io.report(2, "blocks: standard input and output have to be a terminal")
  }

  program = options.program?.setting() else Env.get("SHELL") else "/bin/sh"
  command = exec.any_program(program, options.arguments)
  relay.run(command) catch e {
    return match e {
      pty.NotStarted(why) => io.report(why.exit_code(), "blocks: {program}: {why}")
      else => io.report(1, "blocks: {e}")
    }
  }
}
