import cli
import exec
import io
import settings
import unix
import ./dont_keep { DontKeep }
import ./hotkey { Hotkey }
import ./keep_folder
import ./keeper { Keeper }
import ./pty
import ./relay
import ./results
import ./session { Settings }
import ./spool { Spool }

// Runs a console, and divides its scrollback into commands and their results.
// Press Ctrl-] to browse them.
data Options {
  key: Hotkey = "]",             // open the browser with Ctrl and this key
  save_to: cli.File?,            // save blocks in this folder, if not the current one
  keep: cli.File?,               // keep sessions in this folder, and list the earlier ones
  keep_mib: Size = 1024,         // remove old sessions until the rest fit in this many MiB
  dont_keep: List<cli.AnyText>,  // don't keep a block whose command contains this text
  program: cli.Setting?,         // the console to run, if not $SHELL
  arguments: List<Text>,         // its arguments, after -- if any starts with a dash
}

Options is cli.Cli {
  key as "-k --key KEY",
  save_to as "-s --save-to FOLDER",
  keep as "--keep FOLDER",
  keep_mib as "--keep-mib N",
  dont_keep as "--dont-keep TEXT",
  program as "PROGRAM",
  arguments as "ARGUMENT"
}

fn main() -> u8 {
  // Apart from the console, only saving, spilling and keeping write files.
  claim never uses files except [
    files.read,
    results.save,
    Spool.spill,
    keep_folder.begin,
    Keeper.keep,
    keep_folder.Begun.discard,
    exec.start,
  ]

  options = cli.read<Options>("blocks") catch e { return cli.report(e) }
  dont_keep = DontKeep { texts: options.dont_keep.map(text => text.text()) }
  if dont_keep.texts.any(text => text.is_empty()) {
    return cli.report(cli.invalid("blocks", "--dont-keep's TEXT can't be empty"))
  }

  if not Terminal.is_terminal(:input) or not Terminal.is_terminal(:output) {
    return io.report(2, "blocks: standard input and output have to be a terminal")
  }

  program = options.program?.setting() else Env.get("SHELL") else "/bin/sh"
  command = exec.any_program(program, options.arguments)

  // /tmp is often in memory, where a spill would save nothing.
  spill_folder = settings.path("TMPDIR") else "/var/tmp"
  save_folder = options.save_to?.path() else "."
  var begun: keep_folder.Begun? = none
  if options.keep is some(folder) {
    max_bytes = Int(options.keep_mib).checked_mul(1 << 20) else Int.max_value()
    begun = keep_folder.begin(folder.path(), max_bytes) catch e {
      return io.report(1, "blocks: can't keep sessions in {folder}: {e}")
    }
  }

  chosen = Settings { hotkey: options.key, spill_folder, save_folder, dont_keep }
  relay.run(command, chosen, begun) catch e {
    return match e {
      pty.NotStarted(why) => io.report(why.exit_code(), "blocks: {program}: {why}")
      else => io.report(1, "blocks: {e}")
    }
  }
}
