import system { FakeDisk }
import ./dont_keep { DontKeep }
import ./outline { Command }
import ./samples { ScriptLine, after_kept, keep, texts }

with Fs, Disk, FileInfo, FileControl = FakeDisk.new()

// The text of the block's command, after that of the one that opened its console.
fn commands(sessions: Sessions, id: BlockId) -> Text? {
  block = try sessions.block(id)
  outer = if block.parent is some(at) {
    commands(sessions, BlockId { ..id, block: at })
  } else {
    ""
  }

  "{try outer}/{(try block.command).text}"
}

test "a previous run is the nearest whole one above, in whichever session" (
  kept: List<(List<ScriptLine>, Bool)>,
  own: List<ScriptLine>,
) {
  for (script, leaves_out) in kept.first_items(4) {
    keep(texts(script.first_items(12)), DontKeep { texts: if leaves_out { ["green"] } else { [] } })
  }

  sample = after_kept(texts(own))
  sessions = sample.sessions()
  var above = List<BlockId>()
  for session in 0..=sessions.last() {
    for at, block in sessions.outline(session).blocks {
      id = BlockId { session, block: at }
      expect sessions.previous_run(id)
        == above.last_where(run => commands(sessions, run) == commands(sessions, id))
      if block.command is not none and block.ended is not none and not block.is_partly_kept {
        above.push(id)
      }
    }
  }
}

test "a command from an editor, or one inside it, has no run in another session" {
  var outline = Outline.new()
  now = Clock.monotonic()
  outline.begin(
    Command { prompt: "$ ", text: "(from the editor)", is_from_external_editor: true },
    1,
    now,
  )
  for _ in 0..2 {
    outline.begin(Command { prompt: ">>> ", text: "6 * 7" }, 2, now)
    outline.end_from(1, now)
  }

  expect [0, 1, 2].all(block => outline.shared_key(block) is none)
    and outline.nearest_run_above(2) == 1
}
