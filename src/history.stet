// The sessions that had been kept when this one began.
import zone { Zone }
import ./kept_session { KeptSession, State }
import ./outline { Outline }
import ./sessions { BlockId }
import ./spool { Limits }
import ./transcript { Transcript }

pub type Earlier {
  pub readonly number: Size,
  pub readonly title: Text,
  pub readonly state: State,
  pub readonly outline: Outline,
  pub readonly transcript: Transcript,
}
  claim @transcript.kept is not none

pub type History {
  pub readonly is_keeping: Bool = false,
  pub readonly sessions: List<Earlier> = [],
  runs: Map<(Text?, Text), List<BlockId>> = Map(),  // Each command's whole runs, in order.
}
  claim every _, runs in @runs {
    every run in runs { @is_whole(run) }
  }

pub spec fn History.is_whole(self, id: BlockId) -> Bool {
  id.block is some(at)
    and @sessions.get(id.session) is some(earlier)
    and earlier.outline.blocks.get(at) is some(block)
    and block.is_whole()
}

pub fn History.new() -> History { History {} }

// The folder and the limits are for comparisons, which can spill.
pub fn History.of(
  take kept: List<KeptSession>,
  local: Zone,
  folder: Path,
  limits: Limits,
) -> History {
  var history = History { is_keeping: true }
  for session in take kept {
    KeptSession { began, state, outline, lines } = take session
    history.sessions.push(Earlier {
      number: lines.session,
      title: "session {lines.session}, {local.format("%Y-%m-%d %H:%M", began)}",
      state,
      outline,
      transcript: Transcript.of_kept(lines, folder, limits),
    })
  }

  for session, earlier in history.sessions {
    for at, block in earlier.outline.blocks {
      if block.is_whole() and earlier.outline.shared_key(at) is some(key) {
        history.runs.get_or_insert(key, []).push(BlockId { session, block: at })
      }
    }
  }

  history
}

// The last whole run of a command in the sessions before the one at this position.
pub fn History.run_before(self, session: Size, key: (Text?, Text)) -> BlockId? {
  claim if result is some(run) { @is_whole(run) }

  runs = try @runs.get(key)
  runs.get(runs.partition_point(run => run.session < session) - 1)
}
