// The sessions that had been kept when this one began.
import zone { Zone }
import ./kept_session { KeptSession, State }
import ./outline { Outline }
import ./spool { Limits }
import ./transcript { Transcript }

pub type Earlier {
  pub readonly number: Size,
  pub readonly title: Text,
  pub readonly state: State,
  pub readonly outline: Outline,
  pub readonly transcript: Transcript,
}
  claim @transcript.kept is not none

pub type History { pub readonly sessions: List<Earlier> = [] }

pub fn History.new() -> History { History {} }

// The folder and the limits are for comparisons, which can spill.
pub fn History.of(
  take kept: List<KeptSession>,
  local: Zone,
  folder: Path,
  limits: Limits,
) -> History {
  var history = History {}
  for session in take kept {
    KeptSession { began, state, outline, lines } = take session
    history.sessions.push(Earlier {
      number: lines.session,
      title: "session {lines.session}, {local.format("%Y-%m-%d %H:%M", began)}",
      state,
      outline,
      transcript: Transcript.of_kept(lines, folder, limits),
    })
  }

  history
}
