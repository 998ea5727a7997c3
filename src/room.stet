// Which kept sessions have to go, for the rest to fit.

pub data Stored { number: Size, bytes: Int, is_running: Bool }

// The sessions are in order of number. Those that are too large by themselves go, and the oldest.
pub fn to_remove(sessions: [Stored], max_bytes: Int) -> List<Stored> {
  // The latest session is spared, and so is every running one.
  claim every gone in result {
    not gone.is_running and sessions[..sessions.size - 1].has(gone)
  }

  var removed = List<Stored>(), newer_bytes = 0
  for at in reverse 0..sessions.size - 1 {
    session = sessions[at]
    if session.is_running { continue }
    if session.bytes <= max_bytes { newer_bytes += session.bytes }
    if session.bytes > max_bytes or newer_bytes > max_bytes { removed.push(session) }
  }

  removed
}
