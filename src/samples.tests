// Builds sessions for the tests of the browser and its parts.
import zone { Zone }
import ./dont_keep { DontKeep }
import ./history { History }
import ./keep_folder
import ./outline { Command, Outline }
import ./sessions { Sessions }
import ./spool { Limits }
import ./transcript { Transcript }

pub data Sample { outline: Outline, transcript: Transcript, history: History = History.new() }

pub fn Sample.sessions(self) -> Sessions { Sessions.new(@history, @outline, @transcript) }

// In the script, "$ x" starts a command, "$$ x" starts one inside it, and "." ends the innermost.
// Any other line is output, and takes a second.
pub fn sample(script: [Text], dont_keep: DontKeep = DontKeep {}) -> Sample {
  var outline = Outline.new(dont_keep), now = Clock.monotonic()
  for line in script {
    (word, rest) = line.cut(' ')
    if word is "$" | "$$" and rest is some(text) {
      outline.end_from(word.size - 1, now)
      outline.begin(Command { prompt: "{word} ", text }, 1, now)
    } else if line == "." {
      outline.end_from(max(outline.running.size - 1, 0), now)
    } else {
      outline.add_line(line.trim_suffix("\\"), line.ends_with("\\"), now)
      now += 1s
    }
  }

  var transcript = Transcript.new("/tmp", Limits { spill_bytes: 64 })
  transcript.add(outline.take_text())
  Sample { outline, transcript }
}

pub table ScriptLine | text: Str {
  command            | "$ red"
  nested_command     | "$$ green"
  end                | "."
  red                | "red"
  green              | "green"
}

pub fn texts(lines: [ScriptLine]) -> List<Text> { lines.map(line => "{line.text}") }

pub fn generated(lines: [ScriptLine]) -> Sample { sample(texts(lines)) }

// Keeps a session in the folder k. It's hung up if the script leaves a block running.
pub fn keep(script: [Text], dont_keep: DontKeep = DontKeep {}) {
  session = sample(script, dont_keep)
  var begun = keep_folder.begin("k", 1 << 30)
  begun.keeper.keep(session.outline, session.transcript, true)
}

// A session that follows those in k.
pub fn after_kept(script: [Text]) -> Sample {
  var begun = keep_folder.begin("k", 1 << 30)
  history = History.of(take begun.earlier, Zone.new_utc(), "/tmp", Limits {})
  Sample { ..sample(script), history }
}
