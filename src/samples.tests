// Builds sessions for the tests of the browser and its parts.
import ./outline { Command, Outline }
import ./spool { Limits }
import ./transcript { Transcript }

pub data Sample { outline: Outline, transcript: Transcript }

// In the script, "$ x" starts a command, "$$ x" starts one inside it, and "." ends the innermost.
// Any other line is output, and takes a second.
pub fn sample(script: [Text]) -> Sample {
  var outline = Outline.new(), now = Clock.monotonic()
  for line in script {
    (word, rest) = line.cut(' ')
    if word is "$" | "$$" and rest is some(text) {
      outline.end_from(word.size - 1, now)
      outline.begin(Command { prompt: "{word} ", text }, 1, now)
    } else if line == "." {
      outline.end_from(max(outline.running.size - 1, 0), now)
    } else {
      outline.add_line(line.trim_suffix("\\"), line.ends_with("\\"), now)
      now += 1s
    }
  }

  var transcript = Transcript.new("/tmp", Limits { spill_bytes: 64 })
  transcript.add(outline.take_text())
  Sample { outline, transcript }
}

pub table ScriptLine | text: Str {
  command            | "$ red"
  nested_command     | "$$ green"
  end                | "."
  red                | "red"
  green              | "green"
}

pub fn generated(lines: [ScriptLine]) -> Sample { sample(lines.map(line => "{line.text}")) }
