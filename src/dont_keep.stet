// The texts that `--dont-keep` gives. A block whose command has one stays out of the folder.
// This only matches them, and leaving_out.stet has the rule.
import ./cells { width_of }
import ./typing { TypedLine }

pub data DontKeep { texts: List<Text> = [] }

pub fn DontKeep.is_used(self) -> Bool { not @texts.is_empty() }

pub fn DontKeep.is_in(self, command: Str) -> Bool {
  claim result == any text in @texts { command.bytes.contains(text.bytes) }

  @texts.any(text => command.contains(text))
}

// Whether the keys may have entered such a command. If the console has edited them, they may have
// entered anything.
pub fn DontKeep.may_be_typed(self, typed: TypedLine) -> Bool {
  @texts.any(text => not typed.is_exact or typed.contains(text))
}

// Whether an editor may be showing such a command as this text.
pub fn DontKeep.may_be_shown(self, shown: Str) -> Bool {
  @texts.any(text => without_padding(shown).contains(without_padding(text)))
}

// An editor shows spaces for a tab, and pads a row that has no room for a wide character.
fn without_padding(text: Str) -> Text {
  var plain = ""
  for char in text.replace("\t", " ").chars {
    if (char == ' ' or width_of(char) == 2) and plain.ends_with(" ") { _ = plain.pop() }
    plain.push_char(char)
  }

  plain
}

expect DontKeep { texts: [each("a\tb", "秘密", "env ")] }.may_be_shown("a     b 秘 密 env ")
expect not DontKeep { texts: [each("ab", "env ")] }.may_be_shown("a b environment")
expect DontKeep { texts: ["TOKEN", "e.*o"] }.is_in("ls\nexport MY_TOKEN=1")
expect not DontKeep { texts: ["TOKEN", "e.*o"] }.is_in("echo token")
