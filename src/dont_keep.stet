// The texts that `--dont-keep` gives. A block whose command has one stays out of the folder.

pub data DontKeep { texts: List<Text> = [] }

pub fn DontKeep.is_in(self, command: Str) -> Bool {
  claim result == any text in @texts { command.bytes.contains(text.bytes) }

  @texts.any(text => command.contains(text))
}

expect DontKeep { texts: ["TOKEN", "e.*o"] }.is_in("ls\nexport MY_TOKEN=1")
expect not DontKeep { texts: ["TOKEN", "e.*o"] }.is_in("echo token")
