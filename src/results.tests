import system { FakeDisk }
import ./samples { sample }

with Fs, Disk, FileInfo, FileControl = FakeDisk.new()

fn save_block(block: Size?, name: Str) {
  session =
    sample(["$ cat", "one \\", "line", "$ sh", "hi", "$$ true", "$$ ls", "a", ".", "bye", "$ true"])

  save(session.outline, session.transcript, block, ".", name)
}

test "a saved result has its own lines and its nested blocks, and nothing else" {
  for block, expected in ["one line\n", "hi\n$$ true\n$$ ls\na\nbye\n", "", "a\n", ""] {
    save_block(block, "{block}.txt")
    expect io.read_text("./{block}.txt") == expected
  }
}

test "a saved session has all its commands and lines" {
  save_block(none, "all")
  expect io.read_text("all") == "$ cat\none line\n$ sh\nhi\n$$ true\n$$ ls\na\nbye\n$ true\n"
}

test "an existing file is left alone" {
  io.save("notes", "mine")
  expect save_block(0, "notes") fails io.Error { reason: :exists, .. }
  expect io.read_text("notes") == "mine"
}

test "a name can't leave the folder" {
  expect save_block(0, each("../x", "/tmp/x")) fails error.Error { .. }
}

test "a full disk leaves no partial file" {
  Fs.free_bytes = 3
  expect save_block(1, "out") fails io.Error { reason: :full, .. }
  expect not io.exists("out")
}
