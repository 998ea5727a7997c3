import system { FakeDisk }

with Fs, Disk, FileInfo, FileControl = FakeDisk.new()

const tiny = Limits { spill_bytes: 4, full_bytes: 10 }

type Step = add(List<u8>) | set_free_space(u8)

test "every range reads back as it was added, however full the disk gets" (
  steps: List<Step>,
  a: Size,
  b: Size,
) {
  var spool = Spool.new("/tmp", tiny), model = List<u8>()
  for step in steps {
    match step {
      :add(bytes) => {
        spool.add(bytes)
        model.extend(bytes)
      }
      :set_free_space(bytes) => Fs.free_bytes = bytes
    }
  }

  ends = [a % (model.size + 1), b % (model.size + 1)].sorted()
  expect spool.read(0, spool.size()) == model
  expect spool.read(ends[0], ends[1]) == model[ends[0]..ends[1]]
}

test "old bytes leave memory, for a file that has no name" {
  var spool = Spool.new("/tmp", tiny)
  spool.add("0123456789abc")
  expect spool.newest == "c".bytes and io.list_names("/tmp").is_empty()
}

test "a spool is full until the disk has room again" {
  var spool = Spool.new("/tmp", tiny)
  Fs.free_bytes = 0
  spool.add("01234")
  expect spool.problem is not none and not spool.is_full()
  spool.add("56789")
  expect spool.is_full()
  Fs.free_bytes = 1_000_000
  spool.add([])
  expect spool.problem is none and not spool.is_full()
}
