// A growing run of bytes, of which only the newest are in memory. The rest spill to a private file
// that has no name, so the system frees it however the program ends.
import file_changes
import io

pub data Limits {
  spill_bytes: Positive = 1 << 20,
  // While the disk refuses them, this many bytes wait in memory before the spool counts as full.
  full_bytes: Positive = 64 << 20,
}

type Positive = Size where it >= 1

pub type Spool {
  pub readonly folder: Path,
  pub readonly limits: Limits,
  file: io.File? = none,
  spilled: Size = 0,
  newest: List<u8> = [],
  pub readonly problem: Text? = none,  // Why the last spill failed.
}

pub fn Spool.new(folder: Path, limits: Limits) -> Spool { Spool { folder, limits } }

pub fn Spool.size(self) -> Size { @spilled + @newest.size }

// A full spool still takes what it's given, so it's for the caller to stop.
pub fn Spool.is_full(self) -> Bool { @problem is not none and @newest.size >= @limits.full_bytes }

// This also retries a spill that failed, even if there are no bytes to add.
pub fn Spool.add(edit self, bytes: [u8]) {
  claim @size() == old @size() + bytes.size

  @newest.extend(bytes)
  while @newest.size >= @limits.spill_bytes {
    @spill() catch e {
      @problem = "{e}"
      return
    }
  }

  @problem = none
}

fn Spool.spill(edit self) {
  if @file is none { @file = file_changes.create_unnamed(@folder) }
  file = @file else panic("it was just created")
  file.write_at(@spilled, @newest[..@limits.spill_bytes])
  @newest.remove_range(0, @limits.spill_bytes)
  @spilled += @limits.spill_bytes
}

pub fn Spool.read(self, from: Size, to: Size) -> List<u8> {
  require from <= to <= @size()

  var bytes = List<u8>()
  if from < @spilled {
    file = @file else panic("bytes have spilled to it")
    bytes = file.read_exact(from, min(to, @spilled) - from) else fail file.error(:changed)
  }

  if to > @spilled {
    bytes.extend(@newest[max(from, @spilled) - @spilled..to - @spilled])
  }

  bytes
}
