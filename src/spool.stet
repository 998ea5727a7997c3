// A growing run of bytes, of which only the newest are in memory. The rest spill to a private file
// that has no name, so the system frees it however the program ends.
import file_changes
import io

pub data Limits {
  spill_bytes: Positive = 1 << 20,
  // While the disk refuses them, this many bytes wait in memory before the spool counts as full.
  full_bytes: Positive = 64 << 20,
}

type Positive = Size where it >= 1

pub type Spool {
  pub readonly folder: Path,
  pub readonly limits: Limits,
  file: io.File? = none,
  spilled: Size = 0,
  newest: List<u8> = [],
  pub readonly problem: Text? = none,                           // Why the last spill failed.
  pub readonly contents: ProofOnly<List<u8>> = proof_only([]),  // All that has been added.
}
  claim @contents.size == @spilled + @newest.size and @contents[@spilled..] == @newest
  claim @spilled == 0 or @file is not none

// What the proofs assume of the disk: no read of the file gave other bytes than were spilled there.
// The file's size isn't part of that, since a failed write may have left more.
pub spec fn Spool.is_intact(self) -> Bool {
  every io.File.read_exact(file, at, _) returned got {
    file.name != @file?.name or if got is some(bytes) { appears_at(@contents, bytes, at) }
  }
}

pub fn Spool.new(folder: Path, limits: Limits) -> Spool {
  claim result.contents.is_empty()

  Spool { folder, limits }
}

pub fn Spool.size(self) -> Size {
  claim result == @contents.size

  @spilled + @newest.size
}

// A full spool still takes what it's given, so it's for the caller to stop.
pub fn Spool.is_full(self) -> Bool { @problem is not none and @newest.size >= @limits.full_bytes }

// This also retries a spill that failed, even if there are no bytes to add.
pub fn Spool.add(edit self, bytes: [u8]) {
  claim @contents == old @contents + bytes
  claim never uses files except [Spool.spill]

  @newest.extend(bytes)
  @contents = proof_only(@contents + bytes)
  while @newest.size >= @limits.spill_bytes {
    @spill() catch e {
      @problem = "{e}"
      return
    }
  }

  @problem = none
}

fn Spool.spill(edit self) {
  claim @contents == old @contents

  // Bytes only leave memory once they're written, each at its own place in the one file.
  claim never uses files except [file_changes.create_unnamed, io.File.write_at]
  claim if old @file is some(file) { @file?.name == file.name }
  claim before io.File.write_at(_, at, bytes) { appears_at(old @contents, bytes, at) }
  claim @spilled == old @spilled or any io.File.write_at(file, at, bytes) returned _ {
    @file?.name == file.name and at == old @spilled and at + bytes.size == @spilled
  }

  if @file is none { @file = file_changes.create_unnamed(@folder) }
  file = @file else panic("it was just created")
  file.write_at(@spilled, @newest[..@limits.spill_bytes])
  @newest.remove_range(0, @limits.spill_bytes)
  @spilled += @limits.spill_bytes
}

pub fn Spool.read(self, from: Size, to: Size) -> List<u8> {
  require from <= to <= @size()
  claim if succeeds and @is_intact() { result == @contents[from..to] }
  claim if from >= @spilled { succeeds }
  claim never uses files except [io.File.read_exact]
  claim before io.File.read_exact(_, at, size) { at + size <= @spilled }

  var bytes = List<u8>()
  if from < @spilled {
    file = @file else panic("bytes have spilled to it")
    bytes = file.read_exact(from, min(to, @spilled) - from) else fail file.error(:changed)
  }

  if to > @spilled {
    bytes.extend(@newest[max(from, @spilled) - @spilled..to - @spilled])
  }

  bytes
}
