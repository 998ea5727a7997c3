// The two files of a kept session. Each begins with a line that names it, and is only added to. One
// has the session's lines. The other is an index of records, which say what those lines are.
import bytes { Bytes }
import xxh
import ./journal { Entry }
import ./kept_lines { KeptPage }

pub type Part = index | lines

pub data FileId { session: Size, part: Part }

pub fn FileId.name(self) -> Text { "session-{@session}.{@part.name}" }

pub fn FileId.from_name(name: Str) -> FileId? {
  (number, suffix) = (try name.strip_prefix("session-")).cut('.')
  id = FileId { session: try Size.of(try number.to_int()), part: try Part.from_name(try suffix) }
  if id.name() == name { id } else { none }
}

pub fn FileId.header(self) -> Text { "This is {@name()}, kept by blocks.\n" }

// The pages follow the earlier records' in the file of lines. Only the first record has `began`.
pub data Record {
  began: Moment? = none,
  pages: List<KeptPage> = [],
  entries: List<Entry> = [],
  is_last: Bool = false,
}

Record is Bytes { is_saved = true }

// A record follows its size and its checksum, which covers all that comes before it too. So one
// that has moved, or is another session's, doesn't pass.
const frame_bytes = 16

// How far an index has been written, or read.
pub type Chain { pub readonly size: Size, checksum: u64 }

pub fn Chain.new(session: Size) -> Chain {
  header = FileId { session, part: :index }.header()
  Chain { size: header.size, checksum: xxh.xxh64(header) }
}

// Returns the bytes to add to the index.
pub fn Chain.add(edit self, record: Record) -> List<u8> {
  payload = bytes.encode(record)
  @pass(payload)
  concat([u64(payload.size).le_bytes(), @checksum.le_bytes(), payload])
}

fn Chain.pass(edit self, payload: [u8]) {
  @size += frame_bytes + payload.size
  @checksum = xxh.xxh64(payload, @checksum)
}

// A record that's cut short is only the end, since a session can be killed while it writes one.
pub type Next = record(Record) | end | damaged

pub fn Chain.next(edit self, index: [u8]) -> Next {
  size = index.le64(@size) else return :end
  checksum = index.le64(@size + 8) else return :end
  rest = index[@size + frame_bytes..]
  if size > u64(rest.size) { return :end }
  payload = rest[..Int(size)]
  @pass(payload)
  if @checksum != checksum { return :damaged }
  :record(bytes.try_decode<Record>(payload) else return :damaged)
}
