// The journal is one file, with a snapshot in its first frame and a record in each of the others.
//
// Damage to the last frame looks like a write that a crash has torn, and dropping a record that was
// acted on could send a message twice or after its cancel. So no record is left in the last frame
// alone. A short one is followed by a spare copy, in the same write. A long one is followed, once
// it's durable, by an empty record.
//
// A journal is only appended to by the value that created it. After a restart it's read and then
// replaced, because bytes whose sync failed can read back without being on the disk.
import grants { Writable }
import io
import ./frame { Address, Damaged }

pub const file_name = "journal"

// The first frame's body starts with the random file number that the records are sealed for. So
// neither an earlier journal's bytes nor a message's text can pass for a record.
const first_address = Address { file_number: 0, offset: 0 }
const file_number_size = 8

// This is set in the stored file number. Journals from before records had spares don't have it.
const has_spares_bit: u64 = 1 << 63

// A longer record has no spare, since writing it again costs more than another sync. This is part
// of the format.
const max_spared_size = 128 << 10

pub unique type Journal {
  file: io.File,
  end: Address,
  snapshot_size: Size,

  // These are what has been made durable in this file.
  pub readonly snapshot: ProofOnly<List<u8>>,
  pub readonly records: ProofOnly<List<List<u8>>> = proof_only([]),
}

// Replaces any journal in the folder, atomically and durably.
pub fn Journal.create(edit folder: Writable, snapshot: [u8]) -> Journal {
  claim if succeeds { result.snapshot == snapshot and result.records.is_empty() }
  claim if succeeds {
    any Writable.save(_, name, saved) returned _ {
      name == file_name
        and frame.first_body(saved, first_address) is some(body)
        and body.slice(file_number_size, body.size) == snapshot
    }
  }

  file_number = Random.below(1 << 56)
  var first = frame.blank()
  first.put_le64(u64(file_number) | has_spares_bit)
  first.extend(snapshot)
  frame.seal(edit first, first_address)
  folder.save(file_name, first)

  Journal {
    file: folder.open(file_name, :write, none),
    end: Address { file_number, offset: first.size },
    snapshot_size: first.size,
    snapshot: proof_only(snapshot),
  }
}

// Makes a record durable. After a failure it may or may not be there, so append nothing more.
pub fn Journal.append(edit self, record: [u8]) {
  require not record.is_empty()
  claim @snapshot == old @snapshot and if succeeds { @records == old @records + [record] }
  claim if succeeds {
    any io.File.write_at(_, at, written) returned _ {
      at == old @end.offset and frame.first_body(written, old @end) == record
    }
  }

  claim before io.File.write_at(_, at, _) { at >= old @end.offset }
  claim if record.size <= max_spared_size { io.File.write_at.calls.size <= 1 }
  claim if succeeds {
    after io.File.write_at(_, _, _) returned _ { io.File.sync returned _ }
  }

  @write(record)
  if record.size > max_spared_size { @write([]) }
  @records = proof_only(@records + [record])
}

fn Journal.write(edit self, record: [u8]) {
  claim before io.File.write_at(_, at, written) {
    at == old @end.offset and frame.first_body(written, old @end) == record
  }

  var framed = frame.blank()
  framed.extend(record)
  frame.seal(edit framed, @end)
  spec sealed = framed
  if record.size <= max_spared_size { framed.append(copy framed) }
  prove framed[..sealed.size] == sealed
  prove frame.first_body(framed, @end) == record  // The spare doesn't change how it reads.
  @file.write_at(@end.offset, framed)
  @file.sync()
  @end.offset += framed.size
}

pub fn Journal.size(self) -> Size { @end.offset }

// Returns the most that appending a record of up to this size adds to the file.
pub fn max_growth(record_size: Int) -> Int {
  record_size + min(record_size, max_spared_size) + 3 * frame.header_size
}

// Whether the records have outgrown both `limit` and the snapshot. The second test keeps a large
// snapshot from being rewritten too often.
pub fn Journal.is_long(self, limit: Size) -> Bool {
  @end.offset - @snapshot_size > max(limit, @snapshot_size)
}

pub data Record { offset: Size, bytes: [u8] }
pub data Parsed { snapshot: [u8], records: List<Record> }

pub spec fn Parsed.record_bytes(self) -> [[u8]] { @records.map(record => record.bytes) }

// Splits a journal's contents, leaving out a last record that a crash has torn.
pub fn parse(contents: [u8]) -> Parsed {
  first = frame.body_at(contents, first_address) else fail damaged(0)
  stored_number = first.le64(0) else fail damaged(0)
  file_number = Size.of(stored_number & ~has_spares_bit) else fail damaged(0)
  has_spares = (stored_number & has_spares_bit) != 0

  var records = List<Record>(), end = frame.header_size + first.size
  while next_record(contents, Address { file_number, offset: end }) is some(record) {
    // Each record is synced before the next is written, so a bad one with a whole one after it
    // wasn't torn. Stopping there could forget a claim, and send its messages again.
    if record.offset != end { fail damaged(end) }
    if not record.bytes.is_empty() { records.push(record) }
    copies = if has_spares and record.bytes.size <= max_spared_size { 2 } else { 1 }
    end += copies * (frame.header_size + record.bytes.size)
  }

  Parsed { snapshot: first[file_number_size..], records }
}

// Returns the first record from `start` on that has an intact frame or an intact spare.
fn next_record(contents: [u8], start: Address) -> Record? {
  for at in start.offset..contents.size {
    rest = contents[at..]
    record = first_record(rest, Address { ..start, offset: at }) else continue
    if record.offset == start.offset { return record }

    // A torn write leaves zeros, and at one offset in 2^32 those pass for an empty frame. So they
    // don't show that a later record was written.
    if record.offset > start.offset and not rest.starts_with(frame.blank()) { return record }
  }

  none
}

// Returns the record whose frame or spare `rest` starts with, given that `rest` is at this address.
fn first_record(rest: [u8], address: Address) -> Record? {
  if frame.first_body(rest, address) is some(bytes) {
    return Record { offset: address.offset, bytes }
  }

  // A spare has its original's bytes, and so its address.
  offset = try Size.of(address.offset - try frame.unchecked_size(rest))
  Record { offset, bytes: try frame.first_body(rest, Address { ..address, offset }) }
}

pub fn damaged(offset: Size) -> Damaged { Damaged { file: file_name, offset } }
