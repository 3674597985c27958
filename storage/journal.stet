// The journal is one file, with a snapshot in its first frame and a record in each of the others.
//
// A journal is only appended to by the value that created it. After a restart it's read and then
// replaced, because bytes whose sync failed can read back without being on the disk.
import grants { Writable }
import io
import ./frame { Address, Damaged }

pub const file_name = "journal"

// The first frame's body starts with the random file number that the records are sealed for. So
// neither an earlier journal's bytes nor a message's text can pass for a record.
const first_address = Address { file_number: 0, offset: 0 }
const file_number_size = 8

pub unique type Journal { file: io.File, end: Address, snapshot_size: Size }

// Replaces any journal in the folder, atomically and durably.
pub fn Journal.create(edit folder: Writable, snapshot: [u8]) -> Journal {
  file_number = Random.below(1 << 56)
  var first = frame.blank()
  first.put_le64(u64(file_number))
  first.extend(snapshot)
  frame.seal(edit first, first_address)
  folder.save(file_name, first)

  Journal {
    file: folder.open(file_name, :write, none),
    end: Address { file_number, offset: first.size },
    snapshot_size: first.size,
  }
}

// Makes a record durable. After a failure it may or may not be there, so append nothing more.
pub fn Journal.append(edit self, record: [u8]) {
  claim if succeeds { io.File.write_at returned _ }
  claim if succeeds {
    after io.File.write_at(_, _, _) returned _ { io.File.sync returned _ }
  }

  var framed = frame.blank()
  framed.extend(record)
  frame.seal(edit framed, @end)
  @file.write_at(@end.offset, framed)
  @file.sync()
  @end.offset += framed.size
}

// Whether the records have outgrown both `limit` and the snapshot. The second test keeps a large
// snapshot from being rewritten too often.
pub fn Journal.is_long(self, limit: Size) -> Bool {
  @end.offset - @snapshot_size > max(limit, @snapshot_size)
}

pub data Record { offset: Size, bytes: [u8] }
pub data Parsed { snapshot: [u8], records: List<Record> }

// Splits a journal's contents, leaving out a last record that a crash has torn.
pub fn parse(contents: [u8]) -> Parsed {
  first = frame.body_at(contents, first_address) else fail damaged(0)
  stored_number = first.le64(0) else fail damaged(0)
  file_number = Size.of(stored_number) else fail damaged(0)

  var records = List<Record>(), end = frame.header_size + first.size
  while frame.body_at(contents, Address { file_number, offset: end }) is some(bytes) {
    records.push(Record { offset: end, bytes })
    end += frame.header_size + bytes.size
  }

  // Each record is synced before the next is written, so a bad one with a whole one after it wasn't
  // torn. Stopping there could forget a claim, and send its messages again.
  for offset in end + 1..contents.size {
    if frame.body_at(contents, Address { file_number, offset }) is not none { fail damaged(end) }
  }

  Parsed { snapshot: first[file_number_size..], records }
}

pub fn damaged(offset: Size) -> Damaged { Damaged { file: file_name, offset } }
