import system { FakeDisk }

with Fs, Disk, FileInfo, FileControl = FakeDisk.new()

const last_frame_size = frame.header_size + "three".size

// Returns what's in a journal of three records after a power cut.
fn sample_contents(seed: Int = 0) -> List<u8> {
  var folder = grants.fake_folder()
  var journal = Journal.create(edit folder, "snapshot")
  for record in ["one", "two", "three"] { journal.append(record) }
  Disk.restart(seed)
  folder.readable.read(file_name)
}

fn describe(contents: [u8]) -> Text {
  parsed = parse(contents)
  records = parsed.records.map(record => record.bytes.utf8_lossy())
  "{parsed.snapshot.utf8_lossy()}: {records.join(" ")}"
}

test "the snapshot and the records survive a power cut" {
  expect describe(sample_contents(each(0..9))) == "snapshot: one two three"
}

test "a torn last record is left out" {
  var contents = sample_contents()
  at = each(contents.size - last_frame_size..contents.size)
  expect describe(contents[..at]) == "snapshot: one two"
  contents[at] ^= 0xff
  expect describe(contents) == "snapshot: one two"
}

test "damage before the last record isn't taken for a torn write" {
  var contents = sample_contents()
  at = each(0..contents.size - last_frame_size)
  contents[at] ^= 1
  expect describe(contents) fails Damaged { file: "journal", .. }
}

test "an earlier journal's records aren't read as this one's" {
  earlier = sample_contents()
  later = sample_contents()
  cut = later.size - last_frame_size
  expect describe(later[..cut] + earlier[cut..]) == "snapshot: one two"
}
