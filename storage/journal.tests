import system { FakeDisk }

with Fs, Disk, FileInfo, FileControl = FakeDisk.new()

const short_frame_size = frame.header_size + "one".size
const last_frame_size = frame.header_size + "three".size
const first_record_at = frame.header_size + file_number_size + "snapshot".size
const last_record_at = first_record_at + 4 * short_frame_size

// Returns what's in a journal of three records after a power cut.
fn sample_contents(seed: Int = 0) -> List<u8> {
  var folder = grants.fake_folder()
  var journal = Journal.create(edit folder, "snapshot")
  for record in ["one", "two", "three"] { journal.append(record) }
  Disk.restart(seed)
  folder.readable.read(file_name)
}

fn describe(contents: [u8]) -> Text {
  parsed = parse(contents)
  records = parsed.records.map(record => record.bytes.utf8_lossy())
  "{parsed.snapshot.utf8_lossy()}: {records.join(" ")}"
}

test "the snapshot and the records survive a power cut" {
  expect describe(sample_contents(each(0..9))) == "snapshot: one two three"
}

test "a last record that's cut short counts only if its first frame is whole" {
  contents = sample_contents()
  kept = each(0..2 * last_frame_size)
  expect describe(contents[..last_record_at + kept])
    == if kept < last_frame_size { "snapshot: one two" } else { "snapshot: one two three" }
}

test "a last record that's torn in both frames is left out" {
  var contents = sample_contents()
  for start in [last_record_at, last_record_at + last_frame_size] {
    contents[start + each(0..last_frame_size)] ^= 0xff
  }

  expect describe(contents) == "snapshot: one two"
}

test "no flipped bit in a record loses it" {
  var contents = sample_contents()
  for at in first_record_at..contents.size {
    for bit in 0..8 {
      contents[at] ^= u8(1 << bit)
      expect describe(contents) == "snapshot: one two three"
      contents[at] ^= u8(1 << bit)
    }
  }
}

test "a damaged snapshot is reported" {
  var contents = sample_contents()
  contents[each(0..first_record_at)] ^= 1
  expect describe(contents) fails Damaged { file: "journal", offset: 0 }
}

test "damage to both frames of an earlier record isn't taken for a torn write" {
  var contents = sample_contents()
  record_at = first_record_at + each(0, 2) * short_frame_size
  at = record_at + each(0..short_frame_size)
  contents[at] ^= 1
  contents[at + short_frame_size] ^= 1
  report = describe(contents) catch Damaged(damage) { "{damage.file} at {damage.offset}" }
  expect report == "journal at {record_at}"
}

test "a stretch of damage is mended or reported, if it leaves either frame of the last record" {
  intact = sample_contents()
  spare_at = intact.size - last_frame_size
  for start in first_record_at..spare_at {
    var contents = copy intact
    for at in start..spare_at {
      contents[at] ^= 0xff
      loses_a_record = [first_record_at, first_record_at + 2 * short_frame_size].any(record_at => {
        start < record_at + short_frame_size <= at
      })

      if loses_a_record {
        expect describe(contents) fails Damaged { file: "journal", .. }
      } else {
        expect describe(contents) == "snapshot: one two three"
      }
    }
  }
}

test "an earlier journal's records aren't read as this one's" {
  earlier = sample_contents()
  later = sample_contents()
  expect describe(later[..last_record_at] + earlier[last_record_at..]) == "snapshot: one two"
}

// Returns a journal with a record of this size, and then any others.
fn with_record_of(size: Size, others: [Text] = []) -> List<u8> {
  var folder = grants.fake_folder()
  var journal = Journal.create(edit folder, "snapshot")
  journal.append(List.filled(size, u8('x')))
  for record in others { journal.append(record) }
  Disk.restart(0)
  folder.readable.read(file_name)
}

fn record_sizes(contents: [u8]) -> List<Int> {
  parse(contents).records.map(record => record.bytes.size)
}

test "records on both sides of the size that gets a spare read back" {
  size = max_spared_size + each(-1, 0, 1)
  expect record_sizes(with_record_of(size, ["two"])) == [size, 3]
}

test "damage to a long last record is reported, and damage after it does no harm" {
  size = max_spared_size + 1
  var contents = with_record_of(size)
  end = first_record_at + frame.header_size + size
  at = each(first_record_at, first_record_at + frame.header_size, end - 1, end, contents.size - 1)
  contents[at] ^= 1
  if at < end {
    expect record_sizes(contents) fails Damaged { file: "journal", .. }
  } else {
    expect record_sizes(contents) == [size]
  }
}

test "a power cut leaves a long record whole or absent, and is never taken for damage" {
  set_time_limit(120s)
  size = max_spared_size + 1
  var folder = grants.fake_folder()
  var journal = Journal.create(edit folder, "snapshot")
  Disk.garbles_torn_writes = true
  changes = each(0..=4)  // There are two writes, and each has a sync.
  Disk.power_loss_after = changes
  journal.append(List.filled(size, u8('x'))) catch io.Error(_) {}
  Disk.restart(each(0..4))
  sizes = record_sizes(folder.readable.read(file_name))
  expect sizes == [size] or (changes < 2 and sizes.is_empty())
}

// Undoes the steps that CRC-32C takes for this many zero bytes.
fn crc_before_zeros(state: u32, count: Size) -> u32 {
  var earlier = state
  for _ in 0..8 * count {
    earlier = if earlier >> 31 == 1 { ((earlier ^ 0x82f6_3b78) <<% 1) | 1 } else { earlier <<% 1 }
  }

  earlier
}

// Gives the next journal a file number with which zeros pass for an empty frame at this offset.
// Every journal has such an offset, but a random one is almost never within a test's reach.
fn make_zeros_pass_at(offset: Size) {
  file_number = Size(~crc_before_zeros(crc_before_zeros(u32.max_value(), 20) ^ u32(offset), 8))
  expect frame.first_body(frame.blank(), Address { file_number, offset }) is not none
  Random.below.answer_next(file_number)
}

type ShortSize = Int where 1 <= it <= 40
type PlaceInWrite = Int where 0 <= it <= 2 * (frame.header_size + 40)

test "wherever a torn record has zeros, it's whole or absent, and is never taken for damage" (
  size: ShortSize,
  start: PlaceInWrite,
  length: PlaceInWrite,
  loses_stretch: Bool,
) {
  set_time_limit(120s)
  for unlucky in 0..2 * (frame.header_size + size) {
    make_zeros_pass_at(first_record_at + unlucky)
    var contents = with_record_of(size)
    expect record_sizes(contents) == [size]

    // The write loses either this stretch, or all but this stretch.
    for place in 0..contents.size - first_record_at {
      if (start <= place < start + length) == loses_stretch {
        contents[first_record_at + place] = 0
      }
    }

    sizes = record_sizes(contents)
    expect sizes == [size] or sizes.is_empty()
  }
}

test "a long record's empty record reads back even if it's all zeros, from either frame" {
  size = max_spared_size + 1
  end = first_record_at + frame.header_size + size
  make_zeros_pass_at(end)
  var contents = with_record_of(size, ["two"])
  contents[end + each(0, frame.header_size)] ^= 1
  expect record_sizes(contents) == [size, 3]
}
