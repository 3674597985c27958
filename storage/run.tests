import system { FakeDisk }
import ./samples { sample, write_run }

with Fs, Disk, FileInfo, FileControl = FakeDisk.new()

fn read_all(edit folder: Writable, run: Run) -> List<Message> {
  var reader = Reader.open(edit folder, run)
  read_rest(edit reader)
}

fn read_rest(edit reader: Reader) -> List<Message> {
  var messages = List<Message>()
  while reader.head() is some(head) {
    messages.push(reader.message())
    reader.skip(head)
  }

  messages
}

test "a run reads back after a power cut" (messages: List<Message>, block_size: u8, seed: u8) {
  var folder = grants.fake_folder()
  written = write_run(edit folder, 3, messages, block_size)
  Disk.restart(seed)
  match written {
    some(run) => expect read_all(edit folder, run) == messages
    none => expect messages.is_empty()
  }
}

test "a reader resumes from any position that another reached" {
  var folder = grants.fake_folder()
  messages = List.filled_by(7, id => sample(id))
  run = try write_run(edit folder, 3, messages, each(1, 100, 10_000))
  var reader = Reader.open(edit folder, run)
  for done in 0..messages.size {
    head = try reader.head()
    expect read_all(edit folder, Run { ..run, position: reader.position }) == messages[done..]
    reader.skip(head)
    expect read_all(edit folder, Run { ..run, position: reader.position }) == messages[done + 1..]
  }
}

test "a reader goes back to its mark, from anywhere after it" {
  var folder = grants.fake_folder()
  messages = List.filled_by(5, id => sample(id))
  run = try write_run(edit folder, 3, messages, each(1, 100, 10_000))
  var reader = Reader.open(edit folder, run)
  done = each(0..messages.size)
  for _ in 0..done { reader.skip(try reader.head()) }
  mark = reader.mark()
  for _ in done..each(done..=messages.size) { reader.skip(try reader.head()) }
  if each(false, true) { _ = reader.head() }
  reader.rewind(mark)
  expect read_rest(edit reader) == messages[done..]
}

test "a reader goes back just as far as the first message that's released" {
  var folder = grants.fake_folder()
  messages = List.filled_by(7, id => sample(id, campaign: id % 3))
  run = try write_run(edit folder, 3, messages, each(1, 100, 10_000))
  var reader = Reader.open(edit folder, run)
  while reader.head() is some(head) {
    if head.campaign == CampaignId(0) { reader.skip(head) } else { reader.hold(head) }
  }

  reader.release(Set.of([CampaignId(1), CampaignId(2)]))
  expect reader.is_at_end() and not reader.is_spent()
  expect read_all(edit folder, Run { ..run, position: reader.start() }) == messages[1..]

  reader.release(Set.of([CampaignId(1)]))
  expect read_rest(edit reader) == messages[2..] and not reader.is_spent()
  reader.release(Set())
  expect read_rest(edit reader) == messages[1..] and reader.is_spent()
}

test "a run that doesn't fill a block has no file" {
  var folder = grants.fake_folder()
  run = try write_run(edit folder, 3, [sample(0), sample(1)], 1000)
  expect run.contents is :one_block(_) and Fs.files.is_empty()
}

test "a file that's changed or cut anywhere is reported as damaged" {
  var folder = grants.fake_folder()
  run = try write_run(edit folder, 3, List.filled_by(3, id => sample(id)), 50)
  intact = folder.readable.read("run-3")
  for at in 0..intact.size {
    var changed = copy intact
    changed[at] ^= 1
    folder.save("run-3", changed)
    expect read_all(edit folder, run) fails Damaged { file: "run-3", .. }
    folder.save("run-3", intact[..at])
    expect read_all(edit folder, run) fails Damaged { file: "run-3", .. }
  }

  folder.remove("run-3")
  expect read_all(edit folder, run) fails Damaged { file: "run-3", .. }
}

test "a block that passes its checksums but holds no message is reported" {
  var folder = grants.fake_folder(), not_text = List<u8>()
  Entry { ..Entry.of(sample(0)), text: [0xff] }.encode_to(edit not_text)
  block = each(not_text, copy not_text[..3])
  expect read_all(edit folder, Run { number: 3, contents: :one_block(block) }) fails Damaged { .. }
}

test file_number {
  "run-12"  => 12
  "run-012" => none
  "run--1"  => none
  "journal" => none
}
