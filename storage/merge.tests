import system { FakeDisk }
import ./samples { sample, write_run }

with Fs, Disk, FileInfo, FileControl = FakeDisk.new()

type Second = Int where 0 <= it <= 4  // With so few, many messages tie.

// Writes a run for each list of due times. Returns their readers, and all their messages in order.
fn runs_of(edit folder: Writable, due_times: [List<Second>]) -> (List<Reader>, List<Message>) {
  var readers = List<Reader>(), all = List<Message>()
  for number, times in due_times {
    messages = List.filled_by(times.size, at => sample(all.size + at, times[at]))
    all.extend(messages)
    if write_run(edit folder, number, messages.sorted_by(each => each.due), 100) is some(run) {
      readers.push(Reader.open(edit folder, run))
    }
  }

  (readers, all.sorted_by(each => each.due))
}

test "due messages come out by time and then by id" (
  runs: List<List<Second>>,
  second: Second,
  limit: u8,
) {
  var folder = grants.fake_folder()
  var (readers, all) = runs_of(edit folder, runs)
  now = Moment.from_seconds(second)
  batch = take_due(edit readers, Set(), now, limit)
  expect batch == all.filter(each => each.due <= now).first_items(limit)
  expect take_due(edit readers, Set(), now + 1h, all.size) == all[batch.size..]
}

test "a merged run has all that was left, in order" (runs: List<List<Second>>, limit: u8) {
  var folder = grants.fake_folder(), writer = Writer(runs.size, 100)
  var (readers, all) = runs_of(edit folder, runs)
  var seen = take_due(edit readers, Set(), Moment.from_seconds(1), limit)
  drain(edit readers, Set(), edit writer, edit folder)
  if writer.finish(edit folder) is some(run) {
    var merged = [Reader.open(edit folder, run)]
    seen.append(take_due(edit merged, Set(), Moment.from_seconds(9), all.size + 1))
  }

  expect seen == all
}

test choose {
  [5, 5]                      => [0, 1]
  [9000, 10, 12, 11]          => [1, 3, 2]
  [9000, 1, 8000, 7000, 2]    => [3, 2, 0]
  [1_000_000, 10_000, 1, 100] => [2, 3]
  [0, 0, 0, 7]                => [0, 1, 2]
}

test "among 100,000 equal batches in 64 runs, a message is rewritten under 4 times on average" {
  var sizes = List<Size>(), rewritten = 0
  for _ in 0..100_000 {
    if sizes.size == 64 {
      var merged = 0
      for index in reverse choose(sizes).sorted() { merged += sizes.remove(index) }
      sizes.push(merged)
      rewritten += merged
    }

    sizes.push(1)
  }

  expect rewritten < 400_000
}
