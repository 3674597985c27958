import system { FakeDisk }
import ./samples { sample, write_run }

with Fs, Disk, FileInfo, FileControl = FakeDisk.new()

type Second = Int where 0 <= it <= 4  // With so few, many messages tie.

fn take_at(edit readers: [Reader], now: Moment, limit: Size) -> List<Message> {
  take_due(edit readers, Sieve { ledger: Ledger(), stops: Stops { now } }, limit)
}

// Writes a run for each list of due times. Returns their readers, and all their messages in order.
fn runs_of(edit folder: Writable, due_times: [List<Second>]) -> (List<Reader>, List<Message>) {
  var readers = List<Reader>(), all = List<Message>()
  for number, times in due_times {
    messages = List.filled_by(times.size, at => sample(all.size + at, times[at]))
    all.extend(messages)
    if write_run(edit folder, number, messages.sorted_by(each => each.due), 100) is some(run) {
      readers.push(Reader.open(edit folder, run))
    }
  }

  (readers, all.sorted_by(each => each.due))
}

test "due messages come out by time and then by id" (
  runs: List<List<Second>>,
  second: Second,
  limit: u8,
) {
  var folder = grants.fake_folder()
  var (readers, all) = runs_of(edit folder, runs)
  now = Moment.from_seconds(second)
  batch = take_at(edit readers, now, limit)
  expect batch == all.filter(each => each.due <= now).first_items(limit)
  expect take_at(edit readers, now + 1h, all.size) == all[batch.size..]
}

test "a merged run has all that was left, in order" (runs: List<List<Second>>, limit: u8) {
  var folder = grants.fake_folder(), writer = Writer(runs.size, 100)
  var (readers, all) = runs_of(edit folder, runs)
  var seen = take_at(edit readers, Moment.from_seconds(1), limit)
  drain(edit readers, Sieve { ledger: Ledger(), stops: Stops {} }, edit writer, edit folder)
  if writer.finish(edit folder) is some(run) {
    var merged = [Reader.open(edit folder, run)]
    seen.append(take_at(edit merged, Moment.from_seconds(9), all.size + 1))
  }

  expect seen == all
}

test "a freed id's earlier messages are passed over, and its later ones aren't" {
  var folder = grants.fake_folder(), ledger = Ledger()
  ledger.apply(:accepted(run.Run { number: 0, contents: :file_of_size(100) }, 2))
  ledger.apply(:cancelled(CampaignId(1)))
  ledger.apply(:freed(CampaignId(1)))

  messages = [sample(0, campaign: 2), sample(1), sample(2)]
  written = try write_run(edit folder, 1, messages, 100)
  var readers = [Reader.open(edit folder, written)]
  expect take_due(edit readers, Sieve { ledger, stops: Stops {} }, 9) == [messages[0], messages[2]]
}

test choose {
  [5, 5]                      => [0, 1]
  [9000, 10, 12, 11]          => [1, 3, 2]
  [9000, 1, 8000, 7000, 2]    => [3, 2, 0]
  [1_000_000, 10_000, 1, 100] => [2, 3]
  [9000, 1, 8000, 100]        => [2, 0]
  [9000, 1, 500]              => [2, 0]
  [0, 0, 0, 7]                => [0, 1, 2]
}

test choose_small {
  [9000, 1], 0                      => [1, 0]
  [9000, 1, 8000, 7000], 0          => [3, 2]
  [9000, 1, 8000, 2], 0             => [1, 3]
  [900, 1, 800, 700, 950], 8 * 2400 => [3, 2]
  [900, 1, 800, 700, 950], 8 * 2401 => [3, 2, 0]
  [900, 1, 800, 700, 950], 1 << 40  => [3, 2, 0, 4]
}

test two_smallest {
  [5, 5]                => [0, 1]
  [9000, 1, 8000, 7000] => [1, 3]
}

// Returns how many times a byte is rewritten on average, if batches of these sizes are added.
fn average_rewrites(batches: [Size], max_runs: Size) -> F64 {
  var sizes = List<Size>(), rewritten = 0
  for batch in batches {
    if sizes.size == max_runs {
      var merged = 0
      for index in reverse choose(sizes).sorted() { merged += sizes.remove(index) }
      sizes.push(merged)
      rewritten += merged
    }

    sizes.push(batch)
  }

  F64(rewritten) / F64(batches.sum())
}

test "among 100,000 equal batches in 64 runs, a message is rewritten under 4 times on average" {
  expect average_rewrites(List.filled(100_000, Size(1)), 64) < 4.0
}

type FewRuns = Int where 3 <= it <= 10
type BatchSize = Int where 1 <= it <= 100_000
type Pattern = List<BatchSize> where 1 <= it.size <= 5

// Ideally, the runs that are left after a merge would each be `step` times the size of the next. A
// byte would then be rewritten about `step / 2` times in each of them.
test "with few runs, merging costs about what evenly spaced sizes would" (
  max_runs: FewRuns,
  pattern: Pattern,
) {
  set_time_limit(120s)
  batches = List.filled_by(10_000, at => Size(pattern[at % pattern.size]))
  step = (F64(batches.sum()) / F64(try pattern.min())).pow(1.0 / F64(max_runs - 1))
  expect average_rewrites(batches, max_runs) < F64(max_runs) * step / 2.0
}
