import system { FakeDisk }
import ./samples { sample, write_run }

with Fs, Disk, FileInfo, FileControl = FakeDisk.new()

type Second = Int where 0 <= it <= 4  // With so few, many messages tie.

fn take_at(edit readers: [Reader], now: Moment, limit: Size) -> List<Message> {
  take_due(edit readers, Sieve { ledger: Ledger(), stops: Stops { now } }, limit)
}

// Writes a run for each list of due times. Returns their readers, and all their messages in order.
fn runs_of(edit folder: Writable, due_times: [List<Second>]) -> (List<Reader>, List<Message>) {
  var readers = List<Reader>(), all = List<Message>()
  for number, times in due_times {
    messages = List.filled_by(times.size, at => sample(all.size + at, times[at]))
    all.extend(messages)
    if write_run(edit folder, number, messages.sorted_by(each => each.due), 100) is some(run) {
      readers.push(Reader.open(edit folder, run))
    }
  }

  (readers, all.sorted_by(each => each.due))
}

test "due messages come out by time and then by id" (
  runs: List<List<Second>>,
  second: Second,
  limit: u8,
) {
  var folder = grants.fake_folder()
  var (readers, all) = runs_of(edit folder, runs)
  now = Moment.from_seconds(second)
  batch = take_at(edit readers, now, limit)
  expect batch == all.filter(each => each.due <= now).first_items(limit)
  expect take_at(edit readers, now + 1h, all.size) == all[batch.size..]
}

test "a merged run has all that was left, in order" (runs: List<List<Second>>, limit: u8) {
  var folder = grants.fake_folder(), writer = Writer(runs.size, 100)
  var (readers, all) = runs_of(edit folder, runs)
  var seen = take_at(edit readers, Moment.from_seconds(1), limit)
  drain(edit readers, Sieve { ledger: Ledger(), stops: Stops {} }, edit writer, edit folder)
  if writer.finish(edit folder) is some(run) {
    var merged = [Reader.open(edit folder, run)]
    seen.append(take_at(edit merged, Moment.from_seconds(9), all.size + 1))
  }

  expect seen == all
}

test "a freed id's earlier messages are passed over, and its later ones aren't" {
  var folder = grants.fake_folder(), ledger = Ledger()
  ledger.apply(:accepted(run.Run { number: 0, contents: :file_of_size(100) }, 2))
  ledger.apply(:cancelled(CampaignId(1)))
  ledger.apply(:freed(CampaignId(1)))

  messages = [sample(0, campaign: 2), sample(1), sample(2)]
  written = try write_run(edit folder, 1, messages, 100)
  var readers = [Reader.open(edit folder, written)]
  expect take_due(edit readers, Sieve { ledger, stops: Stops {} }, 9) == [messages[0], messages[2]]
}
