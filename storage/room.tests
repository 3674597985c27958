// The sizes in room_sizes.stet are compared here with what's really written.
import bytes
import grants
import io
import system { FakeDisk }
import ./journal { Journal }
import ./ledger { Progress }
import ./message { CampaignId }
import ./run { Position, Run }
import ./samples { write_run }
import ./settings { Hours }

with Fs, Disk, FileInfo, FileControl = FakeDisk.new()

// Every number here takes as many bytes as it can.
const large: Size = (1 << 56) - 1
const far = Position { block: large, offset: large }
const earliest = Moment.epoch() - forever
const widest_hours = Hours { start_minute: 1439, end_minute: 1438, offset_minutes: -720 }

fn widest(index: Size, text_size: Size) -> Message {
  Message {
    due: earliest,
    id: MessageId(Int.max_value() - index),
    campaign: CampaignId(Int.min_value()),
    attempt: large,
    recipient: "",
    text: "x".repeat(text_size),
  }
}

fn widest_batch(text_sizes: [u16]) -> List<Message> {
  List.filled_by(text_sizes.size, index => widest(index, text_sizes[index]))
}

unique type Books { folder: grants.Writable, journal: Journal, ledger: Ledger }

fn Books.of(take ledger: Ledger) -> Books {
  var folder = grants.fake_folder()
  journal = Journal.create(edit folder, bytes.encode(ledger))
  Books { folder, journal, ledger }
}

fn Books.usage(self) -> Usage {
  claimed = @ledger.claimed.values().sum(message_size)
  Usage.measure(io.open(journal.file_name), @journal.size(), @ledger, claimed)
}

// Makes a change, and expects it to take no more than `cost` of what was spare `before`.
fn Books.commit(edit self, change: Change, before: Usage, cost: Int) {
  @journal.append(change.record())
  @ledger.apply(change)
  expect @usage().spare() >= before.spare() - cost
}

fn count_of(chosen: Settings) -> Int {
  Int(chosen.is_paused) + Int(chosen.hours is not none) + Int(chosen.deadline is not none)
}

type Campaign = Int where 0 <= it <= 7

type Step =
  | add_run(text_sizes: List<u16>, block_size: u16)
  | claim(text_sizes: List<u16>)
  | take_receipts(u8)
  | cancel
  | cancel_and_free(Campaign)
  | configure(campaign: Campaign, is_paused: Bool, has_hours: Bool, has_deadline: Bool)
  | compact

test "no change takes more room than it's charged, and receipts, releases and reopening take none" (
  steps: List<Step>,
) {
  set_time_limit(120s)
  var books = Books.of(Ledger())
  for at, step in steps {
    before = books.usage()
    match step {
      :add_run(text_sizes, block_size) => {
        batch = widest_batch(text_sizes)
        run = write_run(edit books.folder, large - 1 - steps.size + at, batch, block_size)
          else continue
        cost = run_cost(batch.sum(message => Entry.of(message).max_size()), block_size)
        books.commit(:accepted(run, 1 << 40), before, cost + kept_for_sweeps(books.ledger))
      }
      :claim(text_sizes) => {
        batch = widest_batch(text_sizes)
        progress = books.ledger.runs.keys().map(run => Progress { run, position: far })
        books.commit(
          :claimed_at(earliest, batch, progress),
          before,
          claim_cost(batch.sum(message_size), progress.size),
        )
      }
      :take_receipts(count) => {
        ids = copy books.ledger.claimed.keys().first_items(count)
        if not ids.is_empty() { books.commit(:settled(ids, none), before, 0) }
      }
      :cancel => books.commit(:cancelled(CampaignId(Int.min_value() + at)), before, cancel_cost)
      :cancel_and_free(number) => {
        campaign = CampaignId(Int.min_value() + number)
        books.commit(:cancelled(campaign), before, cancel_cost)
        (cancelled, old_ledger) = (books.usage(), copy books.ledger)
        books.commit(:freed(campaign), cancelled, small_write_size + freed_size)

        // If it would have left one byte too little for cancels, it would have been refused.
        excess = books.usage().spare() - kept_for_cancels
        short = Usage { ..cancelled, free: cancelled.free - excess - 1, claimed: 1 << 30 }
        expect not short.fits(to_free(old_ledger, campaign))
      }
      :configure(number, is_paused, has_hours, has_deadline) => {
        campaign = CampaignId(Int.min_value() + number)
        chosen = Settings {
          is_paused,
          hours: if has_hours { widest_hours } else { none },
          deadline: if has_deadline { earliest } else { none },
        }

        books.journal.append(Change.configured(campaign, chosen).record())
        expect books.journal.size() - before.journal <= setting_size

        old_ledger = copy books.ledger
        books.ledger.apply(:configured(campaign, chosen))
        if count_of(chosen) < count_of(old_ledger.settings_of(campaign)) {
          expect books.usage().spare() >= before.spare()
        } else {
          // If it would have left one byte too little for cancels, it would have been refused.
          excess = books.usage().spare() - kept_for_cancels
          short = Usage { ..before, free: before.free - excess - 1, claimed: 1 << 30 }
          expect not short.fits(to_configure(old_ledger, campaign, chosen))
        }
      }
      :compact => {
        books.journal = Journal.create(edit books.folder, bytes.encode(books.ledger))
        expect books.journal.size() <= before.snapshot
        expect books.usage().spare() == before.compacted().spare() >= before.spare()
      }
    }
  }
}

test "sweeps take no more room than they're charged, even with one for each run" {
  var ledger = Ledger()
  for number in 0..70 {
    ledger.apply(:accepted(Run { number: large - 100 + number, contents: :file_of_size(large) }, 1))
    campaign = CampaignId(Int.min_value() + number)
    ledger.apply(:configured(campaign, Settings { is_paused: true }))

    // Each claim ends earlier than the one before.
    (sent, charged) = (widest(number, 0), unclaimed_snapshot_size(ledger))
    ledger.apply(:claimed_at(earliest, [sent], []))
    expect unclaimed_snapshot_size(ledger) <= charged

    lists = ledger.sweeps.held_back.values() + [ledger.sweeps.others]
    expect bytes.encode(ledger.sweeps).size <= lists.sum(list => sweeps_size(ledger, list))
  }

  expect ledger.sweeps.others.size == 70
}

test "freed ids take no more room than they're charged" {
  var ledger = Ledger()
  ledger.apply(:accepted(Run { number: large - 1, contents: :file_of_size(large) }, large))
  for number in 0..300 {
    campaign = CampaignId(Int.min_value() + number)
    ledger.apply(:cancelled(campaign))
    ledger.apply(:freed(campaign))
    expect Books.of(ledger).journal.size() <= unclaimed_snapshot_size(ledger)
  }
}
