// Helpers that the tests of the whole outbox share.
import grants
import outbox { CampaignId, Draft, Message, Options, Outbox, Outcome }
import system { FakeDisk }

with Fs, Disk, FileInfo, FileControl = FakeDisk.new()

pub const now = Moment.epoch()
pub const promo = CampaignId(1)
pub const alerts = CampaignId(2)

// With these, a few messages are enough to make files, merge runs and compact the journal.
pub const tiny = Options { max_runs: 3, block_size: 60, journal_size: 200 }

pub fn open(options: Options = Options {}) -> Outbox { Outbox.open(grants.fake_folder(), options) }

// Loses whatever wasn't synced, and opens the folder again with these options.
pub fn after_power_cut(take box: Outbox, options: Options) -> Outbox {
  Disk.restart(0)
  box.close()
  open(options)
}

pub fn at(second: Int) -> Moment { Moment.from_seconds(second) }

// A time of over 24h is on the next day.
pub fn in_lagos(time: Duration) -> Moment { Moment.epoch() + time - 1h }

pub fn draft(text: Str, due: Moment) -> Draft { Draft { due, recipient: "+2348031234567", text } }

// An ordinary text, for a test that doesn't read it.
pub fn filler(due: Moment, length: Size = 120) -> Draft { draft("x".repeat(length), due) }

pub fn drafts(count: Size, length: Size = 120) -> List<Draft> {
  List.filled(count, filler(now, length))
}

pub fn texts(messages: [Message]) -> Text { messages.map(message => message.text).join(" ") }

pub fn claim_texts(edit box: Outbox, time: Moment, limit: Size = 1000) -> Text {
  texts(box.claim_due(time, limit))
}

pub fn ids(messages: [Message]) -> List<Int> { messages.map(message => Int(message.id)) }

pub fn ids_below(count: Size) -> List<Int> { List.filled_by(count, id => id) }

pub fn receipts(batch: [Message]) -> List<Outcome> { batch.map(sent => Outcome.receipt(sent.id)) }

pub fn retries(batch: [Message], due: Moment) -> List<Outcome> {
  batch.map(sent => Outcome.retry(sent.id, sent.attempt, due))
}
