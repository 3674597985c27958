// Pauses, sending hours and deadlines, by example.
import grants
import outbox { CampaignCancelled, CampaignId, Draft, Message, NoRoom, Options, Outbox, Settings }
import system { FakeDisk }
import ./pair { tiny }

with Fs, Disk, FileInfo, FileControl = FakeDisk.new()

const promo = CampaignId(1)
const alerts = CampaignId(2)

fn open(options: Options = tiny) -> Outbox { Outbox.open(grants.fake_folder(), options) }

fn after_power_cut(take box: Outbox, options: Options = tiny) -> Outbox {
  Disk.restart(0)
  box.close()
  open(options)
}

fn at(second: Int) -> Moment { Moment.from_seconds(second) }

fn draft(text: Str, due: Moment) -> Draft { Draft { due, recipient: "+2348031234567", text } }

fn texts(messages: [Message]) -> Text { messages.map(message => message.text).join(" ") }

fn claim_texts(edit box: Outbox, now: Moment, limit: Size = 1000) -> Text {
  texts(box.claim_due(now, limit))
}

test "the first claim at a campaign's deadline cancels it for good" {
  var box = open(each(tiny, Options {}))
  a = box.accept(promo, [draft("A", at(0)), draft("B", at(0)), draft("C", at(0))])
  box.set_deadline(promo, at(50))
  box.set_deadline(promo, at(100))
  expect claim_texts(edit box, at(99), 1) == "A"
  expect claim_texts(edit box, at(100)) == ""

  box = after_power_cut(box)
  expect box.status(promo) == :cancelled and claim_texts(edit box, at(99)) == ""
  expect box.accept(promo, [draft("D", at(0))]) fails CampaignCancelled { .. }
  expect box.set_deadline(promo, at(200)) fails CampaignCancelled { .. }
  expect texts(box.uncertain()) == "A"
  box.settle([:retry(a, 1, at(0))])
  expect box.uncertain().is_empty() and claim_texts(edit box, at(99)) == ""
}

test "a deadline cancels a campaign that has no texts, unless it's removed first" {
  var box = open()
  for campaign in [promo, alerts] { box.set_deadline(campaign, at(5)) }
  box.set_deadline(alerts, none)
  expect claim_texts(edit box, at(5), limit: 0) == ""
  box = after_power_cut(box)
  expect box.status(promo) == :cancelled and box.status(alerts) == :active(Settings {})
}

test "a refused claim cancels nothing, and the deadline can still be moved" {
  var box = open(Options {})
  _ = box.accept(promo, [draft("A", at(0)), draft("B", at(0))])
  box.set_deadline(promo, at(5))
  Disk.free_bytes = 0
  expect box.claim_due(at(5), 9) fails NoRoom {}
  Disk.free_bytes = 1_000_000
  box.set_deadline(promo, at(6))
  expect claim_texts(edit box, at(5)) == "A B"
}
