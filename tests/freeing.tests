// Using a cancelled campaign's id again, by example.
import io
import outbox {
  CampaignCancelled, CampaignId, Hours, Message, MessageId, Options, Outbox, Settings, Status,
}
import system { FakeDisk }
import ./helpers {
  after_power_cut, alerts, at, claim_texts, draft, in_lagos, open, receipts, texts, tiny,
}

with Fs, Disk, FileInfo, FileControl = FakeDisk.new()

const offer = CampaignId(1)
const unused = Status.active(Settings {})

// Claims what's due, and receipts it.
fn send(edit box: Outbox, now: Moment) -> List<Message> {
  batch = box.claim_due(now, 1000)
  box.settle(receipts(batch))
  batch
}

test "a cancelled id is refused until it's freed" {
  var box = open(each(tiny, Options {}))
  box.cancel(offer)
  expect box.accept(offer, [draft("A", at(5))]) fails CampaignCancelled { .. }
  box.free(offer)
  expect box.status(offer) == unused
  _ = box.accept(offer, [draft("A", at(5))])
  expect claim_texts(edit box, at(4)) == ""
  expect box.claim_due(at(5), 1000).map(sent => (sent.text, sent.attempt)) == [("A", 1)]
}

test "an id that its deadline cancelled is freed without its old settings" {
  var box = open(each(tiny, Options {}))
  box.set_hours(offer, Hours(8h, 20h, offset: 1h))
  box.set_deadline(offer, in_lagos(20h))
  a = box.accept(offer, [draft("A", in_lagos(9h))])
  expect texts(send(edit box, in_lagos(9h))) == "A"
  box.pause(offer)
  expect claim_texts(edit box, in_lagos(20h)) == "" and box.status(offer) == :cancelled
  box.free(offer)

  box = after_power_cut(box, tiny)
  expect box.status(offer) == unused
  expect box.accept(offer, [draft("B", in_lagos(21h))]) == MessageId(Int(a) + 1)
  expect claim_texts(edit box, in_lagos(21h)) == "B"
}

test "freeing an id that isn't cancelled changes nothing, and writes nothing" {
  var box = open(tiny)
  box.pause(alerts)
  box.set_deadline(alerts, at(100))
  _ = box.accept(alerts, [draft("A", at(0))])
  changes = Disk.changes_tried
  for campaign in [alerts, CampaignId(9)] { box.free(campaign) }
  expect Disk.changes_tried == changes
  expect box.status(alerts) == :active(Settings { is_paused: true, deadline: at(100) })
  expect claim_texts(edit box, at(10)) == ""
  box.resume(alerts)
  expect claim_texts(edit box, at(10)) == "A"
}

test "freeing an id doesn't stop a deadline that no claim has acted on" {
  var box = open(tiny)
  box.set_deadline(offer, at(-5))
  _ = box.accept(offer, [draft("A", at(-9))])
  changes = Disk.changes_tried
  box.free(offer)
  expect Disk.changes_tried == changes
  expect claim_texts(edit box, at(0)) == "" and box.status(offer) == :cancelled
}

test "freeing an id leaves other campaigns alone, even those that share its run" {
  options = each(Options { max_runs: 2 }, Options { ..tiny, max_runs: 2 })
  var box = open(options)
  box.pause(alerts)
  _ = box.accept(alerts, [draft("X", at(1))])
  _ = box.accept(offer, [draft("A", at(2))])
  _ = box.accept(CampaignId(3), [draft("Y", at(1000))])
  expect texts(send(edit box, at(2))) == "A"
  for campaign in [offer, CampaignId(4)] { box.cancel(campaign) }
  box.free(offer)
  _ = box.accept(offer, [draft("B", at(0))])

  box = after_power_cut(box, options)
  expect box.status(CampaignId(4)) == :cancelled
  expect claim_texts(edit box, at(2)) == "B"
  box.resume(alerts)
  expect claim_texts(edit box, at(1000)) == "X Y"
}

test "an id can be cancelled and freed a thousand times" {
  set_time_limit(120s)
  var box = open(each(tiny, Options {}))
  for round in 0..1000 {
    _ = box.accept(offer, [draft("{round}", at(0))])
    expect send(edit box, at(0)).map(sent => (sent.text, Int(sent.id))) == [("{round}", round)]
    box.cancel(offer)
    expect box.accept(offer, [draft("late", at(0))]) fails CampaignCancelled { .. }
    box.free(offer)
  }

  box = after_power_cut(box, tiny)
  expect io.read("journal").size < 200
}

test "freeing takes one small write, even if the journal is due for compaction" {
  var box = open(tiny)
  campaign = CampaignId(Int.min_value())
  _ = box.accept(campaign, List.filled(2000, draft("A", at(0))))
  _ = box.claim_due(at(0), 100)
  box.cancel(campaign)
  changes = Disk.changes_tried
  for _ in 0..2 { box.free(campaign) }
  expect Disk.changes_tried == changes + 2  // These are the write and its sync.
  expect Disk.write_at.calls.last() is some(call) and call.args.data.size <= 64
}

test "a power cut at any point in freeing leaves the id cancelled or free" {
  Disk.garbles_torn_writes = each(false, true)
  var box = open(tiny)
  box.cancel(offer)
  Disk.power_loss_after = each(0..=2)
  is_done = {
    box.free(offer)
    true
  } catch io.Error(_) {
    false
  }

  Disk.power_loss_after = -1
  Disk.restart(each(0..12))
  box.close()

  box = open(tiny)
  expect box.status(offer) == unused or (box.status(offer) == :cancelled and not is_done)
  box.free(offer)
  _ = box.accept(offer, [draft("A", at(0))])
  expect claim_texts(edit box, at(0)) == "A"
}

test "texts that were waiting when their campaign was cancelled never go out" {
  var box = open(each(tiny, Options {}, Options { max_runs: 2 }))
  _ = box.accept(alerts, [draft("X", at(1))])
  _ = box.accept(offer, [draft("A", at(2)), draft("B", at(9))])
  _ = box.accept(alerts, [draft("Y", at(3))])
  if each(false, true) {
    box.cancel(offer)
  } else {
    box.set_deadline(offer, at(0))
    expect claim_texts(edit box, at(0)) == ""
  }

  box.free(offer)
  _ = box.accept(offer, [draft("C", at(2))])
  for _ in 0..each(0..=2) { box = after_power_cut(box, tiny) }
  expect claim_texts(edit box, at(99)) == "X C Y"
}

test "a text that was claimed before the cancel is still reported, but a retry doesn't send it" {
  var box = open(tiny)
  a = box.accept(offer, [draft("A", at(0))])
  expect claim_texts(edit box, at(0)) == "A"
  box.cancel(offer)
  box.free(offer)
  b = box.accept(offer, [draft("B", at(0))])
  expect claim_texts(edit box, at(0)) == "B"
  if each(false, true) {
    box = after_power_cut(box, tiny)
    expect texts(box.uncertain()) == "A B"
  }

  box.settle([:retry(a, 1, at(0)), :retry(b, 1, at(0))])
  expect box.uncertain().is_empty()
  expect box.claim_due(at(0), 1000).map(sent => (sent.text, sent.attempt)) == [("B", 2)]
}
