// Pauses, sending hours and deadlines, by example.
import outbox { CampaignCancelled, CampaignId, Hours, NoRoom, Options, Settings }
import system { FakeDisk }
import ./helpers {
  after_power_cut, alerts, at, claim_texts, draft, in_lagos, open, promo, texts, tiny,
}

with Fs, Disk, FileInfo, FileControl = FakeDisk.new()

fn day_hours() -> Hours { Hours(8h, 20h, offset: 1h) }

test "a paused campaign's texts wait through a power cut, and keep their places" {
  var box = open(each(tiny, Options {}))
  _ = box.accept(promo, [draft("A", at(1)), draft("C", at(3))])
  _ = box.accept(alerts, [draft("B", at(2)), draft("D", at(4))])
  box.pause(promo)
  expect claim_texts(edit box, at(10), 1) == "B"

  box = after_power_cut(box, tiny)
  changes = Disk.changes_tried
  expect box.status(promo) == :active(Settings { is_paused: true })
  box.pause(promo)
  expect Disk.changes_tried == changes and texts(box.uncertain()) == "B"
  box.resume(promo)
  expect box.claim_due(at(10), 9).map(sent => (sent.text, sent.attempt, sent.due))
    == [("A", 1, at(1)), ("C", 1, at(3)), ("D", 1, at(4))]
}

test "hours are judged by the claim's time, and not by a text's" {
  var box = open(each(tiny, Options {}))
  box.set_hours(promo, day_hours())
  _ = box.accept(promo, ["A", "B", "C"].map(text => draft(text, in_lagos(7h))))
  _ = box.accept(alerts, [draft("D", in_lagos(21h))])
  times = [8h - 1s, 8h, 20h - 1s, 20h, 21h, 32h - 1m, 32h]
  expect times.map(time => claim_texts(edit box, in_lagos(time), 1))
    == ["", "A", "B", "", "D", "", "C"]
}

test "hours may run over midnight, and a claim may be earlier than the last" {
  var box = open(tiny)
  box.set_hours(promo, Hours(22h, 6h, offset: 1h))
  _ = box.accept(promo, ["A", "B", "C"].map(text => draft(text, in_lagos(0h))))
  times = [22h, 22h - 1s, 0h, 6h, 6h - 1s]
  expect times.map(time => claim_texts(edit box, in_lagos(time), 1)) == ["A", "", "B", "", "C"]
}

test "a held campaign takes receipts, retries and new texts" {
  var box = open(each(tiny, Options {}))
  box.set_hours(promo, day_hours())
  _ = box.accept(promo, [draft("A", in_lagos(19h)), draft("B", in_lagos(19h))])
  batch = box.claim_due(in_lagos(20h - 1m), 9)
  box.pause(promo)

  box = after_power_cut(box, tiny)
  expect texts(box.uncertain()) == "A B"
  box.settle([:receipt(batch[0].id), :retry(batch[1].id, 1, in_lagos(20h + 4m))])
  _ = box.accept(promo, [draft("C", in_lagos(20h + 1m))])
  box.resume(promo)
  expect claim_texts(edit box, in_lagos(20h + 5m)) == ""
  expect box.claim_due(in_lagos(32h), 9).map(sent => (sent.text, sent.attempt))
    == [("C", 1), ("B", 2)]
}

test "campaigns that share a run are held and released in turn" {
  options = each(Options { max_runs: 2 }, Options { ..tiny, max_runs: 2 })
  var box = open(options)
  for n in 0..30 { _ = box.accept(CampaignId(1 + n % 3), [draft("{n}", at(n))]) }
  box.pause(promo)
  expect claim_texts(edit box, at(9)) == "1 2 4 5 7 8"
  box.pause(alerts)
  expect claim_texts(edit box, at(15)) == "11 14"
  box.resume(promo)
  expect claim_texts(edit box, at(15), 3) == "0 3 6"
  box.pause(promo)
  box.resume(alerts)

  box = after_power_cut(box, options)
  expect claim_texts(edit box, at(20)) == "10 13 16 17 19 20"
  box.resume(promo)
  expect claim_texts(edit box, at(21)) == "9 12 15 18 21"
}

test "each setting takes one small write and leaves the others, and a repeat writes nothing" {
  var box = open(tiny)
  (changes, writes) = (Disk.changes_tried, Disk.write_at.calls.size)
  box.resume(promo)
  for _ in 0..2 {
    box.pause(promo)
    box.set_hours(promo, day_hours())
    box.set_deadline(promo, at(9))
  }

  expect box.status(promo)
    == :active(Settings { is_paused: true, hours: day_hours(), deadline: at(9) })
  expect Disk.changes_tried == changes + 6  // Each write has a sync.
  expect Disk.write_at.calls[writes..].all(call => call.args.data.size <= 128)
}

test "a claim that finds only held texts writes nothing, and needs no room" {
  var box = open(Options { block_size: 60 })
  _ = box.accept(promo, List.filled(9, draft("A", at(0))))
  box.pause(promo)
  Disk.free_bytes = 0
  changes = Disk.changes_tried
  expect claim_texts(edit box, at(9)) == "" and Disk.changes_tried == changes
}

fn read_count() -> Int { Disk.read_at.calls.size + Disk.read_at_yielding.calls.size }

test "held texts aren't read again by later claims, even after a merge, a refusal or a release" {
  var box = open(Options { max_runs: 2, block_size: 200 })
  box.pause(promo)
  _ = box.accept(promo, List.filled(1000, draft("held", at(0))))
  _ = box.accept(alerts, [draft("A", at(1)), draft("B", at(2))])
  expect claim_texts(edit box, at(1)) == "A" and read_count() > 200

  if each(false, true) { _ = box.accept(alerts, [draft("C", at(3))]) }
  if each(false, true) {
    box.pause(alerts)
    expect claim_texts(edit box, at(2)) == ""
    box.resume(alerts)
  }

  if each(false, true) {
    box = after_power_cut(box, Options {})
    Disk.free_space.answer_next(:ok(0))
    expect box.claim_due(at(2), 9) fails NoRoom {}
  }

  before = read_count()
  expect claim_texts(edit box, at(2)) == "B" and read_count() - before < 10
}

test "the first claim at a campaign's deadline cancels it for good" {
  var box = open(each(tiny, Options {}))
  a = box.accept(promo, [draft("A", at(0)), draft("B", at(0)), draft("C", at(0))])
  box.set_deadline(promo, at(50))
  box.set_deadline(promo, at(100))
  expect claim_texts(edit box, at(99), 1) == "A"
  if each(false, true) { box.pause(promo) }
  expect claim_texts(edit box, at(100)) == ""

  box = after_power_cut(box, tiny)
  expect box.status(promo) == :cancelled and claim_texts(edit box, at(99)) == ""
  expect box.accept(promo, [draft("D", at(0))]) fails CampaignCancelled { .. }
  expect box.resume(promo) fails CampaignCancelled { .. }
  expect box.set_deadline(promo, at(200)) fails CampaignCancelled { .. }
  expect texts(box.uncertain()) == "A"
  box.settle([:retry(a, 1, at(0))])
  expect box.uncertain().is_empty() and claim_texts(edit box, at(99)) == ""
}

test "a deadline cancels a campaign that has no texts, unless it's removed first" {
  var box = open(tiny)
  for campaign in [promo, alerts] { box.set_deadline(campaign, at(5)) }
  box.set_deadline(alerts, none)
  expect claim_texts(edit box, at(5), limit: 0) == ""
  box = after_power_cut(box, tiny)
  expect box.status(promo) == :cancelled and box.status(alerts) == :active(Settings {})
}

test "a refused claim cancels nothing, and the deadline can still be moved" {
  var box = open(Options {})
  _ = box.accept(promo, [draft("A", at(0)), draft("B", at(0))])
  box.set_deadline(promo, at(5))
  Disk.free_bytes = 0
  expect box.claim_due(at(5), 9) fails NoRoom {}
  Disk.free_bytes = 1_000_000
  box.set_deadline(promo, at(6))
  expect claim_texts(edit box, at(5)) == "A B"
}
