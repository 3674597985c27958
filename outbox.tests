import system { FakeDisk }
import ./tests/helpers {
  after_power_cut, alerts, at, claim_texts, draft, drafts, now, open, promo, receipts, retries,
  texts, tiny,
}

with Fs, Disk, FileInfo, FileControl = FakeDisk.new()

// Accepts a message for each word. The word "b5" is a message with that text, due at second 5.
fn Outbox.add(edit self, words: Str, campaign: CampaignId = promo) {
  _ = @accept(campaign, words.words().map(word => {
    draft(word, at(word[1..].to_int() else panic("a word ends in its due time")))
  }))
}

fn run_file_count() -> Int { Fs.files.count((name, _) => name.starts_with("run-")) }

test "messages come out by time, then by acceptance, and never early" {
  var box = open(each(tiny, Options {}))
  box.add("a9 b5 c5 d1")
  box.add("e5 f0", alerts)
  expect claim_texts(edit box, at(-1)) == ""
  expect texts(box.claim_due(at(5) - 1us, 9)) == "f0 d1"
  expect claim_texts(edit box, at(5), limit: 0) == ""
  expect claim_texts(edit box, at(5), limit: 2) == "b5 c5"
  box.add("g2")
  expect claim_texts(edit box, at(99)) == "g2 e5 a9"
}

test "the earliest and latest times, an empty text and a very long one are all kept" {
  var box = open(tiny)
  (first, last) = (at(0) - forever, at(0) + forever)
  long = "₦".repeat(50_000)
  extremes = [
    Draft { due: last, recipient: "", text: "" },
    Draft { due: first, recipient: "Adé", text: long },
  ]

  _ = box.accept(CampaignId(Int.min_value()), extremes)
  box = after_power_cut(box, tiny)
  expect box.claim_due(last, 9).map(each => (each.due, each.text)) == [(first, long), (last, "")]
}

test "ids go on from where they were before a crash" {
  var box = open(tiny)
  box.add("a2 b1")
  expect box.accept(promo, []) == MessageId(2)
  box = after_power_cut(box, tiny)
  expect box.next_id() == MessageId(2)
  box.add("c1")
  expect box.claim_due(at(9), 9).map(each => Int(each.id)) == [1, 2, 0]
}

test "a claimed message is uncertain after every crash, and isn't handed out again" {
  options = each(tiny, Options {})
  var box = open(options)
  box.add("a2 b1 c3 d4")
  expect claim_texts(edit box, at(2)) == "b1 a2"
  expect box.uncertain().is_empty()
  box = after_power_cut(box, options)
  expect claim_texts(edit box, at(3)) == "c3"
  expect texts(box.uncertain()) == "b1 a2"
  box = after_power_cut(box, options)
  expect texts(box.uncertain()) == "b1 a2 c3"
  expect claim_texts(edit box, at(9)) == "d4"
}

test "asking when nothing is due writes nothing" {
  var box = open(Options { block_size: 60 })
  box.add("a5 b6 c7 d8")
  changes = Disk.changes_tried
  expect claim_texts(edit box, at(4)) == "" and Disk.changes_tried == changes
}

test "a batch whose record couldn't be synced isn't handed out, and the outbox stops" {
  var box = open(Options {})
  box.add("a1")
  Disk.sync_yielding.answer_next(:failed(:other))
  expect claim_texts(edit box, at(1)) fails io.Error { .. }
  expect claim_texts(edit box, at(1)) fails NeedsReopening {}
  expect box.add("b1") fails NeedsReopening {}
  expect box.uncertain() fails NeedsReopening {}
}

test "after a failed sync, even a call with nothing to write asks for reopening" {
  var box = open()
  box.cancel(alerts)
  Disk.syncs_before_failure = 0
  expect box.pause(promo) fails io.Error { .. }
  Disk.syncs_before_failure = none

  changes = Disk.changes_tried
  expect box.next_id() fails NeedsReopening {}
  expect box.settle([]) fails NeedsReopening {}
  expect box.status(promo) fails NeedsReopening {}
  expect box.resume(promo) fails NeedsReopening {}
  expect box.free(promo) fails NeedsReopening {}
  expect box.cancel(alerts) fails NeedsReopening {}
  expect box.accept(alerts, []) fails NeedsReopening {}
  expect box.set_hours(alerts, none) fails NeedsReopening {}
  expect box.set_deadline(alerts, none) fails NeedsReopening {}
  expect Disk.changes_tried == changes
}

test "a long batch isn't handed out until the record after its own is synced too" {
  var box = open(Options {})
  _ = box.accept(promo, [Draft { due: at(1), recipient: "", text: "x".repeat(200_000) }])
  Disk.syncs_before_failure = 1
  expect claim_texts(edit box, at(1)) fails io.Error { .. }
  Disk.syncs_before_failure = none
  box = after_power_cut(box, Options {})
  expect box.uncertain().size == 1 and claim_texts(edit box, at(1)) == ""
}

test "the outbox opens after a power cut that leaves part of a claim as zeros" {
  // With this file number, zeros have a valid header's checksum at byte 22,595 of the journal.
  Random.below.answer_next(82_739)
  var box = open(Options {})
  _ = box.accept(promo, [Draft { due: at(1), recipient: "", text: "x".repeat(200_000) }])
  Disk.power_loss_after = 1  // The record is written, but not synced.
  expect claim_texts(edit box, at(1)) fails io.Error { .. }
  Disk.restart(each(0..12))
  box.close()
  box = open(tiny)
  expect box.uncertain().size + box.claim_due(at(1), 9).size == 1
}

test "a folder can only be open once at a time" {
  box = open(tiny)
  expect open(tiny) fails InUse {}
  box.close()
  expect open(tiny) succeeds
}

fn failure_text<E: Shown>(call: fn() fails E) -> Text? {
  call() catch failure { return "{failure}" }
  none
}

test "a refusal says what's wrong" {
  var box = open()
  box.cancel(CampaignId(-3))
  expect failure_text(() => open().close()) == "the outbox is already open"
  expect failure_text(() => box.settle([:receipt(MessageId(7))])) == "message 7 isn't claimed"
  expect failure_text(() => box.pause(CampaignId(-3))) == "campaign -3 has been cancelled"
}

test "a lost journal is reported, and the runs are kept" {
  var box = open(tiny)
  box.add("a1 b2 c3 d4")
  box.close()
  grants.fake_folder().remove("journal")
  if each(false, true) { grants.fake_folder().remove(marker_name) }
  expect open(tiny) fails Damaged { file: "journal", .. }
  expect run_file_count() == 1
}

test "a run's file is removed once it has all been claimed" {
  var box = open(tiny)
  box.add("a1 b2 c3 d4")
  _ = claim_texts(edit box, at(9))
  if each(false, true) { box = after_power_cut(box, tiny) }
  expect claim_texts(edit box, at(9)) == "" and run_file_count() == 0
}

test "files that aren't the outbox's are left alone, even if their names are like a run's" {
  strays = ["notes.txt", "run-007", "run-x"]
  for name in strays { io.save("./{name}", name) }
  var box = open()
  _ = box.accept(promo, drafts(1000))
  expect box.claim_due(now, 1000).size == 1000 and Fs.files.has("run-0")
  box.close()

  box = open()
  expect box.claim_due(now, 1000).is_empty() and not Fs.files.has("run-0")
  for name in strays { expect io.read("./{name}") == name.bytes }
}

test "a power cut doesn't bring back a removed run, whose room may have been used since" {
  var box = open(Options { block_size: 60 })
  box.add("a1 b2 c3 d4")
  for _ in 0..2 { _ = claim_texts(edit box, at(9)) }
  Disk.restart(each(0..4))
  expect run_file_count() == 0
}

test "a message with a receipt is neither uncertain nor sent again" {
  var box = open(tiny)
  box.add("a1 b2")
  batch = box.claim_due(at(9), 9)
  box.settle([:receipt(batch[0].id)])
  box = after_power_cut(box, tiny)
  expect texts(box.uncertain()) == "b2" and claim_texts(edit box, at(99)) == ""
}

test "a retry waits for its new time, and keeps its place in the order of acceptance" {
  options = each(tiny, Options {})
  var box = open(options)
  box.add("a2 b7 c1")
  batch = box.claim_due(at(2), 9)
  box.settle(retries(batch, at(7)))
  if each(false, true) { box = after_power_cut(box, options) }
  expect box.uncertain().is_empty() and claim_texts(edit box, at(6)) == ""
  again = box.claim_due(at(7), 9)
  expect texts(again) == "a2 b7 c1" and again.map(sent => sent.attempt) == [2, 1, 2]
}

test "an uncertain message is settled like any other" {
  var box = open(tiny)
  box.add("a1 b2 c3")
  batch = box.claim_due(at(9), 9)
  box = after_power_cut(box, tiny)
  box.settle([:receipt(batch[0].id), :retry(batch[1].id, 1, at(0))])
  expect claim_texts(edit box, at(9)) == "b2"
  expect texts(box.uncertain()) == "c3"
}

test "outcomes that name an unclaimed message, or one message twice, change nothing" {
  var box = open(tiny)
  box.add("a1 b2 c9")
  _ = claim_texts(edit box, at(2))
  box.settle([:receipt(MessageId(0))])
  id = MessageId(each(0..4))  // These are settled, repeated, waiting and unknown.
  expect box.settle([:retry(MessageId(1), 1, at(0)), :retry(id, 1, at(0))]) fails NotClaimed { .. }
  expect claim_texts(edit box, at(9)) == "c9"
  expect texts(after_power_cut(box, tiny).uncertain()) == "b2 c9"
}

test "a failure that's reported again during the next attempt doesn't send a third" {
  var box = open(tiny)
  box.add("a0")
  first = box.claim_due(at(0), 9)[0]
  report = Outcome.retry(first.id, first.attempt, at(5))
  box.settle([report])
  expect claim_texts(edit box, at(5)) == "a0"
  expect box.settle([report]) fails NotClaimed { .. }
  expect claim_texts(edit box, at(99)) == ""
}

fn Outbox.refused_id(edit self, outcomes: [Outcome]) -> MessageId? {
  @settle(outcomes) catch NotClaimed(refusal) { return refusal.id }
  none
}

test "a retry of any attempt but the claimed one is refused, with the rest of its call" {
  var box = open(each(tiny, Options {}))
  box.add("a0 b0")
  [a, b] = box.claim_due(at(0), 9).map(sent => sent.id) else panic("both are due")
  box.settle([:retry(a, 1, at(5))])
  expect box.claim_due(at(5), 9).map(sent => (sent.id, sent.attempt)) == [(a, 2)]

  expect box.refused_id([:receipt(b), :retry(a, 1, at(5))]) == a
  expect box.ledger.claimed.has(a)
    and box.ledger.claimed.has(b)
    and claim_texts(edit box, at(99)) == ""
  expect box.refused_id([:retry(a, 3, at(5))]) == a

  box.settle([:retry(a, 2, at(9))])
  expect claim_texts(edit box, at(8)) == ""
  expect box.claim_due(at(9), 9).map(sent => (sent.id, sent.attempt)) == [(a, 3)]
}

test "a late receipt is refused while a retry is waiting, and doesn't stop it" {
  var box = open(tiny)
  box.add("a0")
  id = box.claim_due(at(0), 9)[0].id
  box.settle([:retry(id, 1, at(5))])
  expect box.refused_id([:receipt(id)]) == id
  expect claim_texts(edit box, at(5)) == "a0"
}

test "an uncertain attempt stays listed after a retry of an earlier one, until its receipt" {
  options = each(tiny, Options {})
  var box = open(options)
  box.add("a0")
  id = box.claim_due(at(0), 9)[0].id
  box.settle([:retry(id, 1, at(5))])
  second = box.claim_due(at(5), 9)
  box = after_power_cut(box, options)
  expect box.uncertain() == second and second[0].attempt == 2
  expect box.settle([:retry(id, 1, at(5))]) fails NotClaimed { .. }
  expect box.uncertain() == second

  box.settle([:receipt(id)])
  expect box.uncertain().is_empty() and claim_texts(edit box, at(99)) == ""
  box = after_power_cut(box, options)
  expect claim_texts(edit box, at(99)) == ""
}

test "the journal doesn't grow with the number of messages sent" {
  var box = open(tiny)
  for _ in 0..100 {
    box.add("a1 b2 c3")
    box.settle(receipts(box.claim_due(at(9), 9)))
  }

  expect grants.fake_folder().readable.read("journal").size < 1000
}

test "what's held in memory doesn't grow with the number of small batches" {
  set_time_limit(120s)
  options = Options { max_runs: 4, block_size: 200, journal_size: 500 }
  var box = open(options)
  for batch in 0..1000 {
    box.add("a{batch % 7}")
    expect box.readers.size <= 4 and box.ledger.runs.size <= 4 and box.spent_runs.is_empty()

    // Opening reads all of the journal, and its snapshot has the runs that have no file.
    expect bytes.encode(box.ledger).size < 1000 and io.read("journal").size < 2500
  }

  expect after_power_cut(box, options).claim_due(at(9), 9999).size == 1000
}

test "runs are merged to stay within the limit, and what was claimed from them stays claimed" {
  options = each(tiny, Options { max_runs: 2 })
  var box = open(options)
  box.add("a1 b2 c5 d9")
  expect claim_texts(edit box, at(1)) == "a1"
  for words in ["e5 f3", "g8", "h5 i4 j6 k7", "l5", "m2 n9"] {
    box.add(words)
    expect box.readers.size <= box.options.max_runs and run_file_count() <= box.options.max_runs
  }

  box = after_power_cut(box, options)
  expect claim_texts(edit box, at(9)) == "b2 m2 f3 i4 c5 e5 h5 l5 j6 k7 g8 d9 n9"
}

test "with only three runs, adding a batch doesn't keep rewriting half of the outbox" {
  set_time_limit(120s)
  var box = open(Options { max_runs: 3, block_size: 1000 })
  long = Draft { due: at(1), recipient: "", text: "x".repeat(1000) }
  for _ in 0..200 { _ = box.accept(promo, [long]) }
  written = Disk.write_at.calls.sum(call => call.args.data.size)
  expect written < 25 * 200 * 1000
}

test "an outbox can be reopened with a lower limit and another block size" {
  var box = open(Options { block_size: 1 })
  for words in ["a6", "b5", "c4", "d3", "e2"] { box.add(words) }
  box.close()
  box = open(Options { max_runs: 2 })
  box.add("f1")
  expect box.readers.size == 2 and claim_texts(edit box, at(9)) == "f1 e2 d3 c4 b5 a6"
}

test "a cancelled campaign releases nothing more, and others go on" {
  options = each(tiny, Options {})
  var box = open(options)
  box.add("a1 b2 c3 d4")
  box.add("x2 y5", alerts)
  expect claim_texts(edit box, at(1)) == "a1"
  box.cancel(promo)
  if each(false, true) { box = after_power_cut(box, options) }
  expect box.add("e1") fails CampaignCancelled { .. }
  expect claim_texts(edit box, at(9), limit: 2) == "x2 y5" and claim_texts(edit box, at(9)) == ""
}

test "a cancelled campaign's claimed messages are still reported, but can't be sent again" {
  var box = open(tiny)
  box.add("a1")
  batch = box.claim_due(at(1), 9)
  box.cancel(promo)
  box = after_power_cut(box, tiny)
  expect box.uncertain() == batch
  box.settle([:retry(batch[0].id, 1, at(1))])
  expect box.uncertain().is_empty() and claim_texts(edit box, at(9)) == ""
}

test "cancelling takes one small write, even if the journal is due for compaction" {
  var box = open(tiny)
  box.add("a1 ".repeat(2000))
  _ = claim_texts(edit box, at(1), limit: 100)
  expect box.journal.is_long(tiny.journal_size)
  changes = Disk.changes_tried
  box.cancel(promo)
  box.cancel(promo)
  expect Disk.changes_tried == changes + 2  // These are the write and its sync.
  expect Disk.write_at.calls.last() is some(call) and call.args.data.size <= 64
}

test "a cancelled campaign's space is freed before it would have been due" {
  var box = open(tiny)
  box.add("x5", alerts)
  box.add("a9 b9 c9 d9")
  box.cancel(promo)
  expect run_file_count() == 1
  for _ in 0..2 { expect claim_texts(edit box, at(0)) == "" }
  expect run_file_count() == 0
}

test "a merge drops cancelled messages, even if that leaves nothing" {
  var box = open(tiny)
  for _ in 0..3 { box.add("a9 b9 c9 d9") }
  box.cancel(promo)
  box.add("x5", alerts)
  expect run_file_count() == 0
  box = after_power_cut(box, tiny)
  expect claim_texts(edit box, at(9)) == "x5"
}

test "a damaged run stops claims, but uncertain messages can still be listed and receipted" {
  var box = open(tiny)
  box.add("a1 b2 c3 d4")
  _ = claim_texts(edit box, at(1))
  box.close()
  var contents = io.read("run-0")
  contents[20] ^= 1
  io.save("run-0", contents)

  box = open(tiny)
  expect texts(box.uncertain()) == "a1"
  box.settle([:receipt(MessageId(0))])
  report = claim_texts(edit box, at(9)) catch Damaged(damage) { "{damage}" }
  expect report == "the outbox's file run-0 is missing or damaged at byte 0"
}
