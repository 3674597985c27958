// What happens to an outbox whose own texts fill its disk.
import io
import outbox { CampaignId, Message, MessageId, NeedsReopening, NoRoom, Options, Outbox }
import system { FakeDisk }
import ./filling {
  cancel_unused_ids, claim_to_the_brim, fill, fill_with_long_runs, free_to_the_brim, send_all,
  until_refused, unused_id,
}
import ./helpers {
  after_power_cut, alerts, draft, drafts, ids, ids_below, now, open, promo, receipts, retries,
}
import ./small_disk { SmallDisk }

with Fs, Disk, FileInfo, FileControl = FakeDisk.new()

const batch_size = 1000
const default_reserve = Options {}.reserve

fn filled_outbox(options: Options = Options {}) -> Outbox {
  Disk.free_bytes = options.reserve + 2_000_000
  var box = open(options)
  expect fill(edit box, drafts(batch_size), [promo, alerts]) >= 5
    and Disk.free_bytes >= options.reserve
  box
}

test "after campaigns have filled the disk, every text that was accepted goes out" {
  set_time_limit(120s)
  var box = filled_outbox(each(Options {}, Options { max_runs: 3 }))
  if each(false, true) { box = after_power_cut(box, Options {}) }
  accepted = Int(box.next_id())
  expect ids(send_all(edit box)) == ids_below(accepted)

  // All of their room can be used again.
  expect fill(edit box, drafts(batch_size), [promo, alerts]) * batch_size >= accepted
}

test "a filled outbox opens after a power cut, and takes a cancel and receipts" {
  set_time_limit(120s)
  var box = filled_outbox()
  claimed = box.claim_due(now, 1000)
  box = after_power_cut(box, Options {})
  expect claimed.size == 1000 and box.uncertain() == claimed
  box.cancel(alerts)
  box.settle(receipts(claimed))
  others = ids_below(Int(box.next_id())).filter(id => id >= 1000 and id / batch_size % 2 == 0)
  expect ids(send_all(edit box)) == others
}

test "a filled outbox still sends each text once, after 300 rounds of claims and retries" {
  set_time_limit(120s)
  var box = filled_outbox(), still_claimed = List<Message>()
  retry_at = each(now - 1s, now)
  for _ in 0..300 {
    batch = box.claim_due(now, 1000) catch NoRoom(_) { break }
    box.settle(retries(batch, retry_at)) catch NoRoom(_) {
      still_claimed = batch
      break
    }
  }

  box.close()
  box = open()
  expect box.uncertain() == still_claimed
  box.settle(receipts(still_claimed))
  expect ids(still_claimed + send_all(edit box)).sorted() == ids_below(Int(box.next_id()))
}

// The runs have more than the reserve, and keep their room until their last texts are claimed.
fn filled_with_long_runs(reserve: Size) -> Outbox {
  Disk.free_bytes = reserve + 3_000_000
  var box = open(Options { reserve })
  fill_with_long_runs(edit box)
  box
}

test "retries that use up the reserve are refused, and sending goes on" {
  set_time_limit(120s)
  var box = filled_with_long_runs(1_500_000), refused = List<Message>()
  while refused.is_empty() {
    batch = box.claim_due(now, 1000)
    expect batch.size == 1000
    box.settle(retries(batch, now + 1h)) catch NoRoom(_) { refused = batch }
  }

  if each(false, true) {
    box = after_power_cut(box, Options {})
    expect box.uncertain() == refused
  }

  box.settle(receipts(refused))
  expect ids(refused + send_all(edit box, now + 1h)).sorted() == ids_below(Int(box.next_id()))
}

test "claims that use up the reserve are refused, and their texts stay waiting" {
  set_time_limit(120s)
  var box = filled_with_long_runs(500_000)
  claimed = claim_to_the_brim(edit box)
  expect box.claim_due(now - 1s, 1000).is_empty()  // Asking needs no room if nothing is due.
  if each(false, true) {
    for _ in 0..3 { box = after_power_cut(box, Options {}) }
    expect box.uncertain() == claimed
  }

  cancel_unused_ids(edit box, 50)
  for sent in claimed { box.settle([:receipt(sent.id)]) }
  all = claimed + send_all(edit box, now + 1h)
  expect all.map(sent => (sent.due, sent.id)).is_sorted()
  expect ids(all).sorted() == ids_below(Int(box.next_id()))
}

test "a claim that only just fits leaves room for 50 cancels and for reopening" {
  var box = open()
  _ = box.accept(promo, drafts(1))
  Disk.free_bytes = 0
  loop {
    _ = box.claim_due(now, 1) catch NoRoom(_) {
      Disk.free_bytes += 10
      continue
    }

    break
  }

  cancel_unused_ids(edit box, 50)
  expect after_power_cut(box, Options {}).uncertain().size == 1
}

test "cancels can't use up the room to reopen and take receipts" {
  set_time_limit(120s)
  var box = filled_with_long_runs(500_000)
  claimed = claim_to_the_brim(edit box)
  expect until_refused(index => box.cancel(unused_id(index))) >= 50
  expect box.cancel(unused_id(0)) succeeds  // This one has nothing to write.
  box = after_power_cut(box, Options {})
  expect box.uncertain() == claimed
  for sent in claimed { box.settle([:receipt(sent.id)]) }
  expect claimed.size + send_all(edit box, now + 1h).size == Int(box.next_id())
}

test "new texts are refused if their merge would eat into the reserve, even for a moment" {
  var box = open(Options { max_runs: 2 })
  for _ in 0..2 { _ = box.accept(promo, drafts(batch_size)) }
  merged_size = Fs.files["run-0"].size + Fs.files["run-1"].size
  Disk.free_bytes = default_reserve + merged_size - 1
  expect box.accept(promo, drafts(1)) fails NoRoom {}
  Disk.free_bytes += 10_000
  expect box.accept(promo, drafts(1)) succeeds
}

test "retries go on when there's no room for the merge that new texts would need" {
  set_time_limit(120s)
  Disk.free_bytes = 2_000_000
  var box = open(Options { max_runs: 8, reserve: 600_000 })
  expect fill(edit box, drafts(batch_size), [promo, alerts]) == 8
  for _ in 0..20 { box.settle(retries(box.claim_due(now, 10), now + 1h)) }
  expect ids(send_all(edit box, now + 1h)).sorted() == ids_below(8 * batch_size)
}

test "a disk that's half free refuses a new text whose merge wouldn't fit, but takes a retry"
    with Disk = SmallDisk { capacity: 200_000_000 } {
  set_time_limit(120s)
  var box = open()
  batch = drafts(10_000)
  for _ in 0..64 { _ = box.accept(promo, batch) }
  expect Disk.capacity - Disk.bytes_written > 100_000_000
  expect box.accept(alerts, drafts(1)) fails NoRoom {}
  box.settle(retries(box.claim_due(now, 1), now))
  expect box.claim_due(now, 2).map(sent => (Int(sent.id), sent.attempt)) == [(0, 2), (1, 1)]
}

test "calls that are given nothing to do need no room, and write nothing" {
  var box = open()
  _ = box.accept(promo, drafts(3))
  Disk.free_bytes = 0
  changes = Disk.changes_tried
  expect box.accept(promo, []) == MessageId(3)
  expect box.settle([]) succeeds
  expect box.claim_due(now, 0).is_empty()
  expect Disk.changes_tried == changes
}

test "a retry of a cancelled text needs no room, unless its call retries another too" {
  var box = open()
  for campaign in [promo, alerts] { _ = box.accept(campaign, drafts(1)) }
  batch = box.claim_due(now, 2)
  box.cancel(promo)
  Disk.free_bytes = 20_000
  expect box.settle(retries(batch, now)) fails NoRoom {}
  expect box.settle(retries(batch[..1], now)) succeeds
  box.close()

  box = open()
  expect box.uncertain().map(sent => (Int(sent.id), sent.campaign)) == [(1, alerts)]
  expect box.claim_due(now + 1h, 1000).is_empty()
}

test "a text is refused if there's room to store it but not to send it" {
  Disk.free_bytes = 2_000_000
  var box = open(Options { reserve: 0 })
  expect box.accept(promo, drafts(1, 900_000)) fails NoRoom {}
  _ = box.accept(promo, drafts(1, 500_000))
  expect send_all(edit box).size == 1
}

test "a disk that doesn't say what's free is used as if it had room" {
  var box = open()
  Disk.free_space.answer_next(:failed(:unsupported))
  expect box.accept(promo, drafts(1)) succeeds
}

test "if the disk fails to say what's free, the call fails like any other and changes nothing" {
  var box = open()
  _ = box.accept(promo, drafts(1))
  box.cancel(alerts)
  Disk.free_space.answer_next(:failed(:other))
  match each(0..4) {
    0 => expect box.accept(promo, drafts(1)) fails io.Error { .. }
    1 => expect box.claim_due(now, 1) fails io.Error { .. }
    2 => expect box.free(alerts) fails io.Error { .. }
    else => expect box.cancel(promo) fails io.Error { .. }
  }

  expect box.uncertain() fails NeedsReopening {}
  box = after_power_cut(box, Options {})
  expect ids(send_all(edit box)) == [0]
}

test "a long journal isn't compacted to make room if its replacement wouldn't fit" {
  var box = open()
  _ = box.accept(promo, drafts(batch_size))
  box.settle(receipts(box.claim_due(now, batch_size - 1)))
  Disk.free_bytes = 10
  expect box.claim_due(now, 1) fails NoRoom {}
  Disk.free_bytes = 1000
  expect box.claim_due(now, 1).size == 1
}

test "nothing is lost while another program has filled the disk" {
  var box = open()
  _ = box.accept(promo, drafts(batch_size))
  claimed = box.claim_due(now, 10)
  Disk.free_bytes = 0
  expect box.accept(promo, drafts(1)) fails NoRoom {}
  expect box.claim_due(now, 10) fails NoRoom {}
  expect box.settle(retries(claimed, now)) fails NoRoom {}
  expect box.settle(receipts(claimed)) fails io.Error { .. }
  box.close()
  expect open() fails io.Error { .. }

  Disk.free_bytes = 1_000_000
  box = open()
  expect box.uncertain() == claimed and ids(claimed + send_all(edit box)) == ids_below(batch_size)
}

test "a release is refused, and needs no reopening, while another program has filled the disk" {
  var box = open()
  box.pause(promo)
  Disk.free_bytes = 0
  expect box.resume(promo) fails NoRoom {}
  Disk.free_bytes = 128
  expect box.resume(promo) succeeds
}

// This is README.md's rule.
fn reserve_for(unsettled: Size, text_bytes: Size) -> Size {
  1_000_000 + unsettled * (3 * text_bytes + 300)
}

// Each of these 160 characters takes four bytes, which is the most that one can.
const widest_draft = draft("🎉".repeat(160), now)
const widest_size = widest_draft.recipient.size + widest_draft.text.size

expect reserve_for(10_000, widest_size) <= default_reserve <= 64_000_000

test "a reserve that's sized by the rule has room to claim, reopen and retry that many texts" {
  set_time_limit(120s)
  (unsettled, limit) = each((10_000, 10_000), (10_000, 100), (100, 100), (100, 1))
  options = Options { reserve: reserve_for(unsettled, widest_size) }
  var box = open(options)
  _ = box.accept(promo, List.filled(unsettled + 1, widest_draft))
  Disk.free_bytes = options.reserve

  for _ in 0..unsettled / limit { expect box.claim_due(now, limit).size == limit }
  box = after_power_cut(box, Options {})
  expect box.uncertain().size == unsettled
  box.settle(retries(box.uncertain(), now))
  expect box.claim_due(now, unsettled).size == unsettled
}

fn in_order(messages: [Message]) -> Bool { messages.map(sent => (sent.due, sent.id)).is_sorted() }

test "when held texts have filled the disk, others go out, and then so do they" {
  set_time_limit(120s)
  Disk.free_bytes = 12_000_000
  options = Options { reserve: 1_500_000, max_runs: 8 }
  var box = open(options), batch = drafts(batch_size), batches = 0
  for second, edit each in batch { each.due = now + 1s * second }
  loop {
    _ = box.accept(CampaignId(1 + Int(batches % 10 == 9)), batch) catch NoRoom(_) { break }
    batches += 1
  }

  all = ids_below(batches * batch_size)
  box.pause(promo)
  others = send_all(edit box, now + 1000s)
  expect batches >= 20 and ids(others).sorted() == all.filter(id => id / batch_size % 10 == 9)

  box = after_power_cut(box, options)
  box.resume(promo)
  held = send_all(edit box, now + 1000s)
  expect in_order(held) and ids(held).sorted() == all.filter(id => id / batch_size % 10 != 9)
  expect box.accept(CampaignId(1 + Int(batches % 10 == 9)), batch) succeeds
}

test "pauses can't use up the room to send other texts, or to resume" {
  set_time_limit(120s)
  Disk.free_bytes = 500_000
  var box = open(Options { reserve: 0 })
  for count in [100, 1] { _ = fill(edit box, drafts(count, 500)) }
  paused = until_refused(index => box.pause(unused_id(index)))
  expect paused >= 40
  first = box.claim_due(now, 100)
  expect first.size == 100

  // Moving a deadline takes no more of the snapshot, so it can use up all that's spare.
  box.resume(unused_id(0))
  for moves in 0..10_000 {
    box.set_deadline(unused_id(0), now + 1h + 1s * moves) catch NoRoom(_) {
      expect moves > 0
      break
    }
  }

  expect box.set_deadline(unused_id(0), now) fails NoRoom {}
  for campaign in 0..paused { box.resume(unused_id(campaign)) }
  box = after_power_cut(box, Options {})
  box.settle(receipts(first))
  expect ids(first + send_all(edit box)) == ids_below(Int(box.next_id()))
}

test "a claim needs no more room however many campaigns it holds back or cancels" {
  set_time_limit(120s)
  var box = open()
  _ = box.accept(promo, drafts(2))
  for campaign in 0..1000 {
    box.pause(unused_id(campaign))
    if campaign % 2 == 0 { box.set_deadline(unused_id(campaign), now + 1s) }
  }

  box = after_power_cut(box, Options {})
  Disk.free_bytes = 0
  loop {
    box.settle(receipts(box.claim_due(now, 1))) catch NoRoom(_) {
      Disk.free_bytes += 1000
      continue
    }

    break
  }

  expect ids(send_all(edit box, now + 1s)) == [1]
  expect after_power_cut(box, Options {}).status(unused_id(0)) == :cancelled
}

test "a free that only just fits leaves room for 50 cancels, for reopening and for sending" {
  set_time_limit(120s)
  var box = open()
  _ = box.accept(promo, drafts(1, 60_000))
  box.cancel(alerts)
  Disk.free_bytes = 0
  expect box.free(promo) succeeds  // This one has nothing to write.
  loop {
    box.free(alerts) catch NoRoom(_) {
      expect box.status(alerts) == :cancelled
      Disk.free_bytes += 100
      continue
    }

    break
  }

  if each(false, true) {
    cancel_unused_ids(edit box, 50)
    expect after_power_cut(box, Options {}).status(alerts) is :active(_)
  } else {
    expect ids(send_all(edit box)) == [0]
  }
}

test "freeing one id again and again can't use up the room to cancel or to send" {
  set_time_limit(120s)
  Disk.free_bytes = 500_000
  var box = open(Options { reserve: 0 })
  _ = fill(edit box, drafts(10, 500))
  expect free_to_the_brim(edit box, alerts) >= 50
  cancel_unused_ids(edit box, 49)
  if each(false, true) { box = after_power_cut(box, Options {}) }
  expect ids(send_all(edit box)) == ids_below(Int(box.next_id()))
  expect box.free(alerts) succeeds
}

test "cancelled texts give their room back, even if their id is freed and held again at once" {
  set_time_limit(120s)
  var box = filled_with_long_runs(500_000)
  box.pause(promo)
  expect box.claim_due(now, 1).is_empty()
  expect box.accept(alerts, drafts(2 * batch_size)) fails NoRoom {}

  // No claim sees the campaign between its two pauses.
  box.cancel(promo)
  box.free(promo)
  box.pause(promo)
  expect box.claim_due(now, 1).is_empty()
  expect box.accept(alerts, drafts(2 * batch_size)) succeeds
}
