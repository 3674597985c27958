// What an outbox still has room for, once calls of one kind have been made until they're refused.
import outbox { CampaignId, Draft, NoRoom, Options, Outbox, Outcome }
import system { FakeDisk }
import ./helpers { drafts, now, open, promo }
import ./small_disk { SmallDisk }

with Fs, Disk, FileInfo, FileControl = FakeDisk.new()

// A disk of about this size, which counts either bytes or blocks of 4 KB.
fn disk_near(capacity: Size) -> SmallDisk {
  SmallDisk { capacity: capacity + each(0, 4096, 9000), block: each(1, 4096) }
}

// Makes a call again and again, numbered from 0, and returns how many there was room for.
fn until_refused<E>(call: fn(Size) fails NoRoom | E) -> Size fails E {
  var count = 0
  loop {
    call(count) catch NoRoom(_) { return count }
    count += 1
  }
}

fn fill(edit box: Outbox, batch: [Draft]) {
  expect until_refused(_ => { _ = box.accept(promo, batch) }) > 0
}

// Each run keeps its room until its late text is claimed.
fn fill_with_long_runs(edit box: Outbox) {
  var batch = drafts(1000)
  batch[0].due = now + 1h
  fill(edit box, batch)
}

fn claim_to_the_brim(edit box: Outbox) {
  for limit in [1000, 100, 1] {
    _ = until_refused(_ => {
      batch = box.claim_due(now, limit)
      expect batch.size == limit
    })
  }
}

fn move_deadline_to_the_brim(edit box: Outbox) {
  expect until_refused(moves => box.set_deadline(promo, now + 2h + 1s * moves)) > 1000
}

fn cancel_unused_ids(edit box: Outbox, count: Size) {
  for index in 0..count { box.cancel(CampaignId(Int.min_value() + index)) }
}

test "pauses leave room for 50 cancels" with Disk = disk_near(4_000_000) {
  set_time_limit(120s)
  var box = open(Options { reserve: 1_000_000 })
  fill_with_long_runs(edit box)
  claim_to_the_brim(edit box)
  _ = until_refused(index => box.pause(CampaignId(100 + index)))
  box.cancel(promo)
  cancel_unused_ids(edit box, 49)
}

test "moving a deadline leaves room for 50 cancels" with Disk = disk_near(3_500_000) {
  set_time_limit(120s)
  var box = open(Options { reserve: 500_000 })
  fill_with_long_runs(edit box)
  move_deadline_to_the_brim(edit box)
  box.cancel(promo)
  cancel_unused_ids(edit box, 49)
}

test "a campaign is released and sent after its deadline has been moved to the brim"
    with Disk = disk_near(4_096_000) {
  set_time_limit(120s)
  var box = open(Options { reserve: 500_000 }), sent = List<Int>()
  box.pause(promo)
  fill(edit box, drafts(1000))
  move_deadline_to_the_brim(edit box)
  box.resume(promo)
  box.set_deadline(promo, none)
  loop {
    batch = box.claim_due(now, 100)
    if batch.is_empty() { break }
    box.settle(batch.map(message => Outcome.receipt(message.id)))
    sent.append(batch.map(message => Int(message.id)))
  }

  expect sent == List.filled_by(Int(box.next_id()), id => id)
}

test "a campaign is resumed after claims and cancels to the brim" with Disk = disk_near(4_124_672) {
  set_time_limit(120s)
  var box = open(Options { reserve: 1_000_000 })
  _ = box.accept(promo, drafts(15_000))
  box.pause(CampaignId(2))
  claim_to_the_brim(edit box)
  expect until_refused(index => box.cancel(CampaignId(100 + index))) >= 50
  if each(false, true) {
    box.close()
    box = open(Options { reserve: 1_000_000 })
  }

  expect box.resume(CampaignId(2)) succeeds
}

test "freeing leaves room for 50 cancels" with Disk = disk_near(421_888) {
  set_time_limit(120s)
  var box = open(Options { reserve: 0 })
  fill(edit box, drafts(10, 500))
  loop {
    box.cancel(CampaignId(2))
    box.free(CampaignId(2)) catch NoRoom(_) { break }
  }

  cancel_unused_ids(edit box, 49)
}
