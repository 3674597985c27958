// What an outbox still has room for, once calls of one kind have been made until they're refused.
import outbox { CampaignId, Options, Outbox }
import system { FakeDisk }
import ./filling {
  cancel_unused_ids, claim_to_the_brim, fill, fill_with_long_runs, free_to_the_brim, send_all,
  until_refused,
}
import ./helpers { drafts, ids, ids_below, now, open, promo }
import ./small_disk { SmallDisk }

with Fs, Disk, FileInfo, FileControl = FakeDisk.new()

// A disk of about this size, which counts either bytes or blocks of 4 KB.
fn disk_near(capacity: Size) -> SmallDisk {
  SmallDisk { capacity: capacity + each(0, 4096, 9000), block: each(1, 4096) }
}

fn move_deadline_to_the_brim(edit box: Outbox) {
  expect until_refused(moves => box.set_deadline(promo, now + 2h + 1s * moves)) > 1000
}

test "pauses leave room for 50 cancels" with Disk = disk_near(4_000_000) {
  set_time_limit(120s)
  var box = open(Options { reserve: 1_000_000 })
  fill_with_long_runs(edit box)
  _ = claim_to_the_brim(edit box)
  _ = until_refused(index => box.pause(CampaignId(100 + index)))
  box.cancel(promo)
  cancel_unused_ids(edit box, 49)
}

test "moving a deadline leaves room for 50 cancels" with Disk = disk_near(3_500_000) {
  set_time_limit(120s)
  var box = open(Options { reserve: 500_000 })
  fill_with_long_runs(edit box)
  move_deadline_to_the_brim(edit box)
  box.cancel(promo)
  cancel_unused_ids(edit box, 49)
}

test "a campaign is released and sent after its deadline has been moved to the brim"
    with Disk = disk_near(4_096_000) {
  set_time_limit(120s)
  var box = open(Options { reserve: 500_000 })
  box.pause(promo)
  _ = fill(edit box, drafts(1000))
  move_deadline_to_the_brim(edit box)
  box.resume(promo)
  box.set_deadline(promo, none)
  expect ids(send_all(edit box)) == ids_below(Int(box.next_id()))
}

test "a campaign is resumed after claims and cancels to the brim" with Disk = disk_near(4_124_672) {
  set_time_limit(120s)
  var box = open(Options { reserve: 1_000_000 })
  _ = box.accept(promo, drafts(15_000))
  box.pause(CampaignId(2))
  _ = claim_to_the_brim(edit box)
  expect until_refused(index => box.cancel(CampaignId(100 + index))) >= 50
  if each(false, true) {
    box.close()
    box = open(Options { reserve: 1_000_000 })
  }

  expect box.resume(CampaignId(2)) succeeds
}

test "freeing leaves room for 50 cancels" with Disk = disk_near(421_888) {
  set_time_limit(120s)
  var box = open(Options { reserve: 0 })
  _ = fill(edit box, drafts(10, 500))
  _ = free_to_the_brim(edit box, CampaignId(2))
  cancel_unused_ids(edit box, 49)
}
