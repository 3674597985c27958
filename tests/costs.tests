// How much accepting and retrying read and write.
import io
import outbox { CampaignId, Hours, Options, Outbox }
import random
import system { FakeDisk }
import ./helpers { filler, ids, now, open, retries }
import ./pair { Pair, Step }
import ./small_disk { SmallDisk }

with Fs, Disk, FileInfo, FileControl = FakeDisk.new()

type Hold = nothing | pause | hours

// Returns how many bytes the small calls read.
fn accept_after_cancelling(hold: Hold) -> Int {
  var box = open(), read = 0
  large = List.filled(10_000, filler(now + 24h))
  for _ in 0..100 { _ = box.accept(CampaignId(1), large) }
  match hold {
    :nothing => {}
    :pause => box.pause(CampaignId(9))
    :hours => box.set_hours(CampaignId(9), Hours(8h, 20h, offset: 0h))
  }

  expect box.claim_due(now, 1000).is_empty()
  box.cancel(CampaignId(1))
  with Disk = SmallDisk {} {
    for _ in 0..5000 { _ = box.accept(CampaignId(2), [filler(now)]) }
    read = Disk.bytes_read
  }

  expect ids(box.claim_due(now + 24h, 10_000)) == List.filled_by(5000, index => 1_000_000 + index)
  box.close()
  for name in io.list_names(".") { io.remove("./{name}") }
  read
}

test "accepting after a large cancel reads about as much whatever is held" {
  set_time_limit(120s)
  usual = accept_after_cancelling(:nothing)
  for hold in [Hold.pause, :hours] { expect accept_after_cancelling(hold) <= 3 * usual }
}

fn run_files() -> List<(Text, Int)> {
  Fs.files.map((name, contents) => (name, contents.size)).filter(file => file.0.starts_with("run-"))
}

type FewRuns = Int where 3 <= it <= 6

test "adding texts reads only the runs that it replaces or makes, and each just once" (
  steps: List<Step>,
  max_runs: FewRuns,
  block_size: u8,
) with Disk = SmallDisk {} {
  set_time_limit(120s)
  var both = Pair(Options { max_runs, block_size })
  for step in steps {
    (before, read_before) = (run_files(), Disk.bytes_read)
    both.step(step)
    if step is :claim_due(_, _) { continue }

    after = run_files()
    changed = (before + after).filter(file => before.has(file) != after.has(file))
    expect Disk.bytes_read - read_before <= changed.sum(file => file.1)
  }
}

// Claims and retries this many texts at a time.
fn retry_in_turn(edit box: Outbox, rounds: Size, count: Size = 1) {
  for _ in 0..rounds {
    batch = box.claim_due(now + 1h, count)
    expect batch.size == count
    box.settle(retries(batch, now + 2h))
  }
}

test "retries are cheap on a disk that's just over half full"
    with Disk = SmallDisk { capacity: 170_000_000 } {
  set_time_limit(120s)
  var box = open()
  batch = List.filled_by(10_000, index => filler(now + 8640ms * index))
  for _ in 0..64 { _ = box.accept(CampaignId(1), batch) }
  before = Disk.bytes_written
  retry_in_turn(edit box, 3000)
  expect Disk.bytes_written - before <= 300_000_000
}

test "every text on a disk that's just over half full can be retried, at a modest cost"
    with Disk = SmallDisk { capacity: 17_000_000 } {
  set_time_limit(120s)
  var box = open(Options { block_size: 4000, reserve: 3_000_000 })
  batch = List.filled_by(1000, index => filler(now + 3s * index))
  for _ in 0..64 { _ = box.accept(CampaignId(1), batch) }
  stored = Disk.bytes_written
  count = each(20, 100)
  retry_in_turn(edit box, 64_000 / count, count)
  expect Disk.bytes_written - stored <= 10 * stored
}

test "a retry writes far less than a batch, if there's room to merge two batches" (seed: u32)
    with Disk = SmallDisk {} {
  set_time_limit(120s)
  var rng = random.new(seed)
  (max_runs, rounds) = (4 + rng.below(20), 100)
  var box = open(Options { max_runs, block_size: 2000, reserve: 0 }), largest = 0
  long = filler(now, 1000)
  for _ in 0..max_runs - rng.below(3) {
    before = Disk.bytes_written
    _ = box.accept(CampaignId(1), List.filled(200 + rng.below(200), long))
    largest = max(largest, Disk.bytes_written - before)
  }

  // Sending needs 300 KB of its own, and the retried texts take some.
  stored = Disk.bytes_written
  Disk.capacity = stored + 300_000 + rounds * 1100 + 2 * largest + rng.below(stored)
  retry_in_turn(edit box, rounds)
  expect Disk.bytes_written - stored <= 2 * stored + rounds * largest / 8
}
