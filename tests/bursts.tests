// Fills a small disk, with blocks of any size, by bursts of every kind of call in any order, and
// checks what's promised about room all along.
import outbox { CampaignId, Draft, Hours, Message, NoRoom, Options, Outbox, Settings }
import random
import system { FakeDisk }
import ./helpers { ids_below, now, open, promo, retries }
import ./small_disk { SmallDisk }

with Fs, Disk, FileInfo, FileControl = FakeDisk.new()

// These may be refused, but must leave room for 50 cancels if they aren't.
type Call =
  | accept
  | claim_due
  | retry
  | pause_another
  | give_another_hours
  | change_hours
  | move_deadline
  | free_again
  | free_another

// An outbox, and what its user knows of it.
unique type Sender {
  box: Outbox,
  rng: random.Rng,
  unsettled: List<Message> = [],
  receipted: List<Int> = [],
  configured: Set<CampaignId> = Set(),
  serial: Size = 0,   // This makes each id and each setting a new one.
  cancels: Size = 0,  // How many there have been since a Call was last given room.
}

fn Sender.pick(edit self, sizes: [Size]) -> Size { sizes[@rng.below(sizes.size)] }

fn Sender.unused_id(edit self) -> CampaignId {
  @serial += 1
  CampaignId(Int.min_value() + @serial)
}

// Returns false if it had nothing to do.
fn Sender.call(edit self, call: Call, count: Size) -> Bool {
  other = @unused_id()
  match call {
    :accept => {
      text = "x".repeat(@pick([1000, 20_000, 50_000]) / count)
      _ = @box.accept(promo, List.filled(count, Draft { due: now, recipient: "+234", text }))
    }
    :claim_due => {
      batch = @box.claim_due(now, count)
      if batch.is_empty() { return false }
      @unsettled.extend(batch)
    }
    :retry => {
      if @unsettled.is_empty() { return false }
      kept = max(@unsettled.size - count, 0)
      @box.settle(retries(@unsettled[kept..], now))
      @unsettled.truncate(kept)
    }
    :pause_another => {
      @box.pause(other)
      @configured.add(other)
    }
    :give_another_hours => @set_hours(other)
    :change_hours => @set_hours(CampaignId(2))
    :move_deadline => {
      @box.set_deadline(promo, now + 1h + 1s * @serial)
      @configured.add(promo)
    }
    :free_again | :free_another => {
      campaign = if call is :free_again { CampaignId(3) } else { other }
      if not @cancel(campaign) { return false }
      @box.free(campaign)
    }
  }

  true
}

fn Sender.set_hours(edit self, campaign: CampaignId) {
  hours = Hours(1m * (@serial % 1000), 20h, offset: 1m * (@serial / 1000 % 600))
  @box.set_hours(campaign, hours)
  @configured.add(campaign)
}

fn Sender.call_until_refused(edit self, call: Call) {
  for count in [100, 10, 1] {
    while @call(call, count) catch NoRoom(_) { false } { @cancels = 0 }
  }
}

// Returns whether there was room.
fn Sender.cancel(edit self, campaign: CampaignId) -> Bool {
  if @box.status(campaign) is :cancelled { return true }
  @box.cancel(campaign) catch NoRoom(_) {
    expect @cancels >= 50
    return false
  }

  @cancels += 1
  true
}

fn Sender.cancel_many(edit self, count: Size) {
  for _ in 0..count { _ = @cancel(@unused_id()) }
}

fn Sender.take_receipts(edit self, count: Size) {
  for sent in @unsettled.split_off(max(@unsettled.size - count, 0)) {
    @box.settle([:receipt(sent.id)])
    @receipted.push(Int(sent.id))
  }
}

fn Sender.release(edit self, count: Size) {
  for campaign in copy @configured.keys().first_items(count) {
    @box.resume(campaign)
    @box.set_hours(campaign, none)
    @box.set_deadline(campaign, none)
    expect @box.status(campaign) == :active(Settings {})
    @configured.swap_remove(campaign)
  }
}

fn Sender.send_all(edit self) {
  @release(@configured.size)
  loop {
    @take_receipts(@unsettled.size)
    if not @call(:claim_due, 1) { break }
  }

  expect @receipted.sorted() == ids_below(Int(@box.next_id()))
}

fn Sender.reopened(take self, options: Options) -> Sender {
  Sender { box, rng, unsettled, receipted, configured, serial, cancels } = take self
  box.close()
  reopened = open(options)
  Sender { box: reopened, rng, unsettled, receipted, configured, serial, cancels }
}

fn random_block(edit rng: random.Rng) -> Size { [1, 4096, 4096, 1 + rng.below(4096)][rng.below(4)] }

test "only cancels use up the room for 50, and a full outbox releases, opens and sends" (seed: u32)
    with Disk = SmallDisk {} {
  set_time_limit(120s)
  var rng = random.new(seed)
  Disk.capacity = 260_000 + rng.below(200_000)
  Disk.block = random_block(edit rng)
  options = Options { reserve: 0, max_runs: 2 + rng.below(8), block_size: 1 << (8 + rng.below(9)) }
  var sender = Sender { box: open(options), rng }
  sender.call_until_refused(:accept)
  for _ in 0..8 {
    sender.call_until_refused(Call.all[sender.rng.below(Call.all.size)])

    // These need no room but what has been kept for them.
    for _ in 0..sender.rng.below(4) {
      count = sender.pick([1, 50, 150])
      match sender.rng.below(5) {
        0 | 1 => sender.cancel_many(count)
        2 => sender.take_receipts(count)
        3 => sender.release(count)
        else => sender = sender.reopened(options)
      }
    }
  }

  sender.send_all()
}

test "new texts or retries that only just fit leave room to claim 100 texts of 650 bytes" (
  seed: u32,
) with Disk = SmallDisk {} {
  set_time_limit(120s)
  var rng = random.new(seed)
  Disk.block = random_block(edit rng)
  var box = open(Options { reserve: 0, block_size: 100 })
  draft = Draft { due: now, recipient: "", text: "x".repeat(650) }
  _ = box.accept(promo, [Draft { ..draft, text: "x".repeat(rng.below(5000)) }])
  _ = box.accept(promo, List.filled(100, draft))

  // These put the journal's end anywhere in its block.
  for second in 0..rng.below(50) { box.set_deadline(promo, now + 1h + 1s * second) }
  first = box.claim_due(now, 1)[0]
  is_retry = each(false, true)
  Disk.capacity = 280_000 + rng.below(100)
  loop {
    (if is_retry {
      box.settle([:retry(first.id, first.attempt, now + 1s)])
    } else {
      _ = box.accept(promo, [Draft { ..draft, due: now + 1s }])
    }) catch NoRoom(_) {
      Disk.capacity += 100
      continue
    }

    break
  }

  expect Disk.capacity >= 280_100 and box.claim_due(now, 100).size == 100
}
