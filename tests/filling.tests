// Helpers that use up a disk's room, and that send what an outbox holds.
import outbox { CampaignId, Draft, Message, NoRoom, Outbox }
import ./helpers { drafts, now, promo, receipts }

// Makes a call again and again, numbered from 0, and returns how many there was room for.
pub fn until_refused<E>(call: fn(Size) fails NoRoom | E) -> Size fails E {
  var count = 0
  loop {
    call(count) catch NoRoom(_) { return count }
    count += 1
  }
}

// Gives this batch to each campaign in turn until it's refused, and returns how often it fitted.
pub fn fill(edit box: Outbox, batch: [Draft], campaigns: [CampaignId] = [promo]) -> Size {
  first_id = Int(box.next_id())
  batches = until_refused(turn => { _ = box.accept(campaigns[turn % campaigns.size], batch) })
  expect batches > 0 and Int(box.next_id()) == first_id + batches * batch.size
  batches
}

// Each run has one text that's due in an hour, and so keeps its room while the rest are claimed.
pub fn fill_with_long_runs(edit box: Outbox) {
  var batch = drafts(1000)
  batch[0].due = now + 1h
  _ = fill(edit box, batch)
}

// Claims fewer and fewer at a time, until there's no room for even one.
pub fn claim_to_the_brim(edit box: Outbox) -> List<Message> {
  var claimed = List<Message>()
  for limit in [1000, 100, 1] {
    _ = until_refused(_ => {
      batch = box.claim_due(now, limit)
      expect batch.size == limit
      claimed.append(batch)
    })
  }

  claimed
}

// These ids take as many bytes as any can.
pub fn unused_id(index: Size) -> CampaignId { CampaignId(Int.min_value() + index) }

pub fn cancel_unused_ids(edit box: Outbox, count: Size) {
  for index in 0..count { box.cancel(unused_id(index)) }
}

// Cancels and frees this id in turn until freeing is refused, and returns how often it was freed.
pub fn free_to_the_brim(edit box: Outbox, campaign: CampaignId) -> Size {
  until_refused(_ => {
    expect box.cancel(campaign) succeeds
    box.free(campaign)
  })
}

// Claims and receipts all that's due, 100 at a time.
pub fn send_all(edit box: Outbox, time: Moment = now) -> List<Message> {
  var sent = List<Message>()
  loop {
    batch = box.claim_due(time, 100)
    if batch.is_empty() { return sent }
    box.settle(receipts(batch))
    sent.append(batch)
  }
}
