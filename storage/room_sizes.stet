// The most that each thing takes. A `_size` is its bytes in one record or snapshot, and a `_cost`
// is all that writing it takes of what's spare.
part of room

// These bound what `bytes.encode` writes, apart from a message's texts and a run's block.
const ledger_overhead = 80
const change_overhead = 24
const message_overhead = 80
const run_overhead = 80
const progress_size = 40
const campaign_size = 9
const freed_size = 18
const sweeps_overhead = 16
const sweep_size = 32

// A receipt, a cancel or a free takes this much of the journal, if it's the only one in its call.
const small_write_size = 64

expect small_write_size <= message_overhead

// A change of settings takes this much of the journal. Each setting is charged as much in the
// snapshot, though it takes less, so that removing it needs no room.
const setting_size = 128

// Returns the size of a snapshot, apart from its claimed messages.
fn unclaimed_snapshot_size(ledger: Ledger) -> Int {
  var size = ledger_overhead + ledger.cancelled.size * campaign_size
  size += ledger.freed.size * freed_size + sweeps_size(ledger, ledger.sweeps.others)
  for _, own in ledger.sweeps.held_back { size += sweeps_size(ledger, own) }
  for campaign, chosen in ledger.settings { size += settings_size(ledger, campaign, chosen) }
  for _, run in ledger.runs {
    size += run_overhead + match run.contents {
      :one_block(block) => block.size
      :file_of_size(_) => 0
    }
  }

  size
}

// Claims can add just one sweep to a list until there's a new run. It's charged for in advance, so
// that passing held messages needs no room.
fn sweeps_size(ledger: Ledger, list: [Sweep]) -> Int {
  sweeps_overhead + sweep_size * (1 + list.count(sweep => sweep.runs_below < ledger.next_run))
}

// A campaign with settings is also charged for the list of sweeps that it would get by being held.
fn settings_size(ledger: Ledger, campaign: CampaignId, chosen: Settings) -> Int {
  count = chosen.count()
  needs_list = count > 0 and not ledger.sweeps.held_back.has(campaign)
  count * setting_size + if needs_list { sweeps_size(ledger, ledger.sweeps.others) } else { 0 }
}

// Returns what a claimed message takes in a record or a snapshot.
fn message_size(message: Message) -> Int {
  message_overhead + message.recipient.size + message.text.size
}

// Returns the total `message_size` of these claimed messages.
pub fn claimed_size(ledger: Ledger, ids: [MessageId]) -> Int {
  ids.sum(id => message_size(ledger.claimed.get(id) else panic("only a claimed id is looked up")))
}

// Returns what making a change would add to the size of the claimed messages.
pub fn claimed_growth(ledger: Ledger, change: Change) -> Int {
  match change {
    :claimed(batch, _) | :claimed_at(_, batch, _) => batch.sum(message_size)
    :settled(ids, _) => -claimed_size(ledger, ids)
    :accepted(_, _) | :merged(_, _) | :cancelled(_) | :configured(_, _) | :freed(_) => 0
  }
}

// A cancel's write, and its id in every later snapshot.
const cancel_cost = small_write_size + campaign_size

// Returns the cost of claiming messages of this total `message_size`, from this many runs.
fn claim_cost(size: Int, runs: Size) -> Int { record_cost(size + runs * progress_size) }

// Returns the cost of writing and recording a run, given its entries' size.
pub fn run_cost(size: Int, block_size: Size) -> Int {
  file_size = size + frame.header_size * (size / max(block_size, 1) + 1)
  max(record_cost(run_overhead) + file_size, record_cost(run_overhead + min(size, block_size)))
}

// What a record holds is written once now, and again in the next snapshot.
fn record_cost(size: Int) -> Int { journal.max_growth(change_overhead + size) + size }
