// What each call takes of the disk, and what it has to leave for the outbox to go on. Every size
// here is in bytes, and errs on the safe side.
//
// A name that starts with `to_` gives a call's whole rule. One that starts with `kept_for_` is room
// that's left for later calls. room_sizes.stet has those that end in `_size` or `_cost`.
part room_sizes

import io
import system { Disk }
import ./frame
import ./journal
import ./ledger { Change, Ledger }
import ./message { CampaignId, Entry, Message, MessageId }
import ./settings { Settings }
import ./sweeps { Sweep }

// A call is refused unless it can take the one and leave the other. Receipts and reopening have no
// need, since their room is never spare.
pub data Need { takes: Cost, leaves: Kept }

pub type Cost =
  | spare(Int)                            // Up to this much of what's spare.
  | small_write(size: Size, growth: Int)  // One record, and what it adds to later snapshots.

// Each of these includes the one before.
pub type Kept =
  | nothing
  | reopening                      // The room to reopen, and to take receipts.
  | cancels                        // The room for 50 cancels.
  | cancels_and_claim(runs: Size)  // The room for a claim, once what's claimed has its receipts.
  | sending(Int)                   // This much spare, which is enough to go on sending.

// What a new run holds.
pub type Addition = new_messages | retries

// This is for `accept`, and for `settle` with retries. Only retries may use the reserve.
pub fn to_add_run(
  ledger: Ledger,
  entries: [Entry],
  addition: Addition,
  reserve: Size,
  block_size: Size,
) -> Need {
  reserved = if addition is :new_messages { reserve } else { 0 }
  for_sending = kept_for_sending(entries, ledger.runs.size + 1)
  Need {
    takes: :spare(run_cost(entries.sum(entry => entry.max_size()), block_size)),
    leaves: :sending(max(reserved, for_sending) + kept_for_sweeps(ledger)),
  }
}

// A merge of this many bytes has to leave as much as the run that it makes way for.
pub fn to_merge(size: Int, block_size: Size, new_run: Need) -> Need {
  Need { takes: :spare(run_cost(size, block_size)), leaves: new_run.leaves }
}

pub fn to_claim(ledger: Ledger, batch: [Message]) -> Need {
  Need { takes: :spare(claim_cost(batch.sum(message_size), ledger.runs.size)), leaves: :cancels }
}

// The calls that add to the outbox leave room for cancels, so only a long series is refused.
pub fn to_cancel() -> Need { Need { takes: :spare(cancel_cost), leaves: :reopening } }

// An id takes more of the snapshot the first time that it's freed, and then keeps that.
pub fn to_free(ledger: Ledger, campaign: CampaignId) -> Need {
  if ledger.freed.has(campaign) {
    return Need { takes: :small_write(small_write_size, -campaign_size), leaves: :cancels }
  }

  Need {
    takes: :small_write(small_write_size, freed_size - campaign_size),
    leaves: :cancels_and_claim(ledger.runs.size),
  }
}

pub fn to_configure(ledger: Ledger, campaign: CampaignId, chosen: Settings) -> Need {
  current = ledger.settings_of(campaign)
  growth = settings_size(ledger, campaign, chosen) - settings_size(ledger, campaign, current)
  is_release = chosen.count() < current.count()
  is_new = chosen.count() > current.count()
  Need {
    takes: :small_write(setting_size, growth),

    // A release gives back at least what it writes, so only another program can leave it no room.
    leaves: if is_release {
      :nothing
    } else if is_new {
      :cancels_and_claim(ledger.runs.size)
    } else {
      :cancels
    },
  }
}

// A disk gives out whole blocks, of up to this size, so a file may take this much more than it
// holds. The rest of the journal's last block is usable, but isn't reported as free. So what's
// spare can read this much too low, and each later call that room is kept for has to allow for it.
const rounding = 4096

const kept_cancels = 50

// New texts and retries leave room to claim this many texts, with this many bytes among them.
const sending_count = 100
const sending_size = 64 << 10

// This allows one block, for the cancels.
const kept_for_cancels = kept_cancels * cancel_cost + rounding

// This is for a claim of one long text from this many runs, and the cancels that it has to leave.
// It allows a block for each.
fn kept_for_claim(runs: Size) -> Int {
  claim_cost(message_overhead + sending_size, runs) + kept_cancels * cancel_cost + 2 * rounding
}

// This is the same for a claim of many texts, or of the longest of these entries. It allows a third
// block, for the file of their run.
fn kept_for_sending(entries: [Entry], runs: Size) -> Int {
  var size = sending_size
  for entry in entries { size = max(size, entry.recipient.size + entry.text.size) }
  batch_size = sending_count * message_overhead + size
  claim_cost(batch_size, runs) + kept_cancels * cancel_cost + 3 * rounding
}

// A new run lets claims add one more sweep to each list, in the journal and in its replacement.
fn kept_for_sweeps(ledger: Ledger) -> Int {
  2 * sweep_size * (1 + ledger.sweeps.held_back.size + ledger.settings.size)
}

// How full the outbox and its disk are.
pub data Usage {
  free: Int,
  journal: Int,   // The size of the journal's file.
  snapshot: Int,  // The size of the journal that reopening or compacting would write.
  claimed: Int,   // How much of that snapshot is claimed messages.
}

// The caller keeps count of `claimed`, as there may be too many messages to add up at each call.
pub fn Usage.measure(file: io.File, journal_size: Size, ledger: Ledger, claimed: Int) -> Usage {
  snapshot = unclaimed_snapshot_size(ledger) + claimed
  Usage { free: free_space(file), journal: journal_size, snapshot, claimed }
}

pub fn Usage.fits(self, need: Need) -> Bool { @after(need.takes).beyond(need.leaves) >= 0 }

// Whether there's room to compact the journal, and then for this.
pub fn Usage.fits_once_compacted(self, need: Need) -> Bool {
  @free >= @snapshot and @compacted().fits(need)
}

// Returns the most that a merge could take, on the way to this run.
pub fn Usage.spare_for_merge(self, new_run: Need) -> Int { @compacted().beyond(new_run.leaves) }

// Returns how much room there is beyond what's kept. It's negative if there's too little.
fn Usage.beyond(self, kept: Kept) -> Int {
  match kept {
    :nothing => @free
    :reopening => @spare()
    :cancels => @spare() - kept_for_cancels
    :cancels_and_claim(runs) =>
      min(@spare() - kept_for_cancels, @settled().compacted().spare() - kept_for_claim(runs))
    :sending(size) => @spare() - size
  }
}

// Returns what's free beyond the room to reopen, as often as need be. Reopening takes none of
// it. Nor does a receipt, which takes its message out of the snapshot and writes less than that.
fn Usage.spare(self) -> Int {
  // A new journal is written beside the old one, and has to leave room for the next. Both may be
  // rounded up.
  min(@free, @compacted().free) - @snapshot - 2 * rounding
}

fn Usage.after(self, cost: Cost) -> Usage {
  match cost {
    :spare(size) => Usage { ..self, free: @free - size }
    :small_write(size, growth) => Usage {
      ..self,
      free: @free - size,
      journal: @journal + size,
      snapshot: @snapshot + growth,
    }
  }
}

fn Usage.compacted(self) -> Usage {
  Usage { ..self, free: @free + @journal - @snapshot, journal: @snapshot }
}

// Returns the usage once every claimed message has left the snapshot.
fn Usage.settled(self) -> Usage { Usage { ..self, snapshot: @snapshot - @claimed, claimed: 0 } }

// Returns the free space on the disk that holds this file.
fn free_space(file: io.File) -> Int {
  match Disk.free_space(file.handle) {
    :ok(size) => size
    :failed(:unsupported) => Size.largest()  // A disk that doesn't say is used until it's full.
    :failed(reason) => fail file.error(reason)
  }
}
