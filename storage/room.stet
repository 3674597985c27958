// How much of the disk a change may take, and how much has to stay free for the outbox to go on.
// Every size here is in bytes, and errs on the safe side.
part room_sizes

import io
import system { Disk }
import ./frame
import ./journal
import ./ledger { Change, Ledger }
import ./message { CampaignId, Entry, Message, MessageId }
import ./settings { Settings }
import ./sweeps { Sweep }

// A disk gives out whole blocks, of up to this size, so a file may take this much more than it
// holds. The rest of the journal's last block is usable, but isn't reported as free. So what's
// spare can read this much too low, and room that's left for a later call has to allow for that.
const rounding = 4096

// The journal and its replacement may both be rounded up.
const journals_rounding = 2 * rounding

// A cancel's write, and its id in every later snapshot.
pub const for_cancel = small_write_size + campaign_size

// No other call takes the room for this many cancels.
pub const for_cancels = 50 * for_cancel + rounding

// New texts and retries leave room to claim this many texts, with this many bytes among them.
const sending_count = 100
const sending_size = 64 << 10

// Returns the free space on the disk that holds this file.
pub fn free_space(file: io.File) -> Int {
  match Disk.free_space(file.handle) {
    :ok(size) => size
    :failed(:unsupported) => Size.largest()  // A disk that doesn't say is used until it's full.
    :failed(reason) => fail file.error(reason)
  }
}

pub data Usage {
  free: Int,
  journal: Size,  // The size of the journal's file.
  snapshot: Int,  // The size of the journal that reopening or compacting would write.
}

// Returns what's free beyond the room to reopen, as often as need be. Reopening takes none of
// it. Nor does a receipt, which takes its message out of the snapshot and writes less than that.
pub fn Usage.spare(self) -> Int {
  min(@spare_once_compacted(), @free - journals_rounding - @snapshot)
}

// A new journal is written beside the old one, and has to leave room for the next.
pub fn Usage.spare_once_compacted(self) -> Int {
  @free - journals_rounding + @journal - 2 * @snapshot
}

// Whether there's room to give a campaign these settings.
pub fn Usage.fits_settings(
  self,
  ledger: Ledger,
  all_claimed: Int,
  campaign: CampaignId,
  chosen: Settings,
) -> Bool {
  growth = settings_size(ledger, campaign, chosen)
    - settings_size(ledger, campaign, ledger.settings_of(campaign))

  // Removing a setting takes none of what's spare, so only another program can leave it no room.
  if growth < 0 { return @free >= setting_size }
  @fits_write(ledger, all_claimed, setting_size, growth)
}

// Whether there's room to free a cancelled id.
pub fn Usage.fits_free(self, ledger: Ledger, all_claimed: Int, campaign: CampaignId) -> Bool {
  growth = (if ledger.freed.has(campaign) { 0 } else { freed_size }) - campaign_size
  @fits_write(ledger, all_claimed, small_write_size, growth)
}

// Whether a write of this size leaves the room for cancels. One that adds to the snapshot also has
// to leave room for a claim, once the claimed messages have their receipts.
fn Usage.fits_write(self, ledger: Ledger, all_claimed: Int, size: Size, growth: Int) -> Bool {
  after = Usage { free: @free - size, journal: @journal + size, snapshot: @snapshot + growth }
  once_settled = Usage { ..after, snapshot: after.snapshot - all_claimed }
  for_one_claim = for_later_claim(message_overhead + sending_size, ledger.runs.size)
  after.spare() >= for_cancels
    and (growth <= 0 or once_settled.spare_once_compacted() >= for_one_claim)
}

// Returns how much of what's spare a new run takes besides, by letting each list of sweeps grow.
pub fn for_more_sweeps(ledger: Ledger) -> Int {
  2 * sweep_size * (1 + ledger.sweeps.held_back.size + ledger.settings.size)
}

// Returns how much of what's spare it takes to claim a batch from this many runs.
pub fn for_claim(batch: [Message], runs: Size) -> Int {
  for_messages(batch.sum(message_size), runs)
}

// Returns how much of what's spare it takes to write and record a run, given its entries' size.
pub fn for_run(size: Int, block_size: Size) -> Int {
  file_size = size + frame.header_size * (size / max(block_size, 1) + 1)
  max(for_record(run_overhead) + file_size, for_record(run_overhead + min(size, block_size)))
}

// Returns the same for merging the chosen runs, given what's left to read in each run.
pub fn for_merge(sizes: [Size], chosen: [Size], block_size: Size) -> Int {
  for_run(chosen.sum(index => sizes[index]), block_size)
}

// Returns what has to be spare, once these entries are waiting in one of this many runs, for
// sending to go on. That allows for the run's file being rounded up.
pub fn for_sending(entries: [Entry], runs: Size) -> Int {
  var size = sending_size
  for entry in entries { size = max(size, entry.recipient.size + entry.text.size) }
  rounding + for_later_claim(sending_count * message_overhead + size, runs)
}

// Returns what to leave spare, so that a claim of this size isn't refused.
fn for_later_claim(size: Int, runs: Size) -> Int {
  for_cancels + for_messages(size, runs) + rounding
}

fn for_messages(size: Int, runs: Size) -> Int { for_record(size + runs * progress_size) }

// What a record holds is written once now, and again in the next snapshot.
fn for_record(size: Int) -> Int { journal.max_growth(change_overhead + size) + size }
