// A disk-backed queue of scheduled text messages, which never silently sends one twice.
//
// Each call that changes the outbox is all or nothing, and is durable when it returns. If a call
// fails with `io.Error` or `Damaged`, it may or may not have taken effect, and later calls fail
// with `NeedsReopening`. Close the outbox and open it again to find out. Any other failure changes
// nothing.
//
// This file has all that a caller can use. Each call starts with its claims, whose words are in
// rules.stet, and its steps are in parts/.

pub module

part parts/claiming, parts/journaling, parts/making_room, parts/new_runs, parts/recovery
part parts/proofs, rules

import bytes
import grants { Writable }
import io
import system { Disk }
import ./storage/frame
import ./storage/journal { Journal }
import ./storage/ledger { Change, History, Ledger, Progress, Stops }
import ./storage/merge { Sieve, are_faithful, copies, numbers, places }
import ./storage/merge_choice { Merge }
import ./storage/message { Entry, in_order }
import ./storage/room { Addition, Need, Usage }
import ./storage/run { Reader, Run, Writer }
import ./storage/settings

pub type Message = message.Message
pub type MessageId = message.MessageId
pub type CampaignId = message.CampaignId
pub type Damaged = frame.Damaged
pub type Settings = settings.Settings
pub type Hours = settings.Hours
pub type InvalidHours = settings.InvalidHours

// A message that hasn't been accepted yet.
pub data Draft { due: Moment, recipient: Text, text: Text }

// What became of a claimed message. A receipt is final, so also use one to give up on a message.
// A retry names the attempt that failed, so that a repeat of its report isn't taken for the next's.
pub type Outcome = receipt(id: MessageId) | retry(id: MessageId, attempt: Size, due: Moment)

// A campaign is active until it's cancelled, even if it has no messages or is held.
pub type Status = active(Settings) | cancelled

// These may differ each time that an outbox is opened. Fewer runs mean more merging, and with
// `max_runs: 2`, adding a batch rewrites every waiting message.
pub data Options {
  max_runs: Size = 64,           // Runs are merged to stay within this. Each may keep a file open.
  block_size: Size = 64 << 10,   // About this many bytes of each run are kept in memory.
  journal_size: Size = 8 << 20,  // The journal is compacted once it grows by this many bytes.
  reserve: Size = 32 << 20,      // New messages leave this many bytes free, for sending.
} where max_runs >= 2

// Another Outbox has this folder open, in this process or another.
pub data InUse {}

// An earlier call failed partway, so only the disk knows what happened.
pub data NeedsReopening {}

// An outcome named a message that's waiting, unknown or already settled, or an attempt that isn't
// the one that's claimed.
pub data NotClaimed { id: MessageId }

// Messages or settings were offered for a campaign that has been cancelled, and not freed since.
pub data CampaignCancelled { campaign: CampaignId }

// New messages would have eaten into `Options.reserve`, or another call would have left too little
// of the disk for the outbox to go on.
pub data NoRoom {}

pub InUse is Shown {
  fn text(self) -> Text { "the outbox is already open" }
}

pub NeedsReopening is Shown {
  fn text(self) -> Text { "the outbox has to be reopened after an earlier failure" }
}

pub NotClaimed is Shown {
  fn text(self) -> Text { "message {Int(@id)} isn't claimed" }
}

pub CampaignCancelled is Shown {
  fn text(self) -> Text { "campaign {Int(@campaign)} has been cancelled" }
}

pub NoRoom is Shown {
  fn text(self) -> Text {
    "there's no room on the outbox's disk, beyond what it keeps in reserve"
  }
}

// Opens the outbox in `folder`, or starts an empty one. This is also how to recover from a crash.
pub fn Outbox.open(take folder: Writable, options: Options = Options {}) -> Outbox
    fails InUse | Damaged | io.Error uses Random, files {
  claim if succeeds and result.ledger.runs.is_empty() and result.ledger.claimed.is_empty() {
    result.is_tracked()
  }

  // The outbox is as its journal left it, and every message that's claimed there is uncertain.
  claim if succeeds {
    any read_ledger(_, _) returned found { identical(found, result.ledger) }
  }

  claim if succeeds {
    every _, claimed in result.ledger.claimed { result.is_uncertain(claimed) }
  }

  folder.make_folders(".")
  lock = take_lock(edit folder)
  (ledger, journal, spent_runs) = recover(edit folder)
  readers = open_readers(edit folder, ledger)
  uncertain_ids = Set.of(ledger.claimed.keys())
  claimed_size = room.claimed_size(ledger, ledger.claimed.keys())

  // No proof can see what an earlier opening wrote in its runs.
  is_faithful: ProofOnly<Bool> = proof_only(readers.is_empty() and ledger.claimed.is_empty())
  history: ProofOnly<History> = proof_only(History { snapshot: ledger, changes: [] })
  Outbox {
    folder,
    options,
    lock,
    journal,
    ledger,
    readers,
    uncertain_ids,
    spent_runs,
    claimed_size,
    is_faithful,
    history,
  }
}

// Releases the folder, as dropping the outbox does. There's nothing left to save.
pub fn Outbox.close(take self) {}

// Adds messages to a campaign, in any order of due time. They get consecutive ids, and the first is
// returned. Pass a campaign that's too large for memory in several calls.
pub fn Outbox.accept(edit self, campaign: CampaignId, drafts: [Draft]) -> MessageId
    fails CampaignCancelled | NoRoom | NeedsReopening | Damaged | io.Error uses Random, files {
  claim if succeeds {
    result == old @ledger.next_id and Int(@ledger.next_id) == Int(result) + drafts.size
  }

  // It's only refused for a cancelled campaign or for lack of room, and then nothing changes.
  claim if fails NeedsReopening(_) { old @is_unfinished }
  claim (fails CampaignCancelled)
    == (not old @is_unfinished and (old @ledger.cancelled).has(campaign))
  claim if fails CampaignCancelled(_) { identical(self, old self) }
  claim if fails NoRoom(_) { @looks_like(old self) }

  // The drafts join the waiting messages, and nothing else changes among those.
  claim every entry: Entry {
    if succeeds and @is_tracked() {
      @is_waiting(entry)
        == ((old self).is_waiting(entry) or is_drafted(entry, result, campaign, drafts))
    }
  }

  first_id = @next_id()
  if @ledger.cancelled.has(campaign) { fail CampaignCancelled { campaign } }
  entries = numbered(first_id, campaign, drafts)

  @begin()
  if not @make_room_for_run(entries, :new_messages) { @refuse() }
  if @write_run(entries) is some(written) { @commit(:accepted(written, drafts.size)) }
  @finish()
  first_id
}

// Returns the id that the next accepted message will get. If an `accept` was cut off, it took
// effect exactly if this has grown, so check it before you submit those drafts again.
pub fn Outbox.next_id(self) -> MessageId fails NeedsReopening {
  @check_usable()
  @ledger.next_id
}

// Returns the first `limit` messages that are due at `now`, by due time and then in order of
// acceptance. They're recorded as claimed first, so they're never returned again unless retried.
// Held campaigns are left out, and those whose deadlines have come are cancelled first.
// After `NoRoom`, settle some claimed messages or ask for fewer.
pub fn Outbox.claim_due(edit self, now: Moment, limit: Size) -> List<Message>
    fails NoRoom | NeedsReopening | Damaged | io.Error uses Random, files {
  claim if succeeds { result.size <= limit }
  claim if succeeds {
    every sent in result { sent.due <= now }
  }

  claim if succeeds {
    every sent in result { not (old @ledger).is_cancelled(sent.campaign, sent.id) }
  }

  claim if succeeds {
    every sent in result {
      not (old self).holds_back(sent.campaign, now)
        and not (old self).is_past_deadline(sent.campaign, now)
    }
  }

  // It cancels just the campaigns whose deadlines have come.
  claim every campaign: CampaignId {
    if succeeds {
      @ledger.cancelled.has(campaign)
        == ((old @ledger.cancelled).has(campaign) or (old self).is_past_deadline(campaign, now))
    }
  }

  claim if succeeds {
    every sent in result { @ledger.claimed.has(sent.id) }
  }

  claim every message: Message {
    if succeeds and @is_tracked() {
      @is_claimed(message) == ((old self).is_claimed(message) or result.has(message))
    }
  }

  claim if fails NeedsReopening(_) { old @is_unfinished }
  claim if fails NoRoom(_) { @looks_like(old self) }

  // The journal's last record holds the batch.
  claim if succeeds and not result.is_empty() { Journal.append returned _ }
  claim if succeeds and not result.is_empty() {
    @history.changes.last() is some(:claimed_at(_, recorded, _)) and recorded == result
  }

  // The batch is in order, and has messages that were waiting and no longer are.
  claim if succeeds and @is_tracked() {
    every later in 0..result.size {
      every earlier in 0..later {
        Entry.of(result[earlier]).is_ahead_of(Entry.of(result[later]))
      }
    }
  }

  claim if succeeds and @is_tracked() {
    every sent in result { (old self).is_waiting(Entry.of(sent)) and @has_left(sent.id) }
  }

  // Every other message is still waiting, held or not, unless its deadline has come.
  claim every entry: Entry {
    if succeeds and @is_tracked() {
      @is_waiting(entry)
        == ((old self).is_waiting(entry)
          and not result.map(Entry.of).has(entry)
          and not (old self).is_past_deadline(entry.campaign, now))
    }
  }

  // A due message is only left behind if it's held, or the batch is full of ones that are ahead of
  // it.
  claim every left: Entry {
    if succeeds
        and @is_tracked()
        and @is_waiting(left)
        and left.due <= now
        and not (old self).holds_back(left.campaign, now) {
      result.size == limit and every sent in result { Entry.of(sent).is_ahead_of(left) }
    }
  }

  @begin()
  @tidy()
  @judge_at(now)
  spec sieve = Sieve { ledger: @ledger, stops: @stops }
  spec at_marks = @readers
  marks = @readers.map(reader => reader.mark())
  batch = merge.take_due(edit @readers, Sieve { ledger: @ledger, stops: @stops }, limit)
  spec past_batch = @readers
  if not @make_room_for_claim(batch) {
    merge.rewind(edit @readers, marks)
    proof merge.rewinding_restores(at_marks, past_batch, @readers, sieve)
    note_for_proofs(edit @is_faithful, @readers)
    @pass_held(:every_run)
    @refuse()
  }

  note_for_proofs(edit @is_faithful, @readers)
  proof if @is_faithful {
    merge.taking_is_sound(at_marks, past_batch, sieve, batch.map(Entry.of))
  }

  @record_claim(batch)
  proof if @is_faithful {
    claiming_keeps_ids_unique(old @readers, old @ledger, @readers, @ledger, batch)

    // So no attempt that was over is claimed.
    prove every _, claimed in @ledger.claimed {
      (old self).is_claimed(claimed)
        or copies(old @readers, old @ledger.sweeps, Entry.of(claimed)) > 0
    }
  }

  @finish()
  batch
}

// Records receipts and retry times for claimed messages, including uncertain ones. A retried
// message keeps its id, and so its place in the order of acceptance. If its campaign has been
// cancelled since it was accepted, it's settled but not sent again.
pub fn Outbox.settle(edit self, outcomes: [Outcome])
    fails NotClaimed | NoRoom | NeedsReopening | Damaged | io.Error uses Random, files {
  // It's refused if a message or an attempt isn't claimed, or a message is named twice, and then
  // nothing changes.
  claim if fails NeedsReopening(_) { old @is_unfinished }
  claim (fails NotClaimed) == (not old @is_unfinished and not can_settle(old @ledger, outcomes))
  claim if fails NotClaimed(_) { identical(self, old self) }

  // Otherwise it's only refused if there's no room for its retries.
  claim if fails NoRoom(_) {
    @looks_like(old self) and any outcome in outcomes { outcome is :retry(_, _, _) }
  }

  // Just the retried messages wait again, at their new times.
  claim every entry: Entry {
    if succeeds and @is_tracked() {
      @is_waiting(entry)
        == ((old self).is_waiting(entry) or is_retried(entry, old @ledger, outcomes))
    }
  }

  // No other message that has gone out can go again.
  claim every id: MessageId {
    if @is_tracked() and (old self).has_left(id) and not @has_left(id) {
      any outcome in outcomes { outcome is :retry(named, _, _) and named == id }
    }
  }

  // A retry is only taken for an attempt that isn't over, and it ends that attempt. So one failure
  // leads to at most one more attempt, however often it's reported.
  claim every outcome in outcomes {
    if succeeds and @is_tracked() and outcome is :retry(id, attempt, _) {
      not (old self).is_past(id, attempt) and @is_past(id, attempt)
    }
  }

  // Just the named messages stop being claimed.
  claim every id: MessageId {
    if succeeds {
      @ledger.claimed.get(id)
        == if names(outcomes, id) { none } else { (old @ledger.claimed).get(id) }
    }
  }

  claim every id: MessageId {
    if succeeds {
      @uncertain_ids.has(id) == ((old @uncertain_ids).has(id) and not names(outcomes, id))
    }
  }

  @check_usable()
  (ids, retries) = check_outcomes(@ledger, outcomes)
  if ids.is_empty() { return }

  @begin()
  entries = sorted_entries(retries)
  if not @make_room_for_run(entries, :retries) { @refuse() }
  written = @write_run(entries)
  @commit(:settled(ids.keys(), written))
  for id in ids { _ = @uncertain_ids.swap_remove(id) }
  @finish()
}

// Stops a campaign's messages for good, with one small write, and refuses its id until that's
// freed. Its claimed messages still have to be settled, since they may have been sent. Later claims
// and merges free the space that the rest take up.
pub fn Outbox.cancel(edit self, campaign: CampaignId) fails NoRoom | NeedsReopening | io.Error
    uses files {
  claim if succeeds { @ledger.cancelled.has(campaign) }
  claim every other in @ledger.cancelled { other == campaign or (old @ledger.cancelled).has(other) }
  claim every entry: Entry {
    if succeeds {
      @is_waiting(entry) == ((old self).is_waiting(entry) and entry.campaign != campaign)
    }
  }

  claim if fails NeedsReopening(_) { old @is_unfinished }
  claim if fails NoRoom(_) { identical(self, old self) }
  claim io.File.write_at.calls.size <= 1
  claim never uses files except [io.File.write_at, io.File.sync, Disk.free_space]

  @begin()
  if not @ledger.cancelled.has(campaign) {
    if not @usage().fits(room.to_cancel()) { @refuse() }
    @commit(:cancelled(campaign))
  }

  @finish()
}

// Lets a cancelled campaign's id be used again, with one small write. It starts with no settings,
// and the messages that were cancelled stay so. This does nothing if the id isn't cancelled.
pub fn Outbox.free(edit self, campaign: CampaignId) fails NoRoom | NeedsReopening | io.Error
    uses files {
  spec was_cancelled = (old @ledger.cancelled).has(campaign)

  claim if succeeds and was_cancelled {
    not @ledger.cancelled.has(campaign) and @ledger.settings_of(campaign) == Settings {}
  }

  claim if not was_cancelled {
    fails == old @is_unfinished and identical(self, old self) and io.File.write_at never called
  }

  // No cancelled message comes back, and no other is lost.
  claim every entry: Entry {
    if @is_tracked() { @is_waiting(entry) == (old self).is_waiting(entry) }
  }

  // Every other campaign is as it was, and so is whether its claimed messages can be retried.
  claim every other: CampaignId {
    if other != campaign {
      @ledger.standing(other) == (old @ledger).standing(other) and every id: MessageId {
        @ledger.is_cancelled(other, id) == (old @ledger).is_cancelled(other, id)
      }
    }
  }

  claim @ledger.next_id == old @ledger.next_id
  claim if fails { identical(@ledger, old @ledger) }
  claim if fails NeedsReopening(_) { old @is_unfinished }
  claim if fails NoRoom(_) { identical(self, old self) }
  claim io.File.write_at.calls.size <= 1
  claim never uses files except [io.File.write_at, io.File.sync, Disk.free_space]

  @begin()
  if @ledger.cancelled.has(campaign) {
    if not @usage().fits(room.to_free(@ledger, campaign)) { @refuse() }
    @commit(:freed(campaign))
    proof if @is_faithful {
      merge.freeing_is_sound(@readers, old @ledger, @ledger, @stops.held)
    }

    // The id has no settings now, so this takes the readers back to any of its old messages that
    // they hold. The next claim then drops those and frees their room, even if the id has been
    // paused again by then. The time stays the latest claim's, since this call is given none.
    @judge_at(@stops.now)
  }

  @finish()
}

// Holds a campaign's messages back until it's resumed. They keep their places in the order.
pub fn Outbox.pause(edit self, campaign: CampaignId)
    fails CampaignCancelled | NoRoom | NeedsReopening | io.Error uses files {
  claim if succeeds {
    @is_configured(old self, campaign, Settings {
      ..(old @ledger).settings_of(campaign),
      is_paused: true,
    })
  }

  @configure(campaign, Settings { ..@ledger.settings_of(campaign), is_paused: true })
}

// Ends a pause. The campaign is still held outside its hours.
pub fn Outbox.resume(edit self, campaign: CampaignId)
    fails CampaignCancelled | NoRoom | NeedsReopening | io.Error uses files {
  claim if succeeds {
    @is_configured(old self, campaign, Settings {
      ..(old @ledger).settings_of(campaign),
      is_paused: false,
    })
  }

  @configure(campaign, Settings { ..@ledger.settings_of(campaign), is_paused: false })
}

// Sets, changes or removes a campaign's sending hours. A claim outside them holds it back.
pub fn Outbox.set_hours(edit self, campaign: CampaignId, hours: Hours?)
    fails CampaignCancelled | NoRoom | NeedsReopening | io.Error uses files {
  claim if succeeds {
    @is_configured(old self, campaign, Settings { ..(old @ledger).settings_of(campaign), hours })
  }

  @configure(campaign, Settings { ..@ledger.settings_of(campaign), hours })
}

// Sets, moves or removes a campaign's deadline. The first claim that succeeds at or after that time
// cancels the campaign.
pub fn Outbox.set_deadline(edit self, campaign: CampaignId, deadline: Moment?)
    fails CampaignCancelled | NoRoom | NeedsReopening | io.Error uses files {
  claim if succeeds {
    @is_configured(old self, campaign, Settings { ..(old @ledger).settings_of(campaign), deadline })
  }

  @configure(campaign, Settings { ..@ledger.settings_of(campaign), deadline })
}

// Returns a campaign's settings, or that it's cancelled.
pub fn Outbox.status(self, campaign: CampaignId) -> Status fails NeedsReopening uses nothing {
  @check_usable()
  if @ledger.cancelled.has(campaign) { :cancelled } else { :active(@ledger.settings_of(campaign)) }
}

// Returns the messages that were claimed before the outbox was opened, and haven't been settled.
// Each may or may not have been sent. They're listed by due time and then in order of acceptance.
pub fn Outbox.uncertain(self) -> List<Message> fails NeedsReopening {
  claim fails == @is_unfinished
  claim every message: Message {
    if succeeds { result.has(message) == @is_uncertain(message) }
  }

  claim if succeeds {
    every later in 0..result.size {
      every earlier in 0..later {
        Entry.of(result[earlier]).is_ahead_of(Entry.of(result[later]))
      }
    }
  }

  @check_usable()
  var messages = @ledger.claimed.values().filter(each => @uncertain_ids.has(each.id))
  messages.sort_by(each => (each.due, each.id))
  messages
}

// Gives a campaign these settings, with at most one small write.
fn Outbox.configure(edit self, campaign: CampaignId, chosen: Settings) {
  claim if succeeds { @is_configured(old self, campaign, chosen) }
  claim (fails CampaignCancelled)
    == (not old @is_unfinished and (old @ledger.cancelled).has(campaign))
  claim if fails CampaignCancelled(_) { identical(self, old self) }
  claim if fails NoRoom(_) { identical(self, old self) }
  claim if fails { identical(@ledger, old @ledger) }
  claim identical(@ledger.sweeps, old @ledger.sweeps) and @ledger.next_id == old @ledger.next_id
  claim if chosen == (old @ledger).settings_of(campaign) { io.File.write_at never called }
  claim never uses files except [io.File.write_at, io.File.sync, Disk.free_space]

  :active(current) = @status(campaign) else fail CampaignCancelled { campaign }
  if chosen == current { return }

  @begin()
  if not @usage().fits(room.to_configure(@ledger, campaign, chosen)) { @refuse() }
  @commit(:configured(campaign, chosen))
  @finish()
}

// An open outbox. The claims below it cover every call above, and any that's added later.
pub unique type Outbox {
  folder: Writable,
  options: Options,
  lock: io.File,
  journal: Journal,
  ledger: Ledger,
  readers: List<Reader>,  // There's one for each of the ledger's runs.
  uncertain_ids: Set<MessageId>,  // These were already claimed when the outbox was opened.
  spent_runs: List<Size>,  // The ledger has dropped these, but their files may remain.
  claimed_size: Int,  // What the claimed messages take in a snapshot.
  stops: Stops = Stops {},  // As of the latest claim's time. The readers hold no other campaigns.

  // Set while a call is changing things, so that it stays set if the call fails.
  is_unfinished: Bool = false,

  // Whether every run has read back as it was written, so far. `note_for_proofs` keeps it up.
  is_faithful: ProofOnly<Bool>,

  // The snapshot and the changes that the journal holds.
  history: ProofOnly<History>,
}
  // The journal has all that it takes to rebuild the ledger.
  claim @is_unfinished or @is_recorded()

  // The ledger has just the runs that are being read, each at the place that its reader has
  // reached. So a restart neither reads a message again nor skips one.
  claim @is_unfinished or are_in_step(@readers, @ledger)

  // A call that succeeds leaves the outbox usable.
  claim every pub method {
    if succeeds { not @is_unfinished }
  }

  // No id is waiting twice, or both waiting and claimed.
  claim if @is_tracked() { @has_sound_readers() and has_unique_ids(@readers, @ledger) }

  // A message that has gone out never waits again, unless `settle` retries it.
  claim every pub method except [settle] {
    every id: MessageId {
      if @is_tracked() and (old self).has_left(id) { @has_left(id) }
    }
  }

  // An attempt that's over never comes back.
  claim every pub method {
    every id: MessageId {
      every attempt: Size {
        if @is_tracked() and (old self).is_past(id, attempt) { @is_past(id, attempt) }
      }
    }
  }

  // Only claiming and settling change which messages are claimed.
  claim every pub method except [claim_due, settle] {
    every id: MessageId { @ledger.claimed.get(id) == (old @ledger.claimed).get(id) }
  }

  // No call takes the number of open runs past the limit.
  claim every pub method { @readers.size <= max(old @readers.size, @options.max_runs) }

  // A cancelled id stays cancelled until it's freed.
  claim every pub method except [free] {
    every campaign in old @ledger.cancelled { @ledger.cancelled.has(campaign) }
  }

  // An id stays usable until it's cancelled, by hand or by its deadline.
  claim every pub method except [cancel, claim_due] {
    every campaign in @ledger.cancelled { (old @ledger.cancelled).has(campaign) }
  }

  // No call undoes the cancellation of a message that has been accepted.
  claim every pub method {
    every campaign: CampaignId {
      every id: MessageId {
        if id < old @ledger.next_id and (old @ledger).is_cancelled(campaign, id) {
          @ledger.is_cancelled(campaign, id)
        }
      }
    }
  }

  // A campaign keeps its settings until they're changed or it's cancelled.
  claim every pub method except [pause, resume, set_hours, set_deadline, free] {
    every campaign: CampaignId {
      @ledger.cancelled.has(campaign)
        or @ledger.settings_of(campaign) == (old @ledger).settings_of(campaign)
    }
  }

  // Only settling a message takes it off the uncertain list.
  claim every pub method except [settle] { identical(@uncertain_ids, old @uncertain_ids) }

  // Only settling a message ends its claim.
  claim every pub method except [settle] {
    every id, _ in old @ledger.claimed { @ledger.claimed.has(id) }
  }
