// All that the outbox has to remember, apart from the run files. The journal's snapshot is a Ledger
// and its records are Changes, and `apply` is used both as they happen and to replay them.
import bytes { Bytes }
import ./journal
import ./message { CampaignId, Entry, Message, MessageId, Rank }
import ./run { Position, Run }
import ./settings { Settings }
import ./sweeps { Sweep, Sweeps }

pub type Ledger {
  pub readonly next_id: MessageId = MessageId(0),
  pub readonly next_run: Size = 0,
  pub readonly runs: Map<Size, Run> = Map(),
  pub readonly cancelled: Set<CampaignId> = Set(),

  // These are kept whole, since their runs may be removed before they're settled.
  pub readonly claimed: Map<MessageId, Message> = Map(),

  // This leaves out the campaigns that have none, and those that are cancelled.
  pub readonly settings: Map<CampaignId, Settings> = Map(),

  // A run's position can't pass a held message, so these say which later ones have been claimed.
  pub readonly sweeps: Sweeps = Sweeps(),

  // What `next_id` was when each campaign's id was last freed. Its earlier messages may still be in
  // runs or claimed, and stay cancelled.
  pub readonly freed: Map<CampaignId, MessageId> = Map(),
}
  claim every id, message in @claimed { message.id == id }
  claim every number, run in @runs { run.number == number and number < @next_run }
  claim @sweeps.are_below(@next_run)
  claim every _, first_id in @freed { first_id <= @next_id }

pub Ledger is Bytes

// How far a run has been read. The position is none if nothing is left in it.
pub data Progress { run: Size, position: Position? }

pub type Change =
  | accepted(run: Run, count: Size)
  | claimed(messages: List<Message>, progress: List<Progress>)  // Only earlier journals have this.
  | claimed_at(now: Moment, messages: List<Message>, progress: List<Progress>)
  | settled(ids: List<MessageId>, retries: Run?)
  | merged(inputs: List<Size>, output: Run?)
  | cancelled(campaign: CampaignId)
  | configured(campaign: CampaignId, settings: Settings)
  | freed(campaign: CampaignId)

pub Change is Bytes

// Returns the bytes for the journal.
pub fn Change.record(self) -> List<u8> {
  claim bytes.spells(result, self)
  claim if self is :cancelled(_) | :freed(_) { result.size <= 16 }

  bytes.encode(self)
}

pub fn Ledger.new() -> Ledger { Ledger {} }

// Returns the ledger that a journal describes.
pub fn Ledger.replay(parsed: journal.Parsed) -> Ledger {
  claim if succeeds { result.is_replay_of(parsed) }
  claim every history: History {
    if history.is_saved_as(parsed.snapshot, parsed.record_bytes()) { succeeds }
  }

  var ledger = bytes.try_decode<Ledger>(parsed.snapshot) else fail journal.damaged(0)
  for at, record in parsed.records {
    invariant every history: History {
      if history.is_saved_as(parsed.snapshot, parsed.record_bytes()) {
        History { ..history, changes: history.changes[..at] }.leads_to(ledger)
      }
    }

    ledger.apply(bytes.try_decode<Change>(record.bytes) else fail journal.damaged(record.offset))
  }

  ledger
}

pub fn Ledger.apply(edit self, take change: Change) {
  claim @follows(old self, old change)

  match take change {
    :accepted(run, count) => {
      @add_run(run)
      @next_id = MessageId(Int(@next_id) + count)
    }
    :claimed(messages, progress) => {
      @add_claims(messages)
      @advance(progress)
    }
    :claimed_at(now, messages, progress) => {
      stops = @stops_at(now)
      @cancel_all(stops.expired)
      @advance(progress)
      if messages.last() is some(last) { @sweep(Entry.of(last).rank(), stops.held) }
      @add_claims(messages)
    }
    :settled(ids, retries) => {
      @remove_claims(ids)
      if retries is some(run) { @add_run(run) }
    }
    :merged(inputs, output) => {
      for number in inputs { _ = @runs.swap_remove(number) }
      if output is some(run) { @add_run(run) }
    }
    :cancelled(campaign) => @cancel(campaign)
    :configured(campaign, chosen) => {
      if chosen == Settings {} {
        @settings.swap_remove(campaign)
      } else {
        @settings[campaign] = chosen
      }
    }
    :freed(campaign) => @free(campaign)
  }
}

// Whether a message's campaign has been cancelled at any time since the message was accepted.
pub fn Ledger.is_cancelled(self, campaign: CampaignId, id: MessageId) -> Bool {
  @cancelled.has(campaign) or (@freed.get(campaign) is some(first_id) and id < first_id)
}

pub fn Ledger.settings_of(self, campaign: CampaignId) -> Settings {
  @settings.get(campaign) else Settings {}
}

// The campaigns that their settings stop from sending, at the time of one claim.
pub data Stops {
  now: Moment = Moment.epoch(),
  expired: Set<CampaignId> = Set(),
  held: Set<CampaignId> = Set(),
}

pub fn Ledger.stops_at(self, now: Moment) -> Stops {
  claim result.now == now and result.agree_with(self)

  var stops = Stops { now }
  for campaign, chosen in @settings {
    if chosen.is_expired_at(now) {
      stops.expired.add(campaign)
    } else if chosen.is_held_at(now) {
      stops.held.add(campaign)
    }
  }

  stops
}

pub fn Ledger.run(self, number: Size) -> read Run {
  @runs.get(number) else panic("only a live run is looked up")
}

fn Ledger.cancel(edit self, campaign: CampaignId) {
  @cancelled.add(campaign)
  @settings.swap_remove(campaign)
}

fn Ledger.free(edit self, campaign: CampaignId) {
  @cancelled.swap_remove(campaign)
  @settings.swap_remove(campaign)
  @freed[campaign] = @next_id
}

fn Ledger.cancel_all(edit self, campaigns: Set<CampaignId>) {
  claim every campaign: CampaignId {
    @cancelled.has(campaign) == ((old @cancelled).has(campaign) or campaigns.has(campaign))
      and @settings.get(campaign)
        == if campaigns.has(campaign) { none } else { (old @settings).get(campaign) }
  }

  for campaign in campaigns { @cancel(campaign) }
}

fn Ledger.sweep(edit self, last: Rank, held: Set<CampaignId>) {
  claim every slot: Slot {
    @is_swept(slot)
      == ((old self).is_swept(slot)
        or (@runs.has(slot.run) and not held.has(slot.campaign) and not last.is_before(slot.rank)))
  }

  @sweeps.add(Sweep { runs_below: @next_run, last }, held, @runs.keys())
}

fn Ledger.add_claims(edit self, take messages: List<Message>) {
  claim every id: MessageId {
    @claimed.get(id) == (last_with(old messages, id) else (old @claimed).get(id))
  }

  for at, message in take messages {
    invariant every id: MessageId {
      @claimed.get(id) == (last_with((old messages)[..at], id) else (old @claimed).get(id))
    }

    @claimed[message.id] = message
  }
}

fn Ledger.remove_claims(edit self, ids: [MessageId]) {
  claim every id: MessageId {
    @claimed.get(id) == if ids.has(id) { none } else { (old @claimed).get(id) }
  }

  for id in ids { _ = @claimed.swap_remove(id) }
}

fn Ledger.add_run(edit self, take run: Run) {
  require run.number >= @next_run  // Sweeps may cover an earlier number.

  @next_run = run.number + 1
  @runs[run.number] = run
}

fn Ledger.advance(edit self, progress: [Progress]) {
  claim every number: Size {
    @runs.get(number) == advanced((old @runs).get(number), number, progress)
  }

  for step in progress {
    edit run = @runs.get(step.run) else panic("only a live run is read")
    match step.position {
      some(position) => run.position = position
      none => _ = @runs.swap_remove(step.run)
    }
  }
}

// Whether this is what `before` becomes through the change.
pub spec fn Ledger.follows(self, before: Ledger, change: Change) -> Bool {
  Int(@next_id) == Int(before.next_id) + change.new_ids()
    and (every campaign: CampaignId {
      @standing(campaign) == change.standing_after(campaign, before.standing(campaign))
    })
    and (change is :freed(_) or identical(@freed, before.freed))
    and (every campaign: CampaignId {
      @freed.get(campaign)
        == if change.frees(campaign) { before.next_id } else { before.freed.get(campaign) }
    })
    and (change is :claimed_at(_, _, _) or identical(@sweeps, before.sweeps))
    and (every slot: Slot {
      @is_swept(slot)
        == (@runs.has(slot.run)
          and (before.is_swept(slot) or change.takes(slot, before.settings_of(slot.campaign))))
    })
    and (every id: MessageId {
      @claimed.get(id) == change.claim_after(id, before.claimed.get(id))
    })
    and every number: Size {
      @runs.get(number) == change.run_after(number, before.runs.get(number))
    }
}

// Whether the two differ in nothing but their runs.
pub spec fn Ledger.has_same_facts(self, other: Ledger) -> Bool {
  @next_id == other.next_id
    and (every campaign: CampaignId { @standing(campaign) == other.standing(campaign) })
    and identical(@freed, other.freed)
    and identical(@sweeps, other.sweeps)
    and every id: MessageId { @claimed.get(id) == other.claimed.get(id) }
}

// Whether these are the campaigns that the ledger's settings stop.
pub spec fn Stops.agree_with(self, ledger: Ledger) -> Bool {
  every campaign: CampaignId {
    chosen = ledger.settings_of(campaign)
    @expired.has(campaign) == chosen.is_expired_at(@now)
      and @held.has(campaign) == (chosen.is_held_at(@now) and not chosen.is_expired_at(@now))
  }
}

pub spec data Standing { is_cancelled: Bool, settings: Settings }

pub spec fn Ledger.standing(self, campaign: CampaignId) -> Standing {
  Standing { is_cancelled: @cancelled.has(campaign), settings: @settings_of(campaign) }
}

// A campaign's messages with lower ids than this were cancelled before its id was freed.
spec fn Ledger.first_id(self, campaign: CampaignId) -> Int {
  Int(@freed.get(campaign) else MessageId(0))
}

spec fn Change.standing_after(self, campaign: CampaignId, before: Standing) -> Standing {
  cancelled = Standing { is_cancelled: true, settings: Settings {} }
  match self {
    :cancelled(named) if named == campaign => cancelled
    :claimed_at(now, _, _) if before.settings.is_expired_at(now) => cancelled
    :configured(named, chosen) if named == campaign => Standing { ..before, settings: chosen }
    :freed(named) if named == campaign => Standing { is_cancelled: false, settings: Settings {} }
    else => before
  }
}

spec fn Change.frees(self, campaign: CampaignId) -> Bool {
  self is :freed(named) and named == campaign
}

// All that a sweep looks at, of a message in a run.
pub data Slot { run: Size, campaign: CampaignId, rank: Rank }

pub spec fn Ledger.is_swept(self, slot: Slot) -> Bool {
  @runs.has(slot.run) and @sweeps.covers(slot.run, slot.campaign, slot.rank)
}

// Whether this is a claim that got as far as a message, and didn't hold its campaign.
spec fn Change.takes(self, slot: Slot, chosen: Settings) -> Bool {
  self is :claimed_at(now, messages, _)
    and messages.last() is some(last)
    and not Entry.of(last).rank().is_before(slot.rank)
    and (chosen.is_expired_at(now) or not chosen.is_held_at(now))
}

spec fn Change.new_ids(self) -> Int {
  if self is :accepted(_, count) { count } else { 0 }
}

spec fn Change.claim_after(self, id: MessageId, before: Message?) -> Message? {
  match self {
    :claimed(messages, _) | :claimed_at(_, messages, _) => last_with(messages, id) else before
    :settled(ids, _) => if ids.has(id) { none } else { before }
    :accepted(_, _) | :merged(_, _) | :cancelled(_) | :configured(_, _) | :freed(_) => before
  }
}

pub spec fn Change.run_after(self, number: Size, before: Run?) -> Run? {
  match self {
    :accepted(run, _) | :settled(_, some(run)) | :merged(_, some(run)) if run.number == number =>
      run
    :claimed(_, progress) | :claimed_at(_, _, progress) => advanced(before, number, progress)
    :merged(inputs, _) if inputs.has(number) => none
    else => before
  }
}

pub spec fn advanced(before: Run?, number: Size, progress: [Progress]) -> Run? {
  claim if before is none { result is none }

  last = progress.last() else return before
  run = try advanced(before, number, progress[..progress.size - 1])
  if last.run == number { Run { ..run, position: try last.position } } else { run }
}

spec fn last_with(messages: [Message], id: MessageId) -> Message? {
  claim if result is some(found) { found.id == id and messages.has(found) }
  claim if result is none {
    every message in messages { message.id != id }
  }

  last = try messages.last()
  if last.id == id { last } else { last_with(messages[..messages.size - 1], id) }
}

// What a journal stands for.
pub spec data History { snapshot: Ledger, changes: List<Change> }

pub spec fn History.is_saved_as(self, snapshot: [u8], records: [[u8]]) -> Bool {
  bytes.spells(snapshot, @snapshot)
    and records.size == @changes.size
    and every at, change in @changes { bytes.spells(records[at], change) }
}

// Whether making the changes to the snapshot gives this ledger.
pub spec fn History.leads_to(self, ledger: Ledger) -> Bool {
  Int(ledger.next_id) == Int(@snapshot.next_id) + @changes.sum(change => change.new_ids())
    and (every campaign: CampaignId {
      ledger.standing(campaign) == standing_after(@changes, campaign, @snapshot.standing(campaign))
    })
    and (every campaign: CampaignId {
      ledger.first_id(campaign) == first_id_after(@changes, campaign, @snapshot)
    })
    and (every slot: Slot {
      ledger.is_swept(slot) == is_swept_after(@changes, slot, @snapshot)
    })
    and (every id: MessageId {
      ledger.claimed.get(id) == claim_after(@changes, id, @snapshot.claimed.get(id))
    })
    and every number: Size {
      ledger.runs.get(number) == run_after(@changes, number, @snapshot.runs.get(number))
    }
}

// Whether this is the ledger that a history led to, if that's what the journal holds.
pub spec fn Ledger.is_replay_of(self, parsed: journal.Parsed) -> Bool {
  every history: History {
    if history.is_saved_as(parsed.snapshot, parsed.record_bytes()) { history.leads_to(self) }
  }
}

pub proof fn one_more_change(history: History, before: Ledger, change: Change, after: Ledger) {
  require history.leads_to(before) and after.follows(before, change)
  claim History { ..history, changes: history.changes + [change] }.leads_to(after)
}

spec fn claim_after(changes: [Change], id: MessageId, before: Message?) -> Message? {
  last = changes.last() else return before
  last.claim_after(id, claim_after(changes[..changes.size - 1], id, before))
}

spec fn run_after(changes: [Change], number: Size, before: Run?) -> Run? {
  last = changes.last() else return before
  last.run_after(number, run_after(changes[..changes.size - 1], number, before))
}

spec fn standing_after(changes: [Change], campaign: CampaignId, before: Standing) -> Standing {
  last = changes.last() else return before
  last.standing_after(campaign, standing_after(changes[..changes.size - 1], campaign, before))
}

spec fn first_id_after(changes: [Change], campaign: CampaignId, before: Ledger) -> Int {
  last = changes.last() else return before.first_id(campaign)
  earlier = changes[..changes.size - 1]
  if last.frees(campaign) {
    Int(before.next_id) + earlier.sum(change => change.new_ids())
  } else {
    first_id_after(earlier, campaign, before)
  }
}

spec fn is_swept_after(changes: [Change], slot: Slot, before: Ledger) -> Bool {
  last = changes.last() else return before.is_swept(slot)
  earlier = changes[..changes.size - 1]
  standing = standing_after(earlier, slot.campaign, before.standing(slot.campaign))
  run_after(changes, slot.run, before.runs.get(slot.run)) is not none
    and (is_swept_after(earlier, slot, before) or last.takes(slot, standing.settings))
}
