// All that the outbox has to remember, apart from the run files. The journal's snapshot is a Ledger
// and its records are Changes, and `apply` is used both as they happen and to replay them.
import bytes { Bytes }
import ./journal
import ./message { CampaignId, Message, MessageId }
import ./run { Position, Run }

pub type Ledger {
  pub readonly next_id: MessageId = MessageId(0),
  pub readonly next_run: Size = 0,
  pub readonly runs: Map<Size, Run> = Map(),
  pub readonly cancelled: Set<CampaignId> = Set(),

  // These are kept whole, since their runs may be removed before they're settled.
  pub readonly claimed: Map<MessageId, Message> = Map(),
}

pub Ledger is Bytes

// How far a run has been read. The position is none if nothing is left in it.
pub data Progress { run: Size, position: Position? }

pub type Change =
  | accepted(run: Run, count: Size)
  | claimed(messages: List<Message>, progress: List<Progress>)
  | settled(ids: List<MessageId>, retries: Run?)
  | merged(inputs: List<Size>, output: Run?)
  | cancelled(campaign: CampaignId)

pub Change is Bytes

pub fn Ledger.new() -> Ledger { Ledger {} }

// Returns the ledger that a journal's contents describe.
pub fn Ledger.replay(contents: [u8]) -> Ledger {
  parsed = journal.parse(contents)
  var ledger = bytes.try_decode<Ledger>(parsed.snapshot) else fail journal.damaged(0)
  for record in parsed.records {
    ledger.apply(bytes.try_decode<Change>(record.bytes) else fail journal.damaged(record.offset))
  }

  ledger
}

pub fn Ledger.apply(edit self, take change: Change) {
  match take change {
    :accepted(run, count) => {
      @add_run(run)
      @next_id = MessageId(Int(@next_id) + count)
    }
    :claimed(messages, progress) => {
      for message in take messages { @claimed[message.id] = message }
      for step in progress { @advance(step) }
    }
    :settled(ids, retries) => {
      for id in ids { _ = @claimed.swap_remove(id) }
      if retries is some(run) { @add_run(run) }
    }
    :merged(inputs, output) => {
      for number in inputs { _ = @runs.swap_remove(number) }
      if output is some(run) { @add_run(run) }
    }
    :cancelled(campaign) => _ = @cancelled.add(campaign)
  }
}

pub fn Ledger.run(self, number: Size) -> read Run {
  @runs.get(number) else panic("only a live run is looked up")
}

fn Ledger.add_run(edit self, take run: Run) {
  @next_run = run.number + 1
  @runs[run.number] = run
}

fn Ledger.advance(edit self, progress: Progress) {
  edit run = @runs.get(progress.run) else panic("only a live run is read")
  match progress.position {
    some(position) => run.position = position
    none => _ = @runs.swap_remove(progress.run)
  }
}
