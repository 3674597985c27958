// Uses the same thousand ids every day on the real disk. Half of each day's texts are cancelled,
// and are still in their runs when the ids are freed. It prints how long the freeing took and its
// peak memory, and panics at a wrong answer.
//
//     daily EMPTY_FOLDER DAYS
import grants
import outbox { CampaignId, Draft, Outbox, Outcome }
import ./measure { filler, print_peak_memory, print_time }

const campaigns = 1000
const campaign_size = 100

fn schedule(edit box: Outbox, midnight: Moment) {
  // Every other text comes due among the next day's.
  drafts = List.filled_by(campaign_size, index => Draft {
    due: midnight + 9h + 1s * index + 24h * (index % 2),
    recipient: "+2348031234567",
    text: filler,
  })

  for id in 0..campaigns { _ = box.accept(CampaignId(id), drafts) }
}

fn run_day(edit box: Outbox, midnight: Moment) {
  first_id = box.next_id()
  schedule(edit box, midnight)

  var count = 0
  loop {
    batch = box.claim_due(midnight + 10h, 5000)
    if batch.is_empty() { break }
    if batch.any(message => message.id < first_id) { panic("a cancelled text went out") }
    box.settle(batch.map(message => Outcome.receipt(message.id)))
    count += batch.size
  }

  if count != campaigns * campaign_size / 2 { panic("texts were lost or repeated") }
  for id in 0..campaigns { box.cancel(CampaignId(id)) }
}

fn usage() -> u8 {
  Log.line("usage: daily EMPTY_FOLDER DAYS")
  2
}

fn main() -> u8 {
  [folder, days_arg] = Env.args() else return usage()
  days = Size.of(days_arg.to_int() else return usage()) else return usage()

  var box = Outbox.open(grants.writable("{folder}")), freeing = 0s
  for day in 0..days {
    run_day(edit box, Moment.epoch() + 24h * day)
    start = Clock.monotonic()
    for id in 0..campaigns { box.free(CampaignId(id)) }
    freeing += Clock.monotonic() - start
    box.close()
    box = Outbox.open(grants.writable("{folder}"))
  }

  print_time("free {days * campaigns}", freeing)
  print_peak_memory()
  0
}
