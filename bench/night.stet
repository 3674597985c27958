// Holds three million texts in a thousand campaigns overnight on the real disk, while alerts go
// out, and sends them in the morning. It prints how long each part took and its peak memory, and
// panics at a wrong answer. Each campaign is accepted in PARTS calls, which spreads it over more
// runs.
//
//     night EMPTY_FOLDER PARTS
import grants
import outbox { CampaignId, Draft, Hours, Message, MessageId, Outbox, Outcome }
import random
import ./measure { filler, print_peak_memory, timed }

const campaigns = 1000
const campaign_size = 3000
const alert_count = 1000
const alerts = CampaignId(campaigns)

fn in_lagos(time: Duration) -> Moment { Moment.epoch() + time - 1h }

fn draft(due: Duration) -> Draft {
  Draft { due: in_lagos(due), recipient: "+2348031234567", text: filler }
}

fn fill(edit box: Outbox, parts: Size) {
  var rng = random.new(1)
  for id in 0..campaigns { box.set_hours(CampaignId(id), Hours(8h, 20h, offset: 1h)) }
  for call in 0..campaigns * parts {
    drafts = List.filled_by(campaign_size / parts, _ => draft(20h + 1s * rng.below(3600)))
    _ = box.accept(CampaignId(call % campaigns), drafts)
  }

  _ = box.accept(alerts, List.filled_by(alert_count, second => draft(21h + 1s * second)))
}

fn send(edit box: Outbox, time: Duration) -> List<Message> {
  batch = box.claim_due(in_lagos(time), 5000)
  box.settle(batch.map(message => Outcome.receipt(message.id)))
  batch
}

fn send_alert(edit box: Outbox, second: Int) {
  time = 21h + 1s * second
  [sent] = send(edit box, time) else panic("one text should go out each second")
  if sent.campaign != alerts or sent.due != in_lagos(time) { panic("the wrong text went out") }
}

fn send_held(edit box: Outbox) {
  var count = 0, previous: (Moment, MessageId)? = none
  loop {
    batch = send(edit box, 32h)
    if batch.is_empty() { break }
    count += batch.size
    for message in batch {
      key = (message.due, message.id)
      if previous is some(earlier) and key <= earlier { panic("a text is out of order") }
      previous = key
    }
  }

  if count != campaigns * campaign_size { panic("texts were lost or repeated") }
}

fn usage() -> u8 {
  Log.line("usage: night EMPTY_FOLDER PARTS, where PARTS divides {campaign_size}")
  2
}

fn main() -> u8 {
  [folder, parts_arg] = Env.args() else return usage()
  parts = Size.of(parts_arg.to_int() else return usage()) else return usage()
  if parts == 0 or campaign_size % parts != 0 { return usage() }

  var box = Outbox.open(grants.writable("{folder}"))
  timed("accept", () => fill(edit box, parts))
  timed("first alert", () => send_alert(edit box, 0))
  timed("later alerts", () => {
    for second in 1..alert_count { send_alert(edit box, second) }
  })

  timed("morning", () => send_held(edit box))
  print_peak_memory()
  0
}
