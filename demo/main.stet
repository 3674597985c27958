// A day at a bulk messaging provider, with a crash and a cancelled campaign. It runs in a temporary
// folder, and passes the outbox made-up times where a real sender would pass `Clock.now()`.
import grants
import io
import outbox { CampaignId, Draft, Message, Outbox, Outcome }

const clinic = CampaignId(1)
const sale = CampaignId(2)

fn at(hour: Int) -> Moment { Moment.epoch() + 1h * hour }

fn send_due(edit box: Outbox, hour: Int) -> List<Message> {
  batch = box.claim_due(at(hour), limit: 100)
  if batch.is_empty() { Console.print("{hour}:00 nothing is due") }
  for message in batch {
    Console.print("{hour}:00 to {message.recipient}, attempt {message.attempt}: {message.text}")
  }

  batch
}

fn morning(folder: Path) {
  var box = Outbox.open(grants.writable(folder))
  _ = box.accept(sale, [
    Draft { due: at(12), recipient: "+2348030000001", text: "Rice is ₦5,000 off today" },
    Draft { due: at(9), recipient: "+2348030000002", text: "Rice is ₦5,000 off today" },
  ])

  _ = box.accept(clinic, [
    Draft { due: at(9), recipient: "+2348030000003", text: "Ngozi, your visit is at 2pm" },
    Draft { due: at(8), recipient: "+2348030000004", text: "Musa, your visit is at 1pm" },
  ])

  _ = send_due(edit box, 7)
  batch = send_due(edit box, 9)

  // The network takes the first and is too busy for the third. The second has no answer yet.
  box.settle([:receipt(batch[0].id), :retry(batch[2].id, batch[2].attempt, at(10))])
  Console.print("the sender stops, with one message unanswered")
}

fn after_restart(folder: Path) {
  var box = Outbox.open(grants.writable(folder))
  for message in box.uncertain() {
    // It stays uncertain until it's settled. Ask the network, and then record a receipt or a retry.
    Console.print("uncertain: {message.recipient}")
  }

  box.cancel(sale)
  Console.print("the sale is cancelled")

  batch = send_due(edit box, 12)
  box.settle(batch.map(message => Outcome.receipt(message.id)))
}

fn main() {
  io.with_temp_folder(folder => {
    morning(folder)
    after_restart(folder)
  })
}
