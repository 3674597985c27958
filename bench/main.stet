// Fills an outbox on the real disk, reopens it, cancels one campaign in ten, and sends the rest
// with one retry in a hundred. It prints how long each part took and its peak memory, and panics
// at a wrong answer.
//
//     bench EMPTY_FOLDER BATCHES BATCH_SIZE
import grants
import outbox { CampaignId, Draft, MessageId, Outbox, Outcome }
import random
import ./measure { filler, print_peak_memory, timed }

const campaigns = 10
const cancelled = CampaignId(0)
const week_in_seconds = 7 * 24 * 3600
const claim_size = 5000

fn recipient(id: Int) -> Text { "+234{id.zero_pad(10)}" }

fn fill(edit box: Outbox, batches: Size, batch_size: Size) {
  var rng = random.new(1)
  for batch in 0..batches {
    drafts = List.filled_by(batch_size, index => Draft {
      due: Moment.from_seconds(rng.below(week_in_seconds)),
      recipient: recipient(batch * batch_size + index),
      text: filler,
    })

    _ = box.accept(CampaignId(batch % campaigns), drafts)
  }
}

// Returns the number of receipts.
fn send_all(edit box: Outbox) -> Int {
  now = Moment.from_seconds(2 * week_in_seconds)
  var receipts = 0, previous: (Moment, MessageId)? = none
  loop {
    batch = box.claim_due(now, claim_size)
    last = batch.last() else return receipts
    var outcomes = List<Outcome>()
    for message in batch {
      key = (message.due, message.id)
      if previous is some(earlier) and key <= earlier { panic("a message is out of order") }
      if message.campaign == cancelled { panic("a cancelled message was released") }
      if message.recipient != recipient(Int(message.id)) { panic("a recipient has changed") }
      previous = key
      if message.attempt == 1 and Int(message.id) % 100 == 0 {
        outcomes.push(:retry(message.id, message.attempt, last.due + 5m))
      } else {
        outcomes.push(:receipt(message.id))
        receipts += 1
      }
    }

    box.settle(outcomes)
  }
}

fn usage() -> u8 {
  Log.line("usage: bench EMPTY_FOLDER BATCHES BATCH_SIZE")
  2
}

fn main() -> u8 {
  [folder, batches_arg, size_arg] = Env.args() else return usage()
  batches = Size.of(batches_arg.to_int() else return usage()) else return usage()
  batch_size = Size.of(size_arg.to_int() else return usage()) else return usage()

  var box = Outbox.open(grants.writable("{folder}"))
  timed("accept {batches * batch_size}", () => fill(edit box, batches, batch_size))
  box.close()
  box = timed("reopen", () => Outbox.open(grants.writable("{folder}")))
  timed("cancel", () => box.cancel(cancelled))

  expected = (batches - batches.ceil_div(campaigns)) * batch_size
  receipts = timed("send {expected}", () => send_all(edit box))
  if receipts != expected { panic("messages were lost or repeated") }
  print_peak_memory()
  0
}
