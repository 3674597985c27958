// What happens to an outbox whose own texts fill its disk.
import grants
import io
import outbox { CampaignId, Draft, Message, Options, Outbox, Outcome }
import system { FakeDisk }

with Fs, Disk, FileInfo, FileControl = FakeDisk.new()

const now = Moment.epoch()
const batch_size = 1000

fn open(options: Options = Options {}) -> Outbox { Outbox.open(grants.fake_folder(), options) }

fn drafts(count: Size, length: Size = 120) -> List<Draft> {
  List.filled(count, Draft { due: now, recipient: "+2348031234567", text: "x".repeat(length) })
}

fn receipts(batch: [Message]) -> List<Outcome> { batch.map(sent => Outcome.receipt(sent.id)) }

fn ids(messages: [Message]) -> List<Int> { messages.map(message => Int(message.id)) }

fn ids_below(count: Size) -> List<Int> { List.filled_by(count, id => id) }

// Claims and receipts all that's due, 100 at a time.
fn send_all(edit box: Outbox) -> List<Message> {
  var sent = List<Message>()
  loop {
    batch = box.claim_due(now, 100)
    if batch.is_empty() { return sent }
    box.settle(receipts(batch))
    sent.append(batch)
  }
}

test "after campaigns have filled the disk, every text that was accepted goes out" {
  set_time_limit(120s)
  Disk.free_bytes = 2_000_000
  var box = open()
  loop {
    _ = box.accept(CampaignId(1), drafts(batch_size)) catch io.Error(_) { break }
  }

  box.close()

  box = open()
  accepted = Int(box.next_id())
  expect accepted > 0 and ids(send_all(edit box)) == ids_below(accepted)
}
