// Several senders compete for one folder, while the simulator crashes them and fails the disk.
import io
import outbox { CampaignId, InUse, Outbox }
import sim
import system { FakeDisk }
import tasks
import ./helpers { draft, ids, now, open, receipts, tiny }

const message_count = 6

port Gateway {
  send(id: Int)
}

shared type FakeGateway { sent: List<Int> = [] }

FakeGateway is Gateway {
  fn send(edit self, id: Int) { @sent.push(id) }
}

with Gateway = FakeGateway {}, Fs, Disk, FileInfo, FileControl = FakeDisk.new()

fn open_when_free() -> Outbox {
  loop {
    return open(tiny) catch InUse(_) {
      sim.sleep(1s)
      continue
    }
  }
}

fn fill() {
  var box = open_when_free()
  _ = box.accept(CampaignId(1), List.filled(message_count, draft("Sannu", now)))
}

fn send_two() {
  var box = open_when_free()
  batch = box.claim_due(now, 2)
  for message in batch { Gateway.send(Int(message.id)) }
  box.settle(receipts(batch))
}

test "senders that start together send each message once, in order" {
  fill()
  _ = simulate(only: [], () => tasks.map_index(3, _ => send_two()))
  expect Gateway.sent == [0, 1, 2, 3, 4, 5]
}

test "whatever fails, each message is sent at most once, and is sent, waiting or uncertain" {
  fill()
  simulate(() => sim.each_index(3, _ => sim.with_crashes(() => {
    send_two() catch failure { expect failure is io.Error(_) }
  })))

  Disk.restart(Sim.below(9))
  var box = open_when_free()
  uncertain = ids(box.uncertain())
  waiting = ids(box.claim_due(now, 99))
  for id in 0..message_count {
    sends = (Gateway.sent + waiting).count(other => other == id)
    expect sends == 1 or (sends == 0 and uncertain.has(id))
  }
}
