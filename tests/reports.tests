// A gateway's reports may come late, out of order and any number of times.
import grants
import outbox { CampaignId, Draft, Message, NotClaimed, Outbox, Outcome }
import system { FakeDisk }
import ./pair { tiny }

with Fs, Disk, FileInfo, FileControl = FakeDisk.new()

// Each report is about one of the sends so far, counting back from the latest.
type Event = send | report_failures(List<u8>) | cut_power

type TextCount = Int where 1 <= it <= 3

test "each attempt that's reported as failed leads to just one more" (
  text_count: TextCount,
  events: List<Event>,
) {
  set_time_limit(120s)
  now = Moment.epoch()
  var box = Outbox.open(grants.fake_folder(), tiny)
  draft = Draft { due: now, recipient: "+2348031234567", text: "Sannu" }
  _ = box.accept(CampaignId(1), List.filled(text_count, draft))

  var sent = box.claim_due(now, 9), failed = List<Message>()
  for event in events {
    match event {
      :send => sent.append(box.claim_due(now, 9))
      :report_failures(ages) => for age in ages {
        message = sent[sent.size - 1 - age % sent.size]
        is_news = not failed.has(message)
        failed.push_unique(message)
        box.settle([Outcome.retry(message.id, message.attempt, now)]) catch NotClaimed(_) {
          expect not is_news
        }
      }
      :cut_power => {
        Disk.restart(0)
        box.close()
        box = Outbox.open(grants.fake_folder(), tiny)
      }
    }
  }

  sent.append(box.claim_due(now, 9))
  expect sent.size == text_count + failed.size
  for message in failed {
    expect sent.has(Message { ..message, attempt: message.attempt + 1 })
  }
}
