// A gateway's reports may come late, out of order and any number of times.
import outbox { CampaignId, Message, NotClaimed, Outcome }
import system { FakeDisk }
import ./helpers { after_power_cut, draft, now, open, tiny }

with Fs, Disk, FileInfo, FileControl = FakeDisk.new()

// Each report is about one of the sends so far, counting back from the latest.
type Event = send | report_failures(List<u8>) | cut_power

type TextCount = Int where 1 <= it <= 3

test "each attempt that's reported as failed leads to just one more" (
  text_count: TextCount,
  events: List<Event>,
) {
  set_time_limit(120s)
  var box = open(tiny)
  _ = box.accept(CampaignId(1), List.filled(text_count, draft("Sannu", now)))

  var sent = box.claim_due(now, 9), failed = List<Message>()
  for event in events {
    match event {
      :send => sent.append(box.claim_due(now, 9))
      :report_failures(ages) => for age in ages {
        message = sent[sent.size - 1 - age % sent.size]
        is_news = not failed.has(message)
        failed.push_unique(message)
        box.settle([Outcome.retry(message.id, message.attempt, now)]) catch NotClaimed(_) {
          expect not is_news
        }
      }
      :cut_power => box = after_power_cut(box, tiny)
    }
  }

  sent.append(box.claim_due(now, 9))
  expect sent.size == text_count + failed.size
  for message in failed {
    expect sent.has(Message { ..message, attempt: message.attempt + 1 })
  }
}
