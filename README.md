# outbox

A disk-backed queue for millions of scheduled text messages, as a Stet package. Due messages come out by time and then in order of acceptance. Each batch is recorded as claimed before you get it, so after a crash a message with no receipt is reported as uncertain, and is never silently sent again.

## Using it
Run `stet add PATH_TO_THIS_FOLDER sms/outbox`, and write `may use Random, files, grants.Writable.open`, indented, below its entry in your package.stet. It only touches the folder that you give it. If your program has limits, this example also needs `may edit texts` in them.

```stet
import grants
import sms/outbox { CampaignId, Draft, Outbox, Outcome }

fn main() {
  var box = Outbox.open(grants.writable("texts"))
  for message in box.uncertain() { Console.print("may not have reached {message.recipient}") }

  now = Clock.now()
  _ = box.accept(CampaignId(1), [
    Draft { due: now + 48h, recipient: "+2348030000001", text: "The sale ends today" },
    Draft { due: now, recipient: "+2348030000001", text: "The sale has begun" },
  ])

  batch = box.claim_due(now, limit: 1000)
  for message in batch { Console.print("to {message.recipient}: {message.text}") }
  box.settle(batch.map(message => Outcome.receipt(message.id)))
}
```

| Call | What it does |
|-|-|
| `Outbox.open(folder, options)` | Opens or creates an outbox, recovering from any crash. It fails with `InUse` if the folder is already open. |
| `accept(campaign, drafts)` | Adds messages, and returns the first of their consecutive ids. Pass a large campaign in several calls. |
| `claim_due(now, limit)` | Claims and returns the next due messages. |
| `settle(outcomes)` | Records a `:receipt(id)` or a `:retry(id, due)` for each of some claimed or uncertain messages. |
| `uncertain()` | Lists the messages that were claimed before this opening, and are still unsettled. |
| `cancel(campaign)` | Stops a campaign, with one write of at most 64 bytes. |
| `next_id()` | Returns the id that the next accepted message will get. |
| `close()` | Releases the folder. |

Each change is all or nothing, and is durable when its call returns. After an `io.Error` or `Damaged`, close the outbox and open it again. An `accept` that was cut off may have taken effect, so note `next_id()` beforehand, and only submit those drafts again if it hasn't grown.

[demo/main.stet](demo/main.stet) shows a retry, a restart and a cancellation. Run it with `stet build demo/main.stet -o tmp/demo && tmp/demo`. To use a simulated disk, give a test `with Fs, Disk, FileInfo, FileControl = FakeDisk.new()` and open `grants.fake_folder()`, as [outbox.tests](outbox.tests) does.

## How it works
Each batch of new or retried messages is sorted and written as a *run* of checksummed blocks. A *journal* records the runs, how far each has been read, the claimed messages and the cancelled campaigns. When there are `max_runs` runs (64), the next call that adds one first merges some of similar size, and so takes longer. Memory holds one block of each run (64 KB), the unsettled messages and the cancelled ids.

[bench/main.stet](bench/main.stet) accepts messages of about 150 bytes in batches of 10,000, cancels a tenth, and claims and settles the rest. These times are from a disk whose sync takes under 0.1 ms. A claim, a cancel, a batch of receipts or a run of under one block takes one sync, and a longer run takes three. A journal record of over 128 KB, such as a claim of 1,000 of these messages, takes one more.

| Messages | Accepting | Reopening | Sending | Peak memory |
|-:|-:|-:|-:|-:|
| 5 million | 2.7 s | 1 ms | 2.6 s | 14 MB |
| 20 million | 12.8 s | 1 ms | 9.8 s | 14 MB |

## What's proved
These are about one open outbox.
- A batch has no message whose due time is after `now`, none from a cancelled campaign, and no more than its limit.
- Each message in a batch is marked as claimed, and a journal record has been written and synced, before the batch is returned.
- Only `settle` removes that mark.
- A `cancel` that succeeds leaves its campaign cancelled, and no call undoes that. It makes at most one write.

## What's only tested
- That every due message does come out, in order, and only once unless it's retried. The outbox is compared with a plain list on generated steps.
- That the right things are written and read back, and so everything about crashes, including the uncertain list and that a cancellation survives one. On the simulated disk, the tests cut the power, fail a call or fail a sync at every point in a script, and at random in longer runs and in recovery. Several senders also compete for one folder.
- That three million messages pass through a real disk in under 40 MB of memory.

Checksums are checked at run time, and a bad one fails with `Damaged`. A short journal record is written twice, and either copy will do. Damage that wipes out the journal's end, with both copies of a record, looks just like a write that a crash cut short, so that change is dropped. The outbox relies on the disk to keep what it has synced.
