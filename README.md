# outbox

A disk-backed queue for millions of scheduled text messages, as a Stet package. Due messages come out by time and then in order of acceptance. Each batch is recorded as claimed before you get it, so after a crash a message with no receipt is reported as uncertain, and is never silently sent again.

## Using it
Run `stet add PATH_TO_THIS_FOLDER sms/outbox`, and write `may use Random, files, grants.Writable.open`, indented, below its entry in your package.stet. It only touches the folder that you give it. If your program has limits, this example also needs `may edit texts` in them.

```stet
import grants
import sms/outbox { CampaignId, Draft, Outbox, Outcome }

fn main() {
  var box = Outbox.open(grants.writable("texts"))
  for message in box.uncertain() { Console.print("may not have reached {message.recipient}") }

  now = Clock.now()
  _ = box.accept(CampaignId(1), [
    Draft { due: now + 48h, recipient: "+2348030000001", text: "The sale ends today" },
    Draft { due: now, recipient: "+2348030000001", text: "The sale has begun" },
  ])

  batch = box.claim_due(now, limit: 1000)
  for message in batch { Console.print("to {message.recipient}: {message.text}") }
  box.settle(batch.map(message => Outcome.receipt(message.id)))
}
```

| Call | What it does |
|-|-|
| `Outbox.open(folder, options)` | Opens or creates an outbox, recovering from any crash. It fails with `InUse` if the folder is already open. |
| `accept(campaign, drafts)` | Adds messages, and returns the first of their consecutive ids. Pass a large campaign in several calls. |
| `claim_due(now, limit)` | Cancels the campaigns whose deadlines have come, and claims and returns the next due messages that aren't held. |
| `settle(outcomes)` | Records a `:receipt(id)` or a `:retry(id, attempt, due)` for each of some claimed or uncertain messages. A retry names the attempt that failed, and is refused with `NotClaimed` unless that's the one that's claimed. So pass the attempt that the gateway's report is about, and not the latest. A late receipt doesn't stop a retry that's waiting: it's refused with `NotClaimed`, and the text goes out again. |
| `uncertain()` | Lists the messages that were claimed before this opening, and are still unsettled. |
| `cancel(campaign)` | Stops a campaign, with one write of at most 64 bytes. |
| `free(campaign)` | Lets a cancelled campaign's id be used again, with one write of at most 64 bytes. If the id isn't cancelled, it does nothing. |
| `pause(campaign)`, `resume(campaign)` | Holds a campaign back, and lets it go on. |
| `set_hours(campaign, hours)` | Sets its daily sending hours, or removes them if given `none`. |
| `set_deadline(campaign, time)` | Sets or moves its deadline, or removes it if given `none`. |
| `status(campaign)` | Returns `:active(settings)` or `:cancelled`, with no write. |
| `next_id()` | Returns the id that the next accepted message will get. |
| `close()` | Releases the folder. |

Each change is all or nothing, and is durable when its call returns. After an `io.Error` or `Damaged`, close the outbox and open it again. An `accept` that was cut off may have taken effect, so note `next_id()` beforehand, and only submit those drafts again if it hasn't grown.

[demo/main.stet](demo/main.stet) shows a retry, a restart and a cancellation. Run it with `stet build demo/main.stet -o tmp/demo && tmp/demo`. To use a simulated disk, give a test `with Fs, Disk, FileInfo, FileControl = FakeDisk.new()` and open `grants.fake_folder()`, as [outbox.tests](outbox.tests) does.

## Holding a campaign back
```stet
box.set_hours(promo, Hours(8h, 20h, offset: 1h))  // From 08:00 until 20:00 in Lagos.
box.set_deadline(promo, now + 48h)
```

The three settings are independent, may be set before a campaign has texts, and apply to all of its texts. A change is one write of at most 128 bytes, or none if it changes nothing. For a cancelled campaign it fails with `CampaignCancelled`.

- **A campaign is held while it's paused or outside its hours,** as judged by the `now` of each claim. Its texts keep their ids, due times and attempts, and don't count toward a claim's limit. It still takes new texts, receipts, retries and a cancel.
- **Hours** include their start and not their end, and run over midnight if the end is earlier. `Hours(…)` fails with `InvalidHours` unless it's given two different times from 00:00 to 23:59 and an offset from UTC of -12h to 14h, all in whole minutes.
- **A deadline** makes the first successful claim at or after it cancel the campaign, even if that's held or the batch is empty.

One claim may be slow for passing many held texts. Later ones don't pass them again, unless the outbox is reopened, a campaign with earlier texts in their run is released or cancelled, or they lie after the first text of a batch that was refused with `NoRoom`. Each claim, and each check for room, also looks at every campaign that has settings, so remove those of a finished campaign or give it a deadline.

A folder from before there were settings opens with none.

## Using an id again
```stet
box.cancel(promo)  // Without this, yesterday's expired offers could go out today.
box.free(promo)
box.set_deadline(promo, now + 12h)
_ = box.accept(promo, todays_drafts)
```

A freed id reads as active with no settings, and can be cancelled and freed any number of times. Do that once for each new use, before its first `accept`.

- **Always cancel first, or yesterday's expired texts may be sent.** A deadline only cancels at a claim, and after an outage there may have been none. `free` then does nothing, and moving the deadline lets yesterday's waiting texts go out with today's. Leaving the old deadline would cancel today's too. If the id is cancelled already, `cancel` does nothing.
- **The texts that were cancelled stay cancelled.** Those that were waiting never go out. Those that were claimed still have to be settled, and are reported as uncertain after a crash, but a retry doesn't send them.

An earlier folder's cancelled ids can be freed too. Once this version has opened a folder, earlier versions can't.

## When the disk fills
The outbox turns new work away while it can still send what it has. A call that there's no room for fails with `NoRoom`. That changes nothing, and needs no reopening.

| Call | It's refused if | What to do |
|-|-|-|
| `accept` | Its texts, or a merge that they need, would eat into `Options.reserve` | Try again once more has been sent |
| `claim_due` | It would leave too little to reopen, take receipts and cancel | Settle some messages, or ask for fewer |
| `settle` with retries | It would leave too little for those, and for a claim of 100 texts of 650 bytes | The messages stay claimed. Pass receipts in a call of their own, which always has room, and retry later |
| `cancel` | It would leave too little to reopen and take receipts. Other calls leave room for 50 cancels | Record some receipts, or reopen, and cancel again |
| Adding or changing a setting | It would leave too little to reopen, take receipts and cancel. A new setting also has to leave room for a claim of 64 KB, once the unsettled texts have receipts | Send some texts, record some receipts or reopen, and try again. Resuming, and removing hours or a deadline, always have room |
| `free` | It would leave too little to reopen, take receipts and cancel. An id's first one also has to leave the room for a claim that a new setting does | The id stays cancelled. Send some texts, record some receipts or reopen, and try again |

**To size the reserve,** allow 1 MB, and 3 × its bytes + 300 for each text that may be unsettled at once, counting its recipient among its bytes. That's enough to claim them all, reopen and retry them all. The default of 32 MB covers 10,000 texts of 160 characters in any script. Add the size of the texts that may be waiting for a retry, including held ones, and 1 KB for each campaign that may have settings. The reserve may differ at each opening, and an outbox that finds less than that free still sends what it has room to.

The limits are:
- **Another program, or another outbox, can take the room,** since the reserve is only free space. Calls, and opening, may then fail with `NoRoom` or `io.Error` until space is freed, but nothing is lost. A folder that was already too full to open needs space freed too.
- **The disk has to report its free space truly,** in blocks of up to 4 KB. On one that doesn't say, such as ramfs, there's no reserve. A limit on files, or a quota or snapshot that the report leaves out, isn't seen.
- **A retry may need a merge,** of at least the two smallest runs. If those are too large for what's free, retries are refused until sending has shortened them. That's likelier with few runs or very large batches.
- **Retries cost more on a nearly full disk,** where their merges have to be small. With room for less than two batches, each call that retries may rewrite a whole batch, if it isn't refused. The table below has the cost with more than that.
- **A text of over 64 KB** is only accepted if there's room to send it, but later texts and retries may use that room. Claims then stop at it until space is freed or its campaign is cancelled.
- **Cancelled and freed ids are remembered.** An id takes 18 bytes of room while it's cancelled, and 36 for good once it has been freed, however often. On a full disk, thousands of new ones may use up the room to send.
- **Settings take their room when they're set,** so that holding and releasing need none. That's 350 to 950 bytes for a campaign, so on a full disk, a long series of pauses is refused. It's 64 bytes more for each further run that claims have got less far in than the run before, as when ever earlier texts keep being added. That's charged when the run is added, and is at most 4 KB with 64 runs.
- **A held text keeps its whole run's room,** even once the run's other texts have gone out. A merge frees that, but needs room for all of the run from the held text on. So on a full disk, new texts and retries may be refused, for any campaign, until the held ones are sent or cancelled.
- **Room comes back a run at a time.** A run's file stays until its last text is claimed or it's merged, so one late text can hold a whole batch's room. A cancelled campaign's room comes back as `claim_due` or a merge reaches its texts.

This is what retries write, with their claims, beside 64 batches of 10,000 texts. Those take 1.5 MB each, and 94 MB in all. The refusals come once the texts that wait for a retry have used up the room, so size the reserve for them.

| Free | 3,000 retries of one text | Retrying all 640,000, 100 at a time |
|-:|-:|-:|
| 206 MB | 97 MB | 0.7 GB |
| 76 MB | 40 MB | 0.7 GB |
| 34 MB | 33 MB | 1.4 GB |
| 20 MB | 94 MB | 2 GB |
| 10 MB | 94 MB | Refused after 400,000 |
| 4 MB | 96 MB | Refused sooner |

## How it works
Each batch of new or retried messages is sorted and written as a *run* of checksummed blocks. A *journal* records the runs, how far each has been read, the claimed messages, the settings and the cancelled and freed ids. When there are `max_runs` runs (64), the next call that adds one first merges some of similar size, and so takes longer. A lower limit means more merging, and with 2, each new run rewrites every waiting message. Memory holds one block of each run (64 KB), the unsettled messages, the settings and those ids.

Cancelled texts stay in their runs until a claim or a merge reaches them. So freeing an id records the next message id, and that campaign's texts with lower ids still count as cancelled.

Held texts stay in their runs. A run's recorded place stops at its first held text, while its reader goes on, and remembers where to go back to for each held campaign. To tell which of the later texts have gone out, the journal keeps *sweeps*: how far in the order claims have got, for each campaign that has been held back, and for all the others together.

[bench/main.stet](bench/main.stet) accepts messages of about 150 bytes in batches of 10,000, cancels a tenth, and claims and settles the rest. These times are from a disk whose sync takes under 0.1 ms. A claim, a cancel, a batch of receipts or a run of under one block takes one sync, and a longer run takes three. Removing spent runs takes one. A journal record of over 128 KB, such as a claim of 1,000 of these messages, takes one more.

| Messages | Accepting | Reopening | Sending | Peak memory |
|-:|-:|-:|-:|-:|
| 5 million | 3.7 s | 2 ms | 3.9 s | 9 MB |
| 20 million | 19 s | 2 ms | 16 s | 11 MB |

[bench/night.stet](bench/night.stet) holds three million texts in 1,000 campaigns, in under 10 MB. The first claim takes 0.3 s to pass them, each later one takes under 0.5 ms with its receipt, and they're all sent in about 3 s once they're released.

## What's proved
The claims are in [outbox.stet](outbox.stet), and the words that they use are in [rules.stet](rules.stet). They cover one opening of the outbox. What survives a crash is only tested, and so is that a call has the room to succeed.

**Of every open outbox:**
- A batch has no message that's due after `now`, none that has been cancelled, and no more than its limit.
- A batch has no message whose campaign is paused, is outside its hours at `now`, or has a deadline at or before `now`. A claim that succeeds cancels just the campaigns that have such a deadline.
- `Hours(…)` takes just the values described above. Hours include their start and not their end, even over midnight.
- A change of a setting that succeeds changes no other setting, of any campaign. A campaign keeps its settings until you change them or it's cancelled.
- A message's stored bytes decode to that same message.
- Before you get a batch, it's marked as claimed, and a record of all of it is written and synced.
- After any call that succeeds, the journal's records are enough to rebuild the claimed messages, the settings, the cancelled and freed ids, the next id, and which texts have been claimed from each run.
- Opening makes every message that those records show as claimed uncertain. `uncertain` lists just the uncertain messages, in order. Only settling a message ends its claim or takes it off that list.
- A `cancel` that succeeds leaves its id cancelled until it's freed. Only `cancel` or a deadline cancels a campaign. A message that has been cancelled stays so, even if its campaign's id is freed.
- A `free` of a cancelled id that succeeds leaves it active with no settings. For any other id, it changes and writes nothing. It never changes the next id, the claimed or uncertain messages, or another campaign's settings or cancellation.
- `cancel` and `free` each make at most one write.
- `CampaignCancelled` and `NotClaimed` are given just when they apply, and change nothing.
- After `NoRoom` the outbox is still usable, and has the same next id, claimed and uncertain messages, settings and cancelled campaigns. A `settle` with only receipts never gives `NoRoom`, though a disk that's really full can fail it with `io.Error`.
- No call takes the number of runs above `max_runs`.

**Of an outbox that was empty when it was opened:**
- No waiting message is lost. `accept` adds just its drafts, with the next ids, and `settle` adds just its retries. `cancel` removes just its campaign's messages, and `claim_due` just its batch and the messages of the campaigns that it cancels.
- A `free`, a change of a setting, or a call that fails with `NoRoom` leaves just the same messages waiting.
- A batch has the first waiting messages that are due and not held, by time and then by acceptance, just as they were accepted or retried. Such a message is left behind only if the batch is full, so a held campaign takes no other's place.
- A message that has been handed out is never handed out again, unless `settle` retries it.
- Once a retry of an attempt has been taken, that attempt is never waiting or claimed again, and no further retry of it is taken.

**Once an outbox has been reopened with messages in it, that second list is only tested.** Its proofs also assume that no call has failed partway, and that each run reads back as it was written. That rests on the package's own code for writing and reading runs, as well as on the disk.

## What's only tested
- That a run's entries are put into blocks, written and read back correctly, from its start, from a recorded place or on going back for held texts, and that its file is kept until it's spent. The outbox is compared with a plain list on generated steps, and reopened with other options.
- That the journal's file splits back into the records that were written, and so what happens across a crash. On the simulated disk, the tests cut the power, fail a call or fail a sync at every point in a script, and at random in longer runs and in recovery. Several senders also compete for one folder.
- All that's said above about room: when `NoRoom` is given, that the reserve is kept, and that a full outbox can still open, cancel, release, take receipts and send. The sizes that are charged are compared with what's written, and small simulated disks are filled by generated calls, either with faults among them or with blocks of any size up to 4 KB.
- That the example of using an id again, as it's written above, sends none of yesterday's texts.
- That a change of settings is one small write, that `status` reports it, and that an earlier folder opens.
- That accepting and retrying read only the runs that they merge or make, whatever is held or cancelled.
- That later claims don't read held texts again, and that cancelled ones give their room back even if their id is freed and held again.
- That a call on a healthy disk ends, and doesn't panic or fail with `io.Error` or `Damaged`.
- That a changed byte in any file is reported or does no harm, and that a lost journal is reported.
- That merging doesn't rewrite messages too often, with 3 to 10 runs and with 64, and that a retry writes far less than a batch while there's room for two.
- That memory stays under 40 MB on a real disk, and doesn't grow with the load. That's tried with three million messages in batches of 10,000 and of 300, with 100,000 batches of one, with three million that are held, and with 1,000 ids that are each freed 30 times.

## What's checked at run time
Each block and record has checksums, and a bad one fails with `Damaged`. A journal record of up to 128 KB is written twice, and either copy will do. A longer one is followed by an empty record, so that damage to it isn't taken for a write that a crash cut short.

**A damaged or missing run stops the outbox, for every campaign. It's never skipped, and there's no repair.** A damaged block stops claims once it's reached, and any call whose merge reaches it, though uncertain messages can still be listed and receipted after reopening. If a run's file is missing, the outbox doesn't open.

The outbox still relies on the disk to keep what it has synced. If the journal's end is cut off or wiped out, taking every copy of the last records, that looks just like a crash, and those changes are dropped. **A text could then go out twice, or after its cancel.** So could one from an old copy of the journal, so don't restore that from a backup.
