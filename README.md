# outbox

This Stet package keeps text messages on disk until they're due, for a provider that accepts campaigns days ahead. It holds millions of them in about 10 MB of memory, and hands them out by due time and then in the order that it accepted them.

Your program does the sending. It *claims* a batch of due texts, passes them to the network, and then *settles* each one with a receipt or a time to retry. The outbox records each batch before you get it. So after a crash, a text that wasn't settled is reported as *uncertain*, and is never silently sent again.

## A first program
With this package in a folder named `outbox`, make a program beside it:

```sh
stet new sender tool empty
cd sender
stet add ../outbox sms/outbox
```

Put this in src/main.stet:

```stet
import grants
import sms/outbox { CampaignId, Draft, Outbox, Outcome }

fn main() {
  // Open the outbox in the folder "texts", and see what a crash has left uncertain.
  var box = Outbox.open(grants.writable("texts"))
  for message in box.uncertain() { Console.print("may not have reached {message.recipient}") }

  // Give campaign 1 two texts.
  now = Clock.now()
  _ = box.accept(CampaignId(1), [
    Draft { due: now + 48h, recipient: "+2348030000001", text: "The sale ends today" },
    Draft { due: now, recipient: "+2348030000001", text: "The sale has begun" },
  ])

  // Claim what's due, send it, and record the receipts. A real sender does this in a loop.
  batch = box.claim_due(now, limit: 1000)
  for message in batch { Console.print("to {message.recipient}: {message.text}") }
  box.settle(batch.map(message => Outcome.receipt(message.id)))
}
```

The package and the program both need permission in package.stet. The first line below adds the package's, under its entry at the end of that file. The second lets the program edit `texts`, which is the only folder that the package touches.

```sh
echo '  may use Random, files' >> package.stet
stet needs src/main.stet --fix
stet run
```

The program prints one line, and the other text waits in the folder for two days:

```text
to +2348030000001: The sale has begun
```

[demo/main.stet](demo/main.stet) goes on to show a retry, a restart and a cancellation. Run it from this folder with `stet build demo/main.stet -o tmp/demo && tmp/demo`. To use a simulated disk, give a test `with Fs, Disk, FileInfo, FileControl = FakeDisk.new()` and open `grants.fake_folder()`, as [tests/helpers.tests](tests/helpers.tests) does.

## The calls
| Call | What it does |
|-|-|
| `Outbox.open(folder, options)` | Opens or creates an outbox, and recovers from any crash. It fails with `InUse` if the folder is already open. |
| `accept(campaign, drafts)` | Adds texts, and returns the first of their consecutive ids. Pass a large campaign in several calls. |
| `claim_due(now, limit)` | Cancels the campaigns whose deadlines have come, and then claims the next due texts that aren't held. |
| `settle(outcomes)` | Records a `:receipt(id)` or a `:retry(id, attempt, due)` for each of some claimed or uncertain texts. |
| `uncertain()` | Lists the texts that were claimed before this opening, and are still unsettled. |
| `cancel(campaign)` | Stops a campaign. |
| `free(campaign)` | Lets a cancelled campaign's id be used again. It does nothing if the id isn't cancelled. |
| `pause(campaign)`, `resume(campaign)` | Holds a campaign back, and lets it go on. |
| `set_hours(campaign, hours)` | Sets a campaign's daily sending hours, or removes them if given `none`. |
| `set_deadline(campaign, time)` | Sets or moves a campaign's deadline, or removes it if given `none`. |
| `status(campaign)` | Returns `:active(settings)` or `:cancelled`. |
| `next_id()` | Returns the id that the next accepted text will get. |
| `close()` | Releases the folder. Any unsettled texts are uncertain at the next opening, as after a crash. |

Each change is all or nothing, and is durable when its call returns. Take care in these cases:

- **After an `io.Error` or `Damaged`, close the outbox and open it again.** Until you do, its calls fail with `NeedsReopening`. An `accept` that was cut off may have taken effect. So note `next_id()` beforehand, and only submit those drafts again if it hasn't grown.
- **After `NoRoom`, nothing has changed,** and there's no need to reopen. [When the disk fills](#when-the-disk-fills) says what to do.
- **A retry has to name the attempt that failed.** It's refused with `NotClaimed` unless that attempt is the one that's claimed. So pass the attempt that the gateway's report is about, and not the latest.
- **A late receipt doesn't stop a retry that's waiting.** It's refused with `NotClaimed`, and the text goes out again.

## Holding a campaign back
```stet
box.set_hours(promo, Hours(8h, 20h, offset: 1h))  // From 08:00 until 20:00 in Lagos.
box.set_deadline(promo, now + 48h)
```

A pause, hours and a deadline are a campaign's three *settings*. They're independent, may be set before it has texts, and apply to all of its texts. Changing one fails with `CampaignCancelled` if the campaign is cancelled.

- **A campaign is *held* while it's paused or outside its hours,** as judged by the `now` of each claim. Its texts keep their ids, due times and attempts, and don't count toward a claim's limit. It still takes new texts, receipts, retries and a cancel.
- **Hours include their start and not their end,** and run over midnight if the end is earlier. `Hours(…)` needs two different times from 00:00 to 23:59 and an offset from UTC of -12h to 14h, all in whole minutes. Otherwise it fails with `InvalidHours`.
- **A deadline cancels the campaign at the first successful claim at or after it,** even if the campaign is held or the batch is empty.

## Using an id again
```stet
box.cancel(promo)  // Without this, yesterday's expired offers could go out today.
box.free(promo)
box.set_deadline(promo, now + 12h)
_ = box.accept(promo, todays_drafts)
```

A freed id is active and has no settings. Cancel and free it once for each new use, before that use's first `accept`. You can do so any number of times.

- **Always cancel first, or yesterday's expired texts may be sent.** A deadline only cancels at a claim, and after an outage there may have been none. `free` then does nothing, and moving the deadline lets yesterday's texts go out with today's. Leaving the old deadline would cancel today's too. If the id is cancelled already, `cancel` does nothing.
- **The texts that were cancelled stay cancelled.** Those that were waiting never go out. Those that were claimed still have to be settled, and are reported as uncertain after a crash, but a retry doesn't send them.

## What's proved, and what's only tested
The proofs cover one opening of the outbox. **What survives a crash is only tested, and so is whether a call has the room to succeed.** The claims are in [outbox.stet](outbox.stet), and the words that they use are in [rules.stet](rules.stet).

Two more words are needed here. The outbox sorts each batch of new or retried texts, and writes it as a *run*. It records every change in a *journal*, which starts with a *snapshot* of all that came before.

### Proved of every open outbox
- A batch has no text that's due after `now`, none that has been cancelled, and no more than its limit.
- A batch has no text whose campaign is paused, is outside its hours at `now`, or has a deadline at or before `now`. A claim that succeeds cancels just the campaigns that have such a deadline.
- Before you get a batch, it's marked as claimed, and a record of all of it is written and synced.
- After any call that succeeds, the journal's records are enough to rebuild the claimed texts, the settings, the cancelled and freed ids, the next id, and which texts have been claimed from each run.
- Opening makes every text that those records show as claimed uncertain. `uncertain` lists just the uncertain texts, in order. Only settling a text ends its claim or takes it off that list.
- A text's stored bytes decode to that same text.
- `Hours(…)` takes just the values described above. Hours include their start and not their end, even over midnight.
- A change of a setting that succeeds changes no other setting, of any campaign. A campaign keeps its settings until you change them or it's cancelled.
- A `cancel` that succeeds leaves its id cancelled until it's freed. Only `cancel` or a deadline cancels a campaign. A text that has been cancelled stays so, even if its campaign's id is freed.
- A `free` of a cancelled id that succeeds leaves it active with no settings. For any other id, it changes and writes nothing. It never changes the next id, the claimed or uncertain texts, or another campaign's settings or cancellation.
- `cancel` and `free` each make at most one write.
- `CampaignCancelled` and `NotClaimed` are given just when they apply, and change nothing.
- After `NoRoom` the outbox is still usable, and has the same next id, claimed and uncertain texts, settings and cancelled campaigns. A `settle` with only receipts never gives `NoRoom`, though a disk that's really full can fail it with `io.Error`.
- No call takes the number of runs above `Options.max_runs`.

### Proved of an outbox that was empty when it was opened
- No waiting text is lost. `accept` adds just its drafts, with the next ids, and `settle` adds just its retries. `cancel` removes just its campaign's texts, and `claim_due` just its batch and the texts of the campaigns that it cancels.
- A `free`, a change of a setting, or a call that fails with `NoRoom` leaves just the same texts waiting.
- A batch has the first waiting texts that are due and not held, by time and then by acceptance, just as they were accepted or retried. Such a text is left behind only if the batch is full, so a held campaign takes no other's place.
- A text that has been handed out is never handed out again, unless `settle` retries it.
- Once a retry of an attempt has been taken, that attempt is never waiting or claimed again, and no further retry of it is taken.

**Once an outbox has been reopened with texts in it, this second list is only tested.** Its proofs also assume that no call has failed partway, and that each run reads back as it was written. That rests on the package's own code for writing and reading runs, as well as on the disk.

### Only tested
- Runs are written and read back correctly, from any place, and each one's file is kept until it's spent. The tests compare the outbox with a plain list on generated steps, and reopen it with other options.
- The journal's file splits back into the records that were written, so a crash loses nothing and repeats nothing. On a simulated disk, the tests cut the power, fail a call or fail a sync at every point in a script, and at random in longer runs and in recovery. Several senders also compete for one folder.
- `NoRoom` is given as described below, the reserve is kept, and a full outbox can still open, cancel, release, take receipts and send. The tests compare the sizes that are charged with what's written, and fill small simulated disks, either with faults or with blocks of any size up to 4 KB. **A real file system that's full has never been tried.**
- A call on a healthy disk ends, and doesn't panic or fail with `io.Error` or `Damaged`.
- A changed byte in any file is reported or does no harm, and a lost journal is reported.
- A change of a setting is one small write, and `status` reports it.
- Earlier versions' folders open.
- Accepting and retrying read only the runs that they merge or make, whatever is held or cancelled.
- Later claims don't read held texts again, and cancelled texts give their room back even if their id is freed and held again.
- Merging doesn't rewrite texts too often, with 3 to 10 runs and with 64. A retry writes far less than a batch while there's room for two.
- Memory stays under 40 MB on a real disk, and doesn't grow with the load. That's tried with three million texts in batches of 10,000 and of 300, with 100,000 batches of one, with three million that are held, and with 1,000 ids that are each freed 30 times.
- The first program runs as it's shown, and the example of using an id again sends none of yesterday's texts.

## Damaged and misplaced files
Checksums are checked whenever a run or the journal is read, and a bad one fails with `Damaged`. A journal record of up to 128 KB is written twice, and either copy will do.

- **A damaged or missing run stops the outbox, for every campaign. It's never skipped, and there's no repair.** Damage stops claims once they reach it, and any call whose merge does, though you can still reopen, list the uncertain texts and record their receipts. If a run's file is missing, the outbox doesn't open.
- **Damage to the journal's snapshot stops the outbox from opening, and there's no repair.**
- **If the journal loses its end, a text could go out twice or after its cancel,** and accepted texts could be lost. The outbox relies on the disk to keep what it has synced. Losing every copy of the last records looks just like a crash, so those changes are dropped. An old copy of the journal does the same harm, so don't restore one from a backup.
- **Another outbox's run isn't noticed.** If it replaces one of this folder's, its texts are handed out.
- **A folder that's swapped while it's open isn't noticed.** Later claims and cancels succeed but are gone after reopening, so texts can go out again.
- **Once this version has opened a folder, versions from before `free` can't.** They call its journal damaged. This version opens their folders, with no settings if they had none, and can free their cancelled ids.

## When the disk fills
The outbox turns new work away with `NoRoom` while it can still send what it has. New texts have to leave `Options.reserve` bytes free for that.

| Call | It's refused if | What to do |
|-|-|-|
| `accept` | Its texts, or a merge that they need, would eat into the reserve. | Try again once more has been sent. |
| `claim_due` | It would leave too little to reopen, take receipts and cancel. | Settle some texts, or ask for fewer. |
| `settle` with retries | It would leave too little for those, and for a claim of 100 texts of 650 bytes. | The texts stay claimed. Pass receipts in a call of their own, which always has room, and retry later. |
| `cancel` | It would leave too little to reopen and take receipts. Other calls leave room for 50 cancels. | Record some receipts, or reopen, and cancel again. |
| Adding or changing a setting | It would leave too little to reopen, take receipts and cancel. A new setting also has to leave room for a claim of 64 KB, once the unsettled texts have receipts. | Send some texts, record some receipts or reopen, and try again. Resuming, and removing hours or a deadline, always have room. |
| `free` | It would leave too little to reopen, take receipts and cancel. An id's first `free` also has to leave the room for a claim that a new setting does. | The id stays cancelled. Send some texts, record some receipts or reopen, and try again. |

### Sizing the reserve
Add these up:
- Start with 1 MB.
- For each text that may be unsettled at once, add 300 bytes and three times its size, counting its recipient. That's enough to claim them all, reopen and retry them all.
- Add the size of the texts that may be waiting for a retry, including held ones.
- Add 1 KB for each campaign that may have settings.

The default of 32 MB covers 10,000 unsettled texts of 160 characters in any script. The reserve may differ at each opening, and an outbox that finds less than that free still sends what it has room to.

### Limits on room
- **Another program, or another outbox, can take the room,** since the reserve is only free space. Calls, and opening, may then fail with `NoRoom` or `io.Error` until space is freed, but nothing is lost. A folder that was already too full to open needs space freed too.
- **The disk has to report its free space truly,** in blocks of up to 4 KB. On one that doesn't say, such as ramfs, there's no reserve. A limit on files, or a quota or disk snapshot that the report leaves out, isn't seen.
- **Every disk keeps a few blocks more free,** since the outbox can't tell their size and allows for 4 KB. A call may be refused up to 20 KB sooner than counting bytes would suggest. A folder that an earlier version filled to the brim may need a smaller claim at first, or some receipts before it takes a cancel.
- **New texts can be refused with half of the disk free,** because their merge wouldn't fit. A disk of 200 MB took 64 batches of 10,000, and then refused one more text with 109 MB free.
- **A retry may need a merge,** of at least the two smallest runs. If those are too large for what's free, retries are refused until sending has shortened them. That's likelier with few runs or very large batches.
- **A long series of retries may be refused if the reserve wasn't sized for it,** once the texts that wait for a retry have used up the room. The second table under [Costs](#costs) shows when.
- **A text of over 64 KB** is only accepted if there's room to send it, but later texts and retries may use that room. Claims then stop at it until space is freed or its campaign is cancelled.
- **Cancelled and freed ids are remembered.** An id takes 18 bytes of room while it's cancelled, and 36 for good once it has been freed, however often. On a full disk, thousands of new ones may use up the room to send.
- **Settings take their room when they're set,** so that holding and releasing need none. That's 350 to 950 bytes for a campaign, so on a full disk, a long series of pauses is refused. If each new batch is due before the texts that have gone out, it can add 64 bytes to that, up to 4 KB with 64 runs.
- **A held text keeps its whole run's room,** even once the run's other texts have gone out. A merge frees that, but needs room for all of the run from the held text on. So on a full disk, new texts and retries may be refused, for any campaign, until the held ones are sent or cancelled.
- **Room comes back a run at a time.** A run's file stays until its last text is claimed or it's merged, so one late text can hold a whole batch's room. A cancelled campaign's room comes back as `claim_due` or a merge reaches its texts.

## Costs
Memory holds one block of each run (64 KB), the unsettled texts, the settings, and the cancelled and freed ids. When there are `Options.max_runs` runs (64), the next call that adds one first merges some, and so takes longer. A lower limit means more merging, and with 2, each new run rewrites every waiting text.

`cancel` and `free` each make one write of at most 64 bytes. A change of a setting makes one of at most 128 bytes, or none if it changes nothing, and `status` makes none. A claim, a cancel, a batch of receipts or a run of under one block takes one sync, and a longer run takes three. Removing spent runs takes one. A record of over 128 KB, such as a claim of 1,000 texts of 150 bytes, takes one more.

[bench/main.stet](bench/main.stet) accepts texts of that size in batches of 10,000, cancels a tenth, and sends the rest. These times are from a disk whose sync takes under 0.1 ms.

| Texts | Accepting | Reopening | Sending | Peak memory |
|-:|-:|-:|-:|-:|
| 5 million | 3.7 s | 2 ms | 3.9 s | 9 MB |
| 20 million | 19 s | 2 ms | 16 s | 11 MB |

**Retries cost more on a nearly full disk,** where their merges have to be small. With room for less than two batches, each call that retries may rewrite a whole batch, if it isn't refused. This is what retries write, with their claims, beside 64 batches of 10,000 texts. Those take 1.5 MB each, and 94 MB in all.

| Free | 3,000 retries of one text | Retrying all 640,000, 100 at a time |
|-:|-:|-:|
| 206 MB | 97 MB | 0.7 GB |
| 76 MB | 40 MB | 0.7 GB |
| 34 MB | 33 MB | 1.4 GB |
| 20 MB | 94 MB | 2 GB |
| 10 MB | 94 MB | Refused after 400,000 |
| 4 MB | 96 MB | Refused sooner |

**One claim may be slow for passing many held texts.** [bench/night.stet](bench/night.stet) holds three million in 1,000 campaigns, in under 10 MB. The first claim takes 0.3 s to pass them, each later one takes under 0.5 ms with its receipt, and they're all sent in about 3 s once they're released. Held texts are passed again in three cases: the outbox is reopened, a campaign with earlier texts in their run is released or cancelled, or they lie after the first text of a batch that was refused with `NoRoom`.

- **Pacing a large campaign by pausing it is slow.** With five million texts, each pause costs about 0.4 s. Resuming those 1,000 campaigns one by one, with a claim after each, took 16 s.
- **Many campaigns with settings are slow,** since each claim and each check for room looks at them all. Giving 50,000 campaigns a deadline takes 10 to 20 s. So remove a finished campaign's settings, or give it a deadline.
- **After many claims, 10,000 held campaigns can make reopening take 6 s.** With 30,000, it took 23 s.
