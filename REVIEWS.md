# Reviews

## 2027-01-07, of b40ec14
Two bugs, neither of which loses a text or sends one twice. Unless it says otherwise, a text here has 120 characters and the recipient `+2348031234567`, and the options are the defaults.

### Bugs
**1. On a full disk, changes of settings use up the room to cancel.**
- *Input.* On a simulated disk with 4,000,000 bytes free, open with a reserve of 1,000,000. Give campaign 1 batches of 1,000 texts until one is refused, which takes 20. The first text of each is due in an hour, and the rest now. Claim with limits of 1,000, 100 and 1, each until it's refused, and settle nothing. That claims 2,713. Pause the 19 campaigns from 100 to 118, which all succeed. Then cancel campaign 1.
- *Right answer.* The cancel succeeds. README.md says that other calls leave room for 50 cancels, and rule 9 in NOTES.md says that the outbox never fills its disk too far to cancel. Without the pauses, 372 cancels fit.
- *What it did.* This first cancel failed with `NoRoom`, and did so again after reopening. It succeeded once the claimed texts had receipts. With ten other reserves from 500,000 to 1,500,000, and 3 MB more free than each, pausing until refused left room for 0 to 14 cancels.
- *With nothing claimed.* Fill a disk of 3,500,000 bytes in the same way, with a reserve of 500,000. Set campaign 1's deadline, and move it until that's refused, about 9,500 times. The first cancel then failed with `NoRoom`, though cancels worked after reopening.

**2. After a large campaign is cancelled, accepting takes minutes if any other campaign is held.**
- *Input.* On a real disk, give campaign 1 five million texts that are due tomorrow, in batches of 10,000. Pause campaign 9, which has no texts. Claim once, which gives nothing. Cancel campaign 1. With no further claim, give campaign 2 one text in each of 20,000 calls.
- *Right answer.* Those calls take a few seconds, since a pause of an empty campaign has nothing to do with them. They take 2.4 s without the pause, and 3.2 s if there's one claim after the cancel. README.md gives no such cost.
- *What it did.* They took 154 s. With 50 texts in each call they took 144 s, against 6.2 s without the pause.

### For the owner to decide
Each of these was seen, and none breaks a written rule.
1. **README.md's example of using an id again can send yesterday's offers.** Suppose that an outage leaves no claim after yesterday's deadline. Then `free` does nothing, as the ticket asks, and the example's `set_deadline` moves the old deadline. The next claim gave yesterday's expired text as well as today's. README.md advises `cancel` and then `free`, but the example doesn't do that, and the advice doesn't name this harm. Should the example cancel first?
2. **New texts can be refused while half of the disk is free.** A 200 MB disk took 64 batches of 10,000. With 109 MB free, even one more text got `NoRoom`, as the usual merge wouldn't fit. Should a smaller merge be tried, as it is for a retry?
3. **One held text can keep nearly all of the room.** With 2 runs, a 12 MB disk and a reserve of 1.5 MB, one paused text was accepted before 38,000 others. Once those had all gone out, the outbox took only 1,000 more.
4. **On a full disk, one retry can be refused although the reserve is untouched.** That happened with at most 3 runs, three batches of 20,000, an 11.8 MB disk and a reserve of 1.5 MB.
5. **With no reserve, a full disk can stop all claims.** On a 2 MB disk, one text of 400 KB did so once other texts had filled the rest. So did cancelling 13,906 ids, with reopening whenever one was refused.
6. **One changed bit in the journal's snapshot stops the outbox from opening.** It's reported as `Damaged`, but the snapshot has no spare copy, and README.md's warning that there's no repair only names runs.
7. **Some mistakes in restoring files aren't noticed.** With `run-0` replaced by another outbox's, a claim handed out that outbox's texts. With the folder swapped for a copy of itself while open, a claim and a cancel succeeded but were gone after reopening, and the texts went out again.
8. **Many campaigns with settings are slow.** Giving 50,000 campaigns a deadline took 12 s. Resuming 1,000 campaigns of 3,000 texts one by one, with a claim after each, took 16 s, where README.md gives 3 s for all at once.

### Tried, with no bug found
- About 1,500 random histories (1.8 million calls) against a separate model, in real folders. They had up to 30 campaigns, all three settings, frees, retries, many ties and a clock that steps back. Each was killed eight times around a call, and reopened with other options. A third began under the version from before `free`. Every answer matched, and no run's file was left once all was sent.
- Power cuts at each step of opening a full outbox, and kills while a large journal was being replaced.
- The earliest and latest times, the extreme campaign ids, limits of 0 and the largest, empty and odd texts, and sizes of 0 in the options.
- A second opener, a folder reached by a link, one outbox inside another, and stray files. A removed lock, a replaced journal, a run cut short and a linked run or journal were each reported.
- Cutting off the journal's end resent a claimed text, and lost an accepted batch. The owner has already put that beyond what's promised.

A real disk that's full wasn't tried, as there's no small one here.

## 2027-01-07, of eb239f2
Two more bugs, both on a disk that's short of room. Neither loses a text or sends one twice. The code hasn't changed since the review above, so its two bugs are still open. Texts and options are as they are there.

The small disks here were real folders, with the system's report of free space replaced by a chosen size less the files' sizes in whole blocks.

### Bugs
**1. With 64 runs on a disk that's over half full, a retry of one text writes as much as a whole batch.**
- *Input.* On a disk of 1.7 GB, accept 64 batches of 100,000 texts, each with its due times spread evenly over the same day. That leaves 756 MB free. Then do this 3,000 times: claim one text at an hour into the day, and retry it for an hour later.
- *Right answer.* That takes seconds. It takes 4.6 s and writes 0.9 GB on a disk of 3 GB, and takes 12 s with 62 batches on the same disk. NOTES.md says that such a retry merges the two smallest runs, but neither it nor README.md gives a cost like this, and README.md says that merging doesn't rewrite messages too often with 64 runs.
- *What it did.* It took 122 s and wrote 44 GB, or 15 MB for each retry. With batches of 10,000 on a disk of 170 MB it took 21 s and wrote 4.4 GB, against 1.8 s and 0.1 GB on one of 300 MB.

**2. On a full disk that gives out 4 KB blocks, resuming is refused, and so is the first cancel after a `free`.**
- *Input.* On a disk of 4,124,672 bytes, open with a reserve of 1,000,000. Give campaign 1 one batch of 15,000 texts that are due now, and pause campaign 2. Claim with limits of 1,000, 100 and 1, each until it's refused, and settle nothing. That claims 4,666. Cancel ids from 100 up until one is refused, which takes 90. Then resume campaign 2.
- *Right answer.* It succeeds. README.md allows blocks of up to 4 KB, and says that resuming, and removing hours or a deadline, always have room. Rule 9 in NOTES.md says so of releasing too.
- *What it did.* It failed with `NoRoom`, and did so again after reopening. It succeeded once the claimed texts had receipts. Of 100 sizes of disk from 4,096,000 bytes up, it was refused on 85, and on 15 after reopening. On disks that count single bytes it was never refused.
- *With nothing claimed.* On a disk of 4,096,000 bytes with a reserve of 500,000, pause campaign 1, and give it batches of 1,000 until one is refused. Set its deadline, and move it until that's refused, after 9,214 calls. Resuming it and removing its deadline both failed with `NoRoom`, so none of its 24,000 texts could go out until the outbox was reopened.
- *Cancelling.* On a disk of 421,888 bytes with no reserve, accept batches of 10 texts of 500 characters until one is refused. Cancel and free campaign 2 in turn. The 2,866th `free` succeeded, and the next cancel failed with `NoRoom`, though README.md says that other calls leave room for 50. It succeeded after reopening. That happened on 2 of 10 sizes of disk, and on none that counts single bytes. No setting is changed here, so this isn't bug 1 of the review above.
- *To see it in a test.* Before each call, set the simulated disk's `free_bytes` to the disk's size less each file's size rounded up to 4,096. All three inputs then gave the same counts and the same refusals.

### For the owner to decide
Each of these was seen, and neither breaks a written rule.
1. **Pacing a large campaign by pausing it is very slow.** With five million texts due, 500 rounds of resuming, sending 1,000, pausing and claiming once more took 151 s. Sending as many with no pauses took 0.9 s. README.md says that held texts are passed again after a release, but not that this can cost 0.3 s for every pause. Should it warn against that use?
2. **Reopening is slow after many claims with many campaigns held.** With 10,000 campaigns outside their hours and 15,000 claims of one alert each, reopening took 6 s, against 0.03 s without the hours. With 30,000 it took 23 s, and with 1,000 it took 0.8 s. README.md's only figure for reopening is 2 ms. Is that wait acceptable after a crash?

### Tried, with no bug found
- 2,000 random histories on disks of 0.25 to 2.9 MB, about two thirds of them with 4 KB blocks, where a write that didn't fit failed. They had pauses, deadlines, cancels, frees, retries, texts of up to 60 KB and reopening with other options, and 95% met `NoRoom`. Every batch matched a separate model. No receipt or opening failed, no call gave `io.Error`, and all that was waiting could be sent in the end. Two histories met bug 2.
- Folders from each of the five earlier versions, with waiting, claimed and cancelled texts. Each opened with the right counts. The earlier version then refused the folder and left it as it was, though it calls the journal damaged.
- README.md's first example, in a new program that adds the package as it says.
- Accepting, claiming, cancelling and pausing in a task that's past its time limit. Each failed, asked for reopening, and took effect wholly or not at all.
- One claim of 15 million texts, and one text of 2.2 GB, each followed by reopening. A claim of two million whose record was cut short, or half zeros, was dropped within 14 s.
- The time of small calls with 100,000 cancelled or freed ids, with a million unsettled texts, and after 20,000 campaigns had been held and released.
- A damaged block in a cancelled campaign's run. It stopped another campaign's claim, as the owner has decided, and uncertain texts could still be listed and receipted.

A real file system that's full still wasn't tried, so the room that it takes for folders and its own records wasn't counted.
