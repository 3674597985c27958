# Reviews

## 2027-01-07, of b40ec14
Two bugs, neither of which loses a text or sends one twice. Unless it says otherwise, a text here has 120 characters and the recipient `+2348031234567`, and the options are the defaults.

### Bugs
**1. On a full disk, changes of settings use up the room to cancel.**
- *Input.* On a simulated disk with 4,000,000 bytes free, open with a reserve of 1,000,000. Give campaign 1 batches of 1,000 texts until one is refused, which takes 20. The first text of each is due in an hour, and the rest now. Claim with limits of 1,000, 100 and 1, each until it's refused, and settle nothing. That claims 2,713. Pause the 19 campaigns from 100 to 118, which all succeed. Then cancel campaign 1.
- *Right answer.* The cancel succeeds. README.md says that other calls leave room for 50 cancels, and rule 9 in NOTES.md says that the outbox never fills its disk too far to cancel. Without the pauses, 372 cancels fit.
- *What it did.* This first cancel failed with `NoRoom`, and did so again after reopening. It succeeded once the claimed texts had receipts. With ten other reserves from 500,000 to 1,500,000, and 3 MB more free than each, pausing until refused left room for 0 to 14 cancels.
- *With nothing claimed.* Fill a disk of 3,500,000 bytes in the same way, with a reserve of 500,000. Set campaign 1's deadline, and move it until that's refused, about 9,500 times. The first cancel then failed with `NoRoom`, though cancels worked after reopening.

**2. After a large campaign is cancelled, accepting takes minutes if any other campaign is held.**
- *Input.* On a real disk, give campaign 1 five million texts that are due tomorrow, in batches of 10,000. Pause campaign 9, which has no texts. Claim once, which gives nothing. Cancel campaign 1. With no further claim, give campaign 2 one text in each of 20,000 calls.
- *Right answer.* Those calls take a few seconds, since a pause of an empty campaign has nothing to do with them. They take 2.4 s without the pause, and 3.2 s if there's one claim after the cancel. README.md gives no such cost.
- *What it did.* They took 154 s. With 50 texts in each call they took 144 s, against 6.2 s without the pause.

### For the owner to decide
Each of these was seen, and none breaks a written rule.
1. **README.md's example of using an id again can send yesterday's offers.** Suppose that an outage leaves no claim after yesterday's deadline. Then `free` does nothing, as the ticket asks, and the example's `set_deadline` moves the old deadline. The next claim gave yesterday's expired text as well as today's. README.md advises `cancel` and then `free`, but the example doesn't do that, and the advice doesn't name this harm. Should the example cancel first?
2. **New texts can be refused while half of the disk is free.** A 200 MB disk took 64 batches of 10,000. With 109 MB free, even one more text got `NoRoom`, as the usual merge wouldn't fit. Should a smaller merge be tried, as it is for a retry?
3. **One held text can keep nearly all of the room.** With 2 runs, a 12 MB disk and a reserve of 1.5 MB, one paused text was accepted before 38,000 others. Once those had all gone out, the outbox took only 1,000 more.
4. **On a full disk, one retry can be refused although the reserve is untouched.** That happened with at most 3 runs, three batches of 20,000, an 11.8 MB disk and a reserve of 1.5 MB.
5. **With no reserve, a full disk can stop all claims.** On a 2 MB disk, one text of 400 KB did so once other texts had filled the rest. So did cancelling 13,906 ids, with reopening whenever one was refused.
6. **One changed bit in the journal's snapshot stops the outbox from opening.** It's reported as `Damaged`, but the snapshot has no spare copy, and README.md's warning that there's no repair only names runs.
7. **Some mistakes in restoring files aren't noticed.** With `run-0` replaced by another outbox's, a claim handed out that outbox's texts. With the folder swapped for a copy of itself while open, a claim and a cancel succeeded but were gone after reopening, and the texts went out again.
8. **Many campaigns with settings are slow.** Giving 50,000 campaigns a deadline took 12 s. Resuming 1,000 campaigns of 3,000 texts one by one, with a claim after each, took 16 s, where README.md gives 3 s for all at once.

### Tried, with no bug found
- About 1,500 random histories (1.8 million calls) against a separate model, in real folders. They had up to 30 campaigns, all three settings, frees, retries, many ties and a clock that steps back. Each was killed eight times around a call, and reopened with other options. A third began under the version from before `free`. Every answer matched, and no run's file was left once all was sent.
- Power cuts at each step of opening a full outbox, and kills while a large journal was being replaced.
- The earliest and latest times, the extreme campaign ids, limits of 0 and the largest, empty and odd texts, and sizes of 0 in the options.
- A second opener, a folder reached by a link, one outbox inside another, and stray files. A removed lock, a replaced journal, a run cut short and a linked run or journal were each reported.
- Cutting off the journal's end resent a claimed text, and lost an accepted batch. The owner has already put that beyond what's promised.

A real disk that's full wasn't tried, as there's no small one here.
