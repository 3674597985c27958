# Notes

## Open questions
None.

## Rules that must always hold
1. No text goes out before its time.
2. Due texts that aren't held go out by time, and then in the order they were accepted.
3. An accepted text is never lost, and nobody gets it twice unless we asked for a retry. It's always waiting, claimed, uncertain, receipted or cancelled, whatever is refused, held or released, and even after a crash.
4. One failed attempt leads to at most one more, however often it's reported.
5. After a crash, every text that was handed out with no receipt or retry is reported as uncertain.
6. Once a campaign is cancelled, no more of its texts go out, even if its id is freed and used again.
7. A cancelled id is refused until it's freed, and is then usable until it's cancelled again, even after a crash. Freeing it changes nothing for any other campaign.
8. No text is handed out while its campaign is paused or outside its hours, or at or after its deadline, even after a crash.
9. A held campaign never keeps another campaign's due texts from going out, and doesn't make accepting for another much slower.
10. Memory doesn't grow with the number of texts that are waiting, whether or not they're held.
11. While nothing else writes to its disk, and with blocks of any size up to 4 KB, only cancels can use up the room for 50 cancels, and resuming, or removing hours or a deadline, is never refused for room. On such a disk, and within README.md's limits, the outbox can always be opened, list uncertain texts, take receipts and send what it has accepted.

## Other rules
- A due time or a retry time may be in the past. The message then goes ahead of those that are due later.
- A retried text keeps its place in the order of acceptance.
- A campaign can be cancelled before it has any messages.
- If any outcome names a message or an attempt that isn't claimed, or names a message twice, `settle` records none of them.
- A receipt names no attempt, since a late one for any attempt means that the text arrived.
- Recipients and texts are stored as given, with no check of format, and no limit on size but the room to send them.
- If the journal is missing, or is more than one run behind the run files, opening fails with `Damaged` and removes nothing. To start afresh, empty the folder.
- Other files in the folder are left alone, even if their names are like a run's, as `run-007` is.
- A claim that doesn't fit is refused whole, and is never cut short to fit.
- A call with nothing to record needs no room. That includes a claim that finds nothing to claim, drop or cancel. Nor does a retry of a cancelled text, unless its call retries others too.
- The room to reopen is kept on top of the reserve, so new texts are refused sooner while many are unsettled.
- A batch is charged up to 60 bytes more for each text than it will take, and a merge is charged for the cancelled or already claimed texts that it would drop.
- New texts only ever get the usual merge, of the largest group of runs that are similar in size. A retry makes the usual merge only if there's room to rewrite every run. Otherwise it chooses among the smallest runs that fit in an eighth of the spare room, or the smallest three, and as a last resort it merges the smallest two.
- A deadline may be in the past. Until a claim acts on it, the campaign takes texts and reads as not cancelled.
