# Notes

## Open questions
- **Should it keep space in reserve for sending?** It doesn't. If campaigns fill the disk, sending uses up what's left, and then the outbox can't be opened, even to list uncertain messages or cancel, until someone frees space. Nothing is lost. A reserve would refuse campaigns earlier, and its size would depend on the largest batch.
- **Should one damaged run stop every campaign?** It does, for good, even if all of its messages are cancelled. Carrying on would need a call that gives up that run's messages.
- **Which simulated disk?** The spec doesn't say. The package takes a folder and reaches it through std's disk ports, so the same code runs on std's simulated disk (`FakeDisk`) and on a real one. It has no simulator of its own.
- **Where does a retried message stand among others due at the same time?** It keeps its first place in the order of acceptance.
- **Can a cancelled campaign be used again?** No. Its id stays cancelled, and new messages for it are refused.
- **How much damage to the disk should it survive?** The spec only names crashes. Damage to one copy of a journal record is mended, and other damage is reported. But losing the journal's whole end can't be told from a crash, and since a record's two copies are side by side, one wiped sector can be enough. Catching that too would take a second synced write elsewhere for every change, and a cancel would no longer be one write.

## Rules that must always hold
1. No text goes out before its time.
2. Due texts go out by time, and then in the order they were accepted.
3. Nobody gets a text twice unless we asked for a retry.
4. After a crash, every text that was handed out with no receipt or retry is reported as uncertain.
5. Once a campaign is cancelled, no more of its texts go out.
6. An accepted text is never lost: it's waiting, claimed, uncertain, receipted or cancelled.
7. Memory doesn't grow with the number of texts that are waiting.
8. One failed attempt leads to at most one more, however often it's reported.

## Other rules
- Closing an outbox is the same as crashing: its unsettled messages are uncertain at the next opening.
- A claim never expires. A message stays claimed or uncertain until it's settled.
- A due time or a retry time may be in the past. The message then goes ahead of those that are due later.
- A campaign can be cancelled before it has any messages, and cancelling it again writes nothing.
- A cancelled campaign's claimed messages are still reported as uncertain. A retry of one settles it without sending it.
- If any outcome names a message or an attempt that isn't claimed, or names a message twice, `settle` records none of them.
- A receipt names no attempt, since a late one for any attempt means that the text arrived. It's still refused while the text is waiting for its retry.
- Recipients and texts are stored as given, with no limit on size and no check of format.
- A damaged block stops claims once it's reached, since skipping it would lose messages. Uncertain messages can still be listed and receipted. There's no repair tool.
- If a run's file is missing, opening fails with `Damaged`, so uncertain messages can't be listed either.
- If the journal is missing, or is more than one run behind the run files, opening fails with `Damaged` and removes nothing. To start afresh, empty the folder.
- Opening rewrites the journal, and a merge writes its output before it removes its inputs, so both need free space.
- A run's file keeps its sent messages, and their space, until its last message is claimed or it's merged.
