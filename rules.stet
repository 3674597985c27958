// The words that the outbox's claims use.
part of outbox

// Whether the proofs know what's waiting: no call has failed partway, and every run has read back
// as it was written.
spec fn Outbox.is_tracked(self) -> Bool { @is_faithful and not @is_unfinished }

// Whether the journal's snapshot and records are those of a history that leads to the ledger.
spec fn Outbox.is_recorded(self) -> Bool {
  @history.is_saved_as(@journal.snapshot, @journal.records) and @history.leads_to(@ledger)
}

// Whether the ledger has one run for each reader, at that reader's position.
spec fn are_in_step(readers: [Reader], ledger: Ledger) -> Bool {
  has_one_each(numbers(readers), ledger)
    and every reader in readers { ledger.runs.get(reader.number)?.position == reader.start() }
}

// Whether the ledger will be in step once this change is made.
spec fn Outbox.awaits(self, change: Change) -> Bool {
  @is_in_step_after((number, run) => change.run_after(number, run))
}

// Whether the ledger lacks just this progress of its runs.
spec fn Outbox.awaits_progress(self, progress: [Progress]) -> Bool {
  @is_in_step_after((number, run) => ledger.advanced(run, number, progress))
}

// Whether the ledger lacks just this run, or nothing if there's none.
spec fn Outbox.awaits_run(self, new: Run?) -> Bool {
  @is_in_step_after((number, run) => if new?.number == number { new } else { run })
}

// Whether the ledger would be in step, if `update` gave its run for each number.
spec fn Outbox.is_in_step_after(self, update: fn(Size, Run?) -> Run?) -> Bool {
  (every number: Size {
    numbers(@readers).count_of(number) == Int(update(number, @ledger.runs.get(number)) is not none)
  })
    and every reader in @readers {
      update(reader.number, @ledger.runs.get(reader.number))?.position == reader.start()
    }
}

spec fn has_one_each(numbers: [Size], ledger: Ledger) -> Bool {
  every number: Size { numbers.count_of(number) == Int(ledger.runs.has(number)) }
}

// Whether a message is in a run, and hasn't been cancelled.
spec fn Outbox.is_waiting(self, entry: Entry) -> Bool {
  copies(@readers, @ledger.sweeps, entry) > 0 and not @ledger.is_cancelled(entry.campaign, entry.id)
}

// Whether a campaign is paused, or outside its hours.
spec fn Outbox.holds_back(self, campaign: CampaignId, now: Moment) -> Bool {
  chosen = @ledger.settings_of(campaign)
  chosen.is_paused or (chosen.hours is some(hours) and not hours.includes(now))
}

spec fn Outbox.is_past_deadline(self, campaign: CampaignId, now: Moment) -> Bool {
  @ledger.settings_of(campaign).deadline is some(deadline) and deadline <= now
}

// Whether this is `before`, but with these settings for one campaign.
spec fn Outbox.is_configured(self, before: Outbox, campaign: CampaignId, chosen: Settings) -> Bool {
  (every other: CampaignId {
    @ledger.cancelled.has(other) == before.ledger.cancelled.has(other)
      and @ledger.settings_of(other)
        == if other == campaign { chosen } else { before.ledger.settings_of(other) }
  }) and every entry: Entry { @is_waiting(entry) == before.is_waiting(entry) }
}

spec fn Outbox.is_claimed(self, message: Message) -> Bool {
  @ledger.claimed.get(message.id) == message
}

spec fn Outbox.is_uncertain(self, message: Message) -> Bool {
  @is_claimed(message) and @uncertain_ids.has(message.id)
}

// Whether no caller could tell the two apart: this one is usable, and has the same messages
// waiting, claimed and uncertain, and the same next id, settings and cancelled campaigns.
spec fn Outbox.looks_like(self, other: Outbox) -> Bool {
  not @is_unfinished
    and @ledger.has_same_facts(other.ledger)
    and identical(@uncertain_ids, other.uncertain_ids)
    and (not @is_tracked() or every entry: Entry { @is_waiting(entry) == other.is_waiting(entry) })
}

// Whether this id has been given out, and no message that has it is in a run.
spec fn Outbox.has_left(self, id: MessageId) -> Bool {
  id < @ledger.next_id and every entry: Entry {
    entry.id != id or copies(@readers, @ledger.sweeps, entry) == 0
  }
}

// Whether this id has been given out, and only later attempts at it are claimed or in a run.
spec fn Outbox.is_past(self, id: MessageId, attempt: Size) -> Bool {
  id < @ledger.next_id
    and (if @ledger.claimed.get(id) is some(claimed) { claimed.attempt > attempt })
    and every entry: Entry {
      entry.id != id or entry.attempt > attempt or copies(@readers, @ledger.sweeps, entry) == 0
    }
}

spec fn has_unique_ids(readers: [Reader], ledger: Ledger) -> Bool {
  (every id, _ in ledger.claimed { id < ledger.next_id })
    and (every entry: Entry {
      copies(readers, ledger.sweeps, entry) == 0
        or (copies(readers, ledger.sweeps, entry) == 1
          and entry.id < ledger.next_id
          and not ledger.claimed.has(entry.id))
    })
    and every a: Entry {
      every b: Entry {
        copies(readers, ledger.sweeps, a) == 0
          or copies(readers, ledger.sweeps, b) == 0
          or a.id != b.id
          or a == b
      }
    }
}

// Whether this is the message that one of the drafts becomes.
spec fn is_drafted(
  entry: Entry,
  first_id: MessageId,
  campaign: CampaignId,
  drafts: [Draft],
) -> Bool {
  drafts.get(Int(entry.id) - Int(first_id)) is some(draft)
    and entry.campaign == campaign
    and entry.attempt == 1
    and entry.due == draft.due
    and entry.recipient == draft.recipient.bytes
    and entry.text == draft.text.bytes
}

// Whether this is the next attempt at a claimed message, at the time that an outcome asks for.
spec fn is_retried(entry: Entry, ledger: Ledger, outcomes: [Outcome]) -> Bool {
  ledger.claimed.get(entry.id) is some(claimed)
    and outcomes.has(:retry(entry.id, claimed.attempt, entry.due))
    and not ledger.is_cancelled(claimed.campaign, claimed.id)
    and entry.campaign == claimed.campaign
    and entry.attempt == claimed.attempt + 1
    and entry.recipient == claimed.recipient.bytes
    and entry.text == claimed.text.bytes
}

spec fn Outcome.named(self) -> MessageId {
  match self {
    :receipt(id) | :retry(id, _, _) => id
  }
}

spec fn names(outcomes: [Outcome], id: MessageId) -> Bool {
  any outcome in outcomes { outcome.named() == id }
}

// Whether each outcome names a claimed message that no earlier one does, and each retry names the
// attempt that's claimed.
spec fn can_settle(ledger: Ledger, outcomes: [Outcome]) -> Bool {
  every at, outcome in outcomes {
    ledger.claimed.get(outcome.named()) is some(claimed)
      and (if outcome is :retry(_, attempt, _) { attempt == claimed.attempt })
      and every earlier in 0..at { outcomes[earlier].named() != outcome.named() }
  }
}

spec fn is_settlement(
  ledger: Ledger,
  outcomes: [Outcome],
  ids: Set<MessageId>,
  retries: [Message],
) -> Bool {
  (every id: MessageId { ids.has(id) == names(outcomes, id) }) and every entry: Entry {
    retries.map(Entry.of).count_of(entry) == Int(is_retried(entry, ledger, outcomes))
  }
}

// Whether every waiting message is either still to be read, or held by the latest claim.
spec fn Outbox.has_sound_readers(self) -> Bool {
  are_faithful(@readers) and merge.are_sound(@readers, @ledger, @stops.held)
}

// What holds between the steps of a call.
spec fn Outbox.is_changing(self) -> Bool {
  @is_unfinished and @is_recorded() and (@has_sound_readers() or not @is_faithful)
}

// Whether the runs hold what they did before, and `added`. They may have lost cancelled messages.
spec fn Outbox.has_gained(self, before: Outbox, added: [Entry]) -> Bool {
  @is_changing()
    and (not @is_faithful
      or (before.is_faithful and every entry: Entry {
        all = copies(before.readers, @ledger.sweeps, entry) + added.count_of(entry)
        copies(@readers, @ledger.sweeps, entry) == all
          or (copies(@readers, @ledger.sweeps, entry) < all
            and @ledger.is_cancelled(entry.campaign, entry.id))
      }))
}
