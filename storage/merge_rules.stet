// The words that the claims about merging use.
part of merge

pub spec fn are_faithful(readers: [Reader]) -> Bool {
  every reader in readers { reader.is_faithful }
}

pub spec fn numbers(readers: [Reader]) -> [Size] { readers.map(reader => reader.number) }

pub spec fn places(readers: [Reader]) -> [(Size, run.Position)] {
  readers.map(reader => (reader.number, reader.start()))
}

pub spec fn is_swept(sweeps: Sweeps, run: Size, entry: Entry) -> Bool {
  sweeps.covers(run, entry.campaign, entry.rank())
}

// How many times an entry is in a run that it hasn't been claimed from.
pub spec fn copies(readers: [Reader], sweeps: Sweeps, entry: Entry) -> Int {
  claim result >= 0

  readers.sum(reader => copies_in(reader, sweeps, entry))
}

pub spec fn copies_in(reader: Reader, sweeps: Sweeps, entry: Entry) -> Int {
  claim result >= 0

  if is_swept(sweeps, reader.number, entry) { 0 } else { reader.entries.count_of(entry) }
}

// How many of those copies are still to be read.
pub spec fn unread(readers: [Reader], sieve: Sieve, entry: Entry) -> Int {
  claim result >= 0

  readers.sum(reader => unread_in(reader, sieve.ledger.sweeps, entry))
}

spec fn unread_in(reader: Reader, sweeps: Sweeps, entry: Entry) -> Int {
  claim result >= 0

  if is_swept(sweeps, reader.number, entry) { 0 } else { reader.unread.count_of(entry) }
}

// Whether a campaign is on the cancelled list once the claim has been recorded.
pub spec fn Sieve.cancels(self, campaign: CampaignId) -> Bool {
  @ledger.cancelled.has(campaign) or @stops.expired.has(campaign)
}

pub spec fn Sieve.allows(self, entry: Entry) -> Bool {
  not @is_cancelled(entry.campaign, entry.id) and not @stops.held.has(entry.campaign)
}

// Whether `taken` has the first entries of `before`, in order, and `after` has the rest. Only those
// that are cancelled or held may be in neither.
pub spec fn took_first(before: [Reader], after: [Reader], sieve: Sieve, taken: [Entry]) -> Bool {
  not are_faithful(after)
    or (are_faithful(before)
      and in_order(taken)
      and (every entry: Entry {
        kept = unread(after, sieve, entry) + taken.count_of(entry)
        kept == unread(before, sieve, entry)
          or (kept < unread(before, sieve, entry) and not sieve.allows(entry))
      })
      and every left: Entry {
        unread(after, sieve, left) == 0 or every entry in taken { not left.is_ahead_of(entry) }
      })
}

spec fn is_split(all: [Reader], some_of: [Reader], others: [Reader]) -> Bool {
  (every reader in some_of + others {
    any other in all { identical(reader, other) }
  })
    and (every number: Size {
      numbers(all).count_of(number)
        == numbers(some_of).count_of(number) + numbers(others).count_of(number)
    })
    and (not are_faithful(all) or (are_faithful(some_of) and are_faithful(others)))
    and every sweeps: Sweeps {
      every entry: Entry {
        copies(all, sweeps, entry) == copies(some_of, sweeps, entry) + copies(others, sweeps, entry)
      }
    }
}

spec fn passed_over(before: Reader, after: Reader, sieve: Sieve) -> Bool {
  not after.is_faithful
    or (before.is_faithful and every entry: Entry {
      sweeps = sieve.ledger.sweeps
      skipped = unread_in(before, sweeps, entry) - unread_in(after, sweeps, entry)
      skipped == 0 or (skipped > 0 and not sieve.allows(entry))
    })
}

// The heap has one candidate for each reader that hasn't ended. That's the reader's next message,
// which is neither gone nor held.
spec fn has_heads(heap: [Candidate], readers: [Reader], sieve: Sieve) -> Bool {
  is_heap(heap, goes_before)
    and (every candidate in heap {
      candidate.reader < readers.size
        and readers[candidate.reader].is_at(candidate.head)
        and not sieve.is_gone(readers[candidate.reader].number, candidate.head)
        and not sieve.is_held(candidate.head)
    })
    and every index, reader in readers {
      count = heap.count(candidate => candidate.reader == index)
      count == 1 or (count == 0 and (reader.unread.is_empty() or not reader.is_faithful))
    }
}

// Whether the readers hold only these campaigns, and have passed no other waiting message.
pub spec fn are_sound(readers: [Reader], ledger: Ledger, held: Set<CampaignId>) -> Bool {
  every reader in readers { is_sound(reader, ledger, held) }
}

pub spec fn is_sound(reader: Reader, ledger: Ledger, held: Set<CampaignId>) -> Bool {
  opaque

  claim if result { reader.is_faithful }
  claim if reader.is_faithful and reader.passed == 0 { result }

  reader.is_faithful and holds_only(reader, held) and every at, entry in reader.entries {
    is_accounted_for(reader, ledger.sweeps, at, entry)
      or ledger.is_cancelled(entry.campaign, entry.id)
  }
}

// Whether the entry at this index is still to be read, is held, or has been claimed.
spec fn is_accounted_for(reader: Reader, sweeps: Sweeps, at: Int, entry: Entry) -> Bool {
  at >= reader.passed
    or reader.holds_from(entry.campaign, at)
    or is_swept(sweeps, reader.number, entry)
}

pub spec fn holds_only(reader: Reader, held: Set<CampaignId>) -> Bool {
  every campaign, _ in reader.holds { held.has(campaign) }
}

// Whether a reader has only gone on, and has held just the held campaigns' messages that it passed.
spec fn moved(before: Reader, after: Reader, sieve: Sieve) -> Bool {
  after.continues(before)
    and (every campaign, _ in after.holds {
      before.holds.has(campaign) or sieve.stops.held.has(campaign)
    })
    and (not after.is_faithful or every at, entry in after.entries {
      at < before.passed
        or is_accounted_for(after, sieve.ledger.sweeps, at, entry)
        or sieve.is_cancelled(entry.campaign, entry.id)
        or not sieve.stops.held.has(entry.campaign)
    })
}

pub spec fn all_moved(before: [Reader], after: [Reader], sieve: Sieve) -> Bool {
  before.size == after.size and every at, reader in after { moved(before[at], reader, sieve) }
}

pub spec fn have_same_starts(before: [Reader], after: [Reader]) -> Bool {
  before.size == after.size and every at, reader in after {
    reader.reads_same_run(before[at]) and reader.start() == before[at].start()
  }
}

// Until a claim is recorded, passing an expired campaign's messages isn't sound.
spec fn stays_sound(before: Reader, after: Reader, sieve: Sieve) -> Bool {
  not after.is_faithful
    or not sieve.stops.expired.is_empty()
    or not is_sound(before, sieve.ledger, sieve.stops.held)
    or is_sound(after, sieve.ledger, sieve.stops.held)
}

// Whether the readers have only moved within their runs, in ways that there's no need to record.
pub spec fn is_rearranged(before: [Reader], after: [Reader], sweeps: Sweeps) -> Bool {
  places(after) == places(before)
    and numbers(after) == numbers(before)
    and (are_faithful(before) or not are_faithful(after))
    and every entry: Entry {
      copies(after, sweeps, entry) == copies(before, sweeps, entry)
    }
}

// Whether the sweep that records this batch covers an entry.
pub spec fn reaches(taken: [Entry], held: Set<CampaignId>, entry: Entry) -> Bool {
  taken.last() is some(last) and not last.is_ahead_of(entry) and not held.has(entry.campaign)
}

// Whether a reader will be sound once this batch has been recorded.
spec fn awaits_sweep(reader: Reader, sieve: Sieve, taken: [Entry]) -> Bool {
  reader.is_faithful
    and holds_only(reader, sieve.stops.held)
    and every at, entry in reader.entries {
      is_accounted_for(reader, sieve.ledger.sweeps, at, entry)
        or sieve.is_cancelled(entry.campaign, entry.id)
        or reaches(taken, sieve.stops.held, entry)
    }
}

// Whether these readers have just given a batch, whose sweep would cover no other waiting message.
pub spec fn have_given(readers: [Reader], sieve: Sieve, taken: [Entry]) -> Bool {
  opaque

  (every reader in readers { awaits_sweep(reader, sieve, taken) }) and every entry: Entry {
    swept = if reaches(taken, sieve.stops.held, entry) {
      copies(readers, sieve.ledger.sweeps, entry)
    } else {
      0
    }

    taken.count_of(entry) == swept
      or (taken.count_of(entry) < swept and sieve.is_cancelled(entry.campaign, entry.id))
  }
}

// Whether `after` has the readers of `before`, apart from some that are spent.
pub spec fn lacks_only_spent(before: [Reader], after: [Reader], sweeps: Sweeps) -> Bool {
  (every reader in after {
    any other in before { identical(reader, other) }
  })
    and every entry: Entry {
      copies(after, sweeps, entry) == copies(before, sweeps, entry)
        or (copies(after, sweeps, entry) < copies(before, sweeps, entry)
          and any reader in before { reader.is_spent() and copies_in(reader, sweeps, entry) > 0 })
    }
}

// Whether `recorded` is the sieve's ledger with this batch's sweep and cancels, for these readers.
spec fn records_batch(recorded: Ledger, readers: [Reader], sieve: Sieve, taken: [Entry]) -> Bool {
  (every campaign: CampaignId { recorded.cancelled.has(campaign) == sieve.cancels(campaign) })
    and identical(recorded.freed, sieve.ledger.freed)
    and every reader in readers {
      every entry: Entry {
        is_swept(recorded.sweeps, reader.number, entry)
          == (is_swept(sieve.ledger.sweeps, reader.number, entry)
            or reaches(taken, sieve.stops.held, entry))
      }
    }
}
