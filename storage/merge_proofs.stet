// Why passing held messages, and going back for them, loses none and repeats none.
part of merge

// Whether the readers hold only these campaigns, and have passed no other waiting message.
pub spec fn are_sound(readers: [Reader], ledger: Ledger, held: Set<CampaignId>) -> Bool {
  every reader in readers { is_sound(reader, ledger, held) }
}

pub spec fn is_sound(reader: Reader, ledger: Ledger, held: Set<CampaignId>) -> Bool {
  opaque

  claim if result { reader.is_faithful }
  claim if reader.is_faithful and reader.passed == 0 { result }

  reader.is_faithful and holds_only(reader, held) and every at, entry in reader.entries {
    is_accounted_for(reader, ledger.sweeps, at, entry)
      or ledger.is_cancelled(entry.campaign, entry.id)
  }
}

// Whether the entry at this index is still to be read, is held, or has been claimed.
spec fn is_accounted_for(reader: Reader, sweeps: Sweeps, at: Int, entry: Entry) -> Bool {
  at >= reader.passed
    or reader.holds_from(entry.campaign, at)
    or is_swept(sweeps, reader.number, entry)
}

pub spec fn holds_only(reader: Reader, held: Set<CampaignId>) -> Bool {
  every campaign, _ in reader.holds { held.has(campaign) }
}

// Whether a reader has only gone on, and has held just the held campaigns' messages that it passed.
spec fn moved(before: Reader, after: Reader, sieve: Sieve) -> Bool {
  after.continues(before)
    and (every campaign, _ in after.holds {
      before.holds.has(campaign) or sieve.stops.held.has(campaign)
    })
    and (not after.is_faithful or every at, entry in after.entries {
      at < before.passed
        or is_accounted_for(after, sieve.ledger.sweeps, at, entry)
        or sieve.is_cancelled(entry.campaign, entry.id)
        or not sieve.stops.held.has(entry.campaign)
    })
}

pub spec fn all_moved(before: [Reader], after: [Reader], sieve: Sieve) -> Bool {
  before.size == after.size and every at, reader in after { moved(before[at], reader, sieve) }
}

pub spec fn have_same_starts(before: [Reader], after: [Reader]) -> Bool {
  before.size == after.size and every at, reader in after {
    reader.reads_same_run(before[at]) and reader.start() == before[at].start()
  }
}

// Until a claim is recorded, passing an expired campaign's messages isn't sound.
spec fn stays_sound(before: Reader, after: Reader, sieve: Sieve) -> Bool {
  not after.is_faithful
    or not sieve.stops.expired.is_empty()
    or not is_sound(before, sieve.ledger, sieve.stops.held)
    or is_sound(after, sieve.ledger, sieve.stops.held)
}

// Whether the readers have only moved within their runs, in ways that there's no need to record.
pub spec fn is_rearranged(before: [Reader], after: [Reader], sweeps: Sweeps) -> Bool {
  places(after) == places(before)
    and numbers(after) == numbers(before)
    and (are_faithful(before) or not are_faithful(after))
    and every entry: Entry {
      copies(after, sweeps, entry) == copies(before, sweeps, entry)
    }
}

pub proof fn same_starts_change_nothing(before: [Reader], after: [Reader], sweeps: Sweeps) {
  require have_same_starts(before, after)
  claim is_rearranged(before, after, sweeps)

  same_runs_have_same_copies(before, after, sweeps)
}

proof fn same_runs_have_same_copies(before: [Reader], after: [Reader], sweeps: Sweeps) {
  require before.size == after.size
  require every at, reader in after { reader.reads_same_run(before[at]) }
  claim every entry: Entry {
    copies(after, sweeps, entry) == copies(before, sweeps, entry)
  }
}

pub proof fn releasing_is_sound(
  before: [Reader],
  after: [Reader],
  ledger: Ledger,
  was_held: Set<CampaignId>,
  held: Set<CampaignId>,
) {
  require have_same_starts(before, after)
  require every at, reader in after {
    reader.is_rewound_from(before[at]) and holds_only(reader, held)
  }

  claim is_rearranged(before, after, ledger.sweeps)
  claim if are_sound(before, ledger, was_held) and are_faithful(after) {
    are_sound(after, ledger, held)
  }

  same_starts_change_nothing(before, after, ledger.sweeps)
}

// The cancelled messages that readers have passed have to stay cancelled.
pub proof fn freeing_is_sound(
  readers: [Reader],
  before: Ledger,
  after: Ledger,
  held: Set<CampaignId>,
) {
  require are_sound(readers, before, held) and identical(after.sweeps, before.sweeps)
  require every entry: Entry {
    copies(readers, before.sweeps, entry) == 0
      or after.is_cancelled(entry.campaign, entry.id)
        == before.is_cancelled(entry.campaign, entry.id)
  }

  claim are_sound(readers, after, held)

  if readers.last() is some(last) {
    freeing_is_sound(readers[..readers.size - 1], before, after, held)
  }
}

// Readers that have gone on, and then back to their marks, are as they were.
pub proof fn rewinding_restores(
  before: [Reader],
  furthest: [Reader],
  after: [Reader],
  sieve: Sieve,
) {
  require all_moved(before, furthest, sieve) and after.size == before.size
  require every at, reader in after {
    reader.mark() == before[at].mark() and reader.is_rewound_from(furthest[at])
  }

  claim is_rearranged(before, after, sieve.ledger.sweeps)
  claim if are_sound(before, sieve.ledger, sieve.stops.held) and are_faithful(after) {
    are_sound(after, sieve.ledger, sieve.stops.held)
  }

  same_starts_change_nothing(before, after, sieve.ledger.sweeps)
}

// Every message that may go out is still to be read.
pub proof fn allowed_is_unread(readers: [Reader], sieve: Sieve) {
  require are_sound(readers, sieve.ledger, sieve.stops.held)
  claim every entry: Entry {
    all = copies(readers, sieve.ledger.sweeps, entry)
    unread(readers, sieve, entry) == all
      or (unread(readers, sieve, entry) < all and not sieve.allows(entry))
  }

  if readers.last() is some(last) {
    allowed_is_unread(readers[..readers.size - 1], sieve)
    allowed_is_unread_in(last, sieve)
  }
}

proof fn allowed_is_unread_in(reader: Reader, sieve: Sieve) {
  require is_sound(reader, sieve.ledger, sieve.stops.held)
  claim every entry: Entry {
    passed =
      copies_in(reader, sieve.ledger.sweeps, entry) - unread_in(reader, sieve.ledger.sweeps, entry)
    passed == 0 or (passed > 0 and not sieve.allows(entry))
  }

  prove reader.entries == reader.entries[..reader.passed] + reader.unread
}

// An entry that a reader has passed is one copy fewer to read.
proof fn passed_is_not_unread(readers: [Reader], sieve: Sieve) {
  require are_faithful(readers)
  claim every entry: Entry {
    unread(readers, sieve, entry) <= copies(readers, sieve.ledger.sweeps, entry)
  }

  claim every reader in readers {
    every at in 0..reader.passed {
      entry = reader.entries[at]
      is_swept(sieve.ledger.sweeps, reader.number, entry)
        or unread(readers, sieve, entry) < copies(readers, sieve.ledger.sweeps, entry)
    }
  }

  if readers.last() is some(last) {
    passed_is_not_unread(readers[..readers.size - 1], sieve)
    prove last.entries == last.entries[..last.passed] + last.unread
  }
}

// Whether the sweep that records this batch covers an entry.
pub spec fn reaches(taken: [Entry], held: Set<CampaignId>, entry: Entry) -> Bool {
  taken.last() is some(last) and not last.is_ahead_of(entry) and not held.has(entry.campaign)
}

// Whether a reader will be sound once this batch has been recorded.
spec fn awaits_sweep(reader: Reader, sieve: Sieve, taken: [Entry]) -> Bool {
  reader.is_faithful
    and holds_only(reader, sieve.stops.held)
    and every at, entry in reader.entries {
      is_accounted_for(reader, sieve.ledger.sweeps, at, entry)
        or sieve.is_cancelled(entry.campaign, entry.id)
        or reaches(taken, sieve.stops.held, entry)
    }
}

// Whether these readers have just given a batch, whose sweep would cover no other waiting message.
pub spec fn have_given(readers: [Reader], sieve: Sieve, taken: [Entry]) -> Bool {
  opaque

  (every reader in readers { awaits_sweep(reader, sieve, taken) }) and every entry: Entry {
    swept = if reaches(taken, sieve.stops.held, entry) {
      copies(readers, sieve.ledger.sweeps, entry)
    } else {
      0
    }

    taken.count_of(entry) == swept
      or (taken.count_of(entry) < swept and sieve.is_cancelled(entry.campaign, entry.id))
  }
}

pub proof fn taking_is_sound(before: [Reader], after: [Reader], sieve: Sieve, taken: [Entry]) {
  require are_sound(before, sieve.ledger, sieve.stops.held) and are_faithful(after)
  require all_moved(before, after, sieve) and took_first(before, after, sieve, taken)
  require every entry in taken { sieve.allows(entry) }
  require every entry: Entry { copies(before, sieve.ledger.sweeps, entry) <= 1 }
  require every a: Entry {
    every b: Entry {
      copies(before, sieve.ledger.sweeps, a) == 0
        or copies(before, sieve.ledger.sweeps, b) == 0
        or a.id != b.id
        or a == b
    }
  }

  claim have_given(after, sieve, taken)
  claim every entry: Entry {
    all = copies(before, sieve.ledger.sweeps, entry)
    copies(after, sieve.ledger.sweeps, entry) == all
      and (all == unread(after, sieve, entry) + taken.count_of(entry) or not sieve.allows(entry))
  }

  same_runs_have_same_copies(before, after, sieve.ledger.sweeps)
  allowed_is_unread(before, sieve)
  passed_is_not_unread(after, sieve)
  prove every entry in taken { reaches(taken, sieve.stops.held, entry) }
  prove every reader in after { awaits_sweep(reader, sieve, taken) }
}

// Whether `after` has the readers of `before`, apart from some that are spent.
pub spec fn lacks_only_spent(before: [Reader], after: [Reader], sweeps: Sweeps) -> Bool {
  (every reader in after {
    any other in before { identical(reader, other) }
  })
    and every entry: Entry {
      copies(after, sweeps, entry) == copies(before, sweeps, entry)
        or (copies(after, sweeps, entry) < copies(before, sweeps, entry)
          and any reader in before { reader.is_spent() and copies_in(reader, sweeps, entry) > 0 })
    }
}

// Whether `recorded` is the sieve's ledger with this batch's sweep and cancels, for these readers.
spec fn records_batch(recorded: Ledger, readers: [Reader], sieve: Sieve, taken: [Entry]) -> Bool {
  (every campaign: CampaignId { recorded.cancelled.has(campaign) == sieve.cancels(campaign) })
    and identical(recorded.freed, sieve.ledger.freed)
    and every reader in readers {
      every entry: Entry {
        is_swept(recorded.sweeps, reader.number, entry)
          == (is_swept(sieve.ledger.sweeps, reader.number, entry)
            or reaches(taken, sieve.stops.held, entry))
      }
    }
}

// Recording a batch takes just its messages out of the runs, and perhaps cancelled ones.
pub proof fn sweeping_removes_batch(
  before: [Reader],
  after: [Reader],
  sieve: Sieve,
  taken: [Entry],
  recorded: Ledger,
) {
  require have_given(before, sieve, taken) and lacks_only_spent(before, after, sieve.ledger.sweeps)
  require records_batch(recorded, after, sieve, taken)
  claim are_sound(after, recorded, sieve.stops.held)
  claim every entry: Entry {
    kept = copies(after, recorded.sweeps, entry) + taken.count_of(entry)
    all = copies(before, sieve.ledger.sweeps, entry)
    kept == all or (kept < all and sieve.is_cancelled(entry.campaign, entry.id))
  }

  sweeping_removes_reached(after, sieve, taken, recorded)
}

proof fn sweeping_removes_reached(
  readers: [Reader],
  sieve: Sieve,
  taken: [Entry],
  recorded: Ledger,
) {
  require records_batch(recorded, readers, sieve, taken)
  claim every entry: Entry {
    copies(readers, recorded.sweeps, entry)
      == if reaches(taken, sieve.stops.held, entry) {
        0
      } else {
        copies(readers, sieve.ledger.sweeps, entry)
      }
  }

  if readers.size > 0 {
    sweeping_removes_reached(readers[..readers.size - 1], sieve, taken, recorded)
  }
}
