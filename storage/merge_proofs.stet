// The lemmas about merging. They show that the heap gives messages in order, and that passing held
// messages, and going back for them, loses none and repeats none.
part of merge

proof fn took_more(
  start: [Reader],
  before: [Reader],
  after: [Reader],
  sieve: Sieve,
  taken: [Entry],
  more: [Entry],
) {
  require took_first(start, before, sieve, taken), took_first(before, after, sieve, more)
  require all_moved(start, before, sieve), all_moved(before, after, sieve)
  claim took_first(start, after, sieve, taken + more)
  claim all_moved(start, after, sieve)
}

// Nothing that's left in any run is ahead of the heap's first candidate.
proof fn first_is_least(heap: [Candidate], readers: [Reader], sieve: Sieve) {
  require has_heads(heap, readers, sieve)
  claim every entry: Entry {
    if are_faithful(readers) and unread(readers, sieve, entry) > 0 {
      heap.size > 0 and not entry.is_ahead_of(readers[heap[0].reader].unread[0])
    }
  }

  heap_root_is_minimum(heap, goes_before)
}

proof fn first_is_alone(heap: [Candidate], reader: Int) {
  require heap.size > 0 and heap[0].reader == reader
  require heap.count(candidate => candidate.reader == reader) <= 1
  claim every at in 1..heap.size { heap[at].reader != reader }
}

pub proof fn same_starts_change_nothing(before: [Reader], after: [Reader], sweeps: Sweeps) {
  require have_same_starts(before, after)
  claim is_rearranged(before, after, sweeps)

  same_runs_have_same_copies(before, after, sweeps)
}

proof fn same_runs_have_same_copies(before: [Reader], after: [Reader], sweeps: Sweeps) {
  require before.size == after.size
  require every at, reader in after { reader.reads_same_run(before[at]) }
  claim every entry: Entry {
    copies(after, sweeps, entry) == copies(before, sweeps, entry)
  }
}

pub proof fn releasing_is_sound(
  before: [Reader],
  after: [Reader],
  ledger: Ledger,
  was_held: Set<CampaignId>,
  held: Set<CampaignId>,
) {
  require have_same_starts(before, after)
  require every at, reader in after {
    reader.is_rewound_from(before[at]) and holds_only(reader, held)
  }

  claim is_rearranged(before, after, ledger.sweeps)
  claim if are_sound(before, ledger, was_held) and are_faithful(after) {
    are_sound(after, ledger, held)
  }

  same_starts_change_nothing(before, after, ledger.sweeps)
}

// The cancelled messages that readers have passed have to stay cancelled.
pub proof fn freeing_is_sound(
  readers: [Reader],
  before: Ledger,
  after: Ledger,
  held: Set<CampaignId>,
) {
  require are_sound(readers, before, held) and identical(after.sweeps, before.sweeps)
  require every entry: Entry {
    copies(readers, before.sweeps, entry) == 0
      or after.is_cancelled(entry.campaign, entry.id)
        == before.is_cancelled(entry.campaign, entry.id)
  }

  claim are_sound(readers, after, held)

  if readers.last() is some(last) {
    freeing_is_sound(readers[..readers.size - 1], before, after, held)
  }
}

// Readers that have gone on, and then back to their marks, are as they were.
pub proof fn rewinding_restores(
  before: [Reader],
  furthest: [Reader],
  after: [Reader],
  sieve: Sieve,
) {
  require all_moved(before, furthest, sieve) and after.size == before.size
  require every at, reader in after {
    reader.mark() == before[at].mark() and reader.is_rewound_from(furthest[at])
  }

  claim is_rearranged(before, after, sieve.ledger.sweeps)
  claim if are_sound(before, sieve.ledger, sieve.stops.held) and are_faithful(after) {
    are_sound(after, sieve.ledger, sieve.stops.held)
  }

  same_starts_change_nothing(before, after, sieve.ledger.sweeps)
}

// Every message that may go out is still to be read.
pub proof fn allowed_is_unread(readers: [Reader], sieve: Sieve) {
  require are_sound(readers, sieve.ledger, sieve.stops.held)
  claim every entry: Entry {
    all = copies(readers, sieve.ledger.sweeps, entry)
    unread(readers, sieve, entry) == all
      or (unread(readers, sieve, entry) < all and not sieve.allows(entry))
  }

  if readers.last() is some(last) {
    allowed_is_unread(readers[..readers.size - 1], sieve)
    allowed_is_unread_in(last, sieve)
  }
}

proof fn allowed_is_unread_in(reader: Reader, sieve: Sieve) {
  require is_sound(reader, sieve.ledger, sieve.stops.held)
  claim every entry: Entry {
    passed =
      copies_in(reader, sieve.ledger.sweeps, entry) - unread_in(reader, sieve.ledger.sweeps, entry)
    passed == 0 or (passed > 0 and not sieve.allows(entry))
  }

  prove reader.entries == reader.entries[..reader.passed] + reader.unread
}

// An entry that a reader has passed is one copy fewer to read.
proof fn passed_is_not_unread(readers: [Reader], sieve: Sieve) {
  require are_faithful(readers)
  claim every entry: Entry {
    unread(readers, sieve, entry) <= copies(readers, sieve.ledger.sweeps, entry)
  }

  claim every reader in readers {
    every at in 0..reader.passed {
      entry = reader.entries[at]
      is_swept(sieve.ledger.sweeps, reader.number, entry)
        or unread(readers, sieve, entry) < copies(readers, sieve.ledger.sweeps, entry)
    }
  }

  if readers.last() is some(last) {
    passed_is_not_unread(readers[..readers.size - 1], sieve)
    prove last.entries == last.entries[..last.passed] + last.unread
  }
}

pub proof fn taking_is_sound(before: [Reader], after: [Reader], sieve: Sieve, taken: [Entry]) {
  require are_sound(before, sieve.ledger, sieve.stops.held) and are_faithful(after)
  require all_moved(before, after, sieve) and took_first(before, after, sieve, taken)
  require every entry in taken { sieve.allows(entry) }
  require every entry: Entry { copies(before, sieve.ledger.sweeps, entry) <= 1 }
  require every a: Entry {
    every b: Entry {
      copies(before, sieve.ledger.sweeps, a) == 0
        or copies(before, sieve.ledger.sweeps, b) == 0
        or a.id != b.id
        or a == b
    }
  }

  claim have_given(after, sieve, taken)
  claim every entry: Entry {
    all = copies(before, sieve.ledger.sweeps, entry)
    copies(after, sieve.ledger.sweeps, entry) == all
      and (all == unread(after, sieve, entry) + taken.count_of(entry) or not sieve.allows(entry))
  }

  same_runs_have_same_copies(before, after, sieve.ledger.sweeps)
  allowed_is_unread(before, sieve)
  passed_is_not_unread(after, sieve)
  prove every entry in taken { reaches(taken, sieve.stops.held, entry) }
  prove every reader in after { awaits_sweep(reader, sieve, taken) }
}

// Recording a batch takes just its messages out of the runs, and perhaps cancelled ones.
pub proof fn sweeping_removes_batch(
  before: [Reader],
  after: [Reader],
  sieve: Sieve,
  taken: [Entry],
  recorded: Ledger,
) {
  require have_given(before, sieve, taken) and lacks_only_spent(before, after, sieve.ledger.sweeps)
  require records_batch(recorded, after, sieve, taken)
  claim are_sound(after, recorded, sieve.stops.held)
  claim every entry: Entry {
    kept = copies(after, recorded.sweeps, entry) + taken.count_of(entry)
    all = copies(before, sieve.ledger.sweeps, entry)
    kept == all or (kept < all and sieve.is_cancelled(entry.campaign, entry.id))
  }

  sweeping_removes_reached(after, sieve, taken, recorded)
}

proof fn sweeping_removes_reached(
  readers: [Reader],
  sieve: Sieve,
  taken: [Entry],
  recorded: Ledger,
) {
  require records_batch(recorded, readers, sieve, taken)
  claim every entry: Entry {
    copies(readers, recorded.sweeps, entry)
      == if reaches(taken, sieve.stops.held, entry) {
        0
      } else {
        copies(readers, sieve.ledger.sweeps, entry)
      }
  }

  if readers.size > 0 {
    sweeping_removes_reached(readers[..readers.size - 1], sieve, taken, recorded)
  }
}
