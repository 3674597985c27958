// The lemmas and the bookkeeping that the outbox's proofs use. None of it does anything at run
// time.
part of outbox

// The proofs about waiting messages only apply while every run has read back as it was written. A
// reader knows that of its own run, but is dropped when the run ends, so the outbox remembers it
// for them all. Call this after any step that moves readers.
fn note_for_proofs(edit is_faithful: ProofOnly<Bool>, readers: [Reader]) {
  is_faithful = proof_only(is_faithful and are_faithful(readers))
}

proof fn claiming_keeps_ids_unique(
  readers: [Reader],
  ledger: Ledger,
  new_readers: [Reader],
  new_ledger: Ledger,
  batch: [Message],
) {
  require has_unique_ids(readers, ledger) and new_ledger.next_id == ledger.next_id
  require every entry: Entry {
    copies(new_readers, new_ledger.sweeps, entry) + batch.map(Entry.of).count_of(entry)
      <= copies(readers, ledger.sweeps, entry)
  }

  require every id, claimed in new_ledger.claimed { ledger.claimed.has(id) or batch.has(claimed) }
  claim has_unique_ids(new_readers, new_ledger)
  claim every sent in batch { not ledger.claimed.has(sent.id) }
  claim every later in 0..batch.size {
    every earlier in 0..later { batch[earlier].id != batch[later].id }
  }

  prove every sent in batch {
    copies(readers, ledger.sweeps, Entry.of(sent)) == 1
      and copies(new_readers, new_ledger.sweeps, Entry.of(sent)) == 0
  }
}
