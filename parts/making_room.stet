// Finding the room for a call, by compacting the journal or merging runs. storage/room.stet says
// how much each call needs.
part of outbox

fn Outbox.usage(self) -> Usage {
  Usage {
    free: room.free_space(@lock),
    journal: @journal.size(),
    snapshot: room.snapshot_size(@ledger, @claimed_size),
  }
}

// Returns whether this many bytes are spare, and compacts the journal if that's what it takes.
fn Outbox.make_room(edit self, size: Int) -> Bool {
  proved require @is_unfinished and @is_recorded()
  claim if succeeds { @is_recorded() }

  usage = @usage()
  if usage.spare() >= size { return true }
  if usage.free < usage.snapshot or usage.spare_once_compacted() < size { return false }
  @compact()
  @usage().spare() >= size
}

// Returns whether there's room to record a batch that has just been read.
fn Outbox.make_room_for_claim(edit self, batch: [Message]) -> Bool {
  proved require @is_unfinished and @is_recorded()
  claim if succeeds { @is_recorded() }

  if not @has_news(batch) and not @readers.any(reader => @has_progress(reader)) { return true }
  @make_room(room.for_cancels + room.for_claim(batch, @readers.size))
}

// What a new run holds. Only retries may use the reserve.
type Addition = new_messages | retries

// Merges runs until there can be one more, and returns whether there's then room to write it.
// Neither may take the room that sending needs.
fn Outbox.make_room_for_run(edit self, entries: [Entry], addition: Addition) -> Bool {
  proved require @is_changing() and are_in_step(@readers, @ledger)
  claim @ledger.has_same_facts(old @ledger) and @readers.size <= old @readers.size
  claim if succeeds { @has_gained(old self, []) and are_in_step(@readers, @ledger) }
  claim if succeeds and entries.is_empty() { result }
  claim if succeeds and result { entries.is_empty() or @readers.size < @options.max_runs }

  if entries.is_empty() { return true }
  @tidy()
  reserve = if addition is :new_messages { @options.reserve } else { 0 }
  kept = max(reserve, room.for_sending(entries, @readers.size + 1)) + room.for_more_sweeps(@ledger)
  while @readers.size >= @options.max_runs {
    // A merge changes nothing that a caller can see, so the call can still be refused after one.
    invariant @ledger.has_same_facts(old @ledger)
    invariant @has_gained(old self, []) and @readers.size <= old @readers.size
    invariant are_in_step(@readers, @ledger)  // Each merge is recorded before the next.

    chosen = @make_room_for_merge(kept, addition) else return false
    @merge_runs(chosen)
  }

  @make_room(kept + room.for_run(entries.sum(entry => entry.max_size()), @options.block_size))
}

// Returns the best merge that there's room for, with `kept` left spare.
fn Outbox.make_room_for_merge(edit self, kept: Int, addition: Addition) -> Merge? {
  require @readers.size >= 2
  proved require @is_unfinished and @is_recorded()
  claim if succeeds { @is_recorded() }
  claim if succeeds and result is some(chosen) { chosen.size >= 2 }

  (sizes, block_size) = (@readers.map(reader => reader.remaining_size()), @options.block_size)
  merges = match addition {
    :new_messages => merge_choice.for_new_messages(sizes)
    :retries => merge_choice.for_retries(sizes, @usage().spare_once_compacted() - kept, block_size)
  }

  for chosen in merges {
    invariant @is_recorded()

    if @make_room(kept + room.for_merge(sizes, chosen, block_size)) { return chosen }
  }

  none
}
