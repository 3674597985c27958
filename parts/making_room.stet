// Finding the room for a call, by compacting the journal or merging runs. storage/room.stet says
// how much each call needs.
part of outbox

fn Outbox.usage(self) -> Usage {
  Usage.measure(@lock, @journal.size(), @ledger, @claimed_size)
}

// Returns whether there's room for this, and compacts the journal if that's what it takes.
fn Outbox.make_room(edit self, need: Need) -> Bool {
  proved require @is_unfinished and @is_recorded()
  claim if succeeds { @is_recorded() }

  usage = @usage()
  if usage.fits(need) { return true }
  if not usage.fits_once_compacted(need) { return false }
  @compact()
  @usage().fits(need)
}

// Returns whether there's room to record a batch that has just been read.
fn Outbox.make_room_for_claim(edit self, batch: [Message]) -> Bool {
  proved require @is_unfinished and @is_recorded()
  claim if succeeds { @is_recorded() }

  if not @has_news(batch) and not @readers.any(reader => @has_progress(reader)) { return true }
  @make_room(room.to_claim(@ledger, batch))
}

// Merges runs until there can be one more, and returns whether there's then room to write it.
fn Outbox.make_room_for_run(edit self, entries: [Entry], addition: Addition) -> Bool {
  proved require @is_changing() and are_in_step(@readers, @ledger)
  claim @ledger.has_same_facts(old @ledger) and @readers.size <= old @readers.size
  claim if succeeds { @has_gained(old self, []) and are_in_step(@readers, @ledger) }
  claim if succeeds and entries.is_empty() { result }
  claim if succeeds and result { entries.is_empty() or @readers.size < @options.max_runs }

  if entries.is_empty() { return true }
  @tidy()
  need = room.to_add_run(@ledger, entries, addition, @options.reserve, @options.block_size)
  while @readers.size >= @options.max_runs {
    // A merge changes nothing that a caller can see, so the call can still be refused after one.
    invariant @ledger.has_same_facts(old @ledger)
    invariant @has_gained(old self, []) and @readers.size <= old @readers.size
    invariant are_in_step(@readers, @ledger)  // Each merge is recorded before the next.

    chosen = @make_room_for_merge(need, addition) else return false
    @merge_runs(chosen)
  }

  @make_room(need)
}

// Returns the best merge that there's room for, on the way to a run with this need.
fn Outbox.make_room_for_merge(edit self, new_run: Need, addition: Addition) -> Merge? {
  require @readers.size >= 2
  proved require @is_unfinished and @is_recorded()
  claim if succeeds { @is_recorded() }
  claim if succeeds and result is some(chosen) { chosen.size >= 2 }

  (sizes, block_size) = (@readers.map(reader => reader.remaining_size()), @options.block_size)
  merges = match addition {
    :new_messages => merge_choice.for_new_messages(sizes)
    :retries => merge_choice.for_retries(sizes, @usage().spare_for_merge(new_run), block_size)
  }

  for chosen in merges {
    size = chosen.sum(index => sizes[index])
    if @make_room(room.to_merge(size, block_size, new_run)) { return chosen }
  }

  none
}
