// How a call begins and ends, and how its change is made durable.
part of outbox

fn Outbox.check_usable(self) {
  if @is_unfinished { fail NeedsReopening {} }
}

fn Outbox.begin(edit self) {
  @check_usable()
  @is_unfinished = true
}

fn Outbox.finish(edit self) {
  proved require @is_recorded() and are_in_step(@readers, @ledger)
  proved require if @is_faithful { @has_sound_readers() and has_unique_ids(@readers, @ledger) }

  @is_unfinished = false
}

// Ends a call that there's no room for.
fn Outbox.refuse(edit self) -> never {
  proved require @is_recorded() and are_in_step(@readers, @ledger)
  proved require if @is_faithful { @has_sound_readers() and has_unique_ids(@readers, @ledger) }

  @finish()
  fail NoRoom {}
}

// The ledger changes only here, and only once the change is durable.
fn Outbox.commit(edit self, take change: Change) {
  proved require @is_unfinished and @is_recorded() and @awaits(change)
  claim if succeeds {
    @is_recorded() and are_in_step(@readers, @ledger) and @ledger.follows(old @ledger, old change)
  }

  claim if succeeds { @history.changes == old @history.changes + [old change] }
  claim if fails { identical(@ledger, old @ledger) }
  claim if old change is not :claimed_at(_, _, _) | :freed(_) and (old self).has_sound_readers() {
    @has_sound_readers()
  }

  claim if old change is :cancelled(_) | :freed(_) { io.File.write_at.calls.size <= 1 }

  @journal.append(change.record())
  @history = proof_only(History { ..@history, changes: @history.changes + [change] })
  @claimed_size += room.claimed_growth(@ledger, change)
  @ledger.apply(change)

  // The longer history leads to the new ledger.
  proof ledger.one_more_change(old @history, old @ledger, old change, @ledger)
}

// Frees disk space. Calls do this before they commit and not after, so that a failure here can't
// keep a claimed batch from its caller.
fn Outbox.tidy(edit self) {
  proved require @is_unfinished and @is_recorded()
  claim if succeeds { @is_recorded() }

  // The last removal syncs the folder, so that no file comes back once its room has been used.
  while @spent_runs.pop() is some(number) {
    @folder.remove(run.file_name(number), durable: @spent_runs.is_empty())
  }

  if @journal.is_long(@options.journal_size) { @compact() }
}

fn Outbox.compact(edit self) {
  proved require @is_unfinished
  claim if succeeds { @is_recorded() }

  @journal = Journal.create(edit @folder, bytes.encode(@ledger))
  @history = proof_only(History { snapshot: @ledger, changes: [] })
}

// The next `tidy` removes the run's file, so the caller has to commit the run's end before then.
fn Outbox.retire(edit self, take reader: Reader) {
  if reader.has_file() { @spent_runs.push(reader.number) }
}
