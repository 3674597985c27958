// The steps of a claim: which campaigns are stopped, and recording what has been read.
part of outbox

// Decides which campaigns are stopped, and goes back for the messages of any that are released.
fn Outbox.judge_at(edit self, now: Moment) {
  proved require @is_changing() and are_in_step(@readers, @ledger)
  claim @has_gained(old self, []) and are_in_step(@readers, @ledger)
  claim @stops.now == now and @stops.agree_with(@ledger) and @readers.size == old @readers.size

  stops = @ledger.stops_at(now)
  if not stops.held.has_all(@stops.held) {
    merge.release(edit @readers, stops.held)
    proof merge.releasing_is_sound(old @readers, @readers, @ledger, @stops.held, stops.held)
    note_for_proofs(edit @is_faithful, @readers)
  }

  @stops = stops
}

// A merge or a refused claim leaves readers behind held messages that a claim has already passed.
// This spares the next claim from passing them again.
fn Outbox.pass_held(edit self, runs: merge.Runs) {
  proved require @is_changing() and are_in_step(@readers, @ledger)
  claim if succeeds { @has_gained(old self, []) and are_in_step(@readers, @ledger) }
  claim @readers.size == old @readers.size

  if @stops.held.is_empty() { return }
  stops = Stops { ..@stops, expired: Set() }  // A refused claim hasn't cancelled those.
  merge.pass_held(edit @readers, Sieve { ledger: @ledger, stops }, runs)
  proof merge.same_starts_change_nothing(old @readers, @readers, @ledger.sweeps)
  note_for_proofs(edit @is_faithful, @readers)
}

// Whether a claim has anything to record, besides the readers' progress.
fn Outbox.has_news(self, batch: [Message]) -> Bool {
  not batch.is_empty() or not @stops.expired.is_empty()
}

// Records a batch that has just been read. The same record cancels the expired campaigns.
fn Outbox.record_claim(edit self, batch: [Message]) {
  spec sieve = Sieve { ledger: old @ledger, stops: old @stops }
  spec taken = batch.map(Entry.of)

  proved require @is_unfinished and @is_recorded() and has_one_each(numbers(@readers), @ledger)
  proved require @stops.agree_with(@ledger)
  proved require if @is_faithful {
    merge.have_given(@readers, Sieve { ledger: @ledger, stops: @stops }, batch.map(Entry.of))
  }

  claim @readers.size <= old @readers.size and @ledger.next_id == old @ledger.next_id
  claim identical(@ledger.freed, old @ledger.freed)
  claim if fails { identical(@ledger, old @ledger) }
  claim if succeeds { @is_changing() and are_in_step(@readers, @ledger) }
  claim if succeeds and not batch.is_empty() {
    @history.changes.last() is some(:claimed_at(_, recorded, _)) and recorded == batch
  }

  claim every _, claimed in @ledger.claimed { (old self).is_claimed(claimed) or batch.has(claimed) }
  claim every id, claimed in old @ledger.claimed {
    @ledger.claimed.get(id) == claimed or any sent in batch { sent.id == id }
  }

  claim if succeeds {
    every sent in batch {
      @ledger.claimed.get(sent.id) is some(claimed) and batch.has(claimed)
    }
  }

  claim every campaign: CampaignId {
    if succeeds { @ledger.cancelled.has(campaign) == sieve.cancels(campaign) }
  }

  claim if succeeds and @is_faithful {
    every entry: Entry {
      kept = copies(@readers, @ledger.sweeps, entry) + taken.count_of(entry)
      all = copies(old @readers, old @ledger.sweeps, entry)
      kept == all or (kept < all and sieve.is_cancelled(entry.campaign, entry.id))
    }
  }

  progress = @collect_progress()
  if @has_news(batch) or not progress.is_empty() {
    @commit(:claimed_at(@stops.now, batch, progress))
  }

  proof if @is_faithful {
    merge.sweeping_removes_batch(old @readers, @readers, sieve, taken, @ledger)
  }
}

fn Outbox.has_progress(self, reader: Reader) -> Bool {
  reader.is_spent() or reader.start() != @ledger.run(reader.number).position
}

// Returns how far the readers have got ahead of the ledger, and retires those that have ended.
fn Outbox.collect_progress(edit self) -> List<Progress> {
  proved require @is_unfinished and has_one_each(numbers(@readers), @ledger)
  claim merge.lacks_only_spent(old @readers, @readers, @ledger.sweeps)
  claim @awaits_progress(result) and @readers.size <= old @readers.size

  var progress = List<Progress>()
  for index in reverse 0..@readers.size {
    invariant merge.lacks_only_spent(old @readers, @readers, @ledger.sweeps)
    invariant index <= @readers.size <= old @readers.size
    invariant every number: Size {
      numbers(@readers).count_of(number)
        == Int(ledger.advanced(@ledger.runs.get(number), number, progress) is not none)
    }

    invariant every at, each in @readers {
      recorded = @ledger.runs.get(each.number)
      advanced = ledger.advanced(recorded, each.number, progress)
      if at < index { advanced == recorded } else { advanced?.position == each.start() }
    }

    reader = @readers[index]
    if reader.is_spent() {
      progress.push(Progress { run: reader.number, position: none })
      @retire(@readers.swap_remove(index))
    } else if @has_progress(reader) {
      progress.push(Progress { run: reader.number, position: reader.start() })
    }
  }

  progress
}
