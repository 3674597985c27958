// Turning drafts and retries into runs, and merging runs into one.
part of outbox

// Gives the drafts their ids, and puts them in order.
fn numbered(first_id: MessageId, campaign: CampaignId, drafts: [Draft]) -> List<Entry> {
  claim in_order(result) and result.size == drafts.size
  claim every entry: Entry {
    result.count_of(entry) == Int(is_drafted(entry, first_id, campaign, drafts))
  }

  var entries = List.filled_by(drafts.size, index => Entry {
    due: drafts[index].due,
    id: MessageId(Int(first_id) + index),
    campaign,
    attempt: 1,
    recipient: drafts[index].recipient.bytes,
    text: drafts[index].text.bytes,
  })

  entries.sort_by_int(entry => entry.due.micros())  // It's stable, so ties stay in order of id.
  entries
}

// Returns the ids that the outcomes name, and the messages that are to be sent again.
fn check_outcomes(ledger: Ledger, outcomes: [Outcome]) -> (Set<MessageId>, List<Message>) {
  claim succeeds == can_settle(ledger, outcomes)
  claim if succeeds { is_settlement(ledger, outcomes, result.0, result.1) }
  claim if succeeds and not result.1.is_empty() {
    any outcome in outcomes { outcome is :retry(_, _, _) }
  }

  var ids = Set<MessageId>(), retries = List<Message>()
  for at, outcome in outcomes {
    invariant can_settle(ledger, outcomes[..at])
    invariant is_settlement(ledger, outcomes[..at], ids, retries)

    id = match outcome {
      :receipt(named) | :retry(named, _, _) => named
    }

    claimed = ledger.claimed.get(id) else fail NotClaimed { id }
    if outcome is :retry(_, attempt, _) and attempt != claimed.attempt { fail NotClaimed { id } }
    if not ids.add(id) { fail NotClaimed { id } }
    if outcome is :retry(_, _, due) and not ledger.is_cancelled(claimed.campaign, id) {
      retries.push(Message { ..claimed, due, attempt: claimed.attempt + 1 })
    }
  }

  (ids, retries)
}

fn sorted_entries(messages: [Message]) -> List<Entry> {
  claim in_order(result) and is_permutation(result, messages.map(Entry.of))

  var entries = messages.map(Entry.of)
  entries.sort_by(entry => (entry.due, entry.id))
  entries
}

// Writes sorted entries as a run, for the caller to commit. Returns none if there are none.
fn Outbox.write_run(edit self, entries: [Entry]) -> Run? {
  proved require in_order(entries) and @is_changing() and are_in_step(@readers, @ledger)
  proved require entries.is_empty() or @readers.size < @options.max_runs
  claim if succeeds { @awaits_run(result) }
  claim @ledger.has_same_facts(old @ledger)
  claim @readers.size <= max(old @readers.size, @options.max_runs)
  claim if succeeds {
    @has_gained(old self, entries) and if result is none { entries.is_empty() }
  }

  if entries.is_empty() { return none }
  var writer = Writer(@ledger.next_run, @options.block_size)
  for at, entry in entries {
    invariant writer.added == entries[..at]

    writer.add(edit @folder, entry)
  }

  @finish_run(writer)
}

// Replaces several runs with one, or with none if all their messages are cancelled.
fn Outbox.merge_runs(edit self, chosen: [Size]) {
  proved require chosen.size >= 2 and @is_changing() and are_in_step(@readers, @ledger)
  claim if succeeds { are_in_step(@readers, @ledger) }
  claim @ledger.has_same_facts(old @ledger)
  claim if succeeds { @has_gained(old self, []) }
  claim @readers.size < old @readers.size and @options == old @options

  var inputs = merge.take_inputs(edit @readers, chosen)
  spec holding = inputs
  stops = Stops {}  // Held messages are merged like any others.
  merge.release(edit inputs, stops.held)
  proof merge.releasing_is_sound(holding, inputs, @ledger, @stops.held, stops.held)
  proof if @is_faithful and are_faithful(inputs) {
    merge.allowed_is_unread(inputs, Sieve { ledger: @ledger, stops })
  }

  var writer = Writer(@ledger.next_run, @options.block_size)
  merge.drain(edit inputs, Sieve { ledger: @ledger, stops }, edit writer, edit @folder)
  note_for_proofs(edit @is_faithful, inputs)
  output = @finish_run(writer)
  @commit(:merged(inputs.map(reader => reader.number), output))
  for reader in take inputs { @retire(reader) }

  // The other readers haven't lost their places, and may have many cancelled messages ahead.
  if output is some(merged) { @pass_held(:just_run(merged.number)) }
  @tidy()
}

fn Outbox.finish_run(edit self, take writer: Writer) -> Run? {
  proved require @is_changing() and if @is_faithful { in_order(writer.added) }
  proved require writer.number == @ledger.next_run
  claim if succeeds { @has_gained(old self, writer.added) }
  claim @readers.size <= old @readers.size + 1
  claim if succeeds and result is none {
    writer.added.is_empty() and identical(@readers, old @readers)
  }

  claim if succeeds and result is some(new) {
    new.number == writer.number
      and places(@readers) == places(old @readers) + [(new.number, new.position)]
  }

  added = writer.added
  written = try writer.finish(edit @folder)
  var reader = Reader.open(edit @folder, written)
  reader.note_entries(added, @is_faithful)
  @is_faithful = reader.is_faithful
  @readers.push(reader)
  written
}
