// Reads several runs as one, to hand out what's due or to write a longer run. Cancelled messages
// are dropped as they're reached, and those of held campaigns are left where they are.
//
// This file has the code, merge_rules.stet has every spec word, and merge_proofs.stet every lemma.
part merge_proofs, merge_rules

import grants { Writable }
import ./ledger { Ledger, Stops }
import ./message { CampaignId, Entry, Message, MessageId, in_order }
import ./run { Head, Mark, Reader, Writer }
import ./sweeps { Sweeps }

// What decides which of a run's messages to pass over.
pub data Sieve { ledger: read Ledger, stops: read Stops }

pub fn Sieve.is_cancelled(self, campaign: CampaignId, id: MessageId) -> Bool {
  @ledger.is_cancelled(campaign, id) or @stops.expired.has(campaign)
}

// Whether a message in this run has been cancelled, or claimed from it.
fn Sieve.is_gone(self, run: Size, head: Head) -> Bool {
  @is_cancelled(head.campaign, head.rank.id) or @ledger.sweeps.covers(run, head.campaign, head.rank)
}

fn Sieve.is_due(self, head: Head) -> Bool { head.rank.due <= @stops.now }

// A held message isn't passed until it's due, since nothing after it can be due either.
fn Sieve.is_held(self, head: Head) -> Bool { @stops.held.has(head.campaign) and @is_due(head) }

// The next message of the reader at index `reader`.
data Candidate { head: Head, reader: Size }

fn goes_before(a: Candidate, b: Candidate) -> Bool { a.head.rank.is_before(b.head.rank) }

// Moves past the first `limit` messages that are due and not held, and returns them in order.
pub fn take_due(edit readers: [Reader], sieve: Sieve, limit: Size) -> List<Message> {
  spec now = sieve.stops.now

  claim numbers(readers) == numbers(old readers)
  claim if succeeds { result.size <= limit }
  claim if succeeds {
    every message in result { message.due <= now }
  }

  claim if succeeds {
    every message in result { sieve.allows(Entry.of(message)) }
  }

  claim if succeeds { all_moved(old readers, readers, sieve) }
  claim if succeeds {
    took_first(old readers, readers, sieve, result.map(Entry.of))
  }

  claim if succeeds and are_faithful(readers) and result.size < limit {
    every entry: Entry {
      if unread(readers, sieve, entry) > 0 { entry.due > now }
    }
  }

  var heap = candidates(edit readers, sieve), batch = List<Message>()
  while batch.size < limit and heap.peek() is some(first) and sieve.is_due(first.head) {
    // The heap has what comes next in each run.
    invariant has_heads(heap.items(), readers, sieve) and all_moved(old readers, readers, sieve)

    // The batch so far is the start of what the runs held.
    invariant took_first(old readers, readers, sieve, batch.map(Entry.of))

    spec before = readers
    spec taken = batch.map(Entry.of)
    batch.push(readers[first.reader].message())
    advance(edit heap, edit readers, sieve, first)
    proof took_more(old readers, before, readers, sieve, taken, before[first.reader].next())
  }

  proof first_is_least(heap.items(), readers, sieve)
  batch
}

// Takes each reader back to the messages that it has held of any campaign but these.
pub fn release(edit readers: [Reader], still_held: Set<CampaignId>) {
  claim have_same_starts(old readers, readers)
  claim every at, reader in readers {
    reader.is_rewound_from((old readers)[at]) and holds_only(reader, still_held)
  }

  for edit reader in readers { reader.release(still_held) }
}

pub type Runs = every_run | just_run(number: Size)

fn Runs.has(self, run: Size) -> Bool {
  match self {
    :every_run => true
    :just_run(number) => run == number
  }
}

// Moves the readers of these runs past the held messages that come next, if that leaves nothing to
// record.
pub fn pass_held(edit readers: [Reader], sieve: Sieve, runs: Runs) {
  claim numbers(readers) == numbers(old readers)
  claim if succeeds { have_same_starts(old readers, readers) }
  claim if succeeds {
    every at, reader in readers { stays_sound((old readers)[at], reader, sieve) }
  }

  for edit reader in readers {
    if runs.has(reader.number) { pass_held_in(edit reader, sieve) }
  }
}

fn pass_held_in(edit reader: Reader, sieve: Sieve) {
  claim if succeeds {
    reader.start() == (old reader).start() and reader.reads_same_run(old reader)
  }

  claim if succeeds { stays_sound(old reader, reader, sieve) }

  (mark, start) = (reader.mark(), reader.start())
  _ = live_head(edit reader, sieve)
  if reader.start() != start { reader.rewind(mark) }
}

// Takes each reader back to its mark.
pub fn rewind(edit readers: [Reader], marks: [Mark]) {
  require marks.size == readers.size
  claim numbers(readers) == numbers(old readers)
  claim every at, mark in marks {
    readers[at].mark() == mark and readers[at].is_rewound_from((old readers)[at])
  }

  for at, mark in marks { readers[at].rewind(mark) }
}

// Moves all that's left in the readers to `writer`, in order.
pub fn drain(edit readers: [Reader], sieve: Sieve, edit writer: Writer, edit folder: Writable) {
  proved require writer.added.is_empty() and sieve.stops.held.is_empty()
  claim numbers(readers) == numbers(old readers)
  claim if succeeds { took_first(old readers, readers, sieve, writer.added) }
  claim if succeeds and are_faithful(readers) {
    every entry: Entry { unread(readers, sieve, entry) == 0 }
  }

  var heap = candidates(edit readers, sieve)
  while heap.peek() is some(first) {
    // What's written so far is the start of what the runs held, and the heap has what comes next.
    invariant has_heads(heap.items(), readers, sieve) and all_moved(old readers, readers, sieve)
    invariant took_first(old readers, readers, sieve, writer.added)

    spec before = readers
    spec taken = writer.added
    writer.add_from(edit folder, readers[first.reader], first.head)
    advance(edit heap, edit readers, sieve, first)
    proof took_more(old readers, before, readers, sieve, taken, before[first.reader].next())
  }

  // The heap is empty, so every run is.
  proof first_is_least(heap.items(), readers, sieve)
}

fn candidates(edit readers: [Reader], sieve: Sieve) -> Heap<Candidate> {
  claim if succeeds { has_heads(result.items(), readers, sieve) }
  claim if succeeds { all_moved(old readers, readers, sieve) }
  claim if succeeds { took_first(old readers, readers, sieve, []) }

  var heap = Heap<Candidate>()
  for reader in 0..readers.size {
    invariant has_heads(heap.items(), readers[..reader], sieve)

    if live_head(edit readers[reader], sieve) is some(head) {
      heap.push(Candidate { head, reader }, goes_before)
    }
  }

  heap
}

// Replaces the heap's first candidate with the next one from the same run.
fn advance(edit heap: Heap<Candidate>, edit readers: [Reader], sieve: Sieve, first: Candidate) {
  proved require heap.peek() == first and has_heads(heap.items(), readers, sieve)
  proved require not sieve.stops.held.has(first.head.campaign)
  claim if succeeds { has_heads(heap.items(), readers, sieve) }
  claim if succeeds { all_moved(old readers, readers, sieve) }
  claim if succeeds {
    took_first(old readers, readers, sieve, (old readers)[first.reader].next())
  }

  proof first_is_alone(heap.items(), first.reader)
  proof first_is_least(heap.items(), readers, sieve)
  edit reader = readers[first.reader]
  reader.skip(first.head)
  match live_head(edit reader, sieve) {
    some(head) => _ = heap.replace_first(Candidate { ..first, head }, goes_before)
    none => _ = heap.pop(goes_before)
  }
}

// Moves to the reader's next message that's neither gone nor held, and returns its head.
fn live_head(edit reader: Reader, sieve: Sieve) -> Head? {
  claim if succeeds and result is some(found) {
    reader.is_at(found) and not sieve.is_gone(reader.number, found) and not sieve.is_held(found)
  }

  claim if succeeds and result is none and reader.is_faithful { reader.unread.is_empty() }
  claim if succeeds {
    passed_over(old reader, reader, sieve) and moved(old reader, reader, sieve)
  }

  claim if succeeds { stays_sound(old reader, reader, sieve) }

  loop {
    invariant stays_sound(old reader, reader, sieve)
    invariant passed_over(old reader, reader, sieve) and moved(old reader, reader, sieve)

    head = try reader.head()
    if sieve.is_gone(reader.number, head) {
      reader.skip(head)
    } else if sieve.is_held(head) {
      reader.hold(head)
    } else {
      return head
    }
  }
}

// Removes and returns the readers at these indexes.
pub fn take_inputs(edit readers: List<Reader>, chosen: [Size]) -> List<Reader> {
  claim is_split(old readers, readers, result) and readers.size == old readers.size - chosen.size

  var inputs = List<Reader>()
  for index in reverse chosen.sorted() {
    invariant is_split(old readers, readers, inputs)

    inputs.push(readers.swap_remove(index))
  }

  inputs
}
