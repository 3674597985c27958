// Reads several runs as one, to hand out what's due or to write a longer run, and chooses which
// runs to merge. The messages of cancelled campaigns are dropped as they're reached.
import grants { Writable }
import ./message { CampaignId, Message }
import ./run { Head, Reader, Writer }

// Runs count as similar if the largest is at most this many times the smallest.
const similar_size_ratio = 8

// The next message of the reader at index `reader`.
data Candidate { head: Head, reader: Size }

fn goes_before(a: Candidate, b: Candidate) -> Bool {
  if a.head.due == b.head.due { a.head.id < b.head.id } else { a.head.due < b.head.due }
}

// Moves past the first `limit` messages that are due at `now`, and returns them in order.
pub fn take_due(
  edit readers: [Reader],
  cancelled: Set<CampaignId>,
  now: Moment,
  limit: Size,
) -> List<Message> {
  claim if succeeds { result.size <= limit }
  claim if succeeds {
    every message in result { message.due <= now }
  }

  claim if succeeds {
    every message in result { not cancelled.has(message.campaign) }
  }

  var heap = candidates(edit readers, cancelled), batch = List<Message>()
  while batch.size < limit and heap.peek() is some(first) and first.head.due <= now {
    invariant has_heads(heap.items(), readers, cancelled)
    invariant every message in batch { not cancelled.has(message.campaign) }

    batch.push(readers[first.reader].message())
    advance(edit heap, edit readers, cancelled, first)
  }

  batch
}

// Moves all that's left in the readers to `writer`, in order.
pub fn drain(
  edit readers: [Reader],
  cancelled: Set<CampaignId>,
  edit writer: Writer,
  edit folder: Writable,
) {
  var heap = candidates(edit readers, cancelled)
  while heap.peek() is some(first) {
    invariant has_heads(heap.items(), readers, cancelled)

    writer.add_from(edit folder, readers[first.reader], first.head)
    advance(edit heap, edit readers, cancelled, first)
  }
}

fn candidates(edit readers: [Reader], cancelled: Set<CampaignId>) -> Heap<Candidate> {
  claim if succeeds { has_heads(result.items(), readers, cancelled) }

  var heap = Heap<Candidate>()
  for reader in 0..readers.size {
    invariant has_heads(heap.items(), readers, cancelled)
    invariant every candidate in heap.items() { candidate.reader < reader }

    if live_head(edit readers[reader], cancelled) is some(head) {
      heap.push(Candidate { head, reader }, goes_before)
    }
  }

  heap
}

// Replaces the heap's first candidate with the next one from the same run.
fn advance(
  edit heap: Heap<Candidate>,
  edit readers: [Reader],
  cancelled: Set<CampaignId>,
  first: Candidate,
) {
  proved require heap.peek() == first and has_heads(heap.items(), readers, cancelled)
  claim if succeeds { has_heads(heap.items(), readers, cancelled) }

  proof first_is_alone(heap.items(), first.reader)
  edit reader = readers[first.reader]
  reader.skip(first.head)
  match live_head(edit reader, cancelled) {
    some(head) => _ = heap.replace_first(Candidate { ..first, head }, goes_before)
    none => _ = heap.pop(goes_before)
  }
}

// Moves to the reader's next message that isn't cancelled, and returns its head.
fn live_head(edit reader: Reader, cancelled: Set<CampaignId>) -> Head? {
  claim if succeeds and result is some(found) {
    reader.is_at(found) and not cancelled.has(found.campaign)
  }

  loop {
    head = try reader.head()
    if not cancelled.has(head.campaign) { return head }
    reader.skip(head)
  }
}

// Given each run's size, returns the indexes of those to merge. That's the largest group of similar
// runs, or the two smallest if none are similar. Always merging the smallest few would instead
// rewrite a long run again and again to add a little to it.
pub fn choose(sizes: [Size]) -> List<Size> {
  require sizes.size >= 2

  by_size = List.filled_by(sizes.size, index => Size(index)).sorted_by(index => sizes[index])
  var best_start = 0, best_end = 2, start = 0
  for last, index in by_size {
    while sizes[index] > sizes[by_size[start]] * similar_size_ratio { start += 1 }
    if last + 1 - start > best_end - best_start { (best_start, best_end) = (start, last + 1) }
  }

  copy by_size[best_start..best_end]
}

// Each candidate is its reader's next message and isn't cancelled, and no reader has two.
spec fn has_heads(heap: [Candidate], readers: [Reader], cancelled: Set<CampaignId>) -> Bool {
  (every candidate in heap {
    candidate.reader < readers.size
      and readers[candidate.reader].is_at(candidate.head)
      and not cancelled.has(candidate.head.campaign)
  }) and every index in 0..readers.size { heap.count(candidate => candidate.reader == index) <= 1 }
}

proof fn first_is_alone(heap: [Candidate], reader: Int) {
  require heap.size > 0 and heap[0].reader == reader
  require heap.count(candidate => candidate.reader == reader) <= 1
  claim every at in 1..heap.size { heap[at].reader != reader }

  prove heap == [heap[0]] + heap[1..]
  prove heap[1..].count(candidate => candidate.reader == reader) == 0
  prove every other in heap[1..] { other.reader != reader }
}
