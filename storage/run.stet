// A run is a series of messages, sorted by due time and then by id. It's written once, in blocks,
// and read from the front with one block in memory.
//
// A run's file has a frame for each block. A run that doesn't fill one block has no file, and goes
// in the journal instead, so that a small batch costs one sync and not three.
import grants { Writable }
import io
import ./frame { Address, Damaged }
import ./message { CampaignId, Entry, Message, Rank, in_order }

const file_prefix = "run-"

pub data Run { number: Size, contents: Contents, position: Position = Position {} }
pub type Contents = file_of_size(Size) | one_block(List<u8>)

// Where a run's next message is: its block's offset in the file, and its own offset in that block.
pub data Position { block: Size = 0, offset: Size = 0 }

pub fn file_name(number: Size) -> Text { "{file_prefix}{number}" }

// Returns none if the name isn't one that `file_name` gives.
pub fn file_number(name: Str) -> Size? {
  number = try Size.of(try (try name.strip_prefix(file_prefix)).to_int())
  if file_name(number) == name { number } else { none }
}

pub unique type Writer {
  pub readonly number: Size,
  block_size: Size,
  block: List<u8>,  // This is a frame that hasn't been sealed yet.
  file: io.File? = none,
  file_size: Size = 0,
  pub readonly added: ProofOnly<List<Entry>> = proof_only([]),
}
  claim @block.size >= frame.header_size
  claim @added.is_empty() or @file is not none or @block.size > frame.header_size

// A block ends with the message that brings it to `block_size` bytes, so no message is split.
pub fn Writer.new(number: Size, block_size: Size) -> Writer {
  Writer { number, block_size, block: frame.blank() }
}

// The caller adds entries in the run's order.
pub fn Writer.add(edit self, edit folder: Writable, entry: Entry) {
  claim @added == old @added + [entry]

  @added = proof_only(@added + [entry])
  entry.encode_to(edit @block)
  if @is_block_full() { @write_block(edit folder) }
}

// Adds the message that `reader.head` has just found, by copying its bytes.
pub fn Writer.add_from(edit self, edit folder: Writable, reader: Reader, head: Head) {
  proved require reader.is_at(head)
  claim if reader.is_faithful { @added == old @added + [reader.unread[0]] }

  @added = proof_only(@added + reader.next())
  start = reader.position.offset
  @block.extend(reader.block[start..start + head.size])
  if @is_block_full() { @write_block(edit folder) }
}

// Makes the run's file durable, if it has one. Returns none if nothing was added.
pub fn Writer.finish(take self, edit folder: Writable) -> Run? {
  claim if succeeds and result is none { @added.is_empty() }

  has_unwritten = @block.size > frame.header_size
  if @file is none {
    if not has_unwritten { return none }
    return Run { number: @number, contents: :one_block(copy @block[frame.header_size..]) }
  }

  if has_unwritten { @write_block(edit folder) }
  @open_file().sync()
  folder.sync_parent(file_name(@number))
  Run { number: @number, contents: :file_of_size(@file_size) }
}

fn Writer.is_block_full(self) -> Bool { @block.size - frame.header_size >= @block_size }

fn Writer.open_file(self) -> read io.File { @file else panic("the first block creates the file") }

fn Writer.write_block(edit self, edit folder: Writable) {
  if @file is none { @file = folder.open(file_name(@number), :create_new, none) }
  frame.seal(edit @block, Address { file_number: @number, offset: @file_size })
  @open_file().write_at(@file_size, @block)
  @file_size += @block.size
  @block.truncate(frame.header_size)
}

// What's needed to order a run's next message, and its size in bytes.
pub data Head { rank: Rank, campaign: CampaignId, size: Size }

pub spec fn Head.is_of(self, entry: Entry) -> Bool {
  @rank == entry.rank() and @campaign == entry.campaign
}

pub unique type Reader {
  pub readonly number: Size,
  pub readonly position: Position,
  block: List<u8> = [],
  file: io.File? = none,
  file_size: Size = 0,
  next_block: Size = 0,

  // How many messages there are between where the reader was opened and its position.
  pub readonly passed: Size = 0,

  // Where it passed each held campaign's first message, and the earliest of those places.
  pub readonly holds: Map<CampaignId, Mark> = Map(),
  pub readonly first_hold: Mark? = none,

  // These are the entries that were added to the run, and those that haven't been passed yet.
  pub readonly entries: ProofOnly<List<Entry>> = proof_only([]),
  pub readonly unread: ProofOnly<List<Entry>> = proof_only([]),

  // Whether each block so far has held the bytes of the entries that come next. The proofs about
  // runs assume this of the disk, and stop here.
  pub readonly is_faithful: ProofOnly<Bool> = proof_only(false),
}
  claim every _, mark in @holds {
    @first_hold is some(first) and (first == mark or first.passed < mark.passed < @passed)
  }

  claim if @first_hold is some(first) { first.passed < @passed }
  claim if @is_faithful { in_order(@entries) and in_order(@unread) }
  claim if @is_faithful { @passed <= @entries.size and @unread == @entries[@passed..] }
  claim if @is_faithful {
    starts_run(rest_of(@block, @position.offset), @unread, @next_block == @file_size)
  }

spec fn rest_of(block: [u8], offset: Size) -> [u8] { block[min(offset, block.size)..] }

// Whether `bytes` are those of the first few entries, or of all of them if it's the last block.
spec fn starts_run(bytes: [u8], entries: [Entry], is_last: Bool) -> Bool {
  decreases entries.size

  if bytes.is_empty() { return entries.is_empty() or not is_last }
  first = entries.first() else return false
  bytes.starts_with(first.encoding())
    and starts_run(bytes[first.encoding().size..], entries[1..], is_last)
}

// The bytes that `Writer.add` makes are those that a faithful reader looks for.
pub proof fn encodings_start_run(entries: [Entry]) {
  decreases entries.size
  claim starts_run(entries.flat_map(entry => entry.encoding()), entries, true)

  if entries.size > 0 {
    prove entries == [entries[0]] + entries[1..]
    encodings_start_run(entries[1..])
  }
}

// Reads nothing until `head` is called, so an outbox with a damaged block can still be opened.
pub fn Reader.open(edit folder: Writable, run: Run) -> Reader {
  (number, position) = (run.number, run.position)
  match run.contents {
    :one_block(block) => Reader { number, position, block }
    :file_of_size(file_size) => {
      name = file_name(number)
      file = folder.open(name, :read, none) catch io.Error { reason: :missing, .. } {
        fail Damaged { file: name, offset: 0 }
      }

      Reader { number, position, file, file_size, next_block: position.block }
    }
  }
}

// Tells proofs which entries were added to the run, if that's known. It does nothing at run time.
pub fn Reader.note_entries(edit self, entries: ProofOnly<List<Entry>>, is_known: ProofOnly<Bool>) {
  proved require if is_known { in_order(entries) and @passed == 0 }
  claim @entries == entries and if @is_faithful { is_known }

  @entries = entries
  @unread = entries
  @is_faithful = proof_only(
    is_known and starts_run(rest_of(@block, @position.offset), @unread, @next_block == @file_size)
  )
}

pub fn Reader.has_file(self) -> Bool { @file is not none }

pub fn Reader.is_at_end(self) -> Bool {
  claim if result and @is_faithful { @unread.is_empty() }

  @position.offset >= @block.size and @next_block == @file_size
}

// Returns where another reader would have to start, to find all that this one has held or not read.
pub fn Reader.start(self) -> Position { @first_hold?.position else @position }

pub fn Reader.is_spent(self) -> Bool { @first_hold is none and @is_at_end() }

// Returns about how many bytes there are from `start` on.
pub fn Reader.remaining_size(self) -> Size {
  start = @start()
  (if @has_file() { @file_size - start.block } else { @block.size }) - start.offset
}

// Returns the head of the next message, or none at the end of the run.
pub fn Reader.head(edit self) -> Head? {
  claim if succeeds and result is some(found) { @is_at(found) }
  claim if succeeds and result is none and @is_faithful { @unread.is_empty() }
  claim @unread == old @unread and if @is_faithful { old @is_faithful }

  while @position.offset >= @block.size {
    if @is_at_end() { return none }
    @read_next_block()
  }

  (entry, size) = message.decode(@block[@position.offset..]) else fail @damaged(@position.block)
  Head { rank: entry.rank(), campaign: entry.campaign, size }
}

// Whether `head` is that of the entry whose bytes come next.
pub spec fn Reader.is_at(self, head: Head) -> Bool {
  opaque

  claim if result { @next_entry() is some((entry, _)) and head.is_of(entry) }
  claim if result and @is_faithful {
    @unread.size > 0 and @next_entry() == (@unread[0], @unread[0].encoding().size)
  }

  @next_entry() is some((entry, size)) and head.is_of(entry) and head.size == size
}

// The first unread entry, or nothing if there's none.
pub spec fn Reader.next(self) -> [Entry] { @unread.first_items(1) }

// What the bytes at the reader's position hold, and their size.
pub spec fn Reader.next_entry(self) -> (Entry, Size)? {
  opaque

  if @position.offset >= @block.size { return none }
  message.decode(@block[@position.offset..])
}

// Returns the whole of the message that `head` has just found.
pub fn Reader.message(self) -> Message {
  claim if succeeds {
    @next_entry() is some((entry, _)) and Entry.of(result) == entry
  }

  (entry, _) = message.decode(@block[@position.offset..]) else panic("`head` has decoded it")
  entry.message() else fail @damaged(@position.block)
}

// Moves past the message that `head` has just found.
pub fn Reader.skip(edit self, head: Head) {
  proved require @is_at(head)
  claim @is_faithful == old @is_faithful
  claim if @is_faithful { @unread == (old @unread)[1..] }

  @position.offset += head.size
  @passed += 1
  @unread = proof_only(@unread[min(1, @unread.size)..])
}

// Moves past the message that `head` has just found, until its campaign is released.
pub fn Reader.hold(edit self, head: Head) {
  proved require @is_at(head)
  claim @is_faithful == old @is_faithful and @passed == old @passed + 1
  claim if @is_faithful { @unread == (old @unread)[1..] }
  claim @first_hold == (old @first_hold else (old self).mark())
  claim @holds.get(head.campaign) == ((old @holds).get(head.campaign) else (old self).mark())
  claim every other: CampaignId {
    other == head.campaign or @holds.get(other) == (old @holds).get(other)
  }

  mark = @mark()
  @skip(head)
  if @first_hold is none { @first_hold = mark }
  if not @holds.has(head.campaign) { @holds[head.campaign] = mark }
}

// Goes back to the first message that it has held of any campaign but these.
pub fn Reader.release(edit self, still_held: Set<CampaignId>) {
  claim @is_rewound_from(old self) and @start() == (old self).start()
  claim every campaign, _ in @holds { still_held.has(campaign) }

  var earliest = @mark()
  for campaign, mark in @holds {
    if mark.passed < earliest.passed and not still_held.has(campaign) { earliest = mark }
  }

  @rewind(earliest)
}

// A place that a reader can go back to.
pub data Mark { position: Position, passed: Size }

pub fn Reader.mark(self) -> Mark { Mark { position: @position, passed: @passed } }

// Goes back to one of this reader's marks, so that what it has passed since is read again.
pub fn Reader.rewind(edit self, mark: Mark) {
  require mark.passed <= @passed
  claim @mark() == mark and @is_rewound_from(old self)

  if mark.position.block != @position.block {
    @block = []
    @next_block = mark.position.block
  }

  (@position, @passed) = (mark.position, mark.passed)
  @holds.retain((_, hold) => hold.passed < mark.passed)
  if @first_hold is some(first) and first.passed >= mark.passed { @first_hold = none }
  @unread = proof_only(@entries[min(@passed, @entries.size)..])
  @is_faithful = proof_only(
    @is_faithful
      and starts_run(rest_of(@block, @position.offset), @unread, @next_block == @file_size),
  )
}

// Whether this is `before` at an earlier place, with just the holds that it had made by then.
pub spec fn Reader.is_rewound_from(self, before: Reader) -> Bool {
  @reads_same_run(before)
    and @passed <= before.passed
    and @first_hold == made_before(before.first_hold, @passed)
    and every campaign: CampaignId {
      @holds.get(campaign) == made_before(before.holds.get(campaign), @passed)
    }
}

spec fn made_before(hold: Mark?, passed: Size) -> Mark? {
  if hold is some(mark) and mark.passed < passed { hold } else { none }
}

// Whether this is `before` at a later place, with the same holds and perhaps some later ones.
pub spec fn Reader.continues(self, before: Reader) -> Bool {
  @reads_same_run(before)
    and @passed >= before.passed
    and before.first_hold == made_before(@first_hold, before.passed)
    and every campaign: CampaignId {
      before.holds.get(campaign) == made_before(@holds.get(campaign), before.passed)
    }
}

pub spec fn Reader.reads_same_run(self, before: Reader) -> Bool {
  @number == before.number
    and @entries == before.entries
    and (before.is_faithful or not @is_faithful)
}

// Whether releasing this campaign would take the reader back to the entry at this index.
pub spec fn Reader.holds_from(self, campaign: CampaignId, index: Int) -> Bool {
  @holds.get(campaign) is some(mark) and mark.passed <= index
}

fn Reader.read_next_block(edit self) {
  file = @file else panic("a run with no file has no next block")
  offset = @next_block
  body_at = offset + frame.header_size
  header_bytes = file.read_exact(offset, frame.header_size) else fail @damaged(offset)
  address = Address { file_number: @number, offset }
  header = frame.header(header_bytes, address) else fail @damaged(offset)
  if header.body_size > @file_size - body_at { fail @damaged(offset) }

  body = file.read_exact(body_at, header.body_size) else fail @damaged(offset)
  if not header.matches(body) { fail @damaged(offset) }
  @next_block = body_at + body.size
  @block = body

  // A reader that was opened partway through this block keeps its place.
  if @position.block != offset { @position = Position { block: offset } }
  @is_faithful = proof_only(
    @is_faithful
      and starts_run(rest_of(@block, @position.offset), @unread, @next_block == @file_size),
  )
}

fn Reader.damaged(self, offset: Size) -> Damaged { Damaged { file: file_name(@number), offset } }
