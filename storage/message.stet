// A message, and its bytes in a run. The numbers are varints, and each text follows its size:
//
//     due, in microseconds | id | campaign | attempt | recipient | text
import cursor
import leb128

// The outbox numbers its messages from 0, in the order that it accepts them.
pub type MessageId = distinct Int where Int(it) >= 0

// The caller chooses each campaign's id.
pub type CampaignId = distinct Int

pub data Message {
  due: Moment,
  id: MessageId,
  campaign: CampaignId,
  attempt: Size,  // This starts at 1, and each retry adds 1.
  recipient: Text,
  text: Text,
}

// A message whose texts are borrowed, so that runs are written and merged without allocating.
pub data Entry {
  due: Moment,
  id: MessageId,
  campaign: CampaignId,
  attempt: Size,
  recipient: [u8],
  text: [u8],
}

pub fn Entry.of(message: Message) -> Entry {
  Entry {
    due: message.due,
    id: message.id,
    campaign: message.campaign,
    attempt: message.attempt,
    recipient: message.recipient.bytes,
    text: message.text.bytes,
  }
}

// A message's place in the order of sending.
pub data Rank { due: Moment, id: MessageId }

pub fn Rank.is_before(self, other: Rank) -> Bool {
  if @due == other.due { @id < other.id } else { @due < other.due }
}

pub fn Entry.rank(self) -> Rank { Rank { due: @due, id: @id } }

// The order in which messages have to go out: by due time, and then by acceptance.
pub spec fn Entry.is_ahead_of(self, other: Entry) -> Bool {
  @due < other.due or (@due == other.due and Int(@id) < Int(other.id))
}

pub spec fn in_order(entries: [Entry]) -> Bool {
  every later in 0..entries.size {
    every earlier in 0..later { not entries[later].is_ahead_of(entries[earlier]) }
  }
}

// Returns none if a text isn't UTF-8.
pub fn Entry.message(self) -> Message? {
  claim if result is some(message) { Entry.of(message) == self }

  Message {
    due: @due,
    id: @id,
    campaign: @campaign,
    attempt: @attempt,
    recipient: try @recipient.utf8(),
    text: try @text.utf8(),
  }
}

pub spec fn Entry.encoding(self) -> [u8] {
  opaque

  claim result.size > 0

  signed_bytes(@due.micros())
    + number_bytes(Int(@id))
    + signed_bytes(Int(@campaign))
    + number_bytes(@attempt)
    + text_bytes(@recipient)
    + text_bytes(@text)
}

// Returns the most that `encode_to` adds.
pub fn Entry.max_size(self) -> Int { 6 * leb128.max_size + @recipient.size + @text.size }

pub fn Entry.encode_to(self, edit out: List<u8>) {
  claim out == old out + @encoding()

  leb128.put_zigzag(edit out, @due.micros())
  leb128.put(edit out, u64(Int(@id)))
  leb128.put_zigzag(edit out, Int(@campaign))
  leb128.put(edit out, u64(@attempt))
  cursor.put_length_prefixed(edit out, @recipient)
  cursor.put_length_prefixed(edit out, @text)
}

// Returns the entry that `bytes` starts with and its size in bytes, or none if it's malformed.
pub inline fn decode(bytes: [u8]) -> (Entry, Size)? {
  // An entry reads back as it was written, whatever follows it.
  claim every written: Entry {
    if bytes.starts_with(written.encoding()) {
      result is some((entry, size)) and entry == written and size == written.encoding().size
    }
  }

  var input = cursor.new(bytes)
  entry = (Entry {
    due: try Moment.checked_from_micros(read_signed(edit input)),
    id: MessageId(try Int.of(read_number(edit input))),
    campaign: CampaignId(read_signed(edit input)),
    attempt: try Size.of(read_number(edit input)),
    recipient: read_text(edit input),
    text: read_text(edit input),
  }) catch cursor.Error(_) {
    return none
  }

  (entry, input.position())
}

spec fn number_bytes(number: Int) -> [u8] {
  opaque

  require number >= 0
  claim result.size > 0

  leb128.encoding(number)
}

spec fn signed_bytes(number: Int) -> [u8] {
  opaque

  claim result.size > 0

  number_bytes(Int(leb128.zigzag(number)))
}

spec fn text_bytes(text: [u8]) -> [u8] {
  opaque

  number_bytes(text.size) + text
}

inline fn read_number(edit input: cursor.Cursor) -> u64 {
  claim every number: u64 {
    if (old input.rest).starts_with(number_bytes(number)) {
      succeeds and result == number and old input.rest == number_bytes(number) + input.rest
    }
  }

  input.varint()
}

inline fn read_signed(edit input: cursor.Cursor) -> Int {
  claim every number: Int {
    if (old input.rest).starts_with(signed_bytes(number)) {
      succeeds and result == number and old input.rest == signed_bytes(number) + input.rest
    }
  }

  leb128.from_zigzag(read_number(edit input))
}

inline fn read_text(edit input: cursor.Cursor) -> [u8] {
  claim every text: List<u8> {
    if (old input.rest).starts_with(text_bytes(text)) {
      succeeds and result == text and old input.rest == text_bytes(text) + input.rest
    }
  }

  input.length_prefixed()
}
