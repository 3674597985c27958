// A message, and its bytes in a run. The numbers are varints, and each text follows its size:
//
//     due, in microseconds | id | campaign | attempt | recipient | text
import cursor
import leb128

// The outbox numbers its messages from 0, in the order that it accepts them.
pub type MessageId = distinct Int where Int(it) >= 0

// The caller chooses each campaign's id.
pub type CampaignId = distinct Int

pub data Message {
  due: Moment,
  id: MessageId,
  campaign: CampaignId,
  attempt: Size,  // This starts at 1, and each retry adds 1.
  recipient: Text,
  text: Text,
}

// A message whose texts are borrowed, so that runs are written and merged without allocating.
pub data Entry {
  due: Moment,
  id: MessageId,
  campaign: CampaignId,
  attempt: Size,
  recipient: [u8],
  text: [u8],
}

pub fn Entry.of(message: Message) -> Entry {
  Entry {
    due: message.due,
    id: message.id,
    campaign: message.campaign,
    attempt: message.attempt,
    recipient: message.recipient.bytes,
    text: message.text.bytes,
  }
}

// Returns none if a text isn't UTF-8.
pub fn Entry.message(self) -> Message? {
  Message {
    due: @due,
    id: @id,
    campaign: @campaign,
    attempt: @attempt,
    recipient: try @recipient.utf8(),
    text: try @text.utf8(),
  }
}

pub fn Entry.encode_to(self, edit out: List<u8>) {
  leb128.put_zigzag(edit out, @due.micros())
  leb128.put(edit out, u64(Int(@id)))
  leb128.put_zigzag(edit out, Int(@campaign))
  leb128.put(edit out, u64(@attempt))
  cursor.put_length_prefixed(edit out, @recipient)
  cursor.put_length_prefixed(edit out, @text)
}

// Returns the entry that `bytes` starts with and its size in bytes, or none if it's malformed.
pub inline fn decode(bytes: [u8]) -> (Entry, Size)? {
  var input = cursor.new(bytes)
  entry = (Entry {
    due: try Moment.checked_from_micros(input.zigzag_varint()),
    id: MessageId(try Int.of(input.varint())),
    campaign: CampaignId(input.zigzag_varint()),
    attempt: input.varint_size(),
    recipient: input.length_prefixed(),
    text: input.length_prefixed(),
  }) catch cursor.Error(_) {
    return none
  }

  (entry, input.position())
}
