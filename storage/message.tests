test "a message reads back, and no part of one does" (message: Message) {
  var bytes = List<u8>()
  Entry.of(message).encode_to(edit bytes)
  (entry, size) = try decode(bytes)
  expect entry.message() == message and size == bytes.size
  for end in 0..bytes.size { expect decode(bytes[..end]) is none }
}

// Runs wait on disk for days, so a later version has to read this one's bytes.
test "the layout of an entry is fixed" {
  entry = Entry {
    due: Moment.from_ms(1),
    id: MessageId(300),
    campaign: CampaignId(-1),
    attempt: 2,
    recipient: "+2".bytes,
    text: "a".bytes,
  }

  var bytes = List<u8>()
  entry.encode_to(edit bytes)
  expect bytes == [0xd0, 0x0f, 0xac, 0x02, 1, 2, 2, '+', '2', 1, 'a']
}
