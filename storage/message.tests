test "a message reads back, and no part of one does" (message: Message) {
  var bytes = List<u8>()
  Entry.of(message).encode_to(edit bytes)
  (entry, size) = try decode(bytes)
  expect entry.message() == message and size == bytes.size
  for end in 0..bytes.size { expect decode(bytes[..end]) is none }
}
