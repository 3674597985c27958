const start = Address { file_number: 7, offset: 0 }

fn sealed(body: [u8]) -> List<u8> {
  var frame = blank()
  frame.extend(body)
  seal(edit frame, start)
  frame
}

test "a frame reads back, whatever follows it" (body: List<u8>, rest: List<u8>) {
  contents = sealed(body) + rest
  expect body_at(contents, start) is some(found) and found == body
}

test "a frame that's cut short is refused" {
  frame = sealed("sannu")
  expect body_at(frame[..each(0..frame.size)], start) is none
}

test "a frame with any bit flipped is refused" {
  var frame = sealed("sannu")
  at = each(0..frame.size)
  frame[at] ^= u8(1 << each(0..8))
  expect body_at(frame, start) is none
}

test "a frame from another file or offset is refused" {
  frame = sealed("sannu")
  twice = frame + frame
  expect body_at(twice, Address { ..start, file_number: 8 }) is none
  expect body_at(twice, Address { ..start, offset: frame.size }) is none
}

test "zeros aren't a frame" {
  expect header(blank(), Address { file_number: 0, offset: 0 }) is none
}
