// What happens to an outbox whose files change while it's closed.
import codec
import io
import outbox { CampaignCancelled, CampaignId, Damaged, MessageId, Options }
import system { FakeDisk }
import ./helpers { open, tiny }
import ./model { Model }
import ./pair { Pair, Step }

with Fs, Disk, FileInfo, FileControl = FakeDisk.new()

// Opens the outbox, and expects it to be as the model is after a crash.
fn expect_no_harm(model: Model) {
  var both = Pair { box: open(), model }
  both.model.crash()
  expect both.box.next_id() == MessageId(model.accepted)
  expect both.box.uncertain() == both.model.uncertain
  both.drain()
}

// Each prefix of this ends with a different kind of record.
const script: List<Step> = [
  :accept(0, [1, 2, 3]),
  :claim_due(2, 9),
  :settle([:retry(4), :no_answer]),
  :settle([:receipt]),
  :cancel(0),
  :free(0),
]

test "a flipped bit in the last record doesn't undo an accept, claim, settle, cancel or free" {
  set_time_limit(120s)
  var both = Pair(Options {}), record_at = 0
  for step in script[..each(1..=script.size)] {
    record_at = io.read("journal").size
    both.step(step)
  }

  Disk.restart(0)
  Pair { box, model, padding: _ } = take both
  box.close()
  intact = io.read("journal")
  for at in record_at..intact.size {
    var contents = copy intact
    contents[at] ^= u8(1 << (at % 8))
    io.save("journal", contents)

    expect_no_harm(model)
  }
}

test "a lost journal is reported at every opening, though no run has a file" {
  var both = Pair(Options {})
  for step in script[..each(0..=script.size)] { both.step(step) }
  Disk.restart(0)
  both.box.close()
  io.remove("journal")
  for _ in 0..2 { expect open() fails Damaged { file: "journal", .. } }
}

test "a first opening that's cut off isn't taken for a lost journal, and a later loss still is" {
  changes = each(0..20)
  if each(false, true) { Disk.power_loss_after = changes } else { Disk.failing_calls = [changes] }
  { open().close() } catch io.Error(_) {}
  if Disk.power_loss_after >= 0 { Disk.restart(each(0..6)) }
  (Disk.power_loss_after, Disk.failing_calls) = (-1, [])

  expect open().next_id() == MessageId(0)
  Disk.restart(0)
  io.remove("journal")
  expect open() fails Damaged { file: "journal", .. }
}

test "an old copy of the journal is reported, and the runs that it lacks are kept" {
  var both = Pair(tiny)
  outdated = io.read("journal")
  for _ in 0..2 { both.step(:accept(0, [1, 2, 3, 4])) }
  both.box.close()
  io.save("journal", outdated)
  expect open() fails Damaged { file: "journal", .. }
  expect Fs.files.has("run-0") and Fs.files.has("run-1")
}

test "a changed byte in any file is reported or does no harm" {
  set_time_limit(120s)
  var both = Pair(tiny)
  for step in [Step.accept(1, [5, 1, 6, 2, 2])] + script { both.step(step) }
  Pair { box, model, padding: _ } = take both
  box.close()
  files = io.list_names(".").map(name => (name, io.read("./{name}")))
  expect files.any(((name, _)) => name.starts_with("run-"))

  for (name, intact) in files {
    for at in 0..intact.size {
      for (other, contents) in files { io.save("./{other}", contents) }
      var changed = copy intact
      changed[at] ^= 0xff
      io.save("./{name}", changed)
      expect_no_harm(model) catch Damaged(damage) { expect damage.file == name }
    }
  }
}

// This was written before records had spares. It accepts "a" and "b", claims "a", and cancels
// campaign 2.
const first_format = [
  "1800000000000000761424a72baadc982ee28027b1677d008578380b3c417c96bc09f70000606060",
  "2900000000000000af44463562df23fec2802a83766bed8245dd00c1ee255200000201022b320161",
  "00010201022b320162826e5602c700000228000000000000002dc21071f5458c32c296bca106b805",
  "d85d8d64639dd8f304fb422b32000101416100a102076445dd00826e5602c7000904000000000000",
  "001463fc8310e0cb29c1417c02",
].join("")

// This has the same changes, with spares.
const second_format = [
  "1800000000000000891222de8d6a8b012ee28027b1677d808578380b3c417c96bc09f70000606060",
  "2900000000000000af44463562df23fec2802a83766bed8245dd00c1ee255200000201022b320161",
  "00010201022b320162826e5602c70000022900000000000000af44463562df23fec2802a83766bed",
  "8245dd00c1ee255200000201022b32016100010201022b320162826e5602c7000002280000000000",
  "00002dc2107198df0f69c296bca106b805d85d8d64639dd8f304fb422b32000101416100a1020764",
  "45dd00826e5602c7000928000000000000002dc2107198df0f69c296bca106b805d85d8d64639dd8",
  "f304fb422b32000101416100a102076445dd00826e5602c7000904000000000000001463fc83f8c9",
  "546dc1417c0204000000000000001463fc83f8c9546dc1417c02",
].join("")

test "a journal in either format is read" {
  io.save("journal", try codec.from_hex(each(first_format, second_format)))
  var box = open()
  expect box.uncertain().map(message => message.text) == ["a"]
  expect box.claim_due(Moment.epoch(), 9).map(message => message.text) == ["b"]
  expect box.accept(CampaignId(2), []) fails CampaignCancelled { .. }
}
