// What happens to an outbox whose files change while it's closed.
import codec
import grants
import io
import outbox { CampaignCancelled, CampaignId, Damaged, MessageId, Options, Outbox }
import system { FakeDisk }
import ./pair { Pair, Step, tiny }

with Fs, Disk, FileInfo, FileControl = FakeDisk.new()

fn open() -> Outbox { Outbox.open(grants.fake_folder()) }

// Each prefix of this ends with a different kind of record.
const script: List<Step> = [
  :accept(0, [1, 2, 3]),
  :claim_due(2, 9),
  :settle([:retry(4), :no_answer]),
  :settle([:receipt]),
  :cancel(0),
]

test "a flipped bit in the last record doesn't undo an accept, a claim, a settle or a cancel" {
  set_time_limit(120s)
  var both = Pair(Options {}), record_at = 0
  for step in script[..each(1..=script.size)] {
    record_at = io.read("journal").size
    both.step(step)
  }

  Disk.restart(0)
  Pair { box, model } = take both
  box.close()
  intact = io.read("journal")
  for at in record_at..intact.size {
    var contents = copy intact
    contents[at] ^= u8(1 << (at % 8))
    io.save("journal", contents)

    var reopened = Pair { box: open(), model }
    reopened.model.crash()
    expect reopened.box.next_id() == MessageId(3)
    expect reopened.box.uncertain() == reopened.model.uncertain
    reopened.drain()
  }
}

test "a lost journal is reported at every opening, though no run has a file" {
  var both = Pair(Options {})
  for step in script[..each(0..=script.size)] { both.step(step) }
  Disk.restart(0)
  both.box.close()
  io.remove("journal")
  for _ in 0..2 { expect open() fails Damaged { file: "journal", .. } }
}

test "a first opening that's cut off isn't taken for a lost journal, and a later loss still is" {
  changes = each(0..20)
  if each(false, true) { Disk.power_loss_after = changes } else { Disk.failing_calls = [changes] }
  { open().close() } catch io.Error(_) {}
  if Disk.power_loss_after >= 0 { Disk.restart(each(0..6)) }
  (Disk.power_loss_after, Disk.failing_calls) = (-1, [])

  expect open().next_id() == MessageId(0)
  Disk.restart(0)
  io.remove("journal")
  expect open() fails Damaged { file: "journal", .. }
}

test "an old copy of the journal is reported, and the runs that it lacks are kept" {
  var both = Pair(tiny)
  outdated = io.read("journal")
  for _ in 0..2 { both.step(:accept(0, [1, 2, 3, 4])) }
  both.box.close()
  io.save("journal", outdated)
  expect open() fails Damaged { file: "journal", .. }
  expect Fs.files.has("run-0") and Fs.files.has("run-1")
}

// This was written before records had spares. It accepts "a" and "b", claims "a", and cancels
// campaign 2.
const first_format = [
  "1800000000000000761424a72baadc982ee28027b1677d008578380b3c417c96bc09f70000606060",
  "2900000000000000af44463562df23fec2802a83766bed8245dd00c1ee255200000201022b320161",
  "00010201022b320162826e5602c700000228000000000000002dc21071f5458c32c296bca106b805",
  "d85d8d64639dd8f304fb422b32000101416100a102076445dd00826e5602c7000904000000000000",
  "001463fc8310e0cb29c1417c02",
].join("")

test "a journal from before records had spares is still read" {
  io.save("journal", try codec.from_hex(first_format))
  var box = open()
  expect box.uncertain().map(message => message.text) == ["a"]
  expect box.claim_due(Moment.epoch(), 9).map(message => message.text) == ["b"]
  expect box.accept(CampaignId(2), []) fails CampaignCancelled { .. }
}
