// What happens to an outbox whose files change while it's closed.
import io
import outbox { Damaged, MessageId, Options }
import system { FakeDisk }
import ./helpers { drafts, ids, ids_below, now, open, promo, tiny }
import ./model { Model }
import ./pair { Pair, Step }

with Fs, Disk, FileInfo, FileControl = FakeDisk.new()

// Opens the outbox, and expects it to be as the model is after a crash.
fn expect_no_harm(model: Model) {
  var both = Pair { box: open(), model }
  both.model.crash()
  expect both.box.next_id() == MessageId(model.accepted)
  expect both.box.uncertain() == both.model.uncertain
  both.drain()
}

// Each prefix of this ends with a different kind of record.
const script: List<Step> = [
  :accept(0, [1, 2, 3]),
  :claim_due(2, 9),
  :settle([:retry(4), :no_answer]),
  :settle([:receipt]),
  :cancel(0),
  :free(0),
]

test "a flipped bit in the last record doesn't undo an accept, claim, settle, cancel or free" {
  set_time_limit(120s)
  var both = Pair(Options {}), record_at = 0
  for step in script[..each(1..=script.size)] {
    record_at = io.read("journal").size
    both.step(step)
  }

  Disk.restart(0)
  Pair { box, model, padding: _ } = take both
  box.close()
  intact = io.read("journal")
  for at in record_at..intact.size {
    var contents = copy intact
    contents[at] ^= u8(1 << (at % 8))
    io.save("journal", contents)

    expect_no_harm(model)
  }
}

test "a lost journal is reported at every opening, though no run has a file" {
  var both = Pair(Options {})
  for step in script[..each(0..=script.size)] { both.step(step) }
  Disk.restart(0)
  both.box.close()
  io.remove("journal")
  for _ in 0..2 { expect open() fails Damaged { file: "journal", .. } }
}

test "a first opening that's cut off isn't taken for a lost journal, and a later loss still is" {
  changes = each(0..20)
  if each(false, true) { Disk.power_loss_after = changes } else { Disk.failing_calls = [changes] }
  { open().close() } catch io.Error(_) {}
  if Disk.power_loss_after >= 0 { Disk.restart(each(0..6)) }
  (Disk.power_loss_after, Disk.failing_calls) = (-1, [])

  expect open().next_id() == MessageId(0)
  Disk.restart(0)
  io.remove("journal")
  expect open() fails Damaged { file: "journal", .. }
}

test "an old copy of the journal is reported, and the runs that it lacks are kept" {
  var both = Pair(tiny)
  outdated = io.read("journal")
  for _ in 0..2 { both.step(:accept(0, [1, 2, 3, 4])) }
  both.box.close()
  io.save("journal", outdated)
  expect open() fails Damaged { file: "journal", .. }
  expect Fs.files.has("run-0") and Fs.files.has("run-1")
}

test "a missing run is reported at every opening, and nothing is lost once it's put back" {
  var box = open()
  _ = box.accept(promo, drafts(1000))
  _ = box.claim_due(now, 10)
  box.close()
  io.rename("run-0", "elsewhere")
  for _ in 0..2 { expect open() fails Damaged { file: "run-0", .. } }

  io.rename("elsewhere", "run-0")
  box = open()
  expect ids(box.uncertain()) == ids_below(10)
  expect ids(box.claim_due(now, 1000)) == ids_below(1000)[10..]
}

test "a changed byte in any file is reported or does no harm" {
  set_time_limit(120s)
  var both = Pair(tiny)
  for step in [Step.accept(1, [5, 1, 6, 2, 2])] + script { both.step(step) }
  Pair { box, model, padding: _ } = take both
  box.close()
  files = io.list_names(".").map(name => (name, io.read("./{name}")))
  expect files.any(((name, _)) => name.starts_with("run-"))

  for (name, intact) in files {
    for at in 0..intact.size {
      for (other, contents) in files { io.save("./{other}", contents) }
      var changed = copy intact
      changed[at] ^= 0xff
      io.save("./{name}", changed)
      expect_no_harm(model) catch Damaged(damage) { expect damage.file == name }
    }
  }
}
