import outbox { Options }
import system { FakeDisk }
import ./helpers { open }
import ./model { Model }
import ./pair { Pair, Step }

with Fs, Disk, FileInfo, FileControl = FakeDisk.new()

type FewRuns = Int where 2 <= it <= 5

test "the outbox agrees with a plain list" (
  steps: List<Step>,
  max_runs: FewRuns,
  block_size: u8,
  journal_size: u8,
) {
  var both = Pair(Options { max_runs, block_size, journal_size })
  for step in steps { both.step(step) }
  both.drain()
}

data Session { max_runs: FewRuns, block_size: u8, journal_size: u8, steps: List<Step>, seed: u8 }

// The proofs take a reopened outbox's runs on trust, so this looks hardest at those.
test "it still agrees when it's reopened with other options after each power cut" (
  sessions: List<Session>,
) {
  set_time_limit(120s)
  var model = Model {}
  for session in sessions.first_items(6) {
    Session { max_runs, block_size, journal_size, steps, seed } = session
    options = Options { max_runs, block_size, journal_size }
    var both = Pair { box: open(options), model }
    for step in steps { both.step(step) }
    Disk.restart(seed)
    model = both.model
    model.crash()
  }

  var last = Pair { box: open(), model }
  expect last.box.uncertain() == last.model.uncertain
  last.drain()
}
