import outbox { Options }
import system { FakeDisk }
import ./pair { Pair, Step }

with Fs, Disk, FileInfo, FileControl = FakeDisk.new()

type FewRuns = Int where 2 <= it <= 5

test "the outbox agrees with a plain list" (
  steps: List<Step>,
  max_runs: FewRuns,
  block_size: u8,
  journal_size: u8,
) {
  var both = Pair(Options { max_runs, block_size, journal_size })
  for step in steps { both.step(step) }
  both.drain()
}
