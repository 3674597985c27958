// Opening a folder, and finding out what its last user left there.
part of outbox

// This empty file is saved after a folder's first journal, to tell a lost journal from a new
// folder.
const marker_name = "has-journal"

fn take_lock(edit folder: Writable) -> io.File {
  file = folder.open("lock", :open_or_create, none)
  match Disk.lock(file.handle, 0, 1, :exclusive) {
    :done => file
    :failed(:busy) => fail InUse {}
    :failed(reason) => fail file.error(reason)
  }
}

// Reads the ledger, and starts a new journal from it. Also returns the runs that the ledger has
// dropped, but whose files remain.
fn recover(edit folder: Writable) -> (Ledger, Journal, List<Size>) {
  names = folder.readable.list_names(".")
  on_disk = names.filter_map(name => run.file_number(name))
  is_marked = names.has(marker_name)
  ledger = read_ledger(folder, had_journal: is_marked or not on_disk.is_empty())

  // Each run is recorded before the next is written, so a later one shows that records were lost.
  if on_disk.any(number => number > ledger.next_run) { fail journal.damaged(0) }

  // A run that was never recorded goes first, since it may be what filled the disk. A spent one has
  // to stay until the new journal is durable, since the record that dropped it may not be.
  if on_disk.has(ledger.next_run) {
    folder.remove(run.file_name(ledger.next_run), durable: false)
  }

  journal = Journal.create(edit folder, bytes.encode(ledger))
  if not is_marked { folder.save(marker_name, []) }
  spent_runs = on_disk.filter(number => number < ledger.next_run and not ledger.runs.has(number))
  (ledger, journal, spent_runs)
}

fn read_ledger(folder: Writable, had_journal: Bool) -> Ledger {
  claim if succeeds and had_journal { grants.Readable.read returned _ }
  claim if succeeds {
    every grants.Readable.read(_, _, _) returned contents {
      journal.parse(contents) returns parsed and result.is_replay_of(parsed)
    }
  }

  contents = folder.readable.read(journal.file_name) catch io.Error { reason: :missing, .. } {
    // Starting afresh would erase the runs, forget the claims and give out the same ids again.
    if had_journal { fail journal.damaged(0) }
    return Ledger()
  }

  Ledger.replay(journal.parse(contents))
}

fn open_readers(edit folder: Writable, ledger: Ledger) -> List<Reader> {
  claim if succeeds {
    are_in_step(result, ledger) and result.size == ledger.runs.size
  }

  var readers = List<Reader>()
  for _, live in ledger.runs {
    invariant every number: Size {
      numbers(readers).count_of(number) == Int(ledger.runs.has(number) and not _rest.has(number))
    }

    invariant every reader in readers { ledger.runs.get(reader.number)?.position == reader.start() }

    readers.push(Reader.open(edit folder, live))
  }

  readers
}
