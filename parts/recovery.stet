// Opening a folder, and finding out what its last user left there.
part of outbox

// This empty file is saved after a folder's first journal, to tell a lost journal from a new
// folder.
const marker_name = "has-journal"

fn take_lock(edit folder: Writable) -> io.File {
  file = folder.open("lock", :open_or_create, none)
  match Disk.lock(file.handle, 0, 1, :exclusive) {
    :done => file
    :failed(:busy) => fail InUse {}
    :failed(reason) => fail file.error(reason)
  }
}

fn read_ledger(folder: Writable, had_journal: Bool) -> Ledger {
  claim if succeeds and had_journal { grants.Readable.read returned _ }
  claim if succeeds {
    every grants.Readable.read(_, _, _) returned contents {
      journal.parse(contents) returns parsed and result.is_replay_of(parsed)
    }
  }

  contents = folder.readable.read(journal.file_name) catch io.Error { reason: :missing, .. } {
    // Starting afresh would erase the runs, forget the claims and give out the same ids again.
    if had_journal { fail journal.damaged(0) }
    return Ledger()
  }

  Ledger.replay(journal.parse(contents))
}

fn open_readers(edit folder: Writable, ledger: Ledger) -> List<Reader> {
  claim if succeeds {
    are_in_step(result, ledger) and result.size == ledger.runs.size
  }

  var readers = List<Reader>()
  for _, live in ledger.runs {
    invariant every number: Size {
      numbers(readers).count_of(number) == Int(ledger.runs.has(number) and not _rest.has(number))
    }

    invariant every reader in readers { ledger.runs.get(reader.number)?.position == reader.start() }

    readers.push(Reader.open(edit folder, live))
  }

  readers
}
