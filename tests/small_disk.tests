// A disk that gives out its room in whole blocks, and counts its traffic. It wraps the simulated
// one.
import io
import system { Disk, FakeDisk, OpenFile }

with Fs, Disk, FileInfo, FileControl = FakeDisk.new()

const inner_capacity = 1_000_000_000  // What a new FakeDisk has free.

pub data SmallDisk {
  capacity: Size = inner_capacity,
  block: Size = 1,
  bytes_read: Int = 0,
  bytes_written: Int = 0,
  names: List<Text> = [],
}

fn SmallDisk.used(edit self, file: OpenFile) -> Int {
  // Unlike `Fs.free_bytes`, this gives back the room of a file that has been replaced and dropped.
  :ok(free) = Disk.free_space(file) else panic("this disk has no faults")
  bytes = inner_capacity - free
  if @block == 1 { return bytes }

  // Reading `Fs.files` copies every file, so that's only done when one has been missed.
  var sizes = @names.map(file_size)
  if sizes.sum() != bytes {
    @names = Fs.files.keys()
    sizes = @names.map(file_size)
  }

  sizes.sum(size => size.round_up(@block))
}

fn file_size(name: Text) -> Int {
  stat = io.stat("./{name}") catch _ { panic("this disk has no faults") }
  stat?.size else 0
}

pub SmallDisk is Disk {
  forward open, open_like, open_to_change, open_above, save_target, draft, draft_in_turn, draft_like
  forward create_to_replace, publish, copy_range, sync, sync_yielding
  forward resize, reserve, truncate_and_reopen, size, stat_file, lock, is_locked, sync_parent
  forward unlink, keep_open, close, real_path

  fn read_at(edit self, file: OpenFile, at: Int, edit into: [u8]) -> Disk.read_at {
    @bytes_read += into.size
    Disk.read_at(file, at, edit into)
  }

  fn read_at_yielding(
    edit self,
    file: OpenFile,
    at: Int,
    edit into: [u8],
  ) -> Disk.read_at_yielding {
    @bytes_read += into.size
    Disk.read_at_yielding(file, at, edit into)
  }

  fn write_at(edit self, file: OpenFile, at: Int, data: [u8]) -> Disk.write_at {
    @bytes_written += data.size
    answer = Disk.write_at(file, at, data)
    if @used(file) > @capacity { :failed(:full) } else { answer }
  }

  fn free_space(edit self, file: OpenFile) -> Disk.free_space { :ok(@capacity - @used(file)) }
}
