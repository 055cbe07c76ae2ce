// A disk with one sector that can't be read. What's written to it reads back from the system's
// cache, which lasts here until the file is next opened. It wraps a test's FakeDisk.
import system { At, FileAccess, FsError, OpenFile, OpenMode }
import unix { SystemError }

// Linux's numbers for some of the errors that all reach a program as `:other`.
pub const input_output_error = 5
pub const out_of_memory = 12
pub const timed_out = 110
pub const stale_handle = 116

pub data BadSector {
  number: Int,
  error: Int = input_output_error,
  good_reads: Size = 0,  // that are left before it goes bad
  is_cached: Bool = false,
}

fn BadSector.is_touched(self, at: Int, size: Int) -> Bool {
  not @is_cached and at < (@number + 1) * 4096 and @number * 4096 < at + size
}

pub BadSector is Disk {
  fn open(edit self, at: At, mode: OpenMode, access: FileAccess) -> Disk.open {
    @is_cached = false
    Disk.open(at, mode, access)
  }

  fn read_at(edit self, f: OpenFile, at: Int, edit into: [u8]) -> Disk.read_at {
    if @is_touched(at, into.size) {
      if @good_reads == 0 { return :failed(:other) }
      @good_reads -= 1
    }

    Disk.read_at(f, at, edit into)
  }

  // To write part of a sector, the system has to read the rest of it.
  fn write_at(edit self, f: OpenFile, at: Int, data: [u8]) -> Disk.write_at {
    is_whole = at <= @number * 4096 and (@number + 1) * 4096 <= at + data.size
    if @is_touched(at, data.size) and not is_whole { return :failed(:other) }
    if is_whole { @is_cached = true }
    Disk.write_at(f, at, data)
  }

  forward open_like, open_to_change, open_above, save_target, draft, draft_in_turn, draft_like
  forward create_to_replace, publish, copy_range, read_at_yielding, sync, sync_yielding
  forward resize, reserve, truncate_and_reopen, size, stat_file, lock, is_locked, sync_parent
  forward unlink, keep_open, free_space, close, real_path
}

pub BadSector is FileInfo {
  fn take_cause(self, _failure: FsError) -> SystemError? { SystemError { number: @error } }

  forward stat, stat_of, id_of, open_parent, read_folder, read_names, read_link_in, disk_space
  forward get_attribute, read_attributes, check_access, has_writer_in, real_path_of, forget_causes
  forward are_new_files_private
}
