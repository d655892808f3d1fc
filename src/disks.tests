// Providers that make a test's disk act as some real ones do.
import system { FileTime, OpenFile }
import unix { FileControl }

pub const earliest = -2_147_483_648  // In 1901.
pub const latest = 15_032_385_535    // In 2446.

// A disk that keeps the nearest time that it can, and says nothing, as ext4 does.
pub data Ext4Times {}

pub Ext4Times is FileControl {
  fn set_times_in(
    self,
    at: OpenFile,
    name: [u8],
    modified: FileTime,
    accessed: FileTime,
  ) -> FileControl.set_times_in {
    kept = if earliest <= modified.seconds < latest {
      modified
    } else {
      FileTime.from_seconds(modified.seconds.clamp(earliest, latest))
    }

    FileControl.set_times_in(at, name, kept, accessed)
  }

  forward reopen, check_write_access_in, open_append, append, set_crash_log, set_crash_file
  forward make_pipe_in, remove_in, remove_folder_in, rename_new_in, swap_in, link_in, symlink_in
  forward any_link_in, chmod_in, chown_in, flock, sync_filesystem, send_to_drive, set_attribute
  forward clone_file
}
