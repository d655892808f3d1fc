// Providers that make a test's disk act as some real ones do.
import io
import system { At, FileTime, OpenFile }
import unix { FileControl, FileIdentity, FileInfo, Metadata }
import ./trees

pub const earliest = -2_147_483_648  // In 1901.
pub const latest = 15_032_385_535    // In 2446.

// A disk that keeps the nearest time that it can, and says nothing, as ext4 does.
pub data Ext4Times {}

pub Ext4Times is FileControl {
  fn set_times_in(
    self,
    at: OpenFile,
    name: [u8],
    modified: FileTime,
    accessed: FileTime,
  ) -> FileControl.set_times_in {
    kept = if earliest <= modified.seconds < latest {
      modified
    } else {
      FileTime.from_seconds(modified.seconds.clamp(earliest, latest))
    }

    FileControl.set_times_in(at, name, kept, accessed)
  }

  forward reopen, check_write_access_in, open_append, append, set_crash_log, set_crash_file
  forward make_pipe_in, remove_in, remove_folder_in, rename_new_in, swap_in, link_in, symlink_in
  forward any_link_in, chmod_in, chown_in, flock, sync_filesystem, send_to_drive, set_attribute
  forward clone_file
}

// A disk that describes some things otherwise. Each map goes by the simulated disk's own numbers.
pub data Disguise {
  numbers: Map<Int, Int> = Map(),      // Other inode numbers, such as those of deleted things.
  births: Map<Int, FileTime> = Map(),  // The simulated disk keeps none of its own.
  hole_sizes: Map<Int, Int> = Map(),   // Each of these files has that size, and is all hole.
}

fn Disguise.seen(self, real: Metadata) -> Metadata {
  numbered = Metadata { ..real, inode: @numbers.get(real.inode) else real.inode }
  size = @hole_sizes.get(real.inode) else return numbered
  Metadata { ..numbered, size, blocks: 0 }
}

pub Disguise is FileInfo {
  fn stat(self, at: At, follow: Bool) -> FileInfo.stat {
    answer = FileInfo.stat(at, follow)
    if answer is :ok(real) { :ok(@seen(real)) } else { answer }
  }

  fn stat_of(self, file: OpenFile) -> FileInfo.stat_of {
    answer = FileInfo.stat_of(file)
    if answer is :ok(real) { :ok(@seen(real)) } else { answer }
  }

  fn id_of(self, file: OpenFile) -> FileInfo.id_of {
    :ok(real) = FileInfo.stat_of(file) else return :unsupported
    :ok(FileIdentity { mount: 1, created: @births.get(real.inode)?.to_nanos() })
  }

  forward open_parent, read_folder, read_names, read_link_in, disk_space
  forward get_attribute, read_attributes, check_access, has_writer_in, real_path_of, take_cause
  forward forget_causes, are_new_files_private
}

// Returns a disk that knows the birth time of just this thing.
pub fn with_birth(thing: Metadata, born: FileTime) -> Disguise {
  Disguise { births: Map.of_pairs([(thing.inode, born)]) }
}

// Makes `lines` below both folders, and returns a disk on which the second seems to be another
// mount of the first, since it has the same inode numbers.
pub fn second_mount(first: Str, second: Str, lines: [Text]) -> Disguise {
  for folder in [first, second] { trees.make(lines.map(line => "{folder}/{line}")) }
  below = io.Folder.open_to_read(".").subfolder(first).walk("", _ => true)
  var disk = Disguise {}
  for name in [""] + below.map(entry => "/{entry.name}") {
    disk.numbers[trees.inode_of("{second}{name}")] = trees.inode_of("{first}{name}")
  }

  disk
}
