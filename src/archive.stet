// The only way to the archive's contents. Every path is looked up from the archive's open top
// folder, and the system follows no link on the way. So whatever is swapped for a link, and
// whenever, nothing beyond the archive can be opened.
import file_details
import io
import system { FileTime, FsError, OpenFile }
import unix { FileInfo, Metadata }
import ./paths { Names, is_among }
import ./permissions { Acl }

// `place` is the archive's absolute path, with links resolved. `opened_at` is when the run began.
pub type Archive { top: io.Folder, pub readonly place: Names, pub readonly opened_at: Moment }

pub fn Archive.open(path: Path) -> Archive {
  opened_at = Clock.now()
  Archive { top: io.Folder.open_to_read(path), place: paths.split(io.real_path(path)), opened_at }
}

// Describes something that was seen a moment ago. A link is described, and not followed.
pub fn Archive.metadata(self, path: [Text]) -> Metadata {
  found = file_details.metadata_in(@top, paths.join(path)) catch e { fail as_change(e) }
  found else fail @error(path, :changed)
}

// Whether `thing` is seen to be at `path` now.
pub fn Archive.is_at(self, path: [Text], thing: Metadata) -> Bool {
  (@metadata(path) catch _ { return false }).is_same_file(thing)
}

// Returns when the file or folder that was `seen` was created. That's unknown if the disk doesn't
// say, or if it can't be opened.
pub fn Archive.birth_time(self, path: [Text], seen: Metadata) -> FileTime? {
  {
    if seen.kind is :folder {
      birth_if_as_seen(@top.subfolder(paths.join(path)).handle, seen)
    } else {
      birth_if_as_seen(@top.open(paths.join(path)).handle, seen)
    }
  } catch _ {
    none
  }
}

fn birth_if_as_seen(opened: OpenFile, seen: Metadata) -> FileTime? {
  if not file_details.metadata_of(opened).is_same_file(seen) { return none }
  :ok(identity) = FileInfo.id_of(opened) else return none
  FileTime.from_nanos(try identity.created)
}

pub fn Archive.link_text(self, path: [Text]) -> Text {
  bytes = file_details.link_target_in(@top, paths.join(path)) catch e {
    fail if e.reason is :invalid { @error(path, :changed) } else { as_change(e) }
  }

  system.decode_file_name(bytes)
}

// Returns the sorted names in a folder, or none if this user may not list and enter it.
pub fn Archive.list(self, path: [Text]) -> List<Text>? {
  // No name is dropped, so what the survey claims of a listing is true of the system's.
  claim if succeeds and result is some(listed) {
    any io.Folder.list_names(_, asked) returned all { asked == path.join("/") and all == listed }
  }

  {
    names = @top.list_names(paths.join(path))
    if names.first() is some(name) { _ = @metadata(paths.child(path, name)) }
    names
  } catch e {
    if e.reason is :denied { return none }
    fail as_change(e)
  }
}

// Whether a folder that was `seen`, and then listed as `names`, has had none added, removed or
// replaced since. Its times show all three, but only if the disk's clock has ticked, so it's also
// listed again.
pub fn Archive.is_as_listed(self, path: [Text], seen: Metadata, names: [Text]) -> Bool {
  now = @metadata(path)

  // A modified time can be put back, so a new change time counts too, unless this explains it.
  has_new_permissions = (now.mode, now.user, now.group) != (seen.mode, seen.user, seen.group)
  now.is_same_file(seen)
    and now.modified == seen.modified
    and (now.changed == seen.changed or has_new_permissions)
    and (@top.list_names(paths.join(path)) catch e { fail as_change(e) }) == names
}

pub fn Archive.can_read(self, path: [Text]) -> Bool {
  _ = @top.open(paths.join(path)) catch e {
    if e.reason is :denied { return false }
    fail as_change(e)
  }

  true
}

// Lends `use` the open file, and fails unless it's as it was `seen`, both before and afterward.
pub fn Archive.with_file(self, path: [Text], seen: Metadata, use: fn(io.File) fails io.Error) {
  claim if succeeds {
    file_details.metadata_of.calls.size == 2
      and every file_details.metadata_of(_) returned now { is_unchanged(now, seen) }
  }

  file = @top.open(paths.join(path)) catch e { fail as_change(e) }
  if version(file_details.metadata_of(file)) != version(seen) { fail @error(path, :changed) }
  use(file)
  if version(file_details.metadata_of(file)) != version(seen) { fail @error(path, :changed) }
}

// Returns the ACL that goes with the mode and the group that a folder was `seen` to have. It's
// unknown if the folder can't be opened, as when it may be entered but not listed, or if it has
// since been replaced or given another mode or group.
pub fn Archive.folder_acl(self, path: [Text], seen: Metadata) -> Acl {
  if path.is_empty() { return acl_if_as_seen(@top, seen) }
  folder = @top.subfolder(paths.join(path)) catch _ { return :unknown }
  acl_if_as_seen(folder, seen)
}

fn acl_if_as_seen(folder: io.Folder, seen: Metadata) -> Acl {
  acl = permissions.acl_of(folder.handle)
  now = file_details.metadata_of(folder)
  if now.is_same_file(seen) and now.mode == seen.mode and now.group == seen.group {
    acl
  } else {
    :unknown
  }
}

pub fn Archive.error(self, path: [Text], reason: FsError) -> io.Error {
  @top.error(paths.join(path), reason)
}

// What all of a thing's names have in common. Once it's deleted, a new thing may get the same.
pub data FileId { device: Int, inode: Int }

pub fn FileId.of(thing: Metadata) -> FileId { FileId { device: thing.device, inode: thing.inode } }

// Claims use `FileId.of` too, so this checks it against the system's own test.
pub proof fn ids_tell_files_apart(a: Metadata, b: Metadata) {
  claim (FileId.of(a) == FileId.of(b)) == a.is_same_file(b)
}

// A file's identity, with enough of its state to tell when it has been rewritten, or when its
// inode has gone to a new file.
pub data Version { device: Int, inode: Int, size: Int, modified: FileTime, changed: FileTime }

pub fn version(file: Metadata) -> Version {
  Version {
    device: file.device,
    inode: file.inode,
    size: file.size,
    modified: file.modified,
    changed: file.changed,
  }
}

// Two disks can use the same inode number, and anyone who writes a file can put its modified time
// back, but not its change time.
pub spec fn is_unchanged(now: Metadata, seen: Metadata) -> Bool {
  now.device == seen.device
    and now.inode == seen.inode
    and now.size == seen.size
    and now.modified == seen.modified
    and now.changed == seen.changed
}

pub proof fn versions_tell_files_apart(a: Metadata, b: Metadata) {
  claim (version(a) == version(b)) == is_unchanged(a, b)
}

// For a name that was just seen, these failures mean that someone has removed or replaced it.
pub fn as_change(failure: io.Error) -> io.Error {
  is_swap = failure.reason is :missing | :link | :not_folder | :is_folder | :not_file
  if is_swap { io.Error { ..failure, reason: :changed } } else { failure }
}

// The rest defines terms for claims about listings.

pub spec fn was_read(folder: [Text]) -> Bool {
  any Archive.list(_, asked) returned names { asked == folder and names is not none }
}

// Whether `path` was among the names that a folder's listing gave.
pub spec fn was_listed(path: [Text]) -> Bool {
  any Archive.list(_, folder) returned names {
    names is some(listed) and is_among(path, folder, listed)
  }
}
