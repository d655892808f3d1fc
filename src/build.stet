// Carries out a plan. The copy is built in a hidden, private folder beside its destination, and
// gets its name in one rename when it's complete and on the disk.
import codec
import file_details
import io
import system { OpenFile }
import tasks
import unix { Metadata }
import ./archive { Archive }
import ./holes
import ./losses { Losses, SetMode }
import ./modes
import ./note { Note }
import ./paths
import ./permissions { Acl, Permissions }
import ./plan { Entry, Plan }

const draft_prefix = ".standalone-unfinished-"
const chunk_size = 1 << 20
const max_file_size = 1 << 62  // This limit comes from `io.File`.

// A copy that has its name. If there's a `sync_failure`, the name may not survive a power cut.
pub data Made { losses: Losses, sync_failure: io.Error? }

pub fn make_copy(source: Archive, plan: Plan, note: Note?, into: io.Folder, name: Str) -> Made {
  require plan.entries.size > 0

  // The copy only gets its name once it's complete and synced, by a rename that replaces nothing.
  claim before io.Folder.rename_new(_, _, _, _, _) {
    last fill returned _
      and last io.Folder.sync_tree returned _
      and last set_folder_permissions_and_sync returned _
  }

  // Syncing a tree lists its folders, which would change their access times.
  claim before io.Folder.sync_tree(_, _) {
    fill returned _ and set_folder_permissions_and_sync never called
  }

  claim before fill(_, _, filled, noted, _) { filled == plan and noted == note }
  claim io.Folder.rename_new.calls.size <= 1
  claim succeeds == (io.Folder.rename_new returned _)

  // Nobody else can read a file, or plant one in a folder, before it has been given its own mode.
  claim before io.Folder.make_folders(_, _, mode, _) { mode == 0o700 }
  claim before io.Folder.create_new(_, _, _, mode, _) { mode == 0o600 }

  // All that's ever removed is a draft.
  claim before io.Folder.remove_tree(_, path, _) { path.starts_with(draft_prefix) }

  draft_name = draft_prefix + codec.hex(Random.bytes(16))
  var lost = Losses {}
  {
    into.make_folders(draft_name, mode: 0o700, durable: false)
    draft = into.subfolder(draft_name)
    permissions.remove_default_acl(draft)
    folders = fill(draft, source, plan, note, edit lost)
    draft.sync_tree()
    set_folder_permissions_and_sync(draft, folders, edit lost)
    into.rename_new(draft_name, name, durable: false)
  } catch e {
    as_cleanup(() => discard(into, draft_name, plan))
    fail e
  }

  as_cleanup(() => into.sync()) catch e { return Made { losses: lost, sync_failure: e } }
  Made { losses: lost, sync_failure: none }
}

// Returns the names of other runs' drafts. Those runs were killed, or are still going. They aren't
// removed, since a name doesn't prove what a folder is, or that nobody wants it.
pub fn other_drafts(into: io.Folder) -> List<Text> {
  names = into.list_names() catch io.Error { reason: :denied, .. } { return [] }
  names.filter(name => name.starts_with(draft_prefix))
}

// Makes everything, and returns the folders from the top down.
fn fill(
  draft: io.Folder,
  source: Archive,
  plan: Plan,
  note: Note?,
  edit lost: Losses,
) -> List<NewFolder> {
  require plan.entries.size > 0

  // No entry is skipped, apart from the top, which is the draft itself. No failure is ignored.
  claim if succeeds {
    every i in 1..plan.entries.size { was_made(plan.entries[i]) }
  }

  claim if succeeds and note is some(about) {
    any write_note(_, written, _) returned _ { written == about }
  }

  claim if note is none { write_note never called }

  var buffer = List.filled(chunk_size, u8(0))
  var folders: List<NewFolder> = [NewFolder(source, plan, plan.entries[0])]
  for entry in plan.entries[1..] {
    at = paths.join(entry.at)
    if not tasks.yield_now() { fail draft.error(at, :canceled) }
    match entry.content {
      :folder => {
        make_new_folder(draft, at)
        folders.push(NewFolder(source, plan, entry))
      }
      :file => {
        mode = copy_file(draft, source, entry, edit buffer)
        inspect(draft, entry, mode, edit lost)
      }
      :hard_link(first) => file_details.make_hard_link_in(draft, paths.join(first), at)
      :link(text) => {
        file_details.make_symlink_below(draft, at, text)
        stamp(draft, at, entry.metadata, none)
        inspect(draft, entry, none, edit lost)
      }
    }
  }

  if note is some(about) { write_note(draft, about, folders) }
  folders
}

// Gives each folder its permissions and times, and syncs those. This comes last, from the bottom
// up, since adding a name or listing a folder changes its times, and its mode may not let us in.
fn set_folder_permissions_and_sync(draft: io.Folder, folders: [NewFolder], edit lost: Losses) {
  var unsynced = List<Text>()
  for folder in reverse folders {
    mode = if folder.entry.at.is_empty() {
      set_permissions_and_queue_sync(draft, folder, draft, edit unsynced)
    } else {
      made = draft.subfolder(paths.join(folder.entry.at))
      set_permissions_and_queue_sync(draft, folder, made, edit unsynced)
    }

    inspect(draft, folder.entry, mode, edit lost)
  }

  draft.sync_all(unsynced)
}

// It's far quicker to sync many folders together, so this one joins `unsynced`. But if it shuts us
// out, it and those in the queue are synced now.
fn set_permissions_and_queue_sync(
  draft: io.Folder,
  folder: NewFolder,
  made: io.Folder,
  edit unsynced: List<Text>,
) -> SetMode {
  at = paths.join(folder.entry.at)
  shuts_us_out = (folder.entry.metadata.mode & 0o500) != 0o500
  if shuts_us_out { draft.sync_all(replace(edit unsynced, [])) }
  mode = set_permissions_and_times(draft, at, made.handle, folder.original())
  if shuts_us_out { made.sync() } else { unsynced.push(at) }
  mode
}

// A folder of the copy that's still private. Its original's ACL is read when it's made, since the
// original may well have been moved by the end of a long run.
type NewFolder { entry: read Entry, acl: Acl }

fn NewFolder.new(source: Archive, plan: Plan, entry: Entry) -> NewFolder {
  // The shelf stands for the top of the archive, but takes after the trench.
  original = if entry.source.is_empty() { plan.layout.trench } else { entry.source }
  NewFolder { entry, acl: source.folder_acl(original, entry.metadata) }
}

fn NewFolder.original(self) -> Permissions { Permissions { metadata: @entry.metadata, acl: @acl } }

spec fn was_made(entry: Entry) -> Bool {
  path = entry.at.join("/")
  match entry.content {
    :folder => any io.Folder.make_folders(_, at, _, _) returned _ { at == path }
    :file => any copy_file(_, _, copied, _) returned _ { copied == entry }
    :hard_link(first) => any file_details.make_hard_link_in(_, from, at) returned _ {
      at == path and from == first.join("/")
    }
    :link(text) => any file_details.make_symlink_below(_, at, to) returned _ {
      at == path and to == text
    }
  }
}

// On a disk that ignores case, `make_folders` alone would merge two folders and say nothing.
fn make_new_folder(draft: io.Folder, at: Str) {
  if draft.exists(at) { fail draft.error(at, :exists) }
  draft.make_folders(at, mode: 0o700, durable: false)
}

fn copy_file(draft: io.Folder, source: Archive, entry: Entry, edit buffer: [u8]) -> SetMode {
  require buffer.size == chunk_size

  at = paths.join(entry.at)
  to = draft.create_new(at, replacing: none, mode: 0o600)
  original = entry.metadata
  var acl = Acl.unknown
  source.with_file(entry.source, original, from => {
    acl = permissions.acl_of(from.handle)
    copy_bytes(from, to, original, edit buffer)
  })

  mode = set_permissions_and_times(draft, at, to.handle, Permissions { metadata: original, acl })
  to.close()
  mode
}

fn copy_bytes(from: io.File, to: io.File, original: Metadata, edit buffer: [u8]) {
  require buffer.size == chunk_size

  if not (0 <= original.size <= max_file_size) { fail from.error(:too_large) }
  is_sparse = holes.is_sparse(original.size, original.blocks)
  if is_sparse { to.resize(original.size) }  // It's one big hole until data is written.

  for at in 0..original.size by chunk_size {
    edit chunk = buffer[..min(chunk_size, original.size - at)]
    if from.read_at(at, edit chunk) != chunk.size { fail from.error(:changed) }
    if is_sparse { write_around_holes(to, at, chunk) } else { to.write_at(at, chunk) }
  }
}

fn write_around_holes(to: io.File, at: Int, chunk: [u8]) {
  require 0 <= at <= max_file_size - chunk.size

  var done: Size = 0
  while holes.next_data(chunk, done) is some(data) {
    to.write_at(at + data.start, chunk[data.start..data.end])
    done = data.end
  }
}

// The note has no original, so it has nothing to lose, and isn't inspected.
fn write_note(draft: io.Folder, note: Note, folders: [NewFolder]) {
  require folders.size > 0

  // It's a new file, which holds the note's text and no more.
  claim before io.Folder.create_new(_, at, _, _, _) { at == note.name }
  claim before io.File.write_at(_, at, bytes) { at == 0 and bytes == note.text.bytes }
  claim if succeeds { io.File.write_at returned _ and io.File.close returned _ }

  to = draft.create_new(note.name, replacing: none, mode: 0o600)
  to.write_at(0, note.text)
  wanted = modes.for_note(folders.map(folder => folder.original()), file_details.metadata_of(to))
  _ = set_permissions_and_times(draft, note.name, to.handle, wanted)
  to.close()
}

// Gives the file or folder that was `made` its original's times, and as much of its permissions as
// is safe.
fn set_permissions_and_times(
  draft: io.Folder,
  at: Str,
  made: OpenFile,
  original: Permissions,
) -> SetMode {
  {
    kept = permissions.pass_on(original, made)
    whole = if original.metadata.kind is :folder {
      u16(modes.of(original.metadata))
    } else {
      modes.for_file(original.metadata, kept.metadata)
    }

    bits = modes.narrow(whole, original, kept)
    stamp(made, "", original.metadata, bits)
    SetMode { bits, is_narrowed: bits != whole }
  } catch e {
    fail draft.error(at, e.reason)  // A bare handle's failures have no path.
  }
}

// Gives what's at `path` this mode, and the times of `original`.
fn stamp(opened: any file_details.Opened, path: Str, original: Metadata, mode: modes.Mode?) {
  file_details.set_metadata(opened, path, mode, original.modified, original.accessed)
}

// A disk that can't keep a mode or a time reports no error, so this looks at what it did keep. A
// file has to be closed first, since some disks only write it then.
fn inspect(draft: io.Folder, entry: Entry, mode: SetMode?, edit lost: Losses) {
  at = paths.join(entry.at)
  arrived = file_details.metadata_in(draft, at) else fail draft.error(at, :changed)
  lost.count(entry.at, entry.metadata, mode, arrived)
}

fn discard(into: io.Folder, draft_name: Str, plan: Plan) {
  // A read-only folder can't be emptied. This fails for those that were never made, and any failure
  // that matters shows when the tree is removed.
  for entry in plan.entries {
    if entry.content is :folder {
      file_details.set_metadata(into, paths.join([draft_name] + entry.at), mode: 0o700) catch _ {}
    }
  }

  into.remove_tree(draft_name, durable: false) catch e {
    Log.line("standalone: couldn't remove the unfinished copy: {e}")
  }
}
