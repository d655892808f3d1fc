// Helpers that make and describe trees of files on a test's disk, in one notation:
//
//   a/          a folder
//   a/b: text   a file, and what it holds
//   a/c = a/b   another name for that file
//   a/d -> b    a symbolic link
//   a/e|        a named pipe
import file_details
import io
import system { At, FileTime, OpenFile }
import unix { FileControl, FileIdentity, FileInfo, Metadata }

pub fn make(lines: [Text]) {
  top = io.Folder.open_to_edit(".")
  for line in lines {
    if line.cut_text(" -> ") is (path, some(target)) {
      make_parent(top, path)
      top.with_parent(path, (folder, name) => {
        expect FileControl.any_link_in(target, folder.handle, name) is :done
      })
    } else if line.cut_text(" = ") is (path, some(first)) {
      make_parent(top, path)
      file_details.make_hard_link_in(top, first, path)
    } else if line.cut_text(": ") is (path, some(text)) {
      make_parent(top, path)
      top.save(path, text)
    } else if line.strip_suffix("|") is some(path) {
      make_parent(top, path)
      file_details.make_pipe(system.any_path(path), 0o644)
    } else {
      top.make_folders(line.trim_suffix("/"))
    }
  }

  top.sync_tree()
}

fn make_parent(top: io.Folder, path: Str) {
  if path.cut_last('/') is (parent, some(_)) { top.make_folders(parent) }
}

// Describes all that's below `path`. A folder is only listed if it's empty.
pub fn describe(path: Str) -> List<Text> {
  top = io.Folder.open_to_read(system.any_path(path))
  var lines = List<Text>(), first_names = Map<Int, Text>()
  for entry in top.walk("", _ => true) {
    name = entry.name
    if entry.stat.kind is :folder {
      if top.list_names(name).is_empty() { lines.push("{name}/") }
    } else if entry.stat.kind is :link {
      lines.push("{name} -> {file_details.link_target_in(top, name).utf8_lossy()}")
    } else if entry.stat.kind is :pipe {
      lines.push("{name}|")
    } else if first_names.get(entry.stat.inode) is some(first) {
      lines.push("{name} = {first}")
    } else {
      first_names[entry.stat.inode] = name
      lines.push("{name}: {top.read_text(name)}")
    }
  }

  lines
}

// Makes it seem that one folder is mounted in a second place too. The second is really a tree of
// the same shape, whose inode numbers are given as the first's.
pub type SecondMount { inodes: Map<Int, Int> }

// Makes `lines` below both folders.
pub fn SecondMount.new(first: Str, second: Str, lines: [Text]) -> SecondMount {
  for folder in [first, second] { make(lines.map(line => "{folder}/{line}")) }
  top = io.Folder.open_to_read(".")
  var inodes = Map<Int, Int>()
  for name in [""] + top.subfolder(first).walk("", _ => true).map(entry => "/{entry.name}") {
    inodes[inode_of(top, "{second}{name}")] = inode_of(top, "{first}{name}")
  }

  SecondMount { inodes }
}

pub SecondMount is FileInfo {
  fn stat(self, at: At, follow: Bool) -> FileInfo.stat {
    answer = FileInfo.stat(at, follow)
    :ok(real) = answer else return answer
    :ok(Metadata { ..real, inode: @inodes.get(real.inode) else real.inode })
  }

  forward stat_of, id_of, open_parent, read_folder, read_names, read_link_in, disk_space
  forward get_attribute, read_attributes, check_access, has_writer_in, real_path_of, take_cause
  forward forget_causes, are_new_files_private
}

// A disk that keeps birth times, and gives new things the inode numbers of deleted ones, as ext4
// does. Both maps go by the simulated disk's own numbers.
pub data Recycling { numbers: Map<Int, Int> = Map(), births: Map<Int, FileTime> = Map() }

fn Recycling.seen(self, real: Metadata) -> Metadata {
  Metadata { ..real, inode: @numbers.get(real.inode) else real.inode }
}

pub Recycling is FileInfo {
  fn stat(self, at: At, follow: Bool) -> FileInfo.stat {
    answer = FileInfo.stat(at, follow)
    if answer is :ok(real) { :ok(@seen(real)) } else { answer }
  }

  fn stat_of(self, file: OpenFile) -> FileInfo.stat_of {
    answer = FileInfo.stat_of(file)
    if answer is :ok(real) { :ok(@seen(real)) } else { answer }
  }

  fn id_of(self, file: OpenFile) -> FileInfo.id_of {
    :ok(real) = FileInfo.stat_of(file) else return :unsupported
    :ok(FileIdentity { mount: 1, created: @births.get(real.inode)?.to_nanos() })
  }

  forward open_parent, read_folder, read_names, read_link_in, disk_space
  forward get_attribute, read_attributes, check_access, has_writer_in, real_path_of, take_cause
  forward forget_causes, are_new_files_private
}

pub fn inode_of(top: io.Folder, path: Str) -> Int {
  (file_details.metadata_in(top, path) else panic("it's missing")).inode
}
