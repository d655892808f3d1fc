// Helpers that make and describe trees of files on a test's disk, in one notation:
//
//   a/          a folder
//   a/b: text   a file, and what it holds
//   a/c = a/b   another name for that file
//   a/d -> b    a symbolic link
//   a/e|        a named pipe
import file_details
import io
import system
import unix { FileControl }

pub fn make(lines: [Text]) {
  top = io.Folder.open_to_edit(".")
  for line in lines {
    if line.cut_text(" -> ") is (path, some(target)) {
      make_parent(top, path)
      top.with_parent(path, (folder, name) => {
        expect FileControl.any_link_in(target, folder.handle, name) is :done
      })
    } else if line.cut_text(" = ") is (path, some(first)) {
      make_parent(top, path)
      file_details.make_hard_link_in(top, first, path)
    } else if line.cut_text(": ") is (path, some(text)) {
      make_parent(top, path)
      top.save(path, text)
    } else if line.strip_suffix("|") is some(path) {
      make_parent(top, path)
      file_details.make_pipe(system.any_path(path), 0o644)
    } else {
      top.make_folders(line.trim_suffix("/"))
    }
  }

  top.sync_tree()
}

fn make_parent(top: io.Folder, path: Str) {
  if path.cut_last('/') is (parent, some(_)) { top.make_folders(parent) }
}

// Describes all that's below `path`. A folder is only listed if it's empty.
pub fn describe(path: Str) -> List<Text> {
  top = io.Folder.open_to_read(system.any_path(path))
  var lines = List<Text>(), first_names = Map<Int, Text>()
  for entry in top.walk("", _ => true) {
    name = entry.name
    if entry.stat.kind is :folder {
      if top.list_names(name).is_empty() { lines.push("{name}/") }
    } else if entry.stat.kind is :link {
      lines.push("{name} -> {file_details.link_target_in(top, name).utf8_lossy()}")
    } else if entry.stat.kind is :pipe {
      lines.push("{name}|")
    } else if first_names.get(entry.stat.inode) is some(first) {
      lines.push("{name} = {first}")
    } else {
      first_names[entry.stat.inode] = name
      lines.push("{name}: {top.read_text(name)}")
    }
  }

  lines
}

pub fn inode_of(path: Str) -> Int {
  top = io.Folder.open_to_read(".")
  (file_details.metadata_in(top, path) else panic("it's missing")).inode
}
