// Finds everything that belongs in the copy, and changes nothing. Paths here start at the top of
// the archive. "The trench" is the folder that's being copied.
import unix { Metadata }
import ./archive { Archive }
import ./paths { Names }

// Why something isn't in the copy.
pub type Reason = unreadable | special

pub type Survey {
  pub readonly trench: Names,
  // The files, and the folders whose contents are all copied.
  pub readonly found: Map<Names, Metadata> = Map(),
  pub readonly left_out: Map<Names, Reason> = Map(),
}

pub fn Survey.of(source: Archive, trench: [Text]) -> Survey {
  var survey = Survey { trench }
  survey.add_tree(source, trench)
  survey
}

// Adds `top` and everything below it, without following any link.
fn Survey.add_tree(edit self, source: Archive, top: [Text]) {
  var waiting: List<Names> = [top]
  while waiting.pop() is some(path) {
    metadata = source.metadata(path)
    match metadata.kind {
      :file if source.can_read(path) => @found[path] = metadata
      :file => @left_out[path] = :unreadable
      :folder => if source.list(path) is some(names) {
        @found[path] = metadata
        for name in reverse names { waiting.push(paths.child(path, name)) }
      } else {
        @left_out[path] = :unreadable
      }
      :link | :pipe | :socket | :char_device | :block_device | :unknown =>
        @left_out[path] = :special
    }
  }
}

// Whether `folder` is one of those that are copied.
pub fn Survey.includes(self, folder: Metadata) -> Bool {
  @found.any((_, metadata) => metadata.is_same_file(folder))
}
