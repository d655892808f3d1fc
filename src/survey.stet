// Finds everything that belongs in the copy, and changes nothing. Paths here start at the top of
// the archive. "The trench" is the folder that's being copied.
import io
import unix { Metadata }
import ./archive { Archive }
import ./paths { Names }
import ./resolver { DeadEnd, Resolver }
import ./rules

// Why something isn't in the copy.
pub type Reason =
  | unreadable
  | special
  | dead_end(DeadEnd)
  | beyond(absolute: Names)
  | outside(target: Names)
  | ancestor(target: Names)
  | target_left_out(target: Names)
  | too_far

// `link_text` is what it said, if it's a symbolic link.
pub data Omission { source: Names, link_text: Text? = none, reason: Reason }

pub data Link { source: Names, text: Text, metadata: Metadata }

pub fn Link.omitted(self, reason: Reason) -> Omission {
  Omission { source: @source, link_text: @text, reason }
}

pub type Survey {
  pub readonly trench: Names,
  // The files, and the folders whose contents are all copied.
  pub readonly found: Map<Names, Metadata> = Map(),
  // Each link that can be kept, and its final target, which is in `found`.
  pub readonly links: List<(Link, Names)> = [],
  pub readonly left_out: List<Omission> = [],
  unfollowed: List<Link> = [],
}

pub fn Survey.of(source: Archive, trench: [Text]) -> Survey {
  var survey = Survey { trench }, resolver = Resolver(source.place + trench)
  survey.add_tree(source, trench)
  while survey.unfollowed.pop() is some(link) { survey.follow(source, edit resolver, link) }
  survey
}

// Adds `top` and everything below it, without following any link.
fn Survey.add_tree(edit self, source: Archive, top: [Text]) {
  var waiting: List<Names> = [top]
  while waiting.pop() is some(path) {
    metadata = source.metadata(path)
    match metadata.kind {
      :file if source.can_read(path) => @found[path] = metadata
      :file => @leave_out(path, :unreadable)
      :folder => if source.list(path) is some(names) {
        @found[path] = metadata
        for name in reverse names { waiting.push(paths.child(path, name)) }
      } else {
        @leave_out(path, :unreadable)
      }
      :link => @unfollowed.push(Link { source: path, text: source.link_text(path), metadata })
      :pipe | :socket | :char_device | :block_device | :unknown => @leave_out(path, :special)
    }
  }
}

fn Survey.leave_out(edit self, path: [Text], reason: Reason) {
  @left_out.push(Omission { source: path, reason })
}

fn Survey.follow(edit self, source: Archive, edit resolver: Resolver, link: Link) {
  target = match resolver.follow(source.place + link.source) {
    :reached(place) => place.path
    :dead_end(dead_end) => {
      fail_if_disk_failed(dead_end, source)
      return @left_out.push(link.omitted(:dead_end(dead_end)))
    }
  }

  match rules.judge(target, source.place, @trench, link.source) {
    :inside(path) => @keep_if_found(link, path, :target_left_out(path))
    :outside(path) => @left_out.push(link.omitted(:outside(path)))
    :ancestor(path) => @left_out.push(link.omitted(:ancestor(path)))
    :beyond => @left_out.push(link.omitted(:beyond(target)))
  }
}

fn Survey.keep_if_found(edit self, link: Link, target: [Text], otherwise: Reason) {
  if @found.has(target) {
    @links.push((link, target))
  } else {
    @left_out.push(link.omitted(otherwise))
  }
}

// An error from the archive's own disk isn't the link's fault, and mustn't pass for a broken link.
fn fail_if_disk_failed(dead_end: DeadEnd, source: Archive) {
  :blocked(reason) = dead_end.obstacle else return
  if reason is not :denied | :invalid and paths.is_within(dead_end.at, source.place) {
    fail io.Error { path: "/{paths.join(dead_end.at)}", reason }
  }
}

// Whether `folder` is one of those that are copied.
pub fn Survey.includes(self, folder: Metadata) -> Bool {
  @found.any((_, metadata) => metadata.is_same_file(folder))
}
