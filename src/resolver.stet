// Works out where a symbolic link finally leads, one name at a time as the kernel does, but with no
// limit on hops. Paths here are absolute. A link may pass anywhere on its way, so this looks beyond
// the archive, but there only at metadata and the text of links.
//
// Even without links, a thing may have several paths. The answer is its *own* path, which is the
// one that the survey knows it by.
import file_details
import io
import system { FileKind, FsError }
import unicode
import unix { Metadata }
import ./access_times { AccessTimes }
import ./archive { FileId, as_change }
import ./paths { Names, holds }

// No name in `path` is a link.
pub data Place { path: Names, kind: FileKind }

pub type Obstacle = missing | not_folder | cycle | blocked(FsError)
pub data DeadEnd { obstacle: Obstacle, at: Names }

pub type Outcome = reached(Place) | dead_end(DeadEnd)

// A link that's being followed, and the names of its text that remain, with the next one last.
type Hop { link: Names, remaining: List<Text> }

pub type Resolver {
  root: io.Folder,
  archive: Names,
  // The trench and the folders above it. They're recognized under any other spelling, such as
  // through a bind mount or on a disk that ignores case.
  landmarks: Map<FileId, Names>,
  // The own path of each thing that was reached by another. A walk keeps to the path that it took,
  // since `..` goes up from there.
  own_paths: Map<Names, Names> = Map(),
  // The names in each folder that had to be listed, by `unicode.name_key`.
  listings: Map<Names, Map<Text, List<Text>>> = Map(),
  // Each link is followed once, or a few links that name each other twice could take forever.
  outcomes: Map<Names, Outcome> = Map(),
  // Where each step of `find` led, since its paths may share a long way down.
  steps: Map<Names, Place> = Map(),
}

pub fn Resolver.new(archive: [Text], trench: [Text]) -> Resolver {
  root = io.Folder.open_to_read("/")
  var landmarks = Map<FileId, Names>()
  for depth in 1..=trench.size {
    path = paths.join(trench[..depth])
    folder = file_details.metadata_in(root, path) else fail root.error(path, :changed)
    landmarks[FileId.of(folder)] = trench[..depth]
  }

  Resolver { root, archive, landmarks }
}

pub fn Resolver.follow(edit self, link: [Text]) -> Outcome {
  // No file is opened, and no folder beyond the archive is listed.
  claim never uses files except [
    file_details.metadata_in,
    file_details.link_target_in,
    Resolver.list,
  ]

  @resolve(Place { path: link, kind: :link }, [])
}

// Works out where an absolute path leads, following every link in it, even the last.
pub fn Resolver.find(edit self, path: Str) -> Outcome {
  claim never uses files except [
    file_details.metadata_in,
    file_details.link_target_in,
    Resolver.list,
  ]

  @resolve(Place { path: [], kind: :folder }, path.split('/').list())
}

fn Resolver.resolve(edit self, take start: Place, names: [Str]) -> Outcome {
  var hops = List<Hop>()
  end = {
    var here = @walk(start, edit hops)
    for name in names {
      way = paths.child(here.path, name)
      here = @steps.get(way) else @walk(@step(here, name), edit hops)
      @steps[way] = here
    }

    here
  } catch DeadEnd(dead_end) {
    // Every link that was waiting on this one ends here too.
    for hop in hops { @outcomes[hop.link] = :dead_end(dead_end) }
    return :dead_end(dead_end)
  }

  :reached(Place { ..end, path: @own_path(end.path) })
}

fn Resolver.own_path(self, walked: Names) -> Names { @own_paths.get(walked) else walked }

// Returns where `start` leads, which is itself unless it's a link.
fn Resolver.walk(edit self, take start: Place, edit hops: List<Hop>) -> Place {
  var here = start
  loop {
    if here.kind is :link { here = @enter(here.path, edit hops) }
    if hops.is_empty() { return here }

    if hops[hops.size - 1].remaining.pop() is some(name) {
      here = @step(here, name)
    } else if hops.pop() is some(finished) {
      @outcomes[finished.link] = :reached(here)
    }
  }
}

// Returns where a link leads if that's known. Otherwise it begins a hop, and returns its start.
fn Resolver.enter(edit self, link: [Text], edit hops: List<Hop>) -> Place {
  match @outcomes.get(link) {
    some(:reached(place)) => return place
    some(:dead_end(dead_end)) => fail dead_end
    none => {}
  }

  bytes = file_details.link_target_in(@root, paths.join(link)) catch e {
    if e.reason is :invalid | :missing | :link { fail io.Error { ..e, reason: :changed } }
    fail DeadEnd { obstacle: :blocked(e.reason), at: @own_path(link) }
  }

  text = system.decode_file_name(bytes)

  // To meet this link again before its hop is finished is to go in a circle.
  @outcomes[link] = :dead_end(DeadEnd { obstacle: :cycle, at: link })
  hops.push(Hop { link, remaining: text.split('/').map(name => copy name).reversed() })
  Place { path: if text.starts_with("/") { [] } else { paths.parent(link) }, kind: :folder }
}

fn Resolver.step(edit self, take here: Place, name: Str) -> Place {
  if here.kind is not :folder { fail DeadEnd { obstacle: :not_folder, at: here.path } }
  if name is "" | "." { return here }
  if name == ".." {
    return Place { path: paths.parent(here.path), kind: :folder }
  }

  path = paths.child(here.path, name)
  folder = @own_path(here.path)
  found = file_details.metadata_in(@root, paths.join(path)) catch e {
    if e.reason is :link { fail io.Error { ..e, reason: :changed } }
    fail DeadEnd { obstacle: :blocked(e.reason), at: paths.child(folder, name) }
  }

  metadata = found else fail DeadEnd { obstacle: :missing, at: path }
  own = @landmarks.get(FileId.of(metadata))
    else paths.child(folder, @listed_name(folder, name, metadata))

  // Two mounts of a folder may differ further down, where something else is mounted in just one.
  if own != path and @is_at(own, metadata) { @own_paths[path] = own }
  Place { path, kind: metadata.kind }
}

// Returns the name that `folder` lists for `thing`, which was found there as `name`. They can
// differ on a disk that ignores case, or how accents are encoded.
fn Resolver.listed_name(edit self, folder: Names, name: Str, thing: Metadata) -> Text {
  if thing.kind is :link or not paths.is_within(folder, @archive) { return name }

  // A listing is slow and changes the folder's access time, and most disks need none.
  if not other_spellings(name).any(other => @is_at(paths.child(folder, other), thing)) {
    return name
  }

  if not @listings.has(folder) {
    before = file_details.metadata_in(@root, paths.join(folder)) catch e { fail as_change(e) }
    if before is some(seen) { AccessTimes.remember(folder[@archive.size..], seen.accessed) }
    @listings[folder] = @list(folder)
  }

  alike = @listings.get(folder)?.get(unicode.name_key(name)) else return name
  if alike.has(name) { return name }
  alike.first_where(other => @is_at(paths.child(folder, other), thing)) else name
}

fn other_spellings(name: Str) -> List<Text> {
  var spellings = Set.of([
    name.upper_ascii(),
    unicode.upper(name),
    unicode.lower(name),
    unicode.nfc(name),
    unicode.nfd(name),
  ])
  _ = spellings.swap_remove(name)
  spellings.keys()
}

// A folder that this user may not list seems empty.
fn Resolver.list(self, folder: [Text]) -> Map<Text, List<Text>> {
  proved require holds(@archive, folder)
  claim never uses files except [io.Folder.list_names]

  names = @root.list_names(paths.join(folder)) catch e {
    if e.reason is :denied { return Map() }
    fail as_change(e)
  }

  names.group_by(name => unicode.name_key(name))
}

fn Resolver.is_at(self, path: [Text], thing: Metadata) -> Bool {
  found = file_details.metadata_in(@root, paths.join(path)) catch e {
    if e.reason is :denied | :invalid | :link | :not_folder { return false }
    fail e
  }

  found is some(there) and there.is_same_file(thing)
}
