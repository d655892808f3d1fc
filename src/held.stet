// Finds what `--hold` keeps out of the copy. Paths here start at the top of the archive.
import unix { Metadata }
import ./archive { Archive }
import ./paths { Names }
import ./resolver { DeadEnd, Resolver }

// One PATH, as it was written and as an absolute path, which may still have links in it.
pub data Request { written: Text, absolute: Text }

pub type Problem =
  | dead_end(DeadEnd)
  | beyond(absolute: Names)
  | has_trench
  | unlisted(folder: Names)

pub data CannotHold { written: Text, problem: Problem }

// A thing is known both by where it is and by what it is. So it stays held if it's moved, and so is
// whatever takes its place.
pub type Held {
  places: Set<Names> = Set(),  // Where each PATH leads.
  // For each thing at or below those, by device and inode, the first of its names there.
  first_names: Map<(Int, Int), Names> = Map(),
}

pub fn Held.of(source: Archive, trench: [Text], requests: [Request]) -> Held {
  var held = Held {}
  if requests.is_empty() { return held }

  var resolver = Resolver(source.place, source.place + trench)
  for request in requests {
    {
      held.add_tree(source, place_of(request, source, trench, edit resolver), trench)
    } catch Problem(problem) {
      fail CannotHold { written: request.written, problem }
    }
  }

  held
}

// This goes through the resolver so that the place is spelled as a link's target would be.
fn place_of(request: Request, source: Archive, trench: [Text], edit resolver: Resolver) -> Names {
  end = match resolver.find(request.absolute) {
    :reached(place) => place.path
    :dead_end(dead_end) => fail Problem.dead_end(dead_end)
  }

  place = paths.below(end, source.place) else fail Problem.beyond(end)
  if paths.is_within(trench, place) { fail Problem.has_trench }
  place
}

// Holds `top` and everything below it, without following any link.
fn Held.add_tree(edit self, source: Archive, top: [Text], trench: [Text]) {
  @places.add(top)
  trench_itself = source.metadata(trench)
  var waiting: List<Names> = [top]
  while waiting.pop() is some(path) {
    metadata = source.metadata(path)
    if metadata.kind is :link {
      if path == top { fail source.error(path, :changed) }  // It wasn't one when it was resolved.
      continue
    }

    if metadata.is_same_file(trench_itself) { fail Problem.has_trench }  // It's a second mount.
    @add_name(path, metadata)
    if metadata.kind is :folder {
      names = source.list(path) else fail Problem.unlisted(path)
      paths.push_children(edit waiting, path, names)
    }
  }
}

fn Held.add_name(edit self, path: Names, metadata: Metadata) {
  edit first = @first_names.get_or_insert((metadata.device, metadata.inode), path)
  if path < first { first = path }
}

pub fn Held.is_empty(self) -> Bool { @places.is_empty() }

// Whether the thing with this `metadata`, which was seen at `path`, is held.
pub fn Held.has(self, path: [Text], metadata: Metadata) -> Bool {
  not @is_empty() and (@first_name(metadata) is not none or @has_path(path))
}

// Whether `path` is at or below a PATH.
pub fn Held.has_path(self, path: [Text]) -> Bool { paths.is_within_any(path, @places) }

pub fn Held.first_name(self, metadata: Metadata) -> read Names? {
  @first_names.get((metadata.device, metadata.inode))
}
