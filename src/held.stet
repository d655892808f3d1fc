// Finds what `--hold` keeps out of the copy. Paths here start at the top of the archive.
import unix { Metadata }
import ./archive { Archive, FileId, is_unchanged, was_listed, was_read }
import ./paths { Names, holds }
import ./recognition { Finding, Thing, has_changed_in_run, may_have_been_moved }
import ./resolver { DeadEnd, Resolver }

// One PATH, as it was written and as an absolute path, which may still have links in it.
pub data Request { written: Text, absolute: Text }

pub type Problem =
  | dead_end(DeadEnd)
  | beyond(absolute: Names)
  | has_trench
  | unlisted(folder: Names)

pub data CannotHold { written: Text, problem: Problem }

// There's no telling whether what's at `path` is held.
pub data MayBeHeld { path: Names }

// A thing is known both by where it is and by what it is. So it stays held if it's moved, and so is
// whatever takes its place.
pub type Held {
  places: Set<Names> = Set(),  // Where each PATH leads.
  things: Map<FileId, Thing> = Map(),
  listed: Set<Names> = Set(),  // PATHs may overlap, but each folder is only read once.
  // Whether a held folder changed during the run, before it was read. Something may have left it.
  may_lack_things: Bool = false,
}

pub fn Held.of(source: Archive, trench: [Text], requests: [Request]) -> Held {
  // What's held by its place is just where the PATHs led.
  claim if succeeds {
    every request in requests {
      any place in result.places { led_to(source, request, place) }
    }
  }

  claim if succeeds {
    every place in result.places {
      any request in requests { led_to(source, request, place) }
    }
  }

  // All that's there is known by what it is too, so that its other names are held.
  claim if succeeds {
    every path: Names {
      result.has_recorded(path) or not (result.places.has(path) or was_listed(path))
    }
  }

  claim if succeeds {
    every folder in result.listed { was_read(folder) }
  }

  // Nothing else is. Each thing is as it was seen there, and goes by a name that's there.
  claim if succeeds {
    every id, thing in result.things { result.was_seen_in_place(id, thing) }
  }

  var held = Held {}
  if requests.is_empty() { return held }

  var resolver = Resolver(source.place, source.place + trench)
  for done, request in requests {
    invariant every earlier in requests[..done] {
      any place in held.places { led_to(source, earlier, place) }
    }

    invariant every id, thing in held.things { held.was_seen_in_place(id, thing) }

    {
      held.add_tree(source, place_of(request, source, trench, edit resolver), trench)
    } catch Problem(problem) {
      fail CannotHold { written: request.written, problem }
    }
  }

  held
}

// This goes through the resolver so that the place is spelled as a link's target would be.
fn place_of(request: Request, source: Archive, trench: [Text], edit resolver: Resolver) -> Names {
  end = match resolver.find(request.absolute) {
    :reached(place) => place.path
    :dead_end(dead_end) => fail Problem.dead_end(dead_end)
  }

  place = paths.below(end, source.place) else fail Problem.beyond(end)
  if paths.is_within(trench, place) { fail Problem.has_trench }
  place
}

// Holds `top` and everything below it, without following any link.
fn Held.add_tree(edit self, source: Archive, top: [Text], trench: [Text]) {
  proved require every _, thing in @things { @has_place_for(thing.first_name) }
  claim every path: Names {
    @places.has(path) == (path == top or (old @places).has(path))
  }

  claim every path: Names {
    if (old self).has_place_for(path) { @has_place_for(path) }
  }

  claim every id, _ in old @things { @things.has(id) }
  claim every folder in old @listed { @listed.has(folder) }
  claim every folder in @listed { (old @listed).has(folder) or was_read(folder) }
  claim if succeeds {
    every path: Names { @has_recorded(path) or not (path == top or was_listed(path)) }
  }

  claim every id, thing in @things {
    (old @things).get(id) == thing or @was_seen_in_place(id, thing)
  }

  @places.add(top)
  trench_itself = source.metadata(trench)
  var waiting: List<Names> = [top]
  while waiting.pop() is some(path) {
    invariant every id, _ in old @things { @things.has(id) }
    invariant every folder in old @listed { @listed.has(folder) }
    invariant every folder in @listed { (old @listed).has(folder) or was_read(folder) }
    invariant every next in waiting { holds(top, next) }
    invariant every _, thing in @things { @has_place_for(thing.first_name) }
    invariant every id, thing in @things {
      (old @things).get(id) == thing or @was_seen_in_place(id, thing)
    }

    invariant every known: Names {
      @has_recorded(known) or waiting.has(known) or not (known == top or was_listed(known))
    }

    metadata = source.metadata(path)
    if metadata.kind is :link and path == top {
      fail source.error(path, :changed)  // It wasn't one when it was resolved.
    }

    if metadata.is_same_file(trench_itself) { fail Problem.has_trench }  // It's a second mount.
    @add_name(path, metadata)
    if metadata.kind is :folder and not @listed.has(path) {
      names = source.list(path) else fail Problem.unlisted(path)
      @listed.add(path)
      paths.push_children(edit waiting, path, names)
      if has_changed_in_run(source, source.metadata(path)) { @may_lack_things = true }
    }
  }
}

fn Held.add_name(edit self, path: Names, metadata: Metadata) {
  first_name = if @first_name(metadata) is some(other) and other < path { other } else { path }
  @things[FileId.of(metadata)] = Thing { first_name, metadata }
}

pub fn Held.is_empty(self) -> Bool { @places.is_empty() }

// Whether the thing with this `metadata`, which was seen at `path`, is held.
pub fn Held.has(self, source: Archive, path: [Text], metadata: Metadata) -> Bool {
  claim if succeeds and result { @was_recognized(path, metadata) }
  claim if succeeds and not result {
    not @plainly_has(path, metadata) and @was_told_apart(path, metadata)
  }

  if @is_empty() { return false }
  if @has_path(path) { return true }

  numbered = @things.get(FileId.of(metadata))
  finding = if numbered is some(thing) { thing.judge(source, path, metadata) } else { Finding.new }
  match finding {
    :held => true
    :cannot_tell => fail MayBeHeld { path }
    :new if @may_lack_things and may_have_been_moved(source, path, metadata) => fail MayBeHeld {
      path,
    }
    :new => false
  }
}

// Whether `path` is at or below a PATH.
pub fn Held.has_path(self, path: [Text]) -> Bool { paths.is_within_any(path, @places) }

pub fn Held.first_name(self, metadata: Metadata) -> read Names? {
  @things.get(FileId.of(metadata))?.first_name
}

// The rest defines the terms in the claims above.

spec fn Held.has_place_for(self, path: [Text]) -> Bool {
  opaque
  any place in @places { holds(place, path) }
}

// Whether it's plainly held: it's in a held place, or it's a held thing that hasn't been edited.
pub spec fn Held.plainly_has(self, path: [Text], seen: Metadata) -> Bool {
  opaque
  @has_place_for(path)
    or (@numbered_like(seen) is some(thing)
      and seen.size == thing.metadata.size
      and seen.modified == thing.metadata.modified)
}

// Whether no held thing has its number, or else it was born after that thing's last change.
pub spec fn Held.was_told_apart(self, path: [Text], seen: Metadata) -> Bool {
  if @numbered_like(seen) is some(thing) {
    any Archive.birth_time(_, asked, _) returned time {
      asked == path and time is some(born) and born > thing.metadata.changed
    }
  }
}

pub spec fn Held.was_recognized(self, path: [Text], seen: Metadata) -> Bool {
  @has_place_for(path)
    or (@numbered_like(seen) is some(thing) and was_shown_to_be(thing, path, seen))
}

// Whether there was more to go on than its number.
spec fn was_shown_to_be(thing: Thing, path: [Text], seen: Metadata) -> Bool {
  is_unchanged(seen, thing.metadata)
    or (any Archive.is_at(_, asked, sought) returned is_there {
      is_there and asked == thing.first_name and sought.is_same_file(seen)
    })
    or any Archive.birth_time(_, asked, _) returned time {
      asked == path and time is some(born) and born <= thing.metadata.changed
    }
}

// The held thing of the same kind, disk and inode number. Symbolic links don't count.
spec fn Held.numbered_like(self, seen: Metadata) -> Thing? {
  thing = try @things.get(FileId.of(seen))
  if @places.is_empty() or seen.kind != thing.metadata.kind or seen.kind is :link {
    none
  } else {
    thing
  }
}

// Whether the resolver said that `request` leads to `place`, which is in the archive.
spec fn led_to(source: Archive, request: Request, place: [Text]) -> Bool {
  any Resolver.find(_, asked) returned outcome {
    asked == request.absolute and outcome is :reached(end) and end.path == source.place + place
  }
}

// Whether `path` was looked at, and is known by its inode number. If it's a folder, it was listed.
spec fn Held.has_recorded(self, path: [Text]) -> Bool {
  any Archive.metadata(_, asked) returned seen {
    asked == path
      and @things.has(FileId.of(seen))
      and (seen.kind is not :folder or @listed.has(path))
  }
}

spec fn Held.was_seen_in_place(self, id: FileId, thing: Thing) -> Bool {
  id == FileId.of(thing.metadata)
    and @has_place_for(thing.first_name)
    and any Archive.metadata(_, asked) returned seen {
      seen == thing.metadata and @has_place_for(asked)
    }
}
