// Judges whether something that's seen during the survey is a held thing that has been moved or has
// another name. An inode number alone proves nothing, since a new thing can get the number of one
// that was deleted, so this also goes by birth times and the clock.
import system { FileTime }
import unix { Metadata }
import ./archive { Archive }
import ./paths { Names }

const clock_slack = 1s  // How far a disk's clock may be from ours, and still agree.

// Something at or below a PATH, with the first of its names there.
pub data Thing { first_name: Names, metadata: Metadata }

pub type Finding = held | new | cannot_tell

// The best evidence about something that has a held thing's inode number.
type Clue =
  | other_kind
  | lone_link       // Both are symbolic links with a single name.
  | shared_link     // Both are symbolic links, and one has other names.
  | unchanged       // It has the held thing's size, modified time and change time.
  | still_in_place  // The held name has that number even now.
  | born_earlier    // It was born by the held thing's last change, and before the run.
  | born_in_run     // It was born after that change, at a time that our clock agrees with.
  | birth_unknown   // The disk gives no birth time, or one that can't be right.

// This is the rule. Two things look alike if they have the same size and modified time.
table finding_from(clue: Clue, looks_alike: Bool) -> Finding {
  :unchanged or :still_in_place or :born_earlier | _     => :held
  :other_kind                                    | _     => :new
  // A hard link to a symbolic link doesn't count. But one with a single name may have been moved.
  :shared_link                                   | _     => :new
  :lone_link                                     | false => :new
  :lone_link                                     | true  => :cannot_tell
  // An overlay gives a file a new birth time when it's first moved.
  :born_in_run                                   | false => :new
  :born_in_run                                   | true  => :cannot_tell
  :birth_unknown                                 | _     => :cannot_tell
}

// Judges what was `seen` at `path`, which has this thing's inode number.
pub fn Thing.judge(self, source: Archive, path: [Text], seen: Metadata) -> Finding {
  looks_alike = seen.size == @metadata.size and seen.modified == @metadata.modified
  finding_from(@clue(source, path, seen), looks_alike)
}

// The clues that need no look at the disk come first.
fn Thing.clue(self, source: Archive, path: [Text], seen: Metadata) -> Clue {
  if seen.kind != @metadata.kind {
    :other_kind
  } else if seen.kind is :link {
    if seen.links == 1 and @metadata.links == 1 { :lone_link } else { :shared_link }
  } else if archive.version(seen) == archive.version(@metadata) {
    :unchanged
  } else if source.is_at(@first_name, seen) {
    :still_in_place
  } else {
    @clue_from_birth(source.birth_time(path, seen), source.opened_at)
  }
}

fn Thing.clue_from_birth(self, birth: FileTime?, run_began: Moment) -> Clue {
  match birth {
    some(born) if born <= @metadata.changed and born <= FileTime.of(run_began) => :born_earlier
    some(born) if born > @metadata.changed and is_since(born, run_began - clock_slack) =>
      :born_in_run
    else => :birth_unknown
  }
}

// Whether what was `seen` is older than the run, and may have come to `path` during it. A move
// changes the thing, and the folder that gets it, which may be that of another of its names.
pub fn may_have_been_moved(source: Archive, path: [Text], seen: Metadata) -> Bool {
  has_other_names = seen.kind is not :folder and seen.links > 1
  has_changed_in_run(source, seen)
    and (has_other_names or has_changed_in_run(source, source.metadata(paths.parent(path))))
    and not (source.birth_time(path, seen) is some(born) and is_since(born, source.opened_at))
}

pub fn has_changed_in_run(source: Archive, seen: Metadata) -> Bool {
  is_since(seen.changed, source.opened_at)
}

// A time in the future doesn't count.
fn is_since(time: FileTime, start: Moment) -> Bool {
  FileTime.of(start) < time and time <= FileTime.of(Clock.now() + clock_slack)
}
