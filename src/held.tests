import file_details
import io
import system { FakeDisk, FileTime }
import tasks
import ./disks
import ./trees

with Fs, Disk, FileInfo, FileControl = FakeDisk.new()

fn hold(written: [Text]) -> Held {
  requests = written.map(path => Request { written: path, absolute: "/here/{path}" })
  Held.of(Archive.open("dig"), ["all", "t"], requests)
}

fn metadata_at(path: Str) -> Metadata { Archive.open("dig").metadata(paths.split(path)) }

fn Held.among(self, names: [Text]) -> List<Text> {
  names.filter(name => @has(Archive.open("dig"), paths.split(name), metadata_at(name)))
}

test "what a PATH leads to is held, with what's below it and its hard links" {
  trees.make([
    "dig/graves/old/1: bones",
    "dig/graves/plan -> ../plan",
    "dig/graves-2/1: bones",
    "dig/all/t/same = dig/graves/old/1",
    "dig/plan: plan",
    "dig/latest -> graves",
  ])
  held = hold([each("dig/graves", "dig/latest", "dig/all/../latest/")])
  expected: List<Text> = ["graves", "graves/old", "graves/old/1", "graves/plan", "all/t/same"]
  expect held.among(expected + ["", "all/t", "graves-2", "graves-2/1", "plan", "latest"])
    == expected
}

test "a file's first name goes by folders, whichever PATH comes first" {
  trees.make(["dig/all/t/", "dig/p/z: one", "dig/p-1 = dig/p/z", "dig/a = dig/p/z"])
  (one, other) = each(("dig/p", "dig/p-1"), ("dig/p-1", "dig/p"))
  expect hold([one, other]).first_name(metadata_at("a")) == paths.split("p/z")
}

test "a thing stays held when it's moved, and so is what takes its place" {
  trees.make(["dig/all/t/", "dig/graves/1: bones"])
  graves = metadata_at("graves")
  held = hold(["dig/graves"])
  io.rename("dig/graves", "dig/moved")
  trees.make(["dig/graves/2: more"])
  names: List<Text> = ["moved", "moved/1", "graves", "graves/2"]
  with FileInfo = disks.with_birth(graves, graves.modified) { expect held.among(names) == names }

  // Without a birth time, the folder could be a new one that has the same number.
  expect held.among(["moved"]) fails MayBeHeld { path: ["moved"] }
  expect held.among(names[1..]) == names[1..]
}

test "a held file that's moved isn't let go because of a birth time that can't be right" {
  trees.make(["dig/all/t/", "dig/register: bones"])
  register = metadata_at("register")
  _ = tasks.sleep(1m)
  held = hold(["dig/register"])
  _ = tasks.sleep(1s)
  io.rename("dig/register", "dig/moved")

  // It's after its last change, or in the future, or else it's just now, as on an overlay.
  (born, is_edited) =
    each((Clock.now() - 30s, true), (Clock.now() + 1h, true), (Clock.now(), false))
  if is_edited { io.open_to_write("dig/moved").add("!") }
  with FileInfo = disks.with_birth(register, FileTime.of(born)) {
    expect held.among(["moved"]) fails MayBeHeld { .. }
  }
}

test "a held file's hard link stays held when it's edited, even with no birth time" {
  trees.make(["dig/register: bones", "dig/all/t/same = dig/register"])
  held = hold(["dig/register"])
  io.open_to_write("dig/register").add("!")
  expect held.among(["all/t/same"]) == ["all/t/same"]
}

test "a PATH goes by the names that its folders list, on a disk that ignores case" {
  Fs.ignores_case = true
  trees.make(["dig/all/t/graves/1: bones"])
  expect hold(["DIG/All/T/GRAVES"]).has_path(paths.split("all/t/graves/1"))
}

test "a PATH that can't be held is refused" {
  trees.make(["dig/all/t/f: one", "dig/p/q/f: two", "dig/exit -> ../dig2", "dig2/"])
  file_details.chmod("dig/p/q", each(0o300, 0o600))
  cases: List<(Text, Problem)> = [
    ("dig/gone", :dead_end(DeadEnd { obstacle: :missing, at: ["here", "dig", "gone"] })),
    ("dig/exit", :beyond(["here", "dig2"])),
    ("dig/all/t", :has_trench),
    ("dig/all", :has_trench),
    ("dig", :has_trench),
    ("dig/p", :unlisted(["p", "q"])),
  ]
  for (written, problem) in cases {
    refusal: CannotHold? = {
      _ = hold(["dig/all/t/f", written])
      none
    } catch CannotHold(e) {
      e
    }

    expect refusal == CannotHold { written, problem }
  }
}

test "a second mount of the trench counts as the trench" {
  mount = disks.second_mount("dig/all/t", "dig/2024/t", ["f: one"])
  with FileInfo = mount {
    expect hold(["dig/2024/t/f"]).has_path(paths.split("all/t/f"))
    expect hold([each("dig/2024/t", "dig/2024")]) fails CannotHold { problem: :has_trench, .. }
  }
}

test "a change to a held folder before it's read only casts doubt on what may have been moved" {
  trees.make(["dig/graves/1: bones", "dig/all/t/a/diary: day", "dig/all/t/z/old: pot"])
  _ = tasks.sleep(1s)
  source = Archive.open("dig")
  _ = tasks.sleep(1s)
  io.rename("dig/graves/1", "dig/all/t/z/moved")
  io.open_to_write("dig/all/t/a/diary").add("!")
  io.save("dig/all/t/z/new", "pot")
  held = Held.of(source, ["all", "t"], [Request { written: "g", absolute: "/here/dig/graves" }])

  new = metadata_at("all/t/z/new")
  with FileInfo = disks.with_birth(new, new.modified) {
    for name in ["all/t/a/diary", "all/t/z", "all/t/z/new", "all/t/z/old"] {
      expect not held.has(source, paths.split(name), metadata_at(name))
    }

    moved = "all/t/z/moved"
    expect held.has(source, paths.split(moved), metadata_at(moved)) fails MayBeHeld { .. }
  }
}

table Overlap | path: Str {
  outer       | "dig/p"
  link        | "dig/all/t/l"
  middle      | "dig/all/t/l/q"
  inner       | "dig/p/q/r"
  beside      | "dig/p/q/../s"
}

// Returns what's held, and how many times the disk was asked for names.
fn hold_and_count(written: [Text]) -> (Held, Int) {
  before = Fs.list.calls.size
  held = hold(written)
  (held, Fs.list.calls.size - before)
}

test "however PATHs overlap, they read and hold just what the outermost does" (
  earlier: [Overlap?; 3],
  later: [Overlap?; 3],
) {
  trees.make(["dig/all/t/l -> ../../p", "dig/p/q/r/f: one", "dig/p/s/g = dig/p/q/r/f"])
  overlaps = earlier.filter_map(x => x) + [Overlap.outer] + later.filter_map(x => x)
  (outermost, needed) = hold_and_count(["dig/p"])
  (held, reads) = hold_and_count(overlaps.map(overlap => copy overlap.path))
  expect reads == needed and needed > 0
  expect held.things == outermost.things
}
