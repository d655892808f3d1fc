import system { FakeDisk }
import tasks
import ./trees

with Fs, Disk, FileInfo, FileControl = FakeDisk.new()

// What someone else may do to dig/f.
type Meddling = rewrite | rewrite_and_backdate | shorten | replace

fn Meddling.perform(self, seen: Metadata) {
  _ = tasks.sleep(1s)
  match self {
    :rewrite | :rewrite_and_backdate => io.open_to_write("dig/f").write_at(0, "two")
    :shorten => io.open_to_write("dig/f").resize(1)
    :replace => io.save("dig/f", "two")
  }

  if self is not :rewrite {
    file_details.set_times("dig/f", seen.modified, seen.accessed)
  }
}

test "a file that has changed since it was seen isn't lent" {
  trees.make(["dig/f: one"])
  source = Archive.open("dig")
  seen = source.metadata(["f"])
  each(Meddling.all).perform(seen)

  var was_lent = false
  expect source.with_file(["f"], seen, _ => { was_lent = true }) fails io.Error {
    reason: :changed,
    ..,
  }

  expect not was_lent
}

test "a file that changes while it's lent is noticed, even if its time is put back" {
  trees.make(["dig/f: one"])
  source = Archive.open("dig")
  seen = source.metadata(["f"])
  meddling = each(Meddling.rewrite, :rewrite_and_backdate, :shorten)
  expect source.with_file(["f"], seen, _ => meddling.perform(seen)) fails io.Error {
    reason: :changed,
    ..,
  }
}

test "reading a file doesn't count as changing it" {
  trees.make(["dig/f: one"])
  source = Archive.open("dig")
  seen = source.metadata(["f"])
  _ = tasks.sleep(1s)
  source.with_file(["f"], seen, file => { expect file.read_all() == "one".bytes })
}

test "no path leads out of the archive" {
  trees.make(["dig/file -> ../private/f", "dig/folder -> ../private", "private/f: secret"])
  source = Archive.open("dig")
  secret = Archive.open("private").metadata(["f"])
  path: Text = each("file", "folder/f", "../private/f")
  expect source.with_file(paths.split(path), secret, _ => {}) fails io.Error { .. }
  expect source.list(["folder"]) fails io.Error { reason: :changed, .. }
}

test "a name that's added or removed is noticed, even if its folder's times don't show it" {
  trees.make(["dig/d/a: one", "dig/d/b: two"])
  source = Archive.open("dig")
  seen = source.metadata(["d"])
  expect source.is_as_listed(["d"], seen, ["a", "b"])
  expect not source.is_as_listed(["d"], seen, paths.split(each("a", "a/c", "a/b/c")))
}
