import file_details
import system { FakeDisk, FileTime }
import tasks
import unix { FileControl, FileInfo }
import ./disks
import ./held { MayBeHeld, Request }
import ./trees

with Fs, Disk, FileInfo, FileControl = FakeDisk.new()

fn hold_graves() -> Held {
  _ = tasks.sleep(1s)
  graves = Request { written: "dig/graves", absolute: "/here/dig/graves" }
  held = Held.of(Archive.open("dig"), ["t"], [graves])
  _ = tasks.sleep(1s)
  held
}

table Spot | path: Str {
  register | "graves/register"
  grave    | "graves/12"
  diary    | "t/diary"
  spare    | "t/spare"
}

type Step =
  | save(Spot)
  | make_folder(Spot)
  | edit_in_place(Spot)
  | remove(Spot)
  | move(from: Spot, to: Spot)
  | hard_link(from: Spot, to: Spot)

fn Step.perform(self, dig: io.Folder) {
  match self {
    :save(spot) => dig.save(spot.path, "saved")
    :make_folder(spot) => dig.make_folders(spot.path)
    :edit_in_place(spot) => dig.open_to_write(spot.path).add("!")
    :remove(spot) => dig.remove(spot.path)
    :move(from, to) => dig.rename(from.path, to.path)
    :hard_link(from, to) => file_details.make_hard_link_in(dig, from.path, to.path)
  }
}

fn things_at(spots: [Spot], dig: io.Folder) -> List<Metadata> {
  spots.filter_map(spot => file_details.metadata_in(dig, spot.path))
}

test "whatever is saved, deleted, edited or moved, just what was held is held back" (
  steps: [Step; 5],
  is_linked: Bool,
  is_reversed: Bool,
  keeps_births: Bool,
) {
  trees.make(["dig/graves/register: bones", "dig/graves/12/", "dig/t/diary: day"])
  if is_linked { trees.make(["dig/t/spare = dig/graves/register"]) }
  dig = io.Folder.open_to_edit("dig")

  // While these are open, the simulated disk doesn't reuse their numbers.
  _originals = (dig.open("graves/register"), dig.subfolder("graves/12"), dig.open("t/diary"))
  var disk = disks.Disguise {}
  for thing in things_at(Spot.all, dig) { disk.births[thing.inode] = thing.modified }
  secrets = things_at([:register, :grave], dig).map(thing => thing.inode)

  held = hold_graves()
  meddled_at = FileTime.of(Clock.now())

  // Some are impossible, and do nothing.
  for step in steps {
    step.perform(dig) catch _ {}
  }

  remaining = things_at(Spot.all, dig).map(thing => thing.inode)
  var freed = secrets.filter(inode => not remaining.has(inode))
  for inode in if is_reversed { remaining.reversed() } else { remaining } {
    if disk.births.has(inode) { continue }
    disk.births[inode] = meddled_at
    if freed.pop() is some(number) { disk.numbers[inode] = number }
  }

  if not keeps_births { disk.births = Map() }
  survey = {
    with FileInfo = disk { Survey.of(Archive.open("dig"), ["t"], held) }
  } catch MayBeHeld(_) {
    expect not keeps_births
    return
  }

  for spot in [Spot.diary, Spot.spare] {
    thing = file_details.metadata_in(dig, spot.path) else continue
    path = paths.split(spot.path)
    expect survey.found.has(path) != survey.held_back.has(path)
    if secrets.has(thing.inode) {
      expect survey.held_back.has(path)
    } else if not things_at([:register, :grave], dig).has(thing) {
      expect survey.found.has(path)
    }
  }
}

test "no reason names what's new in a held folder that has been moved" {
  moved: Text = each("t/moved", "moved")
  trees.make(["dig/graves/", "dig/t/l -> ../{moved}/smith"])
  graves = Archive.open("dig").metadata(["graves"])
  held = hold_graves()
  io.Folder.open_to_edit("dig").rename("graves", moved)
  trees.make(["dig/{moved}/smith|"])
  with FileInfo = disks.with_birth(graves, graves.modified) {
    expect Survey.of(Archive.open("dig"), ["t"], held) fails io.Error { reason: :changed, .. }
  }
}
