// Helpers for scenes, which run the real main on a simulated machine whose working folder is /here.
// The scenes are in src/scenes, and each file there names its rules by their numbers in NOTES.md.
import file_details
import io
import sim
import system { FileTime }
import unix { FileControl, Metadata }
import server/scenarios { CommandResult, main_host, run_command }
import ./disks
import ./trees

pub const copy_trench = "dig/t --archive dig --into out"

// A dig with no links.
pub const plain_dig: List<Text> = [
  "dig/t/burials.csv: grave,age\n1,40\n",
  "dig/t/finds/17.jpg: photo\n",
  "dig/plans/site.pdf: plan\n",
  "out/.keep: ",
]

// A dig with a link of each kind, and then its trench's copy.
pub const small_dig: List<Text> = [
  "dig/t/a/f: one",
  "dig/t/g = dig/t/a/f",
  "dig/t/l -> ../p/h",
  "dig/p/h: two",
]

pub const small_copy: List<Text> = [
  "_borrowed/p/h: two", "a/f: one", "g = a/f", "l -> _borrowed/p/h",
]

// Every command that's paused takes fewer file operations than this, as each such test checks.
const max_operations = 320

// Plays `scene` on a machine that has an empty out/ and these `lines`, as trees.tests writes them.
pub fn with_tree(lines: [Text], scene: fn()) {
  scenarios.run(main, autostart: false, () => play(lines, scene))
}

// The same, but the program can only set the times that ext4 can keep.
pub fn with_tree_on_ext4(lines: [Text], scene: fn()) {
  scenarios.run(main_on_ext4, autostart: false, () => play(lines, scene))
}

fn main_on_ext4() -> u8 {
  with FileControl = disks.Ext4Times {} { main() }
}

fn play(lines: [Text], scene: fn()) {
  make(["out/"])
  make(lines)
  scene()
}

// Repeats the test for each file operation of `first`, with `second` done just before it. The
// program waits for `second`, but no longer than `pause`. In the last repeats `first` ends sooner,
// and then `second` has no result.
pub fn at_each_file_operation<A, B>(
  first: concurrent fn() -> A,
  second: concurrent fn() -> B,
  pause: Duration = 1m,
) -> (A, B?) {
  operation = each(1..=max_operations)
  results = sim.pause_at_file_operation(operation, pause, first, _ => second())
  if operation == max_operations { expect results.1 is none }  // So no operation was left out.
  results
}

// Has someone `meddle` at each of the command's file operations in turn, and also returns whether
// they did.
pub fn run_and_meddle(command: Str, meddle: concurrent fn()) -> (CommandResult, Bool) {
  (run, meddled) = at_each_file_operation(() => run_command(command), meddle)
  (run, meddled is not none)
}

// These change the machine.

pub fn make(lines: [Text]) { main_host().run_function(() => trees.make(lines)) }

pub fn move(from: Path, to: Path) { main_host().run_function(() => io.rename(from, to)) }

pub fn remove(path: Path) { main_host().run_function(() => io.remove(path)) }

pub fn remove_tree(path: Path) { main_host().run_function(() => io.remove_tree(path)) }

pub fn set_time(path: Path, time: FileTime) {
  main_host().run_function(() => file_details.set_times(path, time, time))
}

pub fn set_mode(path: Path, mode: Int) {
  main_host().run_function(() => file_details.chmod(path, mode))
}

pub fn set_owner(path: Path, user: Int, group: Int) {
  main_host().run_function(() => file_details.chown(path, user, group))
}

// From here on the program isn't root, so it can only give a file to its own group, which is 0.
pub fn give_up_root() { main_host().edit_disk(disk => disk.user = 1000) }

// These look at it.

pub fn tree(path: Str) -> List<Text> { main_host().run_function(() => trees.describe(path)) }

pub fn names_in(path: Path) -> List<Text> { main_host().run_function(() => io.list_names(path)) }

pub fn text_of(path: Path) -> Text { main_host().run_function(() => io.read_text(path)) }

pub fn metadata(path: Path) -> Metadata {
  main_host().run_function(() => file_details.metadata(path, false)) else panic("it's missing")
}

// These are what the program is expected to print.

pub fn warning(what: Str, items: [Text]) -> Text {
  first = items.first() else return ""
  "standalone: {what} of {items.size} item{if items.size > 1 { "s" } else { "" }}, first {first}\n"
}

pub fn refusal(message: Str) -> CommandResult {
  CommandResult { exit_code: 2, stderr: "standalone: {message}\n" }
}

pub fn has_changed(path: Str) -> CommandResult {
  refusal("\"{path}\": it has changed since it was read")
}
