// These tests run the real main on a simulated machine, whose working folder is /here.
import file_details
import sim
import system { FileTime, OpenFile }
import tasks
import unix { FileControl, Metadata }
import server/scenarios { CommandResult, main_host, power_loss, run_command, start_command }
import ./disks { earliest, latest }
import ./trees

pub const copy_trench = "dig/t --archive dig --into out"

pub const small_dig: List<Text> = [
  "dig/t/a/f: one",
  "dig/t/g = dig/t/a/f",
  "dig/t/l -> ../p/h",
  "dig/p/h: two",
]

pub const small_copy: List<Text> = [
  "_borrowed/p/h: two", "a/f: one", "g = a/f", "l -> _borrowed/p/h",
]

// Every command that's paused takes fewer file operations than this, as each such test checks.
const max_operations = 320

// Plays `scene` on a machine that has an empty out/ and these `lines`, as trees.tests writes them.
pub fn with_tree(lines: [Text], scene: fn()) {
  scenarios.run(main, autostart: false, () => play(lines, scene))
}

// The same, but the program can only set the times that ext4 can keep.
pub fn with_tree_on_ext4(lines: [Text], scene: fn()) {
  scenarios.run(main_on_ext4, autostart: false, () => play(lines, scene))
}

fn main_on_ext4() -> u8 {
  with FileControl = disks.Ext4Times {} { main() }
}

fn play(lines: [Text], scene: fn()) {
  make(["out/"])
  make(lines)
  scene()
}

// Repeats the test for each file operation of `first`, with `second` done just before it. The
// program waits for `second`, but no longer than `pause`. In the last repeats `first` ends sooner,
// and then `second` has no result.
pub fn at_each_file_operation<A, B>(
  first: concurrent fn() -> A,
  second: concurrent fn() -> B,
  pause: Duration = 1m,
) -> (A, B?) {
  operation = each(1..=max_operations)
  results = sim.pause_at_file_operation(operation, pause, first, _ => second())
  if operation == max_operations { expect results.1 is none }  // So no operation was left out.
  results
}

// Has someone `meddle` at each of the command's file operations in turn, and also returns whether
// they did.
pub fn run_and_meddle(command: Str, meddle: concurrent fn()) -> (CommandResult, Bool) {
  (run, meddled) = at_each_file_operation(() => run_command(command), meddle)
  (run, meddled is not none)
}

// These change the machine.

pub fn make(lines: [Text]) { main_host().run_function(() => trees.make(lines)) }

pub fn move(from: Path, to: Path) { main_host().run_function(() => io.rename(from, to)) }

pub fn remove(path: Path) { main_host().run_function(() => io.remove(path)) }

pub fn remove_tree(path: Path) { main_host().run_function(() => io.remove_tree(path)) }

pub fn set_time(path: Path, time: FileTime) {
  main_host().run_function(() => file_details.set_times(path, time, time))
}

pub fn set_mode(path: Path, mode: Int) {
  main_host().run_function(() => file_details.chmod(path, mode))
}

pub fn set_owner(path: Path, user: Int, group: Int) {
  main_host().run_function(() => file_details.chown(path, user, group))
}

// From here on the program isn't root, so it can only give a file to its own group, which is 0.
pub fn give_up_root() { main_host().edit_disk(disk => disk.user = 1000) }

// These look at it.

pub fn tree(path: Str) -> List<Text> { main_host().run_function(() => trees.describe(path)) }

pub fn names_in(path: Path) -> List<Text> { main_host().run_function(() => io.list_names(path)) }

pub fn text_of(path: Path) -> Text { main_host().run_function(() => io.read_text(path)) }

pub fn metadata(path: Path) -> Metadata {
  main_host().run_function(() => file_details.metadata(path, false)) else panic("it's missing")
}

// These are what the program is expected to print.

pub fn warning(what: Str, items: [Text]) -> Text {
  first = items.first() else return ""
  "standalone: {what} of {items.size} item{if items.size > 1 { "s" } else { "" }}, first {first}\n"
}

pub fn refusal(message: Str) -> CommandResult {
  CommandResult { exit_code: 2, stderr: "standalone: {message}\n" }
}

pub fn has_changed(path: Str) -> CommandResult {
  refusal("\"{path}\": it has changed since it was read")
}

test "the note says what's borrowed and left out, and the report gains one line" with scenarios {
  lines: List<Text> = [
    "dig/burials/register.csv: bones",
    "dig/plans/drafts/a: draft",
    "dig/plans/site.pdf: plan\n",
    "dig/trench-1/burials -> ../burials",
    "dig/trench-1/everything -> ..",
    "dig/trench-1/finds/17: pot",
    "dig/trench-1/people.csv = dig/burials/register.csv",
    "dig/trench-1/plans -> ../plans",
  ]
  with_tree(lines, () => {
    options = "--hold dig/burials --hold dig/plans/drafts {each("", "--why")}"
    command = "dig/trench-1 --archive dig --into out {options}"
    line = "note      ABOUT.txt (259 bytes)\n"

    preview = run_command("{command} --preview")
    expect run_command("{command} --preview --note")
      == CommandResult { ..preview, stdout: preview.stdout.replace("Would", "{line}Would") }
    expect tree("out").is_empty()

    plain = run_command(command)
    made = tree("out")
    remove_tree("out/trench-1")
    expect run_command("{command} --note")
      == CommandResult { ..plain, stdout: plain.stdout.replace("Made", "{line}Made") }
    expect tree("out")[1..] == made
    expect metadata("out/trench-1/ABOUT.txt").size == 259
    expect text_of("out/trench-1/ABOUT.txt") == """
      Copied from trench-1.
      why       plans/ (1 file, 5 bytes) for trench-1/plans
      left out  trench-1/everything: refused, it leads back up to the whole archive
      In all: 2 files (8 bytes), 3 folders, 1 symbolic link, 1 borrowed in _borrowed, 3 held back, 1 left out.

      """
  })
}

test "the trench keeps its own ABOUT.txt, and the note makes way" with scenarios {
  own: Text = each("ABOUT.txt: mine", "ABOUT.txt/", "ABOUT.txt -> .", "About.TXT: mine")
  with_tree(["dig/t/{own}", "dig/t/about-2.txt: two", "dig/t/b/ABOUT-3.txt: three"], () => {
    run = run_command("{copy_trench} --note")
    text = text_of("out/t/ABOUT-3.txt")
    expect run.exit_code == 0 and text.starts_with("Copied from t.\nIn all: ")
    expect run.stdout.starts_with("note      ABOUT-3.txt ({text.size} bytes)\nMade")
    expect tree("out/t")[1..] == [own, "about-2.txt: two", "b/ABOUT-3.txt: three"]
  })
}

test "an ABOUT.txt that's held, left out or borrowed leaves the name free" with scenarios {
  (line, options) = each(
    ("dig/t/ABOUT.txt: old", "--hold dig/t/ABOUT.txt"),
    ("dig/t/ABOUT.txt -> gone", ""),
    ("dig/t/l -> ../ABOUT.txt", ""),
  )
  with_tree([line, "dig/ABOUT.txt: theirs"], () => {
    expect run_command("{copy_trench} --note {options}").stdout.contains("note      ABOUT.txt (")
    expect text_of("out/t/ABOUT.txt").starts_with("Copied from t.\n")
  })
}

test "a note that can't be written fails the copy" with scenarios {
  with_tree(["dig/t/empty: "], () => {
    main_host().edit_disk(disk => disk.free_bytes = 10)
    run = run_command("{copy_trench} --note")
    expect run.exit_code == 2 and run.stdout == "" and run.stderr.contains("ABOUT.txt")
    expect tree("out").is_empty()
    expect run_command(copy_trench).exit_code == 0
  })
}

test "the note is new and has 0644 whatever the umask, and the top stays as it was" with scenarios {
  mode = each(0o755, 0o555, 0o3777)
  with_tree(["dig/t/a: one"], () => {
    set_mode("dig/t", mode)
    set_time("dig/t", FileTime.from_seconds(1))
    umask = each(0, 0o077)
    main_host().edit_disk(disk => disk.default_umask = umask)
    make(["before: "])
    expect run_command("{copy_trench} --note").exit_code == 0
    make(["after: "])

    made = metadata("out/t/ABOUT.txt")
    expect made.mode == 0o644
    expect metadata("before").modified.seconds <= made.modified.seconds
    expect made.modified.seconds <= metadata("after").modified.seconds
    expect metadata("out/t").mode == mode and metadata("out/t").modified == FileTime.from_seconds(1)
  })
}

test "only those who may see into every folder may read the note" with scenarios {
  (top, graves, group, expected) = each(
    (0o700, 0o755, 0, (0o600, 0)),
    (0o755, 0o700, 0, (0o600, 0)),
    (0o755, 0o714, 0, (0o600, 0)),
    (0o755, 0o705, 50, (0o604, 50)),
    (0o755, 0o750, 50, (0o640, 50)),
    (0o750, 0o750, 50, (0o600, 0)),
    (0o755, 0o755, 50, (0o644, 0)),
  )
  with_tree(["dig/t/graves/smith -> gone"], () => {
    set_owner("dig/t/graves", 0, group)
    set_mode("dig/t/graves", graves)
    set_mode("dig/t", top)
    expect run_command("{copy_trench} --note").stderr == ""
    made = metadata("out/t/ABOUT.txt")
    expect (made.mode, made.group) == expected
  })
}

test "the warnings don't count the note" with scenarios {
  with_tree(["dig/t/"], () => {
    set_owner("dig/t", 1000, 50)
    set_mode("dig/t", 0o750)
    give_up_root()
    narrowed = warning("narrowed the permissions", ["."])
    expect run_command("{copy_trench} --note").stderr == narrowed
    expect metadata("out/t/ABOUT.txt").mode == 0o600

    main_host().edit_disk(disk => disk.fixed_mode = 0o711)
    expect run_command("{copy_trench} --note --name fixed").stderr
      == narrowed + warning("the disk didn't keep the mode", ["."])
  })
}

test "after a kill, a power cut or a disk error, a copy has its whole note" with scenarios {
  with_tree(["dig/t/a: one"], () => {
    var code = -1
    simulate(() => { code = run_command("{copy_trench} --note").exit_code })
    if code == 0 { power_loss() }

    is_there = names_in("out").has("t")
    if code == 0 { expect is_there }
    if code == 2 { expect not is_there }
    if is_there {
      expect tree("out/t") == ["ABOUT.txt: Copied from t.\nIn all: 1 file (3 bytes).\n", "a: one"]
    }
  })
}

test "a note is previewed, made, and then copied like any other file" with scenarios {
  lines: List<Text> = [
    "dig/plans/site.pdf: plan\n",
    "dig/t/burials.csv: grave,age\n1,40\n",
    "dig/t/diary.txt: day\n",
    "dig/t/finds/17.jpg: photo\n",
    "out/.keep: ",
  ]
  with_tree(lines, () => {
    expect run_command("{copy_trench} --note --preview") == CommandResult {
      stdout: """
        copy      burials.csv (15 bytes)
        copy      diary.txt (4 bytes)
        copy      finds/
        copy      finds/17.jpg (6 bytes)
        note      ABOUT.txt (53 bytes)
        Would make out/t: 3 files (25 bytes), 1 folder.

        """,
    }

    for_review = "{copy_trench} --name for-review"
    expect run_command("{for_review} --hold dig/t/burials.csv --note") == CommandResult {
      stdout: """
        held      t/burials.csv
        note      ABOUT.txt (66 bytes)
        Made out/for-review: 2 files (10 bytes), 1 folder, 1 held back.

        """,
    }

    expect run_command("{for_review} --note") == refusal(`"out/for-review": it already exists`)
    expect run_command(copy_trench)
      == CommandResult { stdout: "Made out/t: 3 files (25 bytes), 1 folder.\n" }
    expect run_command("out --archive out --into dig/plans --preview") == CommandResult {
      stdout: """
        copy      .keep (0 bytes)
        copy      for-review/
        copy      for-review/ABOUT.txt (66 bytes)
        copy      for-review/diary.txt (4 bytes)
        copy      for-review/finds/
        copy      for-review/finds/17.jpg (6 bytes)
        copy      t/
        copy      t/burials.csv (15 bytes)
        copy      t/diary.txt (4 bytes)
        copy      t/finds/
        copy      t/finds/17.jpg (6 bytes)
        Would make dig/plans/out: 7 files (101 bytes), 4 folders.

        """,
    }

    expect run_command("dig --archive dig --into out --why --note") == CommandResult {
      stdout: "note      ABOUT.txt (70 bytes)\nMade out/dig: 4 files (30 bytes), 3 folders.\n",
    }

    expect text_of("out/dig/ABOUT.txt")
      == "Copied from the whole archive.\nIn all: 4 files (30 bytes), 3 folders.\n"
  })
}

test "the note gives FOLDER's own path with escapes, and its size is in bytes" with scenarios {
  with_tree([`dig/2026/côté\7/a.txt: a`], () => {
    expect run_command(`'./dig/2026/../2026/côté\7/' --archive dig --into out --name c --note`)
      == CommandResult { stdout: "note      ABOUT.txt (55 bytes)\nMade out/c: 1 file (1 byte).\n" }
    expect text_of("out/c/ABOUT.txt") == "Copied from 2026/côté\\x5c7.\nIn all: 1 file (1 byte).\n"
  })
}

test "the note doesn't say where a link that's left out led, but the report does" with scenarios {
  lines: List<Text> = [
    "dig/burials/grave-12/",
    "dig/burials/latest -> grave-12/dna.csv",
    "dig/burials/letter -> /here/private/letter",
    "dig/locked/f: one",
    "dig/t/circle -> circle",
    "dig/t/latest -> ../burials/latest",
    "dig/t/letter -> ../burials/letter",
    "dig/t/locked -> ../locked/f",
    "dig/t/page -> letter/1",
    "dig/t/photo -> ../burials/grave-12/gone.jpg",
    "dig/t/pipe|",
    "dig/t/to-pipe -> /here/dig/t/pipe",
    "dig/t/up -> ../burials/grave-12/../..",
    "private/letter: dear",
  ]
  with_tree(lines, () => {
    set_mode("dig/locked", 0)
    run = run_command("{copy_trench} --note {each("--hold dig/burials", "")}")
    expect text_of("out/t/ABOUT.txt") == """
      Copied from t.
      left out  t/circle: broken, it leads nowhere
      left out  t/latest: broken, it leads nowhere
      left out  t/letter: refused, it leads beyond the archive
      left out  t/locked: it can't be followed
      left out  t/page: broken, it leads nowhere
      left out  t/photo: broken, it leads nowhere
      left out  t/pipe: it's a pipe, a socket or a device
      left out  t/to-pipe: it leads to t/pipe, which couldn't be copied
      left out  t/up: refused, it leads back up to the whole archive
      In all: 0 files (0 bytes), 9 left out.

      """
    expect run.stdout.lines()[1..3] == [
      "left out  t/latest -> ../burials/latest: broken, /here/dig/burials/grave-12/dna.csv doesn't exist",
      "left out  t/letter -> ../burials/letter: refused, it leads beyond the archive, to /here/private/letter",
    ]
    expect run.stdout.contains("note      ABOUT.txt ({metadata("out/t/ABOUT.txt").size} bytes)")
  })
}
