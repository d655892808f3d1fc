// `--note` adds a true note, which gives nothing away (rule 12).
import system { FileTime }
import server/scenarios { CommandResult, main_host, power_loss, run_command }
import /src/main {
  copy_trench, give_up_root, make, metadata, names_in, plain_dig, remove_tree, set_mode, set_owner,
  set_time, text_of, tree, warning, with_tree,
}

with scenarios

const diary_dig: List<Text> = plain_dig + ["dig/t/diary.txt: day\n"]

// The trench has both of the note's first two names, and a killed run has left its draft.
const crowded_dig: List<Text> = [
  "dig/t/about.TXT: mine\n",
  "dig/t/About-2.txt/page: p\n",
  "out/.standalone-unfinished-00/f: old\n",
]

const hold_abouts = "--hold dig/t/about.TXT --hold dig/t/About-2.txt"

const copy_for_review = copy_trench + " --name for-review --hold dig/t/burials.csv --note"

test "the note says what's borrowed and left out, and the report gains one line" {
  lines: List<Text> = [
    "dig/burials/register.csv: bones",
    "dig/plans/drafts/a: draft",
    "dig/plans/site.pdf: plan\n",
    "dig/trench-1/burials -> ../burials",
    "dig/trench-1/everything -> ..",
    "dig/trench-1/finds/17: pot",
    "dig/trench-1/people.csv = dig/burials/register.csv",
    "dig/trench-1/plans -> ../plans",
  ]
  with_tree(lines, () => {
    options = "--hold dig/burials --hold dig/plans/drafts {each("", "--why")}"
    command = "dig/trench-1 --archive dig --into out {options}"
    line = "note      ABOUT.txt (259 bytes)\n"

    preview = run_command("{command} --preview")
    expect run_command("{command} --preview --note")
      == CommandResult { ..preview, stdout: preview.stdout.replace("Would", "{line}Would") }
    expect tree("out").is_empty()

    plain = run_command(command)
    made = tree("out")
    remove_tree("out/trench-1")
    expect run_command("{command} --note")
      == CommandResult { ..plain, stdout: plain.stdout.replace("Made", "{line}Made") }
    expect tree("out")[1..] == made
    expect metadata("out/trench-1/ABOUT.txt").size == 259
    expect text_of("out/trench-1/ABOUT.txt") == """
      Copied from trench-1.
      why       plans/ (1 file, 5 bytes) for trench-1/plans
      left out  trench-1/everything: refused, it leads back up to the whole archive
      In all: 2 files (8 bytes), 3 folders, 1 symbolic link, 1 borrowed in _borrowed, 3 held back, 1 left out.

      """
  })
}

test "the note gives FOLDER's own path with escapes, and its size is in bytes" {
  with_tree([`dig/2026/côté\7/a.txt: a`], () => {
    expect run_command(`'./dig/2026/../2026/côté\7/' --archive dig --into out --name c --note`)
      == CommandResult { stdout: "note      ABOUT.txt (55 bytes)\nMade out/c: 1 file (1 byte).\n" }
    expect text_of("out/c/ABOUT.txt") == "Copied from 2026/côté\\x5c7.\nIn all: 1 file (1 byte).\n"
  })
}

test "the note doesn't say where a link that's left out led, but the report does" {
  lines: List<Text> = [
    "dig/burials/grave-12/",
    "dig/burials/latest -> grave-12/dna.csv",
    "dig/burials/letter -> /here/private/letter",
    "dig/locked/f: one",
    "dig/t/circle -> circle",
    "dig/t/latest -> ../burials/latest",
    "dig/t/letter -> ../burials/letter",
    "dig/t/locked -> ../locked/f",
    "dig/t/page -> letter/1",
    "dig/t/photo -> ../burials/grave-12/gone.jpg",
    "dig/t/pipe|",
    "dig/t/to-pipe -> /here/dig/t/pipe",
    "dig/t/up -> ../burials/grave-12/../..",
    "private/letter: dear",
  ]
  with_tree(lines, () => {
    set_mode("dig/locked", 0)
    run = run_command("{copy_trench} --note {each("--hold dig/burials", "")}")
    expect text_of("out/t/ABOUT.txt") == """
      Copied from t.
      left out  t/circle: broken, it leads nowhere
      left out  t/latest: broken, it leads nowhere
      left out  t/letter: refused, it leads beyond the archive
      left out  t/locked: it can't be followed
      left out  t/page: broken, it leads nowhere
      left out  t/photo: broken, it leads nowhere
      left out  t/pipe: it's a pipe, a socket or a device
      left out  t/to-pipe: it leads to t/pipe, which couldn't be copied
      left out  t/up: refused, it leads back up to the whole archive
      In all: 0 files (0 bytes), 9 left out.

      """
    expect run.stdout.lines()[1..3] == [
      "left out  t/latest -> ../burials/latest: broken, /here/dig/burials/grave-12/dna.csv doesn't exist",
      "left out  t/letter -> ../burials/letter: refused, it leads beyond the archive, to /here/private/letter",
    ]
    expect run.stdout.contains("note      ABOUT.txt ({metadata("out/t/ABOUT.txt").size} bytes)")
  })
}

test "a preview gives the note's size, but doesn't list or count it" {
  with_tree(diary_dig, () => {
    expect run_command("{copy_trench} --note --preview") == CommandResult {
      stdout: """
        copy      burials.csv (15 bytes)
        copy      diary.txt (4 bytes)
        copy      finds/
        copy      finds/17.jpg (6 bytes)
        note      ABOUT.txt (53 bytes)
        Would make out/t: 3 files (25 bytes), 1 folder.

        """,
    }
  })
}

test "the note's line comes after the held ones" {
  with_tree(diary_dig, () => {
    expect run_command(copy_for_review) == CommandResult {
      stdout: """
        held      t/burials.csv
        note      ABOUT.txt (66 bytes)
        Made out/for-review: 2 files (10 bytes), 1 folder, 1 held back.

        """,
    }
  })
}

test "a note is only in the copy that asked for it, and is then copied like any other file" {
  with_tree(diary_dig, () => {
    expect run_command(copy_for_review).exit_code == 0
    expect run_command(copy_trench)
      == CommandResult { stdout: "Made out/t: 3 files (25 bytes), 1 folder.\n" }
    expect run_command("out --archive out --into dig/plans --preview") == CommandResult {
      stdout: """
        copy      .keep (0 bytes)
        copy      for-review/
        copy      for-review/ABOUT.txt (66 bytes)
        copy      for-review/diary.txt (4 bytes)
        copy      for-review/finds/
        copy      for-review/finds/17.jpg (6 bytes)
        copy      t/
        copy      t/burials.csv (15 bytes)
        copy      t/diary.txt (4 bytes)
        copy      t/finds/
        copy      t/finds/17.jpg (6 bytes)
        Would make dig/plans/out: 7 files (101 bytes), 4 folders.

        """,
    }
  })
}

test "the note says so if the copy is of the whole archive" {
  with_tree(diary_dig, () => {
    expect run_command("dig --archive dig --into out --why --note") == CommandResult {
      stdout: "note      ABOUT.txt (70 bytes)\nMade out/dig: 4 files (30 bytes), 3 folders.\n",
    }

    expect text_of("out/dig/ABOUT.txt")
      == "Copied from the whole archive.\nIn all: 4 files (30 bytes), 3 folders.\n"
  })
}

test "the trench keeps its own ABOUT.txt, and the note makes way" {
  own: Text = each("ABOUT.txt: mine", "ABOUT.txt/", "ABOUT.txt -> .", "About.TXT: mine")
  with_tree(["dig/t/{own}", "dig/t/about-2.txt: two", "dig/t/b/ABOUT-3.txt: three"], () => {
    run = run_command("{copy_trench} --note")
    text = text_of("out/t/ABOUT-3.txt")
    expect run.exit_code == 0 and text.starts_with("Copied from t.\nIn all: ")
    expect run.stdout.starts_with("note      ABOUT-3.txt ({text.size} bytes)\nMade")
    expect tree("out/t")[1..] == [own, "about-2.txt: two", "b/ABOUT-3.txt: three"]
  })
}

test "the note makes way for a file and for a folder, in any case" {
  with_tree(crowded_dig, () => {
    run = run_command("{copy_trench} --note")
    expect run.exit_code == 0 and run.stderr.contains("unfinished")
    expect run.stdout
      == "note      ABOUT-3.txt (52 bytes)\nMade out/t: 2 files (7 bytes), 1 folder.\n"
    expect text_of("out/t/ABOUT-3.txt") == "Copied from t.\nIn all: 2 files (7 bytes), 1 folder.\n"
  })
}

test "the note needn't make way for a file or a folder that's held" {
  with_tree(crowded_dig, () => {
    run = run_command("{copy_trench} --name b --note {hold_abouts}")
    expect run.exit_code == 0 and run.stderr.contains("unfinished")
    expect run.stdout == """
      held      t/About-2.txt/
      held      t/about.TXT
      note      ABOUT.txt (55 bytes)
      Made out/b: 0 files (0 bytes), 2 held back.

      """
    expect text_of("out/b/ABOUT.txt") == "Copied from t.\nIn all: 0 files (0 bytes), 2 held back.\n"
  })
}

test "notes and drafts are nothing special in a folder that's being copied" {
  with_tree(crowded_dig, () => {
    expect run_command("{copy_trench} --note").exit_code == 0
    expect run_command("{copy_trench} --name b --note {hold_abouts}").exit_code == 0
    expect run_command("out --archive out --into dig -n") == CommandResult {
      stdout: """
        copy      .standalone-unfinished-00/
        copy      .standalone-unfinished-00/f (4 bytes)
        copy      b/
        copy      b/ABOUT.txt (55 bytes)
        copy      t/
        copy      t/ABOUT-3.txt (52 bytes)
        copy      t/About-2.txt/
        copy      t/About-2.txt/page (2 bytes)
        copy      t/about.TXT (5 bytes)
        Would make dig/out: 5 files (118 bytes), 4 folders.

        """,
    }
  })
}

test "an earlier copy's note is kept, and the new one makes way" {
  with_tree(diary_dig, () => {
    expect run_command("{copy_trench} --hold dig/t/burials.csv --note").exit_code == 0
    expect run_command("out/t --archive out --into out --name again --note") == CommandResult {
      stdout: "note      ABOUT-2.txt (53 bytes)\nMade out/again: 3 files (76 bytes), 1 folder.\n",
    }
  })
}

test "an ABOUT.txt that's held, left out or borrowed leaves the name free" {
  (line, options) = each(
    ("dig/t/ABOUT.txt: old", "--hold dig/t/ABOUT.txt"),
    ("dig/t/ABOUT.txt -> gone", ""),
    ("dig/t/l -> ../ABOUT.txt", ""),
  )
  with_tree([line, "dig/ABOUT.txt: theirs"], () => {
    expect run_command("{copy_trench} --note {options}").stdout.contains("note      ABOUT.txt (")
    expect text_of("out/t/ABOUT.txt").starts_with("Copied from t.\n")
  })
}

test "the note is new and has 0644 whatever the umask, and the top stays as it was" {
  mode = each(0o755, 0o555, 0o3777)
  with_tree(["dig/t/a: one"], () => {
    set_mode("dig/t", mode)
    set_time("dig/t", FileTime.from_seconds(1))
    umask = each(0, 0o077)
    main_host().edit_disk(disk => disk.default_umask = umask)
    make(["before: "])
    expect run_command("{copy_trench} --note").exit_code == 0
    make(["after: "])

    made = metadata("out/t/ABOUT.txt")
    expect made.mode == 0o644
    expect metadata("before").modified.seconds <= made.modified.seconds
    expect made.modified.seconds <= metadata("after").modified.seconds
    expect metadata("out/t").mode == mode and metadata("out/t").modified == FileTime.from_seconds(1)
  })
}

test "only those who may see into every folder may read the note" {
  (top, graves, group, expected) = each(
    (0o700, 0o755, 0, (0o600, 0)),
    (0o755, 0o700, 0, (0o600, 0)),
    (0o755, 0o714, 0, (0o600, 0)),
    (0o755, 0o705, 50, (0o604, 50)),
    (0o755, 0o750, 50, (0o640, 50)),
    (0o750, 0o750, 50, (0o600, 0)),
    (0o755, 0o755, 50, (0o644, 0)),
  )
  with_tree(["dig/t/graves/smith -> gone"], () => {
    set_owner("dig/t/graves", 0, group)
    set_mode("dig/t/graves", graves)
    set_mode("dig/t", top)
    expect run_command("{copy_trench} --note").stderr == ""
    made = metadata("out/t/ABOUT.txt")
    expect (made.mode, made.group) == expected
  })
}

test "the warnings don't count the note" {
  with_tree(["dig/t/"], () => {
    set_owner("dig/t", 1000, 50)
    set_mode("dig/t", 0o750)
    give_up_root()
    narrowed = warning("narrowed the permissions", ["."])
    expect run_command("{copy_trench} --note").stderr == narrowed
    expect metadata("out/t/ABOUT.txt").mode == 0o600

    main_host().edit_disk(disk => disk.fixed_mode = 0o711)
    expect run_command("{copy_trench} --note --name fixed").stderr
      == narrowed + warning("the disk didn't keep the mode", ["."])
  })
}

test "a note that can't be written fails the copy" {
  with_tree(["dig/t/empty: "], () => {
    main_host().edit_disk(disk => disk.free_bytes = 10)
    run = run_command("{copy_trench} --note")
    expect run.exit_code == 2 and run.stdout == "" and run.stderr.contains("ABOUT.txt")
    expect tree("out").is_empty()
    expect run_command(copy_trench).exit_code == 0
  })
}

test "after a kill, a power cut or a disk error, a copy has its whole note" {
  with_tree(["dig/t/a: one"], () => {
    var code = -1
    simulate(() => { code = run_command("{copy_trench} --note").exit_code })
    if code == 0 { power_loss() }

    is_there = names_in("out").has("t")
    if code == 0 { expect is_there }
    if code == 2 { expect not is_there }
    if is_there {
      expect tree("out/t") == ["ABOUT.txt: Copied from t.\nIn all: 1 file (3 bytes).\n", "a: one"]
    }
  })
}
