// `--hold` keeps out what's held, and no more (rules 9 and 10). See meddling.tests too.
import server/scenarios { CommandResult, run_command }
import /src/main { copy_trench, refusal, set_mode, tree, with_tree }

with scenarios

const holding_dig: List<Text> = [
  "dig/plans/site.pdf: plan\n",
  "dig/t/burials.csv: grave,age\n1,40\n",
  "dig/t/burials.csv.bak: grave,age\n1,40\n",
  "dig/t/finds/17.jpg: photo\n",
  "dig/t/finds/drafts/a.txt: a\n",
  "dig/t/finds/drafts/old/b.txt: bb\n",
  "dig/t/finds-list.txt: 17\n",
  "out/.keep: ",
]

const burials_dig: List<Text> = [
  "dig/t/diary.txt: day\n",
  "dig/t/finds/17.jpg: photo\n",
  "dig/t/burials/register.csv: grave,age\n1,40\n",
  "dig/t/burials/grave-12/dna.csv: acgt\n",
  "dig/t/burials-plan.txt: plan\n",
  "out/.keep: ",
]

const hold_burials = "--hold dig/t/burials"

test "what's held is named and not copied, and nor are its hard links or links to it" {
  lines: List<Text> = [
    "dig/burials/register.csv: bones",
    "dig/plans/drafts/a: draft",
    "dig/plans/findspots.csv: spots",
    "dig/plans/site.pdf: plan",
    "dig/t/broken -> gone",
    "dig/t/next -> ../t2",
    "dig/t/people.csv = dig/burials/register.csv",
    "dig/t/people.txt: bones",
    "dig/t/plans -> ../plans",
    "dig/t2/next -> ../t3",
    "dig/t3/f: three",
  ]
  with_tree(lines, () => {
    holds =
      "--hold dig/t3 --hold dig/plans/findspots.csv --hold dig/burials --hold dig/plans/drafts"
    explained = """
      held      plans/drafts/
      held      plans/findspots.csv
      held      t/people.csv = burials/register.csv
      held      t2/next -> ../t3
      left out  t/broken -> gone: broken, /here/dig/t/gone doesn't exist

      """
    totals = "2 files (9 bytes), 3 folders, 2 symbolic links, 1 borrowed in _borrowed, 4 held back, 1 left out"
    expect run_command("{copy_trench} {holds} --preview").stdout
      .ends_with("copy      plans -> _borrowed/plans\n{explained}Would make out/t: {totals}.\n")
    expect run_command("{copy_trench} {holds}")
      == CommandResult { exit_code: 1, stdout: "{explained}Made out/t: {totals}.\n" }
    expect tree("out/t") == [
      "_borrowed/plans/site.pdf: plan",
      "_borrowed/t2/",
      "next -> _borrowed/t2",
      "people.txt: bones",
      "plans -> _borrowed/plans",
    ]
  })
}

test "nothing is made under _borrowed just for something held" {
  lines: List<Text> = [
    "dig/p/q/graves/1: bones",
    "dig/p/same = dig/p/q/graves/1",
    "dig/p/locked/same = dig/p/q/graves/1",
    "dig/t/a -> ../p/q/graves",
    "dig/t/b -> a/1",
    "dig/t/c -> ../p/same",
    "dig/t/d -> ../p/locked/same",
  ]
  with_tree(lines, () => {
    set_mode("dig/p/locked", 0o100)
    expect run_command("{copy_trench} --hold dig/t/a") == CommandResult {
      stdout: """
        held      t/a -> ../p/q/graves
        held      t/b -> a/1
        held      t/c -> ../p/same
        held      t/d -> ../p/locked/same
        Made out/t: 0 files (0 bytes), 4 held back.

        """,
    }

    expect tree("out") == ["t/"]
  })
}

test "a held folder's links borrow and hold nothing, and others may pass through it" {
  lines: List<Text> = [
    "dig/map: map",
    "dig/plan: plan",
    "dig/t/drafts/map -> ../../map",
    "dig/t/drafts/plan -> ../../plan",
    "dig/t/f: one",
    "dig/t/lost -> drafts/gone",
    "dig/t/round -> drafts/../f",
    "dig/t/through -> drafts/plan",
  ]
  with_tree(lines, () => {
    expect run_command("{copy_trench} --hold dig/t/drafts").stdout.lines()[..2] == [
      "held      t/drafts/",
      "left out  t/lost -> drafts/gone: broken, /here/dig/t/drafts/gone doesn't exist",
    ]
    expect tree("out/t")
      == ["_borrowed/plan: plan", "f: one", "round -> f", "through -> _borrowed/plan"]
  })
}

// The simulated disk gives the wrong real path for a pipe, so test/hold.sh has one as a PATH.
test "what's held isn't also left out, even if it couldn't have been copied" {
  with_tree(["dig/t/a\n: one", "dig/t/b = dig/t/a\n", "dig/t/l -> ../q/p\n", "dig/q/p\n|"], () => {
    set_mode("dig/t/b", 0)
    run = run_command("{copy_trench} --hold 'dig/t/a\n' --hold dig/q")
    expect run.exit_code == 0
    expect run.stdout.lines() == [
      `held      t/a\x0a`,
      `held      t/b = t/a\x0a`,
      `held      t/l -> ../q/p\x0a`,
      "Made out/t: 0 files (0 bytes), 3 held back.",
    ]
  })
}

test "the destination may be in a held folder" {
  with_tree(
    ["dig/t/diary.txt: day\n", "dig/t/a\\b.txt: x\n", "dig/t/outbox/sent.txt: old\n"],
    () => {
      run = run_command(
        `dig/t --archive dig --into dig/t/outbox --hold dig/t/outbox --hold 'dig/t/a\b.txt'`
      )
      expect run.exit_code == 0 and run.stderr == ""
      expect run.stdout.lines() == [
        `held      t/a\x5cb.txt`,
        "held      t/outbox/",
        "Made dig/t/outbox/t: 1 file (4 bytes), 2 held back.",
      ]
      expect tree("dig/t/outbox") == ["sent.txt: old\n", "t/diary.txt: day\n"]
    },
  )
}

test "the destination may be below two held folders" {
  with_tree(burials_dig, () => {
    holds = "{hold_burials}/grave-12 {hold_burials}"
    expect run_command("dig --archive dig --into dig/t/burials/grave-12 --note {holds}")
      == CommandResult {
        stdout: """
          held      t/burials/
          note      ABOUT.txt (83 bytes)
          Made dig/t/burials/grave-12/dig: 3 files (15 bytes), 2 folders, 1 held back.

          """,
      }
  })
}

test "a preview lists what's held" {
  with_tree(holding_dig, () => {
    holds = "--hold dig/t/finds/drafts --hold dig/t/burials.csv"
    expect run_command("{copy_trench} {holds} --preview") == CommandResult {
      stdout: """
        copy      burials.csv.bak (15 bytes)
        copy      finds/
        copy      finds/17.jpg (6 bytes)
        copy      finds-list.txt (3 bytes)
        held      t/burials.csv
        held      t/finds/drafts/
        Would make out/t: 3 files (24 bytes), 1 folder, 2 held back.

        """,
    }
  })
}

test "a mistaken PATH makes nothing" {
  with_tree(holding_dig, () => {
    expect run_command("{copy_trench} --hold dig/t/finds/drafts --hold dig/t/burial.csv")
      == refusal(
        "can't hold dig/t/burial.csv: it leads nowhere (broken, /here/dig/t/burial.csv doesn't exist)"
      )
    expect run_command("{copy_trench} --hold dig/t/finds/.. --preview") == refusal(
      "can't hold dig/t/finds/..: it leads to the folder to copy, or to a folder above it"
    )
    expect run_command("{copy_trench} --hold out/.keep")
      == refusal("can't hold out/.keep: it leads beyond the archive, to /here/out/.keep")
    expect tree("out") == [".keep: "]
  })
}

test "a PATH that can't be held is given as it was written, with the reason" {
  with_tree(["dig/t/f: one", "dig/p/q/f: two", "dig/exit -> ../out", "dig/l -> l"], () => {
    set_mode("dig/p/q", 0o300)
    preview = each("", "--preview")
    for (path, why) in [
      (`./dig/a\b c`, `it leads nowhere (broken, /here/dig/a\x5cb c doesn't exist)`),
      ("/here/dig/t/f/", "it leads nowhere (broken, /here/dig/t/f isn't a folder)"),
      ("dig/l", "it leads nowhere (broken, it goes in a circle through /here/dig/l)"),
      ("dig/exit", "it leads beyond the archive, to /here/out"),
      ("dig/p/../t/", "it leads to the folder to copy, or to a folder above it"),
      ("dig", "it leads to the folder to copy, or to a folder above it"),
      ("dig//p", "you don't have permission to list p/q, so its hard links are unknown"),
    ] {
      expect run_command("{copy_trench} --hold '{path}' {preview}")
        == refusal("can't hold {path}: {why}")
    }

    expect tree("out").is_empty()
  })
}

test "PATHs may overlap, and each held name in the copy's folders gets one line" {
  holds: List<Text> = [
    "dig/t/finds-list.txt",
    "dig/t/finds/drafts/a.txt",
    "./dig/plans/../t/finds/drafts/",
    "dig/t/finds/17.jpg",
    "dig/t/finds/drafts",
    "dig/plans",
  ]
  with_tree(holding_dig, () => {
    expect run_command("{copy_trench} --hold {holds.join(" --hold ")} --why") == CommandResult {
      stdout: """
        held      t/finds/17.jpg
        held      t/finds/drafts/
        held      t/finds-list.txt
        Made out/t: 2 files (30 bytes), 1 folder, 3 held back.

        """,
    }

    expect run_command("out/t --archive out --into dig/plans --preview") == CommandResult {
      stdout: """
        copy      burials.csv (15 bytes)
        copy      burials.csv.bak (15 bytes)
        copy      finds/
        Would make dig/plans/t: 2 files (30 bytes), 1 folder.

        """,
    }
  })
}

test "a PATH that the copy never meets gets no line" {
  with_tree(holding_dig, () => {
    expect run_command("{copy_trench} --name whole --why --hold dig/plans/site.pdf")
      == CommandResult { stdout: "Made out/whole: 6 files (44 bytes), 3 folders.\n" }
  })
}

test "PATHs may be repeated or nested" {
  with_tree(burials_dig, () => {
    holds = "{hold_burials}/grave-12 {hold_burials} --hold ./dig/t/finds/../burials/ {hold_burials}"
    expect run_command("{copy_trench} {holds} --preview") == CommandResult {
      stdout: """
        copy      burials-plan.txt (5 bytes)
        copy      diary.txt (4 bytes)
        copy      finds/
        copy      finds/17.jpg (6 bytes)
        held      t/burials/
        Would make out/t: 3 files (15 bytes), 1 folder, 1 held back.

        """,
    }
  })
}

test "what's held twice is counted once" {
  with_tree(burials_dig, () => {
    plan = "--hold dig/t/burials-plan.txt"
    holds = "{hold_burials} {hold_burials}/grave-12/dna.csv {plan} {plan}"
    expect run_command("{copy_trench} {holds} --note") == CommandResult {
      stdout: """
        held      t/burials/
        held      t/burials-plan.txt
        note      ABOUT.txt (66 bytes)
        Made out/t: 2 files (10 bytes), 1 folder, 2 held back.

        """,
    }
  })
}

test "a bad PATH is refused, even in a folder that's already held" {
  with_tree(burials_dig, () => {
    holds = "{hold_burials} {hold_burials} {hold_burials}/grave-13"
    expect run_command("{copy_trench} {holds}") == refusal(
      "can't hold dig/t/burials/grave-13: it leads nowhere (broken, /here/dig/t/burials/grave-13 doesn't exist)"
    )
  })
}

test "of several bad PATHs, the first is the one that's given" {
  with_tree(["dig/t/a/scan.raw: x"], () => {
    holds = "--hold dig/t/a --hold dig/t/lost-2 --hold dig/t/lost-1"
    expect run_command("{copy_trench} {holds}") == refusal(
      "can't hold dig/t/lost-2: it leads nowhere (broken, /here/dig/t/lost-2 doesn't exist)"
    )
  })
}
