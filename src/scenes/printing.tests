// What a preview and a report print.
import server/scenarios { CommandResult, main_host, run_command, start_command }
import /src/main { copy_trench, plain_dig, tree, with_tree }

with scenarios

test "a preview lists the whole copy, and makes nothing" {
  lines: List<Text> = [
    "dig/t/finds/17: photo",
    "dig/t/layer = dig/t/finds/17",
    "dig/t/old -> gone",
    "dig/t/plan -> /here/dig/plans/site",
    "dig/plans/site: {"x".repeat(1200)}",
  ]
  with_tree(lines, () => {
    changes = main_host().edit_disk(disk => disk.changes_tried)
    expect run_command("{copy_trench} --preview") == CommandResult {
      exit_code: 1,
      stdout: """
        borrow    _borrowed/
        borrow    _borrowed/plans/
        borrow    _borrowed/plans/site (1,200 bytes)
        copy      finds/
        copy      finds/17 (5 bytes)
        copy      layer = finds/17
        copy      plan -> _borrowed/plans/site
        left out  t/old -> gone: broken, /here/dig/t/gone doesn't exist
        Would make out/t: 2 files (1,205 bytes), 3 folders, 1 hard link, 1 symbolic link, 1 borrowed in _borrowed, 1 left out.

        """,
    }

    expect main_host().edit_disk(disk => disk.changes_tried) == changes
  })
}

test "a preview prints just its list and the totals when all can be copied" {
  with_tree(plain_dig, () => {
    expect run_command("{copy_trench} --preview") == CommandResult {
      stdout: """
        copy      burials.csv (15 bytes)
        copy      finds/
        copy      finds/17.jpg (6 bytes)
        Would make out/t: 2 files (21 bytes), 1 folder.

        """,
    }
  })
}

test "a preview goes by bytes, and lists a folder's contents before the next name" {
  lines: List<Text> = [
    "dig/t/Zone.txt: z\n",
    "dig/t/a/scan.raw: {"x".repeat(1200)}",
    "dig/t/a-b.txt: ",
    "dig/t/tab\there.txt: x",
  ]
  with_tree(lines, () => {
    expect run_command("{copy_trench} -n") == CommandResult {
      stdout: """
        copy      Zone.txt (2 bytes)
        copy      a/
        copy      a/scan.raw (1,200 bytes)
        copy      a-b.txt (0 bytes)
        copy      tab\\x09here.txt (1 byte)
        Would make out/t: 4 files (1,203 bytes), 1 folder.

        """,
    }
  })
}

test "no name or link can forge a line of the report" {
  lines: List<Text> = [
    "dig/t/a\nb: 1",
    "dig/t/c = dig/t/a\nb",
    "dig/t/d -> a\nb",
    "dig/t/e -> gone\n",
    "dig/t/f -> /here/private\n",
    "dig/t/g -> p\n",
    "dig/t/p\n|",
    "private\n/",
  ]
  with_tree(lines, () => {
    expect run_command("{copy_trench} --preview --name t\u{1b}").stdout.lines() == [
      `copy      a\x0ab (1 byte)`,
      `copy      c = a\x0ab`,
      `copy      d -> a\x0ab`,
      `left out  t/e -> gone\x0a: broken, /here/dig/t/gone\x0a doesn't exist`,
      `left out  t/f -> /here/private\x0a: refused, it leads beyond the archive, to /here/private\x0a`,
      `left out  t/g -> p\x0a: it leads to t/p\x0a, which couldn't be copied`,
      `left out  t/p\x0a: it's a pipe, a socket or a device`,
      `Would make out/t\x1b: 1 file (1 byte), 1 hard link, 1 symbolic link, 4 left out.`,
    ]
  })
}

test "a report that can't be printed isn't taken for success" {
  with_tree(["dig/t/a: one", "dig/t/l -> gone"], () => {
    process = start_command(copy_trench, has_piped_output: true)
    process.close_output()
    expect process.wait_for_exit(1m) == 3
    expect process.stderr().starts_with("standalone: the report couldn't be printed")
    expect tree("out") == ["t/a: one"]
  })
}
