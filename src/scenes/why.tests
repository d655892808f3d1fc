// `--why` names the link that each thing is borrowed for (rule 11).
import server/scenarios { CommandResult, run_command }
import /src/main { copy_trench, remove_tree, set_mode, tree, with_tree }

with scenarios

fn why_lines() -> List<Text> {
  lines = run_command("{copy_trench} --why --preview").stdout
  lines.lines().filter_map(line => line.strip_prefix("why       ").map(rest => copy rest))
}

test "--why adds its lines before the held ones, and changes nothing else" {
  lines: List<Text> = [
    "dig/maps/grid.pdf: {"x".repeat(80)}",
    "dig/plans/grid.pdf -> ../maps/grid.pdf",
    "dig/plans/site.pdf: plan\n",
    "dig/t/broken -> gone",
    "dig/t/next -> ../t2",
    "dig/t/plans -> ../plans",
    "dig/t2/a: {"x".repeat(1200)}",
    "dig/t2/b/c: one",
    "dig/t2/register.csv: bones",
  ]
  why = """
    why       plans/ (1 file, 5 bytes) for t/plans
    why       t2/ (2 files, 1,203 bytes) for t/next
    why       maps/grid.pdf (1 file, 80 bytes) for plans/grid.pdf

    """
  with_tree(lines, () => {
    command = "{copy_trench} --hold dig/t2/register.csv {each("", "--preview")}"
    plain = run_command(command)
    made = tree("out")
    remove_tree("out/t")
    expect plain.stdout.count("held      ") == 1
    expect run_command("{command} --why")
      == CommandResult { ..plain, stdout: plain.stdout.replace("held      ", "{why}held      ") }
    expect tree("out") == made
  })
}

test "a target inside a borrowed folder only has a line if it was borrowed first" {
  lines: List<Text> = [
    "dig/p/early: one",
    "dig/p/late: two",
    "dig/p/same-round: three",
    "dig/q/a -> ../p/same-round",
    "dig/q/b -> ../p",
    "dig/q/c -> ../p/early",
    "dig/p/l -> late",
    "dig/t/a -> ../q",
    "dig/t/b -> ../p/early",
  ]
  with_tree(lines, () => {
    expect why_lines() == [
      "p/early (1 file, 3 bytes) for t/b",
      "q/ (0 files, 0 bytes) for t/a",
      "p/ (3 files, 11 bytes) for q/b",
    ]
  })
}

test "a line names its round's first link, and counts each file once" {
  lines: List<Text> = [
    "dig/t/f: one",
    "dig/p\n/a = dig/t/f",
    "dig/p\n/b/c = dig/t/f",
    "dig/p\n/d: one",
    "dig/p\n-2 = dig/t/f",
    "dig/a/l -> ../p\n",
    "dig/t/a -> ../a",
    "dig/t/b-1 -> ../p\n",
    "dig/t/b/z\n -> ../../p\n",
    "dig/t/c -> ../p\n-2",
    "dig/t/inside -> f",
  ]
  with_tree(lines, () => {
    expect why_lines() == [
      "a/ (0 files, 0 bytes) for t/a",
      `p\x0a/ (2 files, 6 bytes) for t/b/z\x0a`,
      `p\x0a-2 (1 file, 3 bytes) for t/c`,
    ]
  })
}

test "a link back up is never the reason that a folder is borrowed" {
  lines: List<Text> = [
    "dig/t/l -> ../p/q",
    "dig/p/q/a -> ..",
    "dig/p/q/b -> ../../r",
    "dig/r/l -> ../p",
  ]
  with_tree(lines, () => {
    expect why_lines() == [
      "p/q/ (0 files, 0 bytes) for t/l",
      "r/ (0 files, 0 bytes) for p/q/b",
      "p/ (0 files, 0 bytes) for r/l",
    ]
  })
}

test "what's below a folder that can't be listed only comes with its own link" {
  lines: List<Text> = [
    "dig/a: one",
    "dig/z: two",
    "dig/p/locked/d/l -> /here/dig/a",
    "dig/p/l -> locked/d",
    "dig/p/m -> ../z",
    "dig/t/l -> ../p",
  ]
  with_tree(lines, () => {
    set_mode("dig/p/locked", 0o100)
    expect why_lines() == [
      "p/ (0 files, 0 bytes) for t/l",
      "z (1 file, 3 bytes) for p/m",
      "a (1 file, 3 bytes) for p/locked/d/l",
    ]
  })
}

test "a copy of the whole archive borrows nothing" {
  with_tree(["dig/t/l -> ../f", "dig/f: one"], () => {
    expect run_command("dig --archive dig --into out --why")
      == CommandResult { stdout: "Made out/dig: 1 file (3 bytes), 1 folder, 1 symbolic link.\n" }
  })
}
