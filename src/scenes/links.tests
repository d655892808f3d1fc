// A link that ends in the copy works wherever the copy is moved (rules 2 and 3).
import server/scenarios { CommandResult, main_host, run_command }
import /src/main { copy_trench, metadata, tree, with_tree }

with scenarios

test "a link that ends inside is rewritten to work anywhere, whatever way it took" {
  lines: List<Text> = [
    "dig/t/a/f: one",
    "dig/t/absolute -> /here/dig/t/a/f",
    "dig/t/b/around -> ../../t/a",
    "dig/t/b/self -> ../b",
    "dig/t/b/top -> /here/dig/t/",
    "dig/t/far -> ../hop",
    "dig/hop -> ../shortcut/a/f",
    "shortcut -> dig/t",
  ]
  with_tree(lines, () => {
    expect run_command("shortcut --archive dig --into out")
      == CommandResult { stdout: "Made out/t: 1 file (3 bytes), 2 folders, 5 symbolic links.\n" }
    expect tree("out/t") == [
      "a/f: one", "absolute -> a/f", "b/around -> ../a", "b/self -> .", "b/top -> ..", "far -> a/f",
    ]
    expect metadata("out/t/far").modified == metadata("dig/t/far").modified
  })
}

test "a link up to a folder that's borrowed anyway is kept, in either order" {
  whole = each("a", "z")
  with_tree(["dig/t/m -> ../p/q", "dig/t/{whole} -> ../p", "dig/p/q/up -> .."], () => {
    expect run_command(copy_trench).exit_code == 0
    expect tree("out/t/_borrowed") == ["p/q/up -> .."]
  })
}

test "on a disk that ignores case, a link works however it spells its target" {
  lines: List<Text> = [
    "dig/t/finds/17.jpg: photo",
    "dig/t/a -> Finds/17.JPG",
    "dig/t/b -> ../Plans/Site",
    "dig/t/c -> ../plans/site",
    "dig/t/d -> ../maps/new",
    "dig/plans/site: plan",
    "dig/maps/new/up -> /here/dig/MAPS",
    "dig/maps/unwanted: no",
  ]
  with_tree(lines, () => {
    main_host().edit_disk(disk => disk.ignores_case = true)
    run = run_command(copy_trench)
    expect run.stderr == "" and run.exit_code == 1
    expect run.stdout.starts_with(
      "left out  maps/new/up -> /here/dig/MAPS: refused, it leads back up to maps\nMade"
    )

    expect tree("out/t") == [
      "_borrowed/maps/new/",
      "_borrowed/plans/site: plan",
      "a -> finds/17.jpg",
      "b -> _borrowed/plans/site",
      "c -> _borrowed/plans/site",
      "d -> _borrowed/maps/new",
      "finds/17.jpg: photo",
    ]
  })
}
