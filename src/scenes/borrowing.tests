// What a link leads to elsewhere in the archive is brought in (rules 2 and 3).
import server/scenarios { CommandResult, run_command }
import /src/main { copy_trench, metadata, set_mode, tree, with_tree }

with scenarios

test "outside targets become real files, each copied once" {
  lines: List<Text> = [
    "dig/plans/site: plan",
    "dig/plans/same = dig/plans/site",
    "dig/plans/unwanted: no",
    "dig/plans/latest -> site",
    "dig/maps/site: map",
    "dig/t/a -> ../plans/latest",
    "dig/t/b/c -> /here/dig/plans/site",
    "dig/t/d -> ../plans/same",
    "dig/t/e -> ../maps/site",
  ]
  with_tree(lines, () => {
    set_mode("dig/plans", 0o710)
    expect run_command(copy_trench).exit_code == 0
    expect tree("out/t") == [
      "_borrowed/maps/site: map",
      "_borrowed/plans/same: plan",
      "_borrowed/plans/site = _borrowed/plans/same",
      "a -> _borrowed/plans/site",
      "b/c -> ../_borrowed/plans/site",
      "d -> _borrowed/plans/same",
      "e -> _borrowed/maps/site",
    ]
    expect metadata("out/t/_borrowed/plans").mode == 0o710
  })
}

test "a borrowed folder comes whole, and its links are followed too" {
  lines: List<Text> = [
    "dig/t/photo: one",
    "dig/t/plans -> ../plans/2024",
    "dig/plans/2024/back -> ../../t",
    "dig/plans/2024/key -> ../key",
    "dig/plans/2024/photo = dig/t/photo",
    "dig/plans/2024/up -> ..",
    "dig/plans/2023/unwanted: no",
    "dig/plans/key: two",
  ]
  with_tree(lines, () => {
    expect run_command(copy_trench) == CommandResult {
      exit_code: 1,
      stdout: """
        left out  plans/2024/up -> ..: refused, it leads back up to plans
        Made out/t: 2 files (6 bytes), 3 folders, 1 hard link, 3 symbolic links, 2 borrowed in _borrowed, 1 left out.

        """,
    }

    expect tree("out/t") == [
      "_borrowed/plans/2024/back -> ../../..",
      "_borrowed/plans/2024/key -> ../key",
      "_borrowed/plans/2024/photo: one",
      "_borrowed/plans/key: two",
      "photo = _borrowed/plans/2024/photo",
      "plans -> _borrowed/plans/2024",
    ]
  })
}

test "the trench keeps its own names, and the borrowed files make way" {
  with_tree(["dig/t/_Borrowed/f: mine", "dig/t/_borrowed-2 -> ../f", "dig/f: theirs"], () => {
    expect run_command(copy_trench).exit_code == 0
    expect tree("out/t")
      == ["_Borrowed/f: mine", "_borrowed-2 -> _borrowed-3/f", "_borrowed-3/f: theirs"]
  })
}
