// Each file is copied once, and its hard links stay shared (rule 5).
import server/scenarios { CommandResult, run_command }
import /src/main { copy_trench, metadata, plain_dig, tree, with_tree }

with scenarios

test "copies the files and folders of the trench, and no others" {
  with_tree(["dig/t/a/b: one", "dig/t/c: ", "dig/t/empty/", "dig/other: two"], () => {
    expect run_command(copy_trench)
      == CommandResult { stdout: "Made out/t: 2 files (3 bytes), 2 folders.\n" }
    expect tree("out") == ["t/a/b: one", "t/c: ", "t/empty/"]
  })
}

test "hard links stay shared, and files that only look alike don't" {
  lines: List<Text> = [
    "dig/t/layers/1: photo",
    "dig/t/finds/17 = dig/t/layers/1",
    "dig/t/finds/18: photo",
    "dig/t/z = dig/t/layers/1",
    "dig/elsewhere = dig/t/layers/1",
  ]
  with_tree(lines, () => {
    expect run_command(copy_trench).stdout
      == "Made out/t: 2 files (10 bytes), 2 folders, 2 hard links.\n"
    expect tree("out/t")
      == ["finds/17: photo", "finds/18: photo", "layers/1 = finds/17", "z = finds/17"]
    expect metadata("out/t/z").links == 3
    expect metadata("dig/t/z").links == 4
  })
}

test "the copy can have another name, and can be of the whole archive" {
  with_tree(["dig/t/a: one"], () => {
    expect run_command("dig/t/.. --archive dig/ --into out --name all").exit_code == 0
    expect tree("out") == ["all/t/a: one"]
  })
}

test "a copy can be copied in its turn" {
  with_tree(plain_dig, () => {
    expect run_command(copy_trench)
      == CommandResult { stdout: "Made out/t: 2 files (21 bytes), 1 folder.\n" }
    expect run_command("out/t --archive out --into dig/plans --name again")
      == CommandResult { stdout: "Made dig/plans/again: 2 files (21 bytes), 1 folder.\n" }
  })
}
