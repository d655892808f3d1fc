// A request that can't be carried out makes nothing, and says why.
import server/scenarios { run_command }
import /src/main { copy_trench, refusal, set_mode, tree, with_tree }

with scenarios

test "a trench that isn't in the archive is refused" {
  with_tree(["dig/t/a/b: one", "dig/plans/", "dig/exit -> ../dig2", "dig2/c: two"], () => {
    beyond = refusal("the folder to copy isn't in the archive")
    expect run_command("dig2 --archive dig --into out") == beyond
    expect run_command("dig/exit --archive dig --into out") == beyond
    expect run_command("dig/t --archive dig/plans --into out") == beyond
    expect tree("out").is_empty()
  })
}

test "a trench that isn't a folder is refused" {
  with_tree(["dig/t/a/b: one"], () => {
    expect run_command("dig/t/a/b --archive dig --into out")
      == refusal(`"dig/t/a/b": it isn't a folder`)
    expect tree("out").is_empty()
  })
}

test "a trench that can't be entered is refused, and not copied as empty" {
  with_tree(["dig/t/a: one"], () => {
    set_mode("dig/t", 0o600)
    expect run_command(copy_trench) == refusal(`"dig/t": access is denied`)
    expect tree("out").is_empty()
  })
}

test "the root folder's copy needs a name" {
  with_tree([], () => {
    expect run_command("/ --archive / --into out")
      == refusal("the root folder has no name, so give the copy one with --name")
  })
}

test "the copy's name can't be a path" {
  with_tree(["dig/t/a: one"], () => {
    run = run_command("{copy_trench} --name ../up")
    expect run.exit_code == 2 and run.stdout == "" and run.stderr.contains("must be one name")
  })
}

test "the copy may not go in the trench" {
  with_tree(["dig/t/a/b: one"], () => {
    expect run_command("dig/t --archive dig --into dig/t/a")
      == refusal("the destination is inside a folder that would be copied")
    expect tree("out").is_empty()
  })
}

test "the copy may go elsewhere in the archive, but not in a borrowed folder" {
  with_tree(["dig/t/a -> ../plans", "dig/plans/", "dig/outbox/"], () => {
    expect run_command("dig/t --archive dig --into dig/outbox").exit_code == 0
    expect run_command("dig/t --archive dig --into dig/plans")
      == refusal("the destination is inside a folder that would be copied")
  })
}
