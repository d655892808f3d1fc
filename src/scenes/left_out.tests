// What isn't copied is named, with the reason why not (rules 1, 3 and 4).
import server/scenarios { CommandResult, run_command }
import /src/main { copy_trench, set_mode, tree, with_tree }

with scenarios

test "what can't be copied is explained" {
  with_tree(
    ["dig/t/a: one", "dig/t/b: two", "dig/t/c/d: three", "dig/t/e/f: 4", "dig/t/p|"],
    () => {
      set_mode("dig/t/b", 0o200)
      set_mode("dig/t/c", 0o300)
      set_mode("dig/t/e", 0o600)
      expect run_command(copy_trench) == CommandResult {
        exit_code: 1,
        stdout: """
          left out  t/b: you don't have permission to read it
          left out  t/c: you don't have permission to read it
          left out  t/e: you don't have permission to read it
          left out  t/p: it's a pipe, a socket or a device
          Made out/t: 1 file (3 bytes), 4 left out.

          """,
      }

      expect tree("out") == ["t/a: one"]
    },
  )
}

test "every broken or refused link is explained" {
  lines: List<Text> = [
    "dig/all/t/f: one",
    "dig/all/t/a -> gone",
    "dig/all/t/b -> f/x",
    "dig/all/t/c -> c",
    "dig/all/t/d -> ..",
    "dig/all/t/e -> ../..",
    "dig/all/t/g -> ../../innocent",
    "dig/all/t/h -> /",
    "dig/all/t/i -> ../../locked/f",
    "dig/all/t/j -> pipe",
    "dig/all/t/pipe|",
    "dig/innocent -> ../dig-private/pay",
    "dig/locked/f: two",
    "dig-private/pay: secret",
  ]
  with_tree(lines, () => {
    set_mode("dig/locked", 0)
    expect run_command("dig/all/t --archive dig --into out") == CommandResult {
      exit_code: 1,
      stdout: """
        left out  all/t/a -> gone: broken, /here/dig/all/t/gone doesn't exist
        left out  all/t/b -> f/x: broken, /here/dig/all/t/f isn't a folder
        left out  all/t/c -> c: broken, it goes in a circle through /here/dig/all/t/c
        left out  all/t/d -> ..: refused, it leads back up to all
        left out  all/t/e -> ../..: refused, it leads back up to the whole archive
        left out  all/t/g -> ../../innocent: refused, it leads beyond the archive, to /here/dig-private/pay
        left out  all/t/h -> /: refused, it leads beyond the archive, to /
        left out  all/t/i -> ../../locked/f: it can't be followed at /here/dig/locked/f (access is denied)
        left out  all/t/j -> pipe: it leads to all/t/pipe, which couldn't be copied
        left out  all/t/pipe: it's a pipe, a socket or a device
        Made out/t: 1 file (3 bytes), 10 left out.

        """,
    }

    expect tree("out") == ["t/f: one"]
  })
}

test "a target that can't be borrowed is explained, and leaves no empty folders" {
  with_tree(["dig/t/a -> ../p/f", "dig/t/b -> ../p/f", "dig/p/f: one"], () => {
    set_mode("dig/p/f", 0)
    expect run_command(copy_trench).stdout == """
      left out  p/f: you don't have permission to read it
      left out  t/a -> ../p/f: it leads to p/f, which couldn't be copied
      left out  t/b -> ../p/f: it leads to p/f, which couldn't be copied
      Made out/t: 0 files (0 bytes), 3 left out.

      """
    expect tree("out") == ["t/"]
  })
}
