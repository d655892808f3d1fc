// Modes, groups and times carry over, and nobody new gets in (rules 5 and 7).
import file_details
import system { FileTime }
import server/scenarios { CommandResult, main_host, run_command }
import /src/main {
  copy_trench, give_up_root, metadata, names_in, run_and_meddle, set_mode, set_owner, set_time,
  small_copy, small_dig, tree, with_tree,
}

with scenarios

test "modes and times carry over, even for read-only folders" {
  with_tree(["dig/t/a/b: one"], () => {
    below: List<(Text, Int)> = [("t/a/b", 0o4467), ("t/a", 0o1500), ("t", 0o2555)]
    for (name, mode) in below {
      path = system.any_path("dig/{name}")
      set_mode(path, mode)
      main_host().run_function(() => {
        file_details.set_times(path, FileTime.from_seconds(mode, 123), FileTime.from_seconds(-5))
      })
    }

    expect run_command(copy_trench).exit_code == 0
    for (name, mode) in below {
      made = metadata(system.any_path("out/{name}"))
      expect made.mode == mode
      expect made.modified == FileTime.from_seconds(mode, 123)
      expect made.accessed == FileTime.from_seconds(-5)
    }
  })
}

test "the shelf gets the trench's mode and time, and a folder on the way keeps its own" {
  with_tree(["dig/t/l -> ../p/f", "dig/p/f: one"], () => {
    set_mode("dig/t", 0o751)
    set_mode("dig/p", 0o705)
    set_time("dig/t", FileTime.from_seconds(1))
    set_time("dig/p", FileTime.from_seconds(2))
    expect run_command(copy_trench).exit_code == 0
    shelf = metadata("out/t/_borrowed")
    expect shelf.mode == 0o751 and shelf.modified == FileTime.from_seconds(1)
    on_the_way = metadata("out/t/_borrowed/p")
    expect on_the_way.mode == 0o705 and on_the_way.modified == FileTime.from_seconds(2)
  })
}

test "a file keeps its group, or else its group and others get what both had" {
  may_keep = each(true, false)
  (mode, narrowed) = each((0o640, 0o600), (0o604, 0o600), (0o664, 0o644), (0o755, 0o755))
  with_tree(["dig/t/burials.csv: one"], () => {
    set_owner("dig/t/burials.csv", 1000, 50)
    set_mode("dig/t/burials.csv", mode)
    if not may_keep { give_up_root() }
    expect run_command(copy_trench).exit_code == 0
    made = metadata("out/t/burials.csv")
    expect (made.group, made.mode) == if may_keep { (50, mode) } else { (0, narrowed) }
  })
}

test "someone else's set-ID program doesn't become mine" {
  (user, group, mode) =
    each((2000, 50, 0o755), (2000, 0, 0o2755), (1000, 50, 0o4755), (1000, 0, 0o6755))
  with_tree(["dig/t/run: code"], () => {
    set_owner("dig/t/run", user, group)
    set_mode("dig/t/run", 0o6755)
    expect metadata("dig/t/run").mode == 0o6755
    give_up_root()
    expect run_command(copy_trench).exit_code == 0
    expect metadata("out/t/run").mode == mode
  })
}

test "a program that keeps its group keeps its set-group-ID bit" {
  with_tree(["dig/t/run: code"], () => {
    set_owner("dig/t/run", 2000, 50)
    set_mode("dig/t/run", 0o6755)
    expect run_command(copy_trench).exit_code == 0
    made = metadata("out/t/run")
    expect (made.user, made.group, made.mode) == (0, 50, 0o2755)
  })
}

test "someone else's folder is copied, even if its mode shuts out the copy's owner" {
  with_tree(["dig/t/a/b/c: one"], () => {
    set_owner("dig/t/a", 1000, 0)
    set_mode("dig/t/a", 0o075)
    set_mode("dig/t/a/b", 0o751)
    expect run_command(copy_trench)
      == CommandResult { stdout: "Made out/t: 1 file (3 bytes), 2 folders.\n" }
    expect metadata("out/t/a").mode == 0o075
    set_mode("out/t/a", 0o700)
    expect metadata("out/t/a/b").mode == 0o751
    expect tree("out") == ["t/a/b/c: one"]
  })
}

test "nobody else can get into the draft until it's complete" {
  with_tree(small_dig, () => {
    set_mode("dig/t", 0o777)
    main_host().edit_disk(disk => disk.default_umask = 0)
    (run, _) = run_and_meddle(copy_trench, () => {
      for name in names_in("out") {
        if metadata("out/{name}").mode != 0o700 { expect tree("out/{name}") == small_copy }
      }
    })

    expect run.exit_code == 0 and metadata("out/t").mode == 0o777
  })
}
