// The copy appears whole or not at all, and replaces nothing (rule 6).
import system { FileTime }
import server/scenarios { CommandResult, main_host, power_loss, run_command, start_command }
import /src/main {
  at_each_file_operation, copy_trench, metadata, names_in, plain_dig, refusal, set_mode, set_owner,
  set_time, small_copy, small_dig, tree, with_tree,
}

with scenarios

test "nothing at the destination is replaced" {
  taken: Text = each("t/", "t: mine", "t/a: mine", "t -> nowhere")
  with_tree(["dig/t/a: one", "out/{taken}"], () => {
    expect run_command(copy_trench) == refusal(`"out/t": it already exists`)
    expect tree("out") == [taken]
  })
}

test "an earlier copy isn't replaced, whatever options it was made with" {
  (first, second) = each(("", ""), ("--hold dig/t/burials.csv --note", "--note"))
  (naming, name) = each(("", "t"), ("--name for-review", "for-review"))
  with_tree(plain_dig, () => {
    expect run_command("{copy_trench} {naming} {first}").exit_code == 0
    expect run_command("{copy_trench} {naming} {second}")
      == refusal("\"out/{name}\": it already exists")
  })
}

test "of two runs to one destination, exactly one makes the copy" {
  with_tree(small_dig, () => {
    (first, second) = at_each_file_operation(
      () => run_command(copy_trench).exit_code,
      () => run_command(copy_trench).exit_code,
      pause: 0s,
    )

    expect (first, second) is (0, none) | (0, some(2)) | (2, some(0))
    expect names_in("out") == ["t"]
    expect tree("out/t") == small_copy
  })
}

test "a full disk leaves nothing behind" {
  with_tree(["dig/t/a: one", "dig/t/b: {"x".repeat(9000)}"], () => {
    main_host().edit_disk(disk => disk.free_bytes = 5000)
    expect run_command(copy_trench).exit_code == 2
    expect tree("out").is_empty()
  })
}

test "a failure at the very end removes read-only folders too" {
  with_tree(["dig/t/a/b: one"], () => {
    set_mode("dig/t/a", 0o500)
    set_mode("dig/t", 0o500)
    main_host().edit_disk(disk => disk.failing_syncs = 1)
    expect run_command(copy_trench).exit_code == 2
    expect tree("out").is_empty()
  })
}

test "Ctrl-C at any moment leaves no draft" {
  with_tree(small_dig, () => {
    process = start_command(copy_trench)
    (code, sent) =
      at_each_file_operation(() => process.wait_for_exit(10m), () => process.signal(:int))
    expect code == if sent is none { 0 } else { 130 }
    if not names_in("out").is_empty() {
      expect names_in("out") == ["t"]
      expect tree("out/t") == small_copy
    }
  })
}

test "after a kill, a power cut or a disk error, the copy is whole or absent" {
  with_tree(small_dig, () => {
    before = tree("dig")
    var code = -1
    simulate(() => { code = run_command(copy_trench).exit_code })
    if code == 0 { power_loss() }

    is_there = names_in("out").has("t")
    if code == 0 { expect is_there }  // 3 warns that a power cut may take it.
    if code == 2 { expect not is_there }
    expect code != 1
    if not is_there { expect run_command(copy_trench).exit_code == 0 }
    expect tree("out/t") == small_copy
    expect tree("dig") == before
  })
}

test "folders' modes and times survive a power cut, even if they shut out their owner" {
  mode = each(0o755, 0o075)
  with_tree(List.filled_by(each(1, 40), n => "dig/t/a/{n}/"), () => {
    set_owner("dig/t/a", 1000, 0)
    set_mode("dig/t/a", mode)
    time = FileTime.from_seconds(1)
    for name in ["t", "t/a", "t/a/0"] { set_time(system.any_path("dig/{name}"), time) }
    expect run_command(copy_trench).exit_code == 0
    power_loss()

    expect metadata("out/t/a").mode == mode
    set_mode("out/t/a", 0o755)
    for name in ["t", "t/a", "t/a/0"] {
      made = metadata(system.any_path("out/{name}"))
      expect (made.mode, made.modified, made.accessed) == (0o755, time, time)
    }
  })
}

test "a killed run's draft is pointed out, and left alone" {
  draft = ".standalone-unfinished-00"
  with_tree(["dig/t/", "out/{draft}/f: one"], () => {
    expect run_command(copy_trench) == CommandResult {
      stdout: "Made out/t: 0 files (0 bytes).\n",
      stderr: "standalone: out/{draft} is unfinished; remove it unless a copy is under way\n",
    }

    expect tree("out") == ["{draft}/f: one", "t/"]
  })
}
