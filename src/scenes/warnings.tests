// I'm told what was narrowed or not kept (rule 8).
import system { FileTime }
import server/scenarios { CommandResult, main_host, run_command }
import /src/disks { earliest, latest }
import /src/main {
  copy_trench, give_up_root, metadata, set_mode, set_owner, set_time, warning, with_tree_on_ext4,
}

with scenarios

const year_2500 = FileTime.from_seconds(16_725_225_600)

table Age     | time: FileTime                                   | is_kept: Bool {
  recent      | FileTime.from_seconds(1_000_000_000, 5)          | true
  two_s_late  | FileTime.from_seconds(latest + 2)                | true
  more_late   | FileTime.from_seconds(latest + 2, 1)             | false
  two_s_early | FileTime.from_seconds(earliest - 2)              | true
  more_early  | FileTime.from_seconds(earliest - 3, 999_999_999) | false
}

type Rights = Int where 0 <= it <= 7

data Original { group: Rights, others: Rights, is_in_my_group: Bool, age: Age }

// Each item of a copy of `told_dig` in the preview's order, and which original it takes after.
const told_items: List<(Text, Int)> = [
  (".", 0),
  ("_borrowed", 0),
  ("_borrowed/p", 1),
  ("_borrowed/p/f", 2),
  ("a", 3),
  (`a/x\x0ay`, 4),
  ("a-link", 5),
]

const told_originals: List<Text> = ["t", "p", "p/f", "t/a", "t/a/x\ny", "t/a-link"]

const told_dig: List<Text> = [
  "dig/p/f: one",
  "dig/t/a/x\ny: two",
  "dig/t/a-link -> ../p/f",
  "dig/t/b = dig/p/f",
]

test "what was narrowed or not kept is told, in order, but only for a copy" {
  with_tree_on_ext4(["dig/t/burials.csv: one", "dig/t/diary.txt: two"], () => {
    set_owner("dig/t/burials.csv", 1000, 50)
    set_mode("dig/t/burials.csv", 0o751)
    set_mode("dig/t/diary.txt", 0o600)
    set_mode("dig/t", 0o711)
    set_time("dig/t/diary.txt", year_2500)
    set_time("dig/t", year_2500)
    give_up_root()
    main_host().edit_disk(disk => disk.fixed_mode = 0o711)

    expect run_command("{copy_trench} --preview").stderr == ""
    main_host().edit_disk(disk => disk.failing_syncs = 1)
    failure = run_command(copy_trench)
    expect failure.exit_code == 2 and failure.stderr.lines().size == 1

    expect run_command(copy_trench) == CommandResult {
      stdout: "Made out/t: 2 files (6 bytes).\n",
      stderr: """
        standalone: narrowed the permissions of 1 item, first burials.csv
        standalone: the disk didn't keep the mode of 1 item, first diary.txt
        standalone: the disk didn't keep the time of 2 items, first .

        """,
    }
  })
}

test "I'm told of just what was narrowed or not kept" (
  originals: [Original; 6],
  has_fixed_modes: Bool,
) {
  with_tree_on_ext4(told_dig, () => {
    for n, original in originals {
      path = system.any_path("dig/{told_originals[n]}")
      set_time(path, original.age.time)
      set_owner(path, 1000, if original.is_in_my_group { 0 } else { 50 })
      if metadata(path).kind is not :link {
        set_mode(path, 0o700 + 8 * original.group + original.others)
      }
    }

    var narrowed = List<Text>(), modes = List<Text>(), times = List<Text>()
    for (name, n) in told_items {
      original = originals[n]
      if not original.age.is_kept { times.push(name) }
      if name == "a-link" { continue }
      is_narrowed = not original.is_in_my_group and original.group != original.others
      if is_narrowed { narrowed.push(name) }

      // The fixed mode is 0700, which is right if the group and others are to have no rights.
      left = if is_narrowed {
        original.group & original.others
      } else {
        original.group | original.others
      }

      if has_fixed_modes and left != 0 { modes.push(name) }
    }

    give_up_root()
    if has_fixed_modes { main_host().edit_disk(disk => disk.fixed_mode = 0o700) }
    expect run_command(copy_trench) == CommandResult {
      stdout: "Made out/t: 2 files (6 bytes), 3 folders, 1 hard link, 1 symbolic link, 1 borrowed in _borrowed.\n",
      stderr: warning("narrowed the permissions", narrowed)
        + warning("the disk didn't keep the mode", modes)
        + warning("the disk didn't keep the time", times),
    }
  })
}
