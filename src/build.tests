import system { FakeDisk, OpenFile }
import unix { FileControl, FileInfo }
import ./disks
import ./plan { plan_of_trench }
import ./trees

with Fs, Disk, FileInfo, FileControl = FakeDisk.new()

fn build(plan: Plan) {
  made = make_copy(Archive.open("dig"), plan, none, io.Folder.open_to_edit("out"), "t")
  expect made.sync_failure is none
}

test "two names that the destination takes for one are never merged" {
  // The archive's disk has to tell them apart, so the second is renamed in the plan alone.
  Fs.ignores_case = true
  first: Text = each("a/x: one", "a: one", "a -> .")
  second: Text = each("b/", "b: two", "b -> .")
  trees.make(["out/", "dig/t/{first}", "dig/t/{second}"])
  var plan = plan_of_trench()
  plan.entries[plan.entries.size - 1].at = ["A"]

  expect build(plan) fails io.Error { reason: :exists, .. }
  expect trees.describe("out").is_empty()
}

test "a destination that can't hold links gets no copy, and not a lesser one" {
  link: Text = each("dig/t/b = dig/t/a", "dig/t/b -> a")
  trees.make(["out/", "dig/t/a: one", link])
  Fs.supports_links = false
  expect build(plan_of_trench()) fails io.Error { reason: :unsupported, .. }
  expect trees.describe("out").is_empty()
}

test "what has taken the copy's name since the survey is left alone" {
  taken: Text = each("t/", "t: mine", "t/a: mine", "t -> nowhere")
  trees.make(["dig/t/a: one"])
  plan = plan_of_trench()
  trees.make(["out/{taken}"])
  expect build(plan) fails io.Error { reason: :exists, .. }
  expect trees.describe("out") == [taken]
}

test "a read that comes up short fails the copy, even if the file seems unchanged" {
  trees.make(["out/", "dig/t/a: one"])
  plan = plan_of_trench()
  Disk.read_at_yielding.answer_next(:ok(0))
  expect build(plan) fails io.Error { reason: :changed, .. }
  expect trees.describe("out").is_empty()
}

test "a file that's too large to write fails the copy, and leaves no draft" {
  trees.make(["out/", "dig/t/scan: "])
  size = each(1 << 62, (1 << 62) + 1, Int.max_value())
  hole_sizes = Map.of_pairs([(trees.inode_of("dig/t/scan"), size)])
  with FileInfo = disks.Disguise { hole_sizes } {
    expect build(plan_of_trench()) fails io.Error { reason: :too_large, .. }
  }

  expect trees.describe("out").is_empty()
}

fn seen(path: Path) -> Metadata {
  file_details.metadata(path, false) else panic("it's missing")
}

// Makes it seem that dig/t/diary, or everything but that, gives this answer when asked for its ACL.
type AclAnswer { diary: Int, is_for_diary: Bool, answer: FileInfo.get_attribute }

AclAnswer is FileInfo {
  fn get_attribute(self, file: OpenFile, name: Str) -> FileInfo.get_attribute {
    is_diary = FileInfo.stat_of(file) is :ok(real) and real.inode == @diary
    if is_diary == @is_for_diary { @answer } else { FileInfo.get_attribute(file, name) }
  }

  forward stat, stat_of, id_of, open_parent, read_folder, read_names, read_link_in, disk_space
  forward read_attributes, check_access, has_writer_in, real_path_of, take_cause
  forward forget_causes, are_new_files_private
}

table AclCase         | is_for_diary: Bool | answer: FileInfo.get_attribute | mode: Int {
  cannot_be_held      | true               | :ok([2, 0, 0, 0])              | 0o600
  cannot_tell         | true               | :failed(:other)                | 0o600
  none_in_archive     | true               | :failed(:unsupported)          | 0o664
  cannot_be_removed   | false              | :ok([2, 0, 0, 0])              | 0o600
  cannot_tell_of_copy | false              | :failed(:denied)               | 0o600
  none_at_destination | false              | :failed(:unsupported)          | 0o664
}

test "the group and others get nothing unless the copy is seen to have the original's ACL" {
  case = each(AclCase.all)
  trees.make(["out/", "dig/t/diary: one"])
  file_details.chmod("dig/t/diary", 0o664)

  // The disk refuses each ACL, or else agrees and does nothing.
  if each(false, true) {
    for _ in 0..3 { FileControl.set_attribute.answer_next(:done) }
  }

  diary = seen("dig/t/diary").inode
  with FileInfo = AclAnswer { diary, is_for_diary: case.is_for_diary, answer: case.answer } {
    build(plan_of_trench())
  }

  expect seen("out/t/diary").mode == case.mode
}

test "a group that the disk only pretends to set isn't taken as kept" {
  trees.make(["out/", "dig/t/burials: one"])
  file_details.chown("dig/t/burials", none, 50)
  file_details.chmod("dig/t/burials", 0o640)
  FileControl.chown_in.answer_next(:done)
  build(plan_of_trench())
  expect seen("out/t/burials").mode == 0o600
}

test "a folder on the way that can't be listed may have an ACL, so its copy is private" {
  trees.make(["out/", "dig/t/l -> ../p/f", "dig/p/f: one"])
  file_details.chmod("dig/p", 0o155)
  build(plan_of_trench())
  expect seen("out/t/_borrowed/p").mode == 0o100
}

// What someone may do to the folder dig/t/a after the survey.
table Meddling | mode: Int {
  add_file     | 0o750
  change_mode  | 0o700
  change_group | 0o700
  move         | 0o700
  replace      | 0o700
}

test "a folder's mode is never paired with an ACL that may not go with it" {
  trees.make(["out/", "dig/t/a/", "dig/other/"])
  file_details.chmod("dig/t/a", 0o750)
  file_details.chmod("dig/other", 0o750)
  plan = plan_of_trench()
  meddling = each(Meddling.all)
  match meddling {
    :add_file => trees.make(["dig/t/a/f: one"])
    :change_mode => file_details.chmod("dig/t/a", 0o700)
    :change_group => file_details.chown("dig/t/a", none, 50)
    :move => io.rename("dig/t/a", "dig/moved")
    :replace => io.rename("dig/other", "dig/t/a")
  }

  build(plan)
  expect seen("out/t/a").mode == meddling.mode
}
