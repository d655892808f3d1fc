import system { At, FakeDisk, OpenFile }
import unix { FileInfo }
import ./survey { Survey }
import ./trees

with Fs, Disk, FileInfo, FileControl = FakeDisk.new()

fn plan_of_trench() -> Plan { Plan.of(Survey.of(Archive.open("dig"), ["t"])) }

fn build(plan: Plan) {
  not_durable = make_copy(Archive.open("dig"), plan, io.Folder.open_to_edit("out"), "t")
  expect not_durable is none
}

test "two names that the destination takes for one are never merged" {
  // The archive's disk has to tell them apart, so the second is renamed in the plan alone.
  Fs.ignores_case = true
  first: Text = each("a/x: one", "a: one", "a -> .")
  second: Text = each("b/", "b: two", "b -> .")
  trees.make(["out/", "dig/t/{first}", "dig/t/{second}"])
  var plan = plan_of_trench()
  plan.entries[plan.entries.size - 1].at = ["A"]

  expect build(plan) fails io.Error { reason: :exists, .. }
  expect trees.describe("out").is_empty()
}

test "a destination that can't hold links gets no copy, and not a lesser one" {
  link: Text = each("dig/t/b = dig/t/a", "dig/t/b -> a")
  trees.make(["out/", "dig/t/a: one", link])
  Fs.supports_links = false
  expect build(plan_of_trench()) fails io.Error { reason: :unsupported, .. }
  expect trees.describe("out").is_empty()
}

test "what has taken the copy's name since the survey is left alone" {
  taken: Text = each("t/", "t: mine", "t/a: mine", "t -> nowhere")
  trees.make(["dig/t/a: one"])
  plan = plan_of_trench()
  trees.make(["out/{taken}"])
  expect build(plan) fails io.Error { reason: :exists, .. }
  expect trees.describe("out") == [taken]
}

test "a read that comes up short fails the copy, even if the file seems unchanged" {
  trees.make(["out/", "dig/t/a: one"])
  plan = plan_of_trench()
  Disk.read_at_yielding.answer_next(:ok(0))
  expect build(plan) fails io.Error { reason: :changed, .. }
  expect trees.describe("out").is_empty()
}

// Makes it seem that dig/t/scan has this size, and is all hole.
type VastScan { inode: Int, size: Int }

fn VastScan.seen(self, real: Metadata) -> Metadata {
  if real.inode == @inode { Metadata { ..real, size: @size, blocks: 0 } } else { real }
}

VastScan is FileInfo {
  fn stat(self, at: At, follow: Bool) -> FileInfo.stat {
    answer = FileInfo.stat(at, follow)
    if answer is :ok(real) { :ok(@seen(real)) } else { answer }
  }

  fn stat_of(self, file: OpenFile) -> FileInfo.stat_of {
    answer = FileInfo.stat_of(file)
    if answer is :ok(real) { :ok(@seen(real)) } else { answer }
  }

  forward id_of, open_parent, read_folder, read_names, read_link_in, disk_space
  forward get_attribute, read_attributes, check_access, has_writer_in, real_path_of, take_cause
  forward forget_causes, are_new_files_private
}

test "a file that's too large to write fails the copy, and leaves no draft" {
  trees.make(["out/", "dig/t/scan: "])
  inode = Archive.open("dig").metadata(["t", "scan"]).inode
  with FileInfo = VastScan { inode, size: each(1 << 62, (1 << 62) + 1, Int.max_value()) } {
    expect build(plan_of_trench()) fails io.Error { reason: :too_large, .. }
  }

  expect trees.describe("out").is_empty()
}
