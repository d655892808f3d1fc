import io
import system { At, FakeDisk, FileTime }
import unix { FileInfo }
import ./archive { Archive }
import ./disks
import ./held { Held }
import ./survey { Reason }
import ./trees

with Fs, Disk, FileInfo, FileControl = FakeDisk.new()

fn survey_of_trench() -> Survey {
  source = Archive.open("dig")
  Survey.of(source, ["t"], Held.of(source, ["t"], []))
}

// The plan for dig/t, with nothing held.
pub fn plan_of_trench() -> Plan { Plan.of(survey_of_trench()) }

fn Plan.content_at(self, path: Str) -> Content? {
  @entries.first_where(entry => entry.at == paths.split(path))?.content
}

// Makes it seem that each file and folder is on a disk of its own, where it has the same inode
// number and times as all the others.
type ManyDisks {}

ManyDisks is FileInfo {
  fn stat(self, at: At, follow: Bool) -> FileInfo.stat {
    answer = FileInfo.stat(at, follow)
    :ok(real) = answer else return answer
    time = FileTime.from_seconds(0)
    :ok(Metadata { ..real, device: real.inode, inode: 2, modified: time, changed: time })
  }

  forward stat_of, id_of, open_parent, read_folder, read_names, read_link_in, disk_space
  forward get_attribute, read_attributes, check_access, has_writer_in, real_path_of, take_cause
  forward forget_causes, are_new_files_private
}

test "things on two disks aren't taken for one, however alike they are" {
  trees.make([
    "dig/t/a: one", "dig/t/b: two", "dig/t/c = dig/t/a", "dig/t/l -> ../p", "dig/p/", "out/",
  ])
  with FileInfo = ManyDisks {} {
    source = Archive.open("dig")
    survey = survey_of_trench()
    expect source.metadata(["t", "a"]).inode == source.metadata(["t", "b"]).inode
    expect not survey.includes(Archive.open(".").metadata(["out"]))

    plan = Plan.of(survey)
    expect plan.content_at("b") == Content.file
    expect plan.content_at("c") == Content.hard_link(["a"])
    expect plan.content_at("l") == Content.link("_borrowed/p")
  }
}

test "a link that leaves a second mount of the trench leads where it does for the system" {
  mount = disks.second_mount("dig/t", "dig/2024/t", ["f: one"])
  trees.make([
    "dig/site: this year's",
    "dig/2024/site: last year's",
    "dig/t/in -> ../2024/t/f",
    "dig/t/out -> ../2024/t/../site",
  ])
  with FileInfo = mount {
    plan = plan_of_trench()
    expect plan.content_at("in") == Content.link("f")
    expect plan.content_at("out") == Content.link("_borrowed/2024/site")
  }
}

table Target | path: Str {
  trench     | "t"
  folder     | "t/café"
  file       | "t/café/f"
  hard_link  | "t/café/g"
  plans      | "p"
  year       | "p/17"
  accent     | "p/17/é"
  plan       | "p/17/f"
  same_plan  | "p/17/g"
}

// The ways to write a name that a disk may take for the same.
type Spelling = exact | upper_case | other_accent

fn Spelling.of(self, name: Str) -> Text {
  match self {
    :exact => name
    :upper_case => name.upper_ascii().replace("é", "É")
    :other_accent => name.replace("é", "e\u{301}")
  }
}

data SpelledLink { target: Target, spellings: [Spelling; 4] }

fn SpelledLink.text(self) -> Text {
  names = paths.split("dig/{@target.path}")
  "/here/{paths.join(List.filled_by(names.size, n => @spellings[n].of(names[n])))}"
}

// What would be made and what would be left out, if the links had these texts.
fn plan_with_links(texts: [Text]) -> (List<(Names, Content)>, List<(Names, Reason)>) {
  top = io.Folder.open_to_edit(".")
  for n, link in ["dig/t/a", "dig/t/b", "dig/p/17/c"] {
    top.remove(link)
    trees.make(["{link} -> {texts[n]}"])
  }

  plan = plan_of_trench()
  made = plan.entries.map(entry => (entry.at, entry.content))
  (made, plan.omissions.map(omission => (omission.source, omission.reason)))
}

test "how the links spell their targets makes no difference" (links: [SpelledLink; 3]) {
  Fs.ignores_case = true
  trees.make([
    "dig/t/café/f: one",
    "dig/t/café/g = dig/t/café/f",
    "dig/p/17/é: two",
    "dig/p/17/f: three",
    "dig/p/17/g = dig/p/17/f",
  ])
  expect plan_with_links(links.map(link => link.text()))
    == plan_with_links(links.map(link => "/here/dig/{link.target.path}"))
}

test "a file is borrowed even if another spelling of its name is too long for the disk" {
  name = "{"\u{e9}".repeat(100)}.pdf"  // 204 bytes, or 304 with the accents apart.
  trees.make(["dig/plans/{name}: plan", "dig/t/plan.pdf -> ../plans/{name}"])
  plan = plan_of_trench()
  expect plan.content_at("plan.pdf") == Content.link("_borrowed/plans/{name}")
  expect plan.content_at("_borrowed/plans/{name}") == Content.file
}

test "of two hard links that differ only in case, the one that the link names is borrowed" {
  (named, other) = each(("site.pdf", "SITE.PDF"), ("SITE.PDF", "site.pdf"))
  trees.make([
    "dig/plans/site.pdf: plan",
    "dig/plans/SITE.PDF = dig/plans/site.pdf",
    "dig/t/plan.pdf -> ../plans/{named}",
  ])
  plan = plan_of_trench()
  expect plan.content_at("plan.pdf") == Content.link("_borrowed/plans/{named}")
  expect plan.content_at("_borrowed/plans/{named}") == Content.file
  expect plan.content_at("_borrowed/plans/{other}") is none
}
