// Turns a survey into the exact list of what to make. It doesn't touch the disk.
import system
import unix { Metadata }
import ./archive { Version }
import ./layout { Layout }
import ./paths { Names }
import ./survey { KeptLink, Omission, Survey }

const max_link_bytes = 4095  // This limit comes from Linux.

pub type Content =
  | folder
  | file
  | hard_link(first: Names)  // Another name for an earlier entry's file.
  | link(text: Text)

// One name in the copy. `at` starts at the top of the copy, and `source` at that of the archive.
pub data Entry { at: Names, source: Names, metadata: Metadata, content: Content }

// The entries are sorted, so the top comes first, and each folder comes before what's in it.
pub data Plan { layout: Layout, entries: List<Entry>, omissions: List<Omission> }

pub fn Plan.of(survey: Survey) -> Plan {
  // The copy may end up on a disk that ignores case.
  shelf = layout.free_shelf_name(Set.of(survey.top_names.map(name => name.lower_ascii())))
  var plan = Plan {
    layout: Layout { trench: survey.trench, shelf },
    entries: [],
    omissions: survey.left_out.values(),
  }

  for source, metadata in survey.found {
    plan.add(source, metadata, if metadata.kind is :folder { :folder } else { :file })
  }

  for source, metadata in survey.on_the_way {
    if not survey.found.has(source) { plan.add(source, metadata, :folder) }
  }

  // The shelf stands where the top of the archive would, with the trench's mode and times.
  if plan.entries.any(entry => plan.is_borrowed(entry)) {
    trench = survey.found.get(survey.trench) else panic("a survey fails without its trench")
    plan.add([], trench, :folder)
  }

  for source, link in survey.links { plan.add_link(source, link) }

  plan.entries.sort_with((a, b) => a.at < b.at)
  plan.omissions.sort_with((a, b) => a.source < b.source)
  share_files(edit plan.entries)
  plan
}

pub fn Plan.is_borrowed(self, entry: Entry) -> Bool {
  not paths.is_within(entry.source, @layout.trench)
}

fn Plan.add(edit self, source: [Text], metadata: Metadata, content: Content) {
  @entries.push(Entry { at: @layout.place(source), source, metadata, content })
}

fn Plan.add_link(edit self, source: [Text], link: KeptLink) {
  text = paths.route(paths.parent(@layout.place(source)), @layout.place(link.target)).text()
  if system.raw_name_bytes(text).size > max_link_bytes {
    @omissions.push(Omission { source, link_text: link.text, reason: :too_far })
  } else {
    @add(source, link.metadata, :link(text))
  }
}

// Keeps the first entry for each file, and turns the others into hard links to it.
fn share_files(edit entries: [Entry]) {
  var first_names = Map<Version, Names>()
  for edit entry in entries {
    if entry.content is not :file { continue }
    version = archive.version(entry.metadata)
    if first_names.get(version) is some(first) {
      entry.content = :hard_link(first)
    } else {
      first_names[version] = entry.at
    }
  }
}
