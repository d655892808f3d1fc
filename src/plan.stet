// Turns a survey into the exact list of what to make. It doesn't touch the disk.
import system
import unix { Metadata }
import ./archive { Version, is_unchanged }
import ./layout { Layout, avoids_shelf }
import ./paths { Names, holds, leads, parent_of }
import ./survey { HeldBack, KeptLink, Omission, Survey }

part proofs/plan

const max_link_bytes = 4095  // This limit comes from Linux.

pub type Content =
  | folder
  | file
  | hard_link(first: Names)  // Another name for an earlier entry's file.
  | link(text: Text)

// One name in the copy. `at` starts at the top of the copy, and `source` at that of the archive.
pub data Entry { at: Names, source: Names, metadata: Metadata, content: Content }

// The entries are sorted, so the top comes first, and each folder comes before what's in it.
pub data Plan {
  layout: Layout,
  entries: List<Entry>,
  held_back: List<HeldBack>,
  omissions: List<Omission>,
}

pub fn Plan.of(survey: Survey) -> Plan {
  proved require survey.is_finished()

  // Nothing that was surveyed goes missing, and nothing else gets in.
  claim result.accounts_for_all(survey)
  claim every entry in result.entries { is_right(entry, survey, result.layout) }

  // Nothing that's held is in the plan.
  claim every entry in result.entries { not survey.held.plainly_has(entry.source, entry.metadata) }

  // No two entries have the same name.
  claim has_distinct_names(result.entries)

  // The top comes first, and everything else is in a real folder that comes before it.
  claim is_top_down(result.entries)

  // Each link leads straight to the entry for what it led to before.
  claim result.links_lead_to_targets(survey)

  // No file is copied twice, and a hard link is to an earlier copy of the very same file.
  claim copies_each_file_once(result.entries)
  claim every i, _ in result.entries { shares_rightly(result.entries, i) }

  var plan = Plan.unsorted(survey)

  // No two entries have the same place.
  prove every i in 0..plan.entries.size {
    every j in 0..i { plan.entries[i].at != plan.entries[j].at }
  } by {
    // The sources differ, and each avoids the shelf.
    layout.places_differ(plan.layout, plan.entries[i].source, plan.entries[j].source)
  }

  prove every entry in plan.entries {
    any folder in plan.entries { is_folder_at(folder, parent_of(entry.at)) }
  } by {
    parent_is_planned(plan, survey, entry)
  }

  sort_entries(edit plan.entries)
  plan.held_back.sort_with((a, b) => a.source < b.source)
  plan.omissions.sort_with((a, b) => a.source < b.source)
  share_files(edit plan.entries)
  proof targets_are_planned(plan, survey)

  // The shelf is the one entry that the survey didn't see as such.
  proof nothing_held_is_planned(plan, survey)
  plan
}

// Has an entry or an omission for each name, in no order, and with no hard links yet.
fn Plan.unsorted(survey: Survey) -> Plan {
  proved require survey.is_finished()
  claim result.accounts_for_all(survey)
  claim result.is_sound(survey)
  claim result.layout.trench == survey.trench and result.has_shelf_if_needed()

  shelf = layout.free_shelf_name(survey.names_in_trench())
  var plan = Plan {
    layout: Layout { trench: survey.trench, shelf },
    entries: [],
    held_back: survey.held_back.values(),
    omissions: survey.left_out.values(),
  }

  for source, metadata in survey.found {
    invariant plan.is_sound(survey)
    invariant every path: Names {
      plan.has(path) == (survey.found.has(path) and not _rest.has(path))
    }

    plan.add(source, metadata, if metadata.kind is :folder { :folder } else { :file })
  }

  for source, metadata in survey.on_the_way {
    invariant plan.is_sound(survey)
    invariant every path: Names {
      plan.has(path)
        == (survey.found.has(path) or (survey.on_the_way.has(path) and not _rest.has(path)))
    }

    if not survey.found.has(source) { plan.add(source, metadata, :folder) }
  }

  // The shelf stands where the top of the archive would, with the trench's mode and times.
  if plan.entries.any(entry => plan.is_borrowed(entry)) {
    trench = survey.found.get(survey.trench) else panic("a survey fails without its trench")
    plan.add([], trench, :folder)
  }

  spec folders = plan
  for source, link in survey.links {
    invariant plan.has_shelf_if_needed()
    invariant plan.is_sound(survey)
    invariant every path: Names {
      if folders.has(path) { plan.has(path) }
    }

    invariant every omission in folders.omissions { plan.omissions.has(omission) }
    invariant every path, _ in survey.links {
      if _rest.has(path) { not plan.has(path) } else { plan.has(path) or plan.explains(path) }
    }

    plan.add_link(source, link)
  }

  plan
}

pub fn Plan.is_borrowed(self, entry: Entry) -> Bool {
  not paths.is_within(entry.source, @layout.trench)
}

fn Plan.add(edit self, source: [Text], metadata: Metadata, content: Content) {
  claim @entries.size == old @entries.size + 1 and @entries[..old @entries.size] == old @entries
  claim every path: Names { @has(path) == (path == source or (old self).has(path)) }
  claim @entries.last() is some(added)
    and added.at == @layout.place_of(source)
    and added.source == source
    and added.metadata == metadata
    and added.content == content

  @entries.push(Entry { at: @layout.place(source), source, metadata, content })
}

fn Plan.add_link(edit self, source: [Text], link: KeptLink) {
  // Linux would refuse a longer text, and that would fail the whole copy.
  claim before Plan.add(_, _, _, content) {
    content is :link(text) and system.raw_name_bytes(text).size <= 4095
  }

  text = paths.route(paths.parent(@layout.place(source)), @layout.place(link.target)).text()
  if system.raw_name_bytes(text).size > max_link_bytes {
    @omissions.push(Omission { source, link_text: link.text, reason: :too_far })
  } else {
    @add(source, link.metadata, :link(text))
  }
}

fn sort_entries(edit entries: [Entry]) {
  proved require entries.size > 0, has_distinct_names(entries)
  proved require every entry in entries {
    any folder in entries { is_folder_at(folder, parent_of(entry.at)) }
  }

  claim is_permutation(entries, old entries)
  claim has_distinct_names(entries)
  claim is_top_down(entries)

  prove is_strict_weak_order(entries, (a, b) => a.at < b.at)
  entries.sort_with((a, b) => a.at < b.at)

  prove every entry in entries {
    any folder in entries { is_folder_at(folder, parent_of(entry.at)) }
  }

  // A folder's path is the start of its contents' paths, so it sorts before them.
  prove every i in 0..entries.size {
    entries[i].at.is_empty() or any j in 0..i { is_folder_at(entries[j], parent_of(entries[i].at)) }
  }
}

// Keeps the first entry for each file, and turns the others into hard links to it.
fn share_files(edit entries: [Entry]) {
  proved require every entry in entries { entry.content is not :hard_link(_) }
  claim copies_each_file_once(entries)
  claim every i, _ in entries { shares_rightly(entries, i) }
  claim entries.size == old entries.size
  claim every i, entry in entries {
    entry == (old entries)[i]
      or (entry.content is :hard_link(_) and (old entries)[i] == Entry { ..entry, content: :file })
  }

  var first_names = Map<Version, Names>()
  for at, edit entry in entries {
    invariant every i in 0..at {
      if entries[i].content is :file { first_names.has(archive.version(entries[i].metadata)) }
    }

    invariant every known, first in first_names {
      any j in 0..at {
        entries[j].at == first
          and entries[j].content is :file
          and archive.version(entries[j].metadata) == known
      }
    }

    if entry.content is not :file { continue }
    version = archive.version(entry.metadata)
    if first_names.get(version) is some(first) {
      entry.content = :hard_link(first)
    } else {
      first_names[version] = entry.at
    }
  }
}

// The rest defines the terms in the claims above.

pub spec fn Plan.accounts_for_all(self, survey: Survey) -> Bool {
  (every source, _ in survey.found { @has(source) })
    and (every source, _ in survey.on_the_way { @has(source) })
    and (every source, _ in survey.links { @has(source) or @explains(source) })
    and (every _, omission in survey.left_out { @omissions.has(omission) })
    and (every _, name in survey.held_back { @held_back.has(name) })
}

pub spec fn Plan.has(self, source: [Text]) -> Bool {
  any entry in @entries { entry.source == source }
}

pub spec fn Plan.explains(self, source: [Text]) -> Bool {
  any omission in @omissions { omission.source == source }
}

// Whether an entry is in its place, and is just what the survey saw at its source.
pub spec fn is_right(entry: Entry, survey: Survey, layout: Layout) -> Bool {
  entry.at == layout.place_of(entry.source)
    and avoids_shelf(layout, entry.source)
    and match entry.content {
      :file | :hard_link(_) =>
        survey.found.get(entry.source) == entry.metadata and entry.metadata.kind is :file
      :link(text) => survey.links.get(entry.source) is some(link)
        and link.metadata == entry.metadata
        and leads(text, parent_of(entry.at), layout.place_of(link.target))
      :folder => if survey.found.get(entry.source) is some(metadata) {
        metadata == entry.metadata and metadata.kind is :folder
      } else if entry.source.is_empty() {
        survey.found.get(survey.trench) == entry.metadata
      } else {
        survey.on_the_way.get(entry.source) == entry.metadata
      }
    }
}

pub spec fn has_distinct_names(entries: [Entry]) -> Bool {
  every i in 0..entries.size {
    every j in 0..i { entries[i].at != entries[j].at }
  }
}

pub spec fn is_top_down(entries: [Entry]) -> Bool {
  entries.size > 0 and is_folder_at(entries[0], []) and every i in 1..entries.size {
    any j in 0..i { is_folder_at(entries[j], parent_of(entries[i].at)) }
  }
}

pub spec fn is_folder_at(entry: Entry, at: [Text]) -> Bool {
  entry.content is :folder and entry.at == at
}

pub spec fn Plan.links_lead_to_targets(self, survey: Survey) -> Bool {
  every entry in @entries {
    if entry.content is :link(text) {
      any target in @entries {
        survey.links.get(entry.source) is some(link)
          and link.target == target.source
          and target.content is not :link(_)
          and leads(text, parent_of(entry.at), target.at)
      }
    }
  }
}

// If a file changed between the looks at two of its names, it does get two entries. Then the older
// look no longer matches the file, and `Archive.with_file` fails the run.
pub spec fn copies_each_file_once(entries: [Entry]) -> Bool {
  every i, entry in entries {
    every j in 0..i {
      if entry.content is :file and entries[j].content is :file {
        not is_unchanged(entry.metadata, entries[j].metadata)
      }
    }
  }
}

pub spec fn shares_rightly(entries: [Entry], i: Int) -> Bool {
  0 <= i < entries.size
    and if entries[i].content is :hard_link(first) {
      any j in 0..i {
        entries[j].at == first
          and entries[j].content is :file
          and is_unchanged(entries[j].metadata, entries[i].metadata)
      }
    }
}
