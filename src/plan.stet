// Turns a survey into the exact list of what to make. It doesn't touch the disk.
import system
import unix { Metadata }
import ./archive { Version }
import ./paths { Names }
import ./survey { Omission, Survey }

const max_link_bytes = 4095  // This limit comes from Linux.

pub type Content =
  | folder
  | file
  | hard_link(first: Names)  // Another name for an earlier entry's file.
  | link(text: Text)

// One name in the copy. `at` starts at the top of the copy, and `source` at that of the archive.
pub data Entry { at: Names, source: Names, metadata: Metadata, content: Content }

// The entries are sorted, so the top comes first, and each folder comes before what's in it.
pub data Plan { entries: List<Entry>, omissions: List<Omission> }

pub fn Plan.of(survey: Survey) -> Plan {
  var entries = survey.found.map((source, metadata) => Entry {
    at: source[survey.trench.size..],
    source,
    metadata,
    content: if metadata.kind is :folder { :folder } else { :file },
  })

  var omissions = copy survey.left_out
  for (link, target) in survey.links {
    at = link.source[survey.trench.size..]
    text = paths.route(paths.parent(at), target[survey.trench.size..]).text()
    if system.raw_name_bytes(text).size > max_link_bytes {
      omissions.push(link.omitted(:too_far))
    } else {
      entries.push(Entry { at, source: link.source, metadata: link.metadata, content: :link(text) })
    }
  }

  entries.sort_with((a, b) => a.at < b.at)
  omissions.sort_with((a, b) => a.source < b.source)
  share_files(edit entries)
  Plan { entries, omissions }
}

// Keeps the first entry for each file, and turns the others into hard links to it.
fn share_files(edit entries: [Entry]) {
  var first_names = Map<Version, Names>()
  for edit entry in entries {
    if entry.content is not :file { continue }
    version = archive.version(entry.metadata)
    if first_names.get(version) is some(first) {
      entry.content = :hard_link(first)
    } else {
      first_names[version] = entry.at
    }
  }
}
