// Works out which link each borrowed thing is there for, as `--why` shows. It doesn't touch the
// disk. The survey follows links in an order of its own, so their rounds are only found here.
import ./archive { Version }
import ./paths { Names }
import ./plan { Plan }
import ./survey { Survey }

// Both paths start at the top of the archive.
pub data Loan { target: Names, link: Names, is_folder: Bool, files: Int, bytes: i128 }

// Returns the loans by round, and then by target.
pub fn list(survey: Survey, plan: Plan) -> List<Loan> {
  var loans = List<Loan>(), borrowed = Set<Names>(), unvisited = contents_by_folder(survey)
  var links = take_links([survey.trench], survey, edit unvisited)
  while not links.is_empty() {
    links.sort_with((a, b) => a < b)
    var round = List<(Names, Names)>()
    for link in links {
      target = target_borrowed_by(link, survey) else continue
      if borrowed.has(target) { continue }
      borrowed.add(target)
      round.push((target, link))
    }

    round.sort_with((a, b) => a.0 < b.0)
    for (target, link) in round {
      if not paths.is_within_any(paths.parent(target), borrowed) {
        loans.push(Loan(target, link, survey, plan))
      }
    }

    links = take_links(round.map(((target, _)) => target), survey, edit unvisited)
  }

  loans
}

// The folders and the kept links that are directly in each folder.
fn contents_by_folder(survey: Survey) -> Map<Names, List<Names>> {
  var contents = Map<Names, List<Names>>()
  for path, metadata in survey.found {
    if metadata.kind is :folder { contents.get_or_insert(paths.parent(path), []).push(path) }
  }

  for path, _ in survey.links { contents.get_or_insert(paths.parent(path), []).push(path) }
  contents
}

// Returns the links that come with `tops`, and didn't come with any earlier ones.
fn take_links(
  take tops: List<Names>,
  survey: Survey,
  edit unvisited: Map<Names, List<Names>>,
) -> List<Names> {
  var links = List<Names>(), waiting = tops
  while waiting.pop() is some(path) {
    if unvisited.swap_remove(path) is some(contents) { waiting.append(contents) }
    if survey.links.has(path) { links.push(path) }
  }

  links
}

// A link to a folder that it's in is only kept if another link borrows that folder.
fn target_borrowed_by(link: [Text], survey: Survey) -> Names? {
  target = (try survey.links.get(link)).target
  if paths.is_within(target, survey.trench) or paths.is_within(link, target) {
    none
  } else {
    target
  }
}

fn Loan.new(target: [Text], link: [Text], survey: Survey, plan: Plan) -> Loan {
  // The entries are sorted, so those at or below the target are all together.
  at = plan.layout.place(target)
  first = plan.entries.partition_point(entry => entry.at < at)
  var counted = Set<Version>(), bytes: i128 = 0
  for entry in plan.entries[first..] {
    if not paths.is_within(entry.at, at) { break }
    version = archive.version(entry.metadata)
    if entry.content is not :file | :hard_link(_) or counted.has(version) { continue }
    counted.add(version)
    bytes += entry.metadata.size
  }

  is_folder = survey.found.get(target)?.kind == :folder
  Loan { target, link, is_folder, files: counted.size, bytes }
}
