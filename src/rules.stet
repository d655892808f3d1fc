// What to do about a link, given where it finally leads. Nothing here looks at a disk.
import ./paths { Names, holds }

// The paths in these cases start at the top of the archive.
pub type Verdict =
  | inside(Names)    // It's in the trench, so it's copied anyway.
  | outside(Names)   // It's elsewhere in the archive, and may be borrowed.
  | ancestor(Names)  // It's a folder above the trench or above the link, and may not be.
  | beyond

// `target` and `archive` are absolute, while `trench` and `link` start at the top of the archive.
pub fn judge(target: [Text], archive: [Text], trench: [Text], link: [Text]) -> Verdict {
  claim (result is :beyond) == not holds(archive, target)
  claim if result is :inside(path) | :outside(path) | :ancestor(path) { archive + path == target }
  claim if result is :inside(path) { holds(trench, path) }
  claim if result is :outside(path) | :ancestor(path) { not holds(trench, path) }
  claim if result is :ancestor(path) { holds(path, trench) or holds(path, link) }

  // Borrowing never brings in the whole archive, the trench again, or the link that asked for it.
  claim if result is :outside(path) {
    path.size > 0 and not holds(path, trench) and not holds(path, link)
  }

  path = paths.below(target, archive) else return :beyond
  if paths.is_within(path, trench) { return :inside(path) }
  if paths.is_within(trench, path) or paths.is_within(link, path) { return :ancestor(path) }
  :outside(path)
}

test "each kind of target" {
  for (target, verdict) in [
    ("/dig/all/t", Verdict.inside(["all", "t"])),
    ("/dig/all/t2", Verdict.outside(["all", "t2"])),
    ("/dig/all", Verdict.ancestor(["all"])),
    ("/dig/plans", Verdict.ancestor(["plans"])),
    ("/dig", Verdict.ancestor([])),
    ("/dig2/all/t", Verdict.beyond),
    ("/", Verdict.beyond),
  ] {
    expect judge(paths.split(target), ["dig"], ["all", "t"], ["plans", "link"]) == verdict
  }
}
