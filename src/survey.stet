// Finds everything that belongs in the copy, and changes nothing. Paths here start at the top of
// the archive. "The trench" is the folder that's being copied.
import io
import unix { Metadata }
import ./access_times { AccessTimes }
import ./archive { Archive, was_listed, was_read }
import ./held { Held }
import ./paths { Names, holds }
import ./resolver { DeadEnd, Resolver }
import ./rules

part proofs/survey

// Why something isn't in the copy.
pub type Reason =
  | unreadable
  | special
  | dead_end(DeadEnd)
  | beyond(absolute: Names)
  | ancestor(target: Names)
  | target_left_out(target: Names)
  | too_far

// `link_text` is what it said, if it's a symbolic link.
pub data Omission { source: Names, link_text: Text? = none, reason: Reason }

// A name that the copy would have had, but for `--hold`.
pub data HeldBack { source: Names, form: Form }

pub type Form =
  | folder
  | file
  | hard_link(first: Names)  // It's only held as another name for this.
  | link(text: Text)         // It leads to something held.

// `target` is where it finally leads.
pub data KeptLink { text: Text, metadata: Metadata, target: Names }

data Link { source: Names, text: Text, metadata: Metadata }

fn Link.omitted(self, reason: Reason) -> Omission {
  Omission { source: @source, link_text: @text, reason }
}

pub type Survey {
  pub readonly trench: Names,
  pub readonly held: Held,
  // The files, and the folders whose contents are all copied.
  pub readonly found: Map<Names, Metadata> = Map(),
  // The folders on the way down to what's borrowed. That doesn't bring in their other contents.
  pub readonly on_the_way: Map<Names, Metadata> = Map(),
  // Each link that can be kept. Its target is in `found`.
  pub readonly links: Map<Names, KeptLink> = Map(),
  pub readonly left_out: Map<Names, Omission> = Map(),
  pub readonly held_back: Map<Names, HeldBack> = Map(),
  listings: Map<Names, List<Text>> = Map(),  // The names in each folder of `found`.
  unfollowed: List<Link> = [],
  to_ancestors: List<(Link, Names)> = [],
}
  claim every path, metadata in @found { @may_hold(path) and metadata.kind is :file | :folder }
  claim every path, link in @links { @may_hold_link(path) and @found.has(link.target) }
  claim every path, _ in @on_the_way {
    path.size > 0 and not holds(@trench, path) and @has_way_down(path)
  }
  claim every path, omission in @left_out { omission.source == path }
  claim every path, name in @held_back { name.source == path }
  claim every link in @unfollowed { @may_keep(link) }
  claim every waiting in @to_ancestors { @may_keep(waiting.0) }
  // Nothing that's held is to be copied.
  claim every path, metadata in @found { not @held.plainly_has(path, metadata) }
  claim every path, metadata in @on_the_way { not @held.plainly_has(path, metadata) }
  claim every path, link in @links { not @held.plainly_has(path, link.metadata) }

pub fn Survey.of(source: Archive, trench: [Text], take held: Held) -> Survey {
  // A kept link's target is where it led.
  claim if succeeds {
    every path, link in result.links { was_resolved(source, path, link.target) }
  }

  claim if succeeds { result.trench == trench and result.is_finished() }
  claim if succeeds { identical(result.held, old held) }

  // Even if a held thing has been edited and moved, it isn't to be copied.
  claim if succeeds { result.was_told_from_held() }

  // Nothing is held back but what's held, and the links that lead to it.
  claim if succeeds {
    every path, _ in result.held_back { had_to_be_held(source, result.held, path) }
  }

  // Nothing goes missing silently. Each folder that's copied was listed, and each name in a listing
  // is copied, held back or explained.
  claim if succeeds {
    every path, metadata in result.found {
      if metadata.kind is :folder { was_read(path) }
    }
  }

  claim if succeeds {
    every path: Names {
      if was_listed(path) { result.accounts_for(path) }
    }
  }

  // Each folder that's copied whole was looked at again, and was still as it was listed.
  claim if succeeds { result.was_confirmed() }

  var resolver = Resolver(source.place, source.place + trench)
  var survey = Survey { trench, held }
  survey.add_tree(source, trench)
  if survey.left_out.has(trench) { fail source.error(trench, :denied) }
  if survey.found.get(trench)?.kind != :folder { fail source.error(trench, :changed) }

  while survey.unfollowed.pop() is some(link) {
    invariant every path: Names {
      if was_listed(path) { survey.has_seen(path) }
    }

    invariant identical(survey.held, old held)
    invariant every path, _ in survey.held_back { had_to_be_held(source, survey.held, path) }
    invariant every path, kept in survey.links { was_resolved(source, path, kept.target) }
    invariant every waiting in survey.to_ancestors {
      was_resolved(source, waiting.0.source, waiting.1)
    }

    invariant every path, _ in survey.found { survey.has_parent(path) }
    invariant survey.was_told_from_held()
    invariant every path, metadata in survey.found {
      survey.may_hold(path) and metadata.kind is :file | :folder
    }

    invariant every path, metadata in survey.found { metadata.kind is :file or was_read(path) }

    survey.follow(source, edit resolver, link)
  }

  // Some other link may have borrowed the ancestor by now. Waiting until the end keeps the result
  // from depending on the order of the links.
  while survey.to_ancestors.pop() is some((link, target)) {
    invariant survey.unfollowed.is_empty()
    invariant every path: Names {
      if was_listed(path) { survey.has_seen(path) }
    }

    invariant identical(survey.held, old held)
    invariant every path, _ in survey.held_back { had_to_be_held(source, survey.held, path) }
    invariant every path, kept in survey.links { was_resolved(source, path, kept.target) }
    invariant every waiting in survey.to_ancestors {
      was_resolved(source, waiting.0.source, waiting.1)
    }

    survey.keep_if_found(link, target, :ancestor(target))
  }

  survey.fail_if_seen_as_two_kinds(source)
  survey.fail_if_names_changed(source)
  survey
}

// Adds `top` and everything below it that isn't held, without following any link. No path is added
// twice.
fn Survey.add_tree(edit self, source: Archive, top: [Text]) {
  proved require @may_hold(top)
  claim if succeeds {
    every path, _ in @found {
      (old @found).has(path) or path == top or @is_in_found_folder(path)
    }
  }

  claim if succeeds { @extends(old self) }
  claim if succeeds {
    every path, _ in @held_back { (old @held_back).has(path) or was_seen_held(@held, path) }
  }

  claim if succeeds {
    every path: Names {
      if (old self).has_seen(path) or was_listed(path) { @has_seen(path) }
    }
  }

  var waiting: List<Names> = [top]
  while waiting.pop() is some(path) {
    invariant @extends(old self)
    invariant every known: Names {
      if (old self).accounts_for(known) { @accounts_for(known) }
    }

    invariant every link in old @unfollowed { @unfollowed.has(link) }
    invariant every link in @unfollowed { @may_keep(link) }
    invariant every known, metadata in @found { not @held.plainly_has(known, metadata) }
    invariant every known, _ in @held_back {
      (old @held_back).has(known) or was_seen_held(@held, known)
    }

    invariant every next in waiting {
      @may_hold(next) and (next == top or @is_in_found_folder(next))
    }

    invariant every known, _ in @found {
      (old @found).has(known) or known == top or @is_in_found_folder(known)
    }

    invariant every known: Names {
      if was_listed(known) { @has_seen(known) or waiting.has(known) }
    }

    if @found.has(path) or @left_out.has(path) { continue }
    metadata = look_at(source, path)
    is_held = @held.has(source, path, metadata)

    // Those looks listed nothing and changed nothing, which is slow for the prover to see later.
    prove every link in @unfollowed { @may_keep(link) }
    prove every known: Names {
      if was_listed(known) { @has_seen(known) or waiting.has(known) or known == path }
    }

    if is_held {
      if path == top { fail source.error(path, :changed) }  // It wasn't held a moment ago.
      @hold_back(path, form_of(path, metadata, @held))
      continue
    }

    prove @may_hold(path) and (path == top or @is_in_found_folder(path))
    prove not @held.plainly_has(path, metadata)
    match metadata.kind {
      :file if source.can_read(path) => @found[path] = metadata
      :file => @leave_out(Omission { source: path, reason: :unreadable })
      :folder => if source.list(path) is some(names) {
        @found[path] = metadata
        @listings[path] = names
        paths.push_children(edit waiting, path, names)
      } else {
        @leave_out(Omission { source: path, reason: :unreadable })
      }
      // It wasn't one when it was resolved.
      :link if path == top => fail source.error(path, :changed)
      :link => @unfollowed.push(Link { source: path, text: source.link_text(path), metadata })
      :pipe | :socket | :char_device | :block_device | :unknown =>
        @leave_out(Omission { source: path, reason: :special })
    }
  }

  prove every path: Names {
    if (old self).accounts_for(path) { @accounts_for(path) }
  }

  prove every link in old @unfollowed { @unfollowed.has(link) }
  prove @to_ancestors == old @to_ancestors
}

fn Survey.follow(edit self, source: Archive, edit resolver: Resolver, link: Link) {
  proved require @may_keep(link)

  // A link never brings in a folder that it's in.
  claim before Survey.borrow(_, _, target) { not holds(target, link.source) }

  claim if succeeds {
    every path, _ in @found { (old @found).has(path) or @has_parent(path) }
  }

  claim if succeeds { @extends(old self) }
  claim if succeeds {
    every path, _ in @held_back {
      (old @held_back).has(path) or had_to_be_held(source, @held, path)
    }
  }

  claim if succeeds {
    every path, kept in @links {
      (old @links).get(path) == kept or was_resolved(source, path, kept.target)
    }
  }

  claim if succeeds {
    every waiting in @to_ancestors {
      (old @to_ancestors).has(waiting) or was_resolved(source, waiting.0.source, waiting.1)
    }
  }

  claim if succeeds {
    every path: Names {
      if (old self).has_seen(path) or was_listed(path) or path == link.source { @has_seen(path) }
    }
  }

  target = match resolver.follow(source.place + link.source) {
    :reached(place) => place.path
    :dead_end(dead_end) => {
      fail_if_disk_failed(dead_end, source)
      return @leave_out(link.omitted(:dead_end(dead_end)))
    }
  }

  verdict = rules.judge(target, source.place, @trench, link.source)
  if verdict is :inside(end) | :outside(end) | :ancestor(end) and @is_held(source, end) {
    return @hold_back(link.source, :link(link.text))
  }

  match verdict {
    :inside(path) => @keep_if_found(link, path, :target_left_out(path))
    :outside(path) => {
      @borrow(source, path)
      @keep_if_found(link, path, :target_left_out(path))
    }
    :ancestor(path) => @to_ancestors.push((link, path))
    :beyond => @leave_out(link.omitted(:beyond(target)))
  }

  if verdict is :inside(end) | :outside(end) and not @found.has(end) {
    @fail_if_in_held_folder(source, end)
  }
}

// A target that's left out gets named, and it could be new in a held folder that has been moved.
fn Survey.fail_if_in_held_folder(self, source: Archive, target: [Text]) {
  for depth in 1..target.size {
    if @is_held(source, target[..depth]) { fail source.error(target[..depth], :changed) }
  }
}

// Only looks at the disk if it has to.
fn Survey.is_held(self, source: Archive, target: [Text]) -> Bool {
  if @held.is_empty() or @found.has(target) { return false }
  @held.has(source, target, source.metadata(target))
}

fn Survey.borrow(edit self, source: Archive, target: [Text]) {
  proved require not holds(@trench, target) and not holds(target, @trench)
  claim if succeeds {
    every path, _ in @found { (old @found).has(path) or @has_parent(path) }
  }

  claim if succeeds { @extends(old self) }
  claim if succeeds {
    every path, _ in @held_back { (old @held_back).has(path) or was_seen_held(@held, path) }
  }

  claim if succeeds {
    every path: Names {
      if (old self).has_seen(path) or was_listed(path) { @has_seen(path) }
    }
  }

  @add_tree(source, target)
  if not @found.has(target) { return }

  for depth in 1..target.size {
    invariant depth == 1 or @on_the_way.has(target[..depth - 1])

    folder = target[..depth]
    if not @on_the_way.has(folder) { @add_to_way(source, folder) }
  }
}

fn Survey.add_to_way(edit self, source: Archive, folder: [Text]) {
  proved require folder.size > 0 and not holds(@trench, folder) and @has_way_down(folder)
  claim identical(self, Survey { ..old self, on_the_way: @on_the_way })
  claim if succeeds { @extends(old self) and @on_the_way.has(folder) }

  metadata = look_at(source, folder)
  if metadata.kind is not :folder or @held.has(source, folder, metadata) {
    fail source.error(folder, :changed)
  }

  @on_the_way[folder] = metadata
}

fn Survey.keep_if_found(edit self, link: Link, target: [Text], otherwise: Reason) {
  proved require @may_keep(link)

  if not @found.has(target) { return @leave_out(link.omitted(otherwise)) }
  @links[link.source] = KeptLink { text: link.text, metadata: link.metadata, target }
}

fn Survey.leave_out(edit self, omission: Omission) { @left_out[omission.source] = omission }

fn Survey.hold_back(edit self, path: [Text], take form: Form) {
  @held_back[path] = HeldBack { source: path, form }
}

// Following a link may have listed a folder already, and so changed its access time.
fn look_at(source: Archive, path: [Text]) -> Metadata {
  now = source.metadata(path)
  Metadata { ..now, accessed: AccessTimes.recall(path) else now.accessed }
}

fn form_of(path: [Text], metadata: Metadata, held: Held) -> Form {
  if metadata.kind is :folder { return :folder }
  if held.first_name(metadata) is some(first) and not held.has_path(path) {
    :hard_link(first)
  } else {
    :file
  }
}

// A name may be looked at twice: in its folder's listing, and on the way to some link's target. If
// it was replaced in between, no copy could hold both of the things that were seen.
fn Survey.fail_if_seen_as_two_kinds(self, source: Archive) {
  claim succeeds == @has_one_kind_each()

  for path, _ in @links {
    if @found.has(path) or @on_the_way.has(path) { fail source.error(path, :changed) }
  }

  for path, _ in @on_the_way {
    if @found.get(path)?.kind == :file { fail source.error(path, :changed) }
  }

  for path, _ in @held_back {
    if @found.has(path) or @on_the_way.has(path) or @left_out.has(path) {
      fail source.error(path, :changed)
    }
  }
}

// Folders are listed one at a time, so what's moved between two may be in neither listing.
fn Survey.fail_if_names_changed(self, source: Archive) {
  claim if succeeds { @was_confirmed() }

  for path, metadata in @found {
    if metadata.kind is not :folder { continue }
    names = @listings.get(path) else panic("a folder is only found by listing it")
    if not source.is_as_listed(path, metadata, names) { fail source.error(path, :changed) }
  }
}

// An error from the archive's own disk isn't the link's fault, and mustn't pass for a broken link.
fn fail_if_disk_failed(dead_end: DeadEnd, source: Archive) {
  :blocked(reason) = dead_end.obstacle else return
  if reason is not :denied | :invalid and paths.is_within(dead_end.at, source.place) {
    fail io.Error { path: "/{paths.join(dead_end.at)}", reason }
  }
}

pub fn Survey.names_in_trench(self) -> read List<Text> {
  @listings.get(@trench) else panic("a survey fails unless it lists its trench")
}

// Whether `folder` is one of those that are copied.
pub fn Survey.includes(self, folder: Metadata) -> Bool {
  @found.any((_, metadata) => metadata.is_same_file(folder))
}

// The rest defines the terms in the claims above.

// What's in the trench is below a name in its listing. What's outside it is never a folder above
// it, so no run of links can drag in the whole dig.
pub spec fn Survey.may_hold(self, path: [Text]) -> Bool {
  if holds(@trench, path) {
    path.size == @trench.size
      or (@found.has(@trench)
        and @listings.get(@trench) is some(names)
        and names.has(path[@trench.size]))
  } else {
    not holds(path, @trench)
  }
}

pub spec fn Survey.may_hold_link(self, path: [Text]) -> Bool {
  @may_hold(path) and @is_in_found_folder(path)
}

spec fn Survey.may_keep(self, link: Link) -> Bool {
  @may_hold_link(link.source) and not @held.plainly_has(link.source, link.metadata)
}

pub spec fn Survey.is_in_found_folder(self, path: [Text]) -> Bool {
  path.size > 0 and @found.get(path[..path.size - 1])?.kind == :folder
}

// Whether the copy will have the folders that lead down to `path` when it's borrowed.
pub spec fn Survey.has_way_down(self, path: [Text]) -> Bool {
  path.size == 1 or (path.size > 1 and @on_the_way.has(path[..path.size - 1]))
}

// What a plan relies on, besides the type's claims, which also hold while the survey is under way.
pub spec fn Survey.is_finished(self) -> Bool {
  @found.get(@trench)?.kind == :folder
    and (every path, _ in @found { @has_parent(path) })
    and @has_one_kind_each()
}

pub spec fn Survey.has_parent(self, path: [Text]) -> Bool {
  path == @trench or @is_in_found_folder(path) or (not holds(@trench, path) and @has_way_down(path))
}

pub spec fn Survey.has_one_kind_each(self) -> Bool {
  (every path, _ in @links { not @found.has(path) and not @on_the_way.has(path) })
    and (every path, _ in @on_the_way { @found.get(path)?.kind != :file })
    and (every path, _ in @held_back {
      not @found.has(path) and not @on_the_way.has(path) and not @left_out.has(path)
    })
}

// Whether `path` is to be copied, or has a reason why not.
pub spec fn Survey.accounts_for(self, path: [Text]) -> Bool {
  @found.has(path) or @links.has(path) or @left_out.has(path) or @held_back.has(path)
}

spec fn Survey.was_confirmed(self) -> Bool {
  every path, metadata in @found {
    metadata.kind is not :folder
      or any Archive.is_as_listed(_, asked, seen, _) returned is_so {
        is_so and asked == path and seen == metadata
      }
  }
}

spec fn Survey.was_told_from_held(self) -> Bool {
  (every path, metadata in @found { @held.was_told_apart(path, metadata) })
    and (every path, metadata in @on_the_way { @held.was_told_apart(path, metadata) })
}

// Whether `path` was seen to be held, or is a link to something that was.
spec fn had_to_be_held(source: Archive, held: Held, path: [Text]) -> Bool {
  was_seen_held(held, path) or any target: Names {
    was_resolved(source, path, target) and was_seen_held(held, target)
  }
}

spec fn was_seen_held(held: Held, path: [Text]) -> Bool {
  any Archive.metadata(_, asked) returned seen { asked == path and held.was_recognized(path, seen) }
}

// Whether the resolver said that `link` finally leads to `target`, which is in the archive.
spec fn was_resolved(source: Archive, link: [Text], target: [Text]) -> Bool {
  any Resolver.follow(_, asked) returned outcome {
    asked == source.place + link and outcome is :reached(end) and end.path == source.place + target
  }
}
