// What the proofs about a survey need on the way. Nothing here is compiled.
part of survey

// Whether `path` is accounted for, or is a link that's waiting its turn.
spec fn Survey.has_seen(self, path: [Text]) -> Bool {
  @accounts_for(path)
    or (any link in @unfollowed { link.source == path })
    or (any waiting in @to_ancestors { waiting.0.source == path })
}

// What has been found is never dropped or changed, a folder is only found by listing it, what's new
// was told from what's held, and the trench is only listed once.
spec fn Survey.extends(self, earlier: Survey) -> Bool {
  @trench == earlier.trench
    and identical(@held, earlier.held)
    and (every path, _ in earlier.on_the_way { @on_the_way.has(path) })
    and (every path, metadata in earlier.found { @found.get(path) == metadata })
    and (every path, metadata in @found {
      earlier.found.has(path) or metadata.kind is :file or was_read(path)
    })
    and (every path, metadata in @found {
      earlier.found.has(path) or @held.was_told_apart(path, metadata)
    })
    and (every path, metadata in @on_the_way {
      earlier.on_the_way.get(path) == metadata or @held.was_told_apart(path, metadata)
    })
    and (not earlier.found.has(@trench) or @listings.get(@trench) == earlier.listings.get(@trench))
}
