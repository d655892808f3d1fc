// Paths as lists of names, with no `.`, `..` or slash in them. Nothing here looks at a disk.

pub type Names = List<Text>

pub fn split(path: Str) -> Names {
  path.split('/').filter(name => not name.is_empty()).map(name => copy name)
}

pub fn join(path: [Text]) -> Text { path.join("/") }

pub fn child(folder: [Text], name: Str) -> Names {
  var path = copy folder
  path.push(name)
  path
}

// They're pushed in reverse, so that they're popped in order.
pub fn push_children(edit waiting: List<Names>, folder: [Text], names: [Text]) {
  claim every path: Names {
    waiting.has(path) == ((old waiting).has(path) or is_among(path, folder, names))
  }

  for name in reverse names { waiting.push(child(folder, name)) }
}

// Whether `path` is directly in `folder`, and has one of these names.
pub spec fn is_among(path: [Text], folder: [Text], names: [Text]) -> Bool {
  path.size == folder.size + 1 and path[..folder.size] == folder and names.has(path[folder.size])
}

// The top is its own parent, as `/..` is `/`.
pub fn parent(path: [Text]) -> Names {
  claim result == parent_of(path)

  if path.is_empty() { [] } else { path[..path.size - 1] }
}

pub spec fn parent_of(path: [Text]) -> [Text] { path[..max(path.size - 1, 0)] }

// What claims mean by `is_within`, written apart from it so that one slip can't change both.
pub spec fn holds(folder: [Text], path: [Text]) -> Bool {
  folder.size <= path.size and every i in 0..folder.size { path[i] == folder[i] }
}

// Whether `path` is `folder` itself, or anywhere below it.
pub fn is_within(path: [Text], folder: [Text]) -> Bool {
  folder.size <= path.size and path[..folder.size] == folder
}

pub fn is_within_any(path: [Text], folders: Set<Names>) -> Bool {
  claim result == any folder in folders { holds(folder, path) }

  for depth in 0..=path.size {
    if folders.has(path[..depth]) { return true }
  }

  false
}

// Returns the way down from `folder` to `path`, or none if `path` isn't within it.
pub fn below(path: [Text], folder: [Text]) -> Names? {
  claim if result is some(rest) { folder + rest == path }
  claim (result is not none) == (folder.size <= path.size and path[..folder.size] == folder)

  if is_within(path, folder) { copy path[folder.size..] } else { none }
}

// A relative path: up some folders, and then down through some names.
pub data Route { ups: Size, downs: Names }

// Returns the shortest route from the folder `from` to `to`.
pub fn route(from: [Text], to: [Text]) -> Route {
  // It never climbs above the top, so it works wherever the top is moved.
  claim result.ups <= from.size
  claim from[..from.size - result.ups] + result.downs == to

  var shared: Size = 0
  while shared < min(from.size, to.size) and from[shared] == to[shared] { shared += 1 }
  Route { ups: from.size - shared, downs: to[shared..] }
}

// Whether a link in the folder `from` that says `text` leads to `to`, without climbing above the
// top.
pub spec fn leads(text: Str, from: [Text], to: [Text]) -> Bool {
  any way: Route {
    way.ups <= from.size and from[..from.size - way.ups] + way.downs == to and spells(text, way)
  }
}

// A link's text is `..` for each step up and then the names, with slashes between, or else `.`.
pub spec fn spells(text: Str, way: Route) -> Bool {
  if way.ups == 0 and way.downs.is_empty() { return text == "." }
  any names: Names {
    names.size == way.ups + way.downs.size
      and (every i in 0..way.ups { names[i] == ".." })
      and names[way.ups..] == way.downs
      and text == names.join("/")
  }
}

pub fn Route.text(self) -> Text {
  claim spells(result, self)

  names = List<Text>.filled(@ups, "..") + @downs
  if names.is_empty() { "." } else { join(names) }
}

test "routes as a link spells them" {
  expect route(split("a/b"), split("a/c/d")).text() == "../c/d"
  expect route(split("a/b"), split("")).text() == "../.."
  expect route(split("a"), split("a")).text() == "."
  expect route(split(""), split("a")).text() == "a"
}

test "a name that only begins like a folder's isn't within it" {
  expect below(split("/dig/plans/a"), split("/dig/")) == split("plans/a")
  expect below(split("/dig"), split("/dig")) == split("")
  expect below(split("/dig-private/a"), split("/dig")) is none
  expect below(split("/"), split("/dig")) is none
}
