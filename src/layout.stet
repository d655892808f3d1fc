// Where things go in the copy. The trench's contents are at the top. Whatever is borrowed goes in
// one more folder, the shelf, under its path in the archive, so borrowed names can't clash.
import ./paths { Names, holds }

pub data Layout { trench: Names, shelf: Text }

// Returns the first of _borrowed, _borrowed-2 and so on that isn't among `names`. The copy may end
// up on a disk that ignores case, so this does too.
pub fn free_shelf_name(names: [Text]) -> Text {
  claim every other in names { other.lower_ascii() != result.lower_ascii() }

  taken = Set.of(names.map(other => other.lower_ascii()))
  var name = "_borrowed", number = 1
  while taken.has(name.lower_ascii()) {
    number += 1
    name = "_borrowed-{number}"
  }

  name
}

// `source` starts at the top of the archive, and the result at the top of the copy.
pub fn Layout.place(self, source: [Text]) -> Names {
  claim result == @place_of(source)

  paths.below(source, @trench) else ([@shelf] + source)
}

pub spec fn Layout.place_of(self, source: [Text]) -> [Text] {
  if holds(@trench, source) { source[@trench.size..] } else { [@shelf] + source }
}

// Two things never land on the same name, so long as the trench has nothing named like the shelf.
pub proof fn places_differ(layout: Layout, a: [Text], b: [Text]) {
  require avoids_shelf(layout, a), avoids_shelf(layout, b)
  claim if a != b { layout.place_of(a) != layout.place_of(b) }
}

pub spec fn avoids_shelf(layout: Layout, source: [Text]) -> Bool {
  depth = layout.trench.size
  source.size <= depth or source[..depth] != layout.trench or source[depth] != layout.shelf
}

expect free_shelf_name(["_borrowed", "_Borrowed-2", "_borrowed-4"]) == "_borrowed-3"
