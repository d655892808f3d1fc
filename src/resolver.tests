import system { FakeDisk }
import ./disks
import ./trees

with Fs, Disk, FileInfo, FileControl = FakeDisk.new()

fn outcome_of(link: Str) -> Outcome {
  var resolver = Resolver(["here"], paths.split("here"))
  resolver.follow(paths.split("here/{link}"))
}

fn reached(path: Str, kind: FileKind) -> Outcome {
  :reached(Place { path: paths.split(path), kind })
}

fn dead_end(obstacle: Obstacle, at: Str) -> Outcome {
  :dead_end(DeadEnd { obstacle, at: paths.split(at) })
}

test "`..` goes up from where a link led, and not from how it was spelled" {
  trees.make(["a/b/", "a/f: one", "f: two", "deep -> a/b", "l -> deep/../f", "top -> /../.."])
  expect outcome_of("l") == reached("here/a/f", :file)
  expect outcome_of("top") == reached("", :folder)
}

test "a dead end says where it is" {
  trees.make(["f: one", "a -> b/x", "b -> gone", "slash -> f/", "up -> f/..", "c -> d", "d -> c/x"])
  expect outcome_of("a") == dead_end(:missing, "here/gone")
  expect outcome_of("slash") == dead_end(:not_folder, "here/f")
  expect outcome_of("up") == dead_end(:not_folder, "here/f")
  expect outcome_of("c") == dead_end(:cycle, "here/c")
}

test "there's no limit on hops" {
  trees.make(List.filled_by(200, n => "l{n} -> /here/l{n + 1}") + ["l200: end"])
  expect outcome_of("l0") == reached("here/l200", :file)
}

test "a link that's passed twice is no cycle, and 2^60 hops take no time" {
  trees.make(List.filled_by(60, n => "l{n} -> l{n + 1}/l{n + 1}") + ["l60 -> ."])
  expect outcome_of("l0") == reached("here", :folder)
}

test "the trench is recognized under another spelling" {
  Fs.ignores_case = true
  trees.make(["f: one", "l -> /HERE/f"])
  expect outcome_of("l") == reached("here/f", :file)
}

table Word | text: Str {
  folder   | "d"
  file     | "f"
  link_p   | "p"
  link_q   | "q"
  up       | ".."
  same     | "."
  absent   | "x"
  mount    | "e/m"
}

data LinkText { is_absolute: Bool, first: Word, second: Word?, third: Word? }

fn LinkText.text(self) -> Text {
  var text = "{if @is_absolute { "/here/" } else { "./" }}{@first.text}"
  for word in [@second, @third] {
    if word is some(next) { text.add("/{next.text}") }
  }

  text
}

test "agrees with the system, whatever it has followed before" (texts: [LinkText; 4]) {
  links: List<Text> = ["p", "q", "d/p", "d/q"]
  trees.make(["f: one", "d/f: two"] + List.filled_by(4, n => "{links[n]} -> {texts[n].text()}"))
  var resolver = Resolver(["here"], paths.split("here"))
  for link in links {
    real: Text? = io.real_path(system.any_path(link)) catch _ { none }
    match resolver.follow(paths.split("here/{link}")) {
      :reached(place) => expect real == "/{paths.join(place.path)}"
      :dead_end(_) => expect real is none
    }
  }
}

test "finds a path where the system does" (texts: [LinkText; 4], asked: [LinkText; 2]) {
  links: List<Text> = ["p", "q", "d/p", "d/q"]
  trees.make(["f: one", "d/f: two"] + List.filled_by(4, n => "{links[n]} -> {texts[n].text()}"))
  var resolver = Resolver(["here"], paths.split("here"))
  for way in asked {
    path = LinkText { ..way, is_absolute: true }.text()
    real: Text? = io.real_path(system.any_path(path)) catch _ { none }
    match resolver.find(path) {
      :reached(place) => expect real == "/{paths.join(place.path)}"
      :dead_end(_) => expect real is none
    }
  }
}

test "a path's last link is followed, and a slash after a file leads nowhere" {
  trees.make(["d/f: one", "l -> d", "d/m -> f"])
  var resolver = Resolver(["here"], ["here"])
  expect resolver.find("/here/l/m") == reached("here/d/f", :file)
  expect resolver.find("/here//l/") == reached("here/d", :folder)
  expect resolver.find("/here/l/m/") == dead_end(:not_folder, "here/d/f")
}

test "agrees with the system when the trench is mounted in a second place" (texts: [LinkText; 4]) {
  in_trench: List<Text> = ["f: two", "p -> {texts[0].text()}", "q -> {texts[1].text()}"]
  mount = disks.second_mount("d", "e/m", in_trench)
  trees.make(["f: one", "e/f: three", "p -> {texts[2].text()}", "q -> {texts[3].text()}"])
  with FileInfo = mount {
    var resolver = Resolver(["here"], paths.split("here/d"))
    for link in ["p", "q", "d/p", "d/q"] {
      real: Text? = io.real_path(system.any_path(link)) catch _ { none }
      match resolver.follow(paths.split("here/{link}")) {
        :reached(place) =>
          expect real?.replace("/here/e/m", "/here/d") == "/{paths.join(place.path)}"
        :dead_end(_) => expect real is none
      }
    }
  }
}

test "what's only in a second mount of the trench isn't taken for the trench's" {
  mount = disks.second_mount("d", "e/m", ["f: one"])
  trees.make(["d/sub/f: two", "e/m/sub/f: three", "l -> e/m/sub/f"])
  with FileInfo = mount {
    var resolver = Resolver(["here"], paths.split("here/d"))
    expect resolver.follow(paths.split("here/l")) == reached("here/e/m/sub/f", :file)
  }
}

test "a disk that tells spellings apart keeps them apart, and has no folder listed" {
  trees.make(["Café/f: one", "café/f: two", "l -> Café/f", "m -> CAFÉ/f"])
  var resolver = Resolver(["here"], ["here"])
  expect resolver.follow(["here", "l"]) == reached("here/Café/f", :file)
  expect resolver.follow(["here", "m"]) == dead_end(:missing, "here/CAFÉ")
  expect resolver.listings.is_empty()
}

test "a name in a folder that can't be listed stays as the link spells it" {
  Fs.ignores_case = true
  trees.make(["d/f: one", "l -> D/F"])
  file_details.chmod("d", 0o100)
  expect outcome_of("l") == reached("here/d/F", :file)
}
