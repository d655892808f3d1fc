// Someone changes the archive at each of a run's file operations (rules 1, 4, 5 and 9).
import io
import system
import tasks
import server/scenarios { main_host }
import /src/main {
  copy_trench, has_changed, make, move, refusal, remove, run_and_meddle, small_copy, small_dig,
  tree, with_tree,
}

with scenarios

// Each name that a copy of `small_dig` reads, and the private thing that it's swapped for a link
// to.
table Swap        | victim: Str | target: Str {
  link            | "dig/t/l"   | "/here/private/h"
  file            | "dig/t/a/f" | "/here/private/f"
  folder          | "dig/t/a"   | "/here/private"
  trench          | "dig/t"     | "/here/private"
  borrowed_file   | "dig/p/h"   | "/here/private/h"
  borrowed_folder | "dig/p"     | "/here/private"
}

fn Swap.perform(self) {
  move(system.any_path(@victim), "dig/moved")
  make(["{@victim} -> {@target}"])
}

// A name in a borrowed folder, what takes its place, and the way that another link takes through
// it.
table Replacement | before: Str | after: Str   | way: Str {
  link_by_file    | "p/n -> f"  | "p/n: new"   | "../p/n"
  link_by_folder  | "p/n -> f"  | "p/n/x: new" | "../p/n/x"
  file_by_folder  | "p/n: old"  | "p/n/x: new" | "../p/n/x"
}

const small_graves: List<Text> = [
  "dig/graves/f: secret",
  "dig/graves/h: secret",
  "dig/t/same = dig/graves/f",
  "private -> dig/graves",
]

// Holds the graves, and has someone `meddle` at each file operation in turn.
fn check_graves_stay_out(meddle: concurrent fn()) {
  with_tree(small_dig + small_graves, () => {
    (run, has_meddled) = run_and_meddle("{copy_trench} --hold dig/graves", meddle)
    if not has_meddled { expect run.exit_code == 0 and tree("out/t") == small_copy }
    expect not tree("out").any(line => line.contains("secret") or line.contains("graves"))
    if run.exit_code != 0 {
      expect run.exit_code == 2 and tree("out").is_empty()
      expect run.stderr.contains("changed") or run.stderr.contains("can't hold")
    }
  })
}

test "whenever a name is swapped for a link, nothing beyond the archive is copied" {
  set_time_limit(120s)
  with_tree(small_dig + ["private/f: secret", "private/h: secret"], () => {
    swap = each(Swap.all)
    (run, _) = run_and_meddle(copy_trench, () => swap.perform())
    expect not tree("out").any(line => line.contains("secret") or line.contains("private"))
    match run.exit_code {
      0 => expect tree("out/t") == small_copy
      1 => expect run.stdout.contains("refused, it leads beyond the archive, to /here/private")
      else => {
        expect run.exit_code == 2 and tree("out").is_empty()
        expect run.stderr.contains("changed") or run.stderr.contains("isn't in the archive")
      }
    }
  })
}

test "a name that's seen as two kinds of thing is reported as changed" {
  change = each(Replacement.all)
  lines: List<Text> = [
    "dig/t/a -> {change.way}",
    "dig/t/z -> ../p",
    "dig/p/f: one",
    "dig/{change.before}",
  ]
  with_tree(lines, () => {
    (run, _) = run_and_meddle(copy_trench, () => {
      remove("dig/p/n")
      make(["dig/{change.after}"])
    })

    if run.exit_code is not 0 | 1 {
      // If the name was only seen once, the change shows in its folder.
      expect run.stderr.ends_with(`p/n": it has changed since it was read` + "\n")
        or run == has_changed("dig/p")
      expect run.exit_code == 2 and tree("out").is_empty()
    }
  })
}

test "a file that's rewritten midway is never copied half and half" {
  with_tree(["dig/t/f: {"a".repeat(1 << 20)}a"], () => {
    (run, _) = run_and_meddle(copy_trench, () => main_host().run_function(() => {
      io.open_to_write("dig/t/f").write_at(0, "b".repeat((1 << 20) + 1))
    }))

    if run.exit_code == 0 {
      [line] = tree("out") else panic("there should be one file")
      expect line.starts_with("t/f: a") == line.ends_with("a")
    } else {
      expect run == refusal(`"dig/t/f": it has changed since it was read`)
      expect tree("out").is_empty()
    }
  })
}

test "a file that's moved during a run never goes missing silently" {
  with_tree(["dig/t/a/", "dig/t/m/f: one", "dig/t/z/find.jpg: photo"], () => {
    (run, has_moved) =
      run_and_meddle(copy_trench, () => move("dig/t/z/find.jpg", "dig/t/a/find.jpg"))
    if not has_moved { expect run.exit_code == 0 }
    if run.exit_code == 0 {
      expect tree("out").count(line => line.ends_with("/find.jpg: photo")) == 1
    } else {
      expect ["a", "z", "z/find.jpg"].any(name => run == has_changed("dig/t/{name}"))
      expect tree("out").is_empty()
    }
  })
}

test "whenever a name is swapped for a link to something held, that isn't copied" {
  set_time_limit(120s)
  swap = each(Swap.all)
  check_graves_stay_out(() => swap.perform())
}

test "whenever a file is swapped for a hard link to a held one, that isn't copied" {
  set_time_limit(120s)
  victim: Text = each("dig/t/a/f", "dig/t/l", "dig/p/h")
  check_graves_stay_out(() => {
    remove(system.any_path(victim))
    make(["{victim} = dig/graves/h"])
  })
}

test "whenever something held is moved into the trench, it isn't copied" {
  set_time_limit(120s)
  secret: Text = each("x: secret", "x/f: secret", "x -> /here/dig/secret")
  with_tree(["dig/graves/12/{secret}", "dig/secret: plan", "dig/t/z/"], () => {
    (run, has_moved) = run_and_meddle("{copy_trench} --hold dig/graves", () => {
      _ = tasks.sleep(1s)  // The disk's clock has to tick.
      move("dig/graves/12/x", "dig/t/z/x")
    })

    if not has_moved { expect run.exit_code == 0 }
    if run.exit_code == 0 {
      expect tree("out") == ["t/z/"]
    } else {
      expect run.exit_code == 2 and run.stderr.contains("changed") and tree("out").is_empty()
    }
  })
}
