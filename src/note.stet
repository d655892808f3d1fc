// The file that `--note` puts at the top of the copy. Its words come from src/report.stet.
import ./plan { Entry, Plan }

pub data Note { name: Text, text: Text }

// It's called the first of ABOUT.txt, ABOUT-2.txt and so on that the copy doesn't have. The copy
// may end up on a disk that ignores case, so this does too.
pub fn Note.of(plan: Plan, text: Str) -> Note {
  claim result.text == text
  claim not has_at_top(plan.entries, result.name.lower_ascii())
  claim result.name == "ABOUT.txt" or has_at_top(plan.entries, "ABOUT.txt".lower_ascii())

  var taken = Set<Text>()
  for done, entry in plan.entries {
    invariant every key: Text { taken.has(key) == has_at_top(plan.entries[..done], key) }

    if entry.at is [other] { taken.add(other.lower_ascii()) }
  }

  var name = "ABOUT.txt", number = 1
  while taken.has(name.lower_ascii()) {
    number += 1
    name = "ABOUT-{number}.txt"
  }

  Note { name, text }
}

spec fn has_at_top(entries: [Entry], lower_name: Str) -> Bool {
  any entry in entries {
    entry.at.size == 1 and entry.at[0].lower_ascii() == lower_name
  }
}
