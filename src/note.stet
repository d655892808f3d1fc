// The file that `--note` puts at the top of the copy. Its words come from src/report.stet.
import ./plan { Plan }

pub data Note { name: Text, text: Text }

// It's called the first of ABOUT.txt, ABOUT-2.txt and so on that the copy doesn't have. The copy
// may end up on a disk that ignores case, so this does too.
pub fn Note.of(plan: Plan, text: Str) -> Note {
  var taken = Set<Text>()
  for entry in plan.entries {
    if entry.at is [other] { taken.add(other.lower_ascii()) }
  }

  var name = "ABOUT.txt", number = 1
  while taken.has(name.lower_ascii()) {
    number += 1
    name = "ABOUT-{number}.txt"
  }

  Note { name, text }
}
