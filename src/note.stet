// The file that `--note` puts at the top of the copy. It goes to someone else, so it must never
// give a path in a held folder or beyond the archive, or say where the archive is.
import ./loans { Loan }
import ./plan { Entry, Plan }
import ./resolver { DeadEnd }
import ./survey { Reason }
import ./wording { left_out_line, shown, totals, why_lines }

pub data Note { name: Text, text: Text }

// It's called the first of ABOUT.txt, ABOUT-2.txt and so on that the copy doesn't have. The copy
// may end up on a disk that ignores case, so this does too.
pub fn Note.of(plan: Plan, text: Str) -> Note {
  claim result.text == text
  claim not has_at_top(plan.entries, result.name.lower_ascii())
  claim result.name == "ABOUT.txt" or has_at_top(plan.entries, "ABOUT.txt".lower_ascii())

  var taken = Set<Text>()
  for done, entry in plan.entries {
    invariant every key: Text { taken.has(key) == has_at_top(plan.entries[..done], key) }

    if entry.at is [other] { taken.add(other.lower_ascii()) }
  }

  var name = "ABOUT.txt", number = 1
  while taken.has(name.lower_ascii()) {
    number += 1
    name = "ABOUT-{number}.txt"
  }

  Note { name, text }
}

// It only counts what's held back, and gives no link's text, which could name something held.
pub fn note_text(plan: Plan, loans: [Loan]) -> Text {
  require plan.entries.size > 0

  trench = plan.layout.trench
  origin: Text = if trench.is_empty() { "the whole archive" } else { shown(trench) }
  left_out = plan.omissions.map(omission => {
    left_out_line(shown(omission.source), discreet_reason(omission.reason))
  })

  "Copied from {origin}.\n{why_lines(loans)}{left_out.join("")}In all: {totals(plan)}.\n"
}

// Some of these read the same as the report's. They're kept apart from those on purpose, so that
// adding a path to one there can't put it in the note.
fn discreet_reason(reason: Reason) -> Text {
  match reason {
    :unreadable => "you don't have permission to read it"
    :special => "it's a pipe, a socket or a device"
    :dead_end(DeadEnd { obstacle: :blocked(_), .. }) => "it can't be followed"
    :dead_end(_) => "broken, it leads nowhere"
    :beyond(_) => "refused, it leads beyond the archive"
    :ancestor([]) => "refused, it leads back up to the whole archive"
    :ancestor(target) => "refused, it leads back up to {shown(target)}"
    :target_left_out(target) => "it leads to {shown(target)}, which couldn't be copied"
    :too_far => "the way to its target in the copy is too long for a link to hold"
  }
}

spec fn has_at_top(entries: [Entry], lower_name: Str) -> Bool {
  any entry in entries {
    entry.at.size == 1 and entry.at[0].lower_ascii() == lower_name
  }
}
