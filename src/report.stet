// What the user is told about a plan, and about its copy. It's for them alone, so it may name
// what's held or beyond the archive. The note takes nothing from here.
import ./held { CannotHold, MayBeHeld }
import ./loans { Loan }
import ./losses { Losses, Tally }
import ./note { Note }
import ./paths
import ./plan { Entry, Plan }
import ./resolver { DeadEnd }
import ./survey { HeldBack, Omission, Reason }
import ./wording { bytes_text, left_out_line, printable, shown, totals, why_lines }

// Explains each of `loans` and each thing that's held back or left out, and ends with the totals.
pub fn outcome(plan: Plan, loans: [Loan], note: Note?, destination: Str) -> Text {
  require plan.entries.size > 0

  "{remarks(plan, loans, note)}Made {printable(destination)}: {totals(plan)}.\n"
}

// Lists every name that the copy would have, and then says what `outcome` would.
pub fn preview(plan: Plan, loans: [Loan], note: Note?, destination: Str) -> Text {
  require plan.entries.size > 0

  listing = plan.entries[1..].map(entry => "{entry_line(plan, entry)}\n").join("")
  "{listing}{remarks(plan, loans, note)}Would make {printable(destination)}: {totals(plan)}.\n"
}

pub fn refusal(refused: CannotHold) -> Text {
  why = match refused.problem {
    :dead_end(dead_end) => "it leads nowhere ({dead_end_text(dead_end)})"
    :beyond(place) => "it leads beyond the archive, to {shown_absolute(place)}"
    :has_trench => "it leads to the folder to copy, or to a folder above it"
    :unlisted(folder) =>
      "you don't have permission to list {shown(folder)}, so its hard links are unknown"
  }

  "can't hold {refused.written}: {why}"
}

pub fn doubt(about: MayBeHeld) -> Text {
  "can't tell whether {shown(about.path)} is held, since something held changed during the run"
}

// Has a line for each kind of loss that there was.
pub fn warnings(lost: Losses) -> List<Text> {
  warning("narrowed the permissions", lost.narrowed)
    + warning("the disk didn't keep the mode", lost.mode)
    + warning("the disk didn't keep the time", lost.time)
}

fn warning(what: Str, tally: Tally?) -> List<Text> {
  items = tally else return []
  ["{what} of {items.count.with_noun("item", "items")}, first {shown(items.first)}"]
}

fn entry_line(plan: Plan, entry: Entry) -> Text {
  action = if plan.is_borrowed(entry) { "borrow" } else { "copy" }
  detail = match entry.content {
    :folder => "/"
    :file => " ({bytes_text(entry.metadata.size)})"
    :hard_link(first) => " = {shown(first)}"
    :link(text) => " -> {printable(text)}"
  }

  "{action.pad_end(10)}{shown(entry.at)}{detail}"
}

// The lines that come just before the totals.
fn remarks(plan: Plan, loans: [Loan], note: Note?) -> Text {
  why_lines(loans) + held_lines(plan) + left_out_lines(plan) + note_line(note)
}

fn held_lines(plan: Plan) -> Text {
  plan.held_back.map(name => "held      {held_text(name)}\n").join("")
}

fn left_out_lines(plan: Plan) -> Text { plan.omissions.map(omission_line).join("") }

fn note_line(note: Note?) -> Text {
  about = note else return ""
  "note      {about.name} ({bytes_text(about.text.size)})\n"
}

fn held_text(name: HeldBack) -> Text {
  detail = match name.form {
    :folder => "/"
    :file => ""
    :hard_link(first) => " = {shown(first)}"
    :link(text) => " -> {printable(text)}"
  }

  "{shown(name.source)}{detail}"
}

fn omission_line(omission: Omission) -> Text {
  arrow = if omission.link_text is some(text) { " -> {printable(text)}" } else { "" }
  left_out_line("{shown(omission.source)}{arrow}", full_reason(omission.reason))
}

fn full_reason(reason: Reason) -> Text {
  match reason {
    :unreadable => "you don't have permission to read it"
    :special => "it's a pipe, a socket or a device"
    :dead_end(dead_end) => dead_end_text(dead_end)
    :beyond(target) => "refused, it leads beyond the archive, to {shown_absolute(target)}"
    :ancestor([]) => "refused, it leads back up to the whole archive"
    :ancestor(target) => "refused, it leads back up to {shown(target)}"
    :target_left_out(target) => "it leads to {shown(target)}, which couldn't be copied"
    :too_far => "the way to its target in the copy is too long for a link to hold"
  }
}

fn dead_end_text(dead_end: DeadEnd) -> Text {
  at = shown_absolute(dead_end.at)
  match dead_end.obstacle {
    :missing => "broken, {at} doesn't exist"
    :not_folder => "broken, {at} isn't a folder"
    :cycle => "broken, it goes in a circle through {at}"
    :blocked(reason) => "it can't be followed at {at} ({reason})"
  }
}

fn shown_absolute(path: [Text]) -> Text { "/{printable(paths.join(path))}" }

expect warnings(Losses { time: Tally { count: 1204, first: [] } })
  == ["the disk didn't keep the time of 1,204 items, first ."]
