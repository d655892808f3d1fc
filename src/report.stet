// What the user is told about a plan, and about its copy.
import system
import ./held { CannotHold, MayBeHeld }
import ./loans { Loan }
import ./losses { Losses, Tally }
import ./note { Note }
import ./paths
import ./plan { Entry, Plan }
import ./resolver { DeadEnd }
import ./survey { HeldBack, Omission, Reason }

// Explains each of `loans` and each thing that's held back or left out, and ends with the totals.
pub fn outcome(plan: Plan, loans: [Loan], note: Note?, destination: Str) -> Text {
  require plan.entries.size > 0

  "{explanations(plan, loans, note)}Made {printable(destination)}: {totals(plan)}.\n"
}

// Lists every name that the copy would have, and then says what `outcome` would.
pub fn preview(plan: Plan, loans: [Loan], note: Note?, destination: Str) -> Text {
  require plan.entries.size > 0

  listing = plan.entries[1..].map(entry => "{entry_line(plan, entry)}\n").join("")
  "{listing}{explanations(plan, loans, note)}Would make {printable(destination)}: {totals(plan)}.\n"
}

// What the note says. It goes to someone else, so it only counts what's held back. Nor does it give
// a link's text or an absolute path, which could name something held or beyond the archive.
pub fn note_text(plan: Plan, loans: [Loan]) -> Text {
  require plan.entries.size > 0

  trench = plan.layout.trench
  origin: Text = if trench.is_empty() { "the whole archive" } else { shown(trench) }
  left_out = plan.omissions.map(omission => {
    "left out  {shown(omission.source)}: {reason_for_note(omission.reason)}\n"
  })

  "Copied from {origin}.\n{why_lines(loans)}{left_out.join("")}In all: {totals(plan)}.\n"
}

pub fn refusal(refused: CannotHold) -> Text {
  why = match refused.problem {
    :dead_end(dead_end) => "it leads nowhere ({dead_end_text(dead_end)})"
    :beyond(place) => "it leads beyond the archive, to {shown_absolute(place)}"
    :has_trench => "it leads to the folder to copy, or to a folder above it"
    :unlisted(folder) =>
      "you don't have permission to list {shown(folder)}, so its hard links are unknown"
  }

  "can't hold {refused.written}: {why}"
}

pub fn doubt(about: MayBeHeld) -> Text {
  "can't tell whether {shown(about.path)} is held, since something held changed during the run"
}

// Has a line for each kind of loss that there was.
pub fn warnings(lost: Losses) -> List<Text> {
  warning("narrowed the permissions", lost.narrowed)
    + warning("the disk didn't keep the mode", lost.mode)
    + warning("the disk didn't keep the time", lost.time)
}

fn warning(what: Str, tally: Tally?) -> List<Text> {
  items = tally else return []
  ["{what} of {items.count.with_noun("item", "items")}, first {shown(items.first)}"]
}

fn entry_line(plan: Plan, entry: Entry) -> Text {
  action = if plan.is_borrowed(entry) { "borrow" } else { "copy" }
  detail = match entry.content {
    :folder => "/"
    :file => " ({bytes_text(entry.metadata.size)})"
    :hard_link(first) => " = {shown(first)}"
    :link(text) => " -> {printable(text)}"
  }

  "{action.pad_end(10)}{shown(entry.at)}{detail}"
}

fn explanations(plan: Plan, loans: [Loan], note: Note?) -> Text {
  why_lines(loans) + held_lines(plan) + left_out_lines(plan) + note_line(note)
}

fn why_lines(loans: [Loan]) -> Text { loans.map(loan => "why       {loan_text(loan)}\n").join("") }

fn held_lines(plan: Plan) -> Text {
  plan.held_back.map(name => "held      {held_text(name)}\n").join("")
}

fn left_out_lines(plan: Plan) -> Text {
  plan.omissions.map(omission => "left out  {explanation(omission)}\n").join("")
}

fn note_line(note: Note?) -> Text {
  about = note else return ""
  "note      {about.name} ({bytes_text(about.text.size)})\n"
}

fn loan_text(loan: Loan) -> Text {
  slash = if loan.is_folder { "/" } else { "" }
  counts = "{loan.files.with_noun("file", "files")}, {bytes_text(loan.bytes)}"
  "{shown(loan.target)}{slash} ({counts}) for {shown(loan.link)}"
}

fn held_text(name: HeldBack) -> Text {
  detail = match name.form {
    :folder => "/"
    :file => ""
    :hard_link(first) => " = {shown(first)}"
    :link(text) => " -> {printable(text)}"
  }

  "{shown(name.source)}{detail}"
}

fn explanation(omission: Omission) -> Text {
  why = match omission.reason {
    :dead_end(dead_end) => dead_end_text(dead_end)
    :beyond(target) => "refused, it leads beyond the archive, to {shown_absolute(target)}"
    else => reason_for_note(omission.reason)
  }

  arrow = if omission.link_text is some(text) { " -> {printable(text)}" } else { "" }
  "{shown(omission.source)}{arrow}: {why}"
}

fn reason_for_note(reason: Reason) -> Text {
  match reason {
    :unreadable => "you don't have permission to read it"
    :special => "it's a pipe, a socket or a device"
    :dead_end(DeadEnd { obstacle: :blocked(_), .. }) => "it can't be followed"
    :dead_end(_) => "broken, it leads nowhere"
    :beyond(_) => "refused, it leads beyond the archive"
    :ancestor([]) => "refused, it leads back up to the whole archive"
    :ancestor(target) => "refused, it leads back up to {shown(target)}"
    :target_left_out(target) => "it leads to {shown(target)}, which couldn't be copied"
    :too_far => "the way to its target in the copy is too long for a link to hold"
  }
}

fn dead_end_text(dead_end: DeadEnd) -> Text {
  at = shown_absolute(dead_end.at)
  match dead_end.obstacle {
    :missing => "broken, {at} doesn't exist"
    :not_folder => "broken, {at} isn't a folder"
    :cycle => "broken, it goes in a circle through {at}"
    :blocked(reason) => "it can't be followed at {at} ({reason})"
  }
}

fn totals(plan: Plan) -> Text {
  require plan.entries.size > 0

  var folders = 0, files = 0, hard_links = 0, links = 0, bytes: i128 = 0
  for entry in plan.entries[1..] {
    match entry.content {
      :folder => folders += 1
      :hard_link(_) => hard_links += 1
      :link(_) => links += 1
      :file => {
        files += 1
        bytes += entry.metadata.size
      }
    }
  }

  var parts: List<Text> = ["{files.with_noun("file", "files")} ({bytes_text(bytes)})"]
  if folders > 0 { parts.push(folders.with_noun("folder", "folders")) }
  if hard_links > 0 { parts.push(hard_links.with_noun("hard link", "hard links")) }
  if links > 0 {
    parts.push(links.with_noun("symbolic link", "symbolic links"))
  }

  borrowed =
    plan.entries.count(entry => plan.is_borrowed(entry) and entry.content is :file | :hard_link(_))
  if borrowed > 0 {
    parts.push("{borrowed.with_commas()} borrowed in {plan.layout.shelf}")
  }

  if not plan.held_back.is_empty() { parts.push("{plan.held_back.size.with_commas()} held back") }
  if not plan.omissions.is_empty() { parts.push("{plan.omissions.size.with_commas()} left out") }
  parts.join(", ")
}

fn bytes_text(bytes: i128) -> Text {
  if bytes == 1 { "1 byte" } else { "{"{bytes}".with_commas()} bytes" }
}

fn shown(path: [Text]) -> Text {
  if path.is_empty() { "." } else { printable(paths.join(path)) }
}

fn shown_absolute(path: [Text]) -> Text { "/{printable(paths.join(path))}" }

// Escapes whatever in a name could forge a line of the report or steer a terminal.
fn printable(name: Str) -> Text {
  var text = ""
  for c in name.chars {
    bytes = system.raw_name_bytes("{c}")
    if c == '\\' or c < ' ' or c.is_unsafe_to_print() or bytes.size != c.utf8_size() {
      for byte in bytes { text.add("\\x{Int(byte).hex(2)}") }
    } else {
      text.push_char(c)
    }
  }

  text
}

expect warnings(Losses { time: Tally { count: 1204, first: [] } })
  == ["the disk didn't keep the time of 1,204 items, first ."]

expect printable("café plan") == "café plan"
expect printable(system.decode_file_name([0xe9, '\n', '\t', 27, '\\'])) == `\xe9\x0a\x09\x1b\x5c`
