// The words that the report and the note share. The note goes to someone else, so whatever is said
// here may be read by them. What's only for the user belongs in src/report.stet.
import system
import ./loans { Loan }
import ./paths
import ./plan { Plan }

pub fn why_lines(loans: [Loan]) -> Text {
  loans.map(loan => "why       {loan_text(loan)}\n").join("")
}

fn loan_text(loan: Loan) -> Text {
  slash = if loan.is_folder { "/" } else { "" }
  counts = "{loan.files.with_noun("file", "files")}, {bytes_text(loan.bytes)}"
  "{shown(loan.target)}{slash} ({counts}) for {shown(loan.link)}"
}

pub fn left_out_line(what: Str, why: Str) -> Text { "left out  {what}: {why}\n" }

pub fn totals(plan: Plan) -> Text {
  require plan.entries.size > 0

  var folders = 0, files = 0, hard_links = 0, links = 0, bytes: i128 = 0
  for entry in plan.entries[1..] {
    match entry.content {
      :folder => folders += 1
      :hard_link(_) => hard_links += 1
      :link(_) => links += 1
      :file => {
        files += 1
        bytes += entry.metadata.size
      }
    }
  }

  var parts: List<Text> = ["{files.with_noun("file", "files")} ({bytes_text(bytes)})"]
  if folders > 0 { parts.push(folders.with_noun("folder", "folders")) }
  if hard_links > 0 { parts.push(hard_links.with_noun("hard link", "hard links")) }
  if links > 0 {
    parts.push(links.with_noun("symbolic link", "symbolic links"))
  }

  borrowed =
    plan.entries.count(entry => plan.is_borrowed(entry) and entry.content is :file | :hard_link(_))
  if borrowed > 0 {
    parts.push("{borrowed.with_commas()} borrowed in {plan.layout.shelf}")
  }

  if not plan.held_back.is_empty() { parts.push("{plan.held_back.size.with_commas()} held back") }
  if not plan.omissions.is_empty() { parts.push("{plan.omissions.size.with_commas()} left out") }
  parts.join(", ")
}

pub fn bytes_text(bytes: i128) -> Text {
  if bytes == 1 { "1 byte" } else { "{"{bytes}".with_commas()} bytes" }
}

pub fn shown(path: [Text]) -> Text {
  if path.is_empty() { "." } else { printable(paths.join(path)) }
}

// Escapes whatever in a name could forge a line of the report or steer a terminal.
pub fn printable(name: Str) -> Text {
  var text = ""
  for c in name.chars {
    bytes = system.raw_name_bytes("{c}")
    if c == '\\' or c < ' ' or c.is_unsafe_to_print() or bytes.size != c.utf8_size() {
      for byte in bytes { text.add("\\x{Int(byte).hex(2)}") }
    } else {
      text.push_char(c)
    }
  }

  text
}

expect printable("café plan") == "café plan"
expect printable(system.decode_file_name([0xe9, '\n', '\t', 27, '\\'])) == `\xe9\x0a\x09\x1b\x5c`
