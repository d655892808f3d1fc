// standalone FOLDER --archive ARCHIVE --into DESTINATION [--name NAME] [--hold PATH]...
//   [--why] [--note] [--preview]
//
// A run surveys the folder, turns the survey into a plan, builds the plan and reports on it.
must only panic explicitly

import cli
import file_details
import io
import sockets
import system
import ./archive { Archive }
import ./build
import ./held { CannotHold, Held, MayBeHeld, Request }
import ./loans { Loan }
import ./note { Note, note_text }
import ./paths
import ./plan { Plan }
import ./report
import ./survey { Survey }

// Copies one folder of an archive so that it stands alone.
data Options {
  folder: cli.File,      // the folder to copy
  archive: cli.File,     // the archive that holds it; nothing beyond this is copied
  into: cli.File,        // the existing folder in which the copy appears
  name: Name?,           // what to call the copy, if not the same as FOLDER
  hold: List<cli.File>,  // keep this out of the copy, under any name; may be given many times
  why: Bool,             // show which link each thing is borrowed for
  note: Bool,            // put an ABOUT.txt in the copy, to say what's borrowed or left out
  preview: Bool,         // list what the copy would hold, and make nothing
}

type Name = Text
  where it != "" and it != "." and it != ".." and not it.has('/'), "must be one name, not a path"

Options is cli.Cli {
  folder as "FOLDER",
  archive as "--archive ARCHIVE",
  into as "--into DESTINATION",
  name as "--name NAME",
  hold as "--hold PATH",
  preview as "-n --preview"
}

table Refusal    | message: LogLine {
  beyond_archive | "the folder to copy isn't in the archive"
  needs_name     | "the root folder has no name, so give the copy one with --name"
  into_itself    | "the destination is inside a folder that would be copied"
}

const complete: u8 = 0
const left_some_out: u8 = 1
const failed: u8 = 2
const unconfirmed: u8 = 3  // The work was done, but the last sync or the report failed.

const cleanup_time = 5m  // Removing a large draft is slow. A second Ctrl-C doesn't wait for it.

fn run(options: Options) -> u8 {
  // A preview changes nothing.
  claim if options.preview { build.make_copy never called }
  claim never uses files except [files.read, io.Folder.open_to_edit, build.make_copy]

  // What's built is the plan for this run's survey, so their claims are about the real copy.
  claim before Plan.of(planned) {
    any Survey.of(_, _, _) returned surveyed { identical(surveyed, planned) }
  }

  claim before Survey.of(_, _, given) {
    any Held.of(_, _, requests) returned found {
      identical(found, given) and requests.size == options.hold.size
    }
  }

  claim before build.make_copy(_, built, _, _, _) {
    any Plan.of(_) returned planned { planned == built }
  }

  // There's a note just when it's asked for. It's about the plan that's built, and the report is
  // about that note.
  claim before build.make_copy(_, built, noted, _, _) {
    (noted is not none) == options.note
      and if noted is some(about) {
        any note_text(described, _) returned text { described == built and text == about.text }
      }
  }

  claim before report.outcome(_, _, reported, _) {
    any build.make_copy(_, _, noted, _, _) returned _ { noted == reported }
  }

  // Success is only reported for a copy that has its name, with nothing left out.
  claim if succeeds and result == 0 {
    (options.preview
        or any build.make_copy(_, _, _, _, _) returned made { made.sync_failure is none })
      and any Plan.of(_) returned planned { planned.omissions.is_empty() }
  }

  source = Archive.open(options.archive.path())
  into = io.Folder.open_to_edit(options.into.path())
  _ = io.Folder.open_to_read(options.folder.path())  // Fails unless it's a readable folder.
  place = paths.split(io.real_path(options.folder.path()))
  trench = paths.below(place, source.place) else fail Refusal.beyond_archive
  name: Text = if options.name is some(given) {
    given
  } else {
    place.last() else fail Refusal.needs_name
  }

  if file_details.metadata_in(into, name) is not none { fail into.error(name, :exists) }

  survey = Survey.of(source, trench, Held.of(source, trench, options.hold.map(request_for)))
  if survey.includes(file_details.metadata_of(into)) { fail Refusal.into_itself }

  plan = Plan.of(survey)
  borrowed = if options.why or options.note { loans.list(survey, plan) } else { List<Loan>() }
  note: Note? = if options.note { Note.of(plan, note_text(plan, borrowed)) } else { none }
  explained = if options.why { borrowed } else { List<Loan>() }
  for draft in build.other_drafts(into) {
    Log.line(
      "standalone: {into.name_of(draft)} is unfinished; remove it unless a copy is under way"
    )
  }

  if options.preview {
    return print_report(report.preview(plan, explained, note, into.name_of(name)), plan)
  }

  // A signal cancels the work, which then removes its draft.
  (made, received) = sockets.until_signal([:int, :term, :hup], cleanup_time, () => {
    build.make_copy(source, plan, note, into, name)
  })

  if received is some(signal) { Signals.exit_with_signal(signal) }

  code = print_report(report.outcome(plan, explained, note, into.name_of(name)), plan)
  for line in report.warnings(made.losses) { io.print_error("standalone: {line}") }
  problem = made.sync_failure else return code
  io.report(unconfirmed, "standalone: the copy may not survive a power cut: {problem}")
}

// The system follows a PATH as it does FOLDER. If it can't, the resolver goes on past its limit on
// hops, or else says why not.
fn request_for(file: cli.File) -> Request {
  written = file.text()
  absolute = io.real_path(file.path()) catch _ {
    if written.starts_with("/") { written } else { "{io.real_path(".")}/{written}" }
  }

  Request { written, absolute }
}

// Prints the report, and returns the exit code.
fn print_report(text: Str, plan: Plan) -> u8 {
  io.write_stdout(text) catch e {
    return io.report(unconfirmed, "standalone: the report couldn't be printed: {e}")
  }

  if plan.omissions.is_empty() { complete } else { left_some_out }
}

fn main() -> u8 {
  options = cli.read<Options>("standalone") catch e { return cli.report(e) }
  run(options) catch e {
    match e {
      Refusal(refusal) => io.report(failed, "standalone: {refusal.message}")
      CannotHold(refused) =>
        io.report(failed, "standalone: {system.unquoted_line(report.refusal(refused))}")
      MayBeHeld(doubt) =>
        io.report(failed, "standalone: {system.unquoted_line(report.doubt(doubt))}")
      io.Error(failure) => io.report(failed, "standalone: {failure}")
    }
  }
}
