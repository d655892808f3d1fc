// What a copy lacks of its originals' permissions and times.
import system { FileTime }
import unix { Metadata }
import ./paths { Names }

const max_drift_nanos = 2_000_000_000  // FAT only keeps even seconds.

// `first` is the earliest of the items in the plan's order.
pub data Tally { count: Int, first: Names }

pub data Losses { narrowed: Tally? = none, mode: Tally? = none, time: Tally? = none }

// The mode that was set on a file or a folder.
pub data SetMode { bits: u16, is_narrowed: Bool }

// Counts what the item `at` has lost, given how it `arrived`. A link has no mode.
pub fn Losses.count(edit self, at: Names, original: Metadata, mode: SetMode?, arrived: Metadata) {
  if mode is some(set) {
    if set.is_narrowed { add(edit @narrowed, at) }
    if arrived.mode != set.bits { add(edit @mode, at) }
  }

  drift = nanos(arrived.modified) - nanos(original.modified)
  if drift.abs() > max_drift_nanos { add(edit @time, at) }
}

// Items come in any order, since folders get their permissions last.
fn add(edit tally: Tally?, at: Names) {
  if edit tally is some(known) {
    known.count += 1
    if at < known.first { known.first = at }
  } else {
    tally = Tally { count: 1, first: at }
  }
}

fn nanos(time: FileTime) -> i128 { i128(time.seconds) * 1_000_000_000 + time.subsecond_nanos }
