// Listing a folder changes its access time, and the resolver may list one before the survey has
// looked at it. So it leaves the earlier time here, and the survey takes that for the copy.
import system { FileTime }
import ./paths { Names }

// Each `folder` starts at the top of the archive.
pub port AccessTimes {
  // Does nothing if the folder's time has already been remembered.
  remember(folder: [Text], time: FileTime)
  recall(folder: [Text]) readonly -> FileTime?
}

type FirstTimes { by_folder: Map<Names, FileTime> = Map() }

FirstTimes is AccessTimes {
  fn remember(edit self, folder: [Text], time: FileTime) {
    _ = @by_folder.get_or_insert(folder, time)
  }

  fn recall(self, folder: [Text]) -> FileTime? { @by_folder.get(folder) }
}

default AccessTimes = FirstTimes {}
