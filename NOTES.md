# Notes

## Open questions about the spec
None.

## Rules that must always hold
1. Nothing from beyond the archive I named ends up in the copy, even if someone swaps a link midway.
2. Every link in the copy leads to what it led to before, wherever the copy is moved.
3. A link back to an ancestor never causes a loop, and never drags in the whole dig.
4. Nothing goes missing silently. If a copy is made, whatever was in the trench throughout the run
   is copied, truly held, or named with the reason why not. A held folder is named once, for all
   that's in it.
5. Each file is copied once, with its bytes and holes, and its hard links stay shared. Its group,
   ACL, mode and times carry over too, as far as the disk and rule 7 allow.
6. The copy appears whole or not at all, and nothing that I already have is changed.
7. On a disk that keeps modes, nobody but me and the original's owner can do more with a file or
   folder of the copy than the original's own permissions allowed.
8. I'm warned just when permissions were narrowed, or the disk didn't keep a mode or a time.
9. Nothing that I hold is in the copy, under any name or through any link, even if it's edited in
   place, moved or renamed midway, or a link is swapped. I accept two exceptions, which README.md
   gives under [Limits on holding](README.md#limits-on-holding): a held file that's replaced by a
   save and then moved out, and one that's edited and moved on an overlay.
10. Holding takes out only what's held, the links that lead to it, and what then has no link to
    borrow it.
11. `--why` only adds its own lines.
12. `--note` only adds the note and its line. What the note says is true of the copy that it's in,
    and the size that's printed is its real size. It never gives a path in a held folder or beyond
    the archive, or says where the archive is.

## Other rules
These are the rules that neither SPEC.md nor README.md gives.

### The archive and the destination
- A file that has a name in the archive is in the archive, whatever other hard links it has. So is a
  disk that's mounted inside the archive.
- The destination may be in the archive, but not in a folder that's being copied.
- The copy fails if the destination's disk can't hold it as it is, because it has no links or takes
  two names for one. It also fails if a file is over 4 EiB, or if the disk refuses to set a mode or
  a time, and doesn't just fail to keep it.
- In the copy of a sparse file, every block of zeros is a hole.

### Links
- A link may pass beyond the archive on its way. So names and links there are looked at, but no file
  there is opened.
- A rewritten link goes straight to its final target, and not through other links.
- A link is left out, and explained, if its new text would be over Linux's 4,095 bytes, or if it
  passes through /proc.
- A link that goes into a folder and straight back out by `..` is followed, even if you may not
  enter that folder.
- If the archive's disk ignores case or how accents are encoded, a link's target goes by the name
  that its folder lists. In a folder that you may not list, it goes by the link's spelling.
- A link into a second mount of the trench, or of a folder above it, counts as leading to the first.
- Two hard links to one symbolic link become separate links, since each may need its own text.

### Permissions and times
- Extended attributes other than the ACL aren't copied, and nor is a symbolic link's group.
- The folders on the way down to a borrowed file keep their permissions and times. `_borrowed`
  itself gets the trench's.
- A group or an ACL that the destination refuses, for whatever reason, counts as one that can't be
  kept, and doesn't fail the run. If it hands down an ACL that can't be removed, the group and
  others get no rights.
- There's no telling whether a folder has an ACL if you may enter it but not list it, or if it's
  moved, replaced or given another mode or group between the survey and the making of its copy.
- An item counts as narrowed if its mode lost a bit for the group or others. A lost set-ID bit, or a
  lost group or ACL that takes no such bit, isn't mentioned.

### What changes during a run
- A change fails the run from when the survey sees a thing until it's no longer needed. For a file,
  that's the end of its copying. For a folder that's copied whole, it's the end of the survey, and
  being moved or touched counts, since that can't be told from a change to its names. A new mode,
  owner or group for a folder doesn't count, so long as it can still be read. A link or a listing
  that changes after the survey is copied as it was.
- A Ctrl-C that comes after the rename leaves the finished copy, and the report is still printed.

### Holding
- What's held stays held if it's moved or renamed, and whatever appears at or below a PATH is held
  too.
- A held folder that you may list but not enter counts as one that can't be listed. If several PATHs
  are refused, the message gives the first.
- A second mount of something held is held too. So a PATH that has a second mount of the trench
  below it is refused, like one that leads to the trench.
- A hard link to a held pipe, socket or device is held. One to a held symbolic link isn't, so it's
  dropped only if it leads to something held.
- A link to a held file's hard link beyond the archive is left out, like any link that leads there.
- A `_borrowed` of the trench's own keeps its name from being used, even if it's held.

### The report and the note
- The report writes a backslash, a control character or a byte that isn't UTF-8 as `\xNN`.
- The warnings about what wasn't kept are printed whenever a copy was made, even with exit code 3.
- For `--why`, a link to a folder that it's in borrows nothing, even if it's kept. A link that's left
  out because its new text would be too long has still borrowed its target, and may be named.
- The note takes the name of an `ABOUT.txt` of the trench's own that's held or left out, and adding
  it doesn't change the mode or times of the top of the copy. It has 0600 if it can't be given the
  group or ACL that it needs, if a folder's ACL is unknown, or if one lets someone list a folder but
  not enter it, or the reverse.
