# Notes

## Open questions about the spec
None.

## Rules that must always hold
1. Nothing from beyond the archive I named ends up in the copy, even if someone swaps a link midway.
2. Every link in the copy leads to what it led to before, wherever the copy is moved.
3. A link back to an ancestor never causes a loop, and never drags in the whole dig.
4. Nothing goes missing silently. If a copy is made, whatever was in the trench throughout the run
   is copied, truly held, or named with the reason why not. A held folder is named once, for all
   that's in it.
5. Each file is copied once, with its bytes and holes, and its hard links stay shared. Its group,
   ACL, mode and times carry over too, as far as the disk and rule 7 allow.
6. The copy appears whole or not at all, and nothing that I already have is changed.
7. On a disk that keeps modes, nobody but me and the original's owner can do more with a file or
   folder of the copy than the original's own permissions allowed.
8. If permissions were narrowed, or the disk didn't keep a mode or a time, I'm told. Where all can
   be kept, nothing new is printed.
9. Nothing that I hold is in the copy, under any name or through any link, even if it's edited in
   place, moved or renamed midway, or a link is swapped.
10. Holding takes out only what's held, the links that lead to it, and what then has no link to
    borrow it.
11. `--why` only adds its own lines. Neither it nor `--hold` slows a run that doesn't give it.
12. What the note says is true of the copy that it's in, and the size that's printed is its real
    size.
13. `--note` only adds the note and its line, and doesn't slow a run that doesn't give it.
14. The note never gives a path in a held folder or beyond the archive, or says where the archive
    is.

## Other rules
- Extended attributes other than the ACL aren't copied, and nor is a symbolic link's group. A file
  keeps its set-user-ID bit only if its owner stays the same, and likewise for its group.
- A group or an ACL that the destination refuses, for whatever reason, counts as one that can't be
  kept, and doesn't fail the run. If it hands down an ACL that can't be removed, the group and
  others get no rights.
- An item counts as narrowed if its mode lost a bit for the group or others. A lost set-ID bit, or a
  lost group or ACL that takes no such bit, isn't mentioned.
- The warnings about what wasn't kept are printed whenever a copy was made, even with exit code 3.
- A disk that refuses to set a mode or a time, and doesn't just fail to keep it, fails the copy.
- There's no telling whether a folder has an ACL if you may enter it but not list it, or if it's
  moved, replaced or given another mode or group between the survey and the making of its copy.
- A file that has a name in the archive is in the archive, whatever other hard links it has. So is a
  disk that's mounted inside the archive.
- A link may pass beyond the archive on its way. So names and links there are looked at, but no file
  there is opened.
- In the copy of a sparse file, every block of zeros is a hole.
- A file of over 4 EiB fails the copy, as too large.
- A rewritten link goes straight to its final target, and not through other links.
- If the archive's disk ignores case or how accents are encoded, a link's target goes by the name
  that its folder lists. In a folder that you may not list, it goes by the link's spelling.
- A link into a second mount of the trench, or of a folder above it, counts as leading to the first.
- A link to a folder above it within the trench is kept, since it's internal.
- A link whose new text would be over Linux's 4,095 bytes is left out, and explained.
- The folders on the way down to a borrowed file keep their permissions and times. `_borrowed`
  itself gets the trench's.
- If the destination's disk can't hold the copy as it is, because it has no links or takes two names
  for one, the copy fails.
- A file that changes or is replaced between the survey and the end of its copying fails the whole
  run, and so does a name that the survey sees as two kinds of thing. A link or a listing that
  changes after the survey is copied as it was.
- A folder that's copied whole fails the run if it's moved or touched between its listing and the
  end of the survey, since that can't be told from a change to its names. A new mode, owner or group
  doesn't, so long as it can still be read.
- Two hard links to one symbolic link become separate links, since each may need its own text.
- A link that goes into a folder and straight back out by `..` is followed, even if you may not
  enter that folder.
- A link that passes through /proc can't be followed, so it's left out, and explained.
- The destination may be in the archive, but not in a folder that's being copied.
- A Ctrl-C that comes after the rename leaves the finished copy, and the report is still printed.
- The report writes a backslash, a control character or a byte that isn't UTF-8 as `\xNN`.
- What's held is read once, before the survey. It stays held if it's then moved or renamed, and so
  is whatever then appears at or below a PATH. If there's no telling whether something is held, the
  run fails with exit code 2.
- A held folder that you may list but not enter counts as one that can't be listed. If several PATHs
  are refused, the message gives the first.
- A second mount of something held is held too. So a PATH that has a second mount of the trench
  below it is refused, like one that leads to the trench.
- A hard link to a held symbolic link isn't held, so it's dropped only if it leads to something held.
  A hard link to a held pipe, socket or device is held.
- A link to a held file's hard link beyond the archive is left out, like any link that leads there.
- A `_borrowed` of the trench's own keeps its name from being used, even if it's held.
- For `--why`, a link to a folder that it's in borrows nothing, even if it's kept. A link that's left
  out because its new text would be too long has still borrowed its target, and may be named.
- An `ABOUT.txt` of the trench's own that's held or left out leaves its name free for the note.
- The top of the copy keeps the trench's mode and times, even though the note is added to it.
- The note also has 0600 if it can't be given the group or ACL that it needs, if a folder's ACL is
  unknown, or if one lets someone list a folder but not enter it, or the reverse.
