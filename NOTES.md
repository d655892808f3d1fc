# Notes

## Open questions about the spec
- **Do only POSIX ACLs count?** Taken as yes. A disk that doesn't offer them is taken to have no
  ACLs, so those of NFSv4 and SMB are neither copied nor removed. To treat such a disk as "can't
  tell" would make every copy from a USB stick private.

## Rules that must always hold
1. Nothing from beyond the archive I named ends up in the copy, even if someone swaps a link midway.
2. Every link in the copy leads to what it led to before, wherever the copy is moved.
3. A link back to an ancestor never causes a loop, and never drags in the whole dig.
4. Nothing goes missing silently: all is either copied, or named with the reason why not.
5. Each file is copied once, with its bytes and holes, and its hard links stay shared. Its group,
   ACL, mode and times carry over too, as far as the disk and rule 7 allow.
6. The copy appears whole or not at all, and nothing that I already have is changed.
7. On a disk that keeps modes, nobody but me and the original's owner can do more with a file or
   folder of the copy than the original's own permissions allowed.
8. If permissions were narrowed, or the disk didn't keep a mode or a time, I'm told. Where all can
   be kept, nothing new is printed.

## Other rules
- Extended attributes other than the ACL aren't copied, and nor is a symbolic link's group. A file
  keeps its set-user-ID bit only if its owner stays the same, and likewise for its group.
- A group or an ACL that the destination refuses, for whatever reason, counts as one that can't be
  kept, and doesn't fail the run. If it hands down an ACL that can't be removed, the group and
  others get no rights.
- An item counts as narrowed if its mode lost a bit for the group or others. A lost set-ID bit, or a
  lost group or ACL that takes no such bit, isn't mentioned.
- The warnings about what wasn't kept are printed whenever a copy was made, even with exit code 3.
- A disk that refuses to set a mode or a time, and doesn't just fail to keep it, fails the copy.
- There's no telling whether a folder has an ACL if you may enter it but not list it, or if it's
  moved, replaced or given another mode or group between the survey and the making of its copy.
- A file that has a name in the archive is in the archive, whatever other hard links it has. So is a
  disk that's mounted inside the archive.
- A link may pass beyond the archive on its way. So names and links there are looked at, but no file
  there is opened.
- In the copy of a sparse file, every block of zeros is a hole.
- A file of over 4 EiB fails the copy, as too large.
- A rewritten link goes straight to its final target, and not through other links.
- If the archive's disk ignores case or how accents are encoded, a link's target goes by the name
  that its folder lists. In a folder that you may not list, it goes by the link's spelling.
- A link into a second mount of the trench, or of a folder above it, counts as leading to the first.
- A link to a folder above it within the trench is kept, since it's internal.
- A link whose new text would be over Linux's 4,095 bytes is left out, and explained.
- The folders on the way down to a borrowed file keep their permissions and times. `_borrowed`
  itself gets the trench's.
- If the destination's disk can't hold the copy as it is, because it has no links or takes two names
  for one, the copy fails.
- A file that changes or is replaced between the survey and the end of its copying fails the whole
  run, and so does a name that the survey sees as two kinds of thing. Otherwise a link or a folder's
  listing is taken as it was when the survey read it.
- Two hard links to one symbolic link become separate links, since each may need its own text.
- A link that goes into a folder and straight back out by `..` is followed, even if you may not
  enter that folder.
- A link that passes through /proc can't be followed, so it's left out, and explained.
- The destination may be in the archive, but not in a folder that's being copied.
- A Ctrl-C that comes after the rename leaves the finished copy, and the report is still printed.
- The report writes a backslash, a control character or a byte that isn't UTF-8 as `\xNN`.
