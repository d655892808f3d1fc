# Notes

## Open questions about the spec
- **Should one bad link stop the copy?** The spec only asks that it's explained. The copy is made
  without it, and the exit code says that something was left out.
- **Is a link to an outside folder an "outside target"?** Taken as yes. The whole folder is
  borrowed, and its own links are treated like the trench's.
- **May a link pass beyond the archive on its way?** Taken as yes, since only where it finally
  resolves counts. So names and links beyond the archive are looked at, but no file there is opened.

## Rules that must always hold
1. Nothing from beyond the archive I named ends up in the copy, even if someone swaps a link midway.
2. Every link in the copy leads to what it led to before, wherever the copy is moved.
3. A link back to an ancestor never causes a loop, and never drags in the whole dig.
4. Nothing goes missing silently: all is either copied, or named with the reason why not.
5. Each file is copied once, with its bytes, mode, times and holes, and its hard links stay shared.
6. The copy appears whole or not at all, and nothing that I already have is changed.

## Other rules
- The copy belongs to whoever makes it. Owners, ACLs and extended attributes aren't copied. A file
  keeps its set-user-ID bit only if its owner stays the same, and likewise for its group.
- A file that has a name in the archive is in the archive, whatever other hard links it has. So is a
  disk that's mounted inside the archive.
- A file is sparse if it takes up less room than its size. In its copy, every block of zeros is a
  hole. Holes are found by reading, so a sparse file takes time in proportion to its full size.
- A rewritten link goes straight to its final target, and not through other links.
- If the archive's disk ignores case or how accents are encoded, a link's target goes by the name
  that its folder lists. In a folder that you may not list, it goes by the link's spelling.
- A link into a second mount of the trench, or of a folder above it, counts as leading to the first.
- A link to a folder above it within the trench is kept, since it's internal.
- A link whose new text would be over Linux's 4,095 bytes is left out, and explained.
- The folders on the way down to a borrowed file keep their modes and times. `_borrowed` itself gets
  the trench's.
- If the destination's disk can't hold the copy as it is, because it has no links or takes two names
  for one, the copy fails.
- A file that changes or is replaced between the survey and the end of its copying fails the whole
  run, and so does a name that the survey sees as two kinds of thing. Otherwise a link or a folder's
  listing is taken as it was when the survey read it.
- A link that passes through /proc can't be followed, so it's left out, and explained.
- The destination may be in the archive, but not in a folder that's being copied.
- The report writes a backslash, a control character or a byte that isn't UTF-8 as `\xNN`.
