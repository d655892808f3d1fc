# standalone

Copies one folder of a heavily linked archive so that it stands alone. For Linux.

    standalone FOLDER --archive ARCHIVE --into DESTINATION [--name NAME] [--preview]

The copy appears in the existing folder DESTINATION, in one rename, and never replaces anything.
Hard links stay shared, and modes, times and holes carry over. What happens to a symbolic link
depends on where it finally leads, after any number of hops:

| It leads | In the copy |
|-|-|
| inside FOLDER | It's a relative link that works wherever the copy is moved. |
| elsewhere in ARCHIVE | Its target is copied once, to `_borrowed/` under its path in the archive, and the link leads there. A folder comes whole, and its links are treated the same way. |
| to a folder above FOLDER, or above the link | It's left out and explained, unless that folder is being copied anyway. |
| beyond ARCHIVE, or nowhere | It's left out and explained. |

Pipes, sockets, devices and what you may not read are left out and explained too. If FOLDER has its
own `_borrowed`, the new one is `_borrowed-2`, and so on.

## Permissions

The copy belongs to you. Each file and folder keeps its group and ACL, if you may set them and the
disk can hold them. Otherwise its permissions are narrowed, so that nobody new gets in:

| The original | In the copy, the group and others get |
|-|-|
| has no ACL, and its group can't be kept | only the rights that both had, so 0640 and 0604 become 0600, 0664 becomes 0644, and 0755 stays |
| has an ACL, and the ACL or the group can't be kept | no rights |
| may or may not have an ACL | no rights |

Default ACLs aren't copied, and the copy doesn't take on the destination's.

## What wasn't kept

If permissions were narrowed, or the disk didn't keep a mode or a time, the copy is still made, with
the same report and exit code. Each of these lines that applies then follows on standard error:

    standalone: narrowed the permissions of 3 items, first burials.csv
    standalone: the disk didn't keep the mode of 1 item, first diary.txt
    standalone: the disk didn't keep the time of 1,204 items, first .

An item is a file, a folder or a symbolic link, and hard links count once. "First" goes by the
preview's order, after the top, which is `.`. A modified time counts if it's off by more than two
seconds. On a disk that doesn't keep modes, such as exFAT, anyone may be able to read the copy, and
Stet's runtime adds a warning of its own.

## Try it

`stet build` writes the program to tmp/main. With that on your PATH as `standalone`:

    mkdir -p dig/trench-7/layer-2 dig/trench-7/finds dig/plans outbox
    echo photo > dig/trench-7/finds/17.jpg
    ln dig/trench-7/finds/17.jpg dig/trench-7/layer-2/pot.jpg
    echo plan > dig/plans/site.pdf
    ln -s ../plans/site.pdf dig/trench-7/plan.pdf
    ln -s .. dig/trench-7/everything
    standalone dig/trench-7 --archive dig --into outbox --preview

That prints the following. Without `--preview` it makes outbox/trench-7, and prints only what was
left out and the totals.

    borrow    _borrowed/
    borrow    _borrowed/plans/
    borrow    _borrowed/plans/site.pdf (5 bytes)
    copy      finds/
    copy      finds/17.jpg (6 bytes)
    copy      layer-2/
    copy      layer-2/pot.jpg = finds/17.jpg
    copy      plan.pdf -> _borrowed/plans/site.pdf
    left out  trench-7/everything -> ..: refused, it leads back up to the whole archive
    Would make outbox/trench-7: 2 files (11 bytes), 4 folders, 1 hard link, 1 symbolic link, 1 borrowed in _borrowed, 1 left out.

| Exit code | Meaning |
|-|-|
| 0 | Everything was copied, or would be. |
| 1 | The same, apart from what's listed as left out. |
| 2 | No copy was made. If a file changed midway, run it again. |
| 3 | The work was done, but the report couldn't be printed or the copy's name couldn't be synced. |

A preview doesn't check that DESTINATION can be written, that it has room, or what it can keep.

A failure or Ctrl-C removes the unfinished copy. A kill or a power cut leaves it as a hidden
`.standalone-unfinished-…` folder, which the next run points out.

It takes about 1 KB of memory for each name, and 330,000 names took under 20 seconds.

## Limits

- **Holes are found by reading,** at about 1 GB a second, and only in a file that takes up less room
  than its size. One that takes as much, through preallocation or large attributes, has its holes
  filled.
- **Each file is read once.** A program that writes through a memory mapping can leave a file's
  times as they were, and the copy may then mix old and new bytes with no warning.
- **Only POSIX ACLs count.** A disk that doesn't offer them is taken to have no ACLs. Those of NFSv4
  and SMB are neither copied nor removed, so there a copy could let more people in.
- **Paths over 4,095 bytes are very slow.** 500 nested folders of 20 letters take over a minute.

## How far it's checked

**Proved,** whatever the disk answers. Each item also says where its proof stops. A program that
failed every run would keep these rules too, so that a good run succeeds is only tested.
- **Nothing goes missing silently.** Each folder that's copied whole was listed, and every name in
  a listing is in the plan or in the list of what's left out. No entry of that plan is skipped, and
  exit code 0 needs that list to be empty. That a thing is only left out for a good reason, and the
  report's wording, are only tested.
- **Every link that's kept leads to its target.** The target is the one that the resolver gave, is
  in the archive, and is a file or a folder of the plan. The link's text spells a route to it that
  never climbs out of the copy, and fits in 4,095 bytes. That the resolver finds where a link really
  ends, and that Linux reads the text as that route, are only tested.
- **The whole dig is never dragged in.** No folder above the trench is copied whole, however the
  links are chained, and no link borrows a folder that it's in. This compares paths. That the survey
  ends, and borrows no more than the links need, is only tested.
- **No file is copied twice.** Two names become hard links just when their disk, inode, size,
  modified time and change time are all the same. Making the same bytes is only tested.
- **Names never clash.** `_borrowed` gets a name that the trench doesn't have, even ignoring ASCII
  case. No two entries of the plan have the same name, and each comes after the folder that it's in.
- **The mode that's chosen lets nobody new in,** given the groups and ACLs that were read from the
  original and its copy. It's narrowed only if one of those differs or can't be read. A file also
  loses set-user-ID just when the owner differs, and set-group-ID just when the group does. Reading
  and setting groups, ACLs, modes and times, and the warnings about them, are only tested.
- **The search for holes** only skips zeros. That it finds the holes, and that the rest is written
  in the right place, are only tested.
- **The draft** and its folders are made with mode 0700, and its files with 0600. It's renamed at
  most once, after the steps that fill it and sync it have both succeeded.
- **A preview** makes no call that changes a file.
- **No index, size or offset** in the program's own code can go out of range and crash it.

**Checked on every run**
- Files are opened from the archive's own handle, with no link followed, so a swapped link can't
  lead beyond it.
- A file that's replaced or changed while it's being copied fails the run, as does a name that the
  survey sees as two kinds of thing. A change is known by the file's size and times, so one that
  leaves even its change time as it was, as a write through a memory mapping can, goes unnoticed.
- A name that already exists in the draft, as on a disk that ignores case, fails the run.
- Each item's group, ACL, mode and modified time are read back from the destination. A disk that
  reports one thing and stores another goes unnoticed.
- Nothing can be written outside DESTINATION.

**Only tested**
- On a simulated disk: hard links, modes, owners, times and the explanations; look-alike files on
  different disks; a second mount of the trench; an archive that ignores case; a destination that
  ignores case or has no links; and a swapped link, a replaced name, a second run, a look at the
  draft, Ctrl-C, a kill, a power cut or a disk error at each file operation of a small copy.
- On a simulated disk too: the warnings, against a model, with fixed modes and ext4's range of
  times; a disk that refuses a group or an ACL, or only pretends to set it; and ACLs that can't be
  read.
- On a real disk, when run as root: 200 random sets of groups, ACLs and default ACLs, against a
  model of what Linux lets each person do.
- On a real disk: holes, 200 random archives against a model in which the kernel resolves the links,
  a chain of 10,000 links, paths over 4,096 bytes, the longest link, SIGTERM and SIGHUP.
- Real mounts, and real disks that ignore case, aren't tested.

## The code

src/survey.stet finds what belongs in the copy, with src/resolver.stet to follow links and
src/rules.stet to judge them. src/plan.stet turns that into a list, which src/build.stet makes and
src/report.stet prints. All contents are read through src/archive.stet.
src/permissions.stet passes on groups and ACLs, src/modes.stet chooses each mode, and
src/losses.stet counts what wasn't kept.

The main claims are on `Survey.of` and `Plan.of`. Their terms are defined at the ends of those files,
and their lemmas are in src/proofs.
