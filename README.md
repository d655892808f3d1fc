# standalone

`standalone` is a Linux command that copies one folder out of a heavily linked archive, so that the
copy works on its own. It's meant for an archaeologist who wants to send a colleague the folder for
one trench, although that folder has links to site plans elsewhere in the dig. Links within the
folder keep working, and what the other links lead to is *borrowed*, which means that it's brought
into the copy. Nothing is ever taken from beyond the archive, and whatever is left out is explained.

The main rules, such as that nothing goes missing silently, are proved of the list of what to copy.
Following links, writing the bytes and printing the report are only tested.
[How far it's checked](#how-far-its-checked) says where each proof stops.

## Try it

Build the program at the top of this project, and go to an empty folder:

    stet build
    alias standalone="$PWD/tmp/main"
    cd "$(mktemp -d)"

Make a small dig. Its trench has a photo with two names, a link to a site plan, and a link back up
to the whole dig.

```sh
mkdir -p dig/trench-7/layer-2 dig/trench-7/finds dig/plans outbox
echo photo > dig/trench-7/finds/17.jpg
ln dig/trench-7/finds/17.jpg dig/trench-7/layer-2/pot.jpg
echo plan > dig/plans/site.pdf
ln -s ../plans/site.pdf dig/trench-7/plan.pdf
ln -s .. dig/trench-7/everything
```

Name the folder, the archive that it may borrow from and the destination. With `--preview`, the
program lists what the copy would have, and makes nothing.

```sh
standalone dig/trench-7 --archive dig --into outbox --preview
```

```text
borrow    _borrowed/
borrow    _borrowed/plans/
borrow    _borrowed/plans/site.pdf (5 bytes)
copy      finds/
copy      finds/17.jpg (6 bytes)
copy      layer-2/
copy      layer-2/pot.jpg = finds/17.jpg
copy      plan.pdf -> _borrowed/plans/site.pdf
left out  trench-7/everything -> ..: refused, it leads back up to the whole archive
Would make outbox/trench-7: 2 files (11 bytes), 4 folders, 1 hard link, 1 symbolic link, 1 borrowed in _borrowed, 1 left out.
```

Without `--preview`, it makes the copy. It exits with 1 here, because one link is left out.

```sh
standalone dig/trench-7 --archive dig --into outbox
```

```text
left out  trench-7/everything -> ..: refused, it leads back up to the whole archive
Made outbox/trench-7: 2 files (11 bytes), 4 folders, 1 hard link, 1 symbolic link, 1 borrowed in _borrowed, 1 left out.
```

The copy's link to the site plan still works after the copy has been moved away from the dig.

```sh
mv outbox/trench-7 sent
readlink sent/plan.pdf
cat sent/plan.pdf
```

```text
_borrowed/plans/site.pdf
plan
```

## Running it

    standalone FOLDER --archive ARCHIVE --into DESTINATION [--name NAME]
               [--hold PATH]... [--why] [--note] [--preview]

FOLDER, which this page also calls *the trench*, has to be in ARCHIVE. The copy appears in the
existing folder DESTINATION, in one rename, and never replaces anything. It has FOLDER's name unless
you give it another with `--name`.

A run begins with a *survey*, which looks through the folders and changes nothing. From that it
makes the *plan*, which is the list of what to make. A preview prints the plan, and a real run
carries it out. A run takes about 1 KB of memory for each name, and 330,000 names took under 20
seconds.

## Exit codes and failures

| Exit code | Meaning |
|-|-|
| 0 | Everything that isn't held back was copied, or would be. |
| 1 | Everything was copied, or would be, apart from what's held back or listed as left out. |
| 2 | No copy was made. If a file or a folder changed midway, run it again. |
| 3 | The work was done, but the report couldn't be printed or the copy's name couldn't be synced. |

A failure or Ctrl-C removes the unfinished copy. A kill or a power cut leaves it as a hidden
`.standalone-unfinished-…` folder, which the next run points out.

A run fails, and so does a preview, if a folder that's copied whole has a name added, removed or
replaced between its listing and the end of the survey. The message names the folder.

A preview doesn't check that DESTINATION can be written, that it has room, or what it can keep.

## What's copied

Hard links stay shared, and modes, times and holes carry over. What happens to a symbolic link
depends on where it finally leads, after any number of hops:

| It leads | In the copy |
|-|-|
| inside FOLDER | It's a relative link that works wherever the copy is moved. |
| elsewhere in ARCHIVE | Its target is copied once, to `_borrowed/` under its path in the archive, and the link leads there. A folder comes whole, and its links are treated the same way. |
| to a folder above FOLDER, or above the link | It's left out and explained, unless that folder is being copied anyway. |
| beyond ARCHIVE, or nowhere | It's left out and explained. |

Pipes, sockets, devices and what you may not read are left out and explained too. If FOLDER has its
own `_borrowed`, the new one is `_borrowed-2`, and so on.

## Holding things back

`--hold PATH` keeps something out of the copy, and may be given many times. PATH is written like
FOLDER, and every link in it is followed, even the last. What it leads to is held, with everything
below it, and so is every other hard link that a held file has in the archive. **A separate file
with the same bytes isn't held,** so a backup or an earlier copy needs a `--hold` of its own.

- A link that finally leads to something held is dropped. One that only passes through a held folder
  is treated as usual.
- A link in a held folder borrows nothing, and doesn't make its target held.
- The destination may be in a held folder.
- PATHs may overlap, in any order. Each held folder is still only read once.
- Nothing is made, and the exit code is 2, if a PATH leads nowhere, beyond the archive, or to FOLDER
  or a folder above it, or if a held folder can't be listed.

Each dropped link gets a line, and so does each held name in a folder that's copied whole. They
don't count as left out. `=` marks a file that's held only as a hard link, and gives its first name
at or below a PATH.

    held      plans/drafts/
    held      trench-1/people.csv = burials/register.csv
    held      trench-2/next -> ../trench-3

## Why something is borrowed

`--why` adds a line for each borrowed target, with the link that brought it in. Use it with
`--preview` to choose what to hold.

    why       plans/ (1 file, 5 bytes) for trench-1/plans
    why       trench-2/ (1,204 files, 9,500,000 bytes) for trench-1/next
    why       maps/grid.pdf (1 file, 80 bytes) for plans/grid.pdf

Links in FOLDER borrow in round 1, links in what those borrowed in round 2, and so on. A target is
listed in the earliest round that borrows it, with that round's first link to it, unless it's inside
a folder that's borrowed by then. The counts are of the copy's files at or below the target, and
hard links count once there. In these lines and the `held` ones, paths start at the top of ARCHIVE.

## A note for your colleague

`--note` puts a plain text file, `ABOUT.txt`, at the top of the copy:

    Copied from trench-1.
    why       plans/ (1 file, 5 bytes) for trench-1/plans
    left out  trench-1/everything: refused, it leads back up to the whole archive
    In all: 2 files (8 bytes), 3 folders, 1 symbolic link, 1 borrowed in _borrowed, 3 held back, 1 left out.

It has the `why` lines, even without `--why`, and the report's `left out` lines and totals, but no
`held` lines. It never gives a path in a held folder or beyond the archive, or says where the
archive is. So its `left out` lines don't have a link's text, and three reasons say less:

    left out  t/latest: broken, it leads nowhere
    left out  t/letter: refused, it leads beyond the archive
    left out  t/locked: it can't be followed

The preview and the real run both print one more line, just before the totals:

    note      ABOUT.txt (259 bytes)

- If the copy has its own `ABOUT.txt`, in upper or lower case, the note is `ABOUT-2.txt`, and so on.
  To replace an earlier copy's note, `--hold` it.
- It's dated when it's made, and neither the totals nor the warnings count it. If it can't be
  written, the copy fails.
- Where the folders have 0755, it has 0644. It names and counts what's in them, so nobody else may
  read it unless they may list and enter them all. With a 0750 folder it has 0640 and that folder's
  group, and any ACL comes along too. It has 0600 if a folder has 0700, or if the folders that shut
  someone out differ in their groups or ACLs.

## Permissions

The copy belongs to you. Each file and folder keeps its group and ACL, if you may set them and the
disk can hold them. Otherwise its permissions are narrowed, so that nobody new gets in:

| The original | In the copy, the group and others get |
|-|-|
| has no ACL, and its group can't be kept | only the rights that both had, so 0640 and 0604 become 0600, 0664 becomes 0644, and 0755 stays |
| has an ACL, and the ACL or the group can't be kept | no rights |
| may or may not have an ACL | no rights |

Default ACLs aren't copied, and the copy doesn't take on the destination's. A file keeps its
set-user-ID bit only if its owner stays the same, and its set-group-ID bit only if its group does.

## What wasn't kept

If permissions were narrowed, or the disk didn't keep a mode or a time, the copy is still made, with
the same report and exit code. Each of these lines that applies then follows on standard error:

    standalone: narrowed the permissions of 3 items, first burials.csv
    standalone: the disk didn't keep the mode of 1 item, first diary.txt
    standalone: the disk didn't keep the time of 1,204 items, first .

An item is a file, a folder or a symbolic link, and hard links count once. "First" goes by the
preview's order, after the top, which is `.`. A modified time counts if it's off by more than two
seconds. On a disk that doesn't keep modes, such as exFAT, anyone may be able to read the copy, and
Stet's runtime adds a warning of its own.

## Limits

- **Holes are found by reading,** at about 1 GB a second, and only in a file that takes up less room
  than its size. One that takes as much, through preallocation or large attributes, has its holes
  filled.
- **Each file is read once.** A program that writes through a memory mapping can leave a file's
  times as they were, and the copy may then mix old and new bytes with no warning.
- **Some changes to a folder only show in its times.** Each is listed again at the end of the survey,
  but that misses a name that was replaced, or that came and went. The times miss it too if the
  disk's clock hasn't ticked since the folder's last change (a few milliseconds, or 2 seconds on
  FAT), if a network disk reports old times, or if the modified time is put back and the folder also
  gets a new mode, owner or group.
- **The permissions of folders above FOLDER don't protect the copy.** A file that only they kept
  private may be open to whoever can reach DESTINATION.
- **The copy has the access times that the run found.** Reading can change those of the originals, so
  an earlier run or a preview may already have done that. A symbolic link's may be that of the run,
  if a PATH or another link passes through it.
- **Only POSIX ACLs count.** A disk that doesn't offer them is taken to have no ACLs. Those of NFSv4
  and SMB are neither copied nor removed, so there a copy could let more people in.
- **Paths over 4,095 bytes are very slow.** 500 nested folders of 20 letters take over a minute.

### Limits on holding

- **Held folders are read once,** at the start. A file that's added to one after that, as by a save
  that replaces the old file, is held there. It may not be if it's then moved or linked elsewhere.
- **There's not always a way to tell whether something is held.** If a held thing loses its name
  midway, whatever has its inode number may be that thing, or a new one. Its birth time decides. The
  run fails with exit code 2 if the disk keeps none, if the thing isn't a file or folder that you may
  open, if the disk's clock disagrees with the computer's, or if it seems new but has the held one's
  size and modified time. It also fails if a held folder changes before it's been read, and
  something that's to be copied may have been moved from there. A move in the run's first tick of
  the disk's clock counts as made before the run.
- **An overlay gives a file a new birth time when it's first changed.** So in a container's own
  image, a held file that's both edited and moved during a run can pass for a new one.
- **A link that's broken or leads beyond the archive can't itself be held.** To keep its name out of
  the note, hold the folder that it's in.

## How far it's checked

### Proved

These rules are proved whatever the disk answers, and each says where its proof stops. They also
share three gaps:
- The rules are about what the survey saw. That no folder's names changed under it is checked on
  every run, within the limit above.
- What's printed, and what the note says, are only tested. That includes every line and total.
- A program that failed every run would keep these rules too. That a good run succeeds is only
  tested.

These are the rules:
- **Nothing goes missing silently.** Each folder that's copied whole was listed, and every name in
  that listing is planned, held back or left out. Nothing in the plan is skipped, and the exit code
  is 0 only if nothing is left out. That a thing is left out only for a good reason, and that the
  report names it, are only tested.
- **Nothing held is in the plan.** Nothing in it is at or below where a PATH led. Nor has it the
  kind, disk and inode number of a file or folder that was found there, unless the disk said that it
  was born after that one's last change. Every folder there was listed, and each of its names looked
  at. Finding where a PATH leads, and refusing a bad one, are only tested. So are noticing a moved
  symbolic link, or a move before its folder was read, and that the note gives no held path.
- **A name is only held back** if it was seen to be held, or is a link to something that was. An
  inode number is never enough: it also has the held thing's size and times, or a held name still
  has that number, or it was born by the time of that thing's last change. That all the rest is
  still borrowed is only tested.
- **Every link that's kept leads to its target,** which is in the archive, and is a file or a folder
  of the plan. The link's new text never climbs out of the copy, and fits in 4,095 bytes. Finding
  where the original link really ends, and that Linux reads the new text as meant, are only tested.
- **The whole dig is never dragged in.** No folder above the trench is copied whole, however the
  links are chained, and no link borrows a folder that it's in. This goes by paths, so recognizing a
  second mount of such a folder is only tested. So is that the survey ends, and borrows no more than
  the links need.
- **No file is copied twice.** Two names become hard links just when their disk, inode, size,
  modified time and change time are all the same. That the copy has the same bytes is only tested.
- **Names never clash.** `_borrowed` gets a name that the trench doesn't have, even ignoring ASCII
  case. No two things in the plan have the same path, and each comes after the folder that it's in.
- **The mode that's chosen lets nobody new in,** going by the original's own mode, group and ACL.
  A mode is narrowed only if the copy's group or ACL differs, or an ACL can't be read. A file also
  loses set-user-ID just when its owner differs, and set-group-ID just when its group does.
  Reading and setting groups, ACLs, modes and times are only tested.
- **The note is made just when it's asked for,** and its text is the one that the report measures.
  The name that's chosen is `ABOUT.txt` unless the copy has that, and is never one that the copy
  has, even ignoring ASCII case. That the note is true of the copy, and its date, are only tested.
- **The mode that's chosen for the note** is 0644 if every folder in the copy has 0755 and no ACL.
  If one of their originals has no ACL and shuts someone out, so does that mode. Gathering those
  folders, those with ACLs, and setting the mode are only tested.
- **The search for holes** only skips zeros. That it finds the holes, and that the rest is written
  in the right place, are only tested.
- **The unfinished copy starts out private.** Its folders are made with mode 0700, and its files
  with 0600. It's renamed at most once, after the steps that fill it and sync it have succeeded.
- **A preview** makes no call that changes a file.
- **No index, size or offset** in the program's own code can go out of range and crash it.

### Checked on every run

- Files are opened from the archive's own handle, with no link followed, so a swapped link can't
  lead beyond it.
- A file that's replaced or changed while it's being copied fails the run, as does a name that the
  survey sees as two kinds of thing. A change is known by the file's size and times, so one that
  leaves even its change time as it was, as a write through a memory mapping can, goes unnoticed.
- Each folder that's copied whole is looked at and listed again at the end of the survey.
- A name that's already in the unfinished copy, as on a disk that ignores case, fails the run.
- Each item's group, ACL, mode and modified time are read back from the destination. A disk that
  reports one thing and stores another goes unnoticed.
- Nothing can be written outside DESTINATION.

### Only tested

The tests below run on a simulated disk, unless they say that it's a real one. A *step* is one file
operation of a small copy. Besides these, 300 random archives on a real disk are compared with a
model in which the kernel resolves the links, with and without `--hold`, `--why` and `--note`. Real
mounts, and real disks that ignore case, aren't tested.

- **Files arrive as they were.** Tests cover bytes, hard links, modes, owners and times, and
  look-alike files on different disks. Holes are tested on a real disk.
- **Links lead where they did, and borrow just what they need.** Tests include a second mount of the
  trench, and an archive that ignores case. A real disk gets a chain of 10,000 links, paths over
  4,096 bytes and the longest link.
- **Nothing comes from beyond the archive.** A name is swapped for a link at each step.
- **What's left out is explained.** The explanations are compared word for word.
- **A change during a run loses nothing silently.** At each step, a name is replaced, or a file is
  rewritten or moved within the trench. On a real disk, each kind of change to a name is made in
  each kind of folder, in the middle of a survey.
- **The copy appears whole or not at all.** Each step gets a second run, Ctrl-C, a kill, a power cut
  or a disk error. Tests also try a destination that ignores case or has no links. On a real disk, a
  run is stopped by SIGTERM and by SIGHUP.
- **Nobody new gets in.** The unfinished copy is looked at before each step. Tests also try a disk
  that refuses a group or an ACL, or only pretends to set it, and ACLs that can't be read. On a real
  disk, when the tests run as root, 200 random sets of groups, ACLs and default ACLs are compared
  with a model of what Linux lets each person do.
- **You're told what wasn't kept.** The warnings are compared with a model, on a disk that has fixed
  modes and ext4's range of times.
- **What's held stays out, and nothing else does.** Tests cover the `held` lines. At each step, a
  name is swapped for a symbolic or hard link to something held, or something held is moved into the
  trench. What's held also gets random changes, with reused inode numbers, and birth times that are
  right, wrong or missing. On a real disk, a held file is saved, deleted, edited or moved in the
  middle of a survey, and runs are given 5,000 PATHs, or 500 that overlap.
- **`--why` names the right links.** Its lines are compared word for word, and a real disk gets
  2,000 rounds of borrowing.
- **The note is true, and gives nothing away.** Tests cover its text, name and mode, with a full
  disk, kills, power cuts and disk errors. A real disk gets a note of 10,000 lines and, when the
  tests run as root, 200 random sets of permissions for it.

## The code

src/main.stet does these five things in order. NOTES.md has the rules that a change must keep.

1. **Holding.** src/held.stet reads what the PATHs hold. Later, src/recognition.stet judges whether
   something that the survey sees is one of those things.
2. **The survey.** src/survey.stet finds what belongs in the copy, with src/resolver.stet to follow
   links and src/rules.stet to judge them. src/access_times.stet keeps the times that the resolver's
   listings would change. All contents are read through src/archive.stet.
3. **The plan.** src/plan.stet turns the survey into a list, and src/layout.stet says where each
   thing goes. src/loans.stet works out the `why` lines, and src/note.stet names and words the note,
   which your colleague reads.
4. **The copy.** src/build.stet makes it, and src/holes.stet finds the holes. src/permissions.stet
   passes on groups and ACLs, src/modes.stet chooses each mode, and src/losses.stet counts what
   wasn't kept.
5. **The report.** src/report.stet words what only you read. The words that it shares with the note
   are in src/wording.stet.

The main claims are on `Held.of`, `Held.has`, `Survey`, `Survey.of` and `Plan.of`. Their terms are
defined at the ends of those files, and their lemmas are in src/proofs.

The tests of the whole program are in src/scenes, with a file for each topic, and their helpers are
in src/main.tests. A module's own tests are beside it. src/trees.tests makes trees of files for both
kinds, and src/disks.tests has their odd disks. The scripts for a real disk are in test/, and the
Python ones share test/program.py. To check everything, run `stet prove --thorough`, and then
`stet test --thorough --scripts`.
