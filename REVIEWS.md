# Reviews

Each review is of the commit that it names. All four bugs have since been fixed, as have gap 2 and
the note's part of gap 3. The other gaps are under the limits in README.md.

## 2027-01-06, of 77ed6d5

One small bug. I found no way to get something held or beyond the archive into a copy, and no wrong
link or false note.

**Tried,** with the built program on ext4 and tmpfs:
- Every byte as a name, in a link, in FOLDER, in DESTINATION and in `--hold`.
- 2,500 random archives with mixed owners and modes, without root's privileges. About half were
  refused, for an unreadable trench or a bad PATH. The rest matched their previews, had working
  links, gained no mode bit and had nothing held.
- 1,500 runs while a folder was being swapped with links to something held or beyond the archive.
- A copy of a copy, two runs at once, `nohup`, a limit on file size, and 64 open files at most.
- 100,000 borrowed files (16 s), 64,000 hard links to one file, and 1,200 nested folders.

Not tried: real mounts, disks that ignore case, and NFS or SMB. ACLs were only read in the code.

### Bugs

1. **Every folder's access time is lost, with no warning** (minor).

       mkdir -p dig/t/sub out; echo x > dig/t/sub/f
       touch -d 2001-01-01 dig/t/sub/f dig/t/sub dig/t
       standalone dig/t --archive dig --into out
       stat -c '%n %x' out/t out/t/sub out/t/sub/f

   All three should say 2001, as they do after `cp -a`. SPEC.md says that times carry over, and the
   test "modes and times carry over, even for read-only folders" expects it of a folder's access
   time. On ext4 with the usual `relatime`, the file says 2001, but both folders give the time of
   the run. The exit code is 0. Modified times are right.

### For the owner to decide

Each is a gap that README.md or NOTES.md names. I saw each one, and it could hurt.

1. **A private folder above the trench doesn't protect the copy.** With `dig/priv` at 0700,
   `dig/priv/t` at 0755 and a 0644 file in it, the copy has 0755 and 0644, so anyone who can reach
   DESTINATION may now read the file. So too for a file borrowed from a 0700 archive. Rule 7 only
   counts a thing's own permissions. Should there be a warning?
2. **A file that's moved during the survey can go missing silently.** I moved `t/z/find.jpg` to
   `t/a/` while 60,000 files in `t/m` were being surveyed. It was in the trench throughout, but was
   in neither the copy nor the report, and the exit code was 0. Should a folder that changes fail
   the run, as a file does?
3. **The note can name what's in a held folder.** With `--hold dig/burials` and a broken link to
   `../burials/smith-john/gone.jpg`, ABOUT.txt gives that path, and the archive's absolute path too.
   A link that's broken or leads beyond the archive can't itself be held (exit code 2), so its line
   can only be kept out by removing the link or holding its whole folder.
4. **A hard link that's made in a held folder during a run holds nothing.** The file's name in the
   trench was copied.
5. **A file that's written through a memory mapping is copied torn,** with exit code 0. The two ends
   of a 200 MB file came from different moments.
6. **Two kinds of input are slow.** 400 nested folders of 20 letters took 93 s, where 200 took 0.2 s.
   A 40 GB file that's all hole but its end took 12 s, so 1 TB would take about five minutes.
7. **A sparse file with room reserved past its end has its holes filled.** One with 4 KB of data in
   64 MB took the whole 64 MB in the copy.

## 2027-01-06, a second review, of c35b8ec

Three more bugs, two of them in `--hold`. None puts anything held or beyond the archive in a copy.
The code hasn't changed since the first review, so its bug and its seven gaps still stand.

**Tried,** with the built program on ext4 and tmpfs:
- Saving, deleting and relinking things during a run.
- 1,026 runs in which `strace` made a system call fail, with EIO or EINTR. Each made a whole copy,
  made nothing, or said what it had left out or narrowed.
- Real ACLs of up to 8,000 entries, some too large for the destination, and the note's mode when a
  folder's group can't be kept.
- Names that cover all of Unicode beyond ASCII, or mix it with broken UTF-8, with a note of 10 MB.
- 400 random files with holes, with sizes at the edges of blocks, and times out to 2^63 seconds
  either side of 1970.
- A PATH or FOLDER with `..` after a link, and many PATHs that lead to one folder.
- Without root's privileges: odd umasks, a destination that can't be listed, and folders that can
  only be entered.
- Closed or full output, a file that another program has a lease on, and links into /proc and /sys.

Still not tried: real mounts, disks that ignore case, and NFS or SMB.

### Bugs

1. **Saving or deleting a held file during a run can keep an unrelated file out of the copy,** with
   exit code 0.

       mkdir -p dig/t/m dig/t/z out; (cd dig/t/m; seq 60000 | xargs touch)
       echo secret > dig/t/z/burials.csv; echo day > dig/t/z/diary.txt
       (sleep 0.2; sed -i 's/$/!/' dig/t/z/burials.csv dig/t/z/diary.txt) &
       standalone dig/t --archive dig --into out --hold dig/t/z/burials.csv

   The files in `m` only make the survey last. The diary should be copied, as it is with the same
   edits and no `--hold`, or else the run should fail with exit code 2. It was never a hard link to
   anything held, and by rule 10, holding takes out only what's held. But in five runs out of five
   on ext4, the copy had no diary, and the report was:

       held      t/z/burials.csv
       held      t/z/diary.txt = t/z/burials.csv
       Made out/t: 60,000 files (0 bytes), 2 folders, 2 held back.

   It also happens with `--hold dig/burials`, if a lock file there is deleted and the diary is then
   saved (three runs out of three). To reproduce it, use a disk that reuses inode numbers.

2. **Holding many links to one folder takes minutes.**

       mkdir -p dig/t dig/burials out; (cd dig/burials; seq 50000 | xargs touch)
       for i in $(seq 500); do
         mkdir dig/t/grave-$i; ln -s ../../burials dig/t/grave-$i/register
       done
       standalone dig/t --archive dig --into out --preview $(printf -- '--hold %s ' dig/t/*/register)

   This should take seconds at most, since `--hold dig/burials` holds the same things and prints the
   same report in 0.2 s. It took 116 s, and 9 s with only 50 of the PATHs. README.md says that
   `--hold` may be given many times and follows links, and gives no such limit.

3. **A link that's changed during the survey gets a false explanation,** in the note too (minor).

       mkdir -p dig/t/m out; (cd dig/t/m; seq 60000 | xargs touch)
       echo x > dig/t/f; ln -s f dig/t/a
       (sleep 0.2; ln -sfn /etc/passwd dig/t/a) &
       standalone dig/t --archive dig --into out --note

   NOTES.md says that a link is taken as it was when the survey read it. So it should be kept as
   `a -> f`, or be refused as `a -> /etc/passwd`. The report and ABOUT.txt both gave the old text
   with the new target, which was never true of any link:

       left out  t/a -> f: refused, it leads beyond the archive, to /etc/passwd
