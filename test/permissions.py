#!/usr/bin/env python3
"""Checks the groups and ACLs of copies on a real disk, since the simulated one has no ACLs."""
import ctypes
import errno
import itertools
import os
import random
import stat
import struct
import sys

import program

ACCESS, DEFAULT = "system.posix_acl_access", "system.posix_acl_default"
OWNER, USER, OWNING_GROUP, GROUP, MASK, OTHERS = 1, 2, 4, 8, 16, 32
NO_ID = 0xFFFFFFFF
COLLEAGUE, STRANGER, DIGGERS = 5001, 5002, 6001


def acl(mode, owning_group, named):
    """Encodes an ACL as Linux does. The mode's group bits are the mask."""
    entries = named + [
        (OWNER, NO_ID, mode >> 6 & 7),
        (OWNING_GROUP, NO_ID, owning_group),
        (MASK, NO_ID, mode >> 3 & 7),
        (OTHERS, NO_ID, mode & 7),
    ]
    packed = [struct.pack("<HHI", tag, rights, who) for tag, who, rights in sorted(entries)]
    return struct.pack("<I", 2) + b"".join(packed)


def acl_of(path, name=ACCESS):
    return os.getxattr(path, name) if name in os.listxattr(path) else None


def permissions(path):
    seen = os.stat(path)
    return stat.S_IMODE(seen.st_mode), seen.st_gid, acl_of(path)


def make(path, mode, group=0, access=None):
    if path.endswith("/"):
        os.makedirs(path)
    else:
        with open(path, "w") as file:
            file.write("data")
    os.chown(path, -1, group)
    if access:
        os.setxattr(path, ACCESS, access)
    os.chmod(path, mode)


def give_up_chown():
    """Leaves the program like anyone else's, which can only give a file to a group that it's in."""
    PR_CAPBSET_DROP, CAP_CHOWN = 24, 0
    assert ctypes.CDLL(None).prctl(PR_CAPBSET_DROP, CAP_CHOWN, 0, 0, 0) == 0


def copy(may_chown=True, archive="dig", options=()):
    command = program.command("dig/t", *options, archive=archive)
    run = program.run(command, preexec_fn=None if may_chown else give_up_chown)
    assert run.returncode == 0, run
    return run.stderr


def burials_and_diary(diary_group):
    make("dig/t/", 0o755)
    make("dig/t/burials.csv", 0o640, DIGGERS)
    make("dig/t/diary.txt", 0o660, diary_group, acl(0o660, 0, [(USER, COLLEAGUE, 6)]))
    os.setxattr("out", DEFAULT, acl(0o775, 5, [(USER, STRANGER, 7)]))


def all_can_be_kept():
    burials_and_diary(diary_group=0)
    assert copy() == ""
    for name in [".", "burials.csv", "diary.txt"]:
        assert permissions(f"out/t/{name}") == permissions(f"dig/t/{name}"), name
    assert acl_of("out/t", DEFAULT) is None


def the_group_cannot_be_kept():
    burials_and_diary(diary_group=DIGGERS)
    assert copy(may_chown=False) == (
        "standalone: narrowed the permissions of 2 items, first burials.csv\n"
    )
    assert permissions("out/t/burials.csv") == (0o600, 0, None)
    assert permissions("out/t/diary.txt") == (0o600, 0, None)


def the_trench_is_the_whole_archive():
    make("dig/t/", 0o770, DIGGERS, acl(0o770, 0, [(USER, COLLEAGUE, 7)]))
    assert copy(archive="dig/t") == ""
    assert permissions("out/t") == permissions("dig/t")


def may(path, user, groups, wanted):
    """Linux's check, for someone who isn't the owner."""
    mode, group, access = permissions(path)
    if not access or not mode & 0o070:
        return wanted & ~(mode >> 3 if group in groups else mode) == 0
    entries = list(struct.iter_unpack("<HHI", access[4:]))
    mine = [rights for tag, rights, who in entries if tag == USER and who == user] or [
        rights
        for tag, rights, who in entries
        if (tag == OWNING_GROUP and group in groups) or (tag == GROUP and who in groups)
    ]
    return any(wanted & ~rights == 0 for rights in [r & mode >> 3 for r in mine] or [mode])


def random_permissions(rng):
    groups = [0, DIGGERS, DIGGERS + 1]

    def random_acl():
        names = [(USER, COLLEAGUE), (USER, STRANGER)] + [(GROUP, group) for group in groups]
        named = [(tag, who, rng.randrange(8)) for tag, who in rng.sample(names, rng.randrange(3))]
        return acl(0o700 | rng.randrange(0o100), rng.randrange(8), named)

    sources = {
        "": "t/",
        "file": "t/file",
        "sub": "t/sub/",
        "sub/file": "t/sub/file",
        "_borrowed/plans": "plans/",
        "_borrowed/plans/site": "plans/site",
    }
    for source in sources.values():
        access = rng.choice([None, random_acl()])
        make(f"dig/{source}", rng.randrange(0o10000), rng.choice(groups), access)
    os.symlink("../plans/site", "dig/t/plan")
    sources["_borrowed"] = "t/"
    os.chown("out", -1, rng.choice(groups))
    os.chmod("out", rng.choice([0o755, 0o2755]))
    for folder in ["out", "dig/t", "dig/t/sub"]:
        if rng.random() < 0.5:
            os.setxattr(folder, DEFAULT, random_acl())

    may_chown = rng.random() < 0.5
    warnings = copy(may_chown)
    assert not (may_chown and warnings), warnings

    memberships = [chosen for size in range(4) for chosen in itertools.combinations(groups, size)]
    for name, source in sources.items():
        original, made = f"dig/{source}", f"out/t/{name}"
        for attempt in itertools.product([COLLEAGUE, STRANGER, 5003], memberships, range(1, 8)):
            assert may(original, *attempt) or not may(made, *attempt), (made, attempt)
        if may_chown or os.stat(original).st_gid in [0, os.stat(made).st_gid]:
            assert permissions(made) == permissions(original), made
        assert acl_of(made, DEFAULT) is None, made


def the_note_is_for_those_who_see_every_folder():
    shared = acl(0o750, 0, [(USER, COLLEAGUE, 5)])
    make("dig/t/", 0o755, 0, acl(0o755, 5, [(USER, COLLEAGUE, 7)]))
    os.setxattr("out", DEFAULT, acl(0o775, 5, [(USER, STRANGER, 7)]))
    assert copy(options=["--note", "--name", "open"]) == ""
    assert permissions("out/open/ABOUT.txt") == (0o644, 0, None)

    make("dig/t/graves/", 0o750, DIGGERS, shared)
    assert copy(options=["--note"]) == ""
    assert permissions("out/t/ABOUT.txt") == (0o640, DIGGERS, acl(0o640, 0, [(USER, COLLEAGUE, 5)]))


def random_note(rng):
    groups = [0, DIGGERS]

    def rights():
        return rng.choice([0, 5, 5, rng.randrange(8)])

    def style():
        mode = 0o700 | rights() << 3 | rights()
        named = [(USER, COLLEAGUE, rights()), (GROUP, DIGGERS, rights())]
        return mode, rng.choice(groups), rng.choice([None, acl(mode, rights(), named)])

    usual = style()
    folders = ["dig/t/", "dig/t/sub/", "dig/plans/", "dig/plans/old/"]
    for folder in folders:
        make(folder, *rng.choice([usual] * 4 + [(0o755, 0, None)] * 2 + [style()]))
    os.symlink("../plans/old", "dig/t/plans")
    os.setxattr("out", DEFAULT, acl(0o775, 5, [(USER, STRANGER, 7)]))
    copy(may_chown=rng.random() < 0.5, options=["--note"])

    for person in itertools.product([COLLEAGUE, STRANGER], [[], [0], [DIGGERS], groups]):
        assert not may("out/t/ABOUT.txt", *person, 1) and not may("out/t/ABOUT.txt", *person, 2)
        if may("out/t/ABOUT.txt", *person, 4):
            assert all(may(folder, *person, 5) for folder in folders), person


def skip(why):
    with open(os.environ["SKIP_FILE"], "w") as file:
        file.write(why)
    sys.exit(0)


if (os.geteuid(), os.getegid()) != (0, 0):
    skip("it takes root to make files of other groups")
try:
    os.setxattr(".", DEFAULT, b"")
except OSError as error:
    if error.errno != errno.EOPNOTSUPP:
        raise
    skip("this disk has no ACLs")

for case in [
    all_can_be_kept,
    the_group_cannot_be_kept,
    the_trench_is_the_whole_archive,
    the_note_is_for_those_who_see_every_folder,
]:
    with program.new_folder(case.__name__):
        case()
for seed in range(200):
    for case in [random_permissions, random_note]:
        with program.new_folder(f"{case.__name__} with seed {seed}"):
            case(random.Random(seed))
