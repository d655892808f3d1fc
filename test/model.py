#!/usr/bin/env python3
"""Copies random tangled archives, and compares each copy with a plain model of the spec, in which
the kernel resolves the links."""
import os
import random
import stat
import subprocess

TRENCH = "dig/all/t"


def make_archive(rng):
    folders = ["dig", "dig/all", TRENCH, "dig/plans", "dig2"]
    for folder in folders + ["out"]:
        os.makedirs(folder)
    files, links = [], []
    for number in range(rng.randrange(10, 45)):
        parent = rng.choice(folders + [TRENCH] * 3)
        path = f"{parent}/{rng.choice(['a', 'b c', 'é', chr(0xDCE9)])}{number}"
        roll = rng.random()
        if roll < 0.2:
            os.mkdir(path, rng.choice([0o700, 0o755]))
            folders.append(path)
        elif roll < 0.4 or not files:
            with open(path, "wb") as file:
                file.write(os.fsencode(path))
            os.chmod(path, rng.choice([0o400, 0o644, 0o751]))
            files.append(path)
        elif roll < 0.5:
            os.link(rng.choice(files), path)
            files.append(path)
        else:
            target = rng.choice(rng.choice([folders, files, links + [path]]))
            text = rng.choice([os.path.abspath(target), os.path.relpath(target, parent)])
            os.symlink(text + rng.choice([""] * 9 + ["/", "/..", "/gone"]), path)
            links.append(path)
    for path in folders + files + links:
        os.utime(path, ns=(0, rng.randrange(2 * 10**18)), follow_symlinks=False)


def final_target(path):
    try:
        fd = os.open(path, os.O_PATH)
    except OSError:
        return None
    target = os.readlink(f"/proc/self/fd/{fd}")
    os.close(fd)
    return os.path.relpath(target)


def within(path, folder):
    return (path + "/").startswith(folder + "/")


def tree(top):
    below = [f"{at}/{name}" for at, folders, files in os.walk(top) for name in folders + files]
    return {top, *below}


def wanted():
    """Returns all that the trench needs, and those of its links that can't be kept."""
    paths = tree(TRENCH)
    while True:
        targets = {path: final_target(path) for path in paths if os.path.islink(path)}
        more = set(paths)
        for link, target in targets.items():
            if target and within(target, "dig") and not within(TRENCH, target):
                if not within(link, target):
                    more |= tree(target)
        if more == paths:
            dropped = {link for link, target in targets.items() if target not in paths}
            return paths - dropped, dropped
        paths = more


def in_copy(path):
    if within(path, TRENCH):
        return "moved" + path[len(TRENCH):]
    return "moved/_borrowed" + path[len("dig"):]


def check():
    kept, dropped = wanted()
    command = [os.environ["PROGRAM"], TRENCH, "--archive", "dig", "--into", "out"]
    preview = subprocess.run(command + ["--preview"], capture_output=True, text=True)
    run = subprocess.run(command, capture_output=True, text=True)
    assert run.returncode == preview.returncode == (1 if dropped else 0), run
    os.rename("out/t", "moved")

    explained = {line[10:].split(" -> ")[0] for line in run.stdout.splitlines()[:-1]}
    assert explained == {link[4:].replace(chr(0xDCE9), "\\xe9") for link in dropped}

    names = {"moved"}
    for name in map(in_copy, kept):
        while name != "moved":
            names.add(name)
            name = os.path.dirname(name)
    assert tree("moved") == names
    assert len(preview.stdout.splitlines()) == len(names) + len(dropped)

    inodes = set()
    for path in kept:
        old, new = os.lstat(path), os.lstat(in_copy(path))
        assert (old.st_mode, old.st_mtime_ns) == (new.st_mode, new.st_mtime_ns), path
        if stat.S_ISLNK(old.st_mode):
            assert final_target(in_copy(path)) == in_copy(final_target(path)), path
        elif stat.S_ISREG(old.st_mode):
            with open(path, "rb") as original, open(in_copy(path), "rb") as copy:
                assert original.read() == copy.read(), path
            inodes.add((old.st_ino, new.st_ino))
    assert len(inodes) == len({old for old, _ in inodes}) == len({new for _, new in inodes})


for seed in range(200):
    os.mkdir(f"case-{seed}")
    os.chdir(f"case-{seed}")
    try:
        make_archive(random.Random(seed))
        check()
    except Exception:
        print(f"failed with seed {seed}")
        raise
    os.chdir("..")
