#!/usr/bin/env python3
"""Copies random tangled archives, and compares each copy with a plain model of the spec, in which
the kernel resolves the links."""
import os
import random
import re
import shutil
import stat

import program

TRENCH = "dig/all/t"


def make_archive(rng):
    folders = ["dig", "dig/all", TRENCH, "dig/plans", "dig2"]
    for folder in folders:
        os.makedirs(folder)
    files, links = [], []
    for number in range(rng.randrange(10, 45)):
        parent = rng.choice(folders + [TRENCH] * 3)
        path = f"{parent}/{rng.choice(['a', 'b c', 'é', chr(0xDCE9)])}{number}"
        roll = rng.random()
        if roll < 0.2:
            os.mkdir(path, rng.choice([0o700, 0o755]))
            folders.append(path)
        elif roll < 0.4 or not files:
            with open(path, "wb") as file:
                file.write(os.fsencode(path))
            os.chmod(path, rng.choice([0o400, 0o644, 0o751]))
            files.append(path)
        elif roll < 0.5:
            os.link(rng.choice(files), path)
            files.append(path)
        else:
            target = rng.choice(rng.choice([folders, files, links + [path]]))
            text = rng.choice([os.path.abspath(target), os.path.relpath(target, parent)])
            os.symlink(text + rng.choice([""] * 9 + ["/", "/..", "/gone"]), path)
            links.append(path)
    for path in folders + files + links:
        os.utime(path, ns=(0, rng.randrange(2 * 10**18)), follow_symlinks=False)


def chain_trenches(rng):
    """Adds nested folders that link to each other, so that borrowing takes several rounds."""
    folders = [f"dig/t{n}{below}" for n in range(5) for below in ["", "/a", "/a/b", "/a-2"]]
    files = [f"{folder}/f" for folder in folders]
    for folder, path in zip(folders, files):
        os.mkdir(folder)
        with open(path, "w") as file:
            file.write(path)
    for number, parent in enumerate([TRENCH] * 2 + rng.choices(folders, k=30)):
        target = rng.choice(folders * 2 + files)
        if target in files and rng.random() < 0.5:
            os.link(target, f"{parent}/l{number}")
        else:
            os.symlink(os.path.relpath(target, parent), f"{parent}/l{number}")


def add_upper_case_names():
    """Makes the disk seem to ignore case, so that following a link lists its target's folder."""
    for path in filter(is_file, tree("dig")):
        folder, name = os.path.split(path)
        if name.upper() != name:
            os.link(path, f"{folder}/{name.upper()}")


def final_target(path):
    try:
        fd = os.open(path, os.O_PATH)
    except OSError:
        return None
    target = os.readlink(f"/proc/self/fd/{fd}")
    os.close(fd)
    return os.path.relpath(target)


def within(path, folder):
    return (path + "/").startswith(folder + "/")


def tree(top):
    below = [f"{at}/{name}" for at, folders, files in os.walk(top) for name in folders + files]
    return {top, *below}


def in_order(paths):
    return sorted(paths, key=lambda path: path.split("/"))


def shown(path):
    return path.replace(chr(0xDCE9), "\\xe9")


def named(path):
    return shown(path[len("dig/"):]) + ("/" if stat.S_ISDIR(os.lstat(path).st_mode) else "")


def held_by(holds):
    """Maps each held name to the one that it's held as a hard link to, if any."""
    held = {path: None for hold in holds for path in tree(final_target(hold))}
    files = [path for path in in_order(held) if is_file(path)]
    for path in tree("dig") - set(held):
        same = [file for file in files if is_file(path) and os.path.samefile(file, path)]
        if same:
            held[path] = same[0]
    return held


def is_file(path):
    return stat.S_ISREG(os.lstat(path).st_mode)


def rounds(held):
    """Returns all that the trench needs, and for each round the first link to each target."""
    paths, firsts = set(), []
    new = tree(TRENCH) - set(held)
    while new:
        paths |= new
        first = {}
        for link in in_order(filter(os.path.islink, new)):
            target = final_target(link)
            if target and within(target, "dig") and target not in held:
                if not (within(target, TRENCH) or within(TRENCH, target) or within(link, target)):
                    first.setdefault(target, link)
        firsts.append(first)
        new = {path for target in first for path in tree(target)} - set(held) - paths
    return paths, firsts


def why_lines(firsts, kept):
    lines, earlier = [], set()
    for first in firsts:
        for target in in_order(set(first) - earlier):
            if not any(within(target, other) for other in (earlier | set(first)) - {target}):
                files = [os.stat(path) for path in kept if within(path, target) and is_file(path)]
                sizes = {file.st_ino: file.st_size for file in files}.values()
                counts = f"{len(sizes)} file{'s' * (len(sizes) != 1)}, {sum(sizes):,} bytes"
                lines.append(f"why       {named(target)} ({counts}) for {named(first[target])}")
        earlier |= set(first)
    return lines


def held_lines(held, paths):
    lines = {}
    for path, first in held.items():
        if os.path.dirname(path) in paths:
            lines[path] = named(path) + (f" = {named(first)}" if first else "")
    for link in filter(os.path.islink, paths):
        if final_target(link) in held:
            lines[link] = f"{named(link)} -> {shown(os.readlink(link))}"
    return [f"held      {lines[path]}" for path in in_order(lines)]


def is_refused(hold):
    target = final_target(hold)
    return not target or not within(target, "dig") or within(TRENCH, target)


def in_copy(path):
    if within(path, TRENCH):
        return "moved" + path[len(TRENCH):]
    return "moved/_borrowed" + path[len("dig"):]


def run_with(holds, *options):
    holding = [word for hold in holds for word in ["--hold", hold]]
    return program.run(program.command(TRENCH, *options, *holding))


def give_access_times():
    """Gives each file and folder its own, which is old enough for any reading to change it."""
    paths = [path for path in tree("dig") - {"dig"} if not os.path.islink(path)]
    times = {path: os.stat(path).st_ino % 10**9 * 10**9 for path in paths}
    for path, accessed in times.items():
        os.utime(path, ns=(accessed, os.stat(path).st_mtime_ns))
    return times


class Model:
    """What a run with these `holds` should do with the archive as it is now."""

    def __init__(self, holds):
        held = held_by(holds)
        paths, firsts = rounds(held)
        targets = {link: final_target(link) for link in filter(os.path.islink, paths)}
        self.kept = paths - {link for link, target in targets.items() if target not in paths}
        self.left_out = {link for link in paths - self.kept if targets[link] not in held}
        self.held_lines = held_lines(held, paths)
        self.why_lines = why_lines(firsts, self.kept)
        self.names = {"moved"}
        for name in map(in_copy, self.kept):
            while name != "moved":
                self.names.add(name)
                name = os.path.dirname(name)


def check(holds):
    """Makes a copy and moves it to moved/, where each rule is checked."""
    model = Model(holds)
    preview = run_with(holds, "--preview")
    with_why = run_with(holds, "--preview", "--why")
    access_times = give_access_times()
    run = run_with(holds)
    assert run.returncode == preview.returncode == (1 if model.left_out else 0), run
    os.rename("out/t", "moved")

    check_access_times(access_times)  # This has to come before the copy is listed or read.
    check_names(model)
    check_modes_and_modified_times(model)
    check_symbolic_links(model)
    check_bytes(model)
    check_hard_links(model)
    check_held_lines(model, run)
    check_left_out_lines(model, run)
    check_preview(model, preview)
    check_why_lines(model, preview, with_why)
    check_note(model, holds, run)
    shutil.rmtree("moved")


def check_access_times(access_times):
    for path, accessed in access_times.items():
        if os.path.lexists(in_copy(path)):
            assert os.lstat(in_copy(path)).st_atime_ns == accessed, path


def check_names(model):
    assert tree("moved") == model.names


def check_modes_and_modified_times(model):
    for path in model.kept:
        old, new = os.lstat(path), os.lstat(in_copy(path))
        assert (old.st_mode, old.st_mtime_ns) == (new.st_mode, new.st_mtime_ns), path


def check_symbolic_links(model):
    for link in filter(os.path.islink, model.kept):
        assert final_target(in_copy(link)) == in_copy(final_target(link)), link


def check_bytes(model):
    for path in filter(is_file, model.kept):
        with open(path, "rb") as original, open(in_copy(path), "rb") as copy:
            assert original.read() == copy.read(), path


def check_hard_links(model):
    """Two names share a file in the copy just when they did before."""
    files = filter(is_file, model.kept)
    inodes = {(os.lstat(path).st_ino, os.lstat(in_copy(path)).st_ino) for path in files}
    assert len(inodes) == len({old for old, _ in inodes}) == len({new for _, new in inodes})


def check_held_lines(model, run):
    *report, totals = run.stdout.splitlines()
    count = len(model.held_lines)
    assert report[:count] == model.held_lines
    assert (f", {count} held back" in totals) if count else ("held" not in totals)


def check_left_out_lines(model, run):
    lines = run.stdout.splitlines()[len(model.held_lines):-1]
    assert {line[10:].split(" -> ")[0] for line in lines} == set(map(named, model.left_out))


def check_preview(model, preview):
    """The copy's top has no line, but the totals do."""
    expected = len(model.names) + len(model.held_lines) + len(model.left_out)
    assert len(preview.stdout.splitlines()) == expected


def check_why_lines(model, preview, with_why):
    lines, listed = preview.stdout.splitlines(), len(model.names) - 1
    assert with_why.stdout.splitlines() == lines[:listed] + model.why_lines + lines[listed:]


def noted(link):
    """Returns the note's line for a link that's left out."""
    target = final_target(link)
    if not target:
        why = "broken, it leads nowhere"
    elif not within(target, "dig"):
        why = "refused, it leads beyond the archive"
    else:
        why = f"refused, it leads back up to {shown(target[len('dig/'):]) or 'the whole archive'}"
    return f"left out  {named(link)}: {why}"


def check_gives_nothing_away(note, holds):
    """However the note is worded, each path in it is in the archive, and in nothing that's held."""
    public = {shown(path[len("dig/"):]) for path in tree("dig") - set(held_by(holds))}
    for word in re.findall(r"(?:b c|\S)+", note):
        assert "/" not in word or re.sub(r"(?<=.)[/:,.]$", "", word) in public, word


def check_note(model, holds, plain):
    """Compares a copy that has a note with the `plain` run's, which is in moved/."""
    *report, last = plain.stdout.splitlines()
    left_out = map(noted, in_order(model.left_out))
    lines = ["Copied from all/t.", *model.why_lines, *left_out, last.replace("Made out/t:", "In all:")]
    text = "".join(f"{line}\n" for line in lines).encode()

    run = run_with(holds, "--note")
    assert (run.returncode, run.stderr) == (plain.returncode, plain.stderr), run
    with open("out/t/ABOUT.txt", "rb") as note:
        written = note.read()
    check_gives_nothing_away(written.decode(), holds)
    assert written == text
    assert run.stdout.splitlines() == [*report, f"note      ABOUT.txt ({len(text):,} bytes)", last]

    is_private = any(os.lstat(path).st_mode == stat.S_IFDIR | 0o700 for path in tree("moved"))
    assert os.stat("out/t/ABOUT.txt").st_mode == stat.S_IFREG | (0o600 if is_private else 0o644)
    assert tree("out/t") == {"out/t/ABOUT.txt", *(f"out/t{path[5:]}" for path in tree("moved"))}
    shutil.rmtree("out/t")


def check_holds(rng):
    holds = []
    for hold in rng.sample(in_order(tree("dig")), rng.randrange(1, 5)):
        if is_refused(hold):
            run = run_with(holds + [hold])
            assert run.returncode == 2 and not run.stdout and not os.listdir("out"), run
            assert hold.replace(chr(0xDCE9), "\\x{e9}") in run.stderr, run
        else:
            holds.append(hold)
    check(holds)


os.umask(0o022)
for seed in range(300):
    with program.new_folder(f"seed {seed}"):
        rng = random.Random(seed)
        make_archive(rng)
        if seed >= 200:
            chain_trenches(rng)
        check([])
        for _ in range(2):
            check_holds(rng)
        if seed % 5 == 0:
            add_upper_case_names()
            check_holds(rng)
