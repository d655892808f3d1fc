#!/usr/bin/env python3
"""Runs the built program on what's large, deep or long, and interrupts it.

Each case starts in a folder of its own, with just dig/plan and an empty out/."""
import os
import signal
import subprocess
import time

import program


def copy(trench, exit_code=0, options=()):
    run = program.run(program.command(f"dig/{trench}", *options))
    assert run.returncode == exit_code, (run.returncode, run.stdout[-500:], run.stderr[-500:])
    return run.stdout


def write(path, text="data", dir_fd=None):
    with open(os.open(path, os.O_WRONLY | os.O_CREAT, dir_fd=dir_fd), "w") as file:
        file.write(text)


def descend(top, names, make=False):
    fd = os.open(top, os.O_RDONLY)
    for name in names:
        if make:
            os.mkdir(name, dir_fd=fd)
        above, fd = fd, os.open(name, os.O_RDONLY, dir_fd=fd)
        os.close(above)
    return fd


def make_many(top):
    """Makes 5,000 files, each with a hard link, and with a symbolic link to dig/plan beside it."""
    for layer in range(50):
        os.makedirs(f"{top}/{layer}")
        for find in range(100):
            write(f"{top}/{layer}/{find}")
            os.link(f"{top}/{layer}/{find}", f"{top}/{layer}-{find}")
            os.symlink("../../plan", f"{top}/{layer}/{find}.plan")


def many_files():
    make_many("dig/many")
    assert "5,001 files (20,004 bytes), 51 folders, 5,000 hard links, 5,000 symbolic" in copy("many")


def many_holds():
    make_many("dig/many")
    holds = [f"--hold=dig/many/{layer}-{find}" for layer in range(50) for find in range(100)]
    report = copy("many", options=["--name", "held", "--hold", "dig/plan", *holds]).splitlines()
    assert report[:2] == ["held      many/0/0 = many/0-0", "held      many/0/0.plan -> ../../plan"]
    assert report[-1] == "Made out/held: 0 files (0 bytes), 50 folders, 15,000 held back."


def overlapping_holds():
    nested = ["dig/burials" + "/deeper" * depth for depth in range(20)]
    links = [f"dig/graves/{number}" for number in range(500)]
    os.makedirs(nested[-1])
    os.makedirs("dig/graves")
    for number in range(5_000):
        write(f"{nested[-1]}/{number}")
    for link in links:
        os.symlink("../burials", link)

    def preview(holds):
        """Measures the processor's time, which a busy machine hardly changes."""
        before = sum(os.times()[2:4])
        report = copy("graves", options=["--preview", *(f"--hold={hold}" for hold in holds)])
        return report, sum(os.times()[2:4]) - before

    expected, once = preview(nested[:1])
    for holds in [links, nested, nested[::-1]]:
        report, seconds = preview(holds)
        assert report == expected and seconds < 3 * once + 0.3, (holds[0], seconds, once)


def many_rounds():
    for number in range(2_000):
        os.makedirs(f"dig/round-{number}")
        os.symlink(f"../round-{number + 1}", f"dig/round-{number}/next")
    make_many("dig/round-2000")
    assert copy("round-0", options=["--why", "--preview"]).splitlines()[-4:-1] == [
        "why       round-1999/ (0 files, 0 bytes) for round-1998/next",
        "why       round-2000/ (5,000 files, 20,000 bytes) for round-1999/next",
        "why       plan (1 file, 4 bytes) for round-2000/0/0.plan",
    ]


def a_long_note():
    os.makedirs("dig/lost")
    for number in range(10_000):
        os.symlink("x" * 100, f"dig/lost/{number}")
    *left_out, note, _ = copy("lost", exit_code=1, options=["--note"]).splitlines()
    assert note == f"note      ABOUT.txt ({os.path.getsize('out/lost/ABOUT.txt'):,} bytes)"
    noted = [f"{line.split(' -> ')[0]}: broken, it leads nowhere" for line in left_out]
    with open("out/lost/ABOUT.txt") as file:
        assert file.read().splitlines()[1:-1] == noted and len(noted) == 10_000


def far_more_hops_than_the_kernel_follows():
    os.makedirs("dig/hops")
    os.makedirs("dig/chain")
    for hop in range(10_000):
        os.symlink(str(hop + 1), f"dig/chain/{hop}")
    os.symlink("../plan", "dig/chain/10000")
    os.symlink("../chain/0", "dig/hops/link")
    copy("hops")
    assert os.readlink("out/hops/link") == "_borrowed/plan"


def paths_longer_than_the_kernel_takes():
    names = ["n" * 255] * 20
    os.makedirs("dig/deep")
    bottom = descend("dig/deep", names, make=True)
    write("file", dir_fd=bottom)
    os.link("file", "dig/deep/z", src_dir_fd=bottom)
    os.symlink(os.path.abspath("dig/plan"), "plan", dir_fd=bottom)
    os.symlink("/".join(names[10:] + ["file"]), "down", dir_fd=descend("dig/deep", names[:10]))
    os.symlink("/".join(names[:10] + ["down"]), "dig/deep/too-far")
    os.symlink("x" * 300, "dig/deep/no-such-name")

    report = copy("deep", exit_code=1)
    assert "too long for a link to hold" in report and "2 left out" in report
    bottom = descend("out/deep", names)
    assert os.stat("file", dir_fd=bottom).st_ino == os.stat("out/deep/z").st_ino
    assert os.stat("plan", dir_fd=bottom).st_ino == os.stat("out/deep/_borrowed/plan").st_ino


def the_longest_link_that_the_kernel_takes():
    # The limit counts a name's bytes on the disk, and this one's aren't UTF-8.
    names = [os.fsdecode(b"\xe9" * 255)] * 15 + ["d"]
    os.makedirs("dig/limit")
    bottom = descend("dig/limit", names, make=True)
    os.symlink("/".join(names), "dig/limit/hop")
    fits, too_long = "f" * 253, "f" * 254
    for link, name in [("fits", fits), ("too-long", too_long)]:
        write(name, dir_fd=bottom)
        os.symlink(f"hop/{name}", f"dig/limit/{link}")

    report = copy("limit", exit_code=1)
    assert len(os.readlink(b"out/limit/fits")) == 4095
    assert not os.path.lexists("out/limit/too-long")
    why = "the way to its target in the copy is too long for a link to hold"
    assert report.splitlines()[:-1] == [f"left out  limit/too-long -> hop/{too_long}: {why}"]


def interrupted(by):
    signal.signal(by, signal.SIG_DFL)  # Under nohup, the program would inherit an ignored signal.
    os.makedirs("dig/slow")
    write("dig/slow/scan")
    os.truncate("dig/slow/scan", 1 << 40)
    process = subprocess.Popen(program.command("dig/slow"), stderr=subprocess.DEVNULL)
    try:
        while not os.listdir("out") and process.poll() is None:
            time.sleep(0.01)
        process.send_signal(by)
        assert process.wait(60) == -by
    finally:
        process.kill()
    assert not os.listdir("out")


def terminated():
    interrupted(signal.SIGTERM)


def hung_up():
    interrupted(signal.SIGHUP)


for case in [
    many_files,
    many_holds,
    overlapping_holds,
    many_rounds,
    a_long_note,
    far_more_hops_than_the_kernel_follows,
    paths_longer_than_the_kernel_takes,
    the_longest_link_that_the_kernel_takes,
    terminated,
    hung_up,
]:
    with program.new_folder(case.__name__):
        os.mkdir("dig")
        write("dig/plan")
        case()
