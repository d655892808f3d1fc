#!/usr/bin/env python3
"""Changes the archive in the middle of a survey, on a real disk."""
import fcntl
import itertools
import os
import signal
import subprocess
import time

import program


def sh(commands):
    subprocess.run(["sh", "-ec", commands], check=True)


def run_and_meddle(pause_at, commands, options):
    """Runs `commands` when the survey comes to open a file, where a lease keeps it waiting."""
    lease = os.open(pause_at, os.O_RDONLY)
    fcntl.fcntl(lease, fcntl.F_SETLEASE, fcntl.F_WRLCK)
    command = program.command("dig/t", *options.split())
    process = subprocess.Popen(command, stdout=subprocess.PIPE, stderr=subprocess.PIPE, text=True)
    try:
        assert signal.sigtimedwait([signal.SIGIO], 60)
        time.sleep(0.02)  # The disk's clock has to tick.
        sh(commands)
    finally:
        os.close(lease)
        report, errors = process.communicate()
    return process.returncode, report, errors


def has_changed(path):
    return 2, "", f'standalone: "{path}": it has changed since it was read\n'


CHANGES = [
    "touch new",
    "mkdir new",
    "ln -s f new",
    "rm f",
    "rm l",
    "rmdir d",
    "mv f new",
    "mv $OLDPWD/spare f",
    "ln -sfn /etc/passwd l",
    "rmdir d; mkdir d",
    "touch new; rm new",
]
COPIED_WHOLE = ["dig/t", "dig/t/a", "dig/way/p", "dig/way/p/a"]
OTHERS = ["dig", "dig/way", "dig/t/held", "dig/elsewhere"]


def change_after_listing(folder, change, options):
    with program.new_folder(f"{folder}: {change} {options}"):
        # The trench's first link is the last to be followed, so by then every folder is listed.
        sh(f"""
            mkdir -p {" ".join(COPIED_WHOLE + OTHERS)}
            touch spare dig/last; ln -s ../way/p dig/t/p; ln -s ../last dig/t/0
            cd {folder}; mkdir d; touch f; ln -s f l; touch -d 2001-01-01 .""")
        run = run_and_meddle("dig/last", f"cd {folder}; {change}", f"--hold dig/t/held {options}")
        assert run[0] != 2 or not os.listdir("out"), run
        return run


def changes_to_names_fail_just_in_folders_that_are_copied_whole():
    for folder, options in itertools.product(COPIED_WHOLE + OTHERS, ["", "--preview"]):
        undisturbed = change_after_listing(folder, "ls . > /dev/null", options)
        assert undisturbed[0] == 0, undisturbed
        for change, disguise in itertools.product(CHANGES, ["", "touch -d 2001-01-01 ."]):
            run = change_after_listing(folder, f"{change}; {disguise}", options)
            if folder in COPIED_WHOLE:
                assert run == has_changed(folder), (folder, change, run)
            else:
                assert run == undisturbed, (folder, change, run)


def a_new_mode_is_no_change_to_names():
    assert change_after_listing("dig/t/a", "chmod 711 .", "")[0] == 0


def hold_burials_and(commands):
    """Returns how the run ended, once it has checked that z's copy has just the diary."""
    with program.new_folder(commands):
        sh("mkdir -p dig/t/z; cd dig/t; touch m; echo bones > z/burials; echo day > z/diary")
        run = run_and_meddle("dig/t/m", f"cd dig/t/z; {commands}", "--hold dig/t/z/burials")
        assert run[0] == 0 and os.listdir("out/t/z") == ["diary"], run
        return run


def what_gets_a_held_files_inode_number_is_copied():
    """On ext4, a new file gets the number that was freed just before."""
    for first, report in [
        ("sed -i 's/$/!/' burials", "held      t/z/burials\nMade out/t: {}, 1 held back.\n"),
        ("rm burials", "Made out/t: {}.\n"),
    ]:
        run = hold_burials_and(f"{first}; sed -i 's/$/!/' diary")
        assert run == (0, report.format("2 files (5 bytes), 1 folder"), ""), run


def a_held_file_stays_held_when_it_is_edited_and_moved():
    for commands in ["mv burials new", "echo x >> burials; mv burials new", "ln burials new"]:
        run = hold_burials_and(commands)
        assert "held      t/z/new = t/z/burials\n" in run[1], run


signal.pthread_sigmask(signal.SIG_BLOCK, [signal.SIGIO])
changes_to_names_fail_just_in_folders_that_are_copied_whole()
a_new_mode_is_no_change_to_names()
what_gets_a_held_files_inode_number_is_copied()
a_held_file_stays_held_when_it_is_edited_and_moved()
