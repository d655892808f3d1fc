"""What the Python scripts share: how to run the built program, and a new folder for each case."""
import contextlib
import os
import subprocess
import tempfile


def command(trench, *options, archive="dig"):
    return [os.environ["PROGRAM"], trench, "--archive", archive, "--into", "out", *options]


def run(command, **settings):
    return subprocess.run(command, capture_output=True, text=True, **settings)


@contextlib.contextmanager
def new_folder(name):
    """Works in a folder that has nothing but an empty out/, and names the case if it fails."""
    top = os.getcwd()
    os.chdir(tempfile.mkdtemp(prefix="case-", dir=top))
    os.mkdir("out")
    try:
        yield
    except Exception:
        print(f"failed in {name}, in {os.getcwd()}")
        raise
    finally:
        os.chdir(top)
