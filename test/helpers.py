"""Helpers for the scripts. Their source is the folder work, and their store is store."""
import collections
import contextlib
import fcntl
import os
import signal
import subprocess
from pathlib import Path

PROGRAM = os.environ["PROGRAM"]


def run_cases(*cases):
    """Calls each function in a folder of its own, which has an empty source."""
    top = Path.cwd()
    for case in cases:
        (top / case.__name__ / "work").mkdir(parents=True)
        os.chdir(top / case.__name__)
        case()


def start(*arguments):
    return subprocess.Popen([PROGRAM, *arguments])


def run(*arguments, **options):
    return subprocess.run([PROGRAM, *arguments], capture_output=True, text=True, **options)


def output(*arguments):
    """Runs a command that has to succeed with no message, and returns what it printed."""
    done = run(*arguments)
    assert (done.returncode, done.stderr) == (0, ""), done
    return done.stdout


def snapshot_and_counts(printed):
    """Returns the path of the snapshot that `make` has named, and what it printed after that."""
    name, counts = printed.strip().split(": ")
    return Path("store", name), counts


def make(*options):
    """Runs `make`, which has to succeed with no message. Returns its snapshot and its counts."""
    return snapshot_and_counts(output("make", "work", "store", *options))


def states():
    return [line.split()[1] for line in output("list", "store").splitlines()[1:]]


@contextlib.contextmanager
def run_held_up_at(path):
    """Starts a snapshot, holds it up as it opens this file, and kills it afterward.

    Yields a function that lets it finish instead, and returns its exit code.
    """

    def finish():
        fcntl.fcntl(held, fcntl.F_SETLEASE, fcntl.F_UNLCK)
        return process.wait(60)

    # A lease holds the program up, and signals us when it gets there.
    signal.pthread_sigmask(signal.SIG_BLOCK, [signal.SIGIO])
    with open(path, "r+b") as held:
        fcntl.fcntl(held, fcntl.F_SETLEASE, fcntl.F_WRLCK)
        process = start("make", "work", "store")
        try:
            assert signal.sigtimedwait([signal.SIGIO], 60)
            yield finish
        finally:
            process.kill()
            process.wait()


def make_held_at(held_path, meddle):
    """Makes a complete snapshot, and calls `meddle` as it opens this file. Returns its path."""
    with run_held_up_at(held_path) as finish:
        meddle()
        assert finish() == 0
    return max(Path("store").glob("*Z"))


Entry = collections.namedtuple("Entry", "mode owner modified attributes contents")


def describe(top):
    """Returns all that a snapshot keeps of a folder and of each thing below it, by its path."""
    found = {}
    for path in [Path(top), *Path(top).rglob("*")]:
        info = path.lstat()
        names = os.listxattr(path, follow_symlinks=False)
        held = os.readlink(path) if path.is_symlink() else path.is_file() and path.read_bytes()
        found[str(path.relative_to(top))] = Entry(
            mode=oct(info.st_mode),
            owner=(info.st_uid, info.st_gid),
            modified=info.st_mtime_ns,
            attributes={name: os.getxattr(path, name, follow_symlinks=False) for name in names},
            contents=hash(held),
        )
    return found
