#!/usr/bin/env python3
"""Runs the built program beside real writers, kills it, and takes it to the disk's limits."""
import contextlib
import errno
import fcntl
import mmap
import os
import resource
import shutil
import signal
import subprocess
import threading
import time
from pathlib import Path

PROGRAM = os.environ["PROGRAM"]


def make(**options):
    """Returns the exit code, the snapshot's path and the counts that were printed."""
    command = [PROGRAM, "make", "work", "store"]
    done = subprocess.run(command, capture_output=True, text=True, **options)
    assert done.returncode in (0, 3), done
    name, counts = done.stdout.strip().split(": ")
    return done.returncode, Path("store", name), counts


def make_complete():
    code, path, counts = make()
    assert code == 0, counts
    return path, counts


def make_if_changed():
    """Returns the snapshot's path, and what was printed after its name."""
    line = subprocess.check_output([PROGRAM, "make", "work", "store", "--if-changed"], text=True)
    name, rest = line.strip().split(": ")
    return Path("store", name), rest


def states():
    listing = subprocess.check_output([PROGRAM, "list", "store"], text=True)
    return [line.split()[1] for line in listing.splitlines()[1:]]


@contextlib.contextmanager
def run_held_up_at(path):
    """Starts a snapshot, holds it up as it opens this file, and kills it afterward.

    Yields a function that lets it finish instead, and returns its exit code.
    """

    def finish():
        fcntl.fcntl(held, fcntl.F_SETLEASE, fcntl.F_UNLCK)
        return process.wait(60)

    # A lease holds the program up, and signals us when it gets there.
    signal.pthread_sigmask(signal.SIG_BLOCK, [signal.SIGIO])
    with open(path, "r+b") as held:
        fcntl.fcntl(held, fcntl.F_SETLEASE, fcntl.F_WRLCK)
        process = subprocess.Popen([PROGRAM, "make", "work", "store"])
        try:
            assert signal.sigtimedwait([signal.SIGIO], 60)
            yield finish
        finally:
            process.kill()
            process.wait()


def edit_through_a_memory_map():
    Path("work/mapped").write_bytes(b"aaaa")
    with open("work/mapped", "r+b") as file, mmap.mmap(file.fileno(), 4) as mapped:
        mapped[:] = b"bbbb"
        time.sleep(4.1)
        first, _ = make_complete()
        mapped[:] = b"cccc"  # The page is dirty already, so no timestamp moves.
    second, _ = make_complete()
    assert (first / "mapped").read_bytes() == b"bbbb"
    assert (second / "mapped").read_bytes() == b"cccc"


def edit_through_a_memory_map_after_an_idle_run():
    Path("work/mapped").write_bytes(b"aaaa")
    with open("work/mapped", "r+b") as file, mmap.mmap(file.fileno(), 4) as mapped:
        mapped[:] = b"bbbb"
        first, _ = make_complete()
        time.sleep(4.1)
        assert make_if_changed() == (first, "unchanged")
        mapped[:] = b"cccc"
    assert (make_if_changed()[0] / "mapped").read_bytes() == b"cccc"


def busy_writer():
    # A counter is written at the end and then at the start, so the start is never ahead, and is
    # never behind by more than one. A copy that's made while it counts would be.
    size = 30_000_000
    Path("work/busy").write_bytes(bytes(size))
    Path("work/quiet").write_text("quiet")
    stop = threading.Event()

    def count():
        number = 0
        while not stop.is_set():
            number += 1
            with open("work/busy", "r+b", buffering=0) as file:
                for at in (size - 8, 0):
                    os.pwrite(file.fileno(), number.to_bytes(8, "big"), at)

    writer = threading.Thread(target=count)
    writer.start()
    try:
        code, path, _ = make()
    finally:
        stop.set()
        writer.join()

    assert (path / "quiet").read_text() == "quiet"
    if code == 3:
        assert states() == ["partial"] and not (path / "busy").exists()
    else:  # A loaded machine can hold the writer up for long enough.
        kept = (path / "busy").read_bytes()
        assert int.from_bytes(kept[-8:], "big") - int.from_bytes(kept[:8], "big") in (0, 1)


def rewritten_in_place():
    # The rewrite begins once the copy has, so the run catches it unless it has read all by then.
    size, block = 50 << 20, 64 << 10
    Path("work/file").write_bytes(b"o" * size)
    with open("work/file", "r+b", buffering=0) as file:
        process = subprocess.Popen([PROGRAM, "make", "work", "store"])
        while process.poll() is None and not os.path.exists("store/.linksnap-unfinished/file"):
            time.sleep(0.001)
        for at in range(0, 64 * block, block):
            os.pwrite(file.fileno(), b"n" * block, at)
            time.sleep(0.01)
    assert process.wait(60) == 0
    assert (max(Path("store").glob("*Z")) / "file").read_bytes().count(b"n") in (0, 64 * block)


def killed_and_continued():
    for folder in range(100):
        os.mkdir(f"work/{folder:02}")
        for file in range(300):
            Path(f"work/{folder:02}/{file}").write_text(f"{folder} {file}")

    with run_held_up_at("work/05/0"):
        pass
    assert states() == ["unfinished"]

    # The extra name keeps the inode's number from being used again.
    os.link("store/.linksnap-unfinished/00/0", "early")
    path, counts = make_complete()
    assert "1500 continued" in counts and os.path.samefile("early", path / "00/0"), counts
    assert states() == ["complete"]
    subprocess.check_call(["diff", "-r", "work", path])
    assert make_complete()[1].startswith("0 copied (0 B), 30000 linked")

    assert make_if_changed()[1] == "unchanged"
    Path("work/99/99").write_text("edited")
    assert make_if_changed()[1].startswith("1 copied (6 B), 29999 linked")


def make_held_at(held_path, meddle):
    """Makes a complete snapshot, and calls `meddle` as it opens this file. Returns its path."""
    with run_held_up_at(held_path) as finish:
        meddle()
        assert finish() == 0
    return max(Path("store").glob("*Z"))


def moved_into_a_folder_that_is_done():
    for folder in ("archive", "media", "projects/acme"):
        os.makedirs(f"work/{folder}")
    Path("work/media/film").write_text("film")
    for number in range(50):
        Path(f"work/projects/acme/{number}").write_text(str(number))
    path = make_held_at(
        "work/media/film", lambda: os.rename("work/projects/acme", "work/archive/acme")
    )
    subprocess.check_call(["diff", "-r", "work", path])


def second_run():
    def check_refused():
        done = subprocess.run([PROGRAM, "make", "work", "store"], capture_output=True, text=True)
        assert done.returncode == 1 and "another run" in done.stderr, done

    Path("work/file").write_text("file")
    with run_held_up_at("work/file"):
        check_refused()
        shutil.rmtree("store/.linksnap")
        check_refused()
    assert (make_complete()[0] / "file").read_text() == "file"


def given_up_during_a_run():
    give_up = ["flock", "-n", "store", "rm", "-rf", "store/.linksnap-unfinished"]
    for name in ("a", "z"):
        Path("work", name).write_text(name)
    with run_held_up_at("work/z") as finish:
        assert subprocess.run(give_up).returncode == 1
        os.remove("store/.linksnap-unfinished/a")
        assert finish() == 1
    assert states() == ["unfinished"]
    subprocess.check_call(give_up)
    assert states() == []


def too_many_links():
    Path("work/popular").write_text("popular")
    first, _ = make_complete()
    try:
        for number in range(66_000):
            os.link(first / "popular", f"name-{number}")
    except OSError as error:
        assert error.errno == errno.EMLINK
    second, _ = make_complete()
    assert (second / "popular").read_text() == "popular"


def record_larger_than_memory():
    Path("work/file").write_text("file")
    first, _ = make_complete()
    os.truncate(f"store/.linksnap/captures/{first.name}", 1 << 43)  # It's all a hole.
    done = subprocess.run([PROGRAM, "make", "work", "store"], capture_output=True, text=True)
    assert done.returncode == 0 and "ignored" in done.stderr, done
    assert done.stdout.endswith("1 linked (1 compared)\n"), done
    make_complete()


def deeper_than_a_path_can_be():
    def in_deepest(top, is_making):
        folder = os.open(top, os.O_RDONLY)
        for _ in range(250):
            if is_making:
                os.mkdir("d" * 100, dir_fd=folder)
            inner = os.open("d" * 100, os.O_RDONLY, dir_fd=folder)
            os.close(folder)
            folder = inner
        return folder

    os.close(os.open("file", os.O_CREAT, dir_fd=in_deepest("work", True)))
    make_complete()
    second, _ = make_complete()
    assert os.stat("file", dir_fd=in_deepest(second, False)).st_nlink == 2
    assert make_if_changed() == (second, "unchanged")
    assert states() == ["complete", "complete"]

    Path("work/last").write_text("last")
    third = make_held_at(
        "work/last", lambda: os.mkdir("late", dir_fd=in_deepest("work", False))
    )
    assert sorted(os.listdir(in_deepest(third, False))) == ["file", "late"]


def deeper_than_open_files_allow():
    def check_make(open_files):
        limit = (open_files, open_files)
        code, path, _ = make(preexec_fn=lambda: resource.setrlimit(resource.RLIMIT_NOFILE, limit))
        kept = [file for file in files if (path / file).exists()]
        assert code == 3 and kept[:5] == files[:5], (open_files, kept)
        assert all((path / file).read_text() == str(file) for file in kept)
        return path

    files = [Path(*["d"] * depth, "file") for depth in range(60)]
    for file in files:
        ("work" / file).parent.mkdir(exist_ok=True)
        ("work" / file).write_text(str(file))

    # A level takes two or three open files, so each call gets its turn to be the one that runs out.
    for open_files in (40, 41, 42):
        check_make(open_files)
        check_make(open_files).rename("store/.linksnap-unfinished")
        check_make(open_files)
        shutil.rmtree("store")


start = Path.cwd()
for case in (
    edit_through_a_memory_map,
    edit_through_a_memory_map_after_an_idle_run,
    busy_writer,
    rewritten_in_place,
    killed_and_continued,
    moved_into_a_folder_that_is_done,
    second_run,
    given_up_during_a_run,
    too_many_links,
    record_larger_than_memory,
    deeper_than_a_path_can_be,
    deeper_than_open_files_allow,
):
    (start / case.__name__ / "work").mkdir(parents=True)
    os.chdir(start / case.__name__)
    case()
