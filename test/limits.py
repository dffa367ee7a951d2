#!/usr/bin/env python3
"""Takes the built program to the system's limits on links, memory, paths and open files."""
import errno
import functools
import os
import resource
import shutil
from pathlib import Path

from helpers import make, make_held_at, run, run_cases, snapshot_and_counts, states


def too_many_links():
    Path("work/popular").write_text("popular")
    first, _ = make()
    try:
        for number in range(66_000):
            os.link(first / "popular", f"name-{number}")
    except OSError as error:
        assert error.errno == errno.EMLINK
    second, _ = make()
    assert (second / "popular").read_text() == "popular"


def record_larger_than_memory():
    Path("work/file").write_text("file")
    first, _ = make()
    os.truncate(f"store/.linksnap/captures/{first.name}", 1 << 43)  # It's all a hole.
    done = run("make", "work", "store")
    assert done.returncode == 0 and "ignored" in done.stderr, done
    assert done.stdout.endswith("1 linked (1 compared)\n"), done
    make()


def deeper_than_a_path_can_be():
    def in_deepest(top, is_making):
        folder = os.open(top, os.O_RDONLY)
        for _ in range(250):
            if is_making:
                os.mkdir("d" * 100, dir_fd=folder)
            inner = os.open("d" * 100, os.O_RDONLY, dir_fd=folder)
            os.close(folder)
            folder = inner
        return folder

    os.close(os.open("file", os.O_CREAT, dir_fd=in_deepest("work", True)))
    make()
    second, _ = make()
    assert os.stat("file", dir_fd=in_deepest(second, False)).st_nlink == 2
    assert make("--if-changed") == (second, "unchanged")
    assert states() == ["complete", "complete"]

    Path("work/last").write_text("last")
    third = make_held_at(
        "work/last", lambda: os.mkdir("late", dir_fd=in_deepest("work", False))
    )
    assert sorted(os.listdir(in_deepest(third, False))) == ["file", "late"]


def deeper_than_open_files_allow():
    def check_make(open_files):
        limit = (open_files, open_files)
        set_limit = functools.partial(resource.setrlimit, resource.RLIMIT_NOFILE, limit)
        done = run("make", "work", "store", preexec_fn=set_limit)
        assert done.returncode == 3, (open_files, done)
        path, _ = snapshot_and_counts(done.stdout)
        kept = [file for file in files if (path / file).exists()]
        assert kept[:5] == files[:5], (open_files, kept)
        assert all((path / file).read_text() == str(file) for file in kept)
        return path

    files = [Path(*["d"] * depth, "file") for depth in range(60)]
    for file in files:
        ("work" / file).parent.mkdir(exist_ok=True)
        ("work" / file).write_text(str(file))

    # A level takes two or three open files, so each call gets its turn to be the one that runs out.
    for open_files in (40, 41, 42):
        check_make(open_files)
        check_make(open_files).rename("store/.linksnap-unfinished")
        check_make(open_files)
        shutil.rmtree("store")


run_cases(
    too_many_links,
    record_larger_than_memory,
    deeper_than_a_path_can_be,
    deeper_than_open_files_allow,
)
