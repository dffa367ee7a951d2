#!/usr/bin/env python3
"""Runs the built program beside real programs that write and move files."""
import mmap
import os
import subprocess
import threading
import time
from pathlib import Path

from helpers import make, make_held_at, run, run_cases, snapshot_and_counts, start, states


def edit_through_a_memory_map():
    Path("work/mapped").write_bytes(b"aaaa")
    with open("work/mapped", "r+b") as file, mmap.mmap(file.fileno(), 4) as mapped:
        mapped[:] = b"bbbb"
        time.sleep(4.1)
        first, _ = make()
        mapped[:] = b"cccc"  # The page is dirty already, so no timestamp moves.
    second, _ = make()
    assert (first / "mapped").read_bytes() == b"bbbb"
    assert (second / "mapped").read_bytes() == b"cccc"


def edit_through_a_memory_map_after_an_idle_run():
    Path("work/mapped").write_bytes(b"aaaa")
    with open("work/mapped", "r+b") as file, mmap.mmap(file.fileno(), 4) as mapped:
        mapped[:] = b"bbbb"
        first, _ = make()
        time.sleep(4.1)
        assert make("--if-changed") == (first, "unchanged")
        mapped[:] = b"cccc"
    assert (make("--if-changed")[0] / "mapped").read_bytes() == b"cccc"


def busy_writer():
    # A counter is written at the end and then at the start, so the start is never ahead, and is
    # never behind by more than one. A copy that's made while it counts would be.
    size = 30_000_000
    Path("work/busy").write_bytes(bytes(size))
    Path("work/quiet").write_text("quiet")
    stop = threading.Event()

    def count():
        number = 0
        while not stop.is_set():
            number += 1
            with open("work/busy", "r+b", buffering=0) as file:
                for at in (size - 8, 0):
                    os.pwrite(file.fileno(), number.to_bytes(8, "big"), at)

    writer = threading.Thread(target=count)
    writer.start()
    try:
        done = run("make", "work", "store")
    finally:
        stop.set()
        writer.join()

    assert done.returncode in (0, 3), done
    path, _ = snapshot_and_counts(done.stdout)
    assert (path / "quiet").read_text() == "quiet"
    if done.returncode == 3:
        assert states() == ["partial"] and not (path / "busy").exists()
    else:  # A loaded machine can hold the writer up for long enough.
        kept = (path / "busy").read_bytes()
        assert int.from_bytes(kept[-8:], "big") - int.from_bytes(kept[:8], "big") in (0, 1)


def rewritten_in_place():
    # The rewrite begins once the copy has, so the run catches it unless it has read all by then.
    size, block = 50 << 20, 64 << 10
    Path("work/file").write_bytes(b"o" * size)
    with open("work/file", "r+b", buffering=0) as file:
        process = start("make", "work", "store")
        while process.poll() is None and not os.path.exists("store/.linksnap-unfinished/file"):
            time.sleep(0.001)
        for at in range(0, 64 * block, block):
            os.pwrite(file.fileno(), b"n" * block, at)
            time.sleep(0.01)
    assert process.wait(60) == 0
    assert (max(Path("store").glob("*Z")) / "file").read_bytes().count(b"n") in (0, 64 * block)


def moved_into_a_folder_that_is_done():
    for folder in ("archive", "media", "projects/acme"):
        os.makedirs(f"work/{folder}")
    Path("work/media/film").write_text("film")
    for number in range(50):
        Path(f"work/projects/acme/{number}").write_text(str(number))
    path = make_held_at(
        "work/media/film", lambda: os.rename("work/projects/acme", "work/archive/acme")
    )
    subprocess.check_call(["diff", "-r", "work", path])


run_cases(
    edit_through_a_memory_map,
    edit_through_a_memory_map_after_an_idle_run,
    busy_writer,
    rewritten_in_place,
    moved_into_a_folder_that_is_done,
)
