#!/usr/bin/env python3
"""Kills a real run, and starts other commands beside one."""
import os
import shutil
import subprocess
from pathlib import Path

from helpers import make, run, run_cases, run_held_up_at, states


def killed_and_continued():
    for folder in range(100):
        os.mkdir(f"work/{folder:02}")
        for file in range(300):
            Path(f"work/{folder:02}/{file}").write_text(f"{folder} {file}")

    with run_held_up_at("work/05/0"):
        pass
    assert states() == ["unfinished"]

    # The extra name keeps the inode's number from being used again.
    os.link("store/.linksnap-unfinished/00/0", "early")
    path, counts = make()
    assert "1500 continued" in counts and os.path.samefile("early", path / "00/0"), counts
    assert states() == ["complete"]
    subprocess.check_call(["diff", "-r", "work", path])
    assert make()[1].startswith("0 copied (0 B), 30000 linked")

    assert make("--if-changed")[1] == "unchanged"
    Path("work/99/99").write_text("edited")
    assert make("--if-changed")[1].startswith("1 copied (6 B), 29999 linked")


def second_run():
    def check_refused():
        done = run("make", "work", "store")
        assert done.returncode == 1 and "another run" in done.stderr, done

    Path("work/file").write_text("file")
    with run_held_up_at("work/file"):
        check_refused()
        shutil.rmtree("store/.linksnap")
        check_refused()
    assert (make()[0] / "file").read_text() == "file"


def given_up_during_a_run():
    give_up = ["flock", "-n", "store", "rm", "-rf", "store/.linksnap-unfinished"]
    for name in ("a", "z"):
        Path("work", name).write_text(name)
    with run_held_up_at("work/z") as finish:
        assert subprocess.run(give_up).returncode == 1
        os.remove("store/.linksnap-unfinished/a")
        assert finish() == 1
    assert states() == ["unfinished"]
    subprocess.check_call(give_up)
    assert states() == []


run_cases(
    killed_and_continued,
    second_run,
    given_up_during_a_run,
)
