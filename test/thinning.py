#!/usr/bin/env python3
"""Drops snapshots on a real disk, and checks the result against du and against what stays."""
import os
import signal
import struct
import subprocess
import time
from pathlib import Path

from helpers import describe, make, output, run, start

FILM = 20 << 20


def used(path):
    return int(subprocess.check_output(["du", "-sB1", path]).split()[0])


def check_what_comes_back():
    for folder in ["work/read-only", "work/sticky", "work/" + "deep/" * 100, "outside"]:
        os.makedirs(folder)
    for name in ["read-only/a", "sticky/b", "two\nlines", "latin\udce9", "deep/" * 100 + "c"]:
        Path("work", name).write_text("small")
    Path("outside/secret").write_text("secret")
    os.symlink(os.path.abspath("outside"), "work/absolute")
    os.symlink("../../outside", "work/relative")
    os.symlink("0" * 200, "work/long-link")  # This one takes a block.
    entries = [(1, 4, -1), (2, 4, 1234), (4, 0, -1), (16, 4, -1), (32, 0, -1)]
    acl = struct.pack("<I", 2) + b"".join(struct.pack("<HHi", *entry) for entry in entries)
    os.setxattr("work/read-only/a", "system.posix_acl_access", acl)
    if os.getuid() == 0:
        os.chown("work/sticky/b", 1234, 5678)
    os.chmod("work/read-only", 0o555)
    os.chmod("work/sticky", 0o1777)

    # Three snapshots share a film, which the fourth lacks.
    Path("work/film").write_bytes(os.urandom(FILM))
    names = [make()[0].name for _ in range(3)]
    os.remove("work/film")
    newest = make()[0].name
    staying = [f"store/{newest}", "store/.linksnap", "work", "outside"]
    before = [describe(path) for path in staying]

    for command, has_film in [(["drop", names[1]], False), (["prune", "--last", "1"], True)]:
        command += ["--store", "store", "--bytes"]
        whole, size = describe("store"), used("store")
        dry = output(*command, "--dry-run")
        assert describe("store") == whole
        real = output(*command)
        freed = size - used("store")
        assert dry == real[:-1] + " (dry run)\n" and real.endswith(f" {freed} freed\n"), (dry, real)
        assert (freed > FILM) == has_film
        assert [describe(path) for path in staying] == before

    assert sorted(os.listdir("store")) == [".linksnap", newest]


def check_a_kill():
    going, staying = "2020-01-01T000000Z", "2020-01-02T000000Z"
    for name in [going, staying]:
        os.makedirs(f"large/{name}")
    for number in range(30_000):
        Path(f"large/{staying}/{number}").touch()
        os.link(f"large/{staying}/{number}", f"large/{going}/{number}")

    process = start("prune", "--store", "large", "--last", "1")
    try:
        deadline = time.monotonic() + 60
        while os.path.exists(f"large/{going}") or os.path.exists(f"large/{going}.dropping/0"):
            assert time.monotonic() < deadline
        os.kill(process.pid, signal.SIGSTOP)
        os.waitid(os.P_PID, process.pid, os.WSTOPPED | os.WEXITED | os.WNOWAIT)
        if not os.path.exists(f"large/{going}.dropping"):
            return print("the prune was too quick to interrupt")

        for command in [["make", "work", "large"], ["drop", "--store=large", f"{going}.dropping"]]:
            result = run(*command)
            assert result.returncode == 1 and "another run" in result.stderr, result
        assert "1 dropped" in output("prune", "--store", "large", "--last", "1", "--dry-run")
    finally:
        process.kill()
        process.wait()

    rows = [line.split()[:3] for line in output("list", "large").splitlines()[1:]]
    assert rows[0][:2] == [f"{going}.dropping", "dropping"] and int(rows[0][2]) < 30_000
    assert rows[1:] == [[staying, "complete", "30000"]]
    assert output("prune", "--store", "large", "--last", "5").startswith(f"drop {going}.dropping\n")
    assert os.listdir("large") == [staying]


try:
    check_what_comes_back()
    check_a_kill()
finally:
    subprocess.run(["chmod", "-R", "u+rwx", "."])  # Lets whoever ran the test delete its folder.
