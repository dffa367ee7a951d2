#!/usr/bin/env python3
"""Runs the built program on a real disk with POSIX ACLs, which the simulated one lacks."""
import os
import random
import struct
import tempfile
import time
from pathlib import Path

from helpers import describe, make, run, run_cases

ACCESS, DEFAULT = "system.posix_acl_access", "system.posix_acl_default"

SHARED = "user::rw-,user:1234:rw-,group::---,mask::rw-,other::---"
SHUT_OUT = "user::rw-,user:1234:---,group::r--,mask::r--,other::r--"
TEAM = "user::rwx,user:1234:r-x,group::r-x,mask::r-x,other::---"


def set_acl(path, kind, text):
    """Takes entries as getfacl prints them, and in its order. With none, it removes the ACL."""
    tags = {"user": 1, "group": 4, "mask": 16, "other": 32}
    value = struct.pack("<I", 2)
    for entry in filter(None, text.split(",")):
        tag, who, rights = entry.split(":")
        bits = sum(bit for bit, letter in zip((4, 2, 1), rights) if letter != "-")
        value += struct.pack("<HHi", tags[tag] * (2 if who else 1), bits, int(who or -1))
    os.setxattr(path, kind, value)


def make_checked(*options):
    """Makes a snapshot, checks it against the source, and returns its path and its counts."""
    snapshot, counts = make(*options)
    kept, wanted = describe(snapshot), describe("work")
    assert kept == wanted, [(path, kept.get(path), wanted[path]) for path in wanted
                            if kept.get(path) != wanted[path]]
    return snapshot, counts


def copies_have_their_originals_acls_and_not_the_stores():
    for name in ("shared", "shut-out", "plain"):
        Path("work", name).write_text(name)
    set_acl("work/shared", ACCESS, SHARED)
    set_acl("work/shut-out", ACCESS, SHUT_OUT)
    os.chmod("work/plain", 0o640)
    os.mkdir("store")
    set_acl("store", DEFAULT, TEAM)
    make_checked()


def crowd(users):
    named = [f"user:{2000 + number}:r-x" for number in range(users)]
    return ",".join(["user::rwx", *named, "group::r-x", "mask::r-x", "other::r-x"])


def acls_too_large_for_the_store():
    # tmpfs takes ACLs of any size, and ext4 takes a block of them for each entry.
    os.mkdir("probe")
    try:
        for kind in (ACCESS, DEFAULT):
            set_acl("probe", kind, crowd(260))
        return print("skipped: this disk takes large ACLs")
    except OSError:
        pass

    with tempfile.TemporaryDirectory(dir="/dev/shm") as work:
        os.mkdir(f"{work}/crowded")
        for name in ("a", "crowded/inner", "z"):
            Path(work, name).write_text(name)
        for kind in (ACCESS, DEFAULT):
            set_acl(f"{work}/crowded", kind, crowd(260))

        done = run("make", work, "store")
        assert done.returncode == 3 and "ACL" in done.stderr and "crowded" in done.stderr, done
        wanted = describe(work)
        wanted["crowded"] = wanted["crowded"]._replace(mode="0o40700", attributes={})
        assert describe(max(Path("store").glob("*Z.partial"))) == wanted


def default_acl_too_large_to_inherit():
    # It fits once, but a new folder would inherit it twice.
    os.mkdir("work/crowded")
    set_acl("work/crowded", DEFAULT, crowd(260))
    make_checked()[0].rename("store/.linksnap-unfinished")
    set_acl("work/crowded", DEFAULT, "")
    os.mkdir("work/crowded/new")
    set_acl("work/crowded", DEFAULT, crowd(260))
    make_checked()


def drawn_history():
    draw = random.Random(1)

    def drawn_acl():
        if draw.random() < 0.4:
            return ""
        named = [who for who in ("user:1234", "user:1235", "group:50") if draw.random() < 0.5]
        users = [who for who in named if who.startswith("user")]
        entries = [*users, "group:", *named[len(users):], "mask:", "other:"]
        rights = ("---", "r--", "rw-", "r-x", "-w-")
        return ",".join(["user::rwx", *(f"{who}:{draw.choice(rights)}" for who in entries)])

    def change_acls(top, share):
        for path in draw.sample([top / name for name in names], int(len(names) * share)):
            mode = path.stat().st_mode
            set_acl(path, draw.choice((ACCESS, DEFAULT)) if path.is_dir() else ACCESS, drawn_acl())
            if draw.random() < 0.7:  # Then nothing but the ACL differs.
                path.chmod(mode)

    for folder in ("", "a", "a/b", "a/b/c", "d", "d/e"):
        Path("work", folder).mkdir(exist_ok=True)
        for number in range(30):
            Path("work", folder, str(number)).write_text(folder)
            Path("work", folder, str(number)).chmod(draw.choice((0o640, 0o666, 0o6750, 0o444)))
    names = sorted(describe("work"))
    change_acls(Path("work"), 1)
    os.mkdir("store")

    snapshots = []
    for turn in range(8):
        set_acl("store", DEFAULT, drawn_acl())
        change_acls(Path("work"), 0.2)
        if turn == 1:
            time.sleep(4.1)  # From now on, most files are linked unread.
        if turn in (3, 5):
            change_acls(snapshots[-1], 0.3)
        if turn in (5, 6):
            snapshots.pop().rename("store/.linksnap-unfinished")

        before = [describe(path) for path in snapshots]
        new, _ = make_checked()
        assert [describe(path) for path in snapshots] == before
        for name, kept in describe(new).items():
            if snapshots and (new / name).is_file():
                assert (new / name).samefile(snapshots[-1] / name) == (kept == before[-1][name])
        snapshots.append(new)

    # One ACL at a time, in the source or in its last copy.
    last = snapshots[-1]
    for turn in range(20):
        path = draw.choice((Path("work"), last)) / draw.choice(("", "a", "a/b", "a/0", "d/e/7"))
        mode = path.stat().st_mode
        set_acl(path, draw.choice((ACCESS, DEFAULT)) if path.is_dir() else ACCESS, drawn_acl())
        path.chmod(mode)
        is_same = describe(last) == describe("work")
        new, counts = make_checked("--if-changed")
        assert (new == last) == (counts == "unchanged") == is_same, (turn, path, counts)
        assert make_checked("--if-changed") == (new, "unchanged")
        last = new


run_cases(
    drawn_history,
    acls_too_large_for_the_store,
    default_acl_too_large_to_inherit,
    copies_have_their_originals_acls_and_not_the_stores,
)
