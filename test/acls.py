#!/usr/bin/env python3
"""Runs the built program on a real disk with POSIX ACLs, which the simulated one lacks."""
import errno
import os
import struct
import subprocess
from pathlib import Path

PROGRAM = os.environ["PROGRAM"]
ACCESS, DEFAULT = "system.posix_acl_access", "system.posix_acl_default"

SHARED = "user::rw-,user:1234:rw-,group::---,mask::rw-,other::---"
SHUT_OUT = "user::rw-,user:1234:---,group::r--,mask::r--,other::r--"
TEAM = "user::rwx,user:1234:r-x,group::r-x,mask::r-x,other::---"


def set_acl(path, kind, text):
    """Takes entries as getfacl prints them, and in its order. With none, it removes the ACL."""
    tags = {"user": 1, "group": 4, "mask": 16, "other": 32}
    value = struct.pack("<I", 2)
    for entry in filter(None, text.split(",")):
        tag, who, rights = entry.split(":")
        bits = sum(bit for bit, letter in zip((4, 2, 1), rights) if letter != "-")
        value += struct.pack("<HHi", tags[tag] * (2 if who else 1), bits, int(who or -1))
    os.setxattr(path, kind, value)


def acl_of(path, kind):
    try:
        return os.getxattr(path, kind).hex()
    except OSError as error:
        assert error.errno == errno.ENODATA


def describe(top):
    """Returns all that a snapshot keeps of each file and folder, by its path."""
    return {
        str(path.relative_to(top)): (
            oct(path.stat().st_mode),
            acl_of(path, ACCESS),
            acl_of(path, DEFAULT),
            path.stat().st_mtime_ns,
            path.is_file() and path.read_text(),
        )
        for path in [Path(top), *Path(top).rglob("*")]
    }


def make():
    """Makes a snapshot, checks it against the source, and returns its path and its counts."""
    done = subprocess.run([PROGRAM, "make", "work", "store"], capture_output=True, text=True)
    assert (done.returncode, done.stderr) == (0, ""), done
    name, counts = done.stdout.strip().split(": ")
    kept, wanted = describe(f"store/{name}"), describe("work")
    assert kept == wanted, [(path, kept.get(path), wanted[path]) for path in wanted
                            if kept.get(path) != wanted[path]]
    return Path("store", name), counts


def copies_have_their_originals_acls_and_not_the_stores():
    for name in ("shared", "shut-out", "plain"):
        Path("work", name).write_text(name)
    set_acl("work/shared", ACCESS, SHARED)
    set_acl("work/shut-out", ACCESS, SHUT_OUT)
    os.chmod("work/plain", 0o640)
    os.mkdir("store")
    set_acl("store", DEFAULT, TEAM)
    make()


start = Path.cwd()
for case in (
    copies_have_their_originals_acls_and_not_the_stores,
):
    (start / case.__name__ / "work").mkdir(parents=True)
    os.chdir(start / case.__name__)
    case()
