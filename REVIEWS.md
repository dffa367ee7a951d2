# Reviews

## 2027-01-07, at 5fcc8d2
I ran the built program as root, on ext4 and tmpfs. I found two bugs, and neither comes from
`--if-changed`.

These all went right:
- About 1,500 `--if-changed` runs over random edits, with prunes between them. Each answer, and every
  snapshot, was checked against an independent scan. The edits had odd and non-UTF-8 names, links,
  pipes, ACLs, owners, times before 1970, and changes that kept the modification time.
- About 900 runs that had one system call killed or failed, and SIGINT, SIGTERM and SIGHUP mid-copy.
- A source or store that's reached through a link or `..`, or is inside the other. Names that
  resemble a snapshot's, misplaced options, closed output, and files that are leased or being opened.
- 250,000 entries in one folder, and pruning 9,000 snapshots.

I didn't try another user, a mount, a disk that's really full, or a power cut.

### Bug 1: what's put in a folder after it's made private is open to all in the snapshot
    umask 022; mkdir -p work/hr/2027 store; head -c 1G /dev/urandom > work/video
    linksnap make work store &
    until [ -e store/.linksnap-unfinished/video ]; do sleep 0.01; done
    chmod 700 work/hr; echo secret > work/hr/2027/salaries
    wait; ls -ld store/*/hr store/*/hr/2027 store/*/hr/2027/salaries

**Right:** the snapshot either lacks `salaries`, or keeps others out of it. They could never get at
the original, and README.md says that a copy is no more open than that (rule 7).

**Seen:** exit 0 and a complete snapshot, with `hr` and `hr/2027` at 0755 and `salaries` at 0644. So
in a store that's open to the team, those modes let everyone read it until the snapshot is dropped.

The same happens if the big file is `work/hr/film`, and `work/hr/salaries` is written after the
`chmod` while that's being copied. With `work/video` and `work/hr/salaries`, `hr` is rightly 0700.

### Bug 2: a sparse file takes minutes, however little it holds
    mkdir work; echo boot > work/disk.img; truncate -s 200G work/disk.img; sleep 5
    linksnap make work store
    touch -a work/disk.img; linksnap make work store --if-changed

**Right:** seconds at most, since the file holds 4 KiB. `cp -a` takes 0.006 s. A virtual machine's or
Docker's disk image is such a file, and is copied again whenever it has been used.

**Seen:** `make` took 3 min 44 s, and the idle run took 2 min 57 s to print `unchanged`. The machine
had another job then. By itself, 20 GiB took 16 s. The answers were right.

### For the owner to decide
I saw each of these. README.md or NOTES.md allows the first seven, but they could hurt a user.
1. **One unreadable file defeats the hourly routine.** Every idle hour then adds a partial snapshot,
   and those count for `--last`. With `--last 3`, three drafts and three idle runs, only the last
   draft was left. README.md says that idle hours add nothing, "however long the weekend".
2. **Snapshots that are dated in the future use up `prune`'s rules.** With three from 2037 and
   `--last 3`, each new snapshot was dropped as soon as the next was made, with exit 0.
3. **A file that's moved onto a captured name is in neither place.** After `mv z a` in mid-run, the
   snapshot was complete, with the old `a` and no `z`.
4. **A damaged copy is passed on.** After I changed a copy's bytes and put back its time,
   `--if-changed` said `unchanged`, and `make` linked the bad copy. An edit through a memory map on
   tmpfs also gave `unchanged`. No option compares everything.
5. **Restoring by a hard link under another name** (`ln store/DATE/a work/restored`) isn't noticed.
   Editing that file changed `a` in a later snapshot as well.
6. **A log that's appended to all the time is left out,** and each one costs 1.7 s of waiting. Twenty
   took 35 s, and none was kept.
7. **Holes and hard links are filled in.** An 8 MB file with holes of just under 128 KiB took 250 MB.
   Two stores in one source copy each other, so a 1 MB source grew to 388 MB in six runs of each.
8. **Protecting the last snapshot with `chattr -R +i` stops every later `make`.** It exits with 1, and
   says `"store/.linksnap-unfinished/a": the disk or system doesn't support that`, which doesn't point
   at the cause. Should the file be copied, as it is when it has too many links?
9. **A chain of 5,000 nested folders took `make` over 6 minutes,** where 2,000 took 1 s. I don't count
   it as a bug, since only a runaway script would make one.

### What's called proved
In a scratch copy I made these slips together, and all 163 claims were still proved. README.md now
says that these parts are only tested. The committed code has none of the slips.
- `prune` ignores `--dry-run`, `--daily` and `--weekly` are swapped, and `--if-changed` is inverted.
- `--if-changed` all but never compares, works out the wrong ACLs for a copy, and takes a file that
  became a pipe for no change.
- A folder that gains names in the last look isn't held to its earlier mode.
- No earlier copy of a file that isn't empty is ever recognized.
