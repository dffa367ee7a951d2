# Reviews

## 2027-01-07, at 5fcc8d2
I ran the built program as root, on ext4 and tmpfs. I found two bugs, and neither comes from
`--if-changed`.

These all went right:
- About 1,500 `--if-changed` runs over random edits, with prunes between them. Each answer, and every
  snapshot, was checked against an independent scan. The edits had odd and non-UTF-8 names, links,
  pipes, ACLs, owners, times before 1970, and changes that kept the modification time.
- About 900 runs that had one system call killed or failed, and SIGINT, SIGTERM and SIGHUP mid-copy.
- A source or store that's reached through a link or `..`, or is inside the other. Names that
  resemble a snapshot's, misplaced options, closed output, and files that are leased or being opened.
- 250,000 entries in one folder, and pruning 9,000 snapshots.

I didn't try another user, a mount, a disk that's really full, or a power cut.

### Bug 1: what's put in a folder after it's made private is open to all in the snapshot
    umask 022; mkdir -p work/hr/2027 store; head -c 1G /dev/urandom > work/video
    linksnap make work store &
    until [ -e store/.linksnap-unfinished/video ]; do sleep 0.01; done
    chmod 700 work/hr; echo secret > work/hr/2027/salaries
    wait; ls -ld store/*/hr store/*/hr/2027 store/*/hr/2027/salaries

**Right:** the snapshot either lacks `salaries`, or keeps others out of it. They could never get at
the original, and README.md says that a copy is no more open than that (rule 7).

**Seen:** exit 0 and a complete snapshot, with `hr` and `hr/2027` at 0755 and `salaries` at 0644. So
in a store that's open to the team, those modes let everyone read it until the snapshot is dropped.

The same happens if the big file is `work/hr/film`, and `work/hr/salaries` is written after the
`chmod` while that's being copied. With `work/video` and `work/hr/salaries`, `hr` is rightly 0700.

### Bug 2: a sparse file takes minutes, however little it holds
    mkdir work; echo boot > work/disk.img; truncate -s 200G work/disk.img; sleep 5
    linksnap make work store
    touch -a work/disk.img; linksnap make work store --if-changed

**Right:** seconds at most, since the file holds 4 KiB. `cp -a` takes 0.006 s. A virtual machine's or
Docker's disk image is such a file, and is copied again whenever it has been used.

**Seen:** `make` took 3 min 44 s, and the idle run took 2 min 57 s to print `unchanged`. The machine
had another job then. By itself, 20 GiB took 16 s. The answers were right.

### For the owner to decide
I saw each of these. README.md or NOTES.md allows the first seven, but they could hurt a user.
1. **One unreadable file defeats the hourly routine.** Every idle hour then adds a partial snapshot,
   and those count for `--last`. With `--last 3`, three drafts and three idle runs, only the last
   draft was left. README.md says that idle hours add nothing, "however long the weekend".
2. **Snapshots that are dated in the future use up `prune`'s rules.** With three from 2037 and
   `--last 3`, each new snapshot was dropped as soon as the next was made, with exit 0.
3. **A file that's moved onto a captured name is in neither place.** After `mv z a` in mid-run, the
   snapshot was complete, with the old `a` and no `z`.
4. **A damaged copy is passed on.** After I changed a copy's bytes and put back its time,
   `--if-changed` said `unchanged`, and `make` linked the bad copy. An edit through a memory map on
   tmpfs also gave `unchanged`. No option compares everything.
5. **Restoring by a hard link under another name** (`ln store/DATE/a work/restored`) isn't noticed.
   Editing that file changed `a` in a later snapshot as well.
6. **A log that's appended to all the time is left out,** and each one costs 1.7 s of waiting. Twenty
   took 35 s, and none was kept.
7. **Holes and hard links are filled in.** An 8 MB file with holes of just under 128 KiB took 250 MB.
   Two stores in one source copy each other, so a 1 MB source grew to 388 MB in six runs of each.
8. **Protecting the last snapshot with `chattr -R +i` stops every later `make`.** It exits with 1, and
   says `"store/.linksnap-unfinished/a": the disk or system doesn't support that`, which doesn't point
   at the cause. Should the file be copied, as it is when it has too many links?
9. **A chain of 5,000 nested folders took `make` over 6 minutes,** where 2,000 took 1 s. I don't count
   it as a bug, since only a runaway script would make one.

### What's called proved
In a scratch copy I made these slips together, and all 163 claims were still proved. README.md now
says that these parts are only tested. The committed code has none of the slips.
- `prune` ignores `--dry-run`, `--daily` and `--weekly` are swapped, and `--if-changed` is inverted.
- `--if-changed` all but never compares, works out the wrong ACLs for a copy, and takes a file that
  became a pipe for no change.
- A folder that gains names in the last look isn't held to its earlier mode.
- No earlier copy of a file that isn't empty is ever recognized.

## 2027-01-07, a second look, at b68c28e
I ran the built program as root, on ext4 and tmpfs, and looked where the review above didn't. I found
four more bugs, numbered on from its two, which I didn't retry. None comes from `--if-changed`.

These all went right:
- About 2,000 runs of `make`, `prune` and `list`, three at a time and some of them killed, while two
  writers swapped files, folders, links and pipes. No finished snapshot changed, lost a file that
  held still, or followed a link out of the source.
- Each byte of a record damaged in several ways (870 runs), and a pipe or a link in a record's place.
- Stores with odd names, a deleted working folder, names like the program's own temporary files,
  snapshots from the years 0 and 9999, the widest times and owners, and ACLs of 240 entries.
- Deleting the last snapshot by hand during a run. What `drop` freed agreed with the disk's own count.

I didn't try another user, a mount or a power cut. A full disk and a store with short names were
imitated, by a ptrace wrapper that refused the built program's calls as such a disk would.

### Bug 3: giving up the unfinished snapshot during a run leaves a "complete" one with files missing
    mkdir work; (cd work; seq 50000 | xargs touch); linksnap make work store
    linksnap make work store &
    until [ -e store/.linksnap-unfinished/2 ]; do sleep 0.01; done
    rm -rf store/.linksnap-unfinished; wait
    linksnap list store; linksnap prune --store store --daily 7

**Right:** the run fails, or its snapshot is partial or has every file (rule 4). Deleting that folder
is how NOTES.md says to give up an interrupted run. `list` shows a live run in just the same way, and
the hourly routine may start one at any time.

**Seen:** `rm` said "Directory not empty". `make` printed `50000 linked` and exited with 0, and `list`
showed the snapshot as complete with 38,801 files. `prune` then dropped the good snapshot and kept
that one. Files were missing in all 13 tries, in flat and nested sources.

### Bug 4: one file that's too big leaves the store full, even after it's deleted
With the store on its own disk of 20 MiB:

    mkdir -p work/docs work/video; echo v1 > work/docs/notes; linksnap make work store
    head -c 50M /dev/urandom > work/video/film; linksnap make work store    # rightly fails
    rm work/video/film; head -c 100K /dev/urandom > work/docs/report
    linksnap make work store --if-changed; linksnap prune --store store --last 1    # and repeat

**Right:** a snapshot is made, since the whole source is now 116 KiB. Rule 4 says that the next run
continues after a full disk, and NOTES.md that an interrupted run loses the file that it was copying.

**Seen:** each of three rounds failed with `".../docs/report": the disk is full`, and `prune` freed
0 B. The 20 MiB were still held by the useless start of `film` in the unfinished tree, which `drop`
refuses. So no snapshot is made until someone deletes that folder by hand, which then worked. The
simulated disk does the same, if `free_bytes` is put back to 0 after the source is edited.

### Bug 5: one entry that the store can't hold stops every snapshot
The store takes names of up to 143 bytes, as eCryptfs does. The source has `a`, `z` and a file whose
name is 150 `m`s. A long Japanese name on an NTFS source is likewise too long for ext4.

**Right:** a partial snapshot with `a` and `z`, and exit 3. README.md says that a partial snapshot
lacks what couldn't be "given its name".

**Seen:** each run exited with 1 and "the path or the operation is invalid". There was no snapshot,
and `z` was never copied.

With nothing imitated, a folder on tmpfs that has 260 users in both its ACLs does the same to a store
on ext4. The message then is "the disk is full", with 79 GiB free.

### Bug 6 (minor): a whole snapshot is called partial
    mkdir -p work/d new; mkfifo work/d/a; echo a > new/a; head -c 1G /dev/urandom > work/d/film
    linksnap make work store &
    until [ -e store/.linksnap-unfinished/d/film ]; do sleep 0.01; done
    mv work/d old; mv new work/d; wait; diff -r work store/2*

**Right:** a complete snapshot and exit 0, since the folder was copied again and nothing is missing.

**Seen:** `left out "store/.linksnap-unfinished/d/a": it already exists`, a partial snapshot and
exit 3, though `diff` found no difference.

### For the owner to decide
I saw each of these too.

10. **A file that's being rewritten in place is kept half old and half new.** NOTES.md allows that if
    the writer "has paused", but 10 ms is pause enough. I overwrote 8 MiB at 64 KiB every 10 ms. In
    five of six runs the snapshot was complete with a mixed file, and in four of those the file had
    been caught changing and tried again, which rule 3 seems to forbid. Should a file that's fresh
    and still open for writing get a warning, or have to hold still for longer?
11. **Two sources in one store prune each other.** After `make A store` and `make B store`, twice,
    the nightly routine's `prune` dropped every snapshot of A, with exit 0. Nothing refuses a second
    source, and README.md doesn't say that each needs its own store.
12. **An empty source makes complete snapshots,** as when its disk isn't mounted. After three runs of
    plain `make`, `prune --last 3` dropped the only snapshot that had files.
13. **A snapshot is accepted as a store.** `make work store/DATE` exited with 0, put `.linksnap` and a
    new snapshot inside the earlier one, and changed its time. Should rule 1 cover that slip?
14. **Renaming a folder pays for all of it again,** as NOTES.md says. A large one could fill the
    store overnight.
