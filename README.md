# linksnap

linksnap makes dated copies of a folder on Linux, so that a small team can go back to any day's work.
Each copy, or *snapshot*, is an ordinary folder inside a *store*. A file that hasn't changed since the
last snapshot is a hard link to it, so it takes no more space.

Build it with `stet release -o out/linksnap`, and put out/ on your PATH.

## Making a snapshot

    $ mkdir work && head -c 5M /dev/urandom > work/film && echo draft > work/notes
    $ linksnap make work store
    2027-01-06T093000Z: 2 copied (5.0 MiB), 0 linked (0 compared)
    $ echo final > work/notes
    $ linksnap make work store
    2027-01-06T093001Z: 1 copied (6 B), 1 linked (1 compared)
    $ linksnap list store
    SNAPSHOT            STATE     FILES    TOTAL    ALONE
    2027-01-06T093000Z  complete      2  5.0 MiB  8.0 KiB
    2027-01-06T093001Z  complete      2  5.0 MiB  8.0 KiB

A snapshot is named by the time in UTC, so your names will differ. "Compared" files had timestamps
that proved nothing, so their bytes were read. TOTAL is the space that a snapshot would take by
itself, and ALONE is what deleting it would free. `list --bytes` prints exact sizes.

## Restoring
Copy what you need out of a snapshot with `cp -a`. This gets the draft back from the oldest one.

    $ cp -a "store/$(ls store | head -n 1)/notes" work/notes
    $ cat work/notes
    draft

## An hourly routine
This line for `crontab -e` makes a snapshot in each hour in which something has changed. It keeps the
latest 24, and one for each of 7 days, 4 weeks and 12 months. It prunes even if `make` fails, since a
full disk may be the cause.

    0 * * * * cd /srv/team && { linksnap make work store --if-changed; linksnap prune --store store --last 24 --daily 7 --weekly 4 --monthly 12; }

## Warnings
**Leave the snapshots as they are.**
- Don't edit or chmod a file inside a snapshot, since that changes every snapshot that shares it. So
  does editing one that you have moved or hard-linked out of a snapshot.
- Delete snapshots with `prune` or `drop`. One that `rm` has half deleted is still listed as complete.
- `chattr +i` on the last snapshot stops `make`, which can't link to its files.

**A file that's being written may be kept half old and half new, or be left out.** One that's caught
changing is kept only after it has held still for a second. If it hasn't within about three seconds,
it's left out, and the snapshot is partial.
- A small file is often never caught changing. An 8 MiB one that was written every 10 ms was kept
  mixed in most runs. A writer who pauses for longer than a second can also leave a mixed file.
- A large, busy log is usually left out. One of 100 MiB that grew every 100 ms was missing from four
  snapshots of five.

**A file that's moved during a run may be kept twice, or be missed.** Once the whole source has been
copied, `make` takes a *last look* at every folder, and adds each name that the snapshot lacks. It can
miss a file that's moved during that look, or onto a name that's already been copied.

**Give each source one store of its own.** None of these mistakes is refused.
- If two sources share a store, `prune` drops one's snapshots to keep the other's.
- Two stores inside one source copy each other, and grow fast.
- A snapshot that's used as a store gets changed.

**Bad snapshots can push out good ones.** They count for `prune` even if they're partial, dated in the
future, or empty because the source's disk wasn't mounted. One unreadable file makes every idle hour
add a partial snapshot, even with `--if-changed`.

**A sparse file's holes are read in full,** so a large disk image takes minutes however little it holds.

## States and exit codes

| State | Its folder in the store | Meaning |
|-|-|-|
| complete | `DATE` | It has every file, folder and symbolic link, and is on the disk. |
| partial | `DATE.partial` | It lacks what couldn't be read or given its name, or wouldn't hold still, or an ACL that the store refused. `make` names those. |
| unfinished | `.linksnap-unfinished` | A run is under way, or was interrupted. The next `make` removes what it can't use, and continues the rest. |
| dropping | `NAME.dropping` | It's being deleted, or that was interrupted. The next `prune` or `drop` deletes it. |

The exit code is 0 for success, 1 for a failure, 2 for a wrong command line, and 3 for a partial
snapshot, or a listing or dry run with figures missing. Only one `make`, `prune` or `drop` works in a
store at a time, and another is refused. `list` and dry runs work at any time.

To give up an unfinished snapshot, use this command. During a run it deletes nothing, and exits with 1.

    flock -n store rm -rf store/.linksnap-unfinished

If `rm` can't get into a read-only folder, first run
`flock -n store find store/.linksnap-unfinished -type d -exec chmod u+rwx {} \;`. Without `flock`, you
may delete from under a live run. That run then fails, unless the deletion comes after its final check,
in about its last second with a million files.

## What a snapshot keeps
It keeps bytes, modes, POSIX ACLs and modification times, and owners as far as the user may set them.
It doesn't keep other extended attributes, and a copy inherits no ACL from the store. If an ACL can't
be kept, because the store has none or the group can't be kept, the copy is open to its owner alone.
So is one whose ACL the store refuses, as when it's too large, and only that makes a snapshot partial.

The store has to be on a disk with hard links, Unix modes and times as fine and as wide as the
source's, and has to let root set owners if root runs it. The records in its `.linksnap` only save
time. If one is damaged or can't be read, `make` says that it was ignored, and compares files instead.

NOTES.md has the finer rules.

## Opening a store to the team
A store that `make` creates is private (0700), and one that already exists keeps its mode and ACLs.
To open it, change its top folder alone, with `chgrp team store && chmod 750 store`, or with
`setfacl -m u:ann:rx store` for one person. Don't use `-R`, which would change the snapshots.
- People can then get at each copy as its own mode and ACL allow, even if a private folder above the
  source keeps them from the original.
- A store that was created in a folder with a default ACL has inherited its entries, which opening it
  would let in too, so first run `setfacl -b store`.
- Snapshots from a version that didn't keep ACLs may be more open than their originals, so drop them
  first.
- If you close a folder during a run, by its mode, its group or its ACL, the snapshot either lacks
  what you then put in or below it, or has that folder closed too. But a folder that's closed and
  reopened between two of the run's looks at it goes unseen, and what was copied meanwhile is open.

## Skipping idle snapshots
Plain `make` always adds a snapshot. With `--if-changed`, it adds none if that would be no different
from the last one, which is the one that it would share with. It prints that one's name, as in
`2027-01-06T093001Z: unchanged`, and exits with 0.

A difference is anything that a snapshot keeps: a name, a file's contents, a link's target, or a
mode, ACL, owner or modification time, also of a folder or of the source itself. What isn't copied
doesn't count, such as a pipe or a store inside the source. A snapshot is always made if there's no
last one, if the last is partial, if an unfinished one is waiting, or if something in the source or
the last snapshot can't be read.

## Dropping snapshots

    linksnap prune --store STORE [--last N] [--daily N] [--weekly N] [--monthly N] [--dry-run] [--bytes]
    linksnap drop --store STORE NAME... [--dry-run] [--bytes]

These make nothing new, so they work on a full disk, and they get into read-only folders. `--dry-run`
changes nothing, so it's how to find out what you'd gain. Here it is on the store from above.

    $ linksnap prune --store store --last 1 --daily 2 --dry-run
    drop 2027-01-06T093000Z
    keep 2027-01-06T093001Z last, daily
    1 dropped, 1 kept, 8.0 KiB freed (dry run)

The size is like ALONE, but for the dropped snapshots together, so it includes the files that only
they share.

`prune` needs at least one rule. Each counts separately, and what none keeps is dropped.
- `--last N` keeps the N newest snapshots.
- `--daily N` keeps the newest of each of the N latest days that have one, so a pause in backups
  ages nothing out. `--weekly` (Monday to Sunday) and `--monthly` work alike. All go by the names,
  in UTC.
- The rules are applied to the complete snapshots alone, and again with the partial ones, and what
  either keeps stays. So a partial snapshot never displaces a complete one.
- The snapshot that the next `make` would share with stays too. If no rule keeps it, as after the
  clock was set back, its reason is `base`.

`drop` takes names as `list` prints them. It deletes nothing if one isn't a finished or dropping
snapshot, or if the last complete ones would go. If either command can't delete something, it says
so, goes on with the rest and exits with 1.

To keep a snapshot for good, rename it, as in
`mv store/2027-01-06T093000Z store/2027-01-06T093000Z-release`. It's then no longer listed or shared
with, and like the unfinished snapshot and anything else in the store, it's left alone.

## Speed
On a small virtual machine, a snapshot of a million unchanged files took 24 s and 470 MB of memory.
An idle run with `--if-changed` took 6 s, and one that finds a change late spends that time as well as
the snapshot's. Dropping such a snapshot took 9 s, and a dry run 3 s. The first run after `.linksnap`
is deleted is slow, since it compares every file.

## What's proved, and what's only tested
The proofs are about the program's decisions, and the calls that it makes to the system. None covers
what a disk does with those calls, or rules out a crash. The numbers are those of NOTES.md's rules,
and `stet prove --list-claims` prints the exact claims.

1. **Snapshots that stay are left alone.** The compiler checks that only the functions listed in
   src/main.stet change a disk, and that those by which `make` writes, removes or sets attributes work
   in the unfinished snapshot or the records. It's proved that of the finished snapshots, `drop` plans
   to delete just the named ones and `prune` only those that no rule keeps, and that both leave a
   complete one if there is one. That the others do stay the same is only tested, as are the locks,
   and working out and combining `prune`'s periods.
2. **An edit in the same tick is found.** It's proved that a file goes unread only if the rule for
   timestamps accepts it, and that this never accepts one that was written after its last reading
   began. That's for a disk that records the write, with a tick of up to 2 s, on a clock that's at
   most 1 s behind and isn't set back. Saving the records and finding the right copy are only tested.
3. **A file that was caught changing has to hold still.** It's proved that a copy succeeds only if
   the original's size and times haven't moved, and that a file that's read after it was noted as
   caught is kept only if it still matches a second later. Noting it and retrying it are only tested.
4. **A complete snapshot is whole.** It's proved that a snapshot is named partial exactly when
   something was reported as left out, and that otherwise each file, folder and link that a folder had
   when it was opened was added, unless it had gone or is the store. It's also proved that a snapshot
   is named only after a sync, is deleted only after its rename to `NAME.dropping`, and isn't listed
   as complete under an unfinished, partial or dropping name. The last look, noticing deletions, and
   that a snapshot really matches the source are only tested.
5. **Unchanged files are shared.** It's proved that a file is copied only if no exact copy was found
   in the last snapshot, or the link was refused. Finding and recognizing that copy are only tested,
   so it isn't proved that an unchanged file does get linked.
6. **The sizes are right.** It's proved that TOTAL and ALONE count each stored file that was found
   once, and ALONE only if all its names were found, and that a dry run calls no code that changes a
   disk. Finding the files, printing the sums and what a real deletion frees are only tested.
7. **A copy is no more open than its original.** It's proved that the mode that's chosen gives the
   group and others no bit that the original lacks, and that the ACLs are the original's or else the
   copy is private. It's only tested that each entry gets its own original's attributes, that closing
   a folder during a run is noticed, and that a new store and an unfinished copy are private.
8. **Only an idle snapshot is skipped.** It's proved that one is skipped only on request, if the last
   is complete, no unfinished one was found, and a comparison found no difference. That the comparison
   notices every kind of difference is only tested, as is that an idle source does get `unchanged`.
9. **Leftovers don't keep the store full.** It's proved that a run goes through them before it copies
   anything. Which of them go, and continuing the rest, are only tested.

Reading the command line, and handing each option to the code that acts on it, is only tested. That
includes `--dry-run`, `--if-changed` and `prune`'s counts. At run time, any write outside the store is
denied, except at `drop`'s second NAME taken as a path, which the program never uses that way.

The tests in src/tests/ run the whole program on a simulated disk, with kills, power cuts, failed
syncs and a failure of each call in turn. The scripts in test/ run the built program on a real disk.
A full disk, a mount, and a store with short names or no ACLs are only simulated. So is a user other
than root, unless one runs the scripts.
