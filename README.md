# linksnap

Makes dated copies of a folder on Linux. Each is an ordinary folder, and a file that hasn't changed
since the last one is a hard link to it, so it takes no more space.

Build it with `stet release -o out/linksnap`, and put out/ on your PATH.

    $ mkdir work && head -c 5M /dev/urandom > work/film && echo draft > work/notes
    $ linksnap make work store
    2027-01-06T093000Z: 2 copied (5.0 MiB), 0 linked (0 compared)
    $ echo final > work/notes
    $ linksnap make work store
    2027-01-06T093001Z: 1 copied (6 B), 1 linked (1 compared)
    $ linksnap list store
    SNAPSHOT            STATE     FILES    TOTAL    ALONE
    2027-01-06T093000Z  complete      2  5.0 MiB  8.0 KiB
    2027-01-06T093001Z  complete      2  5.0 MiB  8.0 KiB

Dates are in UTC. "Compared" files had timestamps that proved nothing, so their bytes were read.
TOTAL is the space that a snapshot would take by itself, and ALONE is what deleting it would free.
`list --bytes` prints exact sizes.

| State | Its folder in the store | Meaning |
|-|-|-|
| complete | `DATE` | It has every file, folder and symbolic link, and is on the disk. |
| partial | `DATE.partial` | It lacks what couldn't be read or given its name, or wouldn't hold still, or an ACL that the store refused. `make` names those. |
| unfinished | `.linksnap-unfinished` | A run is under way, or was interrupted. The next `make` removes what it can't use, and continues the rest. |
| dropping | `NAME.dropping` | It's being deleted, or that was interrupted. The next `prune` or `drop` deletes it. |

The exit code is 0 for success, 1 for a failure, 2 for a wrong command line, and 3 for a partial
snapshot, or a listing or dry run with figures missing.

Once the whole source has been copied, `make` takes a last look at every folder, and adds each name
that the snapshot lacks. So a file that's moved during a run may be kept twice. **One that's moved
during that last look, or onto a name that's already captured, can still be missed.**

A file that's caught changing is kept only after it has held still for a second. If it hasn't within
about three seconds, it's left out. **A writer who pauses for longer than a second, or is never
caught, can still leave a file that's half old and half new.**

To give up an unfinished snapshot, use this. During a run it deletes nothing, and exits with 1.

    flock -n store rm -rf store/.linksnap-unfinished

If `rm` can't get into a read-only folder, first run
`flock -n store find store/.linksnap-unfinished -type d -exec chmod u+rwx {} \;`.

Without `flock`, you may delete from under a live run. Just before `make` names a snapshot, it lists
each of its folders, and fails if anything that it put there has gone. **A deletion from a folder
after that listing goes unnoticed,** like one from a finished snapshot. That's the run's last moment,
or about its last second with a million files.

To restore, copy files out with `cp -a`. **Don't edit or chmod a file inside a snapshot,** since
that changes every snapshot that shares it. So does editing one that you have moved or hard-linked
out of a snapshot.

The store has to be on a disk with hard links, Unix modes and times as fine and as wide as the
source's, and has to let root set owners if root runs it. Bytes, modes, POSIX ACLs and
modification times are kept, and owners as far as the user may set them. Other extended attributes
aren't, and a copy inherits no ACL from the store. If an ACL can't be kept, because the store has
none or the group can't be kept, the copy is open to its owner alone. So is one whose ACL the store
refuses, as when it's too large, but that's reported and makes the snapshot partial. NOTES.md has the
finer rules.

A store that `make` creates is private (0700), and one that already exists keeps its mode and ACLs.
To open a store to the team, change its top folder alone, with `chgrp team store && chmod 750 store`,
or `setfacl -m u:ann:rx store` for one person. Don't use `-R`, which would change the snapshots. They
can then get at each copy as its own mode and ACL allow, even if a private folder above the source
keeps them from the original. A store that was created in a folder with a default ACL has inherited
its entries, which opening it would let in too, so first run `setfacl -b store`.

If you close a folder during a run, by its mode, its group or its ACL, the snapshot either lacks what
you then put in or below it, or has that folder closed too. **A folder that's closed and reopened
between two of the run's looks at it goes unseen,** and what was copied meanwhile isn't protected.

Earlier snapshots are never changed, so those from a version that didn't keep ACLs may be more open
than their originals. Drop them before you open the store.

The records in the store's `.linksnap` only save time. If one is damaged or can't be read, `make`
says that it was ignored, and compares files instead.

On a small virtual machine, a run over a million unchanged files took 24 s and 470 MB of memory.

## Take care
- Give each source its own store, or `prune` will drop one's snapshots to keep another's. Don't use a
  snapshot as a store. Neither mistake is refused.
- Snapshots count for `prune` even if they're partial, dated in the future, or empty because the
  source's disk wasn't mounted, so they can push out ones that you want.
- One unreadable file makes every idle hour add a partial snapshot, even with `--if-changed`.
- `chattr +i` on the last snapshot stops `make`, which can't link to its files.
- A sparse file's holes are read in full, so a large disk image takes minutes however little it holds.

## Skipping idle snapshots

    $ linksnap make work store --if-changed
    2027-01-06T093001Z: unchanged

With `--if-changed`, `make` adds no snapshot if it would be no different from the last one, which is
the one that it would share with. It prints that one's name and exits with 0. Otherwise it makes a
snapshot as usual.

A difference is anything that a snapshot keeps: a name, a file's contents, a link's target, or a
mode, ACL, owner or modification time, also of a folder or of the source itself. What isn't copied
doesn't count, such as a pipe or a store inside the source, though making one moves its folder's
time. A snapshot is always made if there's no last one, if the last is partial, if an unfinished one
is waiting, or if something in the source or the last snapshot can't be read.

Here's an hourly routine, as a line for `crontab -e`. Idle hours add nothing, so `--last 24` keeps the
24 latest hours in which something changed, however long the weekend.

    0 * * * * cd /srv/team && { linksnap make work store --if-changed; linksnap prune --store store --last 24 --daily 7 --weekly 4 --monthly 12; }

On 200,000 files, an idle run took 1.4 s where a snapshot took 3.5 s, and on a million it took 6 s.
A run that finds a change late spends that time as well as the snapshot's. Files whose timestamps
prove nothing are compared, as in any run, so the first run after `.linksnap` is deleted is slow.

## Dropping snapshots

    linksnap prune --store STORE [--last N] [--daily N] [--weekly N] [--monthly N] [--dry-run] [--bytes]
    linksnap drop --store STORE NAME... [--dry-run] [--bytes]

Use these and not `rm`, which leaves a snapshot listed as complete if it's interrupted. They make
nothing new, so they work on a full disk, and they get into read-only folders.

    $ linksnap prune --store store --last 1 --daily 2 --dry-run
    drop 2027-01-04T020000Z
    keep 2027-01-05T020000Z daily
    drop 2027-01-06T020000Z
    keep 2027-01-06T093000Z last, daily
    2 dropped, 2 kept, 5.0 MiB freed (dry run)

The size is like ALONE, but for the dropped snapshots together, so it includes the files that only
they share. `--dry-run` changes nothing, so it's how to find out what you'd gain.

`prune` needs at least one rule. Each counts separately, and what none keeps is dropped.
- `--last N` keeps the N newest snapshots.
- `--daily N` keeps the newest of each of the N latest days that have one, so a pause in backups
  ages nothing out. `--weekly` (Monday to Sunday) and `--monthly` work alike. All go by the names,
  in UTC.
- The rules are applied to the complete snapshots alone, and again with the partial ones, and what
  either keeps stays. So a partial snapshot never displaces a complete one.
- The snapshot that the next `make` would share with stays too. If no rule keeps it, as after the
  clock was set back, its reason is `base`.

`drop` takes names as `list` prints them. It deletes nothing if one isn't a finished or dropping
snapshot, or if the last complete ones would go. If either command can't delete something, it says
so, goes on with the rest and exits with 1.

**To keep a snapshot for good, rename it,** as in
`mv store/2027-01-06T093000Z store/2027-01-06T093000Z-release`. It's then no longer listed or shared
with, and like the unfinished snapshot and anything else in the store, it's left alone.

Here's a nightly routine, as a line for `crontab -e`. It prunes even if `make` fails, since a full
disk may be the cause.

    0 2 * * * cd /srv/team && { linksnap make work store; linksnap prune --store store --daily 7 --weekly 4 --monthly 12; }

Only one `make`, `prune` or `drop` works in a store at a time. `list` and dry runs work at any time.
Dropping a snapshot of a million files took 9 s, and a dry run took 3 s for each such snapshot.

## What's proved, and what's only tested
The proofs are about the program's decisions, and the calls that it makes to the system. None covers
what a disk does with those calls, or rules out a crash. Reading the command line, and handing each
option to the code that acts on it, is only tested. That includes `--dry-run`, `--if-changed` and
`prune`'s counts.

A *capture* is one reading of a file, which is recorded
with its time and the file's timestamps. The *tree* is the unfinished snapshot.

### Earlier snapshots and the source are left alone
- **Checked by the compiler:** Only the functions that are listed in src/main.stet change a disk,
  and `list` uses none. Those by which `make` writes files, removes names or sets attributes work in
  the unfinished tree or in `.linksnap`. A folder of an earlier snapshot or of the source has
  another type, and can't be passed to them. In the tree, only a file that has just been created is
  written.
- **Proved:** Only the unfinished tree is renamed to a date, by a call that replaces nothing, and the
  run doesn't go on filling it afterward.
- **Proved:** A file is linked or continued only after its copy was found not to be the original
  itself.
- **Checked at run time:** Any write outside the store is denied. The limits go by position, so they
  also let `drop` write at its second NAME, taken as a path. It never uses a NAME that way.
- **Only tested:** That earlier bytes, modes and times do stay the same, that the locks keep two runs
  apart, and that a source inside the store is refused.

### An edit isn't missed because its timestamp looks the same
- **Proved:** The rule for trusting timestamps never accepts a file that was written after its
  capture began, even in the same tick. That's for a disk that records the write, with a tick of up
  to 2 s and a clock that's at most 1 s behind and isn't set back. Nor does it accept one that was
  reported open for writing.
- **Proved:** A capture's time is read before the file's timestamps are, and a file that's read is
  recorded with that capture. A file is linked or continued unread only if the rule accepts its
  recorded capture, and otherwise only after a comparison has matched.
- **Proved:** Comparing two files of one size, which hold still, finds a difference in any byte.
- **Only tested:** Saving the captures and reading them back, going on without a record that can't be
  read, and looking for a copy in the right folder.

### No file is kept half old and half new
- **Proved:** A copy succeeds only if the source's size and times are the same afterward as when it
  was opened, and for a file that had just been changed, only if a second reading matches too. If
  the source holds still, every byte is written where it came from, apart from zeros that are left
  as holes.
- **Proved:** A file that's read after it was noted as caught is kept only if, after a wait of a second
  that follows any copying, it still has the same size and times and its bytes match again. No other
  file gets that wait. The rule for retries gives a changing file three seconds.
- **Only tested:** Noting a file as caught, removing a copy that failed those checks, and timing the
  tries.

### A snapshot that's listed as complete is whole
- **Proved:** A snapshot is named partial, and `make` exits with 3 in place of 0, exactly when
  something was reported as left out.
- **Proved:** If nothing was left out, each file, folder and symbolic link that a folder had when it
  was opened was added, unless it's the store itself or had gone by a later listing. Each folder that
  wasn't deleted was listed again, and its new names were tried.
- **Proved:** A snapshot gets its name, and a checkpoint is saved, only after a sync has succeeded.
- **Proved:** It gets its name only after the check for deletions has passed, and that comes after the
  sync and the saving of its record.
- **Proved:** No row of the listing calls the unfinished tree or a `.partial` folder complete.
- **Only tested:** That the check for deletions knows of every entry, and notices each that has gone.
- **Only tested:** That the last look gets to every folder and finds what was moved there, that
  listing again finds a renamed file, noticing a folder that was replaced, keeping apart names that
  the store takes for one, going on after a name or an ACL that it refuses, continuing an
  interrupted snapshot, syncing the right folder, printing the rows, and that a finished snapshot
  really matches the source. A simulated disk tries kills, power cuts, failed syncs, a full disk,
  short names and a failure of each call in turn.

### An unchanged file takes no more space
- **Proved:** The rule for timestamps accepts a file that had been at rest for 4 s, had no writer and
  has the same size, times and identity. A comparison finds no difference in an exact copy. Where the
  last snapshot's folder was found, a file is copied only if no exact copy of it was found there, or
  the link was refused.
- **Only tested:** Choosing the last snapshot, finding its folders and files, and recognizing a copy
  that has the right size and attributes. So it isn't proved that an unchanged file does get linked.

### ALONE is what deleting a snapshot frees
- **Proved:** Among the entries that were found, TOTAL counts each stored file once, and ALONE counts
  it once if all its names were found, and otherwise not at all.
- **Only tested:** Finding the entries, and printing the sums. The listing is checked against a
  model, and against `du` before and after a real deletion.

### A copy is no more open than its original
- **Proved:** The mode that's chosen for a copy has no set-ID bit for an owner or group that wasn't
  kept, and no bit for the group or others that the original lacks. The ACLs that are chosen are the
  original's. If those can't be kept, there are none, and the mode lets in only the owner.
- **Proved:** The rule for a folder that has been looked at twice gives others no bit that it lacked
  at either look, and makes it private if its group or its access ACL has changed.
- **Proved:** A file or folder is finished only once the system has accepted the owner, then the ACLs,
  and then the mode and time that were asked for. If it refuses the ACLs, they're removed and the mode
  lets in only the owner. An earlier copy counts as a match only if its own ACL was read, and is the
  one that's wanted.
- **Only tested:** That each entry ends up with its own original's attributes, that the rule is
  applied to every folder above an entry after that's captured, reading and recording ACLs, finding out whether the store has them, that a
  private entry stays private while it's copied, and that a new store is private. A store without
  ACLs and a group that can't be kept are only simulated.

### The ACLs in earlier snapshots are left alone
- **Checked by the compiler:** `make` sets ACLs only on the unfinished tree's folders, on files that
  have just been created, and in `.linksnap`, by the functions of rule 1.
- **Only tested:** That earlier ACLs do stay the same.

### Dropping leaves the snapshots that stay alone
- **Checked by the compiler:** Deleting only removes names, syncs, and sets attributes in one place,
  to get into a read-only folder. `make` never deletes a snapshot.
- **Checked on every call:** The folder that's deleted has a dropping snapshot's name.
- **Proved:** A mode is only set on an entry that was found to be a folder, and only adds the owner's
  rights.
- **Proved:** The plan of what goes is made after the store is opened for this run alone, and only a
  snapshot in the plan is renamed. A request that's refused deletes nothing.
- **Proved:** The plan for `drop` has exactly the finished snapshots that were named, and leaves a
  complete one if there was one. The plan for `prune` has only snapshots that no rule keeps, and
  never the newest complete one or the one that `make` was found to share with.
- **Proved:** Given each snapshot's day, week or month, a rule picks exactly the newest in each of
  the N latest.
- **Only tested:** Working out those periods and combining the rules, which are checked against a
  model. Also finding the snapshot that `make` shares with, the locks, following no link, stopping at
  a mount, and that what stays really is the same.

### A partly deleted snapshot isn't listed as complete or partial
- **Proved:** A snapshot is deleted only after its rename to `NAME.dropping` has succeeded. Each
  deletion, also of one that an earlier run left, begins with a sync that has to succeed.
- **Proved:** No row calls a `.dropping` folder complete or partial. A row is only called that if
  the store still had its name after the finished snapshots were measured.
- **Only tested:** Syncing the right folder. A simulated disk tries kills, power cuts, failed syncs
  and a failure of each call in turn, and a script kills a real run.

### What's reported as freed comes back
- **Proved:** A dry run never calls the code that changes a disk. It adds up the entries that it
  finds as rule 6 does.
- **Only tested:** That a real run, which counts each file as its last name goes, gets the same sum,
  and that this is what comes back, even after a failure. Both are checked on generated links, and
  against `du`. A full disk and a mount are only simulated.

### A run that prints `unchanged` leaves the snapshots and the listing alone
- **Checked by the compiler:** Comparing only reads. The rest of the check syncs the store, and
  otherwise writes only in `.linksnap`.
- **Proved:** A run that skips the snapshot has neither started an unfinished tree nor named one.
- **Only tested:** That the snapshots and the listing do stay the same, also after a kill, a power
  cut or a failed call, and that the locks keep other runs out.

### A snapshot is only skipped if it would be no different
- **Proved:** A snapshot is skipped only on request, only if the last is complete and no unfinished
  one was found, and only after a comparison has found no difference. If it finds none, the snapshot
  is skipped.
- **Proved:** A folder counts as the same only if its copy has the expected attributes and no name
  that the source lacks, and each name in the source was found to be the same or isn't copied.
- **Proved:** A file counts as the same only if its copy has its size and the expected attributes, and
  either rule 2 trusts its timestamps or its bytes have matched. A new capture is taken for the record
  only after such a match.
- **Only tested:** That the expected attributes (mode, ACLs, owner and time) are those that a new
  snapshot would have, and reading those of a folder's copy. Also comparing symbolic links, noticing
  that an entry has become a pipe or the like, pairing each entry with its own copy, saving the new
  captures, and that a source that hasn't changed does get `unchanged`.

### Useless leftovers don't keep the store full
- **Proved:** A run only fills the tree after it has been through the leftovers.
- **Only tested:** Which leftovers and records go, and which stay. Drawn cases are run on a simulated
  disk that has just the room that the snapshot needs.

The scripts in test/ run the built program on a real disk. A run by a user other than root is tested
in simulation, and by the scripts only when such a user runs them.
