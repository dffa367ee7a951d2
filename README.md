# linksnap

Makes dated copies of a folder on Linux. Each is an ordinary folder, and a file that hasn't changed
since the last one is a hard link to it, so it takes no more space.

Build it with `stet release -o out/linksnap`, and put out/ on your PATH.

    $ mkdir work && head -c 5M /dev/urandom > work/film && echo draft > work/notes
    $ linksnap make work store
    2027-01-06T093000Z: 2 copied (5.0 MiB), 0 linked (0 compared)
    $ echo final > work/notes
    $ linksnap make work store
    2027-01-06T093001Z: 1 copied (6 B), 1 linked (1 compared)
    $ linksnap list store
    SNAPSHOT            STATE     FILES    TOTAL    ALONE
    2027-01-06T093000Z  complete      2  5.0 MiB  8.0 KiB
    2027-01-06T093001Z  complete      2  5.0 MiB  8.0 KiB

Dates are in UTC. "Compared" files had timestamps that proved nothing, so their bytes were read.
TOTAL is the space that a snapshot would take by itself, and ALONE is what deleting it would free.
`list --bytes` prints exact sizes.

| State | Its folder in the store | Meaning |
|-|-|-|
| complete | `DATE` | It has every file, folder and symbolic link, and is on the disk. |
| partial | `DATE.partial` | It lacks what couldn't be read, or changed in each of five tries. `make` names those. |
| unfinished | `.linksnap-unfinished` | A run is under way, or was interrupted. The next `make` continues it. |

The exit code is 0 for success, 1 for a failure, 2 for a wrong command line, and 3 for a partial
snapshot or a listing with figures missing.

To restore, copy files out with `cp -a`. To drop a snapshot, use `rm -rf`, after
`find SNAPSHOT -type d -exec chmod u+w {} +` if it has read-only folders. **Don't edit or chmod a file
inside a snapshot,** since that changes every snapshot that shares it.

The store has to be on a disk with hard links, Unix modes and times as fine as the source's. Bytes,
modes and modification times are kept, and owners as far as the user may set them. ACLs and extended
attributes aren't, so a file's group gets what its ACL's mask allowed. NOTES.md has the finer rules.

On a small virtual machine, a run over a million unchanged files took 13 s and 410 MB of memory.

## What's proved
- The rule for trusting timestamps never accepts a file that was written after its capture began,
  even in the same tick. That's for a disk that records the write, with a tick of up to 2 s and a
  clock at most 1 s behind. The rule does accept a file that had been at rest for 4 s, had no writer
  and has the same size, times and identity.
- A file is linked or continued unread only if that rule accepts its recorded capture. Any other is
  linked only after a comparison has matched. The comparison itself, and recording the right
  capture, are only tested.
- A copy succeeds only if a check of the source's timestamps passes afterward, and for a fresh file
  a second reading too. That those checks catch a change is only tested.
- A snapshot is renamed to its date, and a checkpoint is saved, only after a sync has succeeded.
- The mode that's chosen for a copy has no set-ID bit for an owner or group that wasn't kept, and no
  bit for the group or others that the original lacks. Applying it is only tested.

The compiler checks that only the twelve functions listed in src/main.stet change the disk. At run
time, the program is denied any write outside the store.

## What's only tested
- Earlier snapshots keep their bytes, modes and times, and unchanged files are shared.
- A snapshot that's listed as complete is whole, and an interrupted one is continued. A simulated
  disk tries kills, power cuts, failed syncs, a full disk and a second run at the same time.
- A file that's edited at any step of its copy is kept whole, and a snapshot with gaps is marked
  partial.
- The listed sizes, against a model and against `du` before and after a real deletion.

The scripts in test/ run the built program on a real disk. A run by a user other than root is tested
in simulation, and by the scripts only when such a user runs them.
