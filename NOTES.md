# Notes

## Rules that must always hold
1. Making or dropping snapshots never changes the names, bytes, modes, ACLs or modification times in
   one that stays. Making one never changes my source folder.
2. An edit is never missed because its timestamp looks the same. A file that was modified in the
   same clock tick as its last capture is compared by content.
3. A file that was caught changing is never kept half old and half new. It's kept only after it has
   held still for a second, and other files wait for nothing.
4. A snapshot that's listed as complete has all my files, even after a kill, a power cut or a full
   disk. An unfinished one is never listed as complete, and a partly deleted one never as complete
   or partial.
5. I don't pay again for a file that hasn't changed since the last snapshot.
6. The space that's listed for a snapshot alone, or is reported as freed, also by a dry run, is what
   I get back.
7. Owners aside, nobody can read or write a copy unless its original's mode and ACL let them, and
   nobody reaches a copy if the source always kept them from its original.
8. `make --if-changed` adds no snapshot only if a new one would be no different from the last, which
   is complete, and no unfinished one is waiting. It then leaves every snapshot, and what `list`
   shows, as it was.
9. The next run continues an interrupted one. What it can't use of that never takes room that the
   new snapshot needs.

## Other rules

### Noticing a change
- A clock tick is taken to be at most 2 seconds (FAT's), on a clock that's at most 1 second behind
  this machine's. A file server that's further behind can hide an edit in the same tick as a capture.
- A file is fresh if its modification or change time is in the 3 seconds before its capture, counted
  in whole seconds, or is later. So a file that's dated in the future is compared at every run.
- A file that was open for writing when it was captured is compared next time, since a memory map
  can change it unseen. Linux only tells root and the file's owner that, and only on a local disk.
- No run compares every file, unless `.linksnap` has been deleted. So an edit that moves no timestamp
  is missed until the file changes again. That happens through a memory map on tmpfs, or through one
  that's already open when Linux won't report writers.

### Sharing files
- Files are shared by path, with the last snapshot only. One that was renamed, or was left out or
  unmounted last time, is copied again. So is one whose earlier copy has the wrong mode, ACL, time or
  owner, or has all the links it can.
- A file that's a hard link to its own earlier copy is copied again, and counts as a change for
  `--if-changed`. A link to the copy of another path isn't noticed, so editing that changes new
  snapshots too.
- An earlier copy that can't be looked up, or read for a comparison, is reported, and the file is
  copied afresh. Decay in a copy isn't looked for, and is shared with later snapshots.

### What's kept and what's left out
- Symbolic links are kept as they are, and never followed. Disks that are mounted in the source are
  included. Pipes, sockets and devices are skipped with a message, and the snapshot is still complete.
- Two hard links in the source become two files. Long runs of zeros become holes.
- An entry whose name, or whose target as a symbolic link, the store refuses is left out, with all
  that's below it. If the store can't tell two names apart, as when it ignores case, one is kept and
  the other is left out.
- A file that's larger than the store allows fails the run. So does a disk that's too full for a
  file's bytes, or for a new entry.
- Each level of folders takes up to three open files. What's too deep for the system's limit on
  those is left out.

### A source that changes during a run
- A snapshot isn't one instant. Each file is captured at its own moment, and one that's deleted
  before then leaves no gap.
- A try at a changing file that's under way when its 3 seconds end goes on, and needs the file to
  hold still while it's read and for a second more. Being caught goes by the path, and counts for
  that run alone, including its check for `--if-changed`.
- Once a folder has been copied it's listed again, and what's new is added. That's repeated while
  names go before the run gets to them, up to four times. A name that's in all five listings and is
  never found is left out. A file that has another name each time is taken to have been deleted.
- The last look removes no names. It doesn't try one that was left out again, or report one twice. A
  folder that it finds but can't list makes the snapshot partial. One that gains names takes its
  original's time and owner from then.
- A folder that's replaced while it's copied is copied again, and has five tries. If the source
  itself is replaced, moved or deleted, the run fails, and the next one continues it.
- A whole snapshot can be called partial. If a folder is replaced while it's copied, and a pipe,
  socket or device that was skipped in the old one is a file in the new, that file is kept, but is
  also reported as left out because "it already exists".

### Owners, modes, ACLs and times
- A copy whose owner can't be kept belongs to the user, and loses its set-user-ID bit. If its group
  can't be kept, it loses set-group-ID, and its group and others get only what both had. If root is
  refused an owner, as on NFS with root_squash, the run fails.
- The owner's entry in a copy's ACL follows its mode, which lets the user read what they copied.
- A folder with only a default ACL counts as having an ACL, so if that can't be kept it's private.
- An ACL that the store refuses counts as one thing left out, at every run. If one of a folder's two
  is refused, it gets neither. A file's private copy is compared each time, and is shared for as long
  as its ACL is refused.
- A folder is looked at before and after it's filled, in the last look, and again if that adds
  anything in or below it. In its copy, others get only what they had at every look. They get nothing
  if its group or its access ACL has changed, or if a look after something was added finds that it
  has been moved or deleted. That doesn't make the snapshot partial.
- If the disk changes a time, as ext4 does one before 1901, the copy has the wrong time and is made
  again at every run, with no message. So `--if-changed` always makes a snapshot then.

### Interrupted runs
- An interrupted run loses the file that it was copying. Those from before its last checkpoint
  (about every 10 seconds) are kept unread, and later ones are compared. If it ended during a sync,
  the later ones are copied again, and if `.linksnap` has been deleted, all are.
- Before a run adds anything, it removes the leftovers and records that it can't use, going by the
  source as it is then. So a leftover that has to be compared is compared twice, and one whose
  original changes later stays until the run gets to it.
- A snapshot has the date at which the run that finished it began. If that's taken, the run waits
  for the next second.

### The store and its records
- A store may be inside the source, and isn't copied. A source inside the store is refused.
- A store is made by one account, whose private records are in `.linksnap`. Deleting them may fail a
  run that's under way.
- A record that's damaged or can't be read, or a folder of them, is taken as deleted. The run removes
  it, or if it can't, renames it to `discarded-N` or reports that too. One that's larger than the
  machine's memory counts as unreadable. It doesn't make `--if-changed` add a snapshot.
- `make`, `prune` and `drop` lock the store's own folder, so they're refused under `flock STORE`. A
  store that can't be locked fails the run.

### Skipping idle snapshots
- `--if-changed` goes by what a new snapshot would hold. So an owner or an ACL that can't be kept
  doesn't count, and a copy that's been given the wrong mode, ACL, time or owner does. So does a
  folder's time, even if only a new pipe or store moved it.
- It looks at each entry once. What changes after that is left for the next run.
- A run that prints `unchanged` doesn't mention pipes, sockets or devices. It records the files that
  it had to compare, so that the next run needn't. If it can't, as on a full disk, it says so and
  still exits with 0.

### Listing and measuring
- During a run, the sizes of `list` and of a dry run may be out of date, and those of `list` may be
  missing. A snapshot that's dropped while it's measured is shown as dropping, or not at all.
- A file counts toward ALONE only if all its names are in that snapshot, so not if the unfinished
  one or a link elsewhere has it too.
- ALONE and what's freed go by the blocks that the disk reports, so a file that's still open, or
  whose blocks the disk shares, comes back later.
- A dry run takes it that everything can be deleted. If it can't read a folder, it reports that and
  prints `?` for the size.

### Dropping
- An N of 2^63 or more is a wrong command line. If a rule is given twice, the later N counts.
- A `drop` that's refused doesn't delete the dropping snapshots either. In a store that has no
  complete snapshot, every partial one may be dropped.
- A partial snapshot is dropped by way of `DATE.partial.dropping`.
- `prune` and `drop` leave the records alone. If they can't read them, they report that, and take
  the newest snapshot for the one that `make` would share with.
- A disk that's mounted in a snapshot isn't entered, and is reported as something that can't be
  deleted.
- A snapshot that can't be wholly deleted gets no line and isn't counted as dropped, but what did go
  counts as freed.
- A disk may be too full even to rename a snapshot. That one is tried again once others have gone. A
  snapshot that can't be renamed is reported, stays whole, and counts as kept.
