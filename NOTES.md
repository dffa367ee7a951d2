# Notes

## Open questions
- **What if a file never stops changing, or can't be read?** The spec only says that changing files
  are retried. Waiting for one would mean no snapshot at all, and a copy might be torn. So it's left
  out, and the snapshot is kept under a name that ends in `.partial`, and isn't listed as complete.
- **How long is a clock tick?** Linux doesn't say what a disk's is. We assume at most 2 seconds
  (FAT's), on a clock that is at most 1 second behind this machine's. A file server whose clock is
  further behind than that can hide an edit made in the same tick as a capture.

## Rules that must always hold
1. Making a snapshot never changes the bytes, modes or modification times in an earlier one, and
   never changes my source folder.
2. An edit is never missed because its timestamp looks the same. A file that was modified in the
   same clock tick as its last capture is compared by content.
3. A file that was caught changing is never kept half old and half new.
4. A snapshot that's listed as complete has all my files, even after a kill, a power cut or a full
   disk. An unfinished one is never listed as complete, and the next run continues it.
5. I don't pay again for a file that hasn't changed since the last snapshot.
6. The space that's listed for a snapshot alone is what I get back by deleting it.
