// Decides when a file's timestamps prove that it hasn't changed.
import system { FileTime }
import unix { Metadata }
import ./acls { Acl }

// What the disk says about a file without its being read. `changed` is the time of the last change
// of any kind, which can't be set back as `modified` can.
pub data Stamp { device: Int, inode: Int, size: Int, modified: FileTime, changed: FileTime }

pub fn of(metadata: Metadata) -> Stamp {
  // A stamp moves if the file is replaced, or its size or either of its times changes.
  claim (result.device, result.inode, result.size)
    == (metadata.device, metadata.inode, metadata.size)
  claim result.modified == metadata.modified and result.changed == metadata.changed

  Stamp {
    device: metadata.device,
    inode: metadata.inode,
    size: metadata.size,
    modified: metadata.modified,
    changed: metadata.changed,
  }
}

// One reading of a file's bytes. `began` is from just before the stamp was taken. `had_writer` says
// that some program was seen to have the file open for writing, and so could change it through a
// memory map without moving its timestamps. A change to its `acl` moves the stamp too. That's none
// in a record from before ACLs were kept.
pub data Capture { stamp: Stamp, began: Moment, had_writer: Bool, acl: Acl? = none }

// The coarsest tick of a disk's clock is 2 seconds. The third is for a clock that lags behind ours.
const fresh_seconds = 3

// Whether any later write to the file is sure to change its stamp.
pub fn Capture.is_settled(self) -> Bool {
  latest = max(@stamp.modified.seconds, @stamp.changed.seconds)
  not @had_writer and latest < @began.ms().floor_div(1000) - fresh_seconds
}

// The second that a disk records for a write, if its clock lags by `lag_ms` and moves in steps of
// `tick_ms`.
spec fn recorded_second(write_ms: Int, lag_ms: Int, tick_ms: Int) -> Int {
  (write_ms - lag_ms - (write_ms - lag_ms).floor_mod(tick_ms)).floor_div(1000)
}

// Returns true if a file whose stamp is now `current` still has the bytes that were captured. If it
// returns false, the file has to be compared by content.
pub fn Capture.proves_unchanged(self, current: Stamp) -> Bool {
  claim if result { current == @stamp and not @had_writer }

  // A write that came after the capture began is never missed, even in the same tick, and even if
  // only one of the two times records it.
  claim every write_ms: Int, lag_ms: Int, tick_ms: Int {
    if write_ms >= @began.ms() and lag_ms <= 1000 and 1 <= tick_ms <= 2000 {
      if current.changed.seconds == recorded_second(write_ms, lag_ms, tick_ms)
          or current.modified.seconds == recorded_second(write_ms, lag_ms, tick_ms) {
        not result
      }
    }
  }

  // A file that had been left alone for four seconds needn't be read again.
  claim if current == @stamp
      and not @had_writer
      and (max(current.modified.seconds, current.changed.seconds) + 4) * 1000 <= @began.ms() {
    result
  }

  current == @stamp and @is_settled()
}

test "only an old stamp proves anything" {
  old_time = FileTime.from_seconds(96, 999_999_999)
  stamp = Stamp { device: 1, inode: 2, size: 3, modified: old_time, changed: old_time }
  capture = Capture { stamp, began: Moment.from_seconds(100), had_writer: false }
  expect capture.proves_unchanged(stamp)
  expect not capture.proves_unchanged(Stamp { ..stamp, inode: 4 })
  expect not Capture { ..capture, had_writer: true }.proves_unchanged(stamp)

  time = FileTime.from_seconds(each(97, 100, Int.max_value()))
  fresh = each(Stamp { ..stamp, modified: time }, Stamp { ..stamp, changed: time })
  expect not Capture { ..capture, stamp: fresh }.proves_unchanged(fresh)
}
