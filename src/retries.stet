// Decides when an entry that changed while it was being added is tried again.
import tasks
import ./troubles { Trouble }

// At a path that's on the watchlist, tries come at this interval until this much time has passed.
const watched_delay = 50ms
const watched_time = 3s

// At any other, what changed was a folder or a link. These are the waits before its new tries.
const other_delays = [20ms, 200ms, 500ms, 1s]

// The new tries that one entry has had.
pub type Retries { count: Size, first_failure: MonotonicTime? }

pub fn Retries.new() -> Retries { Retries { count: 0, first_failure: none } }

// Call this after a try has failed. Returns false at once if the entry is to be left out.
pub fn Retries.wait_for_next(edit self, trouble: Trouble, is_watched: Bool) -> Bool {
  now = Clock.monotonic()
  since = @first_failure else now
  @first_failure = since
  delay = retry_delay(trouble, is_watched, @count, now - since) else return false
  _ = tasks.sleep(delay)
  @count += 1
  true
}

// Returns how long to wait before another try at an entry, or none if it's to be left out.
// `elapsed` is the time since the first try failed.
fn retry_delay(trouble: Trouble, is_watched: Bool, retries: Size, elapsed: Duration) -> Duration? {
  claim (result is not none)
    == (trouble.is_change() and if is_watched { elapsed < 3s } else { retries + 1 < 5 })

  if not trouble.is_change() { return none }
  if not is_watched { return other_delays.get(retries) }
  if elapsed < watched_time { watched_delay } else { none }
}
