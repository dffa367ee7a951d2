// Decides when an entry that changed while it was being added is tried again.
import ./troubles { Trouble }

// How long to wait before each new try at a folder or a link that was caught changing.
const retry_delays = [20ms, 200ms, 500ms, 1s]

// A file that was caught changing is tried again at this interval, until this much time has passed.
const file_retry_delay = 50ms
const file_retry_time = 3s

// Returns how long to wait before another try at an entry, or none if it's to be left out.
// `elapsed` is the time since the first try failed.
pub fn next_delay(trouble: Trouble, is_file: Bool, retries: Size, elapsed: Duration) -> Duration? {
  claim (result is not none)
    == (trouble.is_change() and if is_file { elapsed < 3s } else { retries + 1 < 5 })

  if not trouble.is_change() { return none }
  if not is_file { return retry_delays.get(retries) }
  if elapsed < file_retry_time { file_retry_delay } else { none }
}
