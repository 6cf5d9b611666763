// How large an export from the order system may be. The page tests a file's size before reading it.
import calls

pub const max_rows = 10_000
pub const max_bytes = 5_000_000

pub fn check_size(bytes: Int) {
  if bytes > max_bytes { fail calls.invalid("That file is larger than 5 MB.") }
}
