// The failure for an input file that can't be used at all.
import ./terms { Unreadable }

pub data Invalid { message: Text }

// Begins the message of any failure with the place that it's about.
pub fn about<T: Owned>(place: Str, work: fn() -> T fails Invalid) -> T {
  work() catch e { fail Invalid { message: "{place}: {e.message}" } }
}

// An unreadable cell blocks one part, but an unreadable setting spoils the whole file.
pub fn reading<T: Owned>(setting: Str, read_setting: fn() -> T fails Unreadable) -> T {
  read_setting() catch e { fail Invalid { message: "\"{setting}\" {e.reason}" } }
}
