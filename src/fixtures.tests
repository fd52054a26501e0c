// Helpers for tests that don't need a server.
import time
import ./units { Day }

pub fn day(text: Str) -> Day { time.Date.read(text) else panic("not a date") }
pub fn moment(text: Str) -> Moment { time.parse(text) else panic("not a time") }
