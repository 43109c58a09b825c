// What a tester says about a call.
import time
import ./coverage { Outcome }

pub type Note = Text where it.char_count() <= 200, "Keep the note to 200 characters."

pub data TestCall { outcome: Outcome, day: time.Date, note: Note = "" }

// The server doesn't know the town's time zone, and no zone is more than 14 hours ahead of UTC.
pub fn has_begun(day: time.Date, now: Moment) -> Bool { day.start_of_day() <= now + 14h }
