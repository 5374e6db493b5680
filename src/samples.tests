// Short ways to write the values that tests need.
import ./lab_time { Time }

// This many hours into 2026.
pub fn hour(hours: Int) -> Time { Time { seconds: 1_767_225_600 + hours * 3600 } }
