// Short ways to write the values that tests need.
import ./lab_time { Time }
import ./oven_log { Celsius, Reading }

// This many hours into 2026.
pub fn hour(hours: Int) -> Time { Time { seconds: 1_767_225_600 + hours * 3600 } }

pub fn reading(at: Int, celsius: Celsius) -> Reading { Reading { time: hour(at), celsius } }
