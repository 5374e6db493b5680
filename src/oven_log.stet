// The temperatures that were measured in one oven.
import json { Json }
import ./lab_time { Time }

// The range keeps out the -999 or 9999 that a logger writes when its sensor fails.
pub type Celsius = F64 where -50.0 <= it <= 600.0, "must be -50 to 600"

pub data Reading { time: Time, celsius: Celsius }

pub type OvenLog { pub readonly readings: List<Reading> = [] }
  claim every i in 1..@readings.size { @readings[i - 1].time < @readings[i].time }

pub OvenLog is Json

// The oven was said to have two temperatures at once. This is the one that was given later.
pub data ReadingDiffers { reading: Reading }

pub fn OvenLog.new() -> OvenLog { OvenLog {} }

// Returns how many were new. They may be in any order, and may overlap the log or fill its gaps.
pub fn OvenLog.add(edit self, readings: [Reading]) -> Int {
  // The log gains just these readings, and loses none.
  claim if succeeds {
    every reading in old @readings + readings { @readings.has(reading) }
  }

  claim every reading in @readings { (old @readings).has(reading) or readings.has(reading) }

  var merged = List<Reading>()
  in_order = (@readings + readings).sorted_by(reading => reading.time.seconds)
  for at, reading in in_order {
    invariant every done in in_order[..at] { merged.has(done) }
    invariant every kept in merged { in_order[..at].has(kept) }

    if merged.last() is some(previous) and previous.time >= reading.time {
      if previous.celsius != reading.celsius { fail ReadingDiffers { reading } }
    } else {
      merged.push(reading)
    }
  }

  added = merged.size - @readings.size
  @readings = merged
  added
}

pub fn OvenLog.has(self, reading: Reading) -> Bool {
  @readings.get(@readings.partition_point(other => other.time < reading.time)) == reading
}

// Drops the readings at these times, and returns how many there were.
pub fn OvenLog.withdraw(edit self, times: Set<Time>) -> Int {
  size_before = @readings.size
  @readings.retain(reading => not times.has(reading.time))
  size_before - @readings.size
}
