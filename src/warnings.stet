// Finds what the lab should look into before it trusts the report.
import ./exposure { exposure }
import ./lab_time { Time }
import ./names { Name }
import ./plan { tolerance_c }
import ./strips { Strip }
import ./study { Study }

// A log that's further behind than this makes the plan's times a guess.
const stale_seconds = 24 * 3600

// Each message has the strips that it's about.
pub type Warnings = Map<Text, List<Name>>

pub fn warnings(study: Study, now: Time) -> Warnings {
  var found = Map<Text, List<Name>>()
  for name, strip in study.strips {
    if strip.test?.outcome == :spoiled { continue }
    for message in about_place(study, strip, now) + about_history(study, strip, now) {
      found.get_or_insert(message, []).push(name)
    }
  }

  found
}

fn about_place(study: Study, strip: Strip, now: Time) -> List<Text> {
  oven = strip.oven() else {
    is_waiting = strip.purpose.final_test is some(day)
      and strip.test is none
      and (now.date() < day or strip.moves.is_empty())
    return if is_waiting { ["These are reserved, but aren't aging in an oven"] } else { [] }
  }

  reading = study.last_reading(oven) else return ["Oven {oven} has no log yet"]
  var messages = List<Text>()
  if now.seconds - reading.time.seconds > stale_seconds {
    messages.push(
      "Oven {oven}'s log ends at {reading.time.to_minute()}, so add the rest before pulling"
    )
  }

  aging_c = strip.purpose.aging_c
  if (reading.celsius - F64(aging_c)).abs() > tolerance_c {
    messages.push(
      "Oven {oven} last read {reading.celsius.to_fixed(1)} °C, but the plan needs {aging_c} °C"
    )
  }

  messages
}

fn about_history(study: Study, strip: Strip, now: Time) -> List<Text> {
  earned = exposure(study, strip, now)

  // An oven that has broken down may never log again, so the lab has to be told.
  var messages = earned.awaited_logs.map(oven => {
    "Oven {oven}'s log must reach the time that these left it, or their results won't count"
  })

  if strip.test is not none and not earned.is_aged() and not earned.is_awaiting_log() {
    messages.push("These earned no exposure, so their results don't count")
  }

  if strip.has_stray_removal() {
    messages.push("These have a removal with no loading, so add that or withdraw the removal")
  }

  if earned.gap_seconds >= 60 {
    messages.push(
      "Gaps in the logs earned nothing for {(F64(earned.gap_seconds) / 3600.0).to_fixed(1)} h"
    )
  }

  // The extra aging is credited, but only by the assumed activation energy, and it may be a glitch.
  if earned.peak_c is some(peak) and peak > F64(strip.purpose.aging_c) + tolerance_c {
    messages.push("Overheated, to {peak.to_fixed(1)} °C")
  }

  messages
}
