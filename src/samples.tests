// Short ways to write the values that tests need.
import ./lab_time { Time }
import ./materials { FourPlaces, Material, SetCelsius, SetSize }
import ./names { Name }
import ./oven_log { Celsius, Reading }
import ./series { Series }
import ./sets { Finding }
import ./strips { Move, Outcome, Purpose, Test }
import ./study { Study }

// Its strengths can be read as percentages.
pub const plastic = Material {
  unaged_strength: 100,
  fails_at_percent: 50,
  service_c: 60,
  activation_kj: 100,
}

// This many hours into 2026.
pub fn hour(hours: Int) -> Time { Time { seconds: 1_767_225_600 + hours * 3600 } }

// A time such as "08 16:00" in January 2026, whose 4th is a Sunday.
pub fn january(day_and_time: Str) -> Time {
  Time.read("2026-01-{day_and_time}") else panic("it's a time")
}

pub fn reading(at: Int, celsius: Celsius) -> Reading { Reading { time: hour(at), celsius } }

pub fn new_study() -> Study {
  var study = Study.new()
  _ = study.set_material("PP", plastic)
  study
}

// These strips are to be aged at 120 °C, and went into oven A at this hour. It has no log yet.
pub fn loaded_study(strips: [Str], at: Int = 0) -> Study {
  var study = new_study()
  for strip in strips {
    add_strip(edit study, strip, 120)
    move(edit study, strip, at, "A")
  }

  study
}

pub fn add_strip(edit study: Study, name: Name, aging_c: SetCelsius) {
  _ = study.add_strip(name, Purpose { material: "PP", aging_c, final_test: none })
}

pub fn add_reserved_strip(edit study: Study, name: Name, aging_c: SetCelsius, until: Int) {
  _ = study.add_strip(name, Purpose { material: "PP", aging_c, final_test: hour(until).date() })
}

// Removes the strip, and tests it at once.
pub fn record(edit study: Study, strip: Name, at: Int, outcome: Outcome) {
  move(edit study, strip, at, none)
  _ = study.add_test(strip, Test { time: hour(at), outcome })
}

pub fn move(edit study: Study, strip: Name, at: Int, oven: Name?) {
  _ = study.add_moves(strip, [Move { time: hour(at), oven }])
}

// A reading each hour, including the first and the last.
pub fn add_log(edit study: Study, oven: Name, first: Int, last: Int, celsius: Celsius) {
  _ = study.add_readings(oven, List.filled_by(last - first + 1, i => reading(first + i, celsius)))
}

pub fn in_sets(series: Series, set_size: SetSize) -> Series {
  Series { ..series, material: Material { ..series.material, set_size } }
}

// Each result is the hours of exposure, and the strength.
pub fn series_with(aging_c: SetCelsius, results: [(Int, Int)]) -> Series {
  findings = results.map(((hours, strength)) => {
    Finding { strip: "S{hours}", hours: F64(hours), strength: FourPlaces.units(strength * 10_000) }
  })

  Series { name: "PP", material: plastic, aging_c, findings, findings_if_hot: findings }
}

// A series that's measured as failing at just these hours, in the middle of its bracket.
pub fn failing_at(aging_c: SetCelsius, hours: Int, give_or_take: Int = 1) -> Series {
  series_with(aging_c, [(hours - give_or_take, 60), (hours + give_or_take, 40)])
}
