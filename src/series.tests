import random
import ./estimate { estimate }
import ./materials { SetSize }
import ./samples {
  add_log, add_strip, hour, in_sets, move, new_study, plastic, reading, record, series_with,
}
import ./strips { Move, Outcome }

fn summary(results: [(Int, Int)], set_size: SetSize = 1) -> Text {
  series = in_sets(series_with(120, results), set_size)
  bounds = match series.failure() {
    :measured(passed, failed) => "{passed.hours} to {failed.hours}"
    :after(passed) => "after {passed.hours}"
    :before(failed) => "before {failed.hours}"
    :unknown => "unknown"
  }

  if estimate(series) is some(hours) { "{bounds}, about {hours.round()}" } else { bounds }
}

expect summary([]) == "unknown"
expect summary([(400, 30), (100, 90), (200, 60), (800, 10)]) == "200 to 400, about 267"

// One side isn't enough, however close it comes.
expect summary([(100, 95)]) == "after 100"
expect summary([(100, 95), (200, 51)]) == "after 200, about 204"
expect summary([(100, 0), (200, 0)]) == "before 100, about 50"

// Exactly at the limit is a failure.
expect summary([(100, 90), (200, 50)]) == "100 to 200, about 200"

// Results that tie or contradict each other aren't the sides of a bracket.
expect summary([(100, 51), (100, 49)]).starts_with("unknown")
expect summary([(100, 40), (200, 90)]) == "unknown"
expect summary([(100, 90), (200, 45), (300, 60)]) == "after 100, about 375"
expect summary([(500, 80), (900, 49), (950, 51), (2000, 20)]) == "500 to 2000, about 935"
expect series_with(120, [(100, 51), (100, 49)]).is_scattered()
expect not series_with(120, [(100, 51), (101, 49)]).is_scattered()

type Age = Int where 1 <= it <= 12
type Left = Int where 0 <= it <= 110

test "the failure is measured if the earliest results pass and the latest fail" (
  results: List<(Age, Left)>,
) {
  series = series_with(120, results.map(((age, left)) => (Int(age), Int(left))))
  ages = results.map(((age, _)) => age)
  is_bracketed = results.size > 0 and results.all(((age, left)) => {
    (age != ages.min() or left > 50) and (age != ages.max() or left <= 50)
  })

  expect (series.failure() is :measured(_, _)) == is_bracketed
  if series.failure() is :measured(passed, failed) {
    expect estimate(series) is some(hours) and passed.hours < hours <= failed.hours
  }
}

fn age_and_test(edit study: Study, strip: Name, oven: Name, hours: Int, outcome: Outcome) {
  add_strip(edit study, strip, 120)
  move(edit study, strip, 0, oven)
  record(edit study, strip, hours, outcome)
}

test "a result counts once its strip's aging has been logged" {
  var study = new_study()
  add_log(edit study, "A", 0, 100, 120.0)
  add_log(edit study, "silent", 90, 100, 120.0)
  age_and_test(edit study, "good", "A", 102, :strength(80))
  age_and_test(edit study, "spoiled", "A", 60, :spoiled)
  age_and_test(edit study, "never logged", "silent", 50, :strength(20))
  age_and_test(edit study, "late", "A", 200, :strength(20))
  add_strip(edit study, "hotter", 130)

  series = series_of(study, "PP", hour(200))
  expect series.map(one => one.aging_c) == [130, 120]
  expect series[1].findings
    == [Finding { strip: "good", hours: 100.0, strength: 80, pending_hours: 2.0 }]
  expect series[1].awaiting_log == ["late"]

  add_log(edit study, "A", 100, 200, 120.0)
  expect series_of(study, "PP", hour(200))[1].failure() is :measured(_, _)
}

// Oven A's hourly readings for 200 hours, within a degree of this temperature.
fn add_drawn_log(edit study: Study, celsius: F64, seed: Int) {
  var rng = random.new(seed)
  readings = List.filled_by(201, at => reading(at, celsius + F64(rng.between(-10, 10)) / 10.0))
  _ = study.add_readings("A", readings)
}

test "a pass and a failure that spent the same minutes in an oven aren't a bracket" {
  // At 590 °C, the exposure is so large that its rounding is far more than a minute.
  var study = new_study()
  add_drawn_log(edit study, each(120.0, 590.0), each(0..20))
  _ = study.set_material("PP", Material { ..plastic, activation_kj: 200 })
  age_and_test(edit study, "pass", "A", 100, :strength(80))
  age_and_test(edit study, "failure", "A", 100, :strength(20))

  // This changes nothing but how that strip's time is added up.
  reloading = Move { time: Time { seconds: hour(90).seconds + 17 * 60 }, oven: "A" }
  _ = study.add_moves(each("pass", "failure"), [reloading])

  series = series_of(study, "PP", hour(200))[0]
  expect series.failure() == :unknown
  expect series.is_scattered()
}

test "a pass and a failure that differ only by time in a cold oven aren't a bracket" {
  var study = new_study()
  add_log(edit study, "A", 0, 99, 120.0)
  add_log(edit study, "A", 100, 124, 25.0)
  age_and_test(edit study, "pass", "A", 100, :strength(80))
  age_and_test(edit study, "failure", "A", 124, :strength(20))
  expect series_of(study, "PP", hour(200))[0].failure() == :unknown
}

test "a strip that only sat in a cold oven isn't the near side of a failure" {
  var study = new_study()
  add_log(edit study, "cold", 0, 1, 25.0)
  add_log(edit study, "A", 0, 96, 120.0)
  age_and_test(edit study, "unaged", "cold", 1, :strength(100))
  age_and_test(edit study, "failure", "A", 96, :strength(20))
  expect series_of(study, "PP", hour(96))[0].failure() is :before(_)
}

test "a pass isn't put before a failure just because its last hours aren't logged yet" {
  var study = new_study()
  add_log(edit study, "A", 0, 100, 120.0)
  add_log(edit study, "B", 0, 101, 120.0)
  age_and_test(edit study, "pass", "A", 102, :strength(55))
  age_and_test(edit study, "failure", "B", 101, :strength(45))
  expect series_of(study, "PP", hour(102))[0].failure() == :unknown
}

test "a set is judged by its mean, and only if it has enough results" {
  at_100: List<(Int, Int)> = [(99, 75), (100, 45), (101, 60)]
  expect summary(at_100 + [(200, 55), (200, 25)], 3) == "100 to 200, about 150"
  expect summary(at_100 + [(200, 55), (200, 25)], 4) == "after 100, about 125"
  expect summary(at_100 + [(50, 0), (200, 0)], 3) == "after 100, about 125"
  expect summary(at_100, 6) == "unknown"

  // Strips that were pulled together aren't the two sides of a failure.
  expect summary([(100, 60), (104, 30)], 2) == "before 102, about 93"
}

test "a mean that's above the limit by less than a strength can show is a pass" {
  var series = in_sets(series_with(120, [(100, 50), (100, 50), (100, 50), (200, 50), (200, 50)]), 3)
  expect series.failure() is :before(_)

  series.findings[0].strength = 50.0001
  expect series.failure() is :measured(_, _) and estimate(series) == 200.0
}

test "thousands of the greatest strengths can be in one set" {
  var series = in_sets(series_with(120, List.filled(10_000, (100, 1_000_000_000))), 10)
  series.material.unaged_strength = 1_000_000_000
  expect series.failure() is :after(set) and set.strength().percent(series.material) == 100.0
}

test "in sets, the failure is measured if the earliest set that counts passes and the latest fails" (
  results: List<(Age, Left)>,
) {
  set_size = each(2, 3, 4)

  // These ages are all over 5% apart, so each has a set of its own.
  var passes = List<Bool>()
  for _, set in results.sorted().group_by(((age, _)) => age) {
    if set.size > set_size / 2 { passes.push(set.sum(((_, left)) => left) > 50 * set.size) }
  }

  series = in_sets(series_with(120, results.map(((age, left)) => (Int(age), Int(left)))), set_size)
  expect (series.failure() is :measured(_, _))
    == (passes.first() == true and passes.last() == false)
}
