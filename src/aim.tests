import ./samples { series_with }

// The aim at 120 °C, given its own results and those at 130 °C, where aging is 2.136 times as fast.
fn next(own: [(Int, Int)], at_130: [(Int, Int)]? = none, sets_left: Int = 5) -> Text {
  hotter: List<Series> = if at_130 is some(results) { [series_with(130, results)] } else { [] }
  chosen = aim(series_with(120, own), hotter, sets_left) else return "done"
  "{chosen.hours.round()} {chosen.reason.name}"
}

test "with nothing to go on, the steps grow as the strips run out" {
  expect next([]) == "96 first_look"
  expect next([(100, 99)]) == "200 searching"
  expect next([(100, 99)], sets_left: 2) == "300 searching"
  expect next([(100, 99)], sets_left: 1) == "400 last_strip"
}

test "a cooler oven waits for as long as the hotter one's strips have lasted" {
  expect next([], []) == "205 first_look"
  expect next([], [(1000, 99)]) == "2136 first_look"
  expect next([(100, 99)], [(1000, 99)]) == "2136 searching"
}

test "a strip that was tested early doesn't bring the search forward" {
  expect next([(2, 100)]) == "96 searching"
  expect next([], [(2, 100)]) == "205 first_look"
}

test "a hotter oven's early failure brings the search forward, even once it's been outlasted" {
  expect next([(50, 100)], [(18, 60), (22, 40)]) == "100 searching"
}

test "a hotter oven's failure is approached from below, and then stepped over" {
  fails_at_1000 = [(900, 60), (1100, 40)]
  expect next([], fails_at_1000) == "1281 before_failure"
  expect next([(1281, 95)], fails_at_1000) == "1922 before_failure"
  expect next([(1281, 95)], fails_at_1000, 2) == "2349 after_failure"
  expect next([(1281, 95)], fails_at_1000, 1) == "3738 last_strip"
  expect next([(1922, 95)], fails_at_1000) == "2403 after_failure"
  expect next([(2403, 95)], fails_at_1000) == "4806 searching"
}

test "a series' own loss of strength is followed" {
  expect next([(100, 75)]) == "180 before_failure"
  expect next([(100, 75)], [(900, 60), (1100, 40)]) == "180 before_failure"
}

test "after a failure, only younger strips are of use" {
  expect next([(300, 20)]) == "100 earlier"
  expect next([(100, 90), (300, 20)]) == "200 narrowing"
  expect next([(100, 55), (125, 45)]) == "done"
}

test "where results disagree, the stretch whose ends are in the greater ratio is narrowed" {
  expect next([(100, 90), (190, 49), (200, 51), (300, 20)]) == "145 narrowing"
  expect next([(100, 90), (140, 49), (200, 51), (300, 20)]) == "250 narrowing"
  expect next([(100, 90), (125, 49), (200, 51), (252, 20)]) == "226 narrowing"
  expect next([(100, 90), (126, 49), (200, 51), (250, 20)]) == "113 narrowing"
  expect next([(100, 90), (125, 49), (200, 51), (250, 20)]) == "done"
  expect next([(100, 90), (200, 49), (200, 51), (250, 20)]) == "150 narrowing"
}

test "of two stretches that tie, the earlier is narrowed, however the exposures are rounded" {
  var series = series_with(120, [(10, 90), (30, 49), (50, 51), (150, 20)])
  scale = 1.0 + F64(each(0..60)) / 60.0
  for edit finding in series.findings { finding.hours *= scale }
  expect aim(series, [], 1) is some(chosen) and chosen.hours < 30.0 * scale
}

// Each result is the seconds of exposure, and the strength.
fn aim_after(results: [(Int, Int)]) -> Aim? {
  var series = series_with(120, results)
  for edit finding in series.findings { finding.hours /= 3600.0 }
  aim(series, [], 1)
}

fn is_finished(results: [(Int, Int)]) -> Bool { aim_after(results) is none }

test "a stretch of just 25% is finished, and one that's a second longer isn't" {
  start = each(1500..2100) * 4 * 60
  extra = each(0, 1)
  end = start / 4 * 5 + extra
  expect is_finished([(start, 60), (end, 40)]) == (extra == 0)

  // Where results disagree, that goes for the earlier stretch and for the later one.
  expect is_finished([(start, 60), (end, 40), (end, 60), (end + 600, 40)]) == (extra == 0)
  expect is_finished([(start - 600, 60), (start, 40), (start, 60), (end, 40)]) == (extra == 0)
}

test "a strip that's just 25% past the start of a stretch serves, but not a second later" {
  start = each(1500..2100) * 4 * 60
  target = aim_after([(start, 60), (start / 10 * 13, 40)]) else panic("it's too wide")
  oldest = start / 4 * 5
  expect F64(oldest) / 3600.0 <= target.latest < F64(oldest + 1) / 3600.0
}

type Age = Int where 1 <= it <= 100_000
type Left = Int where 0 <= it <= 110

test "a strip is never spent where a result already stands" (
  own: List<(Age, Left)>,
  hot: List<(Age, Left)>,
  sets_left: u8,
) {
  series = series_with(120, own.map(((age, left)) => (Int(age), Int(left))))
  hotter = series_with(130, hot.map(((age, left)) => (Int(age), Int(left))))
  chosen = aim(series, [hotter], sets_left) else return
  expect 0.0 < chosen.earliest <= chosen.hours <= chosen.latest
  expect not series.findings.any(finding => chosen.earliest <= finding.hours <= chosen.latest)
}

// Strips that have lost too little to say anything of when the material fails.
type Sound = Int where 85 <= it <= 110

fn hours_aimed_at(own: [(Age, Sound)], hot: [(Age, Sound)], sets_left: Int) -> F64 {
  series = series_with(120, own.map(((age, left)) => (Int(age), Int(left))))
  hotter = series_with(130, hot.map(((age, left)) => (Int(age), Int(left))))
  aim(series, [hotter], sets_left)?.hours else panic("nothing has failed")
}

test "while every strip is sound, one more result never brings a pull forward" (
  own: List<(Age, Sound)>,
  hot: List<(Age, Sound)>,
  another: (Age, Sound),
  sets_left: u8,
) {
  without = hours_aimed_at(own, hot, sets_left)
  expect hours_aimed_at(own + [another], hot, sets_left) >= without
  expect hours_aimed_at(own, hot + [another], sets_left) >= without
}
