import ./samples { failing_at, series_with }

fn at_60(sources: [Series]) -> Forecast { forecast(sources, 60) else panic("there's evidence") }

expect forecast([], 60) is none
expect forecast([series_with(120, [])], 60) is none

test "measured series are fitted, whatever energy was assumed" {
  // The expected numbers come from Python's statistics.linear_regression.
  life = at_60([
    failing_at(140, 300, give_or_take: 30),
    failing_at(125, 800, give_or_take: 80),
    failing_at(110, 2100, give_or_take: 210),
    series_with(95, [(100, 99)]),
  ])
  expect life.hours.round() == 118615.0
  expect life.basis is :fit(3, kj, low, high)
    and kj.to_fixed(1) == "85.3"
    and low.round() == 68565.0
    and high.round() == 203148.0
}

test "with less evidence, the assumed energy is used" {
  factor = speed(100, 120.0, 60.0)
  expect at_60([failing_at(120, 1000, give_or_take: 100), series_with(110, [(100, 60)])])
    == Forecast { hours: 1000.0 * factor, basis: :measured(120) }
  expect at_60([series_with(120, [(500, 75)])])
    == Forecast { hours: 1000.0 * factor, basis: :trend(120) }
  expect at_60([series_with(120, [(500, 99)]), series_with(110, [(500, 99)])])
    == Forecast { hours: 500.0 * factor, basis: :survival(120) }
}

test "if the cooler oven's strips failed no later, the shorter forecast is taken" {
  hours = each(500, 1000)
  cooler = failing_at(120, hours, give_or_take: hours / 10)
  expect at_60([failing_at(130, 1000, give_or_take: 100), cooler]).basis == :measured(120)
}

test "a cooler series that has failed too soon contradicts the forecast" {
  hotter = failing_at(130, 1000, give_or_take: 100)
  expect contradictions([hotter, series_with(120, [(1500, 30)])]) == [120]
  expect contradictions([hotter, series_with(120, [(2500, 30)])]).is_empty()
}
