// Carries failure times from one temperature to another. A cooler oven's failure time and the
// lifetime in service are both forecast in this way.
import ./arrhenius { inverse_kelvin, slope_of, speed }
import ./estimate { estimate }
import ./materials { SetCelsius }
import ./series { Series, has_failed_before }

// What a forecast rests on, from the strongest evidence to the weakest. All but the first use the
// material's assumed activation energy, and say which series they come from.
pub type Basis =
  // `low` and `high` are as far as the line can move with each failure still in its bracket.
  | fit(series_count: Int, kj: F64, low: F64, high: F64)
  | measured(SetCelsius)
  | trend(SetCelsius)
  | survival(SetCelsius)  // Nothing has failed, so the hours are only a lower bound.

pub data Forecast { hours: F64, basis: Basis }

// A line that's further than this ratio from a measured failure time doesn't fit it.
const misfit_ratio = 1.25

// The failure time at `celsius`. The sources are series of one material, at different temperatures.
pub fn forecast(sources: [Series], celsius: SetCelsius) -> Forecast? {
  measured = only_measured(sources)
  fit(measured, celsius)
    else shortest(measured, celsius, aging_c => :measured(aging_c))
    else shortest(sources, celsius, aging_c => :trend(aging_c))
    else longest_survival(sources, celsius)
}

// The series that failed sooner than the others' forecast allows, though it isn't measured yet.
pub fn contradictions(all_series: [Series]) -> List<SetCelsius> {
  // No such failure is hidden, whatever else has passed or failed at its temperature.
  claim every series in all_series {
    if series.failure() is not :measured(_, _)
        and forecast(all_series, series.aging_c) is some(expected)
        and expected.basis is :fit(_, _, _, _) | :measured(_)
        and has_failed_before(series, expected.hours) {
      result.has(series.aging_c)
    }
  }

  all_series.filter_map(series => {
    if series.failure() is :measured(_, _) { return none }
    failed = try series.earliest_failure()
    expected = try forecast(all_series, series.aging_c)
    if expected.basis is :fit(_, _, _, _) | :measured(_) and failed.hours < expected.hours {
      series.aging_c
    } else {
      none
    }
  })
}

// True if two or more failures are measured, and no line is fitted or it misses one of them.
pub fn fits_no_line(all_series: [Series]) -> Bool {
  measured = only_measured(all_series)
  measured.size >= 2 and measured.any(series => {
    line = fit(measured, series.aging_c) else return true
    hours = estimate(series) else panic("a measured series has an estimate")
    max(line.hours, hours) > misfit_ratio * min(line.hours, hours)
  })
}

pub fn only_measured(all_series: [Series]) -> List<Series> {
  all_series.filter(series => series.failure() is :measured(_, _))
}

fn converted(series: Series, hours: F64, celsius: SetCelsius) -> F64 {
  hours * speed(series.material.activation_kj, F64(series.aging_c), F64(celsius))
}

fn shortest(sources: [Series], celsius: SetCelsius, basis: fn(SetCelsius) -> Basis) -> Forecast? {
  forecasts = sources.filter_map(series => {
    Forecast {
      hours: converted(series, try estimate(series), celsius),
      basis: basis(series.aging_c),
    }
  })

  forecasts.min_by(one => one.hours)
}

fn longest_survival(sources: [Series], celsius: SetCelsius) -> Forecast? {
  forecasts = sources.filter_map(series => {
    :after(passed) = series.failure() else return none
    Forecast { hours: converted(series, passed.hours, celsius), basis: :survival(series.aging_c) }
  })

  forecasts.max_by(one => one.hours)
}

// A measured series on the Arrhenius plot: 1 / kelvin, and the logarithms of its hours.
data Point { x: F64, y: F64, low_y: F64, high_y: F64 }

fn point_of(series: Series) -> Point {
  :measured(passed, failed) = series.failure() else panic("only measured series are fitted")
  hours = estimate(series) else panic("a measured series has an estimate")
  Point {
    x: inverse_kelvin(F64(series.aging_c)),
    y: hours.ln(),
    low_y: passed.hours.ln(),
    high_y: failed.hours.ln(),
  }
}

// A least-squares line. There's none if it says that the material lasts longer when it's hotter.
fn fit(measured: [Series], celsius: SetCelsius) -> Forecast? {
  if measured.size < 2 { return none }
  points = measured.map(point_of)
  count = F64(points.size)
  mean_x = points.sum(point => point.x) / count
  spread = points.sum(point => (point.x - mean_x).powi(2))
  slope = points.sum(point => (point.x - mean_x) * (point.y - points[0].y)) / spread
  if slope <= 0.0 { return none }

  // The line's value is a weighted sum of the points', in which some weights may be negative.
  var y = 0.0, low_y = 0.0, high_y = 0.0
  for point in points {
    weight = 1.0 / count + (point.x - mean_x) * (inverse_kelvin(F64(celsius)) - mean_x) / spread
    y += weight * point.y
    low_y += min(weight * point.low_y, weight * point.high_y)
    high_y += max(weight * point.low_y, weight * point.high_y)
  }

  Forecast {
    hours: y.exp(),
    basis: :fit(points.size, slope / slope_of(1), low_y.exp(), high_y.exp()),
  }
}
