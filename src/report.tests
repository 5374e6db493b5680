import ./materials { SetCelsius }
import ./samples { plastic, series_with }

// A series that's measured as failing at just these hours.
fn failing_at(aging_c: SetCelsius, hours: Int) -> Series {
  series_with(aging_c, [(hours - 1, 60), (hours + 1, 40)])
}

// The report's lines about the lifetime, from the one that gives it.
fn lifetime_lines(all_series: [Series]) -> List<Text> {
  text = material_text("PP", plastic, all_series.map(series => Outlook { series, idle: none }))
  lines = text.lines().map(line => "{line}")
  copy lines[(lines.find_where(line => line.contains("Provisional")) else panic("it's given"))..]
}

type Evidence = no_results | on_the_line | too_soon

// These failure times are on the line for 100 kJ/mol.
const ovens: [(SetCelsius, Int); 4] = [(140, 1000), (130, 2059), (120, 4397), (110, 9771)]

test "a failure that's too soon is doubted, and called too long only below all that are measured" {
  evidence = List.filled_by(ovens.size, _ => each(Evidence.all))
  var all_series = List<Series>(), expected = List<Text>()
  for at, (aging_c, failure_hours) in ovens {
    all_series.push(match evidence[at] {
      :no_results => series_with(aging_c, [])
      :on_the_line => failing_at(aging_c, failure_hours)
      :too_soon => series_with(aging_c, [(failure_hours / 4, 40)])
    })

    if evidence[at] is :too_soon and evidence.has(:on_the_line) {
      doubt = if evidence[at..].has(:on_the_line) {
        "That's in doubt"
      } else {
        "That may be too long"
      }

      expected.push("    {doubt}, since a strip at {aging_c} °C failed sooner than it implies.")
    }
  }

  expect lifetime_lines(all_series).filter(line => line.contains("That")) == expected
}

const no_line = "    That's in doubt, since the measured failures fit no straight line."

// The least-squares line by the textbook's sums, and the greatest factor by which it misses a
// failure time. It's none unless failures come later in cooler ovens.
fn worst_miss(failures: [(SetCelsius, Int)]) -> F64? {
  first_hours = F64(failures[0].1)
  points = failures.map(((aging_c, hours)) => {
    (1000.0 / (F64(aging_c) + 273.15), (F64(hours) / first_hours).ln())
  })

  count = F64(points.size)
  (sum_x, sum_y) = (points.sum(((x, _)) => x), points.sum(((_, y)) => y))
  slope = (count * points.sum(((x, y)) => x * y) - sum_x * sum_y)
    / (count * points.sum(((x, _)) => x * x) - sum_x * sum_x)
  if slope <= 0.0 { return none }
  intercept = (sum_y - slope * sum_x) / count
  try points.map(((x, y)) => (intercept + slope * x - y).abs().exp()).max_by(miss => miss)
}

// A failure time, as a percentage of the one on the line.
type Share = Int where 5 <= it <= 300

test "a lifetime is doubted just when no line is fitted, or it misses a failure by over 25%" (
  shares: [Share?; 4],
) {
  var failures = List<(SetCelsius, Int)>()
  for at, (aging_c, failure_hours) in ovens {
    if shares[at] is some(share) { failures.push((aging_c, failure_hours * share / 100)) }
  }

  lines = lifetime_lines(failures.map(((aging_c, hours)) => failing_at(aging_c, hours)))
  if failures.size < 2 or (worst_miss(failures) is some(miss) and miss <= 1.25) {
    expect not lines.has(no_line)
  } else {
    expect lines[2..] == [no_line]
  }
}

test "a failure may be up to 25% from the line, on either side" {
  // The line misses the middle one by a factor of 1.252, 1.245, 1.245 and 1.251.
  (hours, is_doubted) = each((1497, true), (1510, false), (2915, false), (2936, true))
  lines = lifetime_lines([failing_at(140, 1000), failing_at(130, hours), failing_at(120, 4571)])
  expect lines.has(no_line) == is_doubted
}

test "with no line at all, that doubt comes before any other" {
  all_series = [
    series_with(140, [(10, 40)]),
    failing_at(130, 1000),
    failing_at(120, each(500, 1000)),
  ]
  expect lifetime_lines(all_series)[1..] == [
    "    From the failure time at 120 °C, and an assumed 100 kJ/mol.",
    no_line,
    "    That's in doubt, since a strip at 140 °C failed sooner than it implies.",
  ]
}
