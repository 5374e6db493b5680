import ./materials { SetCelsius }
import ./samples { plastic, series_with }

// A series that's measured as failing at just these hours.
fn failing_at(aging_c: SetCelsius, hours: Int) -> Series {
  series_with(aging_c, [(hours - 1, 60), (hours + 1, 40)])
}

// The report's lines about the lifetime, from the one that gives it.
fn lifetime_lines(all_series: [Series]) -> List<Text> {
  text = material_text("PP", plastic, all_series.map(series => Outlook { series, idle: none }))
  lines = text.lines().map(line => "{line}")
  copy lines[(lines.find_where(line => line.contains("Provisional")) else panic("it's given"))..]
}

type Evidence = no_results | on_the_line | too_soon

// These failure times are on the line for 100 kJ/mol.
const ovens: [(SetCelsius, Int); 4] = [(140, 1000), (130, 2059), (120, 4397), (110, 9771)]

test "a failure that's too soon is doubted, and called too long only below all that are measured" {
  evidence = List.filled_by(ovens.size, _ => each(Evidence.all))
  var all_series = List<Series>(), expected = List<Text>()
  for at, (aging_c, failure_hours) in ovens {
    all_series.push(match evidence[at] {
      :no_results => series_with(aging_c, [])
      :on_the_line => failing_at(aging_c, failure_hours)
      :too_soon => series_with(aging_c, [(failure_hours / 4, 40)])
    })

    if evidence[at] is :too_soon and evidence.has(:on_the_line) {
      doubt = if evidence[at..].has(:on_the_line) {
        "That's in doubt"
      } else {
        "That may be too long"
      }

      expected.push("    {doubt}, since a strip at {aging_c} °C failed sooner than it implies.")
    }
  }

  expect lifetime_lines(all_series).filter(line => line.contains("That")) == expected
}
