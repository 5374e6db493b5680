// Puts the state of the study into words.
import unicode
import ./exposure { exposure }
import ./lab_time { Time }
import ./materials { Material }
import ./names { Name }
import ./series { Finding, Series, series_of }
import ./strips { Strip }
import ./study { Study }

pub fn report(study: Study, now: Time) -> Text {
  study.materials
    .map((name, material) => section(name, material, series_of(study, name, now)))
    .join("\n")
}

fn section(name: Name, material: Material, all_series: [Series]) -> Text {
  var text = heading(name, material)
  for series in all_series { text.add("  {series.aging_c} °C: {failure_text(series)}\n") }
  text
}

fn failure_text(series: Series) -> Text {
  guess = if series.estimate() is some(estimate) { "; about {hours(estimate)}" } else { "" }
  match series.failure() {
    :measured(passed, failed) =>
      "measured, between {finding_text(series, passed)} and {finding_text(series, failed)}{guess}"
    :after(passed) => "unmeasured, intact at {finding_text(series, passed)}{guess}"
    :before(failed) => "unmeasured, already failed at {finding_text(series, failed)}{guess}"
    :unknown if series.findings.is_empty() => "unmeasured, no results yet"
    :unknown => "unmeasured, the results disagree"
  }
}

fn finding_text(series: Series, finding: Finding) -> Text {
  "{hours(finding.hours)} ({finding.strip}, {series.percent(finding).to_fixed(1)}%)"
}

fn heading(name: Str, material: Material) -> Text {
  unaged = material.unaged_strength.text().without_trailing_zeros()
  "{name} (fails at {material.fails_at_percent}% of {unaged})\n"
}

pub fn strip_list(study: Study, now: Time) -> Text {
  var rows: List<List<Text>> = [
    ["strip", "material", "aging", "in ovens", "unlogged", "exposure", "state"],
  ]
  for name, strip in study.strips {
    earned = exposure(study, strip, now)
    rows.push([
      name,
      strip.purpose.material,
      "{strip.purpose.aging_c} °C",
      hours_of(earned.oven_seconds),
      hours_of(earned.gap_seconds + earned.pending_seconds),
      hours(earned.hours),
      state(strip),
    ])
  }

  unicode.format_table(rows, [:left, :left, :right, :right, :right, :right])
}

fn state(strip: Strip) -> Text {
  if strip.test is some(test) { return "tested on {test.time.date()}: {test.outcome}" }
  place = if strip.oven() is some(oven) { "in oven {oven}" } else { "on the shelf" }
  if strip.purpose.final_test is some(day) { "{place}, reserved for {day}" } else { place }
}

fn hours(amount: F64) -> Text {
  "{amount.to_fixed(if amount < 100.0 { 1 } else { 0 }).with_commas()} h"
}

fn hours_of(seconds: Int) -> Text { hours(F64(seconds) / 3600.0) }
