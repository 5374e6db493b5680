// Puts the state of the study into words.
import unicode
import ./estimate { CurvePoint, estimate }
import ./exposure { exposure }
import ./forecast { Basis, Forecast, contradictions, fits_no_line, forecast, only_measured }
import ./lab_time { Time, with_weekday }
import ./materials { Material }
import ./names { Name }
import ./plan { Outlook, Plan, plan }
import ./schedule { Booking, schedule }
import ./series { Series }
import ./sets { ResultSet, mean_strength }
import ./strength { MeanStrength }
import ./strips { Strip }
import ./study { Study }
import ./warnings { Warnings, warnings }
import ./working_hours { WorkingHours, all_hours }

pub fn report(study: Study, now: Time, working_hours: WorkingHours = all_hours) -> Text {
  Plan { steps, outlooks } = plan(study, now)
  bookings = schedule(study, steps, working_hours, now)
  var sections = [steps_text(study, bookings, now)] + study.materials.map((name, material) => {
    material_text(name, material, outlooks.filter(outlook => outlook.series.name == name))
  })

  found = warnings(study, now)
  if not found.is_empty() { sections.push(warnings_text(found)) }
  sections.join("\n")
}

fn warnings_text(found: Warnings) -> Text {
  lines = found.map((message, strips) => "  {message}: {some_names(strips)}\n")
  "Check\n" + lines.join("")
}

fn some_names(names: [Name]) -> Text {
  shown = names.first_items(6)
  rest = names.size - shown.size
  if rest == 0 { shown.join(", ") } else { "{shown.join(", ")} and {rest} more" }
}

expect some_names(["a", "b", "c", "d", "e", "f", "g", "h"]) == "a, b, c, d, e, f and 2 more"

fn steps_text(study: Study, bookings: [Booking], now: Time) -> Text {
  if bookings.is_empty() {
    return "As of {with_weekday(now.minute())}, there are no strips to pull.\n"
  }

  rows = bookings.map(booking => step_cells(study.strips[booking.step.strip], booking, now))
  "Next, as of {with_weekday(now.minute())}\n" + indented(unicode.format_table(rows, []).lines())
}

fn when_text(minute: Int, now: Time) -> Text {
  if minute <= now.minute() { "now" } else { with_weekday(minute) }
}

fn step_cells(strip: Strip, booking: Booking, now: Time) -> List<Text> {
  step = booking.step
  source: Text = if strip.oven() is some(oven) { "oven {oven}" } else { "the shelf" }
  goal: Text = match step.goal {
    :exposure(amount, reason) => "aim for {hours(amount)}, {reason.text}"
    :final_test => "final test"
  }

  [
    when_text(booking.minute, now),
    "{step.action.name} {step.strip} from {source}",
    "{strip.purpose.material} at {strip.purpose.aging_c} °C",
    if booking.is_moved() { "{goal} (due {when_text(step.time.minute(), now)})" } else { goal },
  ]
}

fn material_text(name: Name, material: Material, outlooks: [Outlook]) -> Text {
  var text = heading(name, material)
  for outlook in outlooks {
    text.add("  {outlook.series.aging_c} °C: {failure_text(outlook.series)}\n")
    if material.is_in_sets() {
      for set in outlook.series.sets() { text.add("    {set_line(outlook.series, set)}\n") }
    }

    if outlook.series.is_scattered() {
      text.add("    A {material.unit_name()} passed after as much aging as another failed with.\n")
    }

    if outlook.idle is some(why) { text.add("    Nothing to pull: {why.text()}.\n") }
  }

  text + lifetime_text(material, outlooks.map(outlook => outlook.series))
}

fn lifetime_text(material: Material, all_series: [Series]) -> Text {
  life = forecast(all_series, material.service_c)
  var text = "  Provisional lifetime at {material.service_c} °C: {amount_text(life)}\n"
  if life is some(known) { text.add("    {basis_text(material, known.basis)}\n") }
  if fits_no_line(all_series) {
    text.add("    That's in doubt, since the measured failures fit no straight line.\n")
  }

  for aging_c in contradictions(all_series) {
    // An early failure in a hotter oven can steepen the line, which lengthens the lifetime.
    is_below_all = only_measured(all_series).all(series => aging_c < series.aging_c)
    doubt = if is_below_all { "That may be too long" } else { "That's in doubt" }
    culprit = "a {material.unit_name()} at {aging_c} °C"
    text.add("    {doubt}, since {culprit} failed sooner than it implies.\n")
  }

  if_hot = forecast(all_series.map(series => series.if_gaps_were_hot()), material.service_c)
  if amount_text(if_hot) != amount_text(life) {
    text.add("    If the ovens stayed hot through the gaps in their logs: {amount_text(if_hot)}.\n")
  }

  text
}

fn amount_text(life: Forecast?) -> Text {
  known = life else return "no estimate yet"
  amount = long_time(known.hours)
  match known.basis {
    :fit(_, _, _, _) | :measured(_) => amount
    :trend(_) => "roughly {amount}"
    :survival(_) => "more than {amount}"
  }
}

fn basis_text(material: Material, basis: Basis) -> Text {
  assumed = "an assumed {material.activation_kj} kJ/mol"
  match basis {
    :fit(count, kj, low, high) =>
      "Fitted to {count} measured failure times, at {kj.to_fixed(0)} kJ/mol. "
        + "Their brackets allow {long_time(low)} to {long_time(high)}."
    :measured(aging_c) => "From the failure time at {aging_c} °C, and {assumed}."
    :trend(aging_c) => "From the loss of strength at {aging_c} °C, and {assumed}."
    :survival(aging_c) => "From what's intact at {aging_c} °C, and {assumed}."
  }
}

fn failure_text(series: Series) -> Text {
  failure = series.failure()

  // Ends that are within an hour of each other mustn't be rounded to the same number.
  is_precise = failure is :measured(passed, failed) and failed.hours - passed.hours <= 1.0
  guess = if estimate(series) is some(amount) { "; about {hours(amount, is_precise)}" } else { "" }
  match failure {
    :measured(passed, failed) => "measured, between {finding_text(series, passed, is_precise)} "
      + "and {finding_text(series, failed, is_precise)}{guess}"
    :after(passed) => "unmeasured, intact at {finding_text(series, passed)}{guess}"
    :before(failed) => "unmeasured, already failed at {finding_text(series, failed)}{guess}"
    :unknown if series.findings.is_empty() => "unmeasured, no results yet"
    :unknown if series.counted_sets().is_empty() => "unmeasured, no set counts yet"
    :unknown => "unmeasured, the results disagree"
  }
}

fn finding_text(series: Series, set: ResultSet, is_precise: Bool = false) -> Text {
  strength = CurvePoint.of(series, set).strength
  source: Text = if strength.strips == 1 {
    set.members[0].strip
  } else {
    "mean of {strength.strips}"
  }

  "{set_hours(set, is_precise)} ({source}, {percent_text(series, strength)})"
}

fn set_line(series: Series, set: ResultSet) -> Text {
  mean: Text = if series.is_counted(set) {
    percent_text(series, set.strength())
  } else {
    "too few to count"
  }

  members =
    set.members.map(member => "{member.strip} {percent_text(series, mean_strength([member]))}")
  "Set at {set_hours(set)}: {mean} ({members.join(", ")})"
}

fn set_hours(set: ResultSet, is_precise: Bool = false) -> Text {
  hours(set.hours, is_precise or set.hours < 0.1)
}

fn percent_text(series: Series, strength: MeanStrength) -> Text {
  "{strength.percent(series.material).to_fixed(1)}%"
}

fn heading(name: Str, material: Material) -> Text {
  unaged = material.unaged_strength.text().without_trailing_zeros()
  sets = if material.is_in_sets() { ", in sets of {material.set_size}" } else { "" }
  "{name} (fails at {material.fails_at_percent}% of {unaged}{sets})\n"
}

pub fn strip_list(study: Study, now: Time) -> Text {
  var rows: List<List<Text>> = [
    ["strip", "material", "aging", "in ovens", "unlogged", "exposure", "state"],
  ]
  for name, strip in study.strips {
    earned = exposure(study, strip, now)
    rows.push([
      name,
      strip.purpose.material,
      "{strip.purpose.aging_c} °C",
      hours_of(earned.oven_seconds),
      hours_of(earned.gap_seconds + earned.pending_seconds),
      hours(earned.hours),
      state(strip),
    ])
  }

  unicode.format_table(rows, [:left, :left, :right, :right, :right, :right])
}

fn state(strip: Strip) -> Text {
  if strip.test is some(test) { return "tested on {test.time.date()}: {test.outcome}" }
  place = if strip.oven() is some(oven) { "in oven {oven}" } else { "on the shelf" }
  if strip.purpose.final_test is some(day) { "{place}, reserved for {day}" } else { place }
}

fn hours(amount: F64, is_precise: Bool = false) -> Text {
  places = if is_precise { 2 } else if amount < 100.0 { 1 } else { 0 }
  "{amount.to_fixed(places).with_commas()} h"
}

fn hours_of(seconds: Int) -> Text { hours(F64(seconds) / 3600.0) }

fn long_time(amount: F64) -> Text {
  years = amount / (365.25 * 24.0)
  if years < 1.0 { return hours(amount) }
  if years > 10_000.0 { return "10,000+ years" }
  "{years.to_fixed(if years < 100.0 { 1 } else { 0 }).with_commas()} years"
}

expect [12.34, 8000.0, 100_000.0, 1e7, F64.infinity()].map(long_time)
  == ["12.3 h", "8,000 h", "11.4 years", "1,141 years", "10,000+ years"]

fn indented(lines: [Str]) -> Text { lines.map(line => "  {line}\n").join("") }
