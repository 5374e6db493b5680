import random
import ./materials { FourPlaces, SetCelsius, SetSize }
import ./samples {
  add_log, add_strip, failing_at, hour, in_sets, move, new_study, plastic, record, series_with,
}
import ./sets { Finding }
import ./strips { Outcome }

// The report's lines about the lifetime, from the one that gives it.
fn lifetime_lines(all_series: [Series]) -> List<Text> {
  text = material_text("PP", plastic, all_series.map(series => Outlook { series, idle: none }))
  lines = text.lines().map(line => "{line}")
  copy lines[(lines.find_where(line => line.contains("Provisional")) else panic("it's given"))..]
}

type Evidence = no_results | on_the_line | too_soon

// These failure times are on the line for 100 kJ/mol.
const ovens: [(SetCelsius, Int); 4] = [(140, 1000), (130, 2059), (120, 4397), (110, 9771)]

test "a failure that's too soon is doubted, and called too long only below all that are measured" {
  evidence = List.filled_by(ovens.size, _ => each(Evidence.all))
  var all_series = List<Series>(), expected = List<Text>()
  for at, (aging_c, failure_hours) in ovens {
    all_series.push(match evidence[at] {
      :no_results => series_with(aging_c, [])
      :on_the_line => failing_at(aging_c, failure_hours)
      :too_soon => series_with(aging_c, [(failure_hours / 4, 40)])
    })

    if evidence[at] is :too_soon and evidence.has(:on_the_line) {
      doubt = if evidence[at..].has(:on_the_line) {
        "That's in doubt"
      } else {
        "That may be too long"
      }

      expected.push("    {doubt}, since a strip at {aging_c} °C failed sooner than it implies.")
    }
  }

  expect lifetime_lines(all_series).filter(line => line.contains("That")) == expected
}

// In thousands of hours. These ages are all over 5% apart, so each has a set of its own.
type Age = Int where 1 <= it <= 8

test "an unmeasured temperature is doubted just when something there failed too soon" (
  results: List<(Age, Left)>,
) {
  set_size = each(1, 2, 3)
  var sets = results.map(result => List.filled(1, result))
  if set_size > 1 { sets = results.group_by(((age, _)) => age).values() }
  is_too_soon = sets.any(set => {
    set.size * 2 > set_size
      and set.sum(((_, left)) => left) <= 50 * set.size
      and set[0].0 * 1000 < 4397
  })

  // One measured failure or two imply those 4,397 h at 120 °C.
  measured = ovens[..each(1, 2)].map(((aging_c, hours)) => failing_at(aging_c, hours))
  cool = in_sets(series_with(120, results.map(((age, left)) => (age * 1000, Int(left)))), set_size)
  expect lifetime_lines(measured + [cool]).any(line => line.contains("120 °C failed sooner"))
    == (is_too_soon and cool.failure() is not :measured(_, _))
}

const no_line = "    That's in doubt, since the measured failures fit no straight line."

// The least-squares line by the textbook's sums, and the greatest factor by which it misses a
// failure time. It's none unless failures come later in cooler ovens.
fn worst_miss(failures: [(SetCelsius, Int)]) -> F64? {
  first_hours = F64(failures[0].1)
  points = failures.map(((aging_c, hours)) => {
    (1000.0 / (F64(aging_c) + 273.15), (F64(hours) / first_hours).ln())
  })

  count = F64(points.size)
  (sum_x, sum_y) = (points.sum(((x, _)) => x), points.sum(((_, y)) => y))
  slope = (count * points.sum(((x, y)) => x * y) - sum_x * sum_y)
    / (count * points.sum(((x, _)) => x * x) - sum_x * sum_x)
  if slope <= 0.0 { return none }
  intercept = (sum_y - slope * sum_x) / count
  try points.map(((x, y)) => (intercept + slope * x - y).abs().exp()).max_by(miss => miss)
}

// A failure time, as a percentage of the one on the line.
type Share = Int where 5 <= it <= 300

test "a lifetime is doubted just when no line is fitted, or it misses a failure by over 25%" (
  shares: [Share?; 4],
) {
  var failures = List<(SetCelsius, Int)>()
  for at, (aging_c, failure_hours) in ovens {
    if shares[at] is some(share) { failures.push((aging_c, failure_hours * share / 100)) }
  }

  lines = lifetime_lines(failures.map(((aging_c, hours)) => failing_at(aging_c, hours)))
  if failures.size < 2 or (worst_miss(failures) is some(miss) and miss <= 1.25) {
    expect not lines.has(no_line)
  } else {
    expect lines[2..] == [no_line]
  }
}

test "a failure may be up to 25% from the line, on either side" {
  // The line misses the middle one by a factor of 1.252, 1.245, 1.245 and 1.251.
  (hours, is_doubted) = each((1497, true), (1510, false), (2915, false), (2936, true))
  lines = lifetime_lines([failing_at(140, 1000), failing_at(130, hours), failing_at(120, 4571)])
  expect lines.has(no_line) == is_doubted
}

test "the doubt that no line is fitted comes before any other" {
  all_series = [
    series_with(140, [(10, 40)]),
    failing_at(130, 1000),
    failing_at(120, each(500, 1000)),
  ]
  expect lifetime_lines(all_series)[1..] == [
    "    From the failure time at 120 °C, and an assumed 100 kJ/mol.",
    no_line,
    "    That's in doubt, since a strip at 140 °C failed sooner than it implies.",
  ]
}

type Hour = Int where 0 <= it <= 30
type Left = Int where 0 <= it <= 100

// A strip with no strength is still in its oven.
data Specimen { oven: Int where 0 <= it <= 1, loaded: Hour, stay: Hour, strength: Left? }

// The oven is at its strips' aging temperature before and after its gap, until its log ends.
data Log { before: Hour, gap: Hour, after: Hour }

type InTheGaps = unlogged | cold | hot

fn report_with(gaps: InTheGaps, specimens: [Specimen], logs: [Log; 2], set_size: SetSize) -> Text {
  // With so high an energy, a cold hour is lost in the rounding.
  var study = new_study()
  _ = study.set_material("PP", Material { ..plastic, service_c: 110, activation_kj: 300, set_size })
  for oven, log in logs {
    celsius = F64(120 + 5 * oven)
    (stopped, resumed) = (log.before, log.before + 3 + log.gap)
    last = if gaps is :unlogged { stopped } else { resumed - 1 }
    add_log(edit study, "{oven}", 0, stopped - 1, celsius)
    add_log(edit study, "{oven}", stopped, last, if gaps is :hot { celsius } else { -50.0 })
    add_log(edit study, "{oven}", resumed, resumed + 2 * log.after, celsius)
  }

  for at, specimen in specimens {
    add_strip(edit study, "S{at}", 120 + 5 * specimen.oven)
    move(edit study, "S{at}", specimen.loaded, "{specimen.oven}")
    if specimen.strength is some(left) {
      outcome = Outcome.strength(FourPlaces.units(left * 10_000))
      record(edit study, "S{at}", specimen.loaded + 1 + specimen.stay, outcome)
    }
  }

  "{report(study, hour(130)).cut_text("\nCheck\n").0}"
}

fn lifetime_in(text: Str) -> Text {
  "{(text.cut_text("lifetime at 110 °C: ").1 else panic("it's given")).lines()[0]}"
}

test "gaps read as if the ovens were cold, but for one line with the lifetime if they were hot" (
  specimens: List<Specimen>,
  logs: [Log; 2],
) {
  set_size = each(1, 2, 3)
  cold = report_with(:cold, specimens, logs, set_size)
  if_hot = lifetime_in(report_with(:hot, specimens, logs, set_size))
  expect not cold.contains("If the ovens")
  expect report_with(:unlogged, specimens, logs, set_size)
    == if if_hot == lifetime_in(cold) {
      cold
    } else {
      "{cold}    If the ovens stayed hot through the gaps in their logs: {if_hot}.\n"
    }
}

test "a result that only a gap kept from counting counts in the second reading" {
  var study = new_study()
  add_log(edit study, "A", 100, 100, 25.0)
  add_strip(edit study, "P1", 120)
  move(edit study, "P1", 0, "A")

  // The time before the log begins is a gap. The hour after it ends isn't.
  (outcome, reading): (Outcome, Str) = each(
    (Outcome.strength(100), "more than 2.8 years"),
    (Outcome.strength(50), "roughly 2.8 years"),
  )
  record(edit study, "P1", 101, outcome)
  expect report(study, hour(101)).contains(
    "60 °C: no estimate yet\n    If the ovens stayed hot through the gaps in their logs: {reading}.\n"
  )
}

test "the second reading may have no estimate, where the first has one" {
  var study = new_study()
  add_log(edit study, "A", 0, 50, 120.0)
  add_log(edit study, "B", 30, 70, 120.0)
  for (strip, oven) in [("failure", "A"), ("pass", "B")] {
    add_strip(edit study, strip, 120)
    move(edit study, strip, 0, oven)
  }

  record(edit study, "failure", 50, :strength(40))
  record(edit study, "pass", 70, :strength(95))
  expect report(study, hour(70)).contains("the gaps in their logs: no estimate yet.\n")
}

test "the second reading forms its sets afresh" {
  var study = new_study()
  _ = study.set_material("PP", Material { ..plastic, set_size: 2 })
  add_log(edit study, "A", 0, 100, 120.0)
  add_log(edit study, "B", 30, 100, 120.0)
  for oven in ["A", "B"] {
    add_strip(edit study, "in {oven}", 120)
    move(edit study, "in {oven}", 0, oven)
    record(edit study, "in {oven}", 100, :strength(50))
  }

  expect report(study, hour(100)).contains(
    "no estimate yet\n    If the ovens stayed hot through the gaps in their logs: roughly 2.8 years."
  )
}

// The lines that give brackets, means and the lifetime, without the sets' lists of strips.
fn judgement(specimens: [Specimen], logs: [Log; 2], set_size: SetSize) -> List<Text> {
  text = report_with(:unlogged, specimens, logs, set_size)
  lines = (text.cut_text("PP (fails").1 else panic("it has a heading")).lines()
  lines.map(line => "{line.cut_text(" (S").0}")
}

test "in sets, the order in which strips are listed changes no mean, bracket or lifetime" (
  specimens: List<Specimen>,
  logs: [Log; 2],
  seed: Int,
) {
  // Each strip has a weaker twin, so that many sets count.
  var listed = specimens + specimens.map(one => {
    Specimen { ..one, strength: one.strength.map(left => left / 2) }
  })

  set_size = each(2, 3)
  expected = judgement(listed, logs, set_size)
  var rng = random.new(seed)
  rng.shuffle(edit listed)
  expect judgement(listed, logs, set_size) == expected
}

// A result from one of three pulls. Ticks are 0.006 h, so one tick apart is a tie and two aren't.
data Pulled { pull: Int where 1 <= it <= 3, ticks: Ticks, unlogged_ticks: Ticks, left: Left }
type Ticks = Int where 0 <= it <= 3
type Pulls = List<Pulled> where it.size <= 12

fn Pulled.hours(self) -> F64 { F64(@pull * 100) + F64(@ticks) * 0.006 }

fn Pulled.ties(self, other: Pulled) -> Bool {
  @pull == other.pull and (@ticks - other.ticks).abs() <= 1
}

fn Pulled.is_before(self, failure: Pulled) -> Bool {
  (@pull, @ticks + @unlogged_ticks + 1) < (failure.pull, Int(failure.ticks))
}

fn series_from(aging_c: SetCelsius, results: [Pulled]) -> Series {
  findings = results.map(one => Finding {
    strip: "S{one.left}",
    hours: one.hours(),
    strength: FourPlaces.units(one.left * 10_000),
    pending_hours: F64(one.unlogged_ticks) * 0.006,
  })

  Series { ..series_with(aging_c, []), findings }
}

test "singly, the order in which strips are listed changes no bracket, estimate or doubt" (
  hot: Pulls,
  cool: Pulls,
  seed: Int,
) {
  var all_series = [series_from(130, hot), series_from(120, cool)]
  listed = all_series.map(series => Outlook { series, idle: none })
  var rng = random.new(seed)
  for edit series in all_series { rng.shuffle(edit series.findings) }
  shuffled = all_series.map(series => Outlook { series, idle: none })
  expect material_text("PP", plastic, shuffled) == material_text("PP", plastic, listed)
}

// A result's hours, with the mean strength of those that tie with it, and how the report shows
// that.
data Level { hours: F64, left: F64, shown: Text }

fn level(one: Pulled, results: [Pulled]) -> Level {
  ties = results.filter(other => other.ties(one) and (other.left > 50) == (one.left > 50))
  left = F64(ties.sum(other => other.left)) / F64(ties.size)
  source = if ties.size == 1 { "S{one.left}" } else { "mean of {ties.size}" }
  Level { hours: one.hours(), left, shown: " h ({source}, {left.to_fixed(1)}%)" }
}

fn at_half(from: Level, to: Level) -> F64 {
  from.hours + (to.hours - from.hours) * (from.left - 50.0) / (from.left - to.left)
}

// The results that a series' line shows, and its "about" time.
fn plain_reading(results: [Pulled]) -> (List<Level>, F64?) {
  rising = results.sorted_by(one => one.hours())
  (passes, failures) = (rising.filter(one => one.left > 50), rising.filter(one => one.left <= 50))
  start = passes.last_where(pass => failures.all(failure => pass.is_before(failure)))
  end = failures.first_where(failure => passes.all(pass => pass.is_before(failure)))
  shown = [start, end].filter_map(one => level(try one, results))
  unaged = Level { hours: 0.0, left: 100.0, shown: "" }
  if shown is [passed, failed] {
    earlier = at_half(passed, level(failures[0], results))
    later = at_half(level(passes[passes.size - 1], results), failed)
    return (shown, (earlier + later) / 2.0)
  }

  if end is not none { return (shown, at_half(unaged, shown[0])) }
  last = rising.last() else return ([], none)
  latest = level(passes.last_where(pass => pass.ties(last)) else last, results)
  is_a_third_gone = latest.left <= 83.33
  (shown, if is_a_third_gone { at_half(unaged, latest) } else { none })
}

test "singly, a result is shown and estimated from by the mean of those like it that tie with it" (
  results: Pulls,
) {
  series = series_from(120, results)
  (shown, about) = plain_reading(results)
  for one in shown { expect failure_text(series).contains(one.shown) }
  expect (estimate(series) is none) == (about is none)
  if estimate(series) is some(amount) and about is some(expected) {
    expect (amount - expected).abs() < 1e-6
  }
}
