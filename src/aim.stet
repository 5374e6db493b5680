// Chooses how much exposure a series' next set of strips should have when it's tested.
//
// The strips in an oven only get older, so once one has failed, it's too late to look earlier with
// them. The plan therefore comes at the failure from below, and takes longer steps as strips run
// out.
import ./arrhenius { speed }
import ./estimate { estimate }
import ./forecast { forecast }
import ./series { Series, Stretch, is_pinned_down, pinned_by_its_stretches }

// When the hottest oven's first strip is pulled, since nothing is known yet.
const first_look_hours = 96.0

// A stretch whose ends are within this ratio isn't worth another strip. Exposures are rounded,
// which mustn't make one of just 25% too wide.
const narrow_ratio = 1.25 * (1.0 + 1e-9)

// Nor is a smaller step than this worth a strip.
const least_step_ratio = 1.25

// The factors below are rules of thumb, and virtual_lab.tests measures how well they do together.

// With no failure time to go by, each pull multiplies the exposure. The fewer sets are left, the
// further each has to reach, since a wide bracket is better than running out before any fails.
table search_step(sets_left: Int) -> F64 {
  ..=1 => 4.0
  2    => 3.0
  else => 2.0
}

// The others are multiples of the expected failure time. The first pull has to pass, even if the
// forecast is much too long.
const well_short = 0.6

// A pass at the first of these and a failure at the second are within 25%, which ends the series.
const just_short = 0.9
const just_past = 1.1

// The last set has to fail for anything to be measured, even if the forecast is much too short.
const well_past = 1.75

pub table Reason | text: Str {
  first_look     | "first look"
  searching      | "no failure in sight yet"
  before_failure | "short of the expected failure"
  after_failure  | "past the expected failure"
  last_strip     | "with the last strip"
  last_set       | "with the last set"
  earlier        | "before the first failure"
  narrowing      | "to narrow the bracket"
  completing     | "to complete the set"
}

// A strip with any exposure from `earliest` to `latest` is near enough to `hours` to be tested.
pub data Aim { hours: F64, earliest: F64, latest: F64, reason: Reason }

// `hotter` is the material's series at higher temperatures, and `sets_left` counts the sets that
// this series' untested, unreserved strips would make. Returns none if no more results are needed.
pub fn aim(series: Series, hotter: [Series], sets_left: Int) -> Aim? {
  claim (result is none) == is_pinned_down(series)

  match series.failure() {
    :measured(passed, failed) => {
      (earlier, later) = series.stretches(passed, failed)
      proof pinned_by_its_stretches(series, earlier, later)
      aim_within(try stretch_to_narrow(earlier, later))
    }
    :before(_) => {
      earliest = series.earliest() else panic("a strip has failed")
      hours = earliest.hours / 3.0
      Aim { hours, earliest: hours / 2.0, latest: hours * 2.0, reason: :earlier }
    }
    :after(_) | :unknown => {
      reached = series.latest()?.hours else 0.0
      (hours, reason) = if reached == 0.0 {
        first_pull(series, hotter)
      } else {
        later_pull(series, hotter, reached, sets_left)
      }

      Aim { hours, earliest: hours * 0.9, latest: F64.infinity(), reason }
    }
  }
}

fn is_narrow(stretch: Stretch) -> Bool {
  stretch.failed.hours <= stretch.passed.hours * narrow_ratio
}

fn ratio(stretch: Stretch) -> F64 { stretch.failed.hours / stretch.passed.hours }

// The one whose ends are in the greater ratio, the earlier on a tie, or none if both are narrow.
fn stretch_to_narrow(take earlier: Stretch, take later: Stretch) -> Stretch? {
  if is_narrow(earlier) {
    return if is_narrow(later) { none } else { later }
  }

  // Exposures are rounded, which mustn't break a tie.
  if ratio(later) > ratio(earlier) * (1.0 + 1e-9) { later } else { earlier }
}

fn aim_within(stretch: Stretch) -> Aim {
  (start, end) = (stretch.passed.hours, stretch.failed.hours)

  // A strip that would finish the stretch by failing serves, however near it is to the end.
  quarter = (end - start) / 4.0
  Aim {
    hours: start + 2.0 * quarter,
    earliest: start + quarter,
    latest: max(end - quarter, start * narrow_ratio),
    reason: :narrowing,
  }
}

// Until there's some sign of failure, no strip is spent sooner than this.
fn first_look(series: Series, hotter: [Series]) -> F64 {
  hottest_c = hotter.map(other => other.aging_c).max() else series.aging_c
  first_look_hours * speed(series.material.activation_kj, F64(hottest_c), F64(series.aging_c))
}

fn first_pull(series: Series, hotter: [Series]) -> (F64, Reason) {
  soonest = first_look(series, hotter)
  expected = forecast(hotter, series.aging_c) else return (soonest, :first_look)
  if expected.basis is :survival(_) { return (max(expected.hours, soonest), :first_look) }
  (expected.hours * well_short, :before_failure)
}

// `reached` is the most exposure that a set that counts has had.
fn later_pull(series: Series, hotter: [Series], reached: F64, sets_left: Int) -> (F64, Reason) {
  last: Reason = if series.material.is_in_sets() { :last_set } else { :last_strip }
  var guesses = List<F64>(), survives = 0.0
  if estimate(series) is some(hours) { guesses.push(hours) }
  if forecast(hotter, series.aging_c) is some(expected) {
    if expected.basis is :survival(_) {
      survives = expected.hours
    } else {
      guesses.push(expected.hours)
    }
  }

  // A guess that the strips have already outlasted is no use.
  expected = guesses.filter(hours => hours >= reached).min_by(hours => hours) else {
    soonest = if guesses.is_empty() { first_look(series, hotter) } else { 0.0 }
    step = search_step(sets_left)
    if sets_left <= 1 { return (max(step * max(reached, survives), soonest), last) }
    return (max(step * reached, max(survives, soonest)), :searching)
  }

  if sets_left <= 1 { return (expected * well_past, last) }

  // Aiming short has to leave two sets: one to aim past the failure, and one in case that passes.
  if sets_left > 2 and expected * just_short >= reached * least_step_ratio {
    return (expected * just_short, :before_failure)
  }

  (max(expected * just_past, reached * least_step_ratio), :after_failure)
}
