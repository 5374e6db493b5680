// Finds the pass and the failure that a series' failure time lies between.
part of series

// Of the sets that count, every one up to `passed` is a pass, and every one from `failed` on is a
// failure. So sets that tie or contradict each other widen the bracket.
pub type Failure =
  | measured(passed: ResultSet, failed: ResultSet)
  | after(passed: ResultSet)
  | before(failed: ResultSet)
  | unknown

// A pass and then a failure, with no set outside them that says otherwise.
spec fn brackets(series: Series, passed: ResultSet, failed: ResultSet) -> Bool {
  is_intact(series.material, passed)
    and not is_intact(series.material, failed)
    and is_clearly_before(passed, failed)
    and every set in series.counted_sets() {
      if is_intact(series.material, set) {
        is_clearly_before(set, failed)
      } else {
        is_clearly_before(passed, set)
      }
    }
}

pub fn Series.failure(self) -> Failure {
  // A failure time is called measured only if real results lie on both sides of it.
  claim if result is :measured(passed, failed) {
    is_among(passed, @counted_sets())
      and is_among(failed, @counted_sets())
      and brackets(self, passed, failed)
  }

  // It's measured whenever there's such a pair, and no other is narrower.
  claim every pass in @counted_sets() {
    every failure in @counted_sets() {
      if brackets(self, pass, failure) {
        result is :measured(passed, failed)
          and pass.hours <= passed.hours
          and failed.hours <= failure.hours
      }
    }
  }

  (passes, failures) = (@passes(), @failures())
  early_passes = passes.filter(pass => failures.all(failure => pass.is_before(failure)))
  late_failures = failures.filter(failure => passes.all(pass => pass.is_before(failure)))
  start = early_passes.max_by(pass => pass.hours)
  end = late_failures.min_by(failure => failure.hours)
  prove every pass in early_passes { start is some(passed) and pass.hours <= passed.hours }
  prove every failure in late_failures { end is some(failed) and failed.hours <= failure.hours }

  prove every pass in @counted_sets() {
    every failure in @counted_sets() {
      if brackets(self, pass, failure) {
        is_among(pass, early_passes) and is_among(failure, late_failures)
      }
    }
  }

  match (start, end) {
    (some(passed), some(failed)) => :measured(passed, failed)
    (some(passed), none) => :after(passed)
    (none, some(failed)) => :before(failed)
    (none, none) => :unknown
  }
}

// From a pass to a later failure.
pub data Stretch { passed: ResultSet, failed: ResultSet }

// Given the ends of the measured bracket, returns its stretch from the start to the earliest
// failure, and the one from the latest pass to the end. Unless the results disagree, each of them
// is the whole bracket.
pub fn Series.stretches(
  self,
  take passed: ResultSet,
  take failed: ResultSet,
) -> (Stretch, Stretch) {
  (
    Stretch { passed, failed: @earliest_failure() else panic("one has failed") },
    Stretch { passed: @latest_pass() else panic("one has passed"), failed },
  )
}

// True if one set passed after as much aging as another failed with.
pub fn Series.is_scattered(self) -> Bool {
  failures = @failures()
  @passes().any(pass => failures.any(failure => not pass.is_before(failure)))
}

// Give or take a billionth, since exposures are rounded.
pub spec fn is_within_a_quarter(start: F64, end: F64) -> Bool {
  end <= start * (1.25 * (1.0 + 1e-9))
}

// The failure is measured, some set had failed within 25% of the bracket's start, and some set
// was intact within 25% of its end. Unless the results disagree, those are the bracket's own ends.
pub spec fn is_pinned_down(series: Series) -> Bool {
  series.failure() is :measured(passed, failed)
    and (series.is_scattered() or is_within_a_quarter(passed.hours, failed.hours))
    and any failure in series.counted_sets() {
      not is_intact(series.material, failure) and is_within_a_quarter(passed.hours, failure.hours)
    }
    and any pass in series.counted_sets() {
      is_intact(series.material, pass) and is_within_a_quarter(pass.hours, failed.hours)
    }
}
