// A series is the strips of one material that are aged at one temperature. This module says what
// their results show about when it fails.
part proofs/series

import ./exposure { Exposure, exposure, max_gap_seconds }
import ./lab_time { Time }
import ./materials { Material, SetCelsius, Strength }
import ./names { Name }
import ./sets {
  Finding, ResultSet, is_clearly_before, is_all_before, is_clearly_less, is_enough, names_each_once,
  sets_of,
}
import ./strips { Strip }
import ./study { Study }

pub data Series {
  name: Name,
  material: Material,
  aging_c: SetCelsius,
  findings: List<Finding>,
  // What those would be if the ovens stayed hot through the gaps in their logs.
  findings_if_hot: List<Finding>,
  // Strips whose results don't count yet, since an oven's log stops short of their time in it.
  awaiting_log: List<Name> = [],
}

// Of the sets that count, every one up to `passed` is a pass, and every one from `failed` on is a
// failure. So sets that tie or contradict each other widen the bracket.
pub type Failure =
  | measured(passed: ResultSet, failed: ResultSet)
  | after(passed: ResultSet)
  | before(failed: ResultSet)
  | unknown

pub fn Series.has(self, strip: Strip) -> Bool {
  strip.purpose.material == @name and strip.purpose.aging_c == @aging_c
}

pub spec fn is_for(series: Series, strip: Strip) -> Bool {
  strip.purpose.material == series.name and strip.purpose.aging_c == series.aging_c
}

// A result counts if its strip was aged, and at most two hours of that are still to be logged.
spec fn counts(earned: Exposure) -> Bool {
  is_clearly_less(0.0, earned.hours) and earned.pending_seconds <= 2 * 3600
}

// Each finding is a result that counts, from a strip of this series, with that strip's own strength
// and exposure. No strip has two. It's judged by the study's own limit and set size.
pub spec fn is_real(study: Study, series: Series, now: Time) -> Bool {
  study.materials.get(series.name) == series.material
    and names_each_once(series.findings)
    and every finding in series.findings {
      study.strips.get(finding.strip) is some(strip)
        and is_for(series, strip)
        and strip.test is some(test)
        and test.outcome == :strength(finding.strength)
        and counts(exposure(study, strip, now))
        and finding.hours == exposure(study, strip, now).hours
        and finding.pending_hours == exposure(study, strip, now).pending_hours
    }
}

// No result that counts is left out.
pub spec fn is_complete(study: Study, series: Series, now: Time) -> Bool {
  every name, strip in study.strips {
    if is_for(series, strip) and strip.test is some(test) and test.outcome is :strength(_) {
      if counts(exposure(study, strip, now)) {
        series.findings.any(finding => finding.strip == name)
      }
    }
  }
}

// Each of a material's series, hottest first.
pub fn series_of(study: Study, name: Name, now: Time) -> List<Series> {
  claim every series in result {
    is_real(study, series, now) and is_complete(study, series, now)
  }

  claim every _, strip in study.strips {
    if strip.purpose.material == name {
      any series in result { is_for(series, strip) }
    }
  }

  claim every series in result { series.name == name }
  claim result.all_distinct(series => series.aging_c)

  var temperatures = List<SetCelsius>()
  for _, strip in study.strips {
    invariant every key, done in study.strips {
      _rest.has(key) or done.purpose.material != name or temperatures.has(done.purpose.aging_c)
    }

    invariant temperatures.all_distinct(aging_c => aging_c)

    if strip.purpose.material == name { temperatures.push_unique(strip.purpose.aging_c) }
  }

  proof permutation_distinct(temperatures.sorted(), temperatures, aging_c => aging_c)
  hottest_first = temperatures.sorted().reversed()
  hottest_first.map(aging_c => gather(study, name, aging_c, now))
}

fn gather(study: Study, name: Name, aging_c: SetCelsius, now: Time) -> Series {
  claim result.name == name and result.aging_c == aging_c
  claim is_real(study, result, now)
  claim is_complete(study, result, now)

  var series = Series {
    name,
    material: study.materials[name],
    aging_c,
    findings: [],
    findings_if_hot: [],
  }

  for strip_name, strip in study.strips {
    invariant every finding in series.findings { not _rest.has(finding.strip) }

    if series.has(strip) and strip.test is some(test) and test.outcome is :strength(strength) {
      earned = exposure(study, strip, now)
      if earned.pending_seconds > max_gap_seconds {
        series.awaiting_log.push(strip_name)
        continue
      }

      if finding_of(strip_name, strength, earned) is some(finding) { series.findings.push(finding) }
      if finding_of(strip_name, strength, earned.if_gaps_were_hot()) is some(finding) {
        series.findings_if_hot.push(finding)
      }
    }
  }

  series
}

fn finding_of(strip: Name, strength: Strength, earned: Exposure) -> Finding? {
  if not earned.is_aged() { return none }
  Finding { strip, hours: earned.hours, strength, pending_hours: earned.pending_hours }
}

// This is only for the report's second lifetime. Nothing is measured or planned by it.
pub fn Series.if_gaps_were_hot(self) -> Series { Series { ..self, findings: @findings_if_hot } }

pub fn Series.sets(self) -> List<ResultSet> { sets_of(@findings, @material.set_size) }

pub fn Series.is_counted(self, set: ResultSet) -> Bool {
  is_enough(set.members.size, @material.set_size)
}

spec fn is_among(set: ResultSet, sets: [ResultSet]) -> Bool {
  any one in sets { identical(one, set) }
}

// The series is judged by these alone.
pub fn Series.counted_sets(self) -> List<ResultSet> {
  claim every set in result {
    is_among(set, @sets()) and set.members.size * 2 > @material.set_size
  }

  claim every set in @sets() {
    if set.members.size * 2 > @material.set_size { is_among(set, result) }
  }

  @sets().filter(set => @is_counted(set))
}

spec fn is_strong(material: Material, strength: Strength) -> Bool {
  strength.units * 100 > material.unaged_strength.units * material.fails_at_percent
}

// The set's mean strength is above the limit.
spec fn is_intact(material: Material, set: ResultSet) -> Bool {
  opaque
  set.members.sum(member => member.strength.units) * 100
    > material.unaged_strength.units * material.fails_at_percent * set.members.size
}

pub fn Series.has_failed(self, set: ResultSet) -> Bool {
  claim never panics
  claim result == not is_intact(@material, set)

  set.strength().margin(@material) <= 0
}

pub fn Series.passes(self) -> List<ResultSet> {
  claim every set in result { is_among(set, @counted_sets()) and is_intact(@material, set) }
  claim every set in @counted_sets() {
    if is_intact(@material, set) { is_among(set, result) }
  }

  @counted_sets().filter(set => not @has_failed(set))
}

pub fn Series.failures(self) -> List<ResultSet> {
  claim every set in result {
    is_among(set, @counted_sets()) and not is_intact(@material, set)
  }

  claim every set in @counted_sets() { is_intact(@material, set) or is_among(set, result) }

  @counted_sets().filter(set => @has_failed(set))
}

// A pass and then a failure, with no set outside them that says otherwise.
spec fn brackets(series: Series, passed: ResultSet, failed: ResultSet) -> Bool {
  is_intact(series.material, passed)
    and not is_intact(series.material, failed)
    and is_clearly_before(passed, failed)
    and every set in series.counted_sets() {
      if is_intact(series.material, set) {
        is_clearly_before(set, failed)
      } else {
        is_clearly_before(passed, set)
      }
    }
}

pub fn Series.failure(self) -> Failure {
  // A failure time is called measured only if real results lie on both sides of it.
  claim if result is :measured(passed, failed) {
    is_among(passed, @counted_sets())
      and is_among(failed, @counted_sets())
      and brackets(self, passed, failed)
  }

  // It's measured whenever there's such a pair, and no other is narrower.
  claim every pass in @counted_sets() {
    every failure in @counted_sets() {
      if brackets(self, pass, failure) {
        result is :measured(passed, failed)
          and pass.hours <= passed.hours
          and failed.hours <= failure.hours
      }
    }
  }

  (passes, failures) = (@passes(), @failures())
  early_passes = passes.filter(pass => failures.all(failure => pass.is_before(failure)))
  late_failures = failures.filter(failure => passes.all(pass => pass.is_before(failure)))
  start = early_passes.max_by(pass => pass.hours)
  end = late_failures.min_by(failure => failure.hours)
  prove every pass in early_passes { start is some(passed) and pass.hours <= passed.hours }
  prove every failure in late_failures { end is some(failed) and failed.hours <= failure.hours }

  prove every pass in @counted_sets() {
    every failure in @counted_sets() {
      if brackets(self, pass, failure) {
        is_among(pass, early_passes) and is_among(failure, late_failures)
      }
    }
  }

  match (start, end) {
    (some(passed), some(failed)) => :measured(passed, failed)
    (some(passed), none) => :after(passed)
    (none, some(failed)) => :before(failed)
    (none, none) => :unknown
  }
}

// From a pass to a later failure.
pub data Stretch { passed: ResultSet, failed: ResultSet }

// Given the ends of the measured bracket, returns its stretch from the start to the earliest
// failure, and the one from the latest pass to the end. Unless the results disagree, each of them
// is the whole bracket.
pub fn Series.stretches(
  self,
  take passed: ResultSet,
  take failed: ResultSet,
) -> (Stretch, Stretch) {
  (
    Stretch { passed, failed: @earliest_failure() else panic("one has failed") },
    Stretch { passed: @latest_pass() else panic("one has passed"), failed },
  )
}

// The harm to rule out, in terms of the study itself: the lab is told that a failure is measured,
// though one of its strips was still intact by the end of the bracket, or had failed by its start.
// That includes an intact strip whose last hours are still to be logged. In sets, a strip may be
// outvoted, so this is for a size of 1.
pub proof fn no_strip_contradicts_a_measured_failure(study: Study, series: Series, now: Time) {
  require is_real(study, series, now), is_complete(study, series, now)
  require series.material.set_size == 1

  claim if series.failure() is :measured(passed, failed) {
    passed.members[0].strip != failed.members[0].strip and every _, strip in study.strips {
      if is_for(series, strip)
          and strip.test?.outcome is some(:strength(strength))
          and counts(exposure(study, strip, now)) {
        earned = exposure(study, strip, now)
        if is_strong(study.materials[strip.purpose.material], strength) {
          earned.hours < failed.hours and earned.hours + earned.pending_hours < failed.hours
        } else {
          earned.hours > passed.hours
        }
      }
    }
  }

  if series.failure() is :measured(passed, failed) {
    no_finding_contradicts(series, passed, failed)
    a_counted_set_is_real(series, passed)
    a_counted_set_is_real(series, failed)
    some_strip_agrees_with_its_set(series.material, passed)
    some_strip_agrees_with_its_set(series.material, failed)
    prove series.findings.has(passed.members[0]) and series.findings.has(failed.members[0])
  }
}

// The set has real results from over half of `set_size` different strips.
spec fn is_a_real_set(series: Series, set: ResultSet) -> Bool {
  names_each_once(set.members)
    and set.members.size * 2 > series.material.set_size
    and every member in set.members { series.findings.has(member) }
}

// Whatever the size, the lab isn't told so on the word of too few strips, or of means alone: a
// strip of the first set was intact, and one of the second had failed, after more aging than any of
// the first.
pub proof fn a_measured_failure_lies_between_real_sets(study: Study, series: Series, now: Time) {
  require is_real(study, series, now)

  claim if series.failure() is :measured(passed, failed) {
    is_a_real_set(series, passed)
      and is_a_real_set(series, failed)
      and is_all_before(passed, failed)
      and passed.members.any(member => is_strong(series.material, member.strength))
      and failed.members.any(member => not is_strong(series.material, member.strength))
  }

  // There's a lemma for each line of the claim.
  if series.failure() is :measured(passed, failed) {
    a_counted_set_is_real(series, passed)
    a_counted_set_is_real(series, failed)
    sets_keep_their_order(series, passed, failed)
    some_strip_agrees_with_its_set(series.material, passed)
    some_strip_agrees_with_its_set(series.material, failed)
  }
}

// Nor is the lab told so on the word of a strip that can't be told from an unaged one.
pub proof fn a_measured_failure_follows_real_aging(study: Study, series: Series, now: Time) {
  require is_real(study, series, now)

  claim if series.failure() is :measured(passed, _) {
    every member in passed.members {
      is_clearly_less(0.0, exposure(study, study.strips[member.strip], now).hours)
    }
  }

  if series.failure() is :measured(passed, _) { a_counted_set_is_real(series, passed) }
}

// Give or take a billionth, since exposures are rounded.
pub spec fn is_within_a_quarter(start: F64, end: F64) -> Bool {
  end <= start * (1.25 * (1.0 + 1e-9))
}

// The failure is measured, some set had failed within 25% of the bracket's start, and some set
// was intact within 25% of its end. Unless the results disagree, those are the bracket's own ends.
pub spec fn is_pinned_down(series: Series) -> Bool {
  series.failure() is :measured(passed, failed)
    and (series.is_scattered() or is_within_a_quarter(passed.hours, failed.hours))
    and any failure in series.counted_sets() {
      not is_intact(series.material, failure) and is_within_a_quarter(passed.hours, failure.hours)
    }
    and any pass in series.counted_sets() {
      is_intact(series.material, pass) and is_within_a_quarter(pass.hours, failed.hours)
    }
}

pub spec fn has_failed_before(series: Series, hours: F64) -> Bool {
  any set in series.counted_sets() { not is_intact(series.material, set) and set.hours < hours }
}

// True if one set passed after as much aging as another failed with.
pub fn Series.is_scattered(self) -> Bool {
  failures = @failures()
  @passes().any(pass => failures.any(failure => not pass.is_before(failure)))
}

pub fn Series.earliest_failure(self) -> ResultSet? {
  claim if result is some(first) {
    is_among(first, @counted_sets())
      and not is_intact(@material, first)
      and every other in @counted_sets() {
        is_intact(@material, other) or first.hours <= other.hours
      }
  }

  @failures().min_by(failure => failure.hours)
}

pub fn Series.latest_pass(self) -> ResultSet? {
  claim if result is some(last) {
    is_among(last, @counted_sets())
      and is_intact(@material, last)
      and every other in @counted_sets() {
        not is_intact(@material, other) or other.hours <= last.hours
      }
  }

  @passes().max_by(pass => pass.hours)
}

pub fn Series.earliest(self) -> ResultSet? { @counted_sets().min_by(set => set.hours) }
pub fn Series.latest(self) -> ResultSet? { @counted_sets().max_by(set => set.hours) }
