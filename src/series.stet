// A series is the strips of one material that are aged at one temperature. This file gathers their
// results, and sorts them into passes and failures. bracket.stet finds the failure between those.
part bracket, proofs/series

import ./exposure { Exposure, exposure }
import ./lab_time { Time }
import ./materials { Material, SetCelsius, Strength }
import ./names { Name }
import ./sets {
  Finding, ResultSet, is_clearly_before, is_all_before, is_clearly_less, is_enough, names_each_once,
  sets_of,
}
import ./strips { Strip }
import ./study { Study }

pub data Series {
  name: Name,
  material: Material,
  aging_c: SetCelsius,
  findings: List<Finding>,
  // What those would be if the ovens stayed hot through the gaps in their logs.
  findings_if_hot: List<Finding>,
  // Strips whose results don't count yet, since an oven's log stops short of their time in it.
  awaiting_log: List<Name> = [],
}

pub fn Series.has(self, strip: Strip) -> Bool {
  strip.purpose.material == @name and strip.purpose.aging_c == @aging_c
}

pub spec fn is_for(series: Series, strip: Strip) -> Bool {
  strip.purpose.material == series.name and strip.purpose.aging_c == series.aging_c
}

// A result counts if its strip was aged, and at most two hours of that are still to be logged.
spec fn counts(earned: Exposure) -> Bool {
  is_clearly_less(0.0, earned.hours) and earned.pending_seconds <= 2 * 3600
}

// Each finding is a result that counts, from a strip of this series, with that strip's own strength
// and exposure. No strip has two. It's judged by the study's own limit and set size.
pub spec fn is_real(study: Study, series: Series, now: Time) -> Bool {
  study.materials.get(series.name) == series.material
    and names_each_once(series.findings)
    and every finding in series.findings {
      study.strips.get(finding.strip) is some(strip)
        and is_for(series, strip)
        and strip.test is some(test)
        and test.outcome == :strength(finding.strength)
        and counts(exposure(study, strip, now))
        and finding.hours == exposure(study, strip, now).hours
        and finding.pending_hours == exposure(study, strip, now).pending_hours
    }
}

// No result that counts is left out.
pub spec fn is_complete(study: Study, series: Series, now: Time) -> Bool {
  every name, strip in study.strips {
    if is_for(series, strip) and strip.test is some(test) and test.outcome is :strength(_) {
      if counts(exposure(study, strip, now)) {
        series.findings.any(finding => finding.strip == name)
      }
    }
  }
}

// Each of a material's series, hottest first.
pub fn series_of(study: Study, name: Name, now: Time) -> List<Series> {
  claim every series in result {
    is_real(study, series, now) and is_complete(study, series, now)
  }

  claim every _, strip in study.strips {
    if strip.purpose.material == name {
      any series in result { is_for(series, strip) }
    }
  }

  claim every series in result { series.name == name }
  claim result.all_distinct(series => series.aging_c)

  var temperatures = List<SetCelsius>()
  for _, strip in study.strips {
    invariant every key, done in study.strips {
      _rest.has(key) or done.purpose.material != name or temperatures.has(done.purpose.aging_c)
    }

    invariant temperatures.all_distinct(aging_c => aging_c)

    if strip.purpose.material == name { temperatures.push_unique(strip.purpose.aging_c) }
  }

  proof permutation_distinct(temperatures.sorted(), temperatures, aging_c => aging_c)
  hottest_first = temperatures.sorted().reversed()
  hottest_first.map(aging_c => gather(study, name, aging_c, now))
}

fn gather(study: Study, name: Name, aging_c: SetCelsius, now: Time) -> Series {
  claim result.name == name and result.aging_c == aging_c
  claim is_real(study, result, now)
  claim is_complete(study, result, now)

  var series = Series {
    name,
    material: study.materials[name],
    aging_c,
    findings: [],
    findings_if_hot: [],
  }

  for strip_name, strip in study.strips {
    invariant every finding in series.findings { not _rest.has(finding.strip) }

    if series.has(strip) and strip.test is some(test) and test.outcome is :strength(strength) {
      earned = exposure(study, strip, now)
      if earned.is_awaiting_log() {
        series.awaiting_log.push(strip_name)
        continue
      }

      if finding_of(strip_name, strength, earned) is some(finding) { series.findings.push(finding) }
      if finding_of(strip_name, strength, earned.if_gaps_were_hot()) is some(finding) {
        series.findings_if_hot.push(finding)
      }
    }
  }

  series
}

fn finding_of(strip: Name, strength: Strength, earned: Exposure) -> Finding? {
  if not earned.is_aged() { return none }
  Finding { strip, hours: earned.hours, strength, pending_hours: earned.pending_hours }
}

// This is only for the report's second lifetime. Nothing is measured or planned by it.
pub fn Series.if_gaps_were_hot(self) -> Series { Series { ..self, findings: @findings_if_hot } }

pub fn Series.sets(self) -> List<ResultSet> { sets_of(@findings, @material.set_size) }

pub fn Series.is_counted(self, set: ResultSet) -> Bool {
  is_enough(set.members.size, @material.set_size)
}

spec fn is_among(set: ResultSet, sets: [ResultSet]) -> Bool {
  any one in sets { identical(one, set) }
}

// The series is judged by these alone.
pub fn Series.counted_sets(self) -> List<ResultSet> {
  claim every set in result {
    is_among(set, @sets()) and set.members.size * 2 > @material.set_size
  }

  claim every set in @sets() {
    if set.members.size * 2 > @material.set_size { is_among(set, result) }
  }

  @sets().filter(set => @is_counted(set))
}

spec fn is_strong(material: Material, strength: Strength) -> Bool {
  strength.units * 100 > material.unaged_strength.units * material.fails_at_percent
}

// The set's mean strength is above the limit.
spec fn is_intact(material: Material, set: ResultSet) -> Bool {
  opaque
  set.members.sum(member => member.strength.units) * 100
    > material.unaged_strength.units * material.fails_at_percent * set.members.size
}

pub fn Series.has_failed(self, set: ResultSet) -> Bool {
  claim never panics
  claim result == not is_intact(@material, set)

  set.strength().margin(@material) <= 0
}

pub fn Series.passes(self) -> List<ResultSet> {
  claim every set in result { is_among(set, @counted_sets()) and is_intact(@material, set) }
  claim every set in @counted_sets() {
    if is_intact(@material, set) { is_among(set, result) }
  }

  @counted_sets().filter(set => not @has_failed(set))
}

pub fn Series.failures(self) -> List<ResultSet> {
  claim every set in result {
    is_among(set, @counted_sets()) and not is_intact(@material, set)
  }

  claim every set in @counted_sets() { is_intact(@material, set) or is_among(set, result) }

  @counted_sets().filter(set => @has_failed(set))
}

pub spec fn has_failed_before(series: Series, hours: F64) -> Bool {
  any set in series.counted_sets() { not is_intact(series.material, set) and set.hours < hours }
}

pub fn Series.earliest_failure(self) -> ResultSet? {
  claim if result is some(first) {
    is_among(first, @counted_sets())
      and not is_intact(@material, first)
      and every other in @counted_sets() {
        is_intact(@material, other) or first.hours <= other.hours
      }
  }

  @failures().min_by(failure => failure.hours)
}

pub fn Series.latest_pass(self) -> ResultSet? {
  claim if result is some(last) {
    is_among(last, @counted_sets())
      and is_intact(@material, last)
      and every other in @counted_sets() {
        not is_intact(@material, other) or other.hours <= last.hours
      }
  }

  @passes().max_by(pass => pass.hours)
}

pub fn Series.earliest(self) -> ResultSet? { @counted_sets().min_by(set => set.hours) }
pub fn Series.latest(self) -> ResultSet? { @counted_sets().max_by(set => set.hours) }
