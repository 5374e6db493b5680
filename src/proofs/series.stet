// What a measured failure says about the strips themselves. The first three proofs are the rules
// that the lab relies on, and the rest are lemmas.
part of series

// The harm to rule out, in terms of the study itself: the lab is told that a failure is measured,
// though one of its strips was still intact by the end of the bracket, or had failed by its start.
// That includes an intact strip whose last hours are still to be logged. In sets, a strip may be
// outvoted, so this is for a size of 1.
pub proof fn no_strip_contradicts_a_measured_failure(study: Study, series: Series, now: Time) {
  require is_real(study, series, now), is_complete(study, series, now)
  require series.material.set_size == 1

  claim if series.failure() is :measured(passed, failed) {
    passed.members[0].strip != failed.members[0].strip and every _, strip in study.strips {
      if is_for(series, strip)
          and strip.test?.outcome is some(:strength(strength))
          and counts(exposure(study, strip, now)) {
        earned = exposure(study, strip, now)
        if is_strong(study.materials[strip.purpose.material], strength) {
          earned.hours < failed.hours and earned.hours + earned.pending_hours < failed.hours
        } else {
          earned.hours > passed.hours
        }
      }
    }
  }

  if series.failure() is :measured(passed, failed) {
    no_finding_contradicts(series, passed, failed)
    a_counted_set_is_real(series, passed)
    a_counted_set_is_real(series, failed)
    some_strip_agrees_with_its_set(series.material, passed)
    some_strip_agrees_with_its_set(series.material, failed)
    prove series.findings.has(passed.members[0]) and series.findings.has(failed.members[0])
  }
}

// The set has real results from over half of `set_size` different strips.
spec fn is_a_real_set(series: Series, set: ResultSet) -> Bool {
  names_each_once(set.members)
    and set.members.size * 2 > series.material.set_size
    and every member in set.members { series.findings.has(member) }
}

// Whatever the size, the lab isn't told so on the word of too few strips, or of means alone: a
// strip of the first set was intact, and one of the second had failed, after more aging than any of
// the first.
pub proof fn a_measured_failure_lies_between_real_sets(study: Study, series: Series, now: Time) {
  require is_real(study, series, now)

  claim if series.failure() is :measured(passed, failed) {
    is_a_real_set(series, passed)
      and is_a_real_set(series, failed)
      and is_all_before(passed, failed)
      and passed.members.any(member => is_strong(series.material, member.strength))
      and failed.members.any(member => not is_strong(series.material, member.strength))
  }

  // There's a lemma for each line of the claim.
  if series.failure() is :measured(passed, failed) {
    a_counted_set_is_real(series, passed)
    a_counted_set_is_real(series, failed)
    sets_keep_their_order(series, passed, failed)
    some_strip_agrees_with_its_set(series.material, passed)
    some_strip_agrees_with_its_set(series.material, failed)
  }
}

// Nor is the lab told so on the word of a strip that can't be told from an unaged one.
pub proof fn a_measured_failure_follows_real_aging(study: Study, series: Series, now: Time) {
  require is_real(study, series, now)

  claim if series.failure() is :measured(passed, _) {
    every member in passed.members {
      is_clearly_less(0.0, exposure(study, study.strips[member.strip], now).hours)
    }
  }

  if series.failure() is :measured(passed, _) { a_counted_set_is_real(series, passed) }
}

proof fn a_counted_set_is_real(series: Series, set: ResultSet) {
  require names_each_once(series.findings), is_among(set, series.counted_sets())
  claim is_a_real_set(series, set)
  claim if series.material.set_size == 1 { set.members.size == 1 }
}

proof fn sets_keep_their_order(series: Series, first: ResultSet, second: ResultSet) {
  require is_among(first, series.counted_sets()), is_among(second, series.counted_sets())
  require first.hours < second.hours
  claim is_all_before(first, second)

  // Of two sets, one is wholly before the other, and their means rule out the second.
  prove not is_all_before(second, first)
}

proof fn some_strip_agrees_with_its_set(material: Material, set: ResultSet) {
  claim any member in set.members {
    is_strong(material, member.strength) == is_intact(material, set)
  }

  spec limit = material.unaged_strength.units * material.fails_at_percent / 100

  // If all the strips are on one side of the limit, so is their mean.
  if set.members.all(member => is_strong(material, member.strength)) {
    sum_bounds(set.members, member => member.strength.units, limit + 1, 10_000_000_000_000)
  } else if set.members.all(member => not is_strong(material, member.strength)) {
    sum_bounds(set.members, member => member.strength.units, 0, limit)
  }
}

proof fn no_finding_contradicts(series: Series, passed: ResultSet, failed: ResultSet) {
  require series.material.set_size == 1, brackets(series, passed, failed)
  claim every finding in series.findings {
    if is_strong(series.material, finding.strength) {
      finding.hours < failed.hours and finding.hours + finding.pending_hours < failed.hours
    } else {
      finding.hours > passed.hours
    }
  }

  prove every at, finding in series.findings {
    series.sets()[at].hours == finding.hours
      and series.sets()[at].pending_hours == finding.pending_hours
      and is_intact(series.material, series.sets()[at])
        == is_strong(series.material, finding.strength)
      and is_among(series.sets()[at], series.counted_sets())
  } by {
    some_strip_agrees_with_its_set(series.material, series.sets()[at])
  }
}

// Whether a measured failure is pinned down depends only on its two stretches.
pub proof fn pinned_by_its_stretches(series: Series, earlier: Stretch, later: Stretch) {
  require series.failure() is :measured(start, end)
    and identical(start, earlier.passed)
    and identical(end, later.failed)
  require series.earliest_failure() is some(set) and identical(set, earlier.failed)
  require series.latest_pass() is some(set) and identical(set, later.passed)
  claim is_pinned_down(series)
    == (is_within_a_quarter(earlier.passed.hours, earlier.failed.hours)
      and is_within_a_quarter(later.passed.hours, later.failed.hours))

  prove series.is_scattered() or later.failed.hours <= earlier.failed.hours
  prove every pass in series.counted_sets() {
    if is_intact(series.material, pass) {
      pass.hours * (1.25 * (1.0 + 1e-9)) <= later.passed.hours * (1.25 * (1.0 + 1e-9))
    }
  } by {
    widening_keeps_order(pass.hours, later.passed.hours)
  }
}

proof fn widening_keeps_order(less: F64, more: F64) {
  claim if less <= more { less * (1.25 * (1.0 + 1e-9)) <= more * (1.25 * (1.0 + 1e-9)) }
}
