// Lemmas that lead from a series' sets back to its strips.
part of series

proof fn a_counted_set_is_real(series: Series, set: ResultSet) {
  require names_each_once(series.findings), is_among(set, series.counted_sets())
  claim is_a_real_set(series, set)
  claim if series.material.set_size == 1 { set.members.size == 1 }
}

proof fn sets_keep_their_order(series: Series, first: ResultSet, second: ResultSet) {
  require is_among(first, series.counted_sets()), is_among(second, series.counted_sets())
  require first.hours < second.hours
  claim is_all_before(first, second)

  prove not is_all_before(second, first)
}

proof fn some_strip_agrees_with_its_set(material: Material, set: ResultSet) {
  claim any member in set.members {
    is_strong(material, member.strength) == is_intact(material, set)
  }

  spec limit = material.unaged_strength.units * material.fails_at_percent / 100

  // If all the strips are on one side of the limit, so is their mean.
  if set.members.all(member => is_strong(material, member.strength)) {
    sum_bounds(set.members, member => member.strength.units, limit + 1, 10_000_000_000_000)
  } else if set.members.all(member => not is_strong(material, member.strength)) {
    sum_bounds(set.members, member => member.strength.units, 0, limit)
  }
}

proof fn no_finding_contradicts(series: Series, passed: ResultSet, failed: ResultSet) {
  require series.material.set_size == 1, brackets(series, passed, failed)
  claim every finding in series.findings {
    if is_strong(series.material, finding.strength) {
      finding.hours < failed.hours and finding.hours + finding.pending_hours < failed.hours
    } else {
      finding.hours > passed.hours
    }
  }

  prove every at, finding in series.findings {
    series.sets()[at].hours == finding.hours
      and series.sets()[at].pending_hours == finding.pending_hours
      and is_intact(series.material, series.sets()[at])
        == is_strong(series.material, finding.strength)
      and is_among(series.sets()[at], series.counted_sets())
  } by {
    some_strip_agrees_with_its_set(series.material, series.sets()[at])
  }
}

// Whether a measured failure is pinned down depends only on its two stretches.
pub proof fn pinned_by_its_stretches(series: Series, earlier: Stretch, later: Stretch) {
  require series.failure() is :measured(start, end)
    and identical(start, earlier.passed)
    and identical(end, later.failed)
  require series.earliest_failure() is some(set) and identical(set, earlier.failed)
  require series.latest_pass() is some(set) and identical(set, later.passed)
  claim is_pinned_down(series)
    == (is_within_a_quarter(earlier.passed.hours, earlier.failed.hours)
      and is_within_a_quarter(later.passed.hours, later.failed.hours))

  prove series.is_scattered() or later.failed.hours <= earlier.failed.hours
  prove every pass in series.counted_sets() {
    if is_intact(series.material, pass) {
      pass.hours * (1.25 * (1.0 + 1e-9)) <= later.passed.hours * (1.25 * (1.0 + 1e-9))
    }
  } by {
    widening_keeps_order(pass.hours, later.passed.hours)
  }
}

proof fn widening_keeps_order(less: F64, more: F64) {
  claim if less <= more { less * (1.25 * (1.0 + 1e-9)) <= more * (1.25 * (1.0 + 1e-9)) }
}
