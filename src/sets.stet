// Gathers a series' results into sets, which are judged by their means. With a set size of 1, each
// result is a set of its own.
import ./exposure { Hours, tie_hours }
import ./materials { SetSize, Strength }
import ./names { Name }
import ./strength { MeanStrength }

// A set reaches 5% past its first result. Exposures are rounded, which mustn't keep one out.
pub const set_ratio = 1.05 * (1.0 + 1e-9)

// A strip's measured strength, the exposure that it had, and what the next log may add to that.
pub data Finding { strip: Name, hours: Hours, strength: Strength, pending_hours: Hours = 0.0 }

// The members are in the order that the study lists them. The hours are their means.
pub type ResultSet {
  pub readonly members: List<Finding>,
  pub readonly hours: Hours,
  pub readonly pending_hours: Hours,
}
  // A set has results, and its exposure lies among theirs.
  claim any member in @members { member.hours <= @hours }
  claim any member in @members { @hours <= member.hours }
  claim any member in @members { member.pending_hours <= @pending_hours }
  claim any member in @members { @pending_hours <= member.pending_hours }

pub fn ResultSet.new(take members: List<Finding>) -> ResultSet {
  require not members.is_empty()
  claim never panics
  claim identical(result.members, members)

  hours = mean(members.map(member => member.hours))
  pending_hours = mean(members.map(member => member.pending_hours))
  ResultSet { members, hours, pending_hours }
}

// Rounding mustn't make this depend on the order of the values, or put it outside of them.
fn mean(values: [Hours]) -> Hours {
  require not values.is_empty()
  claim never panics
  claim any value in values { value <= result }
  claim any value in values { result <= value }

  rising = values.sorted_by(value => value)
  var total: Hours = 0.0
  for value in rising { total += value }
  (total / F64(rising.size)).clamp(rising[0], rising[rising.size - 1])
}

pub fn mean_strength(findings: [Finding]) -> MeanStrength {
  MeanStrength {
    total_units: findings.sum(finding => i128(finding.strength.units)),
    strips: findings.size,
  }
}

pub fn ResultSet.strength(self) -> MeanStrength { mean_strength(@members) }

// Exposures tie unless they're over a hundredth of an hour and a millionth apart. Rounding depends
// on how a strip's time is split up, but stays under a millionth for billions of readings.
fn is_less(hours: F64, more: F64) -> Bool { hours + tie_hours < more and hours * 1.000001 < more }

// This goes by logged exposure alone.
pub fn ResultSet.ties(self, other: ResultSet) -> Bool {
  not is_less(@hours, other.hours) and not is_less(other.hours, @hours)
}

pub fn ResultSet.is_before(self, other: ResultSet) -> Bool {
  claim result == is_clearly_before(self, other)

  is_less(@hours + @pending_hours, other.hours)
}

// That stays so when the first one's log catches up.
pub spec fn is_clearly_before(first: ResultSet, second: ResultSet) -> Bool {
  first.hours < second.hours and is_clearly_less(first.hours + first.pending_hours, second.hours)
}

pub spec fn is_clearly_less(hours: F64, more: F64) -> Bool {
  hours < more and hours + 0.01 < more and hours * 1.000001 < more
}

// Whether a set of this many results counts.
pub fn is_enough(results: Size, set_size: SetSize) -> Bool { results * 2 > set_size }

// How many sets that count can be made of this many strips.
pub fn sets_in(strips: Size, set_size: SetSize) -> Int {
  strips / set_size + if is_enough(strips % set_size, set_size) { 1 } else { 0 }
}

// Whether a set that starts at this exposure extends as far as `hours`.
pub fn reaches(start: F64, hours: F64) -> Bool { hours <= start * set_ratio }

pub spec fn names_each_once(findings: [Finding]) -> Bool {
  findings.all_distinct(finding => finding.strip)
}

// The set has just the results from its first one's exposure to 5% more, give or take a billionth.
spec fn is_gathered(set: ResultSet, findings: [Finding]) -> Bool {
  any first in set.members {
    every finding in findings {
      set.members.has(finding)
        == (first.hours <= finding.hours <= first.hours * (1.05 * (1.0 + 1e-9)))
    }
  }
}

pub spec fn is_all_before(earlier: ResultSet, later: ResultSet) -> Bool {
  every one in earlier.members {
    every other in later.members { one.hours < other.hours }
  }
}

pub fn sets_of(findings: [Finding], set_size: SetSize) -> List<ResultSet> {
  claim never panics
  claim terminates

  // No result is made up, left out or counted twice in its set.
  claim every set in result {
    every member in set.members { findings.has(member) }
  }

  claim every finding in findings {
    any set in result { set.members.has(finding) }
  }

  claim if names_each_once(findings) {
    every set in result { names_each_once(set.members) }
  }

  // No result is in two sets: each is alone, or else the sets are in order and don't overlap.
  claim if set_size == 1 {
    result.size == findings.size and every at, set in result {
      set.members.size == 1 and identical(set.members[0], findings[at])
    }
  } else {
    every j in 0..result.size {
      every i in 0..j { is_all_before(result[i], result[j]) }
    }
  }

  claim if set_size > 1 {
    every set in result { is_gathered(set, findings) }
  }

  if set_size == 1 { return findings.map(finding => ResultSet([finding])) }

  var sets = List<ResultSet>(), left = copy findings
  while left.min_by(finding => finding.hours)?.hours is some(start) {
    decreases left.size
    invariant sets.size + left.size <= findings.size
    invariant every finding in left { findings.has(finding) }
    invariant if names_each_once(findings) { names_each_once(left) }
    invariant every finding in findings {
      left.has(finding) or any set in sets { set.members.has(finding) }
    }

    invariant every finding in findings {
      left.has(finding) or every later in left { finding.hours < later.hours }
    }

    invariant every set in sets {
      every member in set.members {
        findings.has(member) and every later in left { member.hours < later.hours }
      }
    }

    invariant if names_each_once(findings) {
      every set in sets { names_each_once(set.members) }
    }

    invariant every j in 0..sets.size {
      every i in 0..j { is_all_before(sets[i], sets[j]) }
    }

    invariant every set in sets { is_gathered(set, findings) }

    members = left.filter(finding => reaches(start, finding.hours))
    prove every finding in left { start <= finding.hours }
    prove reaches(start, start)
    prove any first in members { first.hours == start }
    prove if names_each_once(left) { names_each_once(members) }
    prove every finding in findings {
      members.has(finding) == (start <= finding.hours and reaches(start, finding.hours))
    }

    next = ResultSet(members)
    prove is_gathered(next, findings)
    prove if names_each_once(findings) { names_each_once(next.members) }
    sets.push(next)
    left.retain(finding => not reaches(start, finding.hours))
  }

  sets
}
