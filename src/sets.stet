// Gathers a series' results into sets, which are judged by their means. With a set size of 1, each
// result is a set of its own.
import ./exposure { Hours, tie_hours }
import ./materials { SetSize, Strength }
import ./names { Name }

// A set reaches 5% past its first result. Exposures are rounded, which mustn't keep one out.
pub const set_ratio = 1.05 * (1.0 + 1e-9)

// A strip's measured strength, the exposure that it had, and what the next log may add to that.
pub data Finding { strip: Name, hours: Hours, strength: Strength, pending_hours: Hours = 0.0 }

// The members are in the order that the study lists them, and the hours are their means.
pub type ResultSet {
  pub readonly members: List<Finding>,
  pub readonly hours: Hours,
  pub readonly pending_hours: Hours,
}

pub fn ResultSet.new(take members: List<Finding>) -> ResultSet {
  require not members.is_empty()

  hours = mean(members.map(member => member.hours))
  pending_hours = mean(members.map(member => member.pending_hours))
  ResultSet { members, hours, pending_hours }
}

// Rounding mustn't make this depend on the order of the values, or put it outside of them.
fn mean(values: [Hours]) -> Hours {
  rising = values.sorted_by(value => value)
  (rising.sum(value => F64(value)) / F64(rising.size)).clamp(rising[0], rising[rising.size - 1])
}

// The sum of the strengths, in their smallest units. Unlike their mean, it's exact.
pub fn ResultSet.total_units(self) -> i128 { @members.sum(member => i128(member.strength.units)) }

pub fn ResultSet.mean_units(self) -> F64 { F64(@total_units()) / F64(@members.size) }

// Exposures tie unless they're over a hundredth of an hour and a millionth apart. Rounding depends
// on how a strip's time is split up, but stays under a millionth for billions of readings.
pub fn ResultSet.is_before(self, other: ResultSet) -> Bool {
  claim result == is_clearly_before(self, other)

  most = @hours + @pending_hours
  most + tie_hours < other.hours and most * 1.000001 < other.hours
}

// That stays so when the first one's log catches up.
pub spec fn is_clearly_before(first: ResultSet, second: ResultSet) -> Bool {
  first.hours < second.hours and is_clearly_less(first.hours + first.pending_hours, second.hours)
}

pub spec fn is_clearly_less(hours: F64, more: F64) -> Bool {
  hours < more and hours + 0.01 < more and hours * 1.000001 < more
}

// Whether a set of this many results counts.
pub fn is_enough(results: Size, set_size: SetSize) -> Bool { results * 2 > set_size }

// How many sets that count can be made of this many strips.
pub fn sets_in(strips: Size, set_size: SetSize) -> Int {
  strips / set_size + if is_enough(strips % set_size, set_size) { 1 } else { 0 }
}

// Whether a set that starts at this exposure extends as far as `hours`.
pub fn reaches(start: F64, hours: F64) -> Bool { hours <= start * set_ratio }

// For a size over 1, the sets are in order of exposure.
pub fn sets_of(findings: [Finding], set_size: SetSize) -> List<ResultSet> {
  if set_size == 1 { return findings.map(finding => ResultSet([finding])) }

  var sets = List<ResultSet>(), left = copy findings
  while left.min_by(finding => finding.hours)?.hours is some(start) {
    sets.push(ResultSet(left.filter(finding => reaches(start, finding.hours))))
    left.retain(finding => not reaches(start, finding.hours))
  }

  sets
}
