// Estimates a series' failure time from its own results, by straight lines between the points of
// its curve of strength against exposure.
import ./materials { Material }
import ./series { Series, Stretch }
import ./sets { ResultSet, mean_strength }
import ./strength { MeanStrength }

// The fields are read-only, so that no point is made from a set without the strips that tie.
pub type CurvePoint { pub readonly hours: F64, pub readonly strength: MeanStrength }

// What's shown of a set that counts, and estimated from. With a set size of 1, a pass has the mean
// strength of all the passes that tie with it, and so does a failure of the failures.
pub fn CurvePoint.of(series: Series, set: ResultSet) -> CurvePoint {
  if series.material.is_in_sets() {
    return CurvePoint { hours: set.hours, strength: set.strength() }
  }

  alike = if series.has_failed(set) { series.failures() } else { series.passes() }
  ties = alike.filter(other => other.ties(set)).flat_map(other => other.members)
  CurvePoint { hours: set.hours, strength: mean_strength(ties) }
}

// The best guess at the failure time. It's within the bracket if there is one, and otherwise
// follows the loss of strength so far.
pub fn estimate(series: Series) -> F64? {
  material = series.material
  unaged = CurvePoint { hours: 0.0, strength: MeanStrength.unaged(material) }
  match series.failure() {
    // With scatter, strength crosses the limit more than once.
    :measured(passed, failed) => {
      (earlier, later) = series.stretches(passed, failed)
      (crossing_in(series, earlier) + crossing_in(series, later)) / 2.0
    }
    :before(failed) => crossing(material, unaged, CurvePoint.of(series, failed))
    :after(_) | :unknown => {
      latest = CurvePoint.of(series, try latest_to_follow(series))

      // A loss of less than a third of the way to failure may be just noise.
      loss = 100.0 - latest.strength.percent(material)
      is_telling = loss * 3.0 >= F64(100 - material.fails_at_percent)
      if is_telling { crossing(material, unaged, latest) } else { none }
    }
  }
}

// Where single passes and failures tie as the latest result, the loss of strength follows the
// passes.
fn latest_to_follow(series: Series) -> ResultSet? {
  latest = try series.latest()
  if series.material.is_in_sets() { return latest }
  if series.latest_pass() is some(pass) and pass.ties(latest) { pass } else { latest }
}

fn crossing_in(series: Series, stretch: Stretch) -> F64 {
  start = CurvePoint.of(series, stretch.passed)
  end = CurvePoint.of(series, stretch.failed)
  crossing(series.material, start, end)
}

// Where the line through a stronger point and a weaker one meets the limit.
fn crossing(material: Material, stronger: CurvePoint, weaker: CurvePoint) -> F64 {
  require stronger.strength.margin(material) * weaker.strength.strips
    > weaker.strength.margin(material) * stronger.strength.strips

  // The two mean margins are put over one denominator, so that they stay exact.
  high = stronger.strength.margin(material) * weaker.strength.strips
  low = weaker.strength.margin(material) * stronger.strength.strips
  share = F64(high) / F64(high - low)
  stronger.hours + share * (weaker.hours - stronger.hours)
}
