// The mean strength of one or more strips, and how it compares with their material's limit.
import ./materials { Material }

// It's kept as a sum in the strengths' smallest units, which is exact where a quotient isn't.
pub data MeanStrength { total_units: i128, strips: Size }

pub fn MeanStrength.unaged(material: Material) -> MeanStrength {
  MeanStrength { total_units: material.unaged_strength.units, strips: 1 }
}

pub fn MeanStrength.units(self) -> F64 { F64(@total_units) / F64(@strips) }

// The share of the unaged strength that's left.
pub fn MeanStrength.percent(self, material: Material) -> F64 {
  100.0 * @units() / F64(material.unaged_strength.units)
}

// How far the strengths are above the limit in all, in hundredths of their smallest unit.
pub fn MeanStrength.margin(self, material: Material) -> i128 {
  limit = i128(material.unaged_strength.units * material.fails_at_percent)
  @total_units * 100 - limit * @strips
}
