// What the lab says about a material before it's aged.
import json { Json }

pub type FourPlaces = Decimal(4)

// In any unit, so long as a material's strengths all use the same one.
pub type Strength = FourPlaces where 0 <= it <= 1_000_000_000

pub fn read_strength(text: Str) -> Strength? { Strength.of(try FourPlaces.read(text)) }

// A temperature that the lab chooses, as opposed to one that it measures.
pub type SetCelsius = Int where -50 <= it <= 600

pub type UnagedStrength = Strength where it > 0, "must be above 0"
pub type Percent = Int where 1 <= it <= 99
pub type KjPerMol = Int where 10 <= it <= 500
pub type SetSize = Int where 1 <= it <= 10

pub data Material {
  unaged_strength: UnagedStrength,
  fails_at_percent: Percent,
  service_c: SetCelsius,
  // The lab's assumption of how much heat speeds up aging. Results don't change it.
  activation_kj: KjPerMol,
  // How many strips are tested together, and judged by their mean.
  set_size: SetSize = 1,
}

// A size of 1 isn't written, so earlier versions can still read a study that has no sets.
pub Material is Json { omits_defaults = true }

pub fn Material.is_in_sets(self) -> Bool { @set_size > 1 }

// What the report calls the thing that passes or fails.
pub fn Material.unit_name(self) -> Str {
  if @is_in_sets() { "set" } else { "strip" }
}
