// The Arrhenius law: the logarithm of the time that aging takes is linear in 1 / kelvin.

const gas_constant = 0.008314462618  // In kJ / (mol K).

pub fn inverse_kelvin(celsius: F64) -> F64 { 1.0 / (celsius + 273.15) }

// The slope of that line, for an activation energy in kJ/mol.
pub fn slope_of(kj: Int) -> F64 { F64(kj) / gas_constant }

// How many hours at `reference_c` age a material as much as one hour at `celsius`.
pub fn speed(kj: Int, celsius: F64, reference_c: F64) -> F64 {
  (slope_of(kj) * (inverse_kelvin(reference_c) - inverse_kelvin(celsius))).exp()
}

expect speed(100, 120.0, 120.0) == 1.0
expect speed(100, 130.0, 120.0).to_fixed(3) == "2.136"
expect speed(53, 20.0, 30.0).to_fixed(2) == "0.49"  // The rule of thumb: half for ten degrees.
