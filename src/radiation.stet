// The fourth-power law.

// In W/(m² K⁴).
const stefan_boltzmann = 5.670374419e-8

// At absolute zero a face may have no conductance at all. This much keeps its resistance finite.
const least_conductance = 1e-100

// `strength` is emissivity × σ × area, and `zero` is absolute zero in the problem's scale.
pub data Radiator { strength: F64, zero: F64 }

// Returns none for an emissivity of 0.
pub fn Radiator.of(emissivity: F64, area: F64, absolute_zero: F64?) -> Radiator? {
  if emissivity == 0.0 { return none }
  zero = absolute_zero else panic("a problem with an emissivity radiates")
  Radiator { strength: emissivity * stefan_boltzmann * area, zero }
}

// A trial step may go below absolute zero. Nothing is emitted there, so that a colder face never
// radiates more, and each stage has just one answer.
pub fn Radiator.absolute(self, value: F64) -> F64 { max(value - @zero, 0.0) }

// The difference is factored out, so that two close values keep their digits in either scale.
pub fn Radiator.flow(self, from: F64, to: F64) -> F64 {
  (start, end) = (@absolute(from), @absolute(to))
  @strength * (max(from, @zero) - max(to, @zero)) * (start + end) * (start * start + end * end)
}

// How much more a face gives off for each degree, with a conductance that works beside the
// radiation.
pub fn Radiator.tangent(self, value: F64, conductance: F64) -> F64 {
  max(conductance + 4.0 * @strength * @absolute(value).powi(3), least_conductance)
}

// The absolute temperature at which a face emits this much.
pub fn Radiator.emitting(self, rate: F64) -> F64 { (rate / @strength).sqrt().sqrt() }
