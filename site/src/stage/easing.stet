// How a movement starts and stops. `progress` runs from 0 to 1.
pub fn eased(progress: F64) -> F64 { progress * progress * (3.0 - 2.0 * progress) }

// The same, in just a part of the movement.
pub fn eased_between(start: F64, end: F64, progress: F64) -> F64 {
  eased(((progress - start) / (end - start)).clamp(0.0, 1.0))
}

// This rises from 0 to 1, and comes back.
pub fn swell(progress: F64) -> F64 { 4.0 * eased(progress) * (1.0 - eased(progress)) }
