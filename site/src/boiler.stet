// The steam in the chef's head, and the two ears that let it out.

// There's one unit for each tick in a second, so a rate in units a tick is also in psi a second.
pub const units_per_psi = 120
pub const full = 100 * units_per_psi
pub const calm = 25 * units_per_psi

// The most steam that one ear lets out in a tick.
pub const ear_flow = 8

pub type Pressure = Int where 0 <= it <= full
pub type Flow = Int where 0 <= it <= ear_flow

// Which ears are open. Left and right are as the player sees them, when the chef is upright.
pub data Ears { left: Bool = false, right: Bool = false }

// The steam that left each ear in a tick, which is all that there is to push him.
pub data Jets { left: Flow = 0, right: Flow = 0 }

pub fn Jets.total(self) -> Int { @left + @right }

// The steam that these ears let out in one tick.
pub fn release(pressure: Pressure, ears: Ears) -> Jets {
  claim result.total() <= pressure
  claim if not ears.left { result.left == 0 }
  claim if not ears.right { result.right == 0 }

  // While there's steam enough, an open ear gets its whole flow.
  claim if pressure >= 2 * ear_flow and ears.left { result.left == ear_flow }
  claim if pressure >= 2 * ear_flow and ears.right { result.right == ear_flow }

  // When there isn't, he can still use the last of it.
  claim if ears.left != ears.right { result.total() == min(pressure, ear_flow) }
  claim if ears.left and ears.right { result.total() == min(pressure, 2 * ear_flow) }

  // Running dry with both ears open doesn't throw him into a spin.
  claim if ears.left and ears.right { (result.left - result.right).abs() <= 1 }

  share = if ears.left and ears.right { (pressure + 1) / 2 } else { pressure }
  left = if ears.left { min(ear_flow, share) } else { 0 }
  right = if ears.right { min(ear_flow, pressure - left) } else { 0 }
  Jets { left, right }
}

// This rounds up, so the gauge reads 0 only when he's empty, and 25 or less only when he's calm.
pub fn psi(pressure: Pressure) -> Int {
  claim (result == 0) == (pressure == 0)
  claim (result <= 25) == (pressure <= calm)

  (pressure + units_per_psi - 1) / units_per_psi
}
