// The air that's in the oil. It comes out as foam at low pressure, and is slow to go back.

// The air that an oil holds. With a content of zero there's none, and the other fields are ignored.
pub data Air {
  // The volume of air for each volume of oil, both at 20 °C and one atmosphere.
  content: F64,
  // The absolute pressure below which air comes out of the oil, in Pa. It's at least 1,000.
  saturation_pressure: F64,
  // The time constant with which it comes out, in s.
  release_time: F64,
  // The time constant with which it goes back, in s.
  dissolving_time: F64,
}

// Oil has to be more than this far below its saturation pressure to foam, in Pa. Oil that was
// saturated as filled comes to rest at just that pressure, and rounding mustn't tip it over.
pub const saturation_margin = 0.1

// The pressure below which the oil foams. Oil with no air never does.
pub fn Air.foaming_pressure(self) -> F64 {
  if @content == 0.0 { -F64.infinity() } else { @saturation_pressure - saturation_margin }
}

// The free share that the air would settle to at this pressure.
pub fn Air.target(self, pressure: F64) -> F64 {
  foaming_pressure = @foaming_pressure()
  if pressure < foaming_pressure { 1.0 - pressure / foaming_pressure } else { 0.0 }
}

// How much of the way to its target a free share goes, from below it and from above it.
pub data Pace { release: F64, dissolving: F64 }

pub const at_once = Pace { release: 1.0, dissolving: 1.0 }

pub fn Pace.toward(self, share: F64, target: F64) -> F64 {
  share + (target - share) * (if share < target { @release } else { @dissolving })
}

// In a stage of `seconds`, a share goes toward the target at the stage's start by the first pace,
// and then toward the one at its end by the second. That's exact for a target that moves steadily
// on one side of the share, and it never overshoots, so foam can be left to clear in one step.
pub fn Air.paces(self, seconds: F64) -> (Pace, Pace) {
  (early_release, late_release) = portions(seconds / @release_time)
  (early_dissolving, late_dissolving) = portions(seconds / @dissolving_time)
  early = Pace { release: early_release, dissolving: early_dissolving }
  (early, Pace { release: late_release, dissolving: late_dissolving })
}

// The two portions of the way, for a stage that lasts `decay` time constants.
fn portions(decay: F64) -> (F64, F64) {
  // The formulas lose their digits near zero, and have no value at infinity.
  if decay < 1e-5 {
    return (decay * (0.5 - decay / 12.0), decay * (0.5 - decay / 6.0))
  }

  if decay > 1e20 { return (1.0, 1.0) }

  (1.0 - decay / decay.expm1(), 1.0 + (-decay).expm1() / decay)
}
