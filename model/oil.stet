// How the oil's properties depend on its temperature and pressure.

// Absolute zero in °C, and the pressure of the air in Pa.
pub const absolute_zero = -273.15
pub const atmosphere = 101_325.0

// The temperature, in °C, at which the oil's density is given and the damper is filled.
pub const fill_temperature = 20.0

// An oil, as its data sheet describes it.
pub data Oil {
  // In kg/m³, at 20 °C and one atmosphere.
  density: F64,
  // In Pa. The lower it is, the springier the oil, and the more the force lags.
  bulk_modulus: F64,
  // The share by which the oil's volume grows for each kelvin.
  expansion: F64,
  // In J/(kg K).
  specific_heat: F64,
  // Kinematic viscosity at 40 °C, in m²/s. One centistoke is 1e-6.
  viscosity_at_40: F64,
  // The same at 100 °C.
  viscosity_at_100: F64,
  // The absolute pressure at which the oil bubbles at 40 °C, in Pa.
  vapor_pressure_at_40: F64,
  // The same at 100 °C.
  vapor_pressure_at_100: F64,
}

// An oil at one temperature.
pub data Fluid {
  // At one atmosphere.
  resting_density: F64,
  bulk_modulus: F64,
  // Dynamic viscosity, in Pa s.
  viscosity: F64,
  vapor_pressure: F64,
}

pub fn kelvin(celsius: F64) -> F64 { celsius - absolute_zero }

pub fn Oil.at(self, temperature: F64) -> Fluid {
  resting_density = @density * (@expansion * (fill_temperature - temperature)).exp()
  Fluid {
    resting_density,
    bulk_modulus: @bulk_modulus,
    viscosity: resting_density * arrhenius(@viscosity_at_40, @viscosity_at_100, temperature),
    vapor_pressure: arrhenius(@vapor_pressure_at_40, @vapor_pressure_at_100, temperature),
  }
}

// The curve through two data sheet values whose logarithm is linear in 1/T. That's Andrade's law
// for viscosity, and the Clausius-Clapeyron relation for vapor pressure.
fn arrhenius(at_40: F64, at_100: F64, temperature: F64) -> F64 {
  share = (temperature - 40.0) / 60.0 * kelvin(100.0) / kelvin(temperature)
  at_40 * (at_100 / at_40).pow(share)
}

pub fn Fluid.density(self, pressure: F64) -> F64 {
  @resting_density * (1.0 + (pressure - atmosphere) / @bulk_modulus)
}

// What fills a chamber: liquid at some pressure, and perhaps foam and vapor, whose mass is ignored.
pub data Contents {
  pressure: F64,
  // How much more room there is than the liquid and any gas would fill at the vapor pressure. It's
  // negative until the oil bubbles, and passes smoothly through zero, where the pressure has a
  // kink.
  slack: F64,
  // The share of the oil's air that's foam, and the room that it takes.
  free_share: F64 = 0.0,
  foam_volume: F64 = 0.0,
}

pub fn Contents.vapor_volume(self) -> F64 { max(@slack, 0.0) }

// The oil is at its vapor pressure, or else is above it and has no vapor.
pub spec fn Fluid.allows(self, contents: Contents) -> Bool {
  identical(contents.pressure, @vapor_pressure)
    or (contents.pressure > @vapor_pressure and contents.slack <= 0.0)
}

// The oil's `pressure` is what it would be without bubbling. It can't be stretched below its vapor
// pressure, so it stays at that, and vapor takes up the slack.
pub fn Fluid.settle(self, pressure: F64, slack: F64) -> Contents {
  Contents {
    pressure: if slack <= 0.0 and pressure > @vapor_pressure { pressure } else { @vapor_pressure },
    slack,
  }
}

// Puts `mass` of oil in a sealed `volume`.
pub fn Fluid.confine(self, mass: F64, volume: F64) -> Contents {
  pressure = atmosphere + @bulk_modulus * (mass / (@resting_density * volume) - 1.0)
  @settle(pressure, volume - mass / @density(@vapor_pressure))
}

// The mass of the oil that takes this `room` with its foam.
pub fn Fluid.weigh(self, contents: Contents, room: F64) -> F64 {
  @density(contents.pressure) * (room - contents.foam_volume)
}
