// Everything about a damper that stays the same as it moves, and the checks on those numbers.

import ./air { Air }
import ./oil { Oil, absolute_zero, atmosphere }
import ./passages { Bleed, Leak, Valve, circle_area }

// A monotube damper. Its piston divides the oil into the rebound chamber, around the rod, and the
// compression chamber. Beyond that is the gas, behind a floating piston that has no mass.
// Lengths are in m, and volumes in m³. It's filled at 20 °C, while it's fully extended, and
// with all of the oil's air dissolved.
pub data Design {
  // The tube's inside diameter.
  bore: F64,
  rod_diameter: F64,
  // The piston's position runs from 0, fully extended, to this, fully compressed.
  stroke: F64,
  // The oil in the rebound chamber, as filled.
  rebound_volume: F64,
  // The oil in the compression chamber, as filled.
  compression_volume: F64,
  gas: Gas,
  oil: Oil,
  bleed: Bleed,
  leak: Leak,
  // Lets oil out of the compression chamber as the damper shortens.
  compression_valve: Valve,
  // Lets oil out of the rebound chamber as the damper extends.
  rebound_valve: Valve,
  cooling: Cooling,
  air: Air,
}

// The cushion of gas, as filled.
pub data Gas {
  // In m³.
  volume: F64,
  // Absolute, in Pa. It's at least 1,000.
  pressure: F64,
  // The n in p V^n: 1 if it's squeezed slowly, and 1.4 for nitrogen that's squeezed quickly.
  exponent: F64,
}

// Where the heat goes. The oil, the metal and the gas share one temperature.
pub data Cooling {
  // Of the metal, without the oil, in J/K.
  heat_capacity: F64,
  // From the tube to the air, in W/K. Zero means that it's insulated.
  conductance: F64,
  // In °C.
  air_temperature: F64,
}

// The three numbers of a design that its adjusters can change during a run.
pub data Settings {
  // The design's `bleed.diameter`, in m. Zero shuts the bleed.
  bleed_diameter: F64,
  // Its `compression_valve.preload`, in N.
  compression_preload: F64,
  // Its `rebound_valve.preload`, in N.
  rebound_preload: F64,
}

pub spec fn Settings.are_valid(self) -> Bool {
  0.0 <= @bleed_diameter < F64.infinity()
    and 0.0 <= @compression_preload < F64.infinity()
    and 0.0 <= @rebound_preload < F64.infinity()
}

// A number that no damper could have, such as the field "oil.density", which must be "positive".
pub data BadInput { field: Text, must_be: Text }

pub fn Design.piston_area(self) -> F64 { circle_area(@bore) }
pub fn Design.rod_area(self) -> F64 { circle_area(@rod_diameter) }

// The piston's face on the rod's side.
pub fn Design.ring_area(self) -> F64 { @piston_area() - @rod_area() }

pub fn Design.has_position(self, position: F64) -> Bool { 0.0 <= position <= @stroke }

pub fn Design.settings(self) -> Settings {
  Settings {
    bleed_diameter: @bleed.diameter,
    compression_preload: @compression_valve.preload,
    rebound_preload: @rebound_valve.preload,
  }
}

pub fn Design.with_settings(take self, settings: Settings) -> Design {
  @bleed.diameter = settings.bleed_diameter
  @compression_valve.preload = settings.compression_preload
  @rebound_valve.preload = settings.rebound_preload
  self
}

// The part of `check` that the proofs rely on.
pub spec fn Design.is_valid(self) -> Bool {
  @stroke.is_finite() and @compression_valve.is_valid() and @rebound_valve.is_valid()
}

// Fails for the first field that's wrong.
pub fn Design.check(self) {
  claim if succeeds { @is_valid() }

  check_positive("bore", @bore)
  check_positive("rod_diameter", @rod_diameter)
  check_that("rod_diameter", @rod_diameter, @rod_diameter < @bore, "less than the bore")
  check_positive("stroke", @stroke)
  check_positive("rebound_volume", @rebound_volume)

  has_enough_oil = @compression_volume > @ring_area() * @stroke
  check_that("compression_volume", @compression_volume, has_enough_oil, "more than a stroke moves")
  has_enough_gas = @gas.volume > @rod_area() * @stroke
  check_that("gas.volume", @gas.volume, has_enough_gas, "more than the rod displaces")
  check_solvable("compression_volume", @compression_volume, @piston_area() * @stroke)
  check_solvable("gas.volume", @gas.volume, @piston_area() * @stroke)
  check_pascals("gas.pressure", @gas.pressure)
  check_that("gas.exponent", @gas.exponent, @gas.exponent >= 1.0, "at least 1")

  check_oil(@oil)
  check_not_negative("bleed.diameter", @bleed.diameter)
  check_not_negative("bleed.length", @bleed.length)
  check_not_negative("leak.clearance", @leak.clearance)
  check_not_negative("leak.length", @leak.length)
  check_valve("compression_valve", @compression_valve)
  check_valve("rebound_valve", @rebound_valve)

  check_not_negative("cooling.heat_capacity", @cooling.heat_capacity)
  check_not_negative("cooling.conductance", @cooling.conductance)
  check_temperature("cooling.air_temperature", @cooling.air_temperature)
  check_air(@air)
}

// The compression chamber's and the gas's volumes have only so many digits. If they were vast, a
// step's whole flow could be lost in their rounding.
fn check_solvable(field: Str, volume: F64, swept: F64) {
  check_that(field, volume, volume <= 1000.0 * swept, "at most 1,000 times what the piston sweeps")
}

fn check_oil(oil: Oil) {
  check_positive("oil.density", oil.density)

  // Softer oil would have a negative density at low pressure.
  is_stiff = oil.bulk_modulus > atmosphere
  check_that("oil.bulk_modulus", oil.bulk_modulus, is_stiff, "more than one atmosphere")
  check_not_negative("oil.expansion", oil.expansion)
  check_positive("oil.specific_heat", oil.specific_heat)

  // The comparisons catch a pair that was swapped, which would reverse the effect of heat.
  check_positive("oil.viscosity_at_40", oil.viscosity_at_40)
  thins = 0.0 < oil.viscosity_at_100 <= oil.viscosity_at_40
  check_that("oil.viscosity_at_100", oil.viscosity_at_100, thins, "positive, and at most as at 40")
  check_positive("oil.vapor_pressure_at_40", oil.vapor_pressure_at_40)
  rises = oil.vapor_pressure_at_100 >= oil.vapor_pressure_at_40
  check_that("oil.vapor_pressure_at_100", oil.vapor_pressure_at_100, rises, "at least as at 40")
}

fn check_air(air: Air) {
  check_not_negative("air.content", air.content)
  if air.content == 0.0 { return }

  check_pascals("air.saturation_pressure", air.saturation_pressure)
  check_positive("air.release_time", air.release_time)
  check_positive("air.dissolving_time", air.dissolving_time)
}

fn check_valve(name: Str, valve: Valve) {
  check_positive("{name}.port_diameter", valve.port_diameter)
  check_not_negative("{name}.seat_width", valve.seat_width)
  check_not_negative("{name}.preload", valve.preload)
  check_positive("{name}.stiffness", valve.stiffness)
  check_positive("{name}.max_lift", valve.max_lift)
}

pub fn check_temperature(field: Str, celsius: F64) {
  check_that(field, celsius, celsius > absolute_zero, "above absolute zero")
}

// A lower pressure was surely meant as bar, and would give believable, wrong results.
fn check_pascals(field: Str, pressure: F64) {
  check_that(field, pressure, pressure >= 1000.0, "at least 1,000 Pa")
}

fn check_positive(field: Str, value: F64) { check_that(field, value, value > 0.0, "positive") }

fn check_not_negative(field: Str, value: F64) {
  check_that(field, value, value >= 0.0, "zero or more")
}

fn check_that(field: Str, value: F64, holds: Bool, must_be: Str) {
  if not value.is_finite() { fail BadInput { field, must_be: "finite" } }
  if not holds { fail BadInput { field, must_be } }
}

// A 46 mm damper for a car, to start from.
export fn example_design() -> Design {
  valve = Valve {
    ports: 4,
    port_diameter: 6e-3,
    seat_width: 1e-3,
    preload: 25.0,
    stiffness: 150e3,
    max_lift: 2e-3,
  }

  Design {
    bore: 0.046,
    rod_diameter: 0.014,
    stroke: 0.16,
    rebound_volume: 30e-6,
    compression_volume: 290e-6,
    gas: Gas { volume: 130e-6, pressure: 20e5, exponent: 1.4 },
    oil: Oil {
      density: 850.0,
      bulk_modulus: 1.2e9,
      expansion: 7.5e-4,
      specific_heat: 1900.0,
      viscosity_at_40: 16e-6,
      viscosity_at_100: 4e-6,
      vapor_pressure_at_40: 2e3,
      vapor_pressure_at_100: 30e3,
    },
    bleed: Bleed { diameter: 2e-3, length: 0.01 },
    leak: Leak { clearance: 60e-6, length: 0.01 },
    compression_valve: valve,
    rebound_valve: Valve { ..valve, port_diameter: 5e-3, preload: 40.0, stiffness: 300e3 },
    cooling: Cooling { heat_capacity: 700.0, conductance: 4.0, air_temperature: 20.0 },
    air: Air {
      content: 0.0,
      saturation_pressure: atmosphere,
      release_time: 1.0,
      dissolving_time: 30.0,
    },
  }
}
