import math { pi }
import ./model/design { Gas, example_design }
import ./model/oil { Oil }

const example = example_design()
const rod_area = pi * 0.007 * 0.007

test "a damper at rest as it was filled has the gas's pressure, which pushes the rod out" {
  reading = Damper.new(example, 0.0, 20.0).reading()
  expect reading.rebound.pressure.is_near(20e5, 0.1)
  expect reading.compression.pressure.is_near(20e5, 0.1)
  expect reading.gas_volume.is_near(130e-6, 1e-12)
  expect reading.force.is_near((20e5 - 101_325.0) * rod_area, 1e-3)
  expect reading.rebound_valve.lift == 0.0 and reading.compression_valve.lift == 0.0
}

test "the rod and the warm oil take their room from the gas" {
  (position, temperature) = (each(0.0, 0.08, 0.16), each(-30.0, 20.0, 120.0))
  rigid = Design { ..example, oil: Oil { ..example.oil, bulk_modulus: 1e14 } }
  reading = Damper.new(rigid, position, temperature).reading()

  swelling = 320e-6 * ((7.5e-4 * (temperature - 20.0)).exp() - 1.0)
  gas_volume = 130e-6 - rod_area * position - swelling
  pressure = 20e5 * (temperature + 273.15) / 293.15 * (130e-6 / gas_volume).pow(1.4)
  expect reading.gas_volume.is_near(gas_volume, 1e-10)
  expect reading.compression.pressure.is_near(pressure, 5.0)
}

test "hot oil boils at rest if the gas has leaked away" {
  flat = Design { ..example, gas: Gas { ..example.gas, pressure: 1e4 } }
  reading = Damper.new(flat, 0.0, 100.0).reading()
  expect reading.compression.pressure.is_near(30e3, 1e-6)
  expect reading.compression.vapor_volume > 0.0

  // The gas has its own pressure, in the room that the vapor leaves it.
  expect (1e4 * 373.15 / 293.15 * (130e-6 / reading.gas_volume).pow(1.4)).is_near(30e3, 1e-6)
}

test "a damper can't start outside its stroke, or colder than absolute zero" {
  position = each(-1e-9, 0.1601, F64.nan())
  expect Damper.new(example, position, 20.0) fails BadInput { field: "position", .. }
  temperature = each(-273.15, F64.nan(), F64.infinity())
  expect Damper.new(example, 0.0, temperature) fails BadInput { field: "temperature", .. }
}

test "a damper whose oil has swelled to more than the tube holds is refused" {
  expect Damper.new(example, 0.16, 1e6) fails BadInput { field: "design", .. }
}

test "a damper whose oil has shrunk until the pistons meet is refused" {
  tight = Design { ..example, compression_volume: 242e-6 }
  expect Damper.new(tight, 0.16, 20.0) succeeds
  expect Damper.new(tight, 0.16, -30.0) fails BadInput { field: "design", .. }
}
