const light_oil = Oil {
  density: 850.0,
  bulk_modulus: 1e9,
  expansion: 8e-4,
  specific_heat: 1900.0,
  viscosity_at_40: 16e-6,
  viscosity_at_100: 4e-6,
  vapor_pressure_at_40: 2e3,
  vapor_pressure_at_100: 30e3,
}

test "the oil matches its data sheet" {
  (warm, hot) = (light_oil.at(40.0), light_oil.at(100.0))
  expect light_oil.at(20.0).density(101_325.0) == 850.0
  expect (warm.viscosity / warm.resting_density).is_near(16e-6, 1e-15)
  expect (hot.viscosity / hot.resting_density).is_near(4e-6, 1e-15)
  expect warm.vapor_pressure.is_near(2e3, 1e-6) and hot.vapor_pressure.is_near(30e3, 1e-6)
}

test "halfway between the two temperatures in 1/T, a property is their geometric mean" {
  between = light_oil.at(2.0 / (1.0 / 313.15 + 1.0 / 373.15) - 273.15)
  expect (between.viscosity / between.resting_density).is_near(8e-6, 1e-15)
}

test "hotter oil is thinner and lighter, and bubbles sooner" {
  temperature = F64(each(-5..20)) * 10.0
  (cooler, hotter) = (light_oil.at(temperature), light_oil.at(temperature + 10.0))
  expect hotter.viscosity < cooler.viscosity
  expect (cooler.resting_density / hotter.resting_density).is_near(1.008, 1e-4)
  expect hotter.vapor_pressure > cooler.vapor_pressure
}

test "squeezing in a thousandth more oil takes a thousandth of the bulk modulus" {
  contents = light_oil.at(20.0).confine(0.85 * 1.001, 1e-3)
  expect contents.pressure.is_near(1_101_325.0, 1e-3) and contents.vapor_volume() == 0.0
}

test "oil that can't fill its chamber leaves vapor, and isn't stretched" {
  fluid = light_oil.at(20.0)
  contents = fluid.confine(0.85 * 0.9, 1e-3)
  expect contents.pressure == fluid.vapor_pressure
  expect contents.vapor_volume().is_near(1e-4, 1e-7)
}

test "confined oil weighs what was put in" (milligrams: u16, celsius: u8) {
  fluid = light_oil.at(F64(celsius))
  mass = F64(milligrams) * 1e-6
  contents = fluid.confine(mass, 4e-5)
  expect fluid.weigh(contents, 4e-5 - contents.vapor_volume()).is_near(mass, 1e-16)
}
