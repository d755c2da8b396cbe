// Makes a change to the example, and returns the field that's then refused.
fn refused_field(change: fn(edit Design)) -> Text? {
  var design = example_design()
  change(edit design)
  design.check() catch e { return e.field }
  none
}

test "the example is accepted" { expect example_design().check() succeeds }

test "a number that isn't finite, or is far below zero, is refused by its name" {
  x = each(F64.nan(), F64.infinity(), -F64.infinity(), -300.0)
  expect refused_field((edit d) => d.bore = x) == "bore"
  expect refused_field((edit d) => d.rod_diameter = x) == "rod_diameter"
  expect refused_field((edit d) => d.stroke = x) == "stroke"
  expect refused_field((edit d) => d.rebound_volume = x) == "rebound_volume"
  expect refused_field((edit d) => d.compression_volume = x) == "compression_volume"
  expect refused_field((edit d) => d.gas.volume = x) == "gas.volume"
  expect refused_field((edit d) => d.gas.pressure = x) == "gas.pressure"
  expect refused_field((edit d) => d.gas.exponent = x) == "gas.exponent"
  expect refused_field((edit d) => d.oil.density = x) == "oil.density"
  expect refused_field((edit d) => d.oil.bulk_modulus = x) == "oil.bulk_modulus"
  expect refused_field((edit d) => d.oil.expansion = x) == "oil.expansion"
  expect refused_field((edit d) => d.oil.specific_heat = x) == "oil.specific_heat"
  expect refused_field((edit d) => d.oil.viscosity_at_40 = x) == "oil.viscosity_at_40"
  expect refused_field((edit d) => d.oil.viscosity_at_100 = x) == "oil.viscosity_at_100"
  expect refused_field((edit d) => d.oil.vapor_pressure_at_40 = x) == "oil.vapor_pressure_at_40"
  expect refused_field((edit d) => d.oil.vapor_pressure_at_100 = x) == "oil.vapor_pressure_at_100"
  expect refused_field((edit d) => d.bleed.diameter = x) == "bleed.diameter"
  expect refused_field((edit d) => d.bleed.length = x) == "bleed.length"
  expect refused_field((edit d) => d.leak.clearance = x) == "leak.clearance"
  expect refused_field((edit d) => d.leak.length = x) == "leak.length"
  expect refused_field((edit d) => d.compression_valve.preload = x) == "compression_valve.preload"
  expect refused_field((edit d) => d.rebound_valve.port_diameter = x)
    == "rebound_valve.port_diameter"
  expect refused_field((edit d) => d.rebound_valve.seat_width = x) == "rebound_valve.seat_width"
  expect refused_field((edit d) => d.rebound_valve.stiffness = x) == "rebound_valve.stiffness"
  expect refused_field((edit d) => d.rebound_valve.max_lift = x) == "rebound_valve.max_lift"
  expect refused_field((edit d) => d.cooling.heat_capacity = x) == "cooling.heat_capacity"
  expect refused_field((edit d) => d.cooling.conductance = x) == "cooling.conductance"
  expect refused_field((edit d) => d.cooling.air_temperature = x) == "cooling.air_temperature"
}

test "parts that don't fit together are refused" {
  expect refused_field((edit d) => d.rod_diameter = d.bore) == "rod_diameter"
  expect refused_field((edit d) => d.compression_volume = 240e-6) == "compression_volume"
  expect refused_field((edit d) => d.gas.volume = 24e-6) == "gas.volume"
}

test "a volume can be up to 1,000 times the 266 ml that the piston sweeps" {
  expect refused_field((edit d) => d.gas.volume = 0.265) is none
  expect refused_field((edit d) => d.gas.volume = 0.266) == "gas.volume"
  expect refused_field((edit d) => d.compression_volume = 0.265) is none
  expect refused_field((edit d) => d.compression_volume = 0.266) == "compression_volume"
}

test "an oil whose two temperatures were swapped is refused" {
  expect refused_field((edit d) => d.oil.viscosity_at_100 = 17e-6) == "oil.viscosity_at_100"
  expect refused_field((edit d) => d.oil.vapor_pressure_at_100 = 1e3) == "oil.vapor_pressure_at_100"
}

test "a part can be left out, but a valve needs its spring" {
  expect refused_field((edit d) => d.bleed.diameter = 0.0) is none
  expect refused_field((edit d) => d.leak.clearance = 0.0) is none
  expect refused_field((edit d) => d.rebound_valve.preload = 0.0) is none
  expect refused_field((edit d) => d.cooling.conductance = 0.0) is none
  expect refused_field((edit d) => d.rebound_valve.stiffness = 0.0) == "rebound_valve.stiffness"
}

test "the example has no air" {
  expect example_design().air == Air {
    content: 0.0,
    saturation_pressure: 101_325.0,
    release_time: 1.0,
    dissolving_time: 30.0,
  }
}

test "a bad content of air is refused by its name" {
  x = each(-0.01, F64.infinity(), F64.nan())
  expect refused_field((edit d) => d.air.content = x) == "air.content"
}

test "the air's other numbers have to be positive and finite, unless there's no air" {
  (content, x) = (each(0.09, 0.0), each(0.0, -1.0, F64.nan(), F64.infinity()))
  air = Air { ..example_design().air, content }
  (field, bad_air) = each(
    ("air.saturation_pressure", Air { ..air, saturation_pressure: x }),
    ("air.release_time", Air { ..air, release_time: x }),
    ("air.dissolving_time", Air { ..air, dissolving_time: x }),
  )

  refused = refused_field((edit d) => d.air = bad_air)
  if content > 0.0 { expect refused == field } else { expect refused is none }
}
