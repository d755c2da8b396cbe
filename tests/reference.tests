// Compares the library with a plain model that shares only the design's numbers with it. The model
// keeps each chamber's oil, and takes explicit steps of half a microsecond.

import math { pi }
import /damper { Damper }
import /model/design { Cooling, Design, Gas, example_design }
import /model/passages { Valve }
import /model/subdivision { Limits, default_limits }

data Model { design: Design, upper_oil: F64, lower_oil: F64, position: F64, celsius: F64 }

fn disc(diameter: F64) -> F64 { pi * diameter * diameter / 4.0 }

fn Model.interpolate(self, at_40: F64, at_100: F64) -> F64 {
  slope = (at_100 / at_40).ln() / (1.0 / 373.15 - 1.0 / 313.15)
  at_40 * (slope * (1.0 / (@celsius + 273.15) - 1.0 / 313.15)).exp()
}

fn Model.density(self, pressure: F64 = 101_325.0) -> F64 {
  oil = @design.oil
  squeeze = 1.0 + (pressure - 101_325.0) / oil.bulk_modulus
  oil.density * squeeze / (oil.expansion * (@celsius - 20.0)).exp()
}

fn Model.boiling_pressure(self) -> F64 {
  @interpolate(@design.oil.vapor_pressure_at_40, @design.oil.vapor_pressure_at_100)
}

fn Model.ring(self) -> F64 { disc(@design.bore) - disc(@design.rod_diameter) }

// The pressure on the rod's side.
fn Model.upper(self) -> F64 {
  density = @upper_oil / (@design.rebound_volume + @ring() * @position)
  max(101_325.0 + @design.oil.bulk_modulus * (density / @density() - 1.0), @boiling_pressure())
}

// The pressure on the gas's side. The oil is so much stiffer than the gas that repeating converges.
fn Model.lower(self) -> F64 {
  gas = @design.gas
  var pressure = gas.pressure
  for _ in 0..5 {
    oil_growth = @lower_oil / @density(pressure) - @design.compression_volume
    volume = gas.volume - oil_growth - disc(@design.bore) * @position
    pressure = gas.pressure * (@celsius + 273.15) / 293.15 * (gas.volume / volume).pow(gas.exponent)
  }

  max(pressure, @boiling_pressure())
}

// Solves drop = friction × viscosity × Q + the sum of density / 2 × (Q / 0.7 area)².
fn Model.flow(self, drop: F64, friction: F64, areas: [F64]) -> F64 {
  viscosity = @density() * @interpolate(@design.oil.viscosity_at_40, @design.oil.viscosity_at_100)
  a = areas.sum(area => @density() / 2.0 / (0.7 * area).powi(2))
  b = friction * viscosity
  drop.sign() * ((b * b + 4.0 * a * drop.abs()).sqrt() - b) / (2.0 * a)
}

fn Model.valve_flow(self, valve: Valve, drop: F64) -> F64 {
  area = F64(valve.ports) * disc(valve.port_diameter)
  rim = F64(valve.ports) * pi * valve.port_diameter
  lift = ((drop * area - valve.preload) / valve.stiffness).clamp(0.0, valve.max_lift)
  if lift == 0.0 { return 0.0 }
  @flow(drop, 12.0 * valve.seat_width / (rim * lift.powi(3)), [area, rim * lift])
}

fn Model.advance(edit self, speed: F64, seconds: F64) {
  d = copy @design
  (upper, lower) = (@upper(), @lower())
  drop = lower - upper
  edge = pi * d.bore
  bleed_friction = 128.0 * d.bleed.length / (pi * d.bleed.diameter.powi(4))
  leak_friction = 12.0 * d.leak.length / (edge * d.leak.clearance.powi(3))
  upward = @flow(drop, bleed_friction, [disc(d.bleed.diameter)])
    + @flow(drop, leak_friction, [edge * d.leak.clearance])
    + @valve_flow(d.compression_valve, drop)
    - @valve_flow(d.rebound_valve, -drop)

  moved = upward * seconds * @density((upper + lower) / 2.0)
  watts = upward * drop - d.cooling.conductance * (@celsius - d.cooling.air_temperature)
  capacity = d.cooling.heat_capacity + d.oil.specific_heat * (@upper_oil + @lower_oil)
  @upper_oil += moved
  @lower_oil -= moved
  @position += speed * seconds
  @celsius += watts * seconds / capacity
}

fn Model.force(self) -> F64 {
  @lower() * disc(@design.bore) - @upper() * @ring() - 101_325.0 * disc(@design.rod_diameter)
}

// The piston's speed in m/s for 4 ms each. It crawls, reverses, stops and runs both valves to their
// stops.
const speeds: List<F64> = [0.02, 0.3, 3.0, 1.0, -0.05, -2.5, -2.5, 0.0, 1.5, -1.0, -1.0]

test "force, temperature and bubbles agree with the plain model" {
  set_time_limit(120s)

  // The heat of a substep is taken at its middle, so its error falls with the tolerance.
  (limits, kelvin_allowed) =
    each((default_limits, 2e-4), (Limits { pressure_tolerance: 100.0, max_substeps: 10_000 }, 1e-4))

  example = example_design()
  design = Design {
    ..example,
    gas: Gas { ..example.gas, pressure: each(40e5, 20e5, 3e5) },
    compression_valve: Valve { ..example.compression_valve, max_lift: 1e-3 },
    rebound_valve: Valve { ..example.rebound_valve, max_lift: 0.6e-3 },
    cooling: Cooling { ..example.cooling, heat_capacity: 10.0, conductance: 100.0 },
  }

  var damper = Damper.new(design, 0.08, each(-10.0, 110.0))
  start = damper.reading()
  var model = Model {
    design,
    upper_oil: start.rebound.oil_mass,
    lower_oil: start.compression.oil_mass,
    position: start.position,
    celsius: start.temperature,
  }

  // The times at which bubbling began and ended, in turn.
  var changes = List<F64>(), ticks = 0
  for speed in speeds {
    for _ in 0..8000 {
      model.advance(speed, 0.5e-6)
      ticks += 1
      is_bubbling = model.upper() == model.boiling_pressure()
      if is_bubbling != (changes.size % 2 == 1) { changes.push(F64(ticks) * 0.5e-6) }
    }

    reading = damper.step(model.position, 4e-3, limits)
    expect reading.force.is_near(model.force(), 2.0)
    expect reading.temperature.is_near(model.celsius, kelvin_allowed)
  }

  found = damper.rebound_bubbles().flat_map(interval => [interval.start, interval.end])
  expect found.size == changes.size
  for i, time in changes { expect found[i].is_near(time, 5e-6) }
}
