// Compares the library with a plain model that shares only the design's numbers with it. The model
// keeps each chamber's oil, and takes explicit midpoint steps of half a microsecond.

import math { pi }
import random
import /damper { Damper, Reading }
import /model/design { Cooling, Design, Gas, example_design }
import /model/passages { Valve }
import /model/subdivision { Limits, default_limits }
import ./variations { Variation }

data Model { design: Design, upper_oil: F64, lower_oil: F64, position: F64, celsius: F64 }

fn Model.new(design: Design, start: Reading) -> Model {
  Model {
    design,
    upper_oil: start.rebound.oil_mass,
    lower_oil: start.compression.oil_mass,
    position: start.position,
    celsius: start.temperature,
  }
}

fn disc(diameter: F64) -> F64 { pi * diameter * diameter / 4.0 }

fn Model.interpolate(self, at_40: F64, at_100: F64) -> F64 {
  slope = (at_100 / at_40).ln() / (1.0 / 373.15 - 1.0 / 313.15)
  at_40 * (slope * (1.0 / (@celsius + 273.15) - 1.0 / 313.15)).exp()
}

fn Model.density(self, pressure: F64 = 101_325.0) -> F64 {
  oil = @design.oil
  squeeze = 1.0 + (pressure - 101_325.0) / oil.bulk_modulus
  oil.density * squeeze / (oil.expansion * (@celsius - 20.0)).exp()
}

fn Model.boiling_pressure(self) -> F64 {
  @interpolate(@design.oil.vapor_pressure_at_40, @design.oil.vapor_pressure_at_100)
}

fn Model.ring(self) -> F64 { disc(@design.bore) - disc(@design.rod_diameter) }

// The pressure on the rod's side.
fn Model.upper(self) -> F64 {
  density = @upper_oil / (@design.rebound_volume + @ring() * @position)
  max(101_325.0 + @design.oil.bulk_modulus * (density / @density() - 1.0), @boiling_pressure())
}

// The pressure on the gas's side. The oil is so much stiffer than the gas that repeating converges.
fn Model.lower(self) -> F64 {
  gas = @design.gas
  var pressure = gas.pressure
  for _ in 0..8 {
    oil_growth = @lower_oil / @density(pressure) - @design.compression_volume
    volume = gas.volume - oil_growth - disc(@design.bore) * @position
    pressure = gas.pressure * (@celsius + 273.15) / 293.15 * (gas.volume / volume).pow(gas.exponent)
  }

  max(pressure, @boiling_pressure())
}

// Solves drop = friction × viscosity × Q + the sum of density / 2 × (Q / 0.7 area)².
fn Model.flow(self, drop: F64, friction: F64, areas: [F64]) -> F64 {
  if areas.has(0.0) { return 0.0 }

  viscosity = @density() * @interpolate(@design.oil.viscosity_at_40, @design.oil.viscosity_at_100)
  a = areas.sum(area => @density() / 2.0 / (0.7 * area).powi(2))
  b = friction * viscosity
  drop.sign() * ((b * b + 4.0 * a * drop.abs()).sqrt() - b) / (2.0 * a)
}

fn Model.valve_flow(self, valve: Valve, drop: F64) -> F64 {
  area = F64(valve.ports) * disc(valve.port_diameter)
  rim = F64(valve.ports) * pi * valve.port_diameter
  lift = ((drop * area - valve.preload) / valve.stiffness).clamp(0.0, valve.max_lift)
  if lift == 0.0 { return 0.0 }
  @flow(drop, 12.0 * valve.seat_width / (rim * lift.powi(3)), [area, rim * lift])
}

// Where `start` gets to in `seconds`, if it changes at this model's rates.
fn Model.carry(self, start: Model, speed: F64, seconds: F64) -> Model {
  d = @design
  (upper, lower) = (@upper(), @lower())
  drop = lower - upper
  edge = pi * d.bore
  bleed_friction = 128.0 * d.bleed.length / (pi * d.bleed.diameter.powi(4))
  leak_friction = 12.0 * d.leak.length / (edge * d.leak.clearance.powi(3))
  upward = @flow(drop, bleed_friction, [disc(d.bleed.diameter)])
    + @flow(drop, leak_friction, [edge * d.leak.clearance])
    + @valve_flow(d.compression_valve, drop)
    - @valve_flow(d.rebound_valve, -drop)

  moved = upward * seconds * @density((upper + lower) / 2.0)
  watts = upward * drop - d.cooling.conductance * (@celsius - d.cooling.air_temperature)
  capacity = d.cooling.heat_capacity + d.oil.specific_heat * (@upper_oil + @lower_oil)
  Model {
    design: d,
    upper_oil: start.upper_oil + moved,
    lower_oil: start.lower_oil - moved,
    position: start.position + speed * seconds,
    celsius: start.celsius + watts * seconds / capacity,
  }
}

// Goes at one speed for 4 ms, and notes after each microsecond whether the rod's side bubbles.
fn Model.advance(edit self, speed: F64, edit bubbling: List<Bool>) {
  for _ in 0..4000 {
    // A whole microsecond is unstable for thin oil and a soft valve.
    for _ in 0..2 {
      self = @carry(self, speed, 0.25e-6).carry(self, speed, 0.5e-6)
    }

    bubbling.push(@upper() == @boiling_pressure())
  }
}

fn Model.force(self) -> F64 {
  @lower() * disc(@design.bore) - @upper() * @ring() - 101_325.0 * disc(@design.rod_diameter)
}

// The piston's speed in m/s for 4 ms each. It crawls, reverses, stops and runs both valves to their
// stops.
const speeds: List<F64> = [0.02, 0.3, 3.0, 1.0, -0.05, -2.5, -2.5, 0.0, 1.5, -1.0, -1.0]

test "force, temperature and bubbles agree with the plain model" {
  set_time_limit(120s)

  (limits, newtons_allowed, kelvin_allowed) = each(
    (default_limits, 2.0, 2e-4),
    (Limits { pressure_tolerance: 100.0, max_substeps: 10_000 }, 0.5, 1e-4),
  )

  example = example_design()
  design = Design {
    ..example,
    gas: Gas { ..example.gas, pressure: each(40e5, 20e5, 3e5) },
    compression_valve: Valve { ..example.compression_valve, max_lift: 1e-3 },
    rebound_valve: Valve { ..example.rebound_valve, max_lift: 0.6e-3 },
    cooling: Cooling { ..example.cooling, heat_capacity: 10.0, conductance: 100.0 },
  }

  var damper = Damper.new(design, 0.08, each(-10.0, 110.0))
  var model = Model.new(design, damper.reading()), bubbling: List<Bool> = [false]
  for speed in speeds {
    model.advance(speed, edit bubbling)
    reading = damper.step(model.position, 4e-3, limits)
    expect reading.force.is_near(model.force(), newtons_allowed)
    expect reading.temperature.is_near(model.celsius, kelvin_allowed)
  }

  // The times at which bubbling began and ended, in turn.
  var changes = List<F64>()
  for i in 1..bubbling.size {
    if bubbling[i] != bubbling[i - 1] { changes.push(F64(i) * 1e-6) }
  }

  found = damper.rebound_bubbles().flat_map(interval => [interval.start, interval.end])
  expect found.size == changes.size
  for i, time in changes { expect found[i].is_near(time, 5e-6) }
}

// What the plain model did in a run: its state after each 4 ms, and its bubbling after each 1 µs.
data Run { states: List<Model> = [], bubbling: List<Bool> = [] }

// The most that the library differed from a run. `micros` is the longest stretch for which only one
// of them had bubbles, so it covers an interval that's missed or invented, as well as a late one.
data Errors { newtons: F64 = 0.0, kelvin: F64 = 0.0, micros: Int = 0 }

fn Errors.are_within(self, newtons: F64, kelvin: F64, micros: Int) -> Bool {
  @newtons <= newtons and @kelvin <= kelvin and @micros <= micros
}

fn Run.compare(self, take damper: Damper, limits: Limits) -> Errors {
  var errors = Errors {}, stretch = 0
  for model in @states {
    reading = damper.step(model.position, 4e-3, limits)
    errors.newtons = max(errors.newtons, (reading.force - model.force()).abs())
    errors.kelvin = max(errors.kelvin, (reading.temperature - model.celsius).abs())
  }

  for i, is_bubbling in @bubbling {
    time = min(F64(i + 1) * 1e-6, damper.reading().time)
    is_reported = damper.rebound_bubbles().any(interval => interval.start <= time <= interval.end)
    stretch = if is_reported == is_bubbling { 0 } else { stretch + 1 }
    errors.micros = max(errors.micros, stretch)
  }

  errors
}

// The tolerance bounds each substep's error, and not a run's. So this tests how the errors are
// spread over one fixed draw, and README.md quotes these figures.
test "300 drawn dampers agree with the plain model, and more closely with a tighter tolerance" {
  set_time_limit(300s)

  tight_limits = Limits { pressure_tolerance: 10.0, max_substeps: 10_000 }
  var rng = random.new(1), usual = List<Errors>(), tight = List<Errors>()
  for _ in 0..300 {
    variation = Variation.draw(edit rng)
    damper = Damper.new(variation.design(), 0.08, variation.celsius())
    var model = Model.new(variation.design(), damper.reading()), run = Run {}
    for _ in 0..4 {
      model.advance(3.0 * rng.float() - 1.5, edit run.bubbling)
      run.states.push(model)
    }

    usual.push(run.compare(damper, default_limits))
    tight.push(run.compare(damper, tight_limits))
  }

  expect usual.count(errors => errors.are_within(2.0, 2e-4, 5)) >= 290
  for errors in usual { expect errors.are_within(5.0, 2e-4, 50) }
  for errors in tight { expect errors.are_within(0.2, 5e-6, 2) }
}
