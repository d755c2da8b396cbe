// Compares the library with a plain model that shares only the design's numbers with it. The model
// keeps each chamber's oil and free air, and takes explicit midpoint steps of half a microsecond.

import math { pi }
import random { Rng }
import /damper { Damper, Reading }
import /model/chambers { Chamber }
import /model/design { Cooling, Design, Gas, Settings }
import /model/history { Interval }
import /model/passages { Valve }
import /model/subdivision { Limits, default_limits }
import ./designs { example, settings }
import ./draws { AirVariation, Turn, Variation }
import ./helpers { careful, highest_peak }

// One side of the piston. Its free air is in m³ at 20 °C and one atmosphere.
data Side { oil: F64, free_air: F64, pressure: F64 }

data Model { design: Design, rebound: Side, compression: Side, position: F64, celsius: F64 }

fn Side.new(design: Design, chamber: Chamber) -> Side {
  all_air = design.air.content * chamber.oil_mass / design.oil.density
  Side { oil: chamber.oil_mass, free_air: chamber.free_share * all_air, pressure: chamber.pressure }
}

fn Model.new(design: Design, start: Reading) -> Model {
  (rebound, compression) = (Side.new(design, start.rebound), Side.new(design, start.compression))
  Model {
    design,
    rebound,
    compression,
    position: start.position,
    celsius: start.temperature,
  }.settled()
}

fn disc(diameter: F64) -> F64 { pi * diameter * diameter / 4.0 }

fn Model.interpolate(self, at_40: F64, at_100: F64) -> F64 {
  slope = (at_100 / at_40).ln() / (1.0 / 373.15 - 1.0 / 313.15)
  at_40 * (slope * (1.0 / (@celsius + 273.15) - 1.0 / 313.15)).exp()
}

fn Model.density(self, pressure: F64 = 101_325.0) -> F64 {
  oil = @design.oil
  squeeze = 1.0 + (pressure - 101_325.0) / oil.bulk_modulus
  oil.density * squeeze / (oil.expansion * (@celsius - 20.0)).exp()
}

fn Model.boiling_pressure(self) -> F64 {
  @interpolate(@design.oil.vapor_pressure_at_40, @design.oil.vapor_pressure_at_100)
}

fn Model.ring(self) -> F64 { disc(@design.bore) - disc(@design.rod_diameter) }

fn Model.warmth(self) -> F64 { (@celsius + 273.15) / 293.15 }
fn Model.all_air(self, side: Side) -> F64 { @design.air.content * side.oil / @design.oil.density }

fn Model.share(self, side: Side) -> F64 {
  if @design.air.content == 0.0 { 0.0 } else { side.free_air / @all_air(side) }
}

fn Model.foam(self, side: Side) -> F64 { side.free_air * @warmth() * 101_325.0 / side.pressure }

// The pressure at which a side's oil and foam, and `gas_volume` of gas as it was filled, take up
// `space`. This is Newton's method, from the pressure that the side had last.
fn Model.pressure_of(self, take side: Side, gas_volume: F64, space: F64) -> F64 {
  (gas, boiling) = (@design.gas, @boiling_pressure())
  for _ in 0..100 {
    (last, oil, foam) = (side.pressure, side.oil / @density(side.pressure), @foam(side))
    cushion = gas_volume * (gas.pressure * @warmth() / last).pow(1.0 / gas.exponent)
    softness =
      oil / (@design.oil.bulk_modulus + last - 101_325.0) + (foam + cushion / gas.exponent) / last
    side.pressure = max(last + (oil + foam + cushion - space) / softness, boiling)
    if side.pressure.is_near(last, 1e-6 * last) { return side.pressure }
  }

  panic("the plain model's pressure should converge")
}

fn Model.settled(take self) -> Model {
  d = @design
  space = d.compression_volume + d.gas.volume - disc(d.bore) * @position
  @rebound.pressure = @pressure_of(@rebound, 0.0, d.rebound_volume + @ring() * @position)
  @compression.pressure = @pressure_of(@compression, d.gas.volume, space)
  self
}

// README.md gives this margin.
fn Model.foaming_pressure(self) -> F64 { @design.air.saturation_pressure - 0.1 }

// The air that comes out of a side's oil each second, less what dissolves.
fn Model.release(self, side: Side) -> F64 {
  air = @design.air
  (share, target) = (@share(side), max(1.0 - side.pressure / @foaming_pressure(), 0.0))
  @all_air(side) * (target - share)
    / (if share < target { air.release_time } else { air.dissolving_time })
}

// Solves drop = friction × viscosity × Q + the sum of density / 2 × (Q / 0.7 area)².
fn Model.flow(self, drop: F64, friction: F64, areas: [F64]) -> F64 {
  if areas.has(0.0) { return 0.0 }

  viscosity = @density() * @interpolate(@design.oil.viscosity_at_40, @design.oil.viscosity_at_100)
  a = areas.sum(area => @density() / 2.0 / (0.7 * area).powi(2))
  b = friction * viscosity
  drop.sign() * ((b * b + 4.0 * a * drop.abs()).sqrt() - b) / (2.0 * a)
}

fn Model.valve_flow(self, valve: Valve, drop: F64) -> F64 {
  area = F64(valve.ports) * disc(valve.port_diameter)
  rim = F64(valve.ports) * pi * valve.port_diameter
  lift = ((drop * area - valve.preload) / valve.stiffness).clamp(0.0, valve.max_lift)
  if lift == 0.0 { return 0.0 }
  @flow(drop, 12.0 * valve.seat_width / (rim * lift.powi(3)), [area, rim * lift])
}

// Where `start` gets to in `seconds`, if it changes at this model's rates.
fn Model.carry(self, start: Model, speed: F64, seconds: F64) -> Model {
  d = @design
  drop = @compression.pressure - @rebound.pressure
  edge = pi * d.bore
  bleed_friction = 128.0 * d.bleed.length / (pi * d.bleed.diameter.powi(4))
  leak_friction = 12.0 * d.leak.length / (edge * d.leak.clearance.powi(3))
  into_rebound = @flow(drop, bleed_friction, [disc(d.bleed.diameter)])
    + @flow(drop, leak_friction, [edge * d.leak.clearance])
    + @valve_flow(d.compression_valve, drop)
    - @valve_flow(d.rebound_valve, -drop)

  moved = into_rebound * seconds * @density((@rebound.pressure + @compression.pressure) / 2.0)
  source = if moved > 0.0 { @compression } else { @rebound }
  carried = moved / source.oil * source.free_air
  watts = into_rebound * drop - d.cooling.conductance * (@celsius - d.cooling.air_temperature)
  capacity = d.cooling.heat_capacity + d.oil.specific_heat * (@rebound.oil + @compression.oil)
  var next = Model {
    design: d,
    rebound: Side {
      oil: start.rebound.oil + moved,
      free_air: start.rebound.free_air + carried + @release(@rebound) * seconds,
      pressure: @rebound.pressure,
    },
    compression: Side {
      oil: start.compression.oil - moved,
      free_air: start.compression.free_air - carried + @release(@compression) * seconds,
      pressure: @compression.pressure,
    },
    position: start.position + speed * seconds,
    celsius: start.celsius + watts * seconds / capacity,
  }.settled()

  if d.air.content == 0.0 { return next }

  // The foam's loss of volume on each side, apart from what crossed the piston.
  rebound_loss = start.foam(start.rebound)
    + @foam(Side { ..@rebound, free_air: carried })
    - next.foam(next.rebound)
  compression_loss = start.foam(start.compression)
    - @foam(Side { ..@compression, free_air: carried })
    - next.foam(next.compression)
  next.celsius += (@rebound.pressure * rebound_loss + @compression.pressure * compression_loss)
    / capacity
  next.settled()
}

// What the plain model did in a run: its state after each 4 ms, and after each 1 µs, whether the
// rebound chamber was bubbling, and whether each chamber was foaming. The peak is the most foam
// that the rebound chamber had while it was.
data Run {
  states: List<Model> = [],
  bubbling: List<Bool> = [],
  rebound_foaming: List<Bool> = [],
  compression_foaming: List<Bool> = [],
  rebound_peak: F64 = 0.0,
}

// Goes at one speed for 4 ms.
fn Model.advance(edit self, speed: F64, edit run: Run) {
  foaming_pressure = if @design.air.content > 0.0 { @foaming_pressure() } else { 0.0 }
  for _ in 0..4000 {
    if @rebound.pressure < foaming_pressure {
      run.rebound_peak = max(run.rebound_peak, @foam(@rebound))
    }

    // A whole microsecond is unstable for thin oil and a soft valve.
    for _ in 0..2 {
      self = @carry(self, speed, 0.25e-6).carry(self, speed, 0.5e-6)
    }

    if @rebound.pressure < foaming_pressure {
      run.rebound_peak = max(run.rebound_peak, @foam(@rebound))
    }

    run.bubbling.push(@rebound.pressure == @boiling_pressure())
    run.rebound_foaming.push(@rebound.pressure < foaming_pressure)
    run.compression_foaming.push(@compression.pressure < foaming_pressure)
  }

  run.states.push(self)
}

// The model keeps no flows, so nothing else changes.
fn Model.adjust(edit self, settings: Settings) {
  @design.bleed.diameter = settings.bleed_diameter
  @design.compression_valve.preload = settings.compression_preload
  @design.rebound_valve.preload = settings.rebound_preload
}

fn Model.force(self) -> F64 {
  on_piston = @compression.pressure * disc(@design.bore) - @rebound.pressure * @ring()
  on_piston - 101_325.0 * disc(@design.rod_diameter)
}

// The piston's speed in m/s for 4 ms each. It crawls, reverses, stops and runs both valves to their
// stops.
const speeds: List<F64> = [0.02, 0.3, 3.0, 1.0, -0.05, -2.5, -2.5, 0.0, 1.5, -1.0, -1.0]

test "force, temperature and bubbles agree with the plain model" {
  set_time_limit(120s)

  (limits, newtons_allowed, kelvin_allowed) = each(
    (default_limits, 2.0, 2e-4),
    (Limits { pressure_tolerance: 100.0, max_substeps: 10_000 }, 0.5, 1e-4),
  )

  design = Design {
    ..example,
    gas: Gas { ..example.gas, pressure: each(40e5, 20e5, 3e5) },
    compression_valve: Valve { ..example.compression_valve, max_lift: 1e-3 },
    rebound_valve: Valve { ..example.rebound_valve, max_lift: 0.6e-3 },
    cooling: Cooling { ..example.cooling, heat_capacity: 10.0, conductance: 100.0 },
  }

  var damper = Damper.new(design, 0.08, each(-10.0, 110.0))
  var model = Model.new(design, damper.reading()), run = Run { bubbling: [false] }
  for speed in speeds {
    model.advance(speed, edit run)
    reading = damper.step(model.position, 4e-3, limits)
    expect reading.force.is_near(model.force(), newtons_allowed)
    expect reading.temperature.is_near(model.celsius, kelvin_allowed)
  }

  // The times at which bubbling began and ended, in turn.
  var changes = List<F64>()
  for i in 1..run.bubbling.size {
    if run.bubbling[i] != run.bubbling[i - 1] { changes.push(F64(i) * 1e-6) }
  }

  found = damper.rebound_bubbles().flat_map(interval => [interval.start, interval.end])
  expect found.size == changes.size
  for i, time in changes { expect found[i].is_near(time, 5e-6) }
}

// The most that the library differed from a run. `micros` is the longest stretch for which only one
// of them had bubbles, so it covers an interval that's missed or invented, as well as a late one.
data Errors {
  newtons: F64 = 0.0,
  kelvin: F64 = 0.0,
  micros: Int = 0,
  foaming_micros: Int = 0,
  share: F64 = 0.0,
  // Of foam, in a reading or at the highest peak of the rebound chamber's intervals.
  milliliters: F64 = 0.0,
}

fn Errors.are_within(self, newtons: F64, kelvin: F64, micros: Int) -> Bool {
  @newtons <= newtons and @kelvin <= kelvin and @micros <= micros
}

fn Errors.foam_is_within(self, share: F64, milliliters: F64, micros: Int) -> Bool {
  @share <= share and @milliliters <= milliliters and @foaming_micros <= micros
}

fn Run.compare(self, take damper: Damper, limits: Limits) -> Errors {
  var errors = Errors {}
  for model in @states {
    damper.adjust(model.design.settings())
    reading = damper.step(model.position, 4e-3, limits)
    expect reading.substeps <= 10_000
    errors.newtons = max(errors.newtons, (reading.force - model.force()).abs())
    errors.kelvin = max(errors.kelvin, (reading.temperature - model.celsius).abs())
    for (chamber, side) in [
      (reading.rebound, model.rebound),
      (reading.compression, model.compression),
    ] {
      errors.share = max(errors.share, (chamber.free_share - model.share(side)).abs())
      stray_foam = (chamber.foam_volume - model.foam(side)).abs()
      errors.milliliters = max(errors.milliliters, 1e6 * stray_foam)
    }
  }

  peak = highest_peak(damper.rebound_foaming())
  errors.milliliters = max(errors.milliliters, 1e6 * (peak - @rebound_peak).abs())

  now = damper.reading().time
  errors.micros = longest_mismatch(@bubbling, damper.rebound_bubbles(), now)
  errors.foaming_micros = max(
    longest_mismatch(@rebound_foaming, damper.rebound_foaming(), now),
    longest_mismatch(@compression_foaming, damper.compression_foaming(), now),
  )

  errors
}

fn longest_mismatch(expected: [Bool], intervals: [Interval], now: F64) -> Int {
  var longest = 0, stretch = 0
  for i, is_expected in expected {
    time = min(F64(i + 1) * 1e-6, now)
    is_reported = intervals.any(interval => interval.start <= time <= interval.end)
    stretch = if is_reported == is_expected { 0 } else { stretch + 1 }
    longest = max(longest, stretch)
  }

  longest
}

// Makes four moves at up to 1.5 m/s, and returns the errors at the default and the careful limits.
fn errors_on_drawn_road(
  design: Design,
  celsius: F64,
  edit rng: Rng,
  is_adjusted: Bool = false,
) -> (Errors, Errors) {
  damper = Damper.new(design, 0.08, celsius)
  var model = Model.new(design, damper.reading()), run = Run {}
  for _ in 0..4 {
    if is_adjusted { model.adjust(Turn.draw(edit rng).settings()) }
    model.advance(3.0 * rng.float() - 1.5, edit run)
  }

  (run.compare(damper, default_limits), run.compare(damper, careful))
}

// The tolerance bounds each substep's error, and not a run's. So this tests how the errors are
// spread over one fixed draw, and README.md quotes these figures.
test "300 drawn dampers agree with the plain model, and more closely with a tighter tolerance" {
  set_time_limit(300s)

  var rng = random.new(1), usual = List<Errors>(), tight = List<Errors>()
  for _ in 0..300 {
    variation = Variation.draw(edit rng)
    errors = errors_on_drawn_road(variation.design(), variation.celsius(), edit rng)
    usual.push(errors.0)
    tight.push(errors.1)
  }

  expect usual.count(errors => errors.are_within(2.0, 2e-4, 5)) >= 290
  for errors in usual { expect errors.are_within(5.0, 2e-4, 50) }
  for errors in tight { expect errors.are_within(0.2, 5e-6, 2) }
}

test "300 drawn dampers with air in their oil agree with the plain model" {
  set_time_limit(300s)

  var rng = random.new(3), usual = List<Errors>(), tight = List<Errors>()
  for _ in 0..300 {
    variation = Variation.draw(edit rng)
    design = variation.design_with(AirVariation.draw(edit rng))
    errors = errors_on_drawn_road(design, variation.celsius(), edit rng)
    usual.push(errors.0)
    tight.push(errors.1)
  }

  expect usual.count(e => e.are_within(2.0, 2e-5, 5) and e.foam_is_within(5e-4, 0.02, 5)) >= 280
  for e in usual {
    expect e.are_within(5.0, 2e-5, 25) and e.foam_is_within(1e-3, 0.03, 25)
  }

  for e in tight {
    expect e.are_within(0.2, 5e-7, 2) and e.foam_is_within(1e-5, 0.001, 2)
  }
}

test "300 drawn dampers that are adjusted before each move agree with the plain model" {
  set_time_limit(300s)

  var rng = random.new(4), usual = List<Errors>(), tight = List<Errors>()
  for i in 0..300 {
    variation = Variation.draw(edit rng)
    design = variation.design_with(if i % 2 == 0 { none } else { AirVariation.draw(edit rng) })
    errors = errors_on_drawn_road(design, variation.celsius(), edit rng, is_adjusted: true)
    usual.push(errors.0)
    tight.push(errors.1)
  }

  expect usual.count(e => e.are_within(2.0, 2e-5, 5) and e.foam_is_within(5e-4, 0.02, 5)) >= 290

  // One is read just as its foam is squeezed flat, which magnifies an error from its first move.
  expect usual.count(e => e.newtons > 5.0) <= 1
  for e in usual {
    expect e.are_within(8.0, 2e-5, 50) and e.foam_is_within(5e-4, 0.02, 25)
  }

  for e in tight {
    expect e.are_within(0.2, 5e-6, 2) and e.foam_is_within(1e-5, 0.001, 2)
  }
}
