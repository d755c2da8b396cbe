// A monotube shock absorber, for a C program to step through time.
// Units are SI, temperatures are in °C, and pressures are absolute.

must not panic

import ./model/history { Histories, Interval, are_in_order, covers, keeps, lie_within }
import ./model/chambers { Chamber, State }
import ./model/design { BadInput, Design, Settings, check_temperature }
import ./model/passages { Bleed, Valve, ValveState }
import ./model/rest { at_rest }
import ./model/subdivision { Limits, Motion, Refusal }
import ./model/trail { joins, reports }

// A damper at one moment of its run.
pub type Damper {
  // It has the settings that are in force.
  design: Design,
  fill: F64,
  time: F64,
  state: State,
  substeps: Int = 0,
  histories: Histories,
}
  // The oil is always measured against the design's own fill, so no error builds up in a long run.
  claim identical(@fill, chambers.filled_mass(@design))
  claim @time.is_finite() and @time >= 0.0
  claim @design.check() succeeds
  claim @design.is_valid() and 0.0 <= @state.position <= @design.stroke
  claim @state.is_sound(@design, @fill) and not @state.has_run_dry(@fill)
  claim @state.obeys_laws(@design)
  claim @state.has_working_valves(@design)
  claim @histories.shows(@state, @design.air.foaming_pressure(), @time)
  claim @histories.are_between(0.0, @time)
  claim @state.is_clear() or @histories.has_foamed()
  claim if @design.air.content == 0.0 { not @histories.has_foamed() }

// What can be measured in a damper.
pub data Reading {
  // Since the damper was made, in s.
  time: F64,
  // How far it's compressed from full extension, in m.
  position: F64,
  // How hard it pushes its ends apart, in N, including the gas's push on the rod. It's negative
  // when it resists being extended.
  force: F64,
  // Of the oil, in °C.
  temperature: F64,
  rebound: Chamber,
  compression: Chamber,
  rebound_valve: ValveState,
  compression_valve: ValveState,
  // In m³. The gas has the compression chamber's pressure.
  gas_volume: F64,
  // How many substeps the latest step tried, which is the lowest limit that it could have had.
  substeps: Int,
}

spec fn Reading.is_all_finite(self) -> Bool {
  @time.is_finite()
    and @position.is_finite()
    and @force.is_finite()
    and @temperature.is_finite()
    and @gas_volume.is_finite()
    and is_all_finite(@rebound)
    and is_all_finite(@compression)
    and @rebound_valve.lift.is_finite()
    and @rebound_valve.flow.is_finite()
    and @compression_valve.lift.is_finite()
    and @compression_valve.flow.is_finite()
}

spec fn is_all_finite(chamber: Chamber) -> Bool {
  chamber.pressure.is_finite()
    and chamber.volume.is_finite()
    and chamber.vapor_volume.is_finite()
    and chamber.reserve.is_finite()
    and chamber.oil_mass.is_finite()
    and chamber.free_share.is_finite()
    and chamber.foam_volume.is_finite()
}

// Makes a damper that's at rest, `position` m from full extension and at `temperature` °C.
export fn Damper.new(design: Design, position: F64, temperature: F64) -> Damper fails BadInput {
  // The other claims are about this design, and so about the caller's own valves and oil.
  claim if succeeds { identical(result.design, design) }

  // No damper runs on a pressure that was meant as bar.
  claim if succeeds {
    design.gas.pressure >= 1000.0
      and (design.air.content == 0.0 or design.air.saturation_pressure >= 1000.0)
  }

  // It starts as the caller asked.
  claim if succeeds {
    result.reading().time == 0.0
      and result.reading().position == position
      and result.reading().temperature == temperature
  }

  // It starts with an interval only if it starts with vapor.
  claim if succeeds {
    (result.rebound_bubbles().is_empty() or result.reading().rebound.vapor_volume > 0.0)
      and (result.compression_bubbles().is_empty()
        or result.reading().compression.vapor_volume > 0.0)
  }

  // It starts with a foaming interval only if it starts over 0.1 Pa below saturation.
  spec foaming_pressure = design.air.saturation_pressure - 0.1
  claim if succeeds {
    (result.rebound_foaming().is_empty() or result.reading().rebound.pressure < foaming_pressure)
      and (result.compression_foaming().is_empty()
        or result.reading().compression.pressure < foaming_pressure)
  }

  design.check()
  if not design.has_position(position) {
    fail BadInput { field: "position", must_be: "within the stroke" }
  }

  check_temperature("temperature", temperature)
  fill = chambers.filled_mass(design)
  state = at_rest(design, fill, position, temperature)
    else fail BadInput { field: "design", must_be: "able to rest at this position and temperature" }

  // Hot oil with too little gas behind it boils from the start, and saturated oil foams.
  var histories = Histories {}
  histories.observe(design.air.foaming_pressure(), 0.0, state, 0.0, state)
  Damper { design, fill, time: 0.0, state, histories }
}

// Moves the piston at a steady speed to `position` over `duration` seconds, and returns the damper
// as it is then. A step that's refused changes nothing, so it can be tried again in shorter steps
// or with other limits.
export fn Damper.step(edit self, position: F64, duration: F64, limits: Limits) -> Reading
    fails Refusal {
  // A refused step leaves no trace.
  claim if fails { identical(self, old self) }

  // No step changes the design, or the oil that was poured in.
  claim identical(@design, old @design) and identical(@fill, old @fill)

  // An accepted step goes all the way, within the subdivision limit.
  claim if succeeds {
    identical(result, @reading())
      and result.position == position
      and result.time == old @time + duration
      and 1 <= result.substeps <= limits.max_substeps
  }

  // No earlier interval is lost, and one that had ended isn't touched.
  claim keeps(@rebound_bubbles(), (old self).rebound_bubbles(), old @time)
  claim keeps(@compression_bubbles(), (old self).compression_bubbles(), old @time)
  claim keeps(@rebound_foaming(), (old self).rebound_foaming(), old @time)
  claim keeps(@compression_foaming(), (old self).compression_foaming(), old @time)

  // No step changes whether the oil bubbled or foamed at any earlier time.
  claim every time: F64 {
    if time < old @time {
      covers(@rebound_bubbles(), time) == covers((old self).rebound_bubbles(), time)
        and covers(@compression_bubbles(), time) == covers((old self).compression_bubbles(), time)
        and covers(@rebound_foaming(), time) == covers((old self).rebound_foaming(), time)
        and covers(@compression_foaming(), time) == covers((old self).compression_foaming(), time)
    }
  }

  // It reports bubbling wherever the states that it went through had vapor, and nowhere else.
  spec asked = Motion { position, start_time: old @time, duration }
  claim if succeeds {
    subdivision.solve(@design, @fill, old @state, asked, limits) returns solved
      and joins(solved.trail.spans, old @time, old @state, @time, @state)
      and reports(
        @rebound_bubbles(),
        (old self).rebound_bubbles(),
        solved.trail.spans,
        :rebound_vapor,
      )
      and reports(
        @compression_bubbles(),
        (old self).compression_bubbles(),
        solved.trail.spans,
        :compression_vapor,
      )
  }

  // It reports foaming wherever they were over 0.1 Pa below saturation, and nowhere else.
  spec foaming_pressure = (old @design).air.saturation_pressure - 0.1
  claim if succeeds and @design.air.content != 0.0 {
    subdivision.solve(@design, @fill, old @state, asked, limits) returns solved
      and reports(
        @rebound_foaming(),
        (old self).rebound_foaming(),
        solved.trail.spans,
        :rebound_foaming(foaming_pressure),
      )
      and reports(
        @compression_foaming(),
        (old self).compression_foaming(),
        solved.trail.spans,
        :compression_foaming(foaming_pressure),
      )
  }

  claim terminates

  end_time = @time + duration
  if not (duration > 0.0 and end_time.is_finite()) { fail :bad_duration }
  if not limits.are_valid() { fail :bad_limits }
  if not @design.has_position(position) { fail :outside_stroke }

  motion = Motion { position, start_time: @time, duration }
  solution = subdivision.solve(@design, @fill, @state, motion, limits)

  // Nothing is changed until here, where nothing more can fail.
  prove @time <= end_time
  @histories.append(solution.trail.histories, proof_only(@time), proof_only(end_time))
  (@time, @state, @substeps) = (end_time, solution.state, solution.substeps)
  @reading()
}

// Turns the adjusters to new settings, which hold at once. That takes no time and moves no oil, so
// the intervals and the reading stay as they were, except that a valve's lift and flow follow its
// new preload. A bad setting is refused by its name in a design, and then nothing changes.
export fn Damper.adjust(edit self, settings: Settings) fails BadInput {
  // A refused adjustment leaves no trace, and nor does one to the settings in force.
  claim if fails or settings == (old self).settings() { identical(self, old self) }

  // An accepted one puts its settings in force, and keeps the rest of the design and the oil.
  claim if succeeds { @settings() == settings }
  claim identical(@fill, old @fill)

  spec was = old @design
  claim identical(@design, Design {
    ..was,
    bleed: Bleed { ..was.bleed, diameter: @design.bleed.diameter },
    compression_valve: Valve {
      ..was.compression_valve,
      preload: @design.compression_valve.preload,
    },
    rebound_valve: Valve { ..was.rebound_valve, preload: @design.rebound_valve.preload },
  })

  // Only the valves can read differently, and the intervals are untouched.
  spec before = (old self).reading()
  claim identical(@reading(), Reading {
    ..before,
    rebound_valve: @reading().rebound_valve,
    compression_valve: @reading().compression_valve,
  })

  claim identical(@histories, old @histories)

  // Bad settings are refused. Good ones are accepted, unless a valve's lift or flow isn't finite.
  spec asked = was.with_settings(settings)
  spec fluid = was.oil.at(before.temperature)
  spec rebound_pressure = before.rebound.pressure
  spec compression_pressure = before.compression.pressure
  claim if not settings.are_valid() { fails }
  claim if settings.are_valid()
      and asked.compression_valve.respond(compression_pressure - rebound_pressure, fluid)
        .is_finite()
      and asked.rebound_valve.respond(rebound_pressure - compression_pressure, fluid).is_finite() {
    succeeds
  }

  if settings == @settings() { return }

  adjusted = @design.with_settings(settings)
  adjusted.check()

  // A valve of absurd sizes can go unnoticed until a softer spring lets it open.
  state = @state.with_passages(adjusted)
  if not state.is_sound(adjusted, @fill) {
    fail BadInput { field: "design", must_be: "able to pass a finite flow with these settings" }
  }

  (@design, @state) = (adjusted, state)
}

// The settings in force, which are the design's until the damper is adjusted.
export fn Damper.settings(self) -> Settings {
  // They're the numbers that each step uses, and that each reading's valves obey.
  claim identical(result.bleed_diameter, @design.bleed.diameter)
    and identical(result.compression_preload, @design.compression_valve.preload)
    and identical(result.rebound_preload, @design.rebound_valve.preload)

  @design.settings()
}

// Each interval so far in which the rebound chamber's oil bubbled, oldest first, even if it began
// and ended inside one step. That happens when the damper is compressed faster than the gas can
// push oil through the piston. The result is good until the next step or adjustment.
export fn Damper.rebound_bubbles(self) -> [Interval] {
  claim are_in_order(result) and lie_within(result, 0.0, @time)

  @histories.rebound_vapor.intervals
}

// The same for the compression chamber, which bubbles only if the gas is below the vapor pressure.
export fn Damper.compression_bubbles(self) -> [Interval] {
  claim are_in_order(result) and lie_within(result, 0.0, @time)

  @histories.compression_vapor.intervals
}

// Each interval so far in which the rebound chamber was over 0.1 Pa below saturation, so that air
// could come out, with the most foam that it held. The foam lingers after the interval ends.
// They're kept like the vapor intervals, and there are none if the oil has no air.
export fn Damper.rebound_foaming(self) -> [Interval] {
  claim are_in_order(result) and lie_within(result, 0.0, @time)
  claim if @design.air.content == 0.0 { result.is_empty() }

  @histories.rebound_foaming.intervals
}

// The same for the compression chamber, which foams only if the gas is below that pressure.
export fn Damper.compression_foaming(self) -> [Interval] {
  claim are_in_order(result) and lie_within(result, 0.0, @time)
  claim if @design.air.content == 0.0 { result.is_empty() }

  @histories.compression_foaming.intervals
}

// The oil that was poured in, in kg.
export fn Damper.oil_mass(self) -> F64 {
  claim identical(result, chambers.filled_mass(@design))

  @fill
}

// The damper as it is now.
export fn Damper.reading(self) -> Reading {
  // The chambers hold the oil that was poured in.
  spec held = result.rebound.oil_mass + result.compression.oil_mass
  claim (held - @oil_mass()).abs() <= 1e-12 * @oil_mass()

  // Each valve is open only if the pressure behind it overcomes its spring.
  spec rebound_pressure = result.rebound.pressure
  spec compression_pressure = result.compression.pressure
  claim @design.compression_valve.permits(
    result.compression_valve,
    compression_pressure - rebound_pressure,
  )
  claim @design.rebound_valve.permits(result.rebound_valve, rebound_pressure - compression_pressure)

  // Each does open then, by as much as its spring gives.
  claim @design.compression_valve.yields(
    result.compression_valve,
    compression_pressure - rebound_pressure,
  )
  claim @design.rebound_valve.yields(result.rebound_valve, rebound_pressure - compression_pressure)

  // Neither lifts past its stop, or lets oil through backward.
  claim 0.0 <= result.compression_valve.lift <= @design.compression_valve.max_lift
  claim 0.0 <= result.rebound_valve.lift <= @design.rebound_valve.max_lift
  claim result.compression_valve.flow >= 0.0 and result.rebound_valve.flow >= 0.0

  // They're never both open, whatever their springs.
  claim result.compression_valve.lift == 0.0 or result.rebound_valve.lift == 0.0

  // The oil bubbles rather than go below its vapor pressure.
  spec vapor_pressure = @design.oil.at(result.temperature).vapor_pressure
  claim rebound_pressure >= vapor_pressure and compression_pressure >= vapor_pressure

  // It never bubbles above that pressure.
  claim if result.rebound.vapor_volume > 0.0 { rebound_pressure == vapor_pressure }
  claim if result.compression.vapor_volume > 0.0 { compression_pressure == vapor_pressure }

  // Any vapor that a reading shows is in an interval that runs up to the present.
  claim if result.rebound.vapor_volume > 0.0 {
    @rebound_bubbles().last() is some(latest) and latest.end == result.time
  }

  claim if result.compression.vapor_volume > 0.0 {
    @compression_bubbles().last() is some(latest) and latest.end == result.time
  }

  // Neither the free air nor the dissolved air is ever negative.
  claim 0.0 <= result.rebound.free_share <= 1.0 and result.rebound.foam_volume >= 0.0
  claim 0.0 <= result.compression.free_share <= 1.0 and result.compression.foam_volume >= 0.0

  // A chamber that's over 0.1 Pa below saturation has foam, and an interval up to the present.
  spec has_air = @design.air.content != 0.0
  spec foaming_pressure = @design.air.saturation_pressure - 0.1
  claim if has_air and rebound_pressure < foaming_pressure {
    result.rebound.foam_volume > 0.0
      and @rebound_foaming().last() is some(latest)
      and latest.end == result.time
  }

  claim if has_air and compression_pressure < foaming_pressure {
    result.compression.foam_volume > 0.0
      and @compression_foaming().last() is some(latest)
      and latest.end == result.time
  }

  // A damper that has never been below it has no foam at all, and nor does one with no air.
  claim if not has_air or (@rebound_foaming().is_empty() and @compression_foaming().is_empty()) {
    result.rebound.free_share == 0.0
      and result.rebound.foam_volume == 0.0
      and result.compression.free_share == 0.0
      and result.compression.foam_volume == 0.0
  }

  claim result.is_all_finite()

  Reading {
    time: @time,
    position: @state.position,
    force: @state.force(@design),
    temperature: @state.temperature,
    rebound: @state.rebound,
    compression: @state.compression,
    rebound_valve: @state.rebound_valve,
    compression_valve: @state.compression_valve,
    gas_volume: @state.gas_volume,
    substeps: @substeps,
  }
}
