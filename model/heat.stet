// How the oil warms, and how the air cools it.

import ./design { Design }

// Of the oil and the metal, in J/K.
fn heat_capacity(design: Design, fill: F64) -> F64 {
  design.cooling.heat_capacity + fill * design.oil.specific_heat
}

// The time constant with which the oil nears the air's temperature, in s.
pub fn settling_time(design: Design, fill: F64) -> F64 {
  heat_capacity(design, fill) / design.cooling.conductance
}

// The temperature after `heat` J are added steadily over `seconds`. This is the exact solution, so
// a damper can be left to cool for an hour in one step.
pub fn warmed(design: Design, fill: F64, temperature: F64, heat: F64, seconds: F64) -> F64 {
  cooling = design.cooling
  capacity = heat_capacity(design, fill)
  to_air = cooling.conductance * (temperature - cooling.air_temperature)

  // The rate falls off as the temperature nears the one at which the air takes all the heat.
  decay = cooling.conductance * seconds / capacity
  mean_share = if decay == 0.0 { 1.0 } else { -(-decay).expm1() / decay }
  temperature + (heat * mean_share - to_air * (seconds * mean_share)) / capacity
}
