// The designs and settings that the tests share. Pressures are in Pa.

import math { pi }
import /model/air { Air }
import /model/design { Cooling, Design, Gas, Settings, example_design }
import /model/passages { Bleed, Leak, Valve }

pub const example = example_design()

pub fn with_gas(pressure: F64) -> Design {
  Design { ..example, gas: Gas { ..example.gas, pressure } }
}

pub fn aerated(gas_pressure: F64, content: F64, saturation_pressure: F64) -> Design {
  Design { ..with_gas(gas_pressure), air: Air { ..example.air, content, saturation_pressure } }
}

// Most of its gas has leaked away, and its oil has no air.
pub const low_on_gas = with_gas(5e5)

// It has as little gas, and its oil is saturated with air at that pressure.
pub const worn = aerated(5e5, 0.45, 5e5)

// Below the valves' pressures, oil can only leak through this clearance.
pub fn with_no_bleed(take design: Design, clearance: F64) -> Design {
  design.bleed.diameter = 0.0
  design.leak.clearance = clearance
  design
}

pub const insulated = Design { ..example, cooling: Cooling { ..example.cooling, conductance: 0.0 } }

// The example with no way past its piston.
pub const sealed = Design {
  ..insulated,
  bleed: Bleed { diameter: 0.0, length: 0.0 },
  leak: Leak { clearance: 0.0, length: 0.0 },
  compression_valve: Valve { ..example.compression_valve, ports: 0 },
  rebound_valve: Valve { ..example.rebound_valve, ports: 0 },
}

pub fn settings(bleed_diameter: F64, compression_preload: F64, rebound_preload: F64) -> Settings {
  Settings { bleed_diameter, compression_preload, rebound_preload }
}

// The example's areas, by hand.
pub const rod_area = pi * 0.007 * 0.007
pub const ring_area = pi * 0.023 * 0.023 - rod_area
