// Dampers, air and settings of many kinds, for tests to draw from. README.md quotes the results of
// some fixed draws, so a change to a range or to the order of the picks changes its figures.

import random { Rng }
import /model/air { Air }
import /model/design { Cooling, Design, Gas, Settings }
import /model/oil { Oil }
import /model/passages { Bleed, Leak, Valve }
import ./designs { example, with_no_bleed }

// Each number picks a size from a wide range.
pub data Variation {
  gas_pressure: u8,
  bulk_modulus: u8,
  bleed: u8,
  clearance: u8,
  preload: u8,
  stiffness: u8,
  temperature: u8,
}

pub fn Variation.draw(edit rng: Rng) -> Variation {
  [gas_pressure, bulk_modulus, bleed, clearance, preload, stiffness, temperature] =
    rng.bytes(7) else panic("seven bytes were asked for")
  Variation { gas_pressure, bulk_modulus, bleed, clearance, preload, stiffness, temperature }
}

pub fn linear(pick: u8, low: F64, high: F64) -> F64 { low + (high - low) * (F64(pick) / 255.0) }
pub fn geometric(pick: u8, low: F64, high: F64) -> F64 { linear(pick, low.ln(), high.ln()).exp() }

pub fn draw_geometric(edit rng: Rng, low: F64, high: F64) -> F64 {
  low * (high / low).pow(rng.float())
}

// It's insulated, and has no air.
pub fn Variation.design(self) -> Design {
  (preload, stiffness) = (linear(@preload, 0.0, 200.0), geometric(@stiffness, 1e3, 1e7))
  Design {
    ..example,
    gas: Gas { ..example.gas, pressure: geometric(@gas_pressure, 5e3, 50e5) },
    oil: Oil { ..example.oil, bulk_modulus: geometric(@bulk_modulus, 1e8, 2e9) },
    bleed: Bleed { ..example.bleed, diameter: linear(@bleed, 0.0, 5e-3) },
    leak: Leak { ..example.leak, clearance: linear(@clearance, 0.0, 1e-4) },
    compression_valve: Valve { ..example.compression_valve, preload, stiffness },
    rebound_valve: Valve { ..example.rebound_valve, preload: 2.0 * preload, stiffness },
    cooling: Cooling { ..example.cooling, conductance: 0.0 },
  }
}

pub fn Variation.celsius(self) -> F64 { linear(@temperature, -40.0, 150.0) }

// Air of many kinds, from a trace to twice what a real oil holds, and from quick to very slow.
pub data AirVariation { content: u8, saturation: u8, release: u8, dissolving: u8 }

pub fn AirVariation.draw(edit rng: Rng) -> AirVariation {
  [content, saturation, release, dissolving] = rng.bytes(4) else panic("four bytes were asked for")
  AirVariation { content, saturation, release, dissolving }
}

pub fn AirVariation.air(self) -> Air {
  bar = geometric(@saturation, 0.5, 50.0)
  Air {
    content: bar * geometric(@content, 1e-3, 0.2),
    saturation_pressure: bar * 1e5,
    release_time: geometric(@release, 3e-3, 10.0),
    dissolving_time: geometric(@dissolving, 3e-3, 300.0),
  }
}

// With no `air`, it's the usual design.
pub fn Variation.design_with(self, air: AirVariation?) -> Design {
  design = @design()
  Design { ..design, air: air.map(drawn => drawn.air()) else design.air }
}

// A turn of the adjusters, to anywhere in the ranges that the designs have.
pub data Turn { bleed: u8, compression: u8, rebound: u8 }

pub fn Turn.draw(edit rng: Rng) -> Turn {
  [bleed, compression, rebound] = rng.bytes(3) else panic("three bytes were asked for")
  Turn { bleed, compression, rebound }
}

pub fn Turn.settings(self) -> Settings {
  Settings {
    bleed_diameter: linear(@bleed, 0.0, 5e-3),
    compression_preload: linear(@compression, 0.0, 200.0),
    rebound_preload: linear(@rebound, 0.0, 400.0),
  }
}

// It has no bleed and little or no leak, and the air outside warms or cools it.
pub fn draw_tight_design(edit rng: Rng) -> Design {
  air = if rng.below(2) == 0 { none } else { AirVariation.draw(edit rng) }
  clearance = F64(rng.below(2)) * draw_geometric(edit rng, 0.3e-6, 20e-6)
  var design = with_no_bleed(Variation.draw(edit rng).design_with(air), clearance)
  design.cooling.conductance = 4.0
  if rng.below(4) == 0 { design.gas.volume = draw_geometric(edit rng, 1e-4, 0.25) }
  design
}
