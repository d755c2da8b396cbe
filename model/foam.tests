import ./air { at_once }

// A liter of this holds 0.45 liters of air at one atmosphere. None of it has time to come or go.
const frozen = Mixture {
  air: Air { content: 0.45, saturation_pressure: 5e5, release_time: 1.0, dissolving_time: 30.0 },
  fluid: Fluid { resting_density: 800.0, bulk_modulus: 1e9, viscosity: 0.02, vapor_pressure: 1e3 },
  air_energy: 0.45 * atmosphere / 800.0,
  oil_mass: 0.8,
  own_share: 0.2,
  other_share: 0.6,
  late_pace: Pace { release: 0.0, dissolving: 0.0 },
}

test "foam is an ideal gas at its chamber's pressure" {
  contents = frozen.confine(0.8, 1.09e-3)
  expect contents.pressure.is_near(atmosphere, 1e-6) and contents.free_share == 0.2
  expect contents.foam_volume.is_near(0.09e-3, 1e-15) and contents.vapor_volume() == 0.0
}

test "vapor fills what oil and foam can't, and the reserve is the room that's short of that" {
  most_foam = 0.09e-3 * atmosphere / 1e3
  volume = each(1.09e-3, 5e-3, 20e-3)
  contents = frozen.confine(0.8, volume)
  expect contents.slack.is_near(volume - 1.0001e-3 - most_foam, 1e-9)
  expect (contents.pressure == 1e3) == (volume == 20e-3)
}

test "oil that comes in brings the other chamber's share, and oil that leaves changes nothing" {
  expect frozen.confine(1.6, 3e-3).free_share.is_near(0.4, 1e-15)
  expect frozen.confine(0.4, 3e-3).free_share == 0.2
}

test "air that has all the time it needs is at its target" {
  contents = Mixture { ..frozen, late_pace: at_once }.confine(0.8, each(1.01e-3, 1.5e-3, 1.0))
  expect contents.free_share.is_near(1.0 - contents.pressure / 499_999.9, 1e-15)
}

fn portion(pick: u8) -> F64 { F64(pick) / 255.0 }

test "the oil that fills a chamber at some pressure has that pressure when it's confined there" (
  shares: (u8, u8),
  pace: (u8, u8),
  pressure_pick: u16,
  volume_pick: u16,
) {
  mixture = Mixture {
    ..frozen,
    own_share: portion(shares.0),
    other_share: portion(shares.1),
    late_pace: Pace { release: portion(pace.0), dissolving: portion(pace.1) },
  }

  (pressure, volume) = (2e3 + 15.0 * F64(pressure_pick), 1e-4 + 1e-7 * F64(volume_pick))
  mass = mixture.mass_in(volume, pressure)
  contents = mixture.confine(mass, volume)
  expect contents.pressure.is_near(pressure, 1e-4) and 0.0 <= contents.free_share <= 1.0
  expect mixture.fluid.weigh(contents, volume).is_near(mass, 1e-12 * mass)
}
