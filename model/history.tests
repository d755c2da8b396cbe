// The intervals of a chamber that has one of these slacks at each second. Above zero, it's vapor.
fn intervals_for(slacks: [F64]) -> List<(F64, F64, F64)> {
  states = slacks.map(slack => Chamber {
    pressure: 1.0,
    volume: 100.0,
    vapor_volume: max(slack, 0.0),
    reserve: max(-slack, 0.0),
    oil_mass: 1.0,
    free_share: 0.0,
    foam_volume: 0.0,
  })

  var history = History {}
  for i in 1..states.size {
    history.observe(F64(i - 1), Sign.of_vapor(states[i - 1]), F64(i), Sign.of_vapor(states[i]))
  }

  history.intervals.map(interval => (interval.start, interval.end, interval.peak_volume))
}

test "an interval runs between the slack's crossings of zero, and has its largest vapor" {
  expect intervals_for([-1.0, 3.0, -9.0]) == [(0.25, 1.25, 3.0)]
  expect intervals_for([-1.0, 1.0, 5.0, 2.0]) == [(0.5, 3.0, 5.0)]
  expect intervals_for([4.0, 1.0, -1.0, 3.0]) == [(0.0, 1.5, 4.0), (2.25, 3.0, 3.0)]
}

test "a slack that only touches zero neither makes an interval nor splits one" {
  expect intervals_for([-1.0, 0.0, 0.0, -1.0]).is_empty()
  expect intervals_for([1.0, 0.0, 2.0]) == [(0.0, 2.0, 2.0)]
}

// The intervals of a chamber that foams below 5 Pa, and has these pressures and volumes of foam.
fn foaming_for(readings: [(F64, F64)]) -> List<(F64, F64, F64)> {
  signs = readings.map(((pressure, foam_volume)) => {
    chamber = Chamber {
      pressure,
      volume: 100.0,
      vapor_volume: 0.0,
      reserve: 1.0,
      oil_mass: 1.0,
      free_share: 0.5,
      foam_volume,
    }

    Sign.of_foaming(chamber, 5.0)
  })

  var history = History {}
  for i in 1..signs.size { history.observe(F64(i - 1), signs[i - 1], F64(i), signs[i]) }
  history.intervals.map(interval => (interval.start, interval.end, interval.peak_volume))
}

test "a foaming interval runs while the pressure is below saturation, though its foam lingers" {
  expect foaming_for([(6.0, 0.0), (2.0, 8.0), (14.0, 4.0), (14.0, 3.0)]) == [(0.25, 1.25, 8.0)]
  expect foaming_for([(6.0, 1.0), (5.0, 2.0), (6.0, 1.0)]).is_empty()
}

test "a foaming interval's peak can be at either of its ends" {
  expect foaming_for([(6.0, 8.0), (4.0, 2.0)]) == [(0.5, 1.0, 5.0)]
  expect foaming_for([(4.0, 2.0), (6.0, 8.0)]) == [(0.0, 0.5, 5.0)]
}
