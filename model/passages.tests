const thin = Fluid {
  resting_density: 800.0,
  bulk_modulus: 1e9,
  viscosity: 1e-9,
  vapor_pressure: 1e3,
}

const thick = Fluid { ..thin, viscosity: 10.0 }
const usual = Fluid { ..thin, viscosity: 0.02 }

// Its ports cover 1 cm², so it cracks at 5 bar, and meets its stop at 15.
const valve = Valve {
  ports: 4,
  port_diameter: (1e-4 / pi).sqrt(),
  seat_width: 1e-3,
  preload: 50.0,
  stiffness: 1e5,
  max_lift: 1e-3,
}

fn is_close(a: F64, b: F64) -> Bool { a.is_near(b, 1e-4 * b.abs()) }

test "thin oil goes through a bleed as Bernoulli says, and thick oil as Poiseuille does" {
  bleed = Bleed { diameter: 2e-3, length: 0.01 }
  expect is_close(bleed.flow(1e6, thin), 0.7 * pi * 1e-6 * 50.0)
  expect is_close(bleed.flow(1e4, thick), pi * 16e-12 * 1e4 / (128.0 * 10.0 * 0.01))
}

test "thick oil leaks around the piston as it does between two plates" {
  leak = Leak { clearance: 1e-4, length: 0.01 }
  expect is_close(leak.flow(0.05, 1e6, thick), pi * 0.05 * 1e-12 * 1e6 / (12.0 * 10.0 * 0.01))
}

test "a bleed and a leak work the same both ways" (pascals: i32) {
  drop = F64(pascals)
  (bleed, leak) = (Bleed { diameter: 2e-3, length: 0.01 }, Leak { clearance: 1e-4, length: 0.01 })
  expect bleed.flow(drop, usual) == -bleed.flow(-drop, usual)
  expect leak.flow(0.05, drop, usual) == -leak.flow(0.05, -drop, usual)
  expect bleed.flow(drop, usual).sign() == drop.sign()
}

test "a passage of no size passes nothing" {
  expect Bleed { diameter: 0.0, length: 0.01 }.flow(1e6, usual) == 0.0
  expect Leak { clearance: 0.0, length: 0.01 }.flow(0.05, 1e6, usual) == 0.0
  expect Valve { ..valve, ports: 0, preload: 0.0 }.respond(1e6, usual).flow == 0.0
}

test "a valve stays shut below its cracking pressure, and against any pressure from behind" {
  drop = each(4.999e5, 1.0, 0.0, -1.0, -5.001e5, -1e12, F64.nan())
  expect valve.respond(drop, usual) == ValveState { lift: 0.0, flow: 0.0 }
}

test "a valve stays shut when the pressure only just balances its spring" {
  expect Valve { ..valve, preload: 5e5 * valve.port_area() }.respond(5e5, usual).lift == 0.0
  expect Valve { ..valve, preload: 0.0 }.respond(0.0, usual).lift == 0.0
}

test "a valve lifts against its spring until it meets its stop" {
  expect valve.respond(5.001e5, usual).flow > 0.0
  expect is_close(valve.respond(1e6, usual).lift, 5e-4)
  expect valve.respond(1e7, usual).lift == 1e-3
}

test "an open valve's losses add up to the pressure across it" {
  state = valve.respond(1e6, usual)
  rim_length = 4.0 * pi * valve.port_diameter
  port_speed = state.flow / (0.7 * 1e-4)
  rim_speed = state.flow / (0.7 * rim_length * state.lift)
  friction = 12.0 * 0.02 * 1e-3 * state.flow / (rim_length * state.lift.powi(3))
  expect is_close(400.0 * (port_speed.powi(2) + rim_speed.powi(2)) + friction, 1e6)
}

// The solver relies on this to find its one answer.
test "more pressure never means less flow" (pascals: i32, more: u16) {
  drop = F64(pascals)
  expect valve.respond(drop + F64(more), usual).flow >= valve.respond(drop, usual).flow
}
