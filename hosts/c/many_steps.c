// Checks runs of millions of steps, which need the optimized library.
#include <math.h>
#include <stdio.h>

#include "damper.h"
#include "helpers.h"

// Goes steadily to `position` in equal steps, and returns the force.
static double move(damper_Damper *damper, double position, double seconds, int steps) {
  double start = damper_Damper_reading(damper).position;
  for (int i = 1; i <= steps; i++) {
    double next = start + (position - start) * i / steps;
    damper_ReadingOrRefusal step = damper_Damper_step(damper, next, seconds / steps, &damper_default_limits);
    EXPECT(step.kind == damper_ReadingOrRefusal_ok);
  }
  return damper_Damper_reading(damper).force;
}

// A worn damper whose oil was saturated as filled cools for 5 hours, in steps of 10 ms.
static damper_Damper cooled_to(double air_celsius) {
  damper_Design design = damper_example_design();
  design.gas.pressure = design.air.saturation_pressure = 5e5;
  design.air.content = 0.45;
  design.cooling.air_temperature = air_celsius;
  damper_Damper damper = make(&design, 0, 60);
  move(&damper, 0, 18000, 1800000);
  return damper;
}

static void oil_that_cools_to_saturation_never_foams(void) {
  damper_Damper damper = cooled_to(20);
  EXPECT(damper_Damper_rebound_foaming(&damper).size == 0);
  EXPECT(damper_Damper_compression_foaming(&damper).size == 0);
  damper_drop_Damper(&damper);
}

static void expect_one_interval(damper_IntervalSlice found, double start, double end, double peak) {
  EXPECT(found.size == 1 && fabs(found.data[0].start - start) < 5 && found.data[0].end == end);
  EXPECT(fabs(found.data[0].peak_volume / peak - 1) < 0.01);
}

static void oil_that_cools_past_saturation_foams_once(void) {
  damper_Damper damper = cooled_to(19);
  double now = damper_Damper_reading(&damper).time;
  expect_one_interval(damper_Damper_rebound_foaming(&damper), 1130, now, 0.01247e-6);
  expect_one_interval(damper_Damper_compression_foaming(&damper), 1130, now, 0.1205e-6);
  damper_drop_Damper(&damper);
}

static damper_Damper make_with_no_bleed(double gas_volume, double clearance) {
  damper_Design design = damper_example_design();
  design.bleed.diameter = 0;
  design.gas.volume = gas_volume;
  design.leak.clearance = clearance;
  return make(&design, 0.08, 20);
}

static void a_slow_pull_has_one_force(double gas_volume, double clearance, double position, double seconds,
                                      int steps, double force) {
  damper_Damper coarse = make_with_no_bleed(gas_volume, clearance);
  damper_Damper fine = make_with_no_bleed(gas_volume, clearance);
  EXPECT(fabs(move(&coarse, position, seconds, 1) - force) < 5);
  EXPECT(fabs(move(&fine, position, seconds, steps) - force) < 5);
  damper_drop_Damper(&coarse);
  damper_drop_Damper(&fine);
}

static void a_rest_levels_the_chambers(void) {
  damper_Damper damper = make_with_no_bleed(0.25, 20e-6);
  EXPECT(fabs(move(&damper, 0.079, 0.01, 1) + 1112) < 5);
  EXPECT(fabs(move(&damper, 0.079, 30, 3000000) - 292) < 5);
  damper_drop_Damper(&damper);
}

int main(void) {
  oil_that_cools_to_saturation_never_foams();
  oil_that_cools_past_saturation_foams_once();
  a_slow_pull_has_one_force(0.01, 10e-6, 0.07995, 5, 5000000, -105);
  a_slow_pull_has_one_force(0.25, 5e-6, 0.0797, 1000, 1000000, 181);
  a_slow_pull_has_one_force(130e-6, 10e-6, 0.079996, 1, 10000000, 278);
  a_rest_levels_the_chambers();
  puts("The runs of many steps passed.");
}
