// Checks the library from C, through the header that a caller gets.
#include <math.h>
#include <stdio.h>
#include <string.h>

#include "damper.h"
#include "helpers.h"

static bool text_is(damper_Text text, const char *expected) {
  return text.size == strlen(expected) && memcmp(text.data, expected, text.size) == 0;
}

static void a_resting_damper_pushes_its_rod_out(void) {
  damper_Design design = damper_example_design();
  damper_Damper damper = make(&design, 0.08, 20);
  damper_Reading reading = damper_Damper_reading(&damper);
  EXPECT(reading.position == 0.08 && reading.temperature == 20);
  EXPECT(fabs(reading.force - 337.9) < 0.1);
  damper_drop_Damper(&damper);
}

static void a_bad_design_is_refused_by_name(void) {
  damper_Design design = damper_example_design();
  design.rebound_valve.stiffness = -1;
  damper_DamperOrBadInput made = damper_Damper_new(&design, 0, 20);
  EXPECT(made.kind == damper_DamperOrBadInput_failed);
  EXPECT(text_is(made.failed.field, "rebound_valve.stiffness"));
  EXPECT(text_is(made.failed.must_be, "positive"));
  damper_drop_BadInput(&made.failed);
}

static void a_refused_step_changes_no_byte_and_can_be_tried_again(void) {
  damper_Design design = damper_example_design();
  damper_Damper damper = make(&design, 0.08, 20), before;
  memcpy(&before, &damper, sizeof damper);

  damper_Limits tight = damper_default_limits;
  tight.max_substeps = 5;
  damper_ReadingOrRefusal step = damper_Damper_step(&damper, 0.07, 0.01, &tight);
  EXPECT(step.kind == damper_ReadingOrRefusal_failed);
  EXPECT(step.failed == damper_Refusal_subdivision_limit);
  EXPECT(memcmp(&before, &damper, sizeof damper) == 0);

  step = damper_Damper_step(&damper, NAN, 0.01, &damper_default_limits);
  EXPECT(step.kind == damper_ReadingOrRefusal_failed);
  EXPECT(step.failed == damper_Refusal_outside_stroke);
  EXPECT(memcmp(&before, &damper, sizeof damper) == 0);

  step = damper_Damper_step(&damper, 0.07, 0.01, &damper_default_limits);
  EXPECT(step.kind == damper_ReadingOrRefusal_ok);
  EXPECT(step.ok.position == 0.07 && step.ok.time == 0.01 && step.ok.force < -1000);
  damper_drop_Damper(&damper);
}

static void bubbles_come_back_as_intervals(void) {
  damper_Design design = damper_example_design();
  design.gas.pressure = 3e5;
  damper_Damper damper = make(&design, 0.08, 20);
  for (int i = 0; i < 1000; i++) {
    double position = i % 2 == 0 ? 0.12 : 0.08;
    damper_ReadingOrRefusal step = damper_Damper_step(&damper, position, 0.05, &damper_default_limits);
    EXPECT(step.kind == damper_ReadingOrRefusal_ok);
  }

  damper_IntervalSlice bubbles = damper_Damper_rebound_bubbles(&damper);
  EXPECT(bubbles.size == 500 && damper_Damper_compression_bubbles(&damper).size == 0);
  for (size_t i = 0; i < bubbles.size; i++) {
    damper_Interval interval = bubbles.data[i];
    EXPECT(0.1 * i < interval.start && interval.start < 0.1 * i + 0.005);
    EXPECT(0.1 * i + 0.05 < interval.end && interval.end < 0.1 * i + 0.1);
  }
  damper_drop_Damper(&damper);
}

static void foam_comes_back_in_readings_and_intervals(void) {
  damper_Design design = damper_example_design();
  design.gas.pressure = 5e5;
  design.air.content = 0.45;
  design.air.saturation_pressure = 5e5;
  damper_Damper damper = make(&design, 0.06, 20);

  damper_ReadingOrRefusal step = damper_Damper_step(&damper, 0.1, 0.04, &damper_default_limits);
  EXPECT(step.kind == damper_ReadingOrRefusal_ok);
  EXPECT(fabs(step.ok.rebound.free_share / 0.0339 - 1) < 0.01);
  EXPECT(fabs(step.ok.rebound.foam_volume / 27.0e-6 - 1) < 0.01);

  damper_IntervalSlice foaming = damper_Damper_rebound_foaming(&damper);
  EXPECT(foaming.size == 1 && damper_Damper_compression_foaming(&damper).size == 0);
  EXPECT(foaming.data[0].end == 0.04 && foaming.data[0].peak_volume == step.ok.rebound.foam_volume);
  damper_drop_Damper(&damper);
}

static void an_adjustment_is_taken_whole_or_changes_no_byte(void) {
  damper_Design design = damper_example_design();
  damper_Damper damper = make(&design, 0.08, 20), before;
  memcpy(&before, &damper, sizeof damper);
  damper_Settings now = damper_Damper_settings(&damper);
  EXPECT(now.bleed_diameter == 2e-3 && now.compression_preload == 25 && now.rebound_preload == 40);

  damper_Settings bad = {.bleed_diameter = 1e-3, .compression_preload = NAN, .rebound_preload = -1};
  damper_NothingOrBadInput turned = damper_Damper_adjust(&damper, &bad);
  EXPECT(turned.kind == damper_NothingOrBadInput_failed);
  EXPECT(text_is(turned.failed.field, "compression_valve.preload"));
  EXPECT(text_is(turned.failed.must_be, "finite"));
  EXPECT(memcmp(&before, &damper, sizeof damper) == 0);
  damper_drop_BadInput(&turned.failed);

  damper_Settings firm = {.bleed_diameter = 2e-3, .compression_preload = 60, .rebound_preload = 120};
  EXPECT(damper_Damper_adjust(&damper, &firm).kind == damper_NothingOrBadInput_ok);
  now = damper_Damper_settings(&damper);
  EXPECT(now.bleed_diameter == 2e-3 && now.compression_preload == 60 && now.rebound_preload == 120);

  damper_ReadingOrRefusal step = damper_Damper_step(&damper, 0.09, 0.02, &damper_default_limits);
  EXPECT(step.kind == damper_ReadingOrRefusal_ok && fabs(step.ok.force - 1718) < 5);
  damper_drop_Damper(&damper);
}

static void no_oil_is_lost_in_a_quarter_of_an_hour_of_bubbling(void) {
  damper_Design design = damper_example_design();
  design.gas.pressure = 2e5;
  damper_Damper damper = make(&design, 0.08, 20);
  double poured = damper_Damper_oil_mass(&damper);
  for (int i = 1; i <= 90000; i++) {
    double position = 0.08 + 0.03 * sin(0.2 * i);
    damper_ReadingOrRefusal step = damper_Damper_step(&damper, position, 0.01, &damper_default_limits);
    EXPECT(step.kind == damper_ReadingOrRefusal_ok);
    double held = step.ok.rebound.oil_mass + step.ok.compression.oil_mass;
    EXPECT(fabs(held - poured) <= damper_mass_tolerance * poured);
  }

  EXPECT(damper_Damper_rebound_bubbles(&damper).size > 2800);
  damper_drop_Damper(&damper);
}

int main(void) {
  a_resting_damper_pushes_its_rod_out();
  a_bad_design_is_refused_by_name();
  a_refused_step_changes_no_byte_and_can_be_tried_again();
  bubbles_come_back_as_intervals();
  foam_comes_back_in_readings_and_intervals();
  an_adjustment_is_taken_whole_or_changes_no_byte();
  no_oil_is_lost_in_a_quarter_of_an_hour_of_bubbling();
  puts("The C checks passed.");
}
