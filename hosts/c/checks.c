// Checks the library from C, through the header that a caller gets.
#include <math.h>
#include <stdio.h>
#include <stdlib.h>
#include <string.h>

#include "damper.h"

#define EXPECT(condition)                                       \
  do {                                                          \
    if (!(condition)) {                                         \
      fprintf(stderr, "line %d: %s\n", __LINE__, #condition);   \
      exit(1);                                                  \
    }                                                           \
  } while (0)

static bool text_is(damper_Text text, const char *expected) {
  return text.size == strlen(expected) && memcmp(text.data, expected, text.size) == 0;
}

static damper_Damper make(const damper_Design *design) {
  damper_DamperOrBadInput made = damper_Damper_new(design, design->stroke / 2, 20);
  EXPECT(made.kind == damper_DamperOrBadInput_ok);
  return made.ok;
}

static void a_resting_damper_pushes_its_rod_out(void) {
  damper_Design design = damper_example_design();
  damper_Damper damper = make(&design);
  damper_Reading reading = damper_Damper_reading(&damper);
  EXPECT(reading.position == 0.08 && reading.temperature == 20);
  EXPECT(fabs(reading.force - 337.9) < 0.1);
  damper_drop_Damper(&damper);
}

static void a_bad_design_is_refused_by_name(void) {
  damper_Design design = damper_example_design();
  design.rebound_valve.stiffness = -1;
  damper_DamperOrBadInput made = damper_Damper_new(&design, 0, 20);
  EXPECT(made.kind == damper_DamperOrBadInput_failed);
  EXPECT(text_is(made.failed.field, "rebound_valve.stiffness"));
  EXPECT(text_is(made.failed.must_be, "positive"));
  damper_drop_BadInput(&made.failed);
}

int main(void) {
  a_resting_damper_pushes_its_rod_out();
  a_bad_design_is_refused_by_name();
  puts("The C checks passed.");
}
