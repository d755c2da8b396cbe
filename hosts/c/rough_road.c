// Drives a damper over a rough road, and prints how it warms, fades, bubbles and foams.
//
//     rough_road [GAS_BAR [MINUTES [SATURATION_BAR]]]
//
// The oil has no air unless it's given a saturation pressure.
// The road repeats, so any change from one minute to the next is the damper's own.
#include <math.h>
#include <stdio.h>
#include <stdlib.h>

#include "damper.h"

enum { STEPS_PER_SECOND = 1000, STEPS_PER_MINUTE = 60 * STEPS_PER_SECOND };

// The volume of air that a volume of oil dissolves, for each bar that it's saturated at.
static const double AIR_PER_BAR = 0.09;

// A bad pressure still gets a good content, so that the library names the number that the user gave.
static double air_content(double saturation_bar) {
  if (saturation_bar == 0) return 0;

  double content = AIR_PER_BAR * saturation_bar;
  return content > 0 && isfinite(content) ? content : AIR_PER_BAR;
}

// This stands in for the rest of the car: the body's float, the wheel's hop, and washboard.
static double piston_position(double time) {
  double turns = 2 * M_PI * time;
  return 0.08 + 0.035 * sin(1.3 * turns) + 0.006 * sin(11 * turns) + 0.001 * sin(23 * turns);
}

typedef struct {
  double most_push, most_pull;  // In N.
  double work;                  // In J.
} Minute;

// Returns false if the library refuses a step.
static bool drive_for_a_minute(damper_Damper *damper, Minute *minute) {
  damper_Reading before = damper_Damper_reading(damper);
  for (int i = 1; i <= STEPS_PER_MINUTE; i++) {
    double position = piston_position((double)i / STEPS_PER_SECOND);
    damper_ReadingOrRefusal step =
        damper_Damper_step(damper, position, 1.0 / STEPS_PER_SECOND, &damper_default_limits);
    if (step.kind == damper_ReadingOrRefusal_failed) {
      damper_Str why = damper_Refusal_message(step.failed);
      fprintf(stderr, "Refused at %.3f s: %.*s\n", before.time, (int)why.size, why.data);
      return false;
    }

    minute->most_push = fmax(minute->most_push, step.ok.force);
    minute->most_pull = fmax(minute->most_pull, -step.ok.force);
    minute->work += (before.force + step.ok.force) / 2 * (position - before.position);
    before = step.ok;
  }
  return true;
}

static void print_intervals(const char *chamber, const char *verb, const char *substance,
                            damper_IntervalSlice intervals) {
  printf("The %s chamber %s %zu times.\n", chamber, verb, intervals.size);
  for (size_t i = 0; i < intervals.size && i < 3; i++) {
    damper_Interval interval = intervals.data[i];
    printf("  from %.4f s to %.4f s, with up to %.2f ml of %s\n", interval.start, interval.end,
           interval.peak_volume * 1e6, substance);
  }
}

static bool drive(damper_Damper *damper, long minutes, bool shows_foam) {
  fputs("minute  oil °C  gas bar  push N  pull N  absorbs W  bubbles", stdout);
  puts(shows_foam ? "  free share  foamings" : "");
  for (long i = 1; i <= minutes; i++) {
    size_t earlier_bubbles = damper_Damper_rebound_bubbles(damper).size;
    size_t earlier_foamings = damper_Damper_rebound_foaming(damper).size;
    Minute minute = {0};
    if (!drive_for_a_minute(damper, &minute)) return false;

    damper_Reading now = damper_Damper_reading(damper);
    printf("%6ld  %6.1f  %7.1f  %6.0f  %6.0f  %9.0f  %7zu", i, now.temperature,
           now.compression.pressure / 1e5, minute.most_push, minute.most_pull, minute.work / 60,
           damper_Damper_rebound_bubbles(damper).size - earlier_bubbles);
    if (shows_foam) {
      printf("  %10.3f  %8zu", now.rebound.free_share,
             damper_Damper_rebound_foaming(damper).size - earlier_foamings);
    }
    putchar('\n');
  }

  print_intervals("rebound", "bubbled", "vapor", damper_Damper_rebound_bubbles(damper));
  print_intervals("compression", "bubbled", "vapor", damper_Damper_compression_bubbles(damper));
  if (shows_foam) {
    print_intervals("rebound", "foamed", "foam", damper_Damper_rebound_foaming(damper));
    print_intervals("compression", "foamed", "foam", damper_Damper_compression_foaming(damper));
  }
  return true;
}

int main(int argc, char **argv) {
  char *after_bar = "", *after_minutes = "", *after_saturation = "";
  bool has_air = argc > 3;
  double gas_bar = argc > 1 ? strtod(argv[1], &after_bar) : 20;
  long minutes = argc > 2 ? strtol(argv[2], &after_minutes, 10) : 10;
  double saturation_bar = has_air ? strtod(argv[3], &after_saturation) : 0;
  if (argc > 4 || *after_bar || *after_minutes || minutes < 1 || *after_saturation ||
      (has_air && !*argv[3])) {
    fputs("usage: rough_road [GAS_BAR [MINUTES [SATURATION_BAR]]]\n", stderr);
    return 2;
  }

  damper_Design design = damper_example_design();
  design.gas.pressure = gas_bar * 1e5;
  design.air.saturation_pressure = saturation_bar * 1e5;
  design.air.content = air_content(saturation_bar);
  damper_DamperOrBadInput made = damper_Damper_new(&design, piston_position(0), 20);
  if (made.kind == damper_DamperOrBadInput_failed) {
    damper_Text field = made.failed.field, must_be = made.failed.must_be;
    fprintf(stderr, "%.*s must be %.*s\n", (int)field.size, field.data, (int)must_be.size, must_be.data);
    damper_drop_BadInput(&made.failed);
    return 2;
  }

  bool arrived = drive(&made.ok, minutes, has_air);
  damper_drop_Damper(&made.ok);
  return arrived ? 0 : 1;
}
