// What the C checks share.
#include <stdio.h>
#include <stdlib.h>

#include "damper.h"

// Ends the program if a condition is false.
#define EXPECT(condition)                                             \
  do {                                                                \
    if (!(condition)) {                                               \
      fprintf(stderr, "%s:%d: %s\n", __FILE__, __LINE__, #condition); \
      exit(1);                                                        \
    }                                                                 \
  } while (0)

static inline damper_Damper make(const damper_Design *design, double position, double celsius) {
  damper_DamperOrBadInput made = damper_Damper_new(design, position, celsius);
  EXPECT(made.kind == damper_DamperOrBadInput_ok);
  return made.ok;
}
