# Inside a Shock Absorber
This library shows a suspension designer why a shock absorber goes soft on a long, rough road. It simulates the
oil chambers, valves and gas cushion of a monotube damper, and you call it from C.

Your program supplies the design and the piston's motion, one step at a time. The library returns the force, the
oil's temperature and foam, and the intervals of time in which the oil bubbles or foams. Oil *bubbles* when its
pressure falls so low that it turns to vapor. It *foams* when it's below its saturation pressure, so that the air
that was dissolved in it comes out. The share of that air which has come out is the *free share*.

```
          rebound chamber   piston   compression chamber      gas
        +--------------------+--+-------------------------+---------+
 rod ========================|  |                         |         |
        +--------------------+--+-------------------------+---------+
          position grows -->                       floating piston
```

## Try it
You need `stet` and a C compiler. From this folder, these commands build the library, and drive a damper that's low
on gas over a rough road.
```sh
stet release damper.stet --lib c -o dist/c
cc -O2 -iquote dist/c hosts/c/rough_road.c dist/c/libdamper.a -lm -o dist/rough_road
dist/rough_road 5 6    # 5 bar of gas, for 6 minutes. A healthy damper has 20 bar.
```
```
minute  oil °C  gas bar  push N  pull N  absorbs W  bubbles
     1    40.1      6.9    1194    2920        448      364
     2    56.4      7.5    1272    2852        444      282
     3    69.4      8.0    1343    2795        438      188
     4    79.9      8.4    1381    2744        431      108
     5    88.3      8.8    1418    2701        426       49
     6    94.9      9.2    1422    2665        421        2
The rebound chamber bubbled 993 times.
  from 0.0001 s to 0.0308 s, with up to 6.11 ml of vapor
  from 0.0750 s to 0.1186 s, with up to 7.81 ml of vapor
  from 0.1683 s to 0.1936 s, with up to 2.05 ml of vapor
The compression chamber bubbled 0 times.
```
Hot oil is thinner, so the damper absorbs less on the same road. Heat also raises the gas's pressure,
which is why this one bubbles less as it warms. A minute of road, in steps of 1 ms, takes under a second.

A third argument puts air in the oil. It's the saturation pressure in bar, with a content of 0.09 for each bar.
```sh
dist/rough_road 5 6 5
```
```
minute  oil °C  gas bar  push N  pull N  absorbs W  bubbles  free share  foamings
     1    35.6      8.3    1211    2915        349        0       0.433       587
     2    49.1      8.8    1247    2845        364        0       0.388       606
     3    60.9      9.2    1279    2800        379        0       0.348       591
     4    71.0      9.5    1307    2759        390        0       0.310       576
     5    79.6      9.8    1329    2720        397        0       0.276       525
     6    86.9     10.1    1346    2686        401        0       0.247       480
The rebound chamber bubbled 0 times.
The compression chamber bubbled 0 times.
The rebound chamber foamed 3365 times.
  from 0.0000 s to 0.0449 s, with up to 6.41 ml of foam
  from 0.0677 s to 0.1313 s, with up to 11.33 ml of foam
  from 0.1634 s to 0.2104 s, with up to 7.70 ml of foam
The compression chamber foamed 0 times.
```
The last two columns are the rebound chamber's: its free share as the minute ends, and the foaming intervals
that began in that minute. Foam keeps vapor from forming, but lingers, and costs a fifth of the damping in the
first minute. Some of that comes back as the heat raises the pressure.

## Call it
This program changes the example design, makes a damper, and takes one step. dist/c/damper.h describes each field.
```c
#include <stdio.h>
#include "damper.h"

int main(void) {
  damper_Design design = damper_example_design();
  design.bleed.diameter = 1.5e-3;
  design.compression_valve.stiffness = 400e3;

  // It starts at rest, 80 mm from full extension, at 20 °C.
  damper_DamperOrBadInput made = damper_Damper_new(&design, 0.08, 20);
  if (made.kind == damper_DamperOrBadInput_failed) {
    printf("Bad %.*s\n", (int)made.failed.field.size, made.failed.field.data);
    damper_drop_BadInput(&made.failed);
    return 1;
  }

  // Compress it to 100 mm in 10 ms.
  damper_ReadingOrRefusal step = damper_Damper_step(&made.ok, 0.1, 0.01, &damper_default_limits);
  if (step.kind == damper_ReadingOrRefusal_ok) {
    printf("%.0f N at %.2f °C\n", step.ok.force, step.ok.temperature);
  } else {
    damper_Str why = damper_Refusal_message(step.failed);
    printf("Refused: %.*s\n", (int)why.size, why.data);
  }

  damper_IntervalSlice bubbles = damper_Damper_rebound_bubbles(&made.ok);
  for (size_t i = 0; i < bubbles.size; i++) {
    printf("Bubbles from %.5f s to %.5f s\n", bubbles.data[i].start, bubbles.data[i].end);
  }

  damper_drop_Damper(&made.ok);
}
```
Save it as dist/bump.c, and run it:
```sh
cc -O2 -iquote dist/c dist/bump.c dist/c/libdamper.a -lm -o dist/bump
dist/bump
```
```text
4263 N at 20.05 °C
Bubbles from 0.00015 s to 0.01000 s
```
The bump is so hard that the rebound chamber bubbles almost at once, and is still bubbling when the step ends.

- Units are SI, temperatures are in °C, and pressures are absolute. A positive force pushes the ends
  apart, and includes the gas's push on the rod.
- A gas pressure or a saturation pressure under 1,000 Pa is refused by its name, since it was surely meant as bar.
- The example has no air. Give it some with `design.air`, whose `content` is the volume of air for each volume
  of oil, both at 20 °C and one atmosphere. Each chamber in a reading then has a `free_share` and a `foam_volume`.
- `damper_Damper_rebound_foaming` and `damper_Damper_compression_foaming` return the intervals in which a chamber
  was below the saturation pressure, each with its most foam. They're separate from the vapor intervals.
- The piston moves at a steady speed within a step, so use steps that are short beside your motion.
- A step is split into substeps, until no pressure bends from a straight line by more than
  `pressure_tolerance` (1,000 Pa) in any of them. An error in the volume of gas, vapor or foam counts as
  the pressure that it would make, and 0.001 of a free share counts as at least 1,000 Pa. Missing 0.25% of a peak
  counts as about that.
- `max_substeps` (1,000) is the subdivision limit. It counts each substep that's tried, and so bounds a
  call's work. Pass your own `damper_Limits` to change them.
- A damper keeps all its intervals, at 24 bytes each. The slice is good until its next step or adjustment.
- Don't use two copies of one `damper_Damper`, or one from two threads. Separate dampers share nothing.

## Turn the adjusters
Before the first step or between any two, you can set the bleed's diameter and each valve's preload.
The damper keeps its heat, its foam, its clock and its intervals. This fits in the program above, before its step.
```c
// These start as the design's. Give new values, in m and N, and not changes.
damper_Settings settings = damper_Damper_settings(&made.ok);
settings.bleed_diameter = 1e-3;
settings.compression_preload = 60;
settings.rebound_preload = 120;

damper_NothingOrBadInput turned = damper_Damper_adjust(&made.ok, &settings);
if (turned.kind == damper_NothingOrBadInput_failed) {
  printf("Bad %.*s\n", (int)turned.failed.field.size, turned.failed.field.data);
  damper_drop_BadInput(&turned.failed);
}
```
- Each setting must be finite and zero or more, and a bleed of 0 is shut. The first bad one is refused by its name
  in a design: `bleed.diameter`, `compression_valve.preload` or `rebound_valve.preload`. Then nothing changes.
- Adjusting takes no time and moves no oil, so the force moves to its new level in later steps, with the usual lag.
- The reading stays as it was, with one exception. A valve's plate has no mass, so if you change its preload while
  it's open, or by enough to open it, its `lift` and `flow` change at once.

## The model
| Part | Law |
|-|-|
| Oil | Its density rises with pressure and falls with heat. Viscosity and vapor pressure follow Arrhenius curves through their values at 40 and 100 °C. |
| Passages | A bleed hole, the gap around the piston, and the valves each lose pressure to laminar friction and to a jet, with a discharge coefficient of 0.7. |
| Valves | A plate without mass lifts by (pressure difference × port area − preload) / stiffness, up to its stop. |
| Gas | p V^n is proportional to the oil's absolute temperature. |
| Air | In each chamber a free share of the air is foam, and the rest is dissolved and takes no room. The share moves at (target − share) / time toward 1 − pressure / saturation pressure, or 0 if that's negative. It rises with the release time, and falls with the dissolving time. |
| Foam | A massless ideal gas, at its chamber's pressure and the oil's temperature. Oil that crosses the piston takes its share along and mixes at once. Foam doesn't change the mass of oil that a passage lets through. |
| Bubbles | A chamber that's too large for its oil and foam stays at the vapor pressure, and vapor fills the rest. |
| Heat | All that the passages lose warms the oil and the metal together, as does work that's done on foam. Foam that grows takes that heat back. The air outside cools them. |

A pressure can be too near saturation to tell, so there's **a margin of 0.1 Pa**. The library takes the saturation
pressure to be that much lower than the design's, and so does each rule in this README. Oil that was saturated as
filled therefore stays clear when it comes back to rest at full extension and 20 °C.

Overheating isn't refused. The oil's laws are extrapolated, so it's for you to judge whether a real damper
would survive. There's no highest pressure either, even when the adjusters lock the piston: with the bleed shut
and both preloads at 10,000 N, the example reaches about 1,000 bar on the road. And a passage that's too large for
the piston is accepted, in a design or in an adjustment: a bleed of 2, meant as 2 mm, gives no damping and no
warning. Every interval that the solver finds is reported, however faint.

## How far to trust it
These figures are for the default limits. They're measurements and not promises, since the tolerance limits each
substep's error, and not a run's.
- **A force is usually within 2 N, and seldom over 5 N out.** It has been 24 N out just as foam is squeezed flat, and
  also in a long step behind a tight piston. Just after vapor collapses, the force changes so fast that being 10 µs
  early can put it 50 N out.
- **An interval's ends are usually within 5 µs** at the speeds of a road, and the worst was 78 µs out. Don't trust
  an interval in which the pressure only grazes the vapor pressure or the saturation pressure.
- **A peak of vapor or foam is within 1%,** or 0.001 ml if that's more, with rare exceptions. The worst were 1.1% out,
  and 0.004 ml out in a peak of about 0.1 ml.

**If you're in doubt, or a result matters, run it again** with a tighter `pressure_tolerance`, such as 10 Pa, and a
higher `max_substeps`, and see whether it changes. Always keep the tolerance well below the gas's pressure and the
saturation pressure.

### Faint intervals
While a chamber is within about the tolerance of its vapor pressure or its saturation pressure, an interval can be
missed, added, joined to the next or drawn out. Look at an interval's peak before you count it.
- A foamy damper whose compression chamber boils can report a trace of vapor in the other one as it rests.
- With the bleed open, faint foaming gets just one interval. Behind a tight piston, long steps can split it. For
  example, take 5 bar of gas, a content of 0.45 saturated at 5 bar, no bleed and a clearance of 7.8 µm, and rest for
  5 hours from position 0 and 40 °C. The rebound chamber gets three intervals in one step, and one in steps of 1 s.
  All of them are under 0.0003 ml.

### Very short steps
Short steps are limited only by rounding, which can misplace 3 parts in 10^15 of all the oil in each step,
whatever the gas's volume. In the example at mid-stroke, it takes at least 80 million steps for that to add up to
1 N, and a move can lose its damping if each step is under 10^-15 m. More oil is worse in proportion: with 0.25 m³ in
the compression chamber, those limits are 100,000 steps and 10^-12 m. And while the compression chamber boils,
vapor doesn't start in the other one unless a step makes over 4 parts in 10^12 of the oil's volume.

### Where the figures come from
The tests compare the library with a separate plain model, on designs that are drawn at random and moved at up to
1.5 m/s. There are 300 with no air, 300 with air, and 300 that get new settings every 4 ms. The air has a saturation
pressure of 0.5 to 50 bar, a content of 0.001 to 0.2 for each bar, and release and dissolving times from 3 ms up.
A larger run, of 3,000 with no air and 3,000 with air, was made once.

| Error in | At least 280 of each 300 | All 900 | The larger run | Any of them at 10 Pa |
|-|-|-|-|-|
| A force | 2 N | 8 N | 9 N | 0.5 N |
| An interval's ends | 5 µs | 50 µs | 78 µs | 2 µs |
| The temperature | 0.0002 K | 0.0002 K | 0.0002 K | 0.000005 K, or 0.00003 K with air |
| A free share | 0.0005 | 0.001 | 0.0011 | 0.00002 |
| A volume of foam | 0.02 ml | 0.03 ml | 0.03 ml | 0.001 ml |

The plain model is too slow for long steps. So those, and peaks, are compared with the library's own answers in a
hundred steps or more at 10 Pa, on 1,000 drawn designs of each kind.

| Kind of run | Most of the 1,000 | All of them | A larger run, made once |
|-|-|-|-|
| Steps of 30 ms to 1,000 s, with air | 990 are within 1 N, 0.001 of a share and 0.02 ml. | They're within 4 N, 0.005 and 0.05 ml. | There was none. |
| A rest and a move of 1 s to 10 days, while warming or cooling, with no bleed and a clearance of 0 to 20 µm | 980 are within 2 N. | They're within 5 N. | 28 of 240,000 were over 5 N out, and the worst was 24 N. |
| Bumps of 0.5 mm to 5 cm at up to 4 m/s, in 1 to 5 steps each way | | Each chamber's highest peaks are within 1%, or 0.001 ml. | 4 of 28,412 peaks missed that. |

## What's proved
`stet prove` checks these rules. They hold for any design, steps and adjustments, in floating point as it runs.
None of them says that a design or a step will be accepted, or that a pressure or a force is accurate. The rules
about flow are about its rate at an instant. That a step moves as much oil as those rates call for, and in that
direction, is only tested.
- A new damper starts at time 0, at the position and the temperature that were asked for.
- No damper is made with a gas pressure under 1,000 Pa, or with air and a saturation pressure under that.
- A refused step leaves the damper exactly as it was.
- An accepted step ends at the position and the time that were asked for, and the count of substeps
  that it reports is within the limit.
- No step changes the design, or the figure for the oil that was poured in.
- A refused adjustment leaves the damper exactly as it was, and so does one to the settings in force.
- After an accepted adjustment, the damper has the new settings, and its valves obey the new preloads at once.
  That the flow through the piston follows the new settings is only tested.
- An adjustment keeps the rest of the design, the oil, the intervals, and all of the reading except the valves'
  lifts and flows.
- A setting that's negative or isn't finite is refused. Good ones are accepted, unless a valve's sizes are so
  absurd that its lift or flow would then not be finite.
- In each reading, a valve is shut and passes nothing unless the pressure is higher at its inlet, and
  overcomes the preload that's in force. The two valves are never both open.
- Once its spring is overcome, a valve lifts by the law in the model's table, and never past its stop. Its flow
  is never backward.
- The formula for the total flow through the piston never gives one from the lower pressure to the higher.
- The valve's formula gives a flow above zero for a lift of at least 0.1 µm, over the wide ranges of
  size, oil and pressure in model/passages.stet. That a reading shows this flow is only tested.
- In each reading, neither chamber is below the vapor pressure that the model gives for that temperature,
  and one that has vapor is exactly at it.
- A chamber's intervals are in order, don't touch, and lie between time 0 and the present. If a reading
  shows vapor, the latest one runs up to the present.
- No step loses an interval or changes one that had ended. One that's going on can only grow.
- A step looks for vapor at a series of instants, from its start to its end. Each instant that has vapor is in
  an interval, and no interval reaches between two in a row that have none.
- The last three rules hold for foaming intervals too, where a chamber is over 0.1 Pa below saturation.
- A damper that has no foaming interval has no foam at all. With a content of 0, it never has either.
- No call panics, and each step ends. Running out of memory still aborts the process, and so does asking
  for the message of a number that isn't a `damper_Refusal`.

## What's checked on every call
**The oil in the two chambers is within one part in 10^12 of what was poured in** (`damper_mass_tolerance`),
however long the run, and every number in a reading is finite. Each free share is from 0 to 1 and no foam's
volume is negative, so neither free nor dissolved air is ever negative. A chamber that's over 0.1 Pa below
saturation has some foam. The solver discards a substep that fails any of these checks, and it's proved that
no reading gets around them.

Each kilogram of oil carries the same air, so the air is kept as closely as the oil is. That the foam's
volume matches its share of that air is only tested.

## What's only tested
`stet test --scripts` tries these on known cases and drawn designs, and runs the C programs.
- Steps get solved, and as accurately as given above. One step gives the same answer as very many.
- Resting oil that stays at or above saturation gets no foaming interval. With the bleed open, faint foaming gets
  just one.
- A step that can't meet the tolerance within the limit is refused, and a refusal gives the right reason.
- The force follows from the pressures by the right formula.
- The damper never drives the car, and the work that it absorbs becomes heat. This is tried on
  generated designs, steps of 10 ms to a day, and tolerances of 10 Pa to 10 bar. The heat is within 2% of
  the work, plus three times the tolerance times the volume that the piston swept. With foam, it's tried on
  round trips.
- The total of free air never grows while neither chamber is below the saturation pressure, beyond
  rounding of one part in 10^12.
- Air and foam follow their laws, as the plain model and known cases show, and a new damper starts settled.
- Air changes nothing in a damper that stays well above the saturation pressure.
- The other laws in the model's table agree with hand formulas for steady force, lag, the gas spring, cooling
  and fading.
- The figure for the oil that was poured in is right, and each chamber's mass matches its pressure and volume.
- A step looks often enough to find bubbles that come and go inside it. Each interval begins and ends at the right
  time, and has the right peak.
- An adjustment leaves a valve's reading alone if its preload stays, and turning away and straight back changes
  nothing. The force follows with the right lag, and a refusal names the right setting.
- The other checks on a design refuse what they should, and the library works from C.

Nothing has been compared with measurements of a real damper.
