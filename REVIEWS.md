# Reviews

## 2027-01-08, of 4b09e43
Two bugs, both seen from C in the release build. Each case uses the default limits unless it says otherwise.
*Worn* is the example with 5 bar of gas, a content of 0.45 and a saturation pressure of 5 bar.

### Bug 1: a long step on a sealed piston that's cooling or warming can be hundreds of newtons out
Take the example with `leak.clearance` 0, and make it at 0.08 m. Shut the bleed, by adjusting to
(0, 25 N, 40 N) or in the design. Rest in one step, and then move in one step.

| Gas | Starts at | Rest | Move | Right force | The library's |
|-|-|-|-|-|-|
| 2 bar | −4 °C | 1,020 s | to 0.080029 m in 1,313 s | −602 N | **+166 N** |
| 5 bar | 80 °C | 1,500 s | to 0.079982 m in 1,200 s | 314 N | **−20 N** |
| 20 bar | 80 °C | 1,800 s | to 0.079972 m in 1,200 s | 354 N | **109 N** |

The right forces are what the library gives for the same move in 1,200 steps, or at a tolerance of 100 Pa.
A separate calculation from README.md's laws agrees within 2 N. In the last row, the compression valve feeds the
shrinking oil for 159 s more, and then shuts and traps it.

Each move is accepted in one substep, with no warning, and its rebound pressure is out by 160 to 510 times the
tolerance. damper.h says that errors can reach tens of newtons, and the worst long step that README.md measured
is 4 N out. Of 10,800 such cooling runs, with pulls of up to 0.2 mm in 2 to 60 minutes, 279 were over 50 N out.

The seal needn't be perfect. With a clearance of 2 µm, at 20 bar and 6 °C, a rest of 840 s and a move to
0.080018 m in 180 s give −190 N for −251 N. I didn't see it with the example's own clearance, or on the road.

### Bug 2 (minor): a damper that has cooled at full extension keeps reporting foaming that isn't there
Make Worn at position 0 and 60 °C, and rest it there for 5 hours in steps of 1 s.

It should have no interval. Its pressure falls toward the saturation pressure from above, and NOTES.md says that
oil that was saturated as filled stays clear while it rests at full extension and 20 °C.

The rebound chamber gets **7,509 foaming intervals**, from 6,280 s on, and they keep coming once it's at 20 °C.
In steps of 10 ms it gets **1,082,913**, one for each step in the end. Each has under 0.0000001 ml of foam.
README.md warns that an interval can be added near saturation, but its advice doesn't help here: at a tolerance
of 10 Pa there are still 7,509.

### For the owner to decide
- **A foaming interval's peak can be 6% low,** where the tickets allow 1% on a volume. README.md calls the peak only
  tested, and gives no figure for it. Take the example with 2 bar of gas and a content of 0.01, at 0.06 m and 20 °C.
  Go to 0.065 m in 2.5 ms in 3 equal steps, and back in 5 ms in 5. The peak is 1.157 ml, where my model has 1.231 ml.
  The largest miss in 2,000 such bumps was 0.14 ml. Is that close enough?
- **A bleed of 2, meant as 2 mm, is accepted by `adjust` too.** The adjusters ticket's case 3 then gives 345 N and
  338 N, for 1,360 N and −1,903 N. That was settled for designs. Should it hold for adjustments?
- **There's no highest pressure, and the adjusters can now lock the piston.** With (0, 10,000 N, 10,000 N), the
  example pulls 163 kN on the road, which is about 1,000 bar, with no warning. Only NOTES.md says so.
- **NOTES.md's open question stands.** After case 3's first step, a compression preload of 250 N takes that valve's
  lift from 0.34 mm to 0 at once, though the ticket says that the damper reads as before. The force stays.

### What else was tried, with no bug found
- The adjusters ticket's cases 2, 4 and 5, and 124 mixes of good and bad settings. Each refusal named the first
  bad one, and changed no byte of the damper.
- 24 one-second runs of the road with random adjustments, against a model written for this review: within 12 N.
- Work against heat on 8 insulated runs with adjustments: within 0.02%. Free air never grew above saturation.
- 60,000 drawn runs of six steps, of 0.1 ms to 3 hours, against shorter steps at 10 Pa. Half had other bores, strokes,
  oils and valves. 21 were over 15 N out, scaled to the example's bore, and the worst, at 42 N, led to bug 1.
- Worn on the road with steps of 0.1 µs to 10 ms, tolerances of 0.1 Pa to 100 bar, −60 to 260 °C, air times of
  10^-12 to 10^9 s, and bleeds and preloads from 0 to absurd.
- README.md's two runs, its C examples under valgrind, and odd arguments to the sample caller.

## 2027-01-08, of d6514e9
A second look at the same code, where the first didn't go. One new bug, seen from C in the release build.
Bugs 1 and 2 haven't been fixed.

### Bug 3: short steps can lose all of a slow move's damping, above all with a large gas volume
Take the example with `bleed.diameter` 0, and make it at 0.08 m and 20 °C. Pull it at a steady speed, in equal
steps at the default limits. A `gas.volume` of 0.25 m³ is within the limit that NOTES.md gives, at which the gas
holds its pressure over a stroke.

| `gas.volume` | `leak.clearance` | Pull | Each step | Right force | The library's |
|-|-|-|-|-|-|
| 0.25 m³ | 20 µm | to 0.0797 m in 1 s | 1 µs | −548 N | **+292 N** |
| 0.01 m³ | 10 µm | to 0.07995 m in 5 s | 1 µs | −105 N | **+293 N** |
| 0.25 m³ | 10 µm | to 0.0797 m in 100 s | 0.1 ms | 154 N | **292 N** |
| 0.25 m³ | 5 µm | to 0.0797 m in 1,000 s | 1 ms | 181 N | **292 N** |
| 0.25 m³ | the example's | to 0.0797 m in 1 s | 1 µs | 228 N | **292 N** |
| the example's | 10 µm | to 0.079996 m in 1 s | 0.1 µs | 278 N | **329 N** |

The right forces are what the library gives for the same pull in one step, or in 100. A separate calculation from
README.md's laws agrees within 0.3 N. In the first five rows the library ends with the force that it had at rest,
as if the piston had no resistance. In the first, the chambers are 32 Pa apart, and should be 5.6 bar apart.

A pressure can also get stuck. With 0.25 m³ and 20 µm, go to 0.079 m in one step of 10 ms, and rest for 30 s in
steps of 10 µs. The leak should level the chambers, for 292 N. They end 1.27 bar apart, at **101 N**.

Every step is accepted, with no warning. damper.h says that errors reach tens of newtons and shrink with the
tolerance, but at 10 Pa each of these wrong forces is the same. With the example's gas volume, clearances of
10 to 60 µm and steps of 1 µs or more, I saw under 2 N. With the example's bleed open, row 5 is under 1 N out.

### For the owner to decide
- **A pressure given in bar is accepted as pascals.** Worn with a saturation pressure of 5 has no foaming interval
  in 1 s of the road, where 5 bar gives 11. The example with a gas pressure of 20 has 4 vapor intervals in its
  rebound chamber, where 20 bar gives none. Both numbers are below the oil's vapor pressure. README.md warns only
  of a bleed in mm. Should these be refused?
- **README.md gives no figure for the force just as foam is squeezed flat.** The worst that I saw was 24 N, which
  is over twice the worst in its table. Take 1.6 bar of gas, a content of 0.09, a saturation pressure of 1 bar and
  settings of (1.8 mm, 12 N, 11 N), at 0.093 m and 20 °C. Go to 0.117 m in 18 s, to 0.14 m in 21 ms, and to 0.119 m
  in 10 ms. That gives −3,891 N, and short steps at 20 Pa give −3,867 N. Is that close enough?

### What else was tried, with no bug found
- Needless refusals: none in 320,000 drawn steps at the default limits, of up to 4 m/s or 11 days. At 1 Pa and
  10 Pa, each refused step passed with a higher limit.
- 100,000 steps retried with a limit of one less than `substeps`, where that's over 1, and then of `substeps`.
  The first was always refused, and the second gave the same reading and intervals, to the byte.
- 100,000 drawn runs of three steps, against 300 times as many at 20 Pa. Temperatures were within 0.0001 K and
  shares within 0.002. Intervals differed only at their ends, or near the vapor or saturation pressure.
- 2.9 million drawn steps that passed in one or two substeps, with clearances of 10 µm or more: within 21 N.
- 32,000 new dampers, half with their gas nearly gone, left to rest for 2,000 steps. Only bug 2 showed. It needs
  no hot start: with 2.8 bar of gas, saturated at that, and a content of 0.252, go from 0.003 m to 0 in 0.2 s at
  20 °C, and rest for 2,000 steps of 3.5 s. The rebound chamber gets 674 foaming intervals.
- 23 of a design's numbers, taken to extremes one at a time on the road: within 9 N of shorter steps, where those
  were accepted. Oil of 10^15 Pa or more, and a spring of 10^-9 N/m, can have steps refused.
- Work against heat in vibrations of 1 to 100 µm at 30 to 3,000 Hz: within 0.1%. Each chamber's reserve and foam,
  and the sum of the volumes, against hand formulas.
- Eight dampers on eight threads, an hour of the road, and the road after a rest of 10^12 s.
