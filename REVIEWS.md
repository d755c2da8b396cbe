# Reviews

## 2027-01-08, of 4b09e43
Two bugs, both seen from C in the release build. Each case uses the default limits unless it says otherwise.
*Worn* is the example with 5 bar of gas, a content of 0.45 and a saturation pressure of 5 bar.

### Bug 1: a long step on a sealed piston that's cooling or warming can be hundreds of newtons out
Take the example with `leak.clearance` 0, and make it at 0.08 m. Shut the bleed, by adjusting to
(0, 25 N, 40 N) or in the design. Rest in one step, and then move in one step.

| Gas | Starts at | Rest | Move | Right force | The library's |
|-|-|-|-|-|-|
| 2 bar | −4 °C | 1,020 s | to 0.080029 m in 1,313 s | −602 N | **+166 N** |
| 5 bar | 80 °C | 1,500 s | to 0.079982 m in 1,200 s | 314 N | **−20 N** |
| 20 bar | 80 °C | 1,800 s | to 0.079972 m in 1,200 s | 354 N | **109 N** |

The right forces are what the library gives for the same move in 1,200 steps, or at a tolerance of 100 Pa.
A separate calculation from README.md's laws agrees within 2 N. In the last row, the compression valve feeds the
shrinking oil for 159 s more, and then shuts and traps it.

Each move is accepted in one substep, with no warning, and its rebound pressure is out by 160 to 510 times the
tolerance. damper.h says that errors can reach tens of newtons, and the worst long step that README.md measured
is 4 N out. Of 10,800 such cooling runs, with pulls of up to 0.2 mm in 2 to 60 minutes, 279 were over 50 N out.

The seal needn't be perfect. With a clearance of 2 µm, at 20 bar and 6 °C, a rest of 840 s and a move to
0.080018 m in 180 s give −190 N for −251 N. I didn't see it with the example's own clearance, or on the road.

### Bug 2 (minor): a damper that has cooled at full extension keeps reporting foaming that isn't there
Make Worn at position 0 and 60 °C, and rest it there for 5 hours in steps of 1 s.

It should have no interval. Its pressure falls toward the saturation pressure from above, and NOTES.md says that
oil that was saturated as filled stays clear while it rests at full extension and 20 °C.

The rebound chamber gets **7,509 foaming intervals**, from 6,280 s on, and they keep coming once it's at 20 °C.
In steps of 10 ms it gets **1,082,913**, one for each step in the end. Each has under 0.0000001 ml of foam.
README.md warns that an interval can be added near saturation, but its advice doesn't help here: at a tolerance
of 10 Pa there are still 7,509.

### For the owner to decide
- **A foaming interval's peak can be 6% low,** where the tickets allow 1% on a volume. README.md calls the peak only
  tested, and gives no figure for it. Take the example with 2 bar of gas and a content of 0.01, at 0.06 m and 20 °C.
  Go to 0.065 m in 2.5 ms in 3 equal steps, and back in 5 ms in 5. The peak is 1.157 ml, where my model has 1.231 ml.
  The largest miss in 2,000 such bumps was 0.14 ml. Is that close enough?
- **A bleed of 2, meant as 2 mm, is accepted by `adjust` too.** The adjusters ticket's case 3 then gives 345 N and
  338 N, for 1,360 N and −1,903 N. That was settled for designs. Should it hold for adjustments?
- **There's no highest pressure, and the adjusters can now lock the piston.** With (0, 10,000 N, 10,000 N), the
  example pulls 163 kN on the road, which is about 1,000 bar, with no warning. Only NOTES.md says so.
- **NOTES.md's open question stands.** After case 3's first step, a compression preload of 250 N takes that valve's
  lift from 0.34 mm to 0 at once, though the ticket says that the damper reads as before. The force stays.

### What else was tried, with no bug found
- The adjusters ticket's cases 2, 4 and 5, and 124 mixes of good and bad settings. Each refusal named the first
  bad one, and changed no byte of the damper.
- 24 one-second runs of the road with random adjustments, against a model written for this review: within 12 N.
- Work against heat on 8 insulated runs with adjustments: within 0.02%. Free air never grew above saturation.
- 60,000 drawn runs of six steps, of 0.1 ms to 3 hours, against shorter steps at 10 Pa. Half had other bores, strokes,
  oils and valves. 21 were over 15 N out, scaled to the example's bore, and the worst, at 42 N, led to bug 1.
- Worn on the road with steps of 0.1 µs to 10 ms, tolerances of 0.1 Pa to 100 bar, −60 to 260 °C, air times of
  10^-12 to 10^9 s, and bleeds and preloads from 0 to absurd.
- README.md's two runs, its C examples under valgrind, and odd arguments to the sample caller.
