# Notes

## Rules that must always hold
1. No oil appears or goes missing: the chambers hold what was poured in, to one part in 10^12,
   however long the run.
2. A one-way valve is open only while the pressure overcomes its spring in the permitted direction,
   and it does open then. It never lifts past its stop, and oil never goes through it backward.
3. A step that can't be solved within the subdivision limit is refused, and a refused step leaves the
   damper exactly as it was.
4. A step that's accepted goes all the way, and its results are finite numbers.
5. Oil is never below its vapor pressure. It bubbles instead, and the bubbling is reported. No
   interval is reported where the solver found no vapor, and no step loses or rewrites an earlier one.
6. The damper never drives the car: the work that it absorbs becomes heat in the oil, however
   long the steps are. That includes work done on foam, and foam that grows takes that heat back.
7. No air appears or goes missing: free and dissolved together are what was filled, to one part in
   10^12, and neither is ever negative.
8. While neither chamber is below the saturation pressure, the total of free air never grows. A damper
   that has never been below it has no foam at all.
9. The times when a chamber is more than 0.1 Pa below the saturation pressure are reported as foaming intervals,
   which follow all the rules of the vapor intervals, and stay separate from them. With no air there are none.
   Oil that stays at or above its saturation pressure gets none, however long it rests.
10. A refused adjustment changes nothing, not even the settings that were good.
11. Adjusting to the settings already in force changes no answer, then or later.
12. A steady move or a rest gives the same answer in one step or in very many, within README.md's accuracy.

## Other rules
- A design gives the gas's pressure and the volumes as filled, at 20 °C and full extension, with all
  air dissolved. A damper that starts compressed, warm or foamy has a higher pressure.
- A new damper starts settled: it has one pressure, and both free shares are at their target.
- The air's content must be finite and zero or more. Its saturation pressure must be finite and at least 1,000 Pa,
  and its two times finite and positive, but all three are ignored when the content is 0.
- The gas and the compression chamber can each be at most 1,000 times the volume that the piston sweeps.
  That much gas holds its pressure to 0.2% over a stroke.
- Both ends of the stroke can be reached. A position beyond them is refused, since the bump stops
  belong to the car.
- A step is refused as `no_solution` if a chamber would run out of oil, which is to have a millionth
  of it or less. Finding that out takes substeps, so with a low limit it's refused as `subdivision_limit`.
- There's no seal friction.
- Bubbling that goes on from one step to the next is one interval. A damper that's made with its oil
  already boiling, or foaming, has an interval that starts at 0.
- A foaming interval ends when the pressure is back within 0.1 Pa of saturation, though its foam lingers. Its peak is
  the most foam that the chamber held in that time, including any left from before.
- A chamber's reserve is the room that it would take to make vapor at once: its foam swells, but no
  more air has time to come out.
- While the compression chamber boils, nothing pushes oil into the rebound chamber, which then bubbles
  as soon as it grows, its oil cools or its foam shrinks.
- An adjustment gives new values to the bleed's diameter and the two preloads, which start as the design's.
  They hold at once, and until the next one. It can come before any step, any number of times.
- Adjusting takes no time and moves no oil. The intervals stay as they were, and one that's going on carries on.
  The reading stays too, except that a valve's lift and flow follow its new preload at once.
- Each setting must be finite and zero or more. The first bad one is refused by its name in a design, in the
  order bleed, compression valve, rebound valve.
- An adjustment is refused as "design" if it would open a valve whose sizes are so absurd that its flow isn't
  a finite number, since a reading never holds such a number.
