# Notes

## Rules that must always hold
1. No oil or air appears or goes missing. The chambers hold what was filled, to one part in 10^12, however
   long the run, and neither the free air nor the dissolved air is ever negative.
2. A one-way valve is open only while the pressure overcomes its spring in the permitted direction,
   and it does open then. It never lifts past its stop, and oil never goes through it backward.
3. A step either goes all the way within the subdivision limit, with finite results, or is refused.
4. A refused step or adjustment leaves the damper exactly as it was, and so does an adjustment to the
   settings in force.
5. Oil is never below its vapor pressure. It bubbles instead.
6. Each chamber reports the times when it had vapor, and separately those when it was foaming, which is to
   have air and be over 0.1 Pa below the saturation pressure. No interval is reported where the solver found
   no such thing, and no step loses or rewrites an earlier one. Oil that stays at or above its saturation
   pressure gets no foaming interval, however long it rests.
7. While neither chamber is below the saturation pressure, the total of free air never grows. A damper
   that has never been below it has no foam at all.
8. The damper never drives the car: the work that it absorbs becomes heat in the oil, however
   long the steps are. That includes work done on foam, and foam that grows takes that heat back.
9. A steady move or a rest gives the same answer in one step or in very many, within README.md's accuracy.

## Other rules
- A design gives the gas's pressure and the volumes as filled, at 20 °C and full extension, with all
  air dissolved. A damper that starts compressed, warm or foamy has a higher pressure.
- A new damper starts settled: it has one pressure, and both free shares are at their target. If its oil is
  already boiling or foaming, it has an interval that starts at 0.
- The air's content must be finite and zero or more, its saturation pressure finite, and its two times finite
  and positive. With a content of 0, the other three numbers are ignored.
- The gas and the compression chamber can each be at most 1,000 times the volume that the piston sweeps.
  That much gas holds its pressure to 0.2% over a stroke.
- Both ends of the stroke can be reached. A position beyond them is refused, since the bump stops
  belong to the car.
- A step with several bad arguments is refused for the first of its duration, its limits and its position.
- A step that's too short to move the clock is still taken, so an interval can have no length.
- A step is refused as `no_solution` if a chamber would run out of oil, which is to have a millionth
  of it or less. Finding that out takes substeps, so with a low limit it's refused as `subdivision_limit`.
- An adjustment is refused as "design" if it would open a valve whose sizes are so absurd that its flow isn't
  a finite number.
- There's no seal friction.
- Bubbling or foaming that goes on through several steps or adjustments is one interval.
- A foaming interval ends when the pressure is back within 0.1 Pa of saturation, though its foam lingers. Its
  peak includes any foam that was left from before.
- A chamber's reserve is the room that it would take to make vapor at once: its foam swells, but no
  more air has time to come out.
- While the compression chamber boils, nothing pushes oil into the rebound chamber, which then bubbles
  as soon as it grows, its oil cools or its foam shrinks.
