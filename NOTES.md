# Notes

## Open questions for the owner
- **Which kind of damper?** SPEC.md doesn't say. This is a monotube: two oil chambers, a piston with
  one valve for each direction, and gas behind a floating piston. There's no base valve.
- **Do the valves have mass?** Here they don't. A valve with mass stays open for a moment after the
  pressure has gone, and lets oil back through, which SPEC.md seems to rule out. So the lag comes
  from the oil's springiness and from bubbles that have to collapse.
- **Is it only vapor that bubbles?** Here it is. Air that comes out of solution, and foam that
  lingers, aren't modeled. A real damper may therefore bubble sooner, and recover later.
- **Should the faintest bubbling be reported?** Here all of it is, and an interval that only grazes the
  vapor pressure is unreliable. One with 0.0003 ml of vapor lasted 84 ms at the default tolerance, and
  48 ms at 10 Pa. The alternatives are a least `peak_volume`, or a tighter and slower default.
- **Should a damper that's too hot be refused?** Here it runs on. The example, insulated and shaken
  hard, reports 477 °C and 790 bar after 20 minutes. A limit would need figures from the office.
- **Should a passage that can't fit in the piston be refused?** Here it isn't, so a bleed of 2, meant
  as 2 mm, gives no damping and no warning. Refusing would rule out oversized ports as a stand-in for shims.

## Rules that must always hold
1. No oil appears or goes missing: the chambers hold what was poured in, to one part in 10^12,
   however long the run.
2. A one-way valve is open only while the pressure overcomes its spring in the permitted direction,
   and it does open then. It never lifts past its stop, and oil never goes through it backward.
3. A step that can't be solved within the subdivision limit is refused, and a refused step leaves the
   damper exactly as it was.
4. A step that's accepted goes all the way, and its results are finite numbers.
5. Oil is never below its vapor pressure. It bubbles instead, and the bubbling is reported. No
   interval is reported where the solver found no vapor, and no step loses or rewrites an earlier one.
6. The damper never drives the car: the work that it absorbs becomes heat in the oil, however
   long the steps are.

## Other rules
- A design gives the gas's pressure and the volumes as filled, at 20 °C and full extension. A damper
  that starts compressed or warm has a higher pressure.
- The gas and the compression chamber can each be at most 1,000 times the volume that the piston sweeps.
  That much gas holds its pressure to 0.2% over a stroke.
- Both ends of the stroke can be reached. A position beyond them is refused, since the bump stops
  belong to the car.
- A step is refused as `no_solution` if a chamber would run out of oil, which is to have a millionth
  of it or less. Finding that out takes substeps, so with a low limit it's refused as `subdivision_limit`.
- There's no highest temperature or pressure, and no seal friction. The oil's laws are extrapolated,
  so it's for the designer to judge whether a real damper would survive.
- Bubbling that goes on from one step to the next is one interval. A damper that's made with its oil
  already boiling has an interval that starts at 0.
- While the compression chamber boils, nothing pushes oil into the rebound chamber, which then bubbles
  as soon as it grows or its oil cools.
