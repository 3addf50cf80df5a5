# Notes
## Open questions
- **How close must two taught angles be to count as one?** Today it's a billionth of a degree. A place that's taught twice with a larger error becomes two points, and the arm stops between them with no warning. That happens with 0.1 and 360.1 held in a C `float`, or one encoder count apart, or 50,000 revolutions apart on a running total. In one trial the arm's speed there fell from 475 mm/s to 0. The encoder's resolution could be passed in with the limits, but the arm would then only pass near a repeated point.
- **Should the arm stand still between two points at the same position?** It doesn't, as the spline swings past them. With dwells at 5 mm from 0 to 60 degrees and at 100 mm from 150 to 240, it dips to -3.5 mm, so a travel that starts at 0 is refused. Holding it still would take another fitting method, and usually a slower shaft.
- **Should the library bring the arm onto a new curve?** It doesn't, and leaves that to the firmware, with the shaft stopped. It would need to know the time and where the arm is.
- **Should `teach` refuse a curve when memory runs out?** It aborts, so the firmware has to set aside the heap that README.md gives. A refusal would need a fixed limit on the number of points.
- **Should the arm's acceleration include the shaft's own?** SPEC.md passes only an angle and a speed, so the answers and the recommended speed are for a shaft that turns steadily. A shaft that speeds up or brakes adds to the arm's acceleration, and the firmware has to leave room for that.
- **Should a shaft that's faster than recommended be refused?** It isn't. The arm would be left with no position while the shaft still turned, so it gets the true motion, which may break a limit.

## Rules that must always hold
1. The arm passes through every point that I taught it.
2. The arm never jolts on a curve. Its position, speed and acceleration don't jump anywhere, even where one revolution joins the next, forward or backward.
3. The arm is never sent outside its travel. A curve that would go there is refused, and I'm told the angle.
4. A refused curve changes nothing, so the machine carries on with the previous one.
5. At a steady speed up to the recommended one, in either direction, the arm keeps to its speed and acceleration limits. The recommendation isn't needlessly slow.
6. No number that the firmware passes crashes it, and the control loop's call never allocates memory.

## Other rules
- Points may come in any order, and angles may be negative or past 360. One point is enough, and holds the arm still.
- Angles less than a billionth of a degree apart count as one, as 0 and 360 do. Any two that are so close must have equal positions, or the curve is refused.
- Each curve comes with its own limits, which stay in use with it if a later curve is refused.
- The offending angle is where the curve goes furthest outside the travel, from 0 up to 360. It comes with the position there.
- A curve may touch the ends of the travel. Between taught points, an overshoot of up to a billionth of a millimeter counts as rounding, and the arm is held at the end. A taught point gets no such allowance. On a travel of kilometers, rounding can use all of it up.
- The spline swings past points where the arm dwells, so a dwell at the very end of the travel is usually refused. Teach it inside by at least the overshoot that's reported, which can be several millimeters.
- The recommended speed is a billionth below the exact one. Rounding of angles can take off a little more, up to 3e-13 degrees divided by the least gap between points. It's never above 1e9 rpm, which is the speed for an arm that never moves.
- Positions, limits and shaft speeds beyond ±1e9 are refused, and so are speed and acceleration limits below 1e-9, and any number that isn't finite.
- Until a curve has been accepted, `follow` fails and there's no recommended speed.
