# Notes
## Rules that must always hold
These hold with dwells or without, and with any trim.

1. The arm passes through every point that I taught it, plus the trim. At every other angle, it's where the taught curve puts it, plus the trim that the cam reports. Both are exact, apart from rounding.
2. The arm never jolts on a curve. Its position, speed and acceleration don't jump anywhere, even where one revolution joins the next, forward or backward.
3. The arm is never sent outside its travel, by any amount. A curve or a trim that would take it there is refused, and I'm told the angle. One that brings it just to an end is accepted.
4. A refused curve or trim changes nothing, so the machine carries on with the previous curve, limits and trim.
5. At a steady speed up to the recommended one, in either direction, the arm keeps to its speed and acceleration limits. The recommendation isn't needlessly slow, and neither the sample nor README.md's examples ever show a higher one.
6. A list is refused as too close exactly when two of its neighbors are, wherever on the shaft they lie and in whatever order I taught them, unless an earlier reason applies.
7. The least gap only ever refuses. A list that it lets through gives the same curve and speed as with a least gap of 0.
8. In a dwell the arm stands exactly still, at any shaft speed, and it never goes past that position on its way in or out.
9. Trims don't pile up. However often I change the trim or teach the same curve again, the same curve and trim give exactly the same motion.
10. No number that the firmware passes crashes it, and the control loop's call never allocates memory.

## Other rules
### What may be taught
- Points and dwells may come in any order, and their angles may be negative or past 360. One of either is enough, and holds the arm still. A list with neither is refused as having no points.
- Positions, limits and shaft speeds beyond ±1e9 are refused, and so are speed and acceleration limits below 1e-9, and any number that isn't finite.
- The reasons to refuse come in this order: bad limits of the arm, a bad least gap, a bad point, a bad dwell, dwells that overlap, a conflict, a pair that's too close, and an overshoot. A bad trim also comes before an overshoot.
- Angles less than a billionth of a degree apart count as one for all of those reasons, as 0 and 360 do. Any two points that are so close conflict, unless their positions are equal.
- A bad dwell has a number that would be bad in a point, or two ends that count as one. The refusal gives the index of the first, from 0.
- Dwells that overlap or touch are refused whatever their positions, with both indexes, the lower first. Of several pairs, it may name any.
- A point inside a dwell or at either end, at another position, is a conflict at that point's angle. One at the dwell's position can still conflict with another point, but is otherwise ignored.

### The least gap
- Once angles that count as one have been taken as one, two neighbors are too close if their gap falls short of the least gap by more than a billionth of a degree. Their positions don't matter, and they're never merged.
- The last and first points of a revolution are neighbors. A dwell's two ends count as taught points, and are neighbors of each other too.
- Two angles that are a billionth of a degree or more apart can be too close even if a third, between them, counts as one with each.
- The refusal gives each angle from 0 up to 360, in the order that a shaft turning forward meets them. Of several pairs, it names the one whose first angle is lowest.

### The curve's shape
- Without dwells, two points at the same position don't mean that the arm stands still between them, as they may lie on either side of a peak. The spline swings past such points, so they're usually refused at the very end of the travel. To hold the arm there, teach a dwell.
- With dwells, the arm only stops at a point where it turns around, or whose neighbor has the same position. A neighbor at a dwell's own position gives the same motion as if the dwell reached that far.
- From one dwell straight to the next, for h mm in T seconds, the arm's speed is at most 2h/T and its acceleration at most 2πh/T², apart from rounding, as on a cycloidal cam.

### Overshoots
- An overshoot gives the angle at which the curve goes furthest outside the travel, from 0 up to 360, and the position there, including the trim. With dwells, it names the point or the end of a dwell that's furthest outside.
- A trim is judged with the curve in use and that curve's limits, just as if the curve were taught under it. Until there's a curve, no trim is an overshoot.
- A curve that only fits because of the trim is accepted, and a trim of 0 is then refused.

### The allowance for rounding
- Up to a billionth of a millimeter outside the travel counts as rounding anywhere on the curve, and the arm is held at the end. The exception is a taught point or a dwell with a trim of 0, which gets no allowance.
- A point or a dwell that uses all of the allowance can still be refused, if rounding takes the curve beside it further.
- On a travel of kilometers, rounding can use all of it up. With a trim other than 0, that can refuse a curve that comes within 1e-13 of its own size of an end. The overshoot then gives that nearest place, though it's just inside.

### Speed
- Until a curve has been accepted, `follow` fails and there's no recommended speed.
- The recommended speed is a billionth below the exact one. Rounding of angles can take off a little more, up to 3e-13 degrees divided by the narrowest gap between points. It's never above 1e9 rpm, which is the speed for an arm that never moves.
- A shaft that's faster than recommended gets the true motion, which may break a limit, and no fault.
