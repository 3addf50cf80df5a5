# Notes
## Open questions
None.

## Rules that must always hold
1. The arm passes through every point that I taught it, plus the trim. If rounding puts that sum outside the travel, it passes through the end instead.
2. The arm never jolts on a curve. Its position, speed and acceleration don't jump anywhere, even where one revolution joins the next, forward or backward.
3. The arm is never sent outside its travel. A curve or a trim that would take it there is refused, and I'm told the angle.
4. A refused curve or trim changes nothing, so the machine carries on with the previous one.
5. At a steady speed up to the recommended one, in either direction, the arm keeps to its speed and acceleration limits. The recommendation isn't needlessly slow.
6. No number that the firmware passes crashes it, and the control loop's call never allocates memory.
7. A list is refused as too close exactly when two of its neighbors are, wherever on the shaft they lie and in whatever order I taught them, unless an earlier reason applies.
8. The least gap only ever refuses. A list that it lets through gives the same curve and speed as with a least gap of 0.
9. In a dwell the arm stands exactly still, and it never goes past that position on its way in or out.
10. At every angle, the arm is where the taught curve puts it, plus the trim that the cam reports, apart from rounding.
11. Trims don't pile up. However often I change the trim or teach the same curve again, the same curve and trim give exactly the same motion.
12. With a trim of 0, every answer is as it would be if there were no trims.
13. The sample never shows a recommended speed that's above the one that the library returned, and nor do README.md's examples.
14. A trim that brings the arm just to the end of its travel is accepted, and the arm is still never sent outside, by any amount.

All of these hold with dwells or without, and with any trim.

## Other rules
- Points may come in any order, and angles may be negative or past 360. One point is enough, and holds the arm still.
- Angles less than a billionth of a degree apart count as one, as 0 and 360 do. Any two that are so close must have equal positions, or the curve is refused.
- Each curve comes with its own limits, which stay in use with it if a later curve is refused.
- The offending angle is where the curve goes furthest outside the travel, from 0 up to 360. It comes with the position there.
- A curve may touch the ends of the travel. Between taught points, an overshoot of up to a billionth of a millimeter counts as rounding, and the arm is held at the end. With a trim of 0, a taught point gets no such allowance. On a travel of kilometers, rounding can use all of it up.
- Without dwells, two points at the same position don't mean that the arm stands still between them, as they may lie on either side of a peak. The spline swings past such points, so they're usually refused at the very end of the travel. To hold the arm there, teach a dwell.
- The recommended speed is a billionth below the exact one. Rounding of angles can take off a little more, up to 3e-13 degrees divided by the narrowest gap between points. It's never above 1e9 rpm, which is the speed for an arm that never moves.
- Positions, limits and shaft speeds beyond ±1e9 are refused, and so are speed and acceleration limits below 1e-9, and any number that isn't finite.
- The firmware gives a least gap with the limits, from 0 to 180 degrees. Anything else is refused with a reason of its own, after the other limits are checked. An initializer that leaves it out gives 0, which checks nothing.
- Once angles that count as one have been taken as one, two neighbors are too close if their gap falls short of the least gap by more than a billionth of a degree. Their positions don't matter, and they're never merged. The last and first points of a revolution are neighbors too.
- Two angles that are a billionth of a degree or more apart can be too close even if a third, between them, counts as one with each.
- A refusal for being too close gives both angles, each from 0 up to 360, in the order that a shaft turning forward meets them. Of several pairs, it names the one whose first angle is lowest.
- Bad limits, bad points and conflicts are reported before a pair that's too close, and an overshoot only if there's no such pair.
- Until a curve has been accepted, `follow` fails and there's no recommended speed.
- The firmware brings the arm onto a new curve, with the shaft stopped.
- The firmware sets aside the heap that README.md gives. There's no refusal for lack of memory, and no fixed limit on the number of points.
- The answers and the recommended speed are for a steady shaft. The firmware leaves room for starting and stopping.
- A shaft that's faster than recommended gets the true motion, which may break a limit, and no fault.

## Other rules for dwells
- A dwell runs forward from its start to its end, includes both, and may cross 0. Dwells may come in any order, with angles on any revolution. One is enough, with no points. No points and no dwells is refused as having no points.
- In a dwell, the arm's speed and acceleration are exactly 0 at any shaft speed.
- A dwell's neighbors are the nearest point or dwell outside it, on each side. Between the two, the arm stays on the neighbor's side of the dwell's position, apart from rounding. So a dwell may be at the very end of the travel.
- If a neighbor has the dwell's own position, the arm stands still between them, as if the dwell reached that far.
- From one dwell straight to the next, the arm moves one way only. For h mm in T seconds, its speed is at most 2h/T and its acceleration at most 2πh/T², apart from rounding, as on a cycloidal cam.
- The arm flows through the points between dwells. The shape there was left to us: once a list has a dwell, the arm moves one way only from each point to the next. So it turns around exactly at a point, stands still between two at one position, and stops at no other.
- After bad limits and bad points, the reasons come in this order: a bad dwell, dwells that overlap, a conflict, a pair that's too close, and an overshoot. Angles less than a billionth of a degree apart count as one in all of them.
- A bad dwell has a number that would be bad in a point, or two ends that count as one. The refusal gives the index of the first, from 0.
- Dwells that overlap or touch are refused whatever their positions, with both indexes, the lower first. Of several pairs, it may name any.
- A point inside a dwell, at another position, is a conflict at that point's angle. One at the dwell's position can still conflict with another point, but is otherwise ignored.
- For the least gap, a dwell's two ends count as taught points, and are neighbors of each other too.
- With a trim of 0, a dwell's position gets no allowance for rounding. An overshoot names the point or the end of a dwell that's furthest outside the travel.

## Other rules for the trim
- A new cam's trim is 0. Setting it replaces the one before, and takes over at once. It may be set before any curve is taught, and stays in force when another is.
- Points and dwells are given without the trim. It's added to the arm's position alone, and has no say in its speed, its acceleration or the recommended speed.
- A trim that isn't finite, or is beyond ±1e9, is refused as a bad trim, before any overshoot. Until a curve has been accepted, no other is refused.
- The travel is the arm's own, and doesn't move with the trim. It's the curve plus the trim that has to stay inside. So a curve that only fits because of the trim is accepted, and a trim of 0 is then refused.
- A trim is judged with the curve in use and that curve's limits, just as if the curve were taught under it.
- With a trim other than 0, a taught point or a dwell, plus the trim, gets the allowance that the rest of the curve has. Up to a billionth of a millimeter outside counts as rounding, and the arm is held at the end. One that uses all of it can still be refused, if rounding takes the curve beside it further.
- An overshoot's position includes the trim.
- On a travel of kilometers, with a trim other than 0, rounding can refuse a curve that comes within 1e-13 of its own size of an end. The overshoot then gives that nearest place, though it's just inside.
