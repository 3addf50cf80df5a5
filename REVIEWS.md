# Reviews
## 2027-01-06, after the trim was added (9f9bad2)
**No bug found.** All of this ran from C, against a release build.

- 600,000 lists of up to 12 places, with dwells and without: even, crowded, tied, shuffled, and on other revolutions. Each was checked for its speed and acceleration limits, for reaching one of them, for going past a dwell or stopping on its way, and for naming the furthest overshoot. Those that swing less than 20 m were taught again with trims, on a travel that they just fill, with the heap counted. It peaked at 94% of README's figure.
- 200,000 trims and curves in a row, good and bad, on one cam. After each, it matched a new cam bit for bit, and its speed and acceleration matched its own positions. Mirroring and turning a list left the recommended speed alone.
- Tables made from a sine and a cycloid, whose speeds are known. A million points or dwells, in six shapes, took under 3 s.
- Huge and tiny angles, other rounding modes, floating-point traps, four threads, and following one cam from a signal handler while another is taught. README's examples and the sample print what they should.

### For the owner to decide
NOTES.md or README.md allows each of these, but a user could trip on it. The limits are the ticket's, unless a travel is given.

1. **The last bottle can block the next one's trim.** Teach the dwells [330, 30, 0] and [150, 210, 100]. The next bottle has [330, 30, 5] and [150, 210, 120.5], and fits with a trim of -1. That trim is refused for the old curve, at 30 degrees, and the new curve is refused without it, at 150. The firmware has to use a new cam, or teach a third curve in between. This belongs with the open question in NOTES.md.
2. **A trim to the very end of the travel can be refused for rounding alone.** On a travel of 5 to 115, teach [330, 30, 8.2] and [150, 210, 111.8], and trim by -3.2. It's refused at 4.9999999999999991 mm, which the sample's format would print as "the arm would reach 5.0 mm". Of 100 such trims, in steps of 0.1 mm, 4 were refused there, 10 on a travel of 0 to 120.3, and none on 0 to 120. Should a taught position plus a trim get the allowance for rounding too?
3. **A repeat that the least gap misses still slows the line, with no warning.** Wine with (62.1, 30) added is accepted at 81.8 rpm instead of 150. With the least gap left out, so is wine with (420.1, 30), at 83.3 rpm, and the arm stops at 60 degrees.

The other named gaps, of too little heap and of a refused curve that just fits, showed on curves of 100 km, and not on those of 1 km or less.

## 2027-01-06, a second look at the same code (a5e065b)
**No bug found.** This looked where the review above didn't, through the C interface of a release build.

- 3,939 splines, with gaps as narrow as 1e-8 degrees, were solved again in exact fractions. Their lowest and highest positions agreed, and so did the recommended speeds, apart from 44. Those agree too once the gap across 0 is rounded as the library's is. It made up to 6% of difference where that gap is about a millionth of a degree, and under a millionth where every gap is over 0.0001 degrees. So NOTES.md's bound on the speed can't be read as being about the exact spline.
- Every list of one or two dwells and up to two points on a coarse grid, 877,500 in all, on mixed revolutions. Each got the reason, angle or indexes that NOTES.md gives, or passed through its points and stood still in its dwells.
- A search of 2 million steps for the worst list of up to 8 places, on travels that are negative, span 0, or lie as far as 9e8 mm from it. With a dwell, none made the arm stop or double back between neighbors. None leaked, or needed more than 95% of README's heap.
- The sample prints the same when it's built in nine ways, including -O0, -Ofast, strict C99, short enums, x87 and sanitizers. Valgrind finds nothing in it, and the header works from C++.
- The stack peaked at 4.7 KB to teach 300,000 points, and 336 bytes to follow. A cam works after it's moved with memcpy. Failing each allocation in turn, inside `cam_TRY`, always gave `cam_OUT_OF_MEMORY`.

### For the owner to decide
These are besides the three above, and use the ticket's limits. The jar and the beer bottle are the sample's.

1. **The examples round the speed up when they print it.** README's first example, with its dwells put in, has a speed of 86.60 rpm, which its format shows as "Run at up to 87 rpm". At 87 the arm reaches 15,138 mm/s². The sample prints "up to 81.0 rpm" for beer's 80.95, which gives 15,017. The number that's returned is safe, and the sample runs at 98% of it, but an operator could key in the one that's shown. Should they round down?
2. **Nothing catches firmware that skips one of README's duties.**
   - A 1 kHz signal followed a cam at 10 degrees, while wine and the jar were taught to it in turn. In 6 of 15,000 ticks the answer was from neither curve, such as 20.9 mm with no fault, where they have 10.4 and 29.1.
   - Changing from wine to the jar moves the arm 40 mm at once, at 180 degrees. If the shaft stays at wine's 147 rpm, the jar asks for 56,346 mm/s², with no fault.
   - Braking wine from 147 rpm to rest in 0.2 s, as an emergency stop might, can take 16,273 mm/s².
   - If an allocation fails while teaching, the process aborts, and the control loop goes with it.
3. **Teaching more points can slow the line, with no warning.** The dwells [330, 30, 0] and [150, 210, 100] run at 96.0 rpm. Add that very curve's positions at every 15 degrees, and it's 69.4. Wine's own positions at every 2 degrees keep its 150 rpm, but give 139.8 if they're rounded to 0.01 mm, and 63.4 if to 0.1 mm. Should README advise teaching few points?
4. **Angles that were kept in a C `float` miss the allowance for rounding.** A table from 0.1 in steps of 2 is refused as too close at 0.1 and 2.0999999, which the sample's format shows as 0.100 and 2.100. Nor do 60.1f and 420.1f count as one, so with no least gap that repeat takes wine, turned by 0.1 degrees, to 83.4 rpm. Should README say to keep angles in doubles?
