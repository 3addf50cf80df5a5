# Reviews
## 2027-01-06, after the trim was added (9f9bad2)
**No bug found.** All of this ran from C, against a release build.

- 600,000 lists of up to 12 places, with dwells and without: even, crowded, tied, shuffled, and on other revolutions. Each was checked for its speed and acceleration limits, for reaching one of them, for going past a dwell or stopping on its way, and for naming the furthest overshoot. Those that swing less than 20 m were taught again with trims, on a travel that they just fill, with the heap counted. It peaked at 94% of README's figure.
- 200,000 trims and curves in a row, good and bad, on one cam. After each, it matched a new cam bit for bit, and its speed and acceleration matched its own positions. Mirroring and turning a list left the recommended speed alone.
- Tables made from a sine and a cycloid, whose speeds are known. A million points or dwells, in six shapes, took under 3 s.
- Huge and tiny angles, other rounding modes, floating-point traps, four threads, and following one cam from a signal handler while another is taught. README's examples and the sample print what they should.

### For the owner to decide
NOTES.md or README.md allows each of these, but a user could trip on it. The limits are the ticket's, unless a travel is given.

1. **The last bottle can block the next one's trim.** Teach the dwells [330, 30, 0] and [150, 210, 100]. The next bottle has [330, 30, 5] and [150, 210, 120.5], and fits with a trim of -1. That trim is refused for the old curve, at 30 degrees, and the new curve is refused without it, at 150. The firmware has to use a new cam, or teach a third curve in between. This belongs with the open question in NOTES.md.
2. **A trim to the very end of the travel can be refused for rounding alone.** On a travel of 5 to 115, teach [330, 30, 8.2] and [150, 210, 111.8], and trim by -3.2. It's refused at 4.9999999999999991 mm, which the sample's format would print as "the arm would reach 5.0 mm". Of 100 such trims, in steps of 0.1 mm, 4 were refused there, 10 on a travel of 0 to 120.3, and none on 0 to 120. Should a taught position plus a trim get the allowance for rounding too?
3. **A repeat that the least gap misses still slows the line, with no warning.** Wine with (62.1, 30) added is accepted at 81.8 rpm instead of 150. With the least gap left out, so is wine with (420.1, 30), at 83.3 rpm, and the arm stops at 60 degrees.

The other named gaps, of too little heap and of a refused curve that just fits, showed on curves of 100 km, and not on those of 1 km or less.
