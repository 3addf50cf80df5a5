# A guide to the proofs
The rules that users rely on are the claims in cam.stet and proved.stet. This folder has the lemmas behind them, and none of it is built into the library. A file that says `part of` belongs to the module of the same name in src/.

## The proof of no jolt
Two pieces that meet share a knot, so nothing can jump there (`pieces_join` in ../curve.stet). The work is in showing that nothing jumps inside a piece: that its position, slope and bend are those of one cubic, despite rounding.

**Read ../smooth.stet first.** It says what that means, in `is_cubic` and `is_smooth`, and explains the factors that recur below. Then read `curve_through` in ../fitting.stet, which joins the proof's two steps.

1. **Each piece of a fitted curve is a cubic.** This is proved for each shape of curve.

   | Shape | File | What it shows | Start at |
   |-|-|-|-|
   | Spline | spline.stet | The solver's bends meet every equation, so each piece arrives with the next one's slope. | `pieces_are_cubic` |
   | | ring.stet | How much rounding can do to that solver. | `slopes_meet` |
   | Monotone | monotone.stet | Each gap is flat, or meets `can_bridge`. | `gaps_can_be_bridged` |
   | | bridge.stet | A bridge's three pieces are cubics. | `sides_meet` |

2. **Any two poses of such a piece agree with each other.** So cutting the curve at its extremes leaves it smooth, and the same then goes for the poses that `follow` takes from a part, if that is at least 1e-10 degrees wide.

   | File | What it shows | Start at |
   |-|-|-|
   | piece.stet | This step as a whole, from the three files below. | `poses_lead_on` |
   | textbook.stet | A pose that's blended from control values is near the textbook cubic's. | `Cubic` |
   | span.stet | Of two poses that are near one cubic, the first leads to the second. | `slopes_follow` |
   | rounding.stet | How small errors add up. | `chain` |

ring.stet, textbook.stet, span.stet and rounding.stet are about plain numbers, so you only need them if you change a formula. A parameter called `scale` or `m` is the size that errors are measured against, which in step 1 is the points' steepness.

## The other proofs
Each of these stands alone.

| File | What it shows |
|-|-|
| gaps.stet | Holding each point to the next keeps any two of them apart. |
| dwells.stet | It's enough to compare a dwell with the next, and a point with the dwells around it. |
| travel.stet | A curve's pieces and knots show whether it stays inside the travel. |
| profile.stet | The places that a profile was fitted to answer for all that was taught. |
