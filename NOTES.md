# Notes
## Open questions
- **Should the arm's acceleration include the shaft's own?** SPEC.md passes only an angle and a speed, so the answers and the recommended speed are for a shaft that turns steadily. A shaft that speeds up or brakes adds to the arm's acceleration, and the firmware has to leave room for that.
- **Should a shaft that's faster than recommended be refused?** It isn't. The arm would be left with no position while the shaft still turned, so it gets the true motion, which may break a limit.

## Rules that must always hold
1. The arm passes through every point that I taught it.
2. The arm never jolts. Its position, speed and acceleration don't jump anywhere, even where one revolution joins the next, forward or backward.
3. The arm is never sent outside its travel. A curve that would go there is refused, and I'm told the angle.
4. A refused curve changes nothing, so the machine carries on with the previous one.
5. At the recommended speed or slower, in either direction, the arm keeps to its speed and acceleration limits. The recommendation isn't needlessly slow.
6. No number that the firmware passes crashes it, and the control loop's call never allocates memory.
