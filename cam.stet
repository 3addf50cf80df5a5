// An electronic cam for a labeling machine, for firmware in C to call.

import ./src/spline
import ./src/points
