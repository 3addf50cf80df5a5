No points: refused, no points were taught
Bad point: refused, point 2 is out of range
Conflict: refused, two positions were taught at 90.0 degrees
Bad dwell: refused, dwell 1 is out of range, or ends where it starts
Overlap: refused, dwells 1 and 3 overlap
Trim of 2000000000.0 mm: refused, it's out of range
