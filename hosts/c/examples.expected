Run at up to 149.9 rpm
57.5 mm, 600 mm/s
Run at up to 86.6 rpm
50.0 mm, 750 mm/s
Run at up to 149.9 rpm
Trimmed by 2.5 mm
60.0 mm, 600 mm/s
