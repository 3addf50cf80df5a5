Wine bottle: accepted, up to 149.9 rpm
  at 147.0 rpm: 10.0 to 105.0 mm, up to 882 mm/s and 12964 mm/s^2
  at -147.0 rpm: 10.0 to 105.0 mm, up to 882 mm/s and 12964 mm/s^2
Square jar: accepted, up to 75.8 rpm
  at 74.3 rpm: 13.9 to 96.3 mm, up to 509 mm/s and 14393 mm/s^2
Wide flask: refused, the arm would reach 133.8 mm at 178.4 degrees
  at 74.3 rpm: 13.9 to 96.3 mm, up to 509 mm/s and 14398 mm/s^2
Wine bottle again: refused, the points at 60.000 and 60.100 degrees are too close
Beer bottle: accepted, up to 80.9 rpm
  at 79.3 rpm: 0.0 to 100.0 mm, up to 773 mm/s and 14402 mm/s^2
Trim of -0.5 mm: refused, the arm would reach -0.5 mm at 30.0 degrees
Trim of 0.5 mm: accepted
  at 79.3 rpm: 0.5 to 100.5 mm, up to 773 mm/s and 14400 mm/s^2
