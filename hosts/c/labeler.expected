Wine bottle: accepted, up to 150.0 rpm
  at 150.0 rpm: 10.0 to 105.0 mm, up to 900 mm/s and 13483 mm/s^2
  at -150.0 rpm: 10.0 to 105.0 mm, up to 900 mm/s and 13483 mm/s^2
Square jar: accepted, up to 75.8 rpm
  at 75.8 rpm: 13.9 to 96.3 mm, up to 519 mm/s and 14939 mm/s^2
Wide flask: refused, the arm would reach 133.8 mm at 178.4 degrees
  at 75.8 rpm: 13.9 to 96.3 mm, up to 519 mm/s and 14990 mm/s^2
