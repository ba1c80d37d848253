Plans for 200 people
  Plan  Sheltered  Need a boat  Last arrival
  Old          50          150        hour 1
  New         100          100        hour 2

Roads that close by hour 6
  Hour  Road
     1  Lane
     3  College Road
     5  School Road

Villages cut off by hour 6
  Hour  Village  People  Sheltered (old)  Sheltered (new)
     5  Char        200               50              100

OLD PLAN: everyone to the nearest shelter at once
It isn't valid as written: Madrasa is sent 200 but holds 80.
In this replay people queue for roads, and stop at a closed road or a full shelter.

Departures
  Village  Hour  People  Route
  Char        0      50  Lane to Madrasa

Arrivals
  Shelter  Hour  People  From    Filled
  Madrasa     1      50  Char  50 of 80

Villages that need boats
  Village      People  Waiting at  Why
  Char     150 of 200  Char        not through Lane by hour 1

NEW PLAN: departures spread across roads and hours

Departures
  Village  Hour  People  Route
  Char        0      50  Lane to Madrasa
  Char        0      30  School Road to School
  Char        0      20  College Road to College

Arrivals
  Shelter  Hour  People  From    Filled
  Madrasa     1      50  Char  50 of 80
  School      2      30  Char  30 of 30
  College     2      20  Char  20 of 20

Villages that need boats
  Village      People  Vulnerable  Cut off  Why
  Char     100 of 200          20  hour 5   College is full
