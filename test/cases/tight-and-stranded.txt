Plans for 200 people
  Plan  Sheltered  Need a boat  Last arrival
  Old          60          140        hour 1
  New         100          100        hour 3

Roads that close by hour 6
  Hour  Road
     2  Lane
     5  College Road

Villages cut off by hour 6
  Hour  Village  People  Sheltered (old)  Sheltered (new)
     5  Char        200               60              100

OLD PLAN: everyone to the nearest shelter at once
It isn't valid as written: School is sent 200 but holds 60.
In this replay people queue for roads, and stop at a closed road or a full shelter.

Departures
  Village  Hour  People  Route
  Char        0      60  Lane to School
  Char        1      60  Lane to School (tight), stranded

Arrivals
  Shelter  Hour  People  From    Filled
  School      1      60  Char  60 of 60

Villages that need boats
  Village     People  Waiting at  Why
  Char     80 of 200  Char        not through Lane by hour 2
  Char     60 of 200  School      the shelter is full

NEW PLAN: departures spread across roads and hours

Departures
  Village  Hour  People  Route
  Char        0      60  Lane to School
  Char        0      40  College Road to College

Arrivals
  Shelter  Hour  People  From    Filled
  School      1      60  Char  60 of 60
  College     3      40  Char  40 of 40

Villages that need boats
  Village      People  Vulnerable  Cut off  Why
  Char     100 of 200          20  hour 5   School is full
