Plans for 100 people
  Plan  Sheltered  Need a boat  Last arrival
  Old           0          100          none
  New         100            0        hour 2

Roads that close by hour 10
  Hour  Road
     5  Lane

Villages cut off by hour 10
  Hour  Village  People  Sheltered (old)  Sheltered (new)
     5  Char        100                0              100

OLD PLAN: everyone to the nearest shelter at once
It isn't valid as written: Hut is sent 100 but holds 0.
In this replay people queue for roads, and stop at a closed road or a full shelter.

Departures
  Village  Hour  People  Route
  Char        0     100  Lane to Hut, stranded

Arrivals: none

Villages that need boats
  Village      People  Waiting at  Why
  Char     100 of 100  Hut         the shelter is full

NEW PLAN: departures spread across roads and hours

Departures
  Village  Hour  People  Route
  Char        0     100  Lane to Hut, Bund to School

Arrivals
  Shelter  Hour  People  From      Filled
  School      2     100  Char  100 of 100

Villages that need boats: none
