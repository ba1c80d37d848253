Plans for 200 people
  Plan  Sheltered  Need a boat  Last arrival
  Old         100          100        hour 1
  New         100          100        hour 2

Roads that close by hour 10
  Hour  Road
     2  Lane
     9  Path

Villages cut off by hour 10
  Hour  Village  People  Sheltered (old)  Sheltered (new)
     9  Ghat        100                0              100

OLD PLAN: everyone to the nearest shelter at once
It isn't valid as written: School is sent 200 but holds 100.
In this replay people queue for roads, and stop at a closed road or a full shelter.

Departures
  Village  Hour  People  Route
  Char        0     100  Lane to School
  Ghat        0     100  Path to School, stranded

Arrivals
  Shelter  Hour  People  From      Filled
  School      1     100  Char  100 of 100

Villages that need boats
  Village      People  Waiting at  Why
  Ghat     100 of 100  School      the shelter is full

NEW PLAN: departures spread across roads and hours

Departures
  Village  Hour  People  Route
  Ghat        0     100  Path to School

Arrivals
  Shelter  Hour  People  From      Filled
  School      2     100  Ghat  100 of 100

Villages that need boats
  Village      People  Vulnerable  Cut off  Why
  Char     100 of 100         100  no       School is full
