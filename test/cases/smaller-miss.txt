Plans for 100 people
  Plan  Sheltered  Need a boat  Last arrival
  Old         100            0        hour 1
  New         100            0        hour 2

Roads that close by hour 10
  Hour  Road
     1  Low Lane
     4  Bund

Villages cut off by hour 10
  Hour  Village  People  Sheltered (old)  Sheltered (new)
     4  Char        100              100              100

OLD PLAN: everyone to the nearest shelter at once
It is valid as written.

Departures
  Village  Hour  People  Route
  Char        0     100  Low Lane to School (tight)

Arrivals
  Shelter  Hour  People  From      Filled
  School      1     100  Char  100 of 400

Villages that need boats: none

NEW PLAN: departures spread across roads and hours

Departures
  Village  Hour  People  Route
  Char        0     100  Bund to School (tight)

Arrivals
  Shelter  Hour  People  From      Filled
  School      2     100  Char  100 of 400

Villages that need boats: none
