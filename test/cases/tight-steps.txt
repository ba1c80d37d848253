Plans for 80 people
  Plan  Sheltered  Need a boat  Last arrival
  Old          80            0        hour 3
  New          80            0        hour 4

Roads that close by hour 6
  Hour  Road
     3  Char Road
     3  Bridge
     3  Lane
     6  Embankment

Villages cut off by hour 6
  Hour  Village  People  Sheltered (old)  Sheltered (new)
     3  Char         80               80               80

OLD PLAN: everyone to the nearest shelter at once
It is valid as written.

Departures
  Village  Hour  People  Route
  Char        0      80  Char Road to Bazar, Bridge to Mor (tight), Lane to School (tight)

Arrivals
  Shelter  Hour  People  From     Filled
  School      3      80  Char  80 of 100

Villages that need boats: none

NEW PLAN: departures spread across roads and hours

Departures
  Village  Hour  People  Route
  Char        0      80  Char Road to Bazar, Embankment to College

Arrivals
  Shelter  Hour  People  From     Filled
  College     4      80  Char  80 of 100

Villages that need boats: none
