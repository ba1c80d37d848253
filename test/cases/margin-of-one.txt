Plans for 200 people
  Plan  Sheltered  Need a boat  Last arrival
  Old         200            0        hour 2
  New         200            0        hour 3

Roads that close by hour 6
  Hour  Road
     2  Causeway

Villages cut off by hour 6: none

OLD PLAN: everyone to the nearest shelter at once
It isn't valid as written: Causeway is given 200 at hour 0 but carries 100.
In this replay people queue for roads, and stop at a closed road or a full shelter.

Departures
  Village  Hour  People  Route
  Char        0     100  Causeway to School
  Char        1     100  Causeway to School (tight)

Arrivals
  Shelter  Hour  People  From      Filled
  School      1     100  Char  100 of 300
  School      2     100  Char  200 of 300

Villages that need boats: none

NEW PLAN: departures spread across roads and hours

Departures
  Village  Hour  People  Route
  Char        0     100  Causeway to School
  Char        0     100  Embankment to School

Arrivals
  Shelter  Hour  People  From      Filled
  School      1     100  Char  100 of 300
  School      3     100  Char  200 of 300

Villages that need boats: none
