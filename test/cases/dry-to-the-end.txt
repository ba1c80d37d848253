Plans for 50 people
  Plan  Sheltered  Need a boat  Last arrival
  Old          50            0        hour 4
  New          50            0        hour 6

Roads that close by hour 6
  Hour  Road
     6  Low Road

Villages cut off by hour 6: none

OLD PLAN: everyone to the nearest shelter at once
It is valid as written.

Departures
  Village  Hour  People  Route
  Ghat        0      50  Low Road to School (tight)

Arrivals
  Shelter  Hour  People  From    Filled
  School      4      50  Ghat  50 of 50

Villages that need boats: none

NEW PLAN: departures spread across roads and hours

Departures
  Village  Hour  People  Route
  Ghat        0      50  High Road to School

Arrivals
  Shelter  Hour  People  From    Filled
  School      6      50  Ghat  50 of 50

Villages that need boats: none
