Plans for 300 people
  Plan  Sheltered  Need a boat  Last arrival
  Old         300            0        hour 4
  New         300            0        hour 4

Roads that close by hour 6
  Hour  Road
     3  Causeway

Villages cut off by hour 6
  Hour  Village  People  Sheltered (old)  Sheltered (new)
     3  Char        200              200              200

OLD PLAN: everyone to the nearest shelter at once
It isn't valid as written: Bridge is given 300 at hour 1 but carries 100.
In this replay people queue for roads, and stop at a closed road or a full shelter.

Departures
  Village    Hour  People  Route
  Uchu Para     0     100  High Road to Bazar, Bridge to School
  Char          0     100  Causeway to Bazar, wait until hour 2, Bridge to School
  Char          1     100  Causeway to Bazar, wait until hour 3, Bridge to School

Arrivals
  Shelter  Hour  People  From           Filled
  School      2     100  Uchu Para  100 of 500
  School      3     100  Char       200 of 500
  School      4     100  Char       300 of 500

Villages that need boats: none

NEW PLAN: departures spread across roads and hours

Departures
  Village    Hour  People  Route
  Uchu Para     2     100  High Road to Bazar, Bridge to School
  Char          0     100  Causeway to Bazar, Bridge to School
  Char          1     100  Causeway to Bazar, Bridge to School

Arrivals
  Shelter  Hour  People  From           Filled
  School      2     100  Char       100 of 500
  School      3     100  Char       200 of 500
  School      4     100  Uchu Para  300 of 500

Villages that need boats: none
