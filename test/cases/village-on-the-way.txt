Plans for 300 people
  Plan  Sheltered  Need a boat  Last arrival
  Old         300            0        hour 5
  New         300            0        hour 5

Roads that close by hour 10
  Hour  Road
     1  Char Road

Villages cut off by hour 10
  Hour  Village  People  Sheltered (old)  Sheltered (new)
     1  Char        300              300              300

OLD PLAN: everyone to the nearest shelter at once
It isn't valid as written: Lane is given 300 at hour 2 but carries 100.
In this replay people queue for roads, and stop at a closed road or a full shelter.

Departures
  Village  Hour  People  Route
  Char        0     100  Char Road to Para, Path to Bazar, Lane to School
  Char        0     100  Char Road to Para, Path to Bazar, wait until hour 3, Lane to School
  Char        0     100  Char Road to Para, Path to Bazar, wait until hour 4, Lane to School

Arrivals
  Shelter  Hour  People  From      Filled
  School      3     100  Char  100 of 300
  School      4     100  Char  200 of 300
  School      5     100  Char  300 of 300

Villages that need boats: none

NEW PLAN: departures spread across roads and hours

Departures
  Village  Hour  People  Route
  Char        0     100  Char Road to Para, Path to Bazar, Lane to School
  Char        0     100  Char Road to Para, wait until hour 2, Path to Bazar, Lane to School
  Char        0     100  Char Road to Para, wait until hour 3, Path to Bazar, Lane to School

Arrivals
  Shelter  Hour  People  From      Filled
  School      3     100  Char  100 of 300
  School      4     100  Char  200 of 300
  School      5     100  Char  300 of 300

Villages that need boats: none
