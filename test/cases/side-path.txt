Plans for 900 people
  Plan  Sheltered  Need a boat  Last arrival
  Old         900            0       hour 10
  New         900            0       hour 10

Roads that close by hour 10
  Hour  Road
     1  Char Road
     8  Path

Villages cut off by hour 10
  Hour  Village  People  Sheltered (old)  Sheltered (new)
     1  Char        900              900              900

OLD PLAN: everyone to the nearest shelter at once
It isn't valid as written: Lane is given 900 at hour 1 but carries 100.
In this replay people queue for roads, and stop at a closed road or a full shelter.

Departures
  Village  Hour  People  Route
  Char        0     100  Char Road to Bazar, Lane to School
  Char        0     100  Char Road to Bazar, wait until hour 2, Lane to School
  Char        0     100  Char Road to Bazar, wait until hour 3, Lane to School
  Char        0     100  Char Road to Bazar, wait until hour 4, Lane to School
  Char        0     100  Char Road to Bazar, wait until hour 5, Lane to School
  Char        0     100  Char Road to Bazar, wait until hour 6, Lane to School
  Char        0     100  Char Road to Bazar, wait until hour 7, Lane to School
  Char        0     100  Char Road to Bazar, wait until hour 8, Lane to School
  Char        0     100  Char Road to Bazar, wait until hour 9, Lane to School

Arrivals
  Shelter  Hour  People  From      Filled
  School      2     100  Char  100 of 900
  School      3     100  Char  200 of 900
  School      4     100  Char  300 of 900
  School      5     100  Char  400 of 900
  School      6     100  Char  500 of 900
  School      7     100  Char  600 of 900
  School      8     100  Char  700 of 900
  School      9     100  Char  800 of 900
  School     10     100  Char  900 of 900

Villages that need boats: none

NEW PLAN: departures spread across roads and hours

Departures
  Village  Hour  People  Route
  Char        0     100  Char Road to Bazar, Lane to School
  Char        0     100  Char Road to Bazar, wait until hour 2, Lane to School
  Char        0     100  Char Road to Bazar, wait until hour 3, Lane to School
  Char        0     100  Char Road to Bazar, wait until hour 4, Lane to School
  Char        0     100  Char Road to Bazar, wait until hour 5, Lane to School
  Char        0     100  Char Road to Bazar, wait until hour 6, Lane to School
  Char        0     100  Char Road to Bazar, wait until hour 7, Lane to School
  Char        0     100  Char Road to Bazar, wait until hour 8, Lane to School
  Char        0     100  Char Road to Bazar, wait until hour 9, Lane to School

Arrivals
  Shelter  Hour  People  From      Filled
  School      2     100  Char  100 of 900
  School      3     100  Char  200 of 900
  School      4     100  Char  300 of 900
  School      5     100  Char  400 of 900
  School      6     100  Char  500 of 900
  School      7     100  Char  600 of 900
  School      8     100  Char  700 of 900
  School      9     100  Char  800 of 900
  School     10     100  Char  900 of 900

Villages that need boats: none
