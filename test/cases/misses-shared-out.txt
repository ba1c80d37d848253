Plans for 250 people
  Plan  Sheltered  Need a boat  Last arrival
  Old         200           50        hour 2
  New         250            0        hour 4

Roads that close by hour 10
  Hour  Road
     2  Low Lane
     5  Bund

Villages cut off by hour 10
  Hour  Village  People  Sheltered (old)  Sheltered (new)
     5  Char        250              200              250

OLD PLAN: everyone to the nearest shelter at once
It isn't valid as written: Low Lane is given 250 at hour 0 but carries 100.
In this replay people queue for roads, and stop at a closed road or a full shelter.

Departures
  Village  Hour  People  Route
  Char        0     100  Low Lane to School (tight)
  Char        1     100  Low Lane to School (tight)

Arrivals
  Shelter  Hour  People  From      Filled
  School      1     100  Char  100 of 400
  School      2     100  Char  200 of 400

Villages that need boats
  Village     People  Waiting at  Why
  Char     50 of 250  Char        not through Low Lane by hour 2

NEW PLAN: departures spread across roads and hours

Departures
  Village  Hour  People  Route
  Char        0     100  Low Lane to School (tight)
  Char        0     100  Bund to School (tight)
  Char        1      50  Bund to School (tight)

Arrivals
  Shelter  Hour  People  From      Filled
  School      1     100  Char  100 of 400
  School      3     100  Char  200 of 400
  School      4      50  Char  250 of 400

Villages that need boats: none
