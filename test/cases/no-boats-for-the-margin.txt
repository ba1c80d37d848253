Plans for 350 people
  Plan  Sheltered  Need a boat  Last arrival
  Old         300           50        hour 3
  New         300           50        hour 3

Roads that close by hour 10
  Hour  Road
     3  Low Lane

Villages cut off by hour 10
  Hour  Village  People  Sheltered (old)  Sheltered (new)
     3  Char        350              300              300

OLD PLAN: everyone to the nearest shelter at once
It isn't valid as written: Low Lane is given 350 at hour 0 but carries 100.
In this replay people queue for roads, and stop at a closed road or a full shelter.

Departures
  Village  Hour  People  Route
  Char        0     100  Low Lane to School
  Char        1     100  Low Lane to School (tight)
  Char        2     100  Low Lane to School (tight)

Arrivals
  Shelter  Hour  People  From      Filled
  School      1     100  Char  100 of 400
  School      2     100  Char  200 of 400
  School      3     100  Char  300 of 400

Villages that need boats
  Village     People  Waiting at  Why
  Char     50 of 350  Char        not through Low Lane by hour 3

NEW PLAN: departures spread across roads and hours

Departures
  Village  Hour  People  Route
  Char        0     100  Low Lane to School
  Char        1     100  Low Lane to School (tight)
  Char        2     100  Low Lane to School (tight)

Arrivals
  Shelter  Hour  People  From      Filled
  School      1     100  Char  100 of 400
  School      2     100  Char  200 of 400
  School      3     100  Char  300 of 400

Villages that need boats
  Village     People  Vulnerable  Cut off  Why
  Char     50 of 350           0  hour 3   the roads are full
