Plans for 450 people
  Plan  Sheltered  Need a boat  Last arrival
  Old         300          150        hour 3
  New         300          150        hour 3

Roads that close by hour 10
  Hour  Road
     0  Ford
     3  Lane

Villages cut off by hour 10
  Hour  Village  People  Sheltered (old)  Sheltered (new)
     0  Beel         50                0                0
     3  Char        400              300              300

OLD PLAN: everyone to the nearest shelter at once
It isn't valid as written: Lane is given 400 at hour 0 but carries 100.
In this replay people queue for roads, and stop at a closed road or a full shelter.

Departures
  Village  Hour  People  Route
  Char        0     100  Lane to School
  Char        1     100  Lane to School
  Char        2     100  Lane to School

Arrivals
  Shelter  Hour  People  From      Filled
  School      1     100  Char  100 of 500
  School      2     100  Char  200 of 500
  School      3     100  Char  300 of 500

Villages that need boats
  Village      People  Waiting at  Why
  Char     100 of 400  Char        not through Lane by hour 3
  Beel       50 of 50  Beel        not in the plan

NEW PLAN: departures spread across roads and hours

Departures
  Village  Hour  People  Route
  Char        0     100  Lane to School
  Char        1     100  Lane to School
  Char        2     100  Lane to School

Arrivals
  Shelter  Hour  People  From      Filled
  School      1     100  Char  100 of 500
  School      2     100  Char  200 of 500
  School      3     100  Char  300 of 500

Villages that need boats
  Village      People  Vulnerable  Cut off  Why
  Beel       50 of 50           0  hour 0   no route in time
  Char     100 of 400           0  hour 3   the roads are full
