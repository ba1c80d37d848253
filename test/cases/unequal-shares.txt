Plans for 200 people
  Plan  Sheltered  Need a boat  Last arrival
  Old         100          100        hour 1
  New         100          100        hour 1

Roads that close by hour 10
  Hour  Road
     5  Bund
     5  Lane

Villages cut off by hour 10
  Hour  Village  People  Sheltered (old)  Sheltered (new)
     5  Far         100                0                0
     5  Near        100              100              100

OLD PLAN: everyone to the nearest shelter at once
It isn't valid as written: School is sent 200 but holds 100.
In this replay people queue for roads, and stop at a closed road or a full shelter.

Departures
  Village  Hour  People  Route
  Far         0     100  Bund to School, stranded
  Near        0     100  Lane to School

Arrivals
  Shelter  Hour  People  From      Filled
  School      1     100  Near  100 of 100

Villages that need boats
  Village      People  Waiting at  Why
  Far      100 of 100  School      the shelter is full

NEW PLAN: departures spread across roads and hours

Departures
  Village  Hour  People  Route
  Near        0     100  Lane to School

Arrivals
  Shelter  Hour  People  From      Filled
  School      1     100  Near  100 of 100

Villages that need boats
  Village      People  Vulnerable  Cut off  Why
  Far      100 of 100           0  hour 5   School is full
