Plans for 200 people
  Plan  Sheltered  Need a boat  Last arrival
  Old          90          110        hour 1
  New          90          110        hour 3

Roads that close by hour 6: none

Villages cut off by hour 6: none

OLD PLAN: everyone to the nearest shelter at once
It isn't valid as written: School is sent 200 but holds 90.
In this replay people queue for roads, and stop at a closed road or a full shelter.

Departures
  Village  Hour  People  Route
  Far         0     100  Long Road to School, stranded
  Near        0      90  Lane to School
  Near        0      10  Lane to School, stranded

Arrivals
  Shelter  Hour  People  From    Filled
  School      1      90  Near  90 of 90

Villages that need boats
  Village      People  Waiting at  Why
  Far      100 of 100  School      the shelter is full
  Near      10 of 100  School      the shelter is full

NEW PLAN: departures spread across roads and hours

Departures
  Village  Hour  People  Route
  Far         0      40  Long Road to School
  Near        0      50  Lane to School

Arrivals
  Shelter  Hour  People  From    Filled
  School      1      50  Near  50 of 90
  School      3      40  Far   90 of 90

Villages that need boats
  Village     People  Vulnerable  Cut off  Why
  Far      60 of 100           0  no       School is full
  Near     50 of 100           0  no       School is full
