Plans for 550 people
  Plan  Sheltered  Need a boat  Last arrival
  Old         300          250        hour 1
  New         300          250        hour 4

Roads that close by hour 6
  Hour  Road
     4  Causeway

Villages cut off by hour 6
  Hour  Village  People  Sheltered (old)  Sheltered (new)
     4  Char        250                0              250

OLD PLAN: everyone to the nearest shelter at once
It isn't valid as written: School is sent 550 but holds 300.
In this replay people queue for roads, and stop at a closed road or a full shelter.

Departures
  Village    Hour  People  Route
  Uchu Para     0     300  High Road to School
  Char          0     100  Causeway to School, stranded
  Char          1     100  Causeway to School, stranded
  Char          2      50  Causeway to School, stranded

Arrivals
  Shelter  Hour  People  From           Filled
  School      1     300  Uchu Para  300 of 300

Villages that need boats
  Village      People  Waiting at  Why
  Char     250 of 250  School      the shelter is full

NEW PLAN: departures spread across roads and hours

Departures
  Village    Hour  People  Route
  Uchu Para     0      50  High Road to School
  Char          0     100  Causeway to School
  Char          1     100  Causeway to School
  Char          2      50  Causeway to School

Arrivals
  Shelter  Hour  People  From           Filled
  School      1      50  Uchu Para   50 of 300
  School      2     100  Char       150 of 300
  School      3     100  Char       250 of 300
  School      4      50  Char       300 of 300

Villages that need boats
  Village        People  Vulnerable  Cut off  Why
  Uchu Para  250 of 300           0  no       School is full
