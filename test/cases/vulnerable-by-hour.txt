Plans for 300 people
  Plan  Sheltered  Need a boat  Last arrival
  Old         120          180        hour 1
  New         120          180        hour 2

Roads that close by hour 6
  Hour  Road
     2  Causeway
     6  Ghat Road

Villages cut off by hour 6
  Hour  Village  People  Sheltered (old)  Sheltered (new)
     2  Char        100                0               90
     6  Ghat        100               20               30

OLD PLAN: everyone to the nearest shelter at once
It isn't valid as written: School is sent 300 but holds 120.
In this replay people queue for roads, and stop at a closed road or a full shelter.

Departures
  Village    Hour  People  Route
  Uchu Para     0     100  High Road to School
  Ghat          0      20  Ghat Road to School
  Ghat          0      80  Ghat Road to School, stranded
  Char          0     100  Causeway to School, stranded

Arrivals
  Shelter  Hour  People  From           Filled
  School      1     100  Uchu Para  100 of 120
  School      1      20  Ghat       120 of 120

Villages that need boats
  Village      People  Waiting at  Why
  Ghat      80 of 100  School      the shelter is full
  Char     100 of 100  School      the shelter is full

NEW PLAN: departures spread across roads and hours

Departures
  Village  Hour  People  Route
  Ghat        0      30  Ghat Road to School
  Char        0      90  Causeway to School

Arrivals
  Shelter  Hour  People  From      Filled
  School      1      30  Ghat   30 of 120
  School      2      90  Char  120 of 120

Villages that need boats
  Village        People  Vulnerable  Cut off  Why
  Char        10 of 100           0  hour 2   School is full
  Ghat        70 of 100           0  hour 6   School is full
  Uchu Para  100 of 100          40  no       School is full
