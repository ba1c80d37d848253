Plans for 500 people
  Plan  Sheltered  Need a boat  Last arrival
  Old         300          200        hour 4
  New         300          200        hour 4

Roads that close by hour 6
  Hour  Road
     3  Causeway
     4  Bridge

Villages cut off by hour 6
  Hour  Village  People  Sheltered (old)  Sheltered (new)
     3  Char        200                0              200
     4  Ghat        300              300              100

OLD PLAN: everyone to the nearest shelter at once
It isn't valid as written: Bridge is given 300 at hour 1 but carries 100.
In this replay people queue for roads, and stop at a closed road or a full shelter.

Departures
  Village  Hour  People  Route
  Ghat        0     100  Ghat Road to Bazar, Bridge to School
  Ghat        0     100  Ghat Road to Bazar, wait until hour 2, Bridge to School
  Ghat        0     100  Ghat Road to Bazar, wait until hour 3, Bridge to School
  Char        0     100  Causeway to Bazar, stranded
  Char        1     100  Causeway to Bazar, stranded

Arrivals
  Shelter  Hour  People  From        Filled
  School      2     100  Ghat  100 of 1,000
  School      3     100  Ghat  200 of 1,000
  School      4     100  Ghat  300 of 1,000

Villages that need boats
  Village      People  Waiting at  Why
  Char     200 of 200  Bazar       not through Bridge by hour 4

NEW PLAN: departures spread across roads and hours

Departures
  Village  Hour  People  Route
  Ghat        0     100  Ghat Road to Bazar, Bridge to School
  Char        0     100  Causeway to Bazar, Bridge to School
  Char        1     100  Causeway to Bazar, Bridge to School

Arrivals
  Shelter  Hour  People  From        Filled
  School      2     100  Ghat  100 of 1,000
  School      3     100  Char  200 of 1,000
  School      4     100  Char  300 of 1,000

Villages that need boats
  Village      People  Vulnerable  Cut off  Why
  Ghat     200 of 300           0  hour 4   the roads are full
