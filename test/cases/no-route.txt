Plans for 200 people
  Plan  Sheltered  Need a boat  Last arrival
  Old          50          150        hour 1
  New          50          150        hour 1

Roads that close by hour 6
  Hour  Road
     2  Causeway
     2  Ghat Road

Villages cut off by hour 6
  Hour  Village  People  Sheltered (old)  Sheltered (new)
     0  Island       30                0                0
     0  Beel         20                0                0
     2  Char         60                0                0
     2  Ghat         50               50               50

OLD PLAN: everyone to the nearest shelter at once
It isn't valid as written: Ruin is sent 20 but holds 0.
In this replay people queue for roads, and stop at a closed road or a full shelter.

Departures
  Village  Hour  People  Route
  Beel        0      20  Path to Ruin, stranded
  Ghat        0      50  Ghat Road to School

Arrivals
  Shelter  Hour  People  From     Filled
  School      1      50  Ghat  50 of 500

Villages that need boats
  Village    People  Waiting at  Why
  Hill     40 of 40  Hill        not in the plan
  Char     60 of 60  Char        not in the plan
  Island   30 of 30  Island      not through Broken Bridge by hour 6
  Beel     20 of 20  Ruin        the shelter is full

NEW PLAN: departures spread across roads and hours

Departures
  Village  Hour  People  Route
  Ghat        0      50  Ghat Road to School

Arrivals
  Shelter  Hour  People  From     Filled
  School      1      50  Ghat  50 of 500

Villages that need boats
  Village    People  Vulnerable  Cut off  Why
  Island   30 of 30           0  hour 0   no route in time
  Beel     20 of 20           0  hour 0   no route in time
  Char     60 of 60          20  hour 2   no route in time
  Hill     40 of 40           5  no       no route in time
