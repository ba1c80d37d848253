Plans for 1,850 people
  Plan  Sheltered  Need a boat  Last arrival
  Old         800        1,050        hour 3
  New       1,800           50        hour 7

Roads that close by hour 12
  Hour  Road
     3  Causeway
     4  Char Road
     5  School Lane
     6  Ghat Road

Villages cut off by hour 12
  Hour  Village     People  Sheltered (old)  Sheltered (new)
     3  Noya Char      350              150              300
     4  Char Para      900              500              900
     6  Majhi Para     600              150              600

OLD PLAN: everyone to the nearest shelter at once
It isn't valid as written: School is sent 1,850 but holds 800.
In this replay people queue for roads, and stop at a closed road or a full shelter.

Departures
  Village     Hour  People  Route
  Char Para      0     300  Char Road to Bazar, School Lane to School
  Char Para      1     200  Char Road to Bazar, School Lane to School
  Char Para      1     100  Char Road to Bazar, wait until hour 3, School Lane to School, stranded
  Char Para      2     300  Char Road to Bazar, wait until hour 4, School Lane to School, stranded
  Majhi Para     0     100  Ghat Road to Bazar, School Lane to School
  Majhi Para     0      50  Ghat Road to Bazar, wait until hour 2, School Lane to School
  Majhi Para     0     150  Ghat Road to Bazar, wait until hour 2, School Lane to School, stranded
  Majhi Para     1     300  Ghat Road to Bazar, wait until hour 3, School Lane to School, stranded
  Noya Char      0     150  Causeway to School
  Noya Char      1     150  Causeway to School, stranded

Arrivals
  Shelter  Hour  People  From            Filled
  School      2     300  Char Para   300 of 800
  School      2     100  Majhi Para  400 of 800
  School      2     150  Noya Char   550 of 800
  School      3     200  Char Para   750 of 800
  School      3      50  Majhi Para  800 of 800

Villages that need boats
  Village         People  Waiting at  Why
  Char Para   400 of 900  School      the shelter is full
  Majhi Para  450 of 600  School      the shelter is full
  Noya Char    50 of 350  Noya Char   not through Causeway by hour 3
  Noya Char   150 of 350  School      the shelter is full

NEW PLAN: departures spread across roads and hours

Departures
  Village     Hour  People  Route
  Char Para      0     300  Char Road to Bazar, Embankment to College
  Char Para      1     200  Char Road to Bazar, Embankment to College
  Char Para      2     300  Char Road to Bazar, Embankment to College
  Char Para      3     100  Char Road to Bazar, Embankment to College
  Majhi Para     0     300  Ghat Road to Bazar, School Lane to School
  Majhi Para     1     200  Ghat Road to Bazar, School Lane to School
  Majhi Para     1     100  Ghat Road to Bazar, Embankment to College
  Noya Char      0     150  Causeway to School
  Noya Char      1     150  Causeway to School

Arrivals
  Shelter  Hour  People  From                Filled
  School      2     300  Majhi Para      300 of 800
  School      2     150  Noya Char       450 of 800
  School      3     200  Majhi Para      650 of 800
  School      3     150  Noya Char       800 of 800
  College     4     300  Char Para     300 of 1,200
  College     5     200  Char Para     500 of 1,200
  College     5     100  Majhi Para    600 of 1,200
  College     6     300  Char Para     900 of 1,200
  College     7     100  Char Para   1,000 of 1,200

Villages that need boats
  Village       People  Vulnerable  Cut off  Why
  Noya Char  50 of 350           0  hour 3   the roads are full
