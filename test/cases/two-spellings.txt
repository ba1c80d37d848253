Plans for 100 people
  Plan  Sheltered  Need a boat  Last arrival
  Old         100            0        hour 1
  New         100            0        hour 1

Roads that close by hour 10
  Hour  Road
     3  Lane

Villages cut off by hour 10
  Hour  Village  People  Sheltered (old)  Sheltered (new)
     3  Pāṛā        100              100              100

OLD PLAN: everyone to the nearest shelter at once
It is valid as written.

Departures
  Village  Hour  People  Route
  Pāṛā        0     100  Lane to School

Arrivals
  Shelter  Hour  People  From      Filled
  School      1     100  Pāṛā  100 of 100

Villages that need boats: none

NEW PLAN: departures spread across roads and hours

Departures
  Village  Hour  People  Route
  Pāṛā        0     100  Lane to School

Arrivals
  Shelter  Hour  People  From      Filled
  School      1     100  Pāṛā  100 of 100

Villages that need boats: none
