# A small town. The ring road is the long way round.
junction 1 Depot
junction 2 Market Square
junction 3 Station
junction 4 Hospital
junction 5 Old Mill
junction 6 School
junction 7 Farm
junction 8 Island

road 10 1 2 60 High Street
road 11 2 3 45 Station Road
road 12 2 4 50 Church Lane
oneway 13 3 4 40 Goods Yard
road 14 1 5 30 Mill Lane
road 15 5 4 35 River Bridge
road 16 1 6 90 Ring Road
road 17 6 4 120 Ring Road
road 18 5 7 70

# No left turn from High Street into Church Lane.
noturn 10 2 12

# The bridge is being repaired.
closed 15
