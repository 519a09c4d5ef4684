from,to,points
Aurora Air,Alder House,5004000
Aurora Air,Cirrus Pacific,18918000
Aurora Air,Grand Solstice,17068000
Aurora Air,Meridian Airlines,6394000
Aurora Air,Wick Home,8871000
Aurora Air,Copperleaf Books,8585000
Aurora Air,Basket & Co,12857000
Bluefin Airways,Basket & Co,13075000
Bluefin Airways,Meridian Airlines,14428000
Bluefin Airways,Grand Solstice,17587000
Bluefin Airways,Juniper Resorts,5175000
Cirrus Pacific,Juniper Resorts,4974000
Cirrus Pacific,Nomad Suites,9967000
Cirrus Pacific,Harbor Inns,21867000
Cirrus Pacific,Meridian Airlines,10562000
Kestrel Express,Voltique,8661000
Kestrel Express,Juniper Resorts,10756000
Meridian Airlines,Harbor Inns,5392000
Meridian Airlines,Grand Solstice,13163000
Meridian Airlines,Juniper Resorts,9626000
Islander Hop,Aurora Air,2686000
Islander Hop,Juniper Resorts,2058000
Polar Link,Harbor Inns,2912000
Polar Link,Grand Solstice,1559000
Alder House,Bluefin Airways,10115000
Alder House,Aurora Air,9370000
Grand Solstice,Bluefin Airways,14441000
Grand Solstice,Kestrel Express,4166000
Grand Solstice,Cirrus Pacific,15372000
Grand Solstice,Islander Hop,4726000
Harbor Inns,Aurora Air,24656000
Harbor Inns,Bluefin Airways,24797000
Juniper Resorts,Kestrel Express,4806000
Juniper Resorts,Harbor Inns,11989000
Juniper Resorts,Aurora Air,15818000
Nomad Suites,Bluefin Airways,8644000
Nomad Suites,Grand Solstice,11063000
Lantern Lodge,Aurora Air,5445000
Casa Brisa,Bluefin Airways,1743000
Casa Brisa,Juniper Resorts,807000
Tiny Pod,Aurora Air,4993000
Basket & Co,Aurora Air,15696000
Basket & Co,Summit Rewards,4710000
Basket & Co,Bluefin Airways,6034000
Copperleaf Books,Cirrus Pacific,3959000
Copperleaf Books,Aurora Air,9627000
Duty Free Plaza,Aurora Air,19880000
Duty Free Plaza,Union Everyday,5903000
Fern Pharmacy,Summit Rewards,4470000
Fern Pharmacy,Bluefin Airways,5819000
Voltique,Aurora Air,7791000
Voltique,Bluefin Airways,10806000
Wick Home,Meridian Airlines,2957000
Wick Home,Cirrus Pacific,5156000
Bean There,Aurora Air,6146000
Petal Post,Aurora Air,5835000
Atlas Cars,Tiny Pod,2604000
Atlas Cars,Cirrus Pacific,9984000
Atlas Cars,Juniper Resorts,6976000
Zipline Rentals,Meridian Airlines,4447000
Zipline Rentals,Aurora Air,13530000
Scoot,Juniper Resorts,1905000
Scoot,Nomad Suites,2099000
Northbank Gold,Juniper Resorts,18813000
Northbank Gold,Polar Link,5425000
Northbank Gold,Meridian Airlines,5375000
Northbank Gold,Alder House,10512000
Northbank Gold,Grand Solstice,17210000
Summit Rewards,Alder House,10227000
Summit Rewards,Aurora Air,26318000
Summit Rewards,Basket & Co,5100000
Union Everyday,Islander Hop,3659000
Union Everyday,Meridian Airlines,10048000
