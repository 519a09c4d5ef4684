from,to,points
Aurora Air,Alder House,4166000
Aurora Air,Cirrus Pacific,19333000
Aurora Air,Grand Solstice,15167000
Aurora Air,Meridian Airlines,5142000
Aurora Air,Wick Home,6860000
Aurora Air,Copperleaf Books,10704000
Aurora Air,Basket & Co,13774000
Bluefin Airways,Basket & Co,13469000
Bluefin Airways,Meridian Airlines,14685000
Bluefin Airways,Grand Solstice,14556000
Bluefin Airways,Juniper Resorts,4853000
Cirrus Pacific,Juniper Resorts,5476000
Cirrus Pacific,Nomad Suites,10501000
Cirrus Pacific,Harbor Inns,12307000
Cirrus Pacific,Meridian Airlines,11328000
Kestrel Express,Voltique,9307000
Kestrel Express,Juniper Resorts,11188000
Meridian Airlines,Harbor Inns,3061000
Meridian Airlines,Grand Solstice,13560000
Meridian Airlines,Juniper Resorts,7871000
Islander Hop,Aurora Air,2306000
Islander Hop,Juniper Resorts,1995000
Polar Link,Harbor Inns,1611000
Polar Link,Grand Solstice,1636000
Alder House,Bluefin Airways,10702000
Alder House,Aurora Air,7312000
Grand Solstice,Bluefin Airways,13893000
Grand Solstice,Kestrel Express,4104000
Grand Solstice,Cirrus Pacific,18526000
Grand Solstice,Islander Hop,3839000
Harbor Inns,Aurora Air,12418000
Harbor Inns,Bluefin Airways,10655000
Juniper Resorts,Kestrel Express,5177000
Juniper Resorts,Harbor Inns,6943000
Juniper Resorts,Aurora Air,14895000
Nomad Suites,Bluefin Airways,7391000
Nomad Suites,Grand Solstice,11816000
Lantern Lodge,Aurora Air,5175000
Casa Brisa,Bluefin Airways,1846000
Casa Brisa,Juniper Resorts,845000
Tiny Pod,Aurora Air,4633000
Basket & Co,Aurora Air,14046000
Basket & Co,Summit Rewards,4520000
Basket & Co,Bluefin Airways,5436000
Copperleaf Books,Cirrus Pacific,5811000
Copperleaf Books,Aurora Air,11548000
Duty Free Plaza,Aurora Air,20564000
Duty Free Plaza,Union Everyday,4517000
Fern Pharmacy,Summit Rewards,3425000
Fern Pharmacy,Bluefin Airways,5640000
Voltique,Aurora Air,6608000
Voltique,Bluefin Airways,10126000
Wick Home,Meridian Airlines,2705000
Wick Home,Cirrus Pacific,5831000
Bean There,Aurora Air,6755000
Petal Post,Aurora Air,4776000
Atlas Cars,Tiny Pod,2329000
Atlas Cars,Cirrus Pacific,10655000
Atlas Cars,Juniper Resorts,6777000
Scoot,Juniper Resorts,1613000
Scoot,Nomad Suites,1836000
Northbank Gold,Juniper Resorts,11417000
Northbank Gold,Polar Link,2807000
Northbank Gold,Meridian Airlines,3049000
Northbank Gold,Alder House,6727000
Northbank Gold,Grand Solstice,8109000
Summit Rewards,Alder House,7891000
Summit Rewards,Aurora Air,21847000
Summit Rewards,Basket & Co,5191000
Union Everyday,Islander Hop,3532000
Union Everyday,Meridian Airlines,8371000
Scoot,Aurora Air,9214000
Scoot,Cirrus Pacific,5480000
