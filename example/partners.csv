partner,category
Aurora Air,Airlines
Bluefin Airways,Airlines
Cirrus Pacific,Airlines
Kestrel Express,Airlines
Meridian Airlines,Airlines
Islander Hop,Airlines
Polar Link,Airlines
Alder House,Hotels
Grand Solstice,Hotels
Harbor Inns,Hotels
Juniper Resorts,Hotels
Nomad Suites,Hotels
Lantern Lodge,Hotels
Casa Brisa,Hotels
Tiny Pod,Hotels
Basket & Co,Shops
Copperleaf Books,Shops
Duty Free Plaza,Shops
Fern Pharmacy,Shops
Voltique,Shops
Wick Home,Shops
Bean There,Shops
Petal Post,Shops
Atlas Cars,Car hire
Zipline Rentals,Car hire
Scoot,Car hire
Northbank Gold,Cards
Summit Rewards,Cards
Union Everyday,Cards
