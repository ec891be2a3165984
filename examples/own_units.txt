[scores]
agency, days to fill (lower is better), fee, quality, retention
Northstar, 34, 18000, 8.5, 91%
Brightpath, 21, 22000, 7.5, 85%
Keystone, 48, 17500, 5, 62%
Harbor, 30, 19000, 8, 88%
[scales]
days to fill = worst 60, best 20
fee = worst 25000, best 15000
quality = worst 0, best 10
retention = best 100%, worst 60%
[agreed]
quality >= 2 * days to fill
10% <= fee <= 30%
days to fill >= 10%
retention >= 10%
[current]
days to fill = 15%
fee = 20%
quality = 40%
retention = 25%
