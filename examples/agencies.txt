# Outside agencies, scored from 1 to 10.
[scores]
agency,     speed, cost, quality
Northstar,  6,     5,    9
Brightpath, 9,     7,    7
Keystone,   4,     10,   6
Harbor,     5,     7,    7
Meridian,   5,     4,    8

[agreed]
quality >= 2 * speed
speed >= 10%
20% <= cost <= 50%

[current]
speed = 15%
cost = 25%
quality = 60%
