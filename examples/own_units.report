Would other weights change it? No.
Northstar leads at the current weights.

How the scores count
  days to fill  lower is better   0 points at 60, 100 at 20
  fee           lower is better   0 points at 25000, 100 at 15000
  quality       higher is better  0 points at 0, 100 at 10
  retention     higher is better  0 points at 60%, 100 at 100%

Points
              days to fill  fee  quality  retention
  Northstar   65            70   85       77.5
  Brightpath  97.5          30   75       62.5
  Keystone    30            75   50       5
  Harbor      75            60   80       70

Current weights
  days to fill  fee  quality  retention
  15%           20%  40%      25%

Ranking at the current weights
  1.  Northstar   ~77.13
  2.  Harbor      72.75
  3.  Brightpath  66.25
  4.  Keystone    40.75

No shift dethrones Northstar
  No acceptable weights put anyone ahead of it.

Who can win
                      days to fill  fee  quality  retention
  Northstar  wins at  10%           30%  20%      40%

Who is ruled out
  Brightpath  always trails Northstar
  Keystone    always trails Northstar
  Harbor      always trails Northstar

Who always beats whom
  Northstar   always beats  Brightpath, Keystone and Harbor
  Brightpath  always beats  Keystone
  Harbor      always beats  Brightpath and Keystone

The acceptable weights have 6 corners
  days to fill    fee  quality         retention  first there
  4/15 (~26.67%)  10%  8/15 (~53.33%)  10%        Northstar
  20%             30%  40%             10%        Northstar
  10%             30%  50%             10%        Northstar
  10%             30%  20%             40%        Northstar
  10%             10%  70%             10%        Northstar
  10%             10%  20%             60%        Northstar
