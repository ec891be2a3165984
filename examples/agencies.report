Would other weights change it? Yes.
Northstar leads at the current weights.

How the scores count
  speed    higher is better
  cost     higher is better
  quality  higher is better

Current weights
  speed  cost  quality
  15%    25%   60%

Ranking at the current weights
  1.  Northstar   7.55
  2.  Brightpath  7.3
  3.  Keystone    6.7
  3.  Harbor      6.7
  5.  Meridian    6.55

Smallest shift that dethrones Northstar
  Move 5% of the weight, and Brightpath draws level.
  Any further step toward the last row puts it ahead of Northstar.

         speed          cost  quality        Northstar  Brightpath
  now    15%            25%   60%            7.55       7.3
  shift  +5%            0%    -5%
  level  20%            25%   55%            7.4        7.4
  ahead  1/6 (~16.67%)  50%   1/3 (~33.33%)  6.5        22/3 (~7.33)

Who can win
                       speed           cost            quality
  Northstar   wins at  10%             20%             70%
  Brightpath  wins at  5/23 (~21.74%)  8/23 (~34.78%)  10/23 (~43.48%)
  Keystone    wins at  10%             50%             40%

Who is ruled out
  Harbor    always trails at least one of Northstar and Keystone
  Meridian  always trails Northstar

Who always beats whom
  Northstar   always beats  Meridian
  Brightpath  always beats  Harbor and Meridian

The acceptable weights have 4 corners
  speed           cost  quality         first there
  4/15 (~26.67%)  20%   8/15 (~53.33%)  Brightpath
  1/6 (~16.67%)   50%   1/3 (~33.33%)   Keystone
  10%             50%   40%             Keystone
  10%             20%   70%             Northstar
