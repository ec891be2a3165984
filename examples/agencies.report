The acceptable weights have 4 corners
  speed           cost  quality
  4/15 (~26.67%)  20%   8/15 (~53.33%)
  1/6 (~16.67%)   50%   1/3 (~33.33%)
  10%             50%   40%
  10%             20%   70%
