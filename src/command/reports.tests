// Whole reports, as the command prints them.
import server/scenarios
import ../main { acme_and_bolt, check_report }

// Leaders and current weights

test "two options that share the lead each get their own answer" with scenarios {
  input = """
    [scores]
    agency, speed, quality
    Acme, 8, 2
    Bolt, 2, 8
    [agreed]
    speed >= quality
    [current]
    speed = 1
    quality = 1
    """
  stdout = """
    Would other weights change it? Yes.
    Acme and Bolt share the lead at the current weights.

    How the scores count
      speed    higher is better
      quality  higher is better

    Current weights
      speed  quality
      50%    50%

    Ranking at the current weights
      1.  Acme  5
      1.  Bolt  5

    No shift dethrones Acme
      No acceptable weights put anyone ahead of it, though Bolt can tie.

    Smallest shift that dethrones Bolt
      Acme is already level. Any step toward the last row puts it ahead.

             speed  quality  Bolt  Acme
      now    50%    50%      5     5
      ahead  100%   0%       2     8

    Who can win
                              speed  quality
      Acme  wins at           100%   0%
      Bolt  at best ties, at  50%    50%

    Who is ruled out
      Nobody.

    Who always beats whom
      Acme  beats or ties  Bolt

    The acceptable weights have 2 corners
      speed  quality  first there
      100%   0%       Acme
      50%    50%      Acme and Bolt

    """
  check_report(input, stdout)
}

test "measures a shift from current weights that break the agreement" with scenarios {
  input = """
    [scores]
    agency, speed, quality
    Acme, 9, 2
    Bolt, 3, 8
    [agreed]
    quality >= 60%
    [current]
    speed = 75%
    quality = 25%
    """
  stdout = """
    Would other weights change it? Yes.
    Acme leads at the current weights.

    How the scores count
      speed    higher is better
      quality  higher is better

    Current weights
      speed  quality
      75%    25%

    The current weights aren't acceptable, because they break:
      line 6:  quality >= 60%

    Ranking at the current weights
      1.  Acme  7.25
      2.  Bolt  4.25

    Smallest shift that dethrones Acme
      Move 35% of the weight to meet the agreement, and Bolt is ahead.

             speed  quality  Acme  Bolt
      now    75%    25%      7.25  4.25
      shift  -35%   +35%
      ahead  40%    60%      4.8   6

    Who can win
                     speed  quality
      Bolt  wins at  0%     100%

    Who is ruled out
      Acme  always trails Bolt

    Who always beats whom
      Bolt  always beats  Acme

    The acceptable weights have 2 corners
      speed  quality  first there
      40%    60%      Bolt
      0%     100%     Bolt

    """
  check_report(input, stdout)
}

test "names a repeated line among those that the current weights break" with scenarios {
  input = acme_and_bolt + """
    30% <= speed <= 70%
    speed + quality = 100%
    30% <= speed <= 70%
    quality >= 30%
    [current]
    speed = 80%
    quality = 20%

    """
  stdout = """
    Would other weights change it? Yes.
    Acme leads at the current weights.

    How the scores count
      speed    higher is better
      quality  higher is better

    Current weights
      speed  quality
      80%    20%

    The current weights aren't acceptable, because they break:
      line 6:  30% <= speed <= 70%
      line 8:  30% <= speed <= 70%
      line 9:  quality >= 30%

    Ranking at the current weights
      1.  Acme  7.6
      2.  Bolt  4

    Smallest shift that dethrones Acme
      Move 30% of the weight, and Bolt draws level.
      Any further step toward the last row puts it ahead of Acme.

             speed  quality  Acme  Bolt
      now    80%    20%      7.6   4
      shift  -30%   +30%
      level  50%    50%      5.5   5.5
      ahead  30%    70%      4.1   6.5

    Who can win
                     speed  quality
      Acme  wins at  70%    30%
      Bolt  wins at  30%    70%

    Who is ruled out
      Nobody.

    Who always beats whom
      Nobody.

    The acceptable weights have 2 corners
      speed  quality  first there
      70%    30%      Acme
      30%    70%      Bolt

    """
  check_report(input, stdout)
}

// Headings and names

test "says which way each criterion counts" with scenarios {
  input = """
    [scores]
    agency, cost (ascending), days (lower is better), Follow-up (higher is better)
    Alder, 9, 2, 7
    Birch, 3, 4, 7
    [current]
    cost (ascending) = 50%
    days = 25%
    Follow-up = 25%
    """
  stdout = """
    Would other weights change it? No.
    Alder leads at the current weights.

    How the scores count
      cost (ascending)  higher is better
      days              lower is better
      Follow-up         higher is better

    Current weights
      cost (ascending)  days  Follow-up
      50%               25%   25%

    Ranking at the current weights
      1.  Alder  5.75
      2.  Birch  2.25

    No shift dethrones Alder
      No acceptable weights put anyone ahead of it, though Birch can tie.

    Who can win
                               cost (ascending)  days  Follow-up
      Alder  wins at           100%              0%    0%
      Birch  at best ties, at  0%                0%    100%

    Who is ruled out
      Nobody.

    Who always beats whom
      Alder  beats or ties  Birch

    The acceptable weights have 3 corners
      cost (ascending)  days  Follow-up  first there
      100%              0%    0%         Alder
      0%                100%  0%         Alder
      0%                0%    100%       Alder and Birch

    """
  check_report(input, stdout)
}

test "reads a table with tabs, and quotes a name in a list if it has a comma or an \"and\""
    with scenarios {
  input = """
    [scores]
    agency\tspeed\tquality
    Smith, Jones\t9\t3
    Bolt\t3\t8
    Hart and Co\t2\t6
    [agreed]
    20% <= speed <= 80%
    """
  stdout = """
    Would other weights change it? Yes.
    "Smith, Jones" leads at the current weights.

    How the scores count
      speed    higher is better
      quality  higher is better

    Current weights (none were given, so these are in the middle of the acceptable ones)
      speed  quality
      50%    50%

    Ranking at the current weights
      1.  Smith, Jones  6
      2.  Bolt          5.5
      3.  Hart and Co   4

    Smallest shift that dethrones Smith, Jones
      Move 1/22 (~4.55%) of the weight, and Bolt draws level.
      Any further step toward the last row puts it ahead of Smith, Jones.

             speed            quality         Smith, Jones   Bolt
      now    50%              50%             6              5.5
      shift  -1/22 (~-4.55%)  +1/22 (~4.55%)
      level  5/11 (~45.45%)   6/11 (~54.55%)  63/11 (~5.73)  63/11 (~5.73)
      ahead  20%              80%             4.2            7

    Who can win
                             speed  quality
      Smith, Jones  wins at  80%    20%
      Bolt          wins at  20%    80%

    Who is ruled out
      Hart and Co  always trails Bolt

    Who always beats whom
      Bolt  always beats  "Hart and Co"

    The acceptable weights have 2 corners
      speed  quality  first there
      80%    20%      "Smith, Jones"
      20%    80%      Bolt

    """
  check_report(input, stdout)
}

test "reads a quoted #, a comment, and zeros with or without a %" with scenarios {
  input = """
    [scores]
    agency, retention, fill
    "#1 Staffing", 0, 0.9
    # Birch, 99, 99
    Cedar, 80%, 0.5
    Dover, 40%, 0%
    [current]
    retention = 1
    fill = 1
    """
  stdout = """
    Would other weights change it? Yes.
    Cedar leads at the current weights.

    How the scores count
      retention  higher is better
      fill       higher is better

    Current weights
      retention  fill
      50%        50%

    Ranking at the current weights
      1.  Cedar        0.65
      2.  #1 Staffing  0.45
      3.  Dover        0.2

    Smallest shift that dethrones Cedar
      Move 1/6 (~16.67%) of the weight, and #1 Staffing draws level.
      Any further step toward the last row puts it ahead of Cedar.

             retention        fill            Cedar  #1 Staffing
      now    50%              50%             0.65   0.45
      shift  -1/6 (~-16.67%)  +1/6 (~16.67%)
      level  1/3 (~33.33%)    2/3 (~66.67%)   0.6    0.6
      ahead  0%               100%            0.5    0.9

    Who can win
                            retention       fill
      #1 Staffing  wins at  0%              100%
      Cedar        wins at  9/13 (~69.23%)  4/13 (~30.77%)

    Who is ruled out
      Dover  always trails Cedar

    Who always beats whom
      Cedar  always beats  Dover

    The acceptable weights have 2 corners
      retention  fill  first there
      100%       0%    Cedar
      0%         100%  #1 Staffing

    """
  check_report(input, stdout)
}

test "reads C# and #hires as names, beside comments and with CRLF" with scenarios {
  input = """
    [scores]
    agency,C#,#hires
    Acme,9,2
    Bolt,3,7
    [agreed]
    # of course, these two stay close
    -10% <= C# - #hires <= 10%  # agreed in May
    #hires * 2 >= C#
    [current]
    C# = 50%
    #hires = 50%

    """
  stdout = """
    Would other weights change it? Yes.
    Acme leads at the current weights.

    How the scores count
      C#      higher is better
      #hires  higher is better

    Current weights
      C#   #hires
      50%  50%

    Ranking at the current weights
      1.  Acme  5.5
      2.  Bolt  5

    Smallest shift that dethrones Acme
      Move 1/22 (~4.55%) of the weight, and Bolt draws level.
      Any further step toward the last row puts it ahead of Acme.

             C#               #hires          Acme           Bolt
      now    50%              50%             5.5            5
      shift  -1/22 (~-4.55%)  +1/22 (~4.55%)
      level  5/11 (~45.45%)   6/11 (~54.55%)  57/11 (~5.18)  57/11 (~5.18)
      ahead  45%              55%             5.15           5.2

    Who can win
                     C#   #hires
      Acme  wins at  55%  45%
      Bolt  wins at  45%  55%

    Who is ruled out
      Nobody.

    Who always beats whom
      Nobody.

    The acceptable weights have 2 corners
      C#   #hires  first there
      55%  45%     Acme
      45%  55%     Bolt

    """
  check_report(input.replace("\n", "\r\n"), stdout)
}

// Scales

test "shows capped points, and ends that come from the scores" with scenarios {
  input = """
    [scales]
    Cover = From  the scores
    quality = from the scores
    FEE = Worst 25000, best 15000
    [scores]
    agency, fee, quality, cover
    Alder, 18000, 8, 3
    Birch, 14000, 7, 3
    Cedar, 26000, 5, 3
    [agreed]
    cover = 10%
    [current]
    fee = 30%
    quality = 60%
    cover = 10%
    """
  stdout = """
    Would other weights change it? Yes.
    Alder leads at the current weights.

    How the scores count
      fee      lower is better   0 points at 25000, 100 at 15000
      quality  higher is better  0 points at 5, 100 at 8, from the scores
      cover    higher is better  100 points for all, from the scores

    Points
             fee           quality  cover
      Alder  70            100      100
      Birch  100 (capped)  ~66.67   100
      Cedar  0 (capped)    0        100

    Current weights
      fee  quality  cover
      30%  60%      10%

    Ranking at the current weights
      1.  Alder  91
      2.  Birch  80
      3.  Cedar  10

    Smallest shift that dethrones Alder
      Move 33/190 (~17.37%) of the weight, and Birch draws level.
      Any further step toward the last row puts it ahead of Alder.

             fee                quality             cover  Alder   Birch
      now    30%                60%                 10%    91      80
      shift  +33/190 (~17.37%)  -33/190 (~-17.37%)  0%
      level  9/19 (~47.37%)     81/190 (~42.63%)    10%    ~85.79  ~85.79
      ahead  90%                0%                  10%    73      100

    Who can win
                      fee  quality  cover
      Alder  wins at  0%   90%      10%
      Birch  wins at  90%  0%       10%

    Who is ruled out
      Cedar  always trails Birch

    Who always beats whom
      Alder  always beats  Cedar
      Birch  always beats  Cedar

    The acceptable weights have 2 corners
      fee  quality  cover  first there
      90%  0%       10%    Birch
      0%   90%      10%    Alder

    """
  check_report(input, stdout)
}

test "shows ends as typed, and ranks by exact totals that it shows rounded" with scenarios {
  input = """
    [scores]
    agency, days (lower is better), 30-60 day fill
    Alder, 20.0, 50%
    Birch, 52, 80%
    Cedar, 51, 0
    Dover, 20, 0.001%
    [scales]
    days = from the scores
    30-60 day fill = worst 0, best 80%
    [agreed]
    30-60 day fill >= 70% - 1 * days
    days <= 75%
    [current]
    days = 1
    30-60 day fill = 1
    """
  stdout = """
    Would other weights change it? Yes.
    Alder leads at the current weights.

    How the scores count
      days            lower is better   0 points at 52, 100 at 20.0, from the scores
      30-60 day fill  higher is better  0 points at 0, 100 at 80%

    Points
             days   30-60 day fill
      Alder  100    62.5
      Birch  0      100
      Cedar  ~3.13  0
      Dover  100    ~0

    Current weights
      days  30-60 day fill
      50%   50%

    Ranking at the current weights
      1.  Alder  81.25
      2.  Dover  ~50
      3.  Birch  50
      4.  Cedar  ~1.56

    Smallest shift that dethrones Alder
      Move 5/22 (~22.73%) of the weight, and Birch draws level.
      Any further step toward the last row puts it ahead of Alder.

             days              30-60 day fill   Alder   Birch
      now    50%               50%              81.25   50
      shift  -5/22 (~-22.73%)  +5/22 (~22.73%)
      level  3/11 (~27.27%)    8/11 (~72.73%)   ~72.73  ~72.73
      ahead  0%                100%             62.5    100

    Who can win
                      days                 30-60 day fill
      Alder  wins at  79999/159999 (~50%)  80000/159999 (~50%)
      Birch  wins at  0%                   100%

    Who is ruled out
      Cedar  always trails Alder
      Dover  always trails Alder

    Who always beats whom
      Alder  always beats  Cedar and Dover
      Birch  always beats  Cedar
      Dover  always beats  Cedar

    The acceptable weights have 2 corners
      days  30-60 day fill  first there
      75%   25%             Alder
      0%    100%            Birch

    """
  check_report(input, stdout)
}
