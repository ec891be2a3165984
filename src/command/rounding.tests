// What the command prints with --round.
import server/scenarios { CommandResult, run_command, write_file }
import ../main { check_contradiction, check_refusal, check_report, with_tool }

// Checks that --round gives this "Who can win", and the rest of the report as it is without it.
fn check_rounded(input: Str, winners: Str) {
  with_tool(() => {
    write_file("card", input)
    stdout = run_command("card").stdout
      .split_text("\n\n")
      .map(part => if part.starts_with("Who can win") { "{winners}" } else { "{part}" })
      .join("\n\n")
    expect stdout.contains(winners)
    expect run_command(each("--round card", "card --round")) == CommandResult { stdout }
    expect run_command("--round", input: input) == CommandResult { stdout }
  })
}

test "rounds three thirds to 34%, 33% and 33%" with scenarios {
  input = """
    [scores]
    agency, speed, cost, quality
    Alder, 8, 8, 8
    Birch, 10, 4, 4
    Cedar, 4, 10, 4
    Damson, 4, 4, 10
    [current]
    speed = 50%
    cost = 30%
    quality = 20%
    """
  winners = """
    Who can win
                       speed  cost  quality
      Alder   wins at  34%    33%   33%
      Birch   wins at  100%   0%    0%
      Cedar   wins at  0%     100%  0%
      Damson  wins at  0%     0%    100%
    """
  check_rounded(input, winners)
}

test "rounds the winners, and leaves the shift and the corners exact" with scenarios {
  input = """
    [scores]
    agency, speed, cost, quality
    Alder, 9, 4, 5
    Birch, 3, 5, 9
    Cedar, 4, 9, 6
    [agreed]
    speed >= 1/6
    cost >= 1/6
    [current]
    speed = 1
    cost = 2
    quality = 2
    """
  winners = """
    Who can win
                      speed  cost  quality
      Alder  wins at  83%    17%   0%
      Birch  wins at  17%    17%   66%
      Cedar  wins at  17%    83%   0%
    """
  check_rounded(input, winners)
}

test "rounds a small weight to 0%, and leaves the current weights exact" with scenarios {
  input = """
    [scores]
    agency, speed, cost, quality
    Alder, 8, 10, 3
    Birch, 5, 2, 9
    [agreed]
    speed >= 12.5%
    cost <= 0.4%
    [current]
    speed = 1
    cost = 0
    quality = 2
    """
  winners = """
    Who can win
                      speed  cost  quality
      Alder  wins at  100%   0%    0%
      Birch  wins at  13%    0%    87%
    """
  check_rounded(input, winners)
}

test "rounds the winners of a scorecard with scales" with scenarios {
  input = """
    [scores]
    agency, days to fill (lower is better), fee (lower is better), quality, retention
    Northstar, 34, 18500, 8.5, 87%
    Brightpath, 21, 22400, 7.5, 85%
    Keystone, 41, 15900, 7, 78%
    Harbor, 30, 19250, 8, 93%
    Meridian, 27, 24000, 9.1, 82%
    [scales]
    days to fill = worst 60, best 15
    fee = from the scores
    quality = from the scores
    retention = best 100%, worst 65%
    [agreed]
    quality >= 2 * days to fill
    10% <= fee <= 40%
    days to fill >= 10%
    retention >= 10%
    [current]
    days to fill = 15%
    fee = 20%
    quality = 40%
    retention = 25%
    """
  winners = """
    Who can win
                          days to fill  fee  quality  retention
      Northstar  wins at  10%           36%  44%      10%
      Harbor     wins at  10%           10%  20%      60%
      Meridian   wins at  10%           10%  70%      10%
    """
  check_rounded(input, winners)
}

test "an option that at best ties keeps its words when it's rounded" with scenarios {
  input = """
    [scores]
    agency, speed, quality
    Alder, 9, 3
    Birch, 3, 9
    Cedar, 6, 6
    [current]
    speed = 60%
    quality = 40%
    """
  winners = """
    Who can win
                               speed  quality
      Alder  wins at           100%   0%
      Birch  wins at           0%     100%
      Cedar  at best ties, at  50%    50%
    """
  check_rounded(input, winners)
}

test "a row stays exact if rounding would break the agreement or lose its tie" with scenarios {
  input = """
    [scores]
    agency, speed, quality
    Alder, 6, 0
    Birch, 0, 3
    Cedar, 2, 2
    [agreed]
    12.4% <= speed <= 90.4%
    """
  winners = """
    Who can win
                               speed          quality
      Alder  wins at           90%            10%
      Birch  wins at           12.4%          87.6%
      Cedar  at best ties, at  1/3 (~33.33%)  2/3 (~66.67%)
    """
  check_rounded(input, winners)
}

test "a row stays exact if rounding would take it past a floor" with scenarios {
  input = """
    [scores]
    agency, speed, quality
    Acme, 9, 2
    Bolt, 3, 8
    [agreed]
    12.4% <= speed <= 90.4%
    [current]
    speed = 60%
    quality = 40%
    """
  stdout = """
    Would other weights change it? Yes.
    Acme leads at the current weights.

    How the scores count
      speed    higher is better
      quality  higher is better

    Current weights
      speed  quality
      60%    40%

    Ranking at the current weights
      1.  Acme  6.2
      2.  Bolt  5

    Smallest shift that dethrones Acme
      Move 10% of the weight, and Bolt draws level.
      Any further step toward the last row puts it ahead of Acme.

             speed  quality  Acme             Bolt
      now    60%    40%      6.2              5
      shift  -10%   +10%
      level  50%    50%      5.5              5.5
      ahead  12.4%  87.6%    717/250 (~2.87)  7.38

    Who can win
                     speed  quality
      Acme  wins at  90%    10%
      Bolt  wins at  12.4%  87.6%

    Who is ruled out
      Nobody.

    Who always beats whom
      Nobody.

    The acceptable weights have 2 corners
      speed  quality  first there
      90.4%  9.6%     Acme
      12.4%  87.6%    Bolt

    """
  check_report(input, stdout, "--round")
}

test "--round changes neither contradictions nor refusals" with scenarios {
  scores = "[scores]\nagency, speed, quality\nAlder, 9, 3\nBirch, 3, 9\nCedar, 6, 6\n[agreed]\n"
  stdout = """
    The preferences are contradictory, so nothing was ranked.

    No weights that add up to 100% meet these lines together:
      line 7:  speed >= 2/3
      line 8:  quality >= 40%

    """
  arguments = each("", "--round")
  check_contradiction("{scores}speed >= 2/3\nquality >= 40%\n", stdout, arguments)
  check_refusal(
    "{scores}price >= 10%\n",
    "line 7: expected a number or a criterion (speed, quality) at \"price >= 10%\"",
    arguments,
  )
}
