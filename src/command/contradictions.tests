// What the command says about preferences that can't all hold.
import server/scenarios
import ../main { acme_and_bolt, check_contradiction, two_agencies }

test "names contradictory preferences, and ranks nothing" with scenarios {
  input = """
    [scores]
    agency, speed, cost, quality
    Acme, 1, 2, 3
    [agreed]
    quality >= 2 * speed
    cost <= 50%
    speed >= 40%
    20% <= cost <= 10%
    """
  stdout = """
    The preferences are contradictory, so nothing was ranked.

    No weights that add up to 100% meet these lines together:
      line 5:  quality >= 2 * speed
      line 7:  speed >= 40%

    No weights that add up to 100% meet this line:
      line 8:  20% <= cost <= 10%

    """
  check_contradiction(input, stdout)
}

test "names each of two separate contradictions" with scenarios {
  input = """
    [scores]
    agency, speed, cost, quality
    Acme, 9, 5, 2
    [agreed]
    speed >= 30%
    cost >= 20%
    speed <= 20%
    20% <= quality <= 10%
    """
  stdout = """
    The preferences are contradictory, so nothing was ranked.

    No weights that add up to 100% meet these lines together:
      line 5:  speed >= 30%
      line 7:  speed <= 20%

    No weights that add up to 100% meet this line:
      line 8:  20% <= quality <= 10%

    """
  check_contradiction(input, stdout)
}

test "other subtractions, and a line that allows every weighting, are read" with scenarios {
  agreed = "cost <= 50% - 2 * speed\nspeed * 2 - 60% >= cost\ncost <= 1"
  stdout = """
    The preferences are contradictory, so nothing was ranked.

    No weights that add up to 100% meet these lines together:
      line 6:  cost <= 50% - 2 * speed
      line 7:  speed * 2 - 60% >= cost

    """
  check_contradiction("{two_agencies}{agreed}\n", stdout)
}

test "a marker that makes good arithmetic is read as it's written" with scenarios {
  input = "{acme_and_bolt}1 - speed >= 50%\n2. * speed >= 120%\n"
  stdout = """
    The preferences are contradictory, so nothing was ranked.

    No weights that add up to 100% meet these lines together:
      line 6:  1 - speed >= 50%
      line 7:  2. * speed >= 120%

    """
  check_contradiction(input, stdout)
}
