// These tests run the real main on a simulated machine.
import server/scenarios { CommandResult, run_command, start_command, write_file }

const example: [u8] = embed "../examples/agencies.txt"
const example_report: [u8] = embed "../examples/agencies.report"

fn with_tool(scene: fn()) {
  scenarios.run(main, autostart: false, () => {
    write_file("agencies", example)
    scene()
  })
}

test "reports on the example, from a file or from standard input" with scenarios {
  with_tool(() => {
    expected = CommandResult { stdout: example_report.utf8_lossy() }
    expect run_command("agencies") == expected
    expect run_command(each("", "-"), input: example.utf8_lossy()) == expected
  })
}

test "names contradictory preferences, and ranks nothing" with scenarios {
  input = """
    [scores]
    agency, speed, cost, quality
    Acme, 1, 2, 3
    [agreed]
    quality >= 2 * speed
    cost <= 50%
    speed >= 40%
    20% <= cost <= 10%
    """
  stdout = """
    The preferences are contradictory, so nothing was ranked.

    No weights that add up to 100% meet these lines together:
      line 5:  quality >= 2 * speed
      line 7:  speed >= 40%

    No weights that add up to 100% meet this line:
      line 8:  20% <= cost <= 10%

    """
  with_tool(() => {
    expect run_command("", input: input) == CommandResult { exit_code: 1, stdout }
  })
}

fn refused(message: Str) -> CommandResult {
  CommandResult { exit_code: 2, stderr: "reweigh: {message}\n" }
}

test "refuses a scorecard that it can't read" with scenarios {
  with_tool(() => {
    write_file("latin", [u8(0xe9)])
    expect run_command("x") == refused("\"x\": no such file or folder")
    expect run_command("latin") == refused("the scorecard isn't UTF-8 text")
    expect run_command("", input: "") == refused("there are no [scores]")
    expect run_command("", input: "[scores]\nx, a\nAcme, ?")
      == refused("line 3: \"?\" isn't a number")
  })
}

test "a reader that goes away ends the tool with 141" with scenarios {
  with_tool(() => {
    process = start_command("agencies")
    process.close_output()
    expect process.wait_for_exit(1m) == 141
  })
}

test "the scorecard in the help is a good one" with scenarios {
  with_tool(() => {
    help = run_command("--help").stdout
    (_, some(rest)) = help.cut_text("like this:") else panic("the help has no example")
    input = rest.cut_text("  FILE").0
    expect run_command("", input: input).stdout.contains("Smallest shift that dethrones Bolt")
  })
}

const two_agencies = "[scores]\nagency, speed, cost, quality\nAlder, 9, 5, 4\nBirch, 3, 7, 8\n"

test "refuses a range that's written with a minus sign" with scenarios {
  (agreed, line) = each(
    ("cost = 20%-30%", 6),
    ("cost >= 20%-30%", 6),
    ("cost = 20-30%", 6),
    ("speed >= 10%\ncost >= 0.2 - 0.3", 7),
  )

  with_tool(() => {
    expect run_command("", input: "{two_agencies}[agreed]\n{agreed}\n") == refused(
      "line {line}: a number minus a number looks like a range, "
        + "so write it in the form \"20% <= cost <= 30%\""
    )
  })
}

test "refuses a range of multipliers, and names a missing % too" with scenarios {
  (agreed, also) = each(
    ("quality = 1-2 * speed", ""),
    ("quality = 2-3 * speed", " (and the weights add up to 1, so did you mean 2%?)"),
  )

  with_tool(() => {
    expect run_command("", input: "{two_agencies}[agreed]\n{agreed}\n") == refused(
      "line 6: a minus sign that touches two numbers looks like a range, so write it in the form "
        + "\"speed <= quality <= 2 * speed\", or put spaces around it to subtract{also}"
    )
  })
}

test "other subtractions, and a line that allows every weighting, are read" with scenarios {
  agreed = "cost <= 50% - 2 * speed\nspeed * 2 - 60% >= cost\ncost <= 1"
  stdout = """
    The preferences are contradictory, so nothing was ranked.

    No weights that add up to 100% meet these lines together:
      line 6:  cost <= 50% - 2 * speed
      line 7:  speed * 2 - 60% >= cost

    """
  with_tool(() => {
    expect run_command("", input: "{two_agencies}[agreed]\n{agreed}\n")
      == CommandResult { exit_code: 1, stdout }
  })
}

test "a large multiplier doesn't hide a stray number" with scenarios {
  agreed = each("quality = 2 - 3 * speed", "cost <= 3 * speed + 2", "3 * cost <= 2")
  with_tool(() => {
    expect run_command("", input: "{two_agencies}[agreed]\n{agreed}\n")
      == refused("line 6: the weights add up to 1, so did you mean 2%?")
  })
}

test "refuses a column in which a % was forgotten" with scenarios {
  input = "[scores]\nagency, fill rate, retention\nAlder, 80%, 91%\nBirch, 60%, 70\n"
  with_tool(() => {
    expect run_command("", input: input) == refused(
      "line 4: \"retention\" has both 91% and 70, so give all of its scores a %, or none"
    )
  })
}

test "refuses a row that was commented out without a space" with scenarios {
  input = "[scores]\nagency, speed, cost\nAlder, 9, 5\n#Birch, 9, 9\n"
  with_tool(() => {
    expect run_command("", input: input)
      == refused("line 4: put a space after the # for a comment, or put the name in quotes")
  })
}

test "says which way each criterion counts" with scenarios {
  input = """
    [scores]
    agency, cost (ascending), days (lower is better), Follow-up (higher is better)
    Alder, 9, 2, 7
    Birch, 3, 4, 7
    [current]
    cost (ascending) = 50%
    days = 25%
    Follow-up = 25%
    """
  stdout = """
    Would other weights change it? No.
    Alder leads at the current weights.

    How the scores count
      cost (ascending)  higher is better
      days              lower is better
      Follow-up         higher is better

    Current weights
      cost (ascending)  days  Follow-up
      50%               25%   25%

    Ranking at the current weights
      1.  Alder  5.75
      2.  Birch  2.25

    No shift dethrones Alder
      No acceptable weights put anyone ahead of it, though Birch can tie.

    Who can win
                               cost (ascending)  days  Follow-up
      Alder  wins at           100%              0%    0%
      Birch  at best ties, at  0%                0%    100%

    Who is ruled out
      Nobody.

    Who always beats whom
      Alder  beats or ties  Birch

    The acceptable weights have 3 corners
      cost (ascending)  days  Follow-up  first there
      100%              0%    0%         Alder
      0%                100%  0%         Alder
      0%                0%    100%       Alder and Birch

    """
  with_tool(() => {
    expect run_command("", input: input) == CommandResult { stdout }
  })
}

test "reads a quoted #, a comment, and zeros with or without a %" with scenarios {
  input = """
    [scores]
    agency, retention, fill
    "#1 Staffing", 0, 0.9
    # Birch, 99, 99
    Cedar, 80%, 0.5
    Dover, 40%, 0%
    [current]
    retention = 1
    fill = 1
    """
  stdout = """
    Would other weights change it? Yes.
    Cedar leads at the current weights.

    How the scores count
      retention  higher is better
      fill       higher is better

    Current weights
      retention  fill
      50%        50%

    Ranking at the current weights
      1.  Cedar        0.65
      2.  #1 Staffing  0.45
      3.  Dover        0.2

    Smallest shift that dethrones Cedar
      Move 1/6 (~16.67%) of the weight, and #1 Staffing draws level.
      Any further step toward the last row puts it ahead of Cedar.

             retention        fill            Cedar  #1 Staffing
      now    50%              50%             0.65   0.45
      shift  -1/6 (~-16.67%)  +1/6 (~16.67%)
      level  1/3 (~33.33%)    2/3 (~66.67%)   0.6    0.6
      ahead  0%               100%            0.5    0.9

    Who can win
                            retention       fill
      #1 Staffing  wins at  0%              100%
      Cedar        wins at  9/13 (~69.23%)  4/13 (~30.77%)

    Who is ruled out
      Dover  always trails Cedar

    Who always beats whom
      Cedar  always beats  Dover

    The acceptable weights have 2 corners
      retention  fill  first there
      100%       0%    Cedar
      0%         100%  #1 Staffing

    """
  with_tool(() => {
    expect run_command("", input: input) == CommandResult { stdout }
  })
}
