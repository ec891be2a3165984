// These tests run the real main on a simulated machine. They cover its arguments, files, help and
// examples. The tests in src/command/ use the same helpers, for what it says about each scorecard.
import server/scenarios { CommandResult, run_command, start_command, write_file }

const example: [u8] = embed "../examples/agencies.txt"
const example_report: [u8] = embed "../examples/agencies.report"
const own_units: [u8] = embed "../examples/own_units.txt"
const own_units_report: [u8] = embed "../examples/own_units.report"

// Two scorecards that are ready for a test's preferences, the first of which is on line 6.
pub const two_agencies =
  "[scores]\nagency, speed, cost, quality\nAlder, 9, 5, 4\nBirch, 3, 7, 8\n[agreed]\n"

pub const acme_and_bolt = "[scores]\nagency, speed, quality\nAcme, 9, 2\nBolt, 3, 8\n[agreed]\n"

pub fn with_tool(scene: fn()) {
  scenarios.run(main, autostart: false, () => {
    write_file("agencies", example)
    scene()
  })
}

fn refused(message: Str) -> CommandResult {
  CommandResult { exit_code: 2, stderr: "reweigh: {message}\n" }
}

fn check_result(input: Str, expected: CommandResult, arguments: Str) {
  with_tool(() => { expect run_command(arguments, input: input) == expected })
}

// These three give the command a scorecard, and check its exit code and all that it prints.
pub fn check_report(input: Str, stdout: Str, arguments: Str = "") {
  check_result(input, CommandResult { stdout }, arguments)
}

pub fn check_contradiction(input: Str, stdout: Str, arguments: Str = "") {
  check_result(input, CommandResult { exit_code: 1, stdout }, arguments)
}

pub fn check_refusal(input: Str, message: Str, arguments: Str = "") {
  check_result(input, refused(message), arguments)
}

test "reports on the example, from a file or from standard input" with scenarios {
  with_tool(() => {
    expected = CommandResult { stdout: example_report.utf8_lossy() }
    expect run_command("agencies") == expected
    expect run_command(each("", "-"), input: example.utf8_lossy()) == expected
  })
}

test "the example keeps a row exact, since 22%, 35% and 43% break its agreement" with scenarios {
  with_tool(() => {
    expect run_command("--round agencies") == CommandResult { stdout: example_report.utf8_lossy() }
  })
}

test "reports on a scorecard in dollars, days, marks and rates" with scenarios {
  check_report(own_units.utf8_lossy(), own_units_report.utf8_lossy())
}

test "the scorecard in the help is a good one" with scenarios {
  with_tool(() => {
    help = run_command("--help").stdout
    (_, some(rest)) = help.cut_text("like this:") else panic("the help has no example")
    input = rest.cut_text("  FILE").0
    expect run_command("", input: input).stdout.contains("Smallest shift that dethrones Bolt")
  })
}

test "the help describes --round" with scenarios {
  with_tool(() => {
    expect run_command("--help").stdout.contains("round \"Who can win\" to whole percents")
  })
}

test "refuses a scorecard that it can't read" with scenarios {
  with_tool(() => {
    write_file("latin", [u8(0xe9)])
    expect run_command("x") == refused("\"x\": no such file or folder")
    expect run_command("latin") == refused("the scorecard isn't UTF-8 text")
    expect run_command("", input: "") == refused("there are no [scores]")
    expect run_command("", input: "[scores]\nx, a\nAcme, ?")
      == refused("line 3: \"?\" isn't a number")
  })
}

test "a reader that goes away ends the tool with 141" with scenarios {
  with_tool(() => {
    process = start_command("agencies")
    process.close_output()
    expect process.wait_for_exit(1m) == 141
  })
}
