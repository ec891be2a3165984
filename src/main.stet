// reweigh [--round] [FILE]
//
// Exits with 1 if the preferences are contradictory, with 2 if the scorecard can't be read, and
// with 3 if the report can't be written.
import cli
import io
import system
import ./analysis
import ./reader
import ./report

// Finds whether other weights would change a scorecard's winner. A scorecard looks like this:
//
// [scores]
// agency, speed, cost (lower is better), quality
// Acme,   9,     4,                      5
// Bolt,   3,     5,                      8
//
// [scales]
// speed = from the scores
// cost = worst 10, best 0
// quality = worst 0, best 10
//
// [agreed]
// quality >= 2 * speed
// 20% <= cost <= 50%
//
// [current]
// speed = 15%
// cost = 25%
// quality = 60%
data Arguments {
  file: cli.FileOrDash?,  // the scorecard (default: standard input)
  // round "Who can win" to whole percents (a row stays exact if rounding would break the agreement,
  // or lose its win or tie)
  should_round: Bool,
}

Arguments is cli.Cli { file as "FILE", should_round as "--round" }

fn stop(exit_code: u8, message: Str) -> u8 {
  io.report(exit_code, "reweigh: {system.unquoted_line(message)}")
}

fn main() -> u8 {
  arguments = cli.read<Arguments>("reweigh") catch e { return cli.report(e) }
  bytes = io.reader_or_stdin(arguments.file?.path()).read_all() catch e { return stop(2, "{e}") }
  text = bytes.utf8() else return stop(2, "the scorecard isn't UTF-8 text")
  card = reader.read(text) catch mistake {
    place = if mistake.line is some(line) { "line {line}: " } else { "" }
    return stop(2, "{place}{mistake.message}")
  }

  outcome = analysis.analyze(card, arguments.should_round)
  io.with_stdout(add => add(report.write(card, outcome))) catch e {
    return stop(3, "the report is incomplete: {e}")
  }

  if outcome is :contradictory(_) { 1 } else { 0 }
}
