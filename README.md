# Would Other Weights Change It

A team scores its options, such as outside agencies, on criteria such as speed, cost and quality. Then it argues about how much each criterion should count. `reweigh` tells the team whether that argument matters.

You give it the scores, and whatever you do agree on, such as that quality counts at least twice as much as speed. It considers every set of weights that fits your agreement, which it calls *acceptable*. It reports who can win, who always beats whom, and the smallest shift of weights that would dethrone the current leader. All its arithmetic is exact.

## Try it

Run these two commands in the project's folder. The first builds the program, which takes about a minute.

    stet release -o out/reweigh
    out/reweigh examples/agencies.txt

That file, [examples/agencies.txt](examples/agencies.txt), is this scorecard:

    # Outside agencies, scored from 1 to 10.
    [scores]
    agency,     speed, cost, quality
    Northstar,  6,     5,    9
    Brightpath, 9,     7,    7
    Keystone,   4,     10,   6
    Harbor,     5,     7,    7
    Meridian,   5,     4,    8

    [agreed]
    quality >= 2 * speed
    speed >= 10%
    20% <= cost <= 50%

    [current]
    speed = 15%
    cost = 25%
    quality = 60%

The program prints this report:

    Would other weights change it? Yes.
    Northstar leads at the current weights.

    How the scores count
      speed    higher is better
      cost     higher is better
      quality  higher is better

    Current weights
      speed  cost  quality
      15%    25%   60%

    Ranking at the current weights
      1.  Northstar   7.55
      2.  Brightpath  7.3
      3.  Keystone    6.7
      3.  Harbor      6.7
      5.  Meridian    6.55

    Smallest shift that dethrones Northstar
      Move 5% of the weight, and Brightpath draws level.
      Any further step toward the last row puts it ahead of Northstar.

             speed          cost  quality        Northstar  Brightpath
      now    15%            25%   60%            7.55       7.3
      shift  +5%            0%    -5%
      level  20%            25%   55%            7.4        7.4
      ahead  1/6 (~16.67%)  50%   1/3 (~33.33%)  6.5        22/3 (~7.33)

    Who can win
                           speed           cost            quality
      Northstar   wins at  10%             20%             70%
      Brightpath  wins at  5/23 (~21.74%)  8/23 (~34.78%)  10/23 (~43.48%)
      Keystone    wins at  10%             50%             40%

    Who is ruled out
      Harbor    always trails at least one of Northstar and Keystone
      Meridian  always trails Northstar

    Who always beats whom
      Northstar   always beats  Meridian
      Brightpath  always beats  Harbor and Meridian

    The acceptable weights have 4 corners
      speed           cost  quality         first there
      4/15 (~26.67%)  20%   8/15 (~53.33%)  Brightpath
      1/6 (~16.67%)   50%   1/3 (~33.33%)   Keystone
      10%             50%   40%             Keystone
      10%             20%   70%             Northstar

So Northstar leads today, but Brightpath would draw level if 5% of the weight moved from quality to speed. Harbor and Meridian can't win under any weights that the team would accept.

If you name no file, the program reads standard input. It exits with 1 if the preferences are contradictory, with 2 if the scorecard can't be read, and with 3 if the report can't be written.

## Reading the report

- **Check "How the scores count" first.** It gives each criterion's direction, in the file's order, and a heading such as `cost` over prices counts higher as better.
- **A shift's size** is the share of all the weight that changes hands, so going from 50/50 to 60/40 moves 10%.
- **"Who can win"** gives each possible winner the weights at which its lead is widest. An option that can only share first place is listed with "at best ties".
- **The corners** are the extremes of the acceptable weights. Every other acceptable weighting is a blend of them.
- **A number after `~` is rounded.** Without `--round`, every other number is exact.

If your preferences contradict each other, nothing is ranked, and the report only names the lines that can't hold together. It names separate contradictions in one run, but no line twice. So where two share a line, mending one may uncover the other.

## Writing a scorecard

A scorecard has up to four sections, in any order. Only [scores] is required.

**[scores]** has a row of headings, and then a row for each option. Separate the cells with commas or with tabs. Put a name in quotes if it has a comma, or if it's an option's and begins with `#`, as `"#1 Staffing"` does. Higher is better, unless a heading ends with `(lower is better)`. Those scores are subtracted, so totals can be negative. Scores aren't rescaled, so put them all on one scale, or use [scales].

**[scales]** lets each criterion be [scored in its own units](#scores-in-their-own-units).

**[agreed]** has one preference on each line. A preference compares sums of weights with `>=`, `<=` or `=`, as in `speed + cost <= 60%`, `quality >= cost + 5%` or `20% <= cost <= 30%`. A multiplier is written with `*` or `×`. You needn't say that weights are never negative, or that they add up to 100%. A line that repeats another, or that every weighting meets, is accepted without a warning. It's named like any other line if it's in a contradiction, or if the current weights break it.

**[current]** has the weights in use today, with a line for every criterion. Give them as proportions, such as 1, 2 and 4, or as percentages. If any has a `%`, they have to add up to exactly 100%. Without this section, weights in the middle of the acceptable ones are used.

A number may look like `7`, `0.25`, `1/3` or `12.5%`. A percentage is always hundredths, so a score of `85%` is 0.85. A lone `#`, which has a space or an end of the line on each side, begins a comment. Lines end with LF or CRLF.

## Scores in their own units

If a scorecard mixes dollars, days, marks and rates, the largest numbers swamp the rest. A [scales] section, anywhere in the file, turns each score into points. [examples/own_units.txt](examples/own_units.txt) is a whole scorecard with one, and has [its report](examples/own_units.report) beside it.

    [scales]
    fee = worst 25000, best 15000
    quality = from the scores
    cover = from the scores

- Give every criterion a scale, or none. Every answer is then as if you had typed the exact points as higher-is-better scores.
- A score at the worst end is 0 points, at the best end 100, and between them in exact proportion. One beyond an end counts as that end, and is "capped".
- The two ends may come in either order, and have a `%` if their column does. They set the direction: lower is better when best is below worst. The heading needn't say so, but it mustn't say the opposite.
- `from the scores` takes the column's own worst and best, in the heading's direction, so a fee needs `(lower is better)`. If all the scores are equal, each gets 100.

**With `from the scores`, adding an option can reorder the others,** and so can removing one. A new worst or best score moves an end, which changes the other options' points. Give the ends yourself if the list of options may change.

The report shows the ends, and then everyone's points:

    How the scores count
      fee      lower is better   0 points at 25000, 100 at 15000
      quality  higher is better  0 points at 5, 100 at 8, from the scores
      cover    higher is better  100 points for all, from the scores

    Points
             fee           quality  cover
      Alder  70            100      100
      Birch  100 (capped)  ~66.67   100
      Cedar  0 (capped)    0        100

With scales, points and totals that aren't exact to two decimals are shown only rounded. Weights and shifts stay exact, and places and ties go by the exact values, so two totals that look the same may have different places.

## Whole percents

`--round`, before or after the file's name, makes "Who can win" easier to read out, with or without scales. It changes nothing else in the report.

Each weight in a row is rounded down to a whole percent. The percents that are left go one each to the weights that lost the most, and to the earlier criterion where two lost the same. So three thirds become `34%`, `33%` and `33%`, and a small weight may become `0%`. A rounded row may not give the widest lead.

**A row stays exact if rounding would make it untrue.** The rounded weights have to meet [agreed], and put the option first alone if it "wins at" them, or level in first place if it "at best ties". In the report above, Brightpath's row would round to 22%, 35% and 43%, which breaks `quality >= 2 * speed`, so it keeps its fractions, with no remark. The other rows are still rounded. Other whole percents may work for such a row, but they aren't looked for.

## What's refused

The program refuses some things that it could only guess at. It names the line, and what's wrong with it.

| It refuses | Such as | What to do |
|-|-|-|
| A heading that leaves the direction in doubt | `rank (1 = best)` | End it with `(lower is better)` or `(higher is better)`. |
| A criterion's name with a lone `#`, in quotes or not | `# of hires` | Write `No. of hires`. `C#` and `#hires` are good names. |
| A column in which only some scores have a `%` | `91%` above `70` | Give them all one, or none. A zero may be written either way. |
| `<` or `>` | `speed > cost` | Use `>=` or `<=`, with a margin if you want one. |
| A number above 1 that stands alone in a preference, with no `%` | `cost <= 40`, `3 * cost <= 2` | Write `cost <= 40%` or `cost <= 2/3`. |
| A number that stands alone, minus another | `cost = 20%-30%` | Write a range as `20% <= cost <= 30%`. |
| A minus sign that touches a number on both sides | `quality = 1-2 * speed` | To subtract, put a space on either side. |
| A number right before a criterion | `quality >= 2 speed`, `1. speed >= 50%` | Give a multiplier its `*`, and take a list's numbers off. |
| Two preferences on one line | `speed >= 60%   quality >= 10%` | Give each its own line. |
| A bullet, or any minus sign that begins a preference and doesn't touch a number | `- speed <= 40%`, `-speed <= 40%` | Take the bullet off, or write `-1 * speed`. |
| Text on both sides of an odd line break, even in a comment | A lone CR, a vertical tab, a form feed, U+0085, U+2028 or U+2029 | Put an ordinary line break in its place. |

In these rules, digits in a criterion's name don't count as a number.

## Limits

### What can be misread

These are read without a warning, and perhaps not as you meant them.

- A mark written `9/10` is 0.9, so it loses to a plain `3` in the same column.
- `speed >= 1` means 100%, and not 1%.
- `cost (minimize)` counts higher as better. Write `cost (lower is better)`.
- A lone `#` in an option's name begins a comment, even in quotes. So the row `# 1 Staffing,9,9` is left out, and `"Team # 1"` is refused as a quote that isn't closed.
- A lone `#` in the last heading, outside quotes, begins a comment, so `Avg # of hires` there is a criterion called `Avg`.
- A lone `#` begins a comment in a preference too. Under that last heading, the line `60% <= Avg # of hires <= 70%` loses its ceiling.
- A bullet that touches a number is read as a minus sign, since `-10% <= speed - quality <= 10%` is a good preference. So `-20% <= cost` allows every weighting.
- Any other marker of a list, or a second preference, that makes good arithmetic is read as it's written. `1 - speed >= 50%` subtracts, and `2. * quality >= 60%` and `speed >= 60% * quality >= 10%` multiply.

### What can be slow

There's no fixed limit on size. A scorecard of 20 options and 6 criteria takes a few hundredths of a second.

- 1,000 options with 8 criteria take 20 to 30 seconds, or about 100 with a floor and a ceiling on each criterion. Scales from the scores make the fractions longer, which can add half as much again.
- Every corner is listed, and their number can grow very fast. A floor and a ceiling on each of 12 criteria can make 5,544. On each of 16 they can make 102,960, which takes about 45 seconds and 300 MB.
- A limit on the ratio of every pair of 14 criteria, such as that none counts more than twice another, takes minutes.
- With more than about 15 criteria, even a few corners can be slow to find. A ceiling of 6% on each of 18 criteria leaves just 306, but takes about three minutes.
- A line that repeats another, in the same words or in others, or that every weighting meets, costs little. A range on each of 14 criteria takes about 3 seconds, whether the list is pasted once or fifty times. But the searches for winners and shifts use every line, so with 100 options each further copy of a list adds about a twentieth.

## What's proved, checked and tested

The proofs start from the scorecard once it has been read into numbers, and end at the exact values that the report is made from. **Reading the scorecard and writing the report are only tested.** So "acceptable" below means acceptable under [agreed] as it was read. If a line is misread, or taken for a comment, no proof or check notices. The known cases are under [Limits](#limits).

The proofs cover every run that finishes, and don't say that a run does. The main claims are on `analyze`, in src/analysis.stet.

### Proved

- No weighting has a negative weight, and each adds up to exactly one.
- The list of corners has every corner once, and nothing else. A corner is an acceptable weighting that's pinned down by its zeros and by the preferences that it only just meets. A preference that holds at every corner holds for all acceptable weights.
- A score with a scale counts as its exact points. One without counts at its exact value, and is subtracted if lower is better.
- Points are from 0 to 100, in exact proportion between the ends, and a score is capped exactly when it's beyond an end. A better score never gets fewer points.
- Restating a score and its two ends in other units, or adding one amount to all three, doesn't change its points, whether it's capped, or which way is better. That the whole report stays the same is only tested.
- `from the scores` takes the worst and the best of a column's scores as its ends. If the scores are all equal, each gets 100.
- The options that are called first under a weighting are exactly those with the highest total. The ranking has every option once, in order, and an option's place is one more than the number that are ahead of it.
- Each weight and total has its exact value, and a shift's size is the share of the weight that changes hands.
- Rounding a row to [whole percents](#whole-percents) follows the rule above, and the percents add up to 100. The row gets them if they're acceptable and keep its win or its tie, and otherwise it stays exact.
- The lines that the current weights are said to break are exactly those that they do break. If the scorecard has current weights, those are the ones that are used.

### Checked on every run

A solver that isn't proved proposes each answer with its evidence, and the program stops with a panic if the evidence doesn't hold. It's proved that any answers which pass those checks keep these rules:
- Every possible winner comes with acceptable weights that put it first, with `--round` or without. One that "wins at" them is first alone there. One that "at best ties" isn't first alone under any acceptable weights.
- An option is ruled out only when no acceptable weighting lets it win or tie.
- Options are ranked exactly when some weights are acceptable. Otherwise at least one group of contradictory lines is named. A group's lines can't all hold, but could if any one of them were dropped. No line is in two groups, and the lines that aren't named can all hold.
- One option is said to always beat another exactly when it does under every acceptable weighting.
- The reported shift ends at acceptable weights where the rival has caught up with the leader, and some acceptable weights put it ahead of the leader. No smaller shift to acceptable weights puts anyone ahead of the leader. If several rivals could overtake it with equally small shifts, the first in the file is shown.
- If no shift dethrones a leader, it's first, alone or tied, under every acceptable weighting.
- If there's no [current], the weights that stand in are acceptable, and rounding them doesn't change who's first.

It's also checked on every run that a criterion's scale runs in the direction that's recorded for the report.

### Only tested

- **Reading the scorecard is only tested.** That includes what each preference means, which way each criterion counts, which scale goes with which column, and every refusal. The tests type generated scorecards, and compare what was read with what the words mean.
- **Writing the report is only tested.** That includes its opening "Yes" or "No", its other words, its digits, and which value goes in which cell. The tests read back the reports on generated scorecards of three criteria and up to five options, and compare them with a plain model.
- **What scales and `--round` do to a whole report is only tested.** The tests check that other units change nothing but the ends that are shown, and that the answers are those for the exact points typed as scores. They also check that `--round` reaches every row of "Who can win", and changes nothing else.
- **The choice among true answers is only tested.** A winner's lead should be its widest before any rounding, every rival that's named as ruling an option out should be needed, and the stand-in weights should be in the middle. The order of the corners and of options that share a place is only tested too. So are which of several equal scores is shown as an end, and that fractions are in their lowest terms.
- **That the program finishes without a panic is only tested,** which includes that the solver's evidence always passes. So is its speed, on large scorecards and on repeated lines.

## Working on it

Before a change lands, `stet prove --thorough` and `stet test --thorough --scripts` have to pass. [SPEC.md](SPEC.md) is the owner's brief. [NOTES.md](NOTES.md) has the rules that must always hold, and the finer ones that this page leaves out.

src/main.stet calls three modules in turn. src/reader.stet reads the scorecard, with the help of src/reader/. Then src/analysis.stet answers the questions, and src/report.stet writes the report. A module's tests are beside it, those of the whole command are in src/main.tests and src/command/, and the scripts in test/ run the built program.
