# Would Other Weights Change It

`reweigh` reads a scorecard, and what a team agrees about its weights. It reports who can win, who always beats whom, the smallest shift that dethrones the leader, and the corners of the region of acceptable weights. All its arithmetic is exact.

    stet release -o out/reweigh
    out/reweigh examples/agencies.txt

With no file, it reads standard input. `--round`, before or after the file's name, puts "Who can win" in [whole percents](#whole-percents). It exits with 1 if the preferences are contradictory, with 2 if the scorecard can't be read, and with 3 if the report can't be written.

## The scorecard

This is [examples/agencies.txt](examples/agencies.txt):

    # Outside agencies, scored from 1 to 10.
    [scores]
    agency,     speed, cost, quality
    Northstar,  6,     5,    9
    Brightpath, 9,     7,    7
    Keystone,   4,     10,   6
    Harbor,     5,     7,    7
    Meridian,   5,     4,    8

    [agreed]
    quality >= 2 * speed
    speed >= 10%
    20% <= cost <= 50%

    [current]
    speed = 15%
    cost = 25%
    quality = 60%

- **[scores]** has a row of headings, and a row for each option, separated by commas or by tabs. Put a name in quotes if it has a comma, or if it's an option's and begins with `#`, as `"#1 Staffing"` does. Higher is better, unless a heading ends with `(lower is better)`. If a heading's words leave that in doubt, you're asked to end it with that or with `(higher is better)`. Without [scales], scores are used as they are, so put them all on one scale. In one column, either every score has a `%` or none has, though a zero may be written either way.
- **A criterion's name can't have a `#` that stands alone,** in quotes or not, since a preference about it would be taken for a comment. Write `No. of hires` for `# of hires`. `C#` and `#hires` are good names. After the last heading, such a `#` outside quotes still begins a comment, so `Avg # of hires` there is a criterion called `Avg`.
- **[scales]** is optional, and lets each criterion be [scored in its own units](#scores-in-their-own-units).
- **[agreed]** is optional. Each line compares sums of weights with `>=`, `<=` or `=`, as in `speed + cost <= 60%` or `quality >= cost + 5%`. Write a range as `20% <= cost <= 30%`, since `20%-30%` is refused. So is any minus sign that touches a number on both sides, as in `quality = 1-2 * speed`, so put spaces around one that subtracts. Weights are never negative, and add up to 100%.
- **A multiplier needs its `*` or `×`.** A number right before a criterion is refused anywhere on a line, as in `quality >= 2 speed`, though digits in a criterion's name aren't a number. So a numbered list is refused, as in `1. speed >= 50%`.
- **Each preference needs its own line,** so `speed >= 60%   quality >= 10%` is refused.
- **Take the bullets off a list** that you paste into [agreed]. A preference that begins with a minus sign is refused, as `- speed <= 40%` and `-speed <= 40%` are, unless the sign touches a number, as in `-10% <= speed - quality <= 10%`. So **a bullet that touches a number is read as a minus sign:** `-20% <= cost` allows every weighting. Any other marker that makes good arithmetic is read as that too, as in `1 - speed >= 50%`.
- A preference that repeats another, in the same words or in others, or that every weighting meets, is accepted and costs [next to no time](#size). It's named like any other line, if it's in a contradiction or the current weights break it.
- **[current]** is optional, and has the weights in use today, as percentages or as proportions such as 1, 2 and 4. Without it, weights in the middle of the acceptable ones are used.
- A number may look like `7`, `0.25`, `1/3` or `12.5%`. A `#` that stands alone begins a comment.
- Lines end with LF or CRLF. Anywhere in the file, even in a comment, a line is refused if it has text on both sides of a lone CR, a vertical tab, a form feed, U+0085, U+2028 or U+2029.

## The report

Here is part of [the report on that scorecard](examples/agencies.report). A number after `~` is rounded, and without `--round` every other is exact.

    How the scores count
      speed    higher is better
      cost     higher is better
      quality  higher is better

    Smallest shift that dethrones Northstar
      Move 5% of the weight, and Brightpath draws level.
      Any further step toward the last row puts it ahead of Northstar.

             speed          cost  quality        Northstar  Brightpath
      now    15%            25%   60%            7.55       7.3
      shift  +5%            0%    -5%
      level  20%            25%   55%            7.4        7.4
      ahead  1/6 (~16.67%)  50%   1/3 (~33.33%)  6.5        22/3 (~7.33)

    Who can win
                           speed           cost            quality
      Northstar   wins at  10%             20%             70%
      Brightpath  wins at  5/23 (~21.74%)  8/23 (~34.78%)  10/23 (~43.48%)
      Keystone    wins at  10%             50%             40%

    Who is ruled out
      Harbor    always trails at least one of Northstar and Keystone
      Meridian  always trails Northstar

    Who always beats whom
      Northstar   always beats  Meridian
      Brightpath  always beats  Harbor and Meridian

Check "How the scores count" first, since a heading such as `cost` over prices counts higher as better. A shift's size is the share of all the weight that changes hands. A winner's weights are ones that give it its widest lead. An option that can only share first place is listed with "at best ties".

## Whole percents

`--round` makes "Who can win" easier to read out, with or without scales. It changes nothing else in the report.

Each weight in a row is rounded down to a whole percent. The percents that are left go one each to the weights that lost the most, and to the earlier criterion where two lost the same. So three thirds become `34%`, `33%` and `33%`, and a small weight may become `0%`. A rounded row may not give the widest lead.

**A row stays exact if rounding would make it untrue.** The rounded weights have to meet [agreed], and put the option first alone if it "wins at" them, or level in first place if it "at best ties". In the report above, Brightpath's row would round to 22%, 35% and 43%, which breaks `quality >= 2 * speed`, so it keeps its fractions. Other whole percents may work for such a row, but they aren't looked for.

## Scores in their own units

If a scorecard mixes dollars, days, marks and rates, the largest numbers swamp the rest. A [scales] section, anywhere in the file, turns each score into points. [examples/own_units.txt](examples/own_units.txt) is a whole scorecard with one, and has [its report](examples/own_units.report) beside it.

    [scales]
    fee = worst 25000, best 15000
    quality = from the scores
    cover = from the scores

- Give every criterion a scale, or none. Every answer is then as if you had typed the exact points as higher-is-better scores.
- A score at the worst end is 0 points, at the best end 100, and between them in exact proportion. One beyond an end counts as that end, and is "capped".
- The two ends may come in either order, and have a `%` if their column does. They set the direction: lower is better when best is below worst. The heading needn't say so, but it mustn't say the opposite.
- `from the scores` takes the column's own worst and best, in the heading's direction, so a fee needs `(lower is better)`. If all the scores are equal, each gets 100.

**With `from the scores`, adding an option can reorder the others,** and so can removing one. A new worst or best score moves an end, which changes the other options' points. Give the ends yourself if the list of options may change.

The report shows the ends, and everyone's points:

    How the scores count
      fee      lower is better   0 points at 25000, 100 at 15000
      quality  higher is better  0 points at 5, 100 at 8, from the scores
      cover    higher is better  100 points for all, from the scores

    Points
             fee           quality  cover
      Alder  70            100      100
      Birch  100 (capped)  ~66.67   100
      Cedar  0 (capped)    0        100

With scales, points and totals that aren't exact to two decimals are shown only rounded. Weights and shifts stay exact, and places and ties go by the exact values.

## What's proved, checked and tested

The proofs start from the scorecard once it has been read into numbers, and end at the exact values that the report is made from. **Reading the scorecard and writing the report are only tested.** So "acceptable" below means acceptable under [agreed] as it was read. If a line is misread, or taken for a comment, no proof or check notices. A bullet that touches a number is one such case.

The proofs cover every run that finishes, and don't say that a run does. The main claims are on `analyze`, in src/analysis.stet.

**Proved:**
- No weighting has a negative weight, and each adds up to exactly one.
- The list of corners has every corner once, and nothing else. A corner is an acceptable weighting that's pinned down by its zeros and by the preferences that it only just meets. A preference that holds at every corner holds for all acceptable weights.
- A score with a scale counts as its exact points. One without counts at its exact value, and is subtracted if lower is better.
- Points are from 0 to 100, in exact proportion between the ends, and a score is capped exactly when it's beyond an end. A better score never gets fewer points.
- Restating a score and its two ends in other units, or adding one amount to all three, doesn't change its points, whether it's capped, or which way is better. That the whole report stays the same is only tested.
- `from the scores` takes the worst and the best of a column's scores as its ends. If the scores are all equal, each gets 100.
- The options that are called first under a weighting are exactly those with the highest total. The ranking has every option once, in order, and an option's place is one more than the number that are ahead of it.
- Each weight and total has its exact value, and a shift's size is the share of the weight that changes hands.
- Rounding a row to [whole percents](#whole-percents) follows the rule above, and the percents add up to 100. The row gets them if they're acceptable and keep its win or its tie, and otherwise it stays exact.
- The lines that the current weights are said to break are exactly those that they do break. If the scorecard has current weights, those are the ones that are used.

**Checked on every run.** A solver that isn't proved proposes each answer with its evidence, and the program stops with a panic if the evidence doesn't hold. It's proved that any answers which pass those checks keep these rules:
- Every possible winner comes with acceptable weights that put it first, with `--round` or without. One that "wins at" them is first alone there. One that "at best ties" isn't first alone under any acceptable weights.
- An option is ruled out only when no acceptable weighting lets it win or tie.
- Options are ranked exactly when some weights are acceptable. Otherwise at least one group of contradictory lines is named. A group's lines can't all hold, but could if any one of them were dropped. No line is in two groups, and the lines that aren't named can all hold.
- One option is said to always beat another exactly when it does under every acceptable weighting.
- The reported shift ends at acceptable weights where the rival has caught up with the leader, and some acceptable weights put it ahead of the leader. No smaller shift to acceptable weights puts anyone ahead of the leader. If several rivals could overtake it with equally small shifts, the first in the file is shown.
- If no shift dethrones a leader, it's first, alone or tied, under every acceptable weighting.
- If there's no [current], the weights that stand in are acceptable, and rounding them doesn't change who's first.

It's also checked on every run that a criterion's scale runs in the direction that's recorded for the report.

**Only tested:**
- Reading the scorecard, including which way each criterion counts. Generated preferences, with chains, every comparison, subtraction and lone numbers, are compared with what their words mean. So are generated headings that say which scores are better, and tables in generated layouts. Generated ranges, lone numbers above 1, columns that mix `%`, and options' rows with a `#` in front are checked to be refused, and their harmless neighbors to be read. So are bullets, lists' numbers, multipliers without a `*`, two preferences on a line, odd line breaks, and names with a `#` that stands alone.
- Reading [scales], its refusals, matching each scale to its column, and which of several equal scores is shown as an end. Generated scorecards with scales are typed out, and their printed ends and points are compared with a plain model's. Each report is also compared with the one on the same scorecard in other units, and with the one on its exact points typed as scores.
- Writing the report: its opening "Yes" or "No", its other words, its digits, which value goes in which cell, and a shift's row of changes. Generated scorecards of three criteria and up to five options are typed out, and their reports are read back and checked against the typed words.
- That `--round` reaches every row of "Who can win", and changes nothing else. Generated scorecards are reported with it and without, and the rows are compared with a plain model's.
- That the program finishes without a panic, which includes that the solver's evidence always passes.
- That a winner's lead is its widest before any rounding, that no rival could be left out of those that rule an option out, and that the stand-in weights are in the middle.
- That lines which change nothing cost next to no time.
- The order of the corners and of options that share a place, and that fractions are in their lowest terms.

## Size

There's no fixed limit. A scorecard of 20 options and 6 criteria takes a few hundredths of a second, and 1,000 options with 8 criteria take 20 to 30 seconds, or about 100 with a floor and a ceiling on each. Scales from the scores make the fractions longer, which can add half as much again. Every corner is listed, and their number can grow very fast: a floor and a ceiling on each of 12 criteria can make 5,544, and on each of 16 can make 102,960, which takes about 45 seconds and 300 MB.

A line that repeats another, or that every weighting meets, is left out of the searches that take the most time. So a range on each of 14 criteria takes about 3 seconds, whether the list is pasted once or fifty times. The searches for winners and shifts still use every line, so with 100 options each further copy of a list adds about a twentieth.

With more than about 15 criteria, even a few corners can be slow to find. A ceiling of 6% on each of 18 criteria leaves just 306, but takes about three minutes.
