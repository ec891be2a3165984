# Reviews

## 2027-01-07, of commit 0b3fc06

Two bugs. In both, a line of [agreed] is misread, and the command gives a confident wrong answer with exit code 0. I found nothing wrong in the arithmetic, the scales or `--round`.

### What I tried
- 3,000 random scorecards of up to 4 criteria and 5 options, with many ties, against a separate model in exact fractions. About half had scales, and each was run with `--round` and without. The exit codes, points, rankings, shifts, winners, rounded rows, matchups and corners all agreed.
- About 90 odd preferences, headings, names and numbers, including lists, `#`, tabs, CRLF, and names with digits, signs or Greek letters.
- Both examples cut short at every character. One was also given twice, joined to the other, through a link and in UTF-16, and its report was piped back in. A full disk gives exit code 3.
- 21 large scorecards, with up to 1,000 options or 40 criteria. All took 13 seconds or less, apart from the three under "Slowness" below.

### Bug 1: a preference about a criterion such as `# of hires` is silently dropped

    [scores]
    agency,speed,# of hires
    Acme,9,2
    Bolt,3,8
    [agreed]
    # of hires >= 60%
    speed >= 60%

**Right answer:** lines 6 and 7 are named as contradictory, with exit code 1, as they are when the criterion is called `No. of hires`. Or else the scorecard is refused. SPEC.md says that contradictory preferences are named before anything is ranked. README.md does say that a lone `#` begins a comment, but the command accepts `# of hires` as a criterion, and prints it under that name throughout the report.

**What it did:** "Would other weights change it? No. Acme leads at the current weights.", with exit code 0 and no sign that line 6 was ignored. It's the same if the heading is in quotes.

Without the last line, Bolt should always beat Acme. The command says that Acme "wins at" 100% speed and 0% `# of hires`, which breaks rule 1 in NOTES.md.

### Bug 2: the number of an item in a list is read as a multiplier

    [scores]
    agency, speed, quality
    Acme, 9, 2
    Bolt, 3, 8
    [agreed]
    1. speed >= 50%
    2. quality >= 60%

**Right answer:** a refusal, or the contradiction that's named when the lines aren't numbered. `2.` isn't among README.md's forms of a number, and nobody who numbers their agreed points means "twice quality" by it.

**What it did:** "Would other weights change it? No. Acme leads at the current weights.", with exit code 0. The second line counted as `quality >= 30%`.

With `1. speed >= 10%` as the first line, Acme should be ruled out. The command says that it "wins at" 70% speed and 30% quality.

### For the owner to decide
Each of these follows the written rules, but could hurt a user.
- **A dash as a bullet is a minus sign.** `- speed <= 40%` allows every weighting, and `- quality >= speed` sets both weights to zero. There's no warning.
- **A forgotten `%` after exactly 1 means 100%.** `speed >= 1` puts all the weight on speed, and only numbers above 1 are refused.
- **The report doesn't say how [agreed] was read.** The corners are the only clue to either bug, or to the two cases above.
- **Some words about direction are ignored.** `cost (lower is beter)`, `cost (lower preferred)` and `cost (minimize)` all count higher as better. So does `cost = from the scores # lower is better`. "How the scores count" does show it.
- **A lone `#` in a name begins a comment, even in quotes.** `"Team # 1"` is refused with "a quote isn't closed". The row `# 1 Staffing,9,9` is left out silently, and a last heading `Avg # of hires` becomes `Avg`.
- **Many rows stay exact under `--round`, with no remark,** as Brightpath's does in examples/agencies.txt. This is the open question in NOTES.md.
- **Slowness,** which you accepted for more than about 15 criteria, gets much worse beyond README.md's example. A ceiling of 6% on each of 18 criteria took about four minutes. A ceiling of 5% on each of 20 leaves one corner, and I stopped it after nine minutes, though the same region written with `=` or `>=` takes under 0.1 seconds. I stopped another after four minutes: 20 criteria, with the first at least as large as each other one, and at most 5.5%.

## 2027-01-07, a second review, of commit 0e51f5b

Two more bugs: another way that [agreed] is misread, and minutes of work for lines that change nothing. The code hasn't changed since the review above, so its two bugs are still open.

### What I tried
- 1,500 random scorecards of 5 to 8 criteria, with equalities and repeated lines, against a separate exact solver. Of those, 343 were contradictory, and 446 had current weights that break the agreement. I checked what's only tested: the opening "Yes" or "No", the cells of each shift's table, the widest leads, that no named rival is spare, the stand-in weights and the corners' order. I checked the contradictions and the shifts' sizes too. All agreed, and nothing panicked.
- About 60 large scorecards of up to 15 criteria, which is below the slowness that you accepted. They had ranges, tiers, group totals, limits on every pair, repeated lines, or hundreds of tied leaders.
- About 60 odd lines and tables: preferences that run together, unusual line breaks, quoted cells between tabs, and criteria such as `C++`, `% filled` and `tenure >= 1 year`. I also tried odd arguments, a folder, and a pipe as the file.

### Bug 3: two preferences on one line are read as one that nobody wrote

    [scores]
    agency, speed, quality
    Acme, 9, 2
    Bolt, 3, 8
    [agreed]
    speed >= 60%   quality >= 10%

**Right answer:** a refusal, as there is when a comma, a semicolon or "and" is between the two, and for such a line in [current]. Or else the answer that they get on two lines: "No", with Bolt ruled out. On no fair reading does this line allow speed below 60%.

**What it did:** "Would other weights change it? Yes.", with exit code 0 and no warning. Bolt "wins at" 37.5% speed, which breaks rule 1 in NOTES.md. The line counted as `speed >= 0.6 * quality >= 10%`, though README.md shows no multiplier without a `*`.

With `speed >= 10%   quality >= 20%`, it says that the preferences are contradictory, with exit code 1. Half and half meets both, so that breaks rule 3.

It's the same with a tab between the two, as when two cells are pasted from a spreadsheet. It's also the same with a lone CR, a vertical tab or U+2028, which some editors show as a new line. After a comment, a lone CR or U+2028 makes the next preference vanish.

### Bug 4: lines that change nothing turn seconds into minutes, with only 14 or 15 criteria

Two people's lists of ranges are pasted into [agreed], and they happen to agree. This writes such a scorecard, with 14 criteria and 2 options:

    awk 'BEGIN {
      printf "[scores]\nagency"; for (c = 1; c <= 14; c++) printf ",c%d", c
      printf "\nAcme"; for (c = 1; c <= 14; c++) printf ",%d", c
      printf "\nBolt"; for (c = 1; c <= 14; c++) printf ",8"
      print "\n[agreed]"
      for (copy = 1; copy <= 2; copy++) for (c = 1; c <= 14; c++) print "3% <= c" c " <= 12%"
    }'

**Right answer:** the report in about 2 seconds, which is what it takes with one copy of the list. The region and its 24,024 corners are the same. You accepted slowness only with more than about 15 criteria, and README.md gives 45 seconds for four times as many corners.

**What it did:** the release build printed the same report, byte for byte, after 243 seconds.

Writing down that the weights add up to 100% does it too. With 15 criteria, each from 3% to 11% and listed once, it takes 8 seconds. Adding the line `c1 + c2 + … + c15 = 100%`, written out in full, makes that 123 seconds, for the same report.

### For the owner to decide
- **A mark written as `9/10` is 0.9.** In a column where another option has a plain `3`, the 3 wins, with no warning, though a column that mixes `%` is refused. Under `worst 1, best 10`, both `9/10` and `3/10` get "0 (capped)".
- **"No criterion counts more than twice another" is slow with 14 criteria.** Written for every pair, it has 16,382 corners and took about three minutes. With 12 criteria it takes 2 seconds.
