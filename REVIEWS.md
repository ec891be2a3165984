# Reviews

## 2027-01-07, of commit 0b3fc06

Two bugs. In both, a line of [agreed] is misread, and the command gives a confident wrong answer with exit code 0. I found nothing wrong in the arithmetic, the scales or `--round`.

### What I tried
- 3,000 random scorecards of up to 4 criteria and 5 options, with many ties, against a separate model in exact fractions. About half had scales, and each was run with `--round` and without. The exit codes, points, rankings, shifts, winners, rounded rows, matchups and corners all agreed.
- About 90 odd preferences, headings, names and numbers, including lists, `#`, tabs, CRLF, and names with digits, signs or Greek letters.
- Both examples cut short at every character. One was also given twice, joined to the other, through a link and in UTF-16, and its report was piped back in. A full disk gives exit code 3.
- 21 large scorecards, with up to 1,000 options or 40 criteria. All took 13 seconds or less, apart from the three under "Slowness" below.

### Bug 1: a preference about a criterion such as `# of hires` is silently dropped

    [scores]
    agency,speed,# of hires
    Acme,9,2
    Bolt,3,8
    [agreed]
    # of hires >= 60%
    speed >= 60%

**Right answer:** lines 6 and 7 are named as contradictory, with exit code 1, as they are when the criterion is called `No. of hires`. Or else the scorecard is refused. SPEC.md says that contradictory preferences are named before anything is ranked. README.md does say that a lone `#` begins a comment, but the command accepts `# of hires` as a criterion, and prints it under that name throughout the report.

**What it did:** "Would other weights change it? No. Acme leads at the current weights.", with exit code 0 and no sign that line 6 was ignored. It's the same if the heading is in quotes.

Without the last line, Bolt should always beat Acme. The command says that Acme "wins at" 100% speed and 0% `# of hires`, which breaks rule 1 in NOTES.md.

### Bug 2: the number of an item in a list is read as a multiplier

    [scores]
    agency, speed, quality
    Acme, 9, 2
    Bolt, 3, 8
    [agreed]
    1. speed >= 50%
    2. quality >= 60%

**Right answer:** a refusal, or the contradiction that's named when the lines aren't numbered. `2.` isn't among README.md's forms of a number, and nobody who numbers their agreed points means "twice quality" by it.

**What it did:** "Would other weights change it? No. Acme leads at the current weights.", with exit code 0. The second line counted as `quality >= 30%`.

With `1. speed >= 10%` as the first line, Acme should be ruled out. The command says that it "wins at" 70% speed and 30% quality.

### For the owner to decide
Each of these follows the written rules, but could hurt a user.
- **A dash as a bullet is a minus sign.** `- speed <= 40%` allows every weighting, and `- quality >= speed` sets both weights to zero. There's no warning.
- **A forgotten `%` after exactly 1 means 100%.** `speed >= 1` puts all the weight on speed, and only numbers above 1 are refused.
- **The report doesn't say how [agreed] was read.** The corners are the only clue to either bug, or to the two cases above.
- **Some words about direction are ignored.** `cost (lower is beter)`, `cost (lower preferred)` and `cost (minimize)` all count higher as better. So does `cost = from the scores # lower is better`. "How the scores count" does show it.
- **A lone `#` in a name begins a comment, even in quotes.** `"Team # 1"` is refused with "a quote isn't closed". The row `# 1 Staffing,9,9` is left out silently, and a last heading `Avg # of hires` becomes `Avg`.
- **Many rows stay exact under `--round`, with no remark,** as Brightpath's does in examples/agencies.txt. This is the open question in NOTES.md.
- **Slowness,** which you accepted for more than about 15 criteria, gets much worse beyond README.md's example. A ceiling of 6% on each of 18 criteria took about four minutes. A ceiling of 5% on each of 20 leaves one corner, and I stopped it after nine minutes, though the same region written with `=` or `>=` takes under 0.1 seconds. I stopped another after four minutes: 20 criteria, with the first at least as large as each other one, and at most 5.5%.
