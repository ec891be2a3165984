# Notes

## Rules that must always hold
1. Every possible winner comes with weights that we'd accept, that add up to exactly one, and that put it first.
2. An option is ruled out only when no acceptable weighting lets it win or tie.
3. If our preferences contradict each other, we're told which ones, and nothing is ranked. Preferences that can all hold are never called contradictory.
4. When we're told that one option always beats another, no acceptable weighting says otherwise, and no such pair is left out.
5. No smaller shift than the reported one dethrones the leader, and a leader that's called safe can't be overtaken.
6. The corners are exact, and they're all there, once each.
7. The direction that the report gives for a criterion is the one in which its scores were counted.
8. With scales, units don't matter. If a criterion's scores and ends are restated in other units, or one amount is added to them all, nothing in the report changes but the ends that it shows.
9. Points are from 0 to 100, and a better score, in the direction that's reported, never gets fewer.
10. With scales, every answer is as if the exact points had been typed as higher-is-better scores.
11. `--round` changes nothing but the weights in "Who can win", and rule 1 holds for them as they're shown.
12. Nothing multiplies a criterion without a `*` or `×`.
13. A preference about a criterion that was accepted is never taken for a comment.

## Other rules that a user would notice
These are the ones that neither SPEC.md nor README.md gives.

### Reading the scorecard
- Names are compared without regard to case or spacing. Two options or two criteria can't share a name, and a criterion's name needs a letter.
- An option's row that begins with a `#` that doesn't stand alone is refused, even if it's indented. The row of headings may begin with one.
- If the headings only fit the first option's row with some of their comment, as `agency, # of hires, speed` does, they're refused as having a name with a `#`.
- A heading leaves its direction in doubt if it has "low" and "better" in it, or has better, best, good, wins, worse, worst or bad after its first word. The words "higher is better" don't count, and a scale doesn't settle the doubt. Such words are also refused over the options' names, and in a comment after a last heading that has neither remark.
- A scale is refused if it's in neither form, is for an unknown criterion or one that already has a scale, or has equal ends. `worst` and `best` each need a space before their number, so that `worst-5` isn't taken for a negative end. A zero, as an end or as a score, settles nothing about `%`. An empty [scales] is the same as none.

### Which mistake is named
- An odd line break, or a line that's in no known section, is named first. Then come mistakes in [scores], [scales], [agreed] and [current], in that order, wherever those are in the file. Any of them is named even if the preferences are contradictory too.
- In one preference, words that can't be read are named first. Then come a number minus a number, a minus sign that touches two numbers, a missing `%`, a bullet, and a number right before a criterion. If a line with a minus sign that touches two numbers also lacks a `%`, as `quality = 2-3 * speed` does, the refusal says both.
- A refusal about a column's `%` or about a scale names the criterion as well as the line. For a column, that's the first line that differs from its first score that isn't zero. If some criteria have no scale, it's the first of them, and the last line of [scales].

### The report
- Without [current], the average of the corners stands in. If its denominator is above 10,000, it's rounded to hundredths of a percent, scaled to add up to one, and moved to the nearest acceptable weights, unless that would change who's first. The rounding may split a tie below first place.
- Current weights that break the agreement aren't a contradiction. The leader is still the one at those weights, and the shift is measured from them.
- Options that tie at the current weights are all leaders, and each gets its own shift, which may be zero.
- A tie doesn't dethrone the leader: a rival has to be able to get strictly ahead. There's usually no smallest shift that does that, so the report gives the point where they draw level, and a direction in which any further step puts the rival ahead. At the "ahead" row, a third option may be first.
- Where several weights or rivals are equally good to show, a repeated line, or one that every weighting meets, may change which are shown.
- A scale's ends are shown as they were typed, and one from the scores as in the first row that has that value.
- With scales, halves are rounded up in points and totals. Every other number after a `~` follows its exact value, and has halves rounded to even.
- In a list of options, a name that has a comma, a quote or the word "and" is put in quotes, with its own quotes doubled.
- Options that share a place stay in the file's order. Corners are listed by the first criterion's weight, highest first, then by the second's, and so on.
