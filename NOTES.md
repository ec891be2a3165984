# Notes

## Rules that must always hold
1. Every possible winner comes with weights that we'd accept, that add up to exactly one, and that put it first.
2. An option is ruled out only when no acceptable weighting lets it win or tie.
3. If our preferences contradict each other, we're told which ones, and nothing is ranked. Preferences that can all hold are never called contradictory.
4. When we're told that one option always beats another, no acceptable weighting says otherwise, and no such pair is left out.
5. No smaller shift than the reported one dethrones the leader, and a leader that's called safe can't be overtaken.
6. The corners are exact, and they're all there, once each.
7. The direction that the report gives for a criterion is the one in which its scores were counted.
8. With scales, units don't matter. If a criterion's scores and ends are restated in other units, or one amount is added to them all, nothing in the report changes but the ends that it shows.
9. Points are from 0 to 100, and a better score, in the direction that's reported, never gets fewer.
10. With scales, every answer is as if the exact points had been typed as higher-is-better scores.
11. `--round` changes nothing but the weights in "Who can win", and rule 1 holds for them as they're shown.
12. Nothing multiplies a criterion without a `*` or `×`.
13. A preference about a criterion that was accepted is never taken for a comment.

## Other rules that a user would notice
- The current leader is the one at the weights in [current]. Without those, the average of the corners stands in. If its denominator is above 10,000, it's rounded to hundredths of a percent, scaled to add up to one, and moved to the nearest acceptable weights, unless that would change who's first. The rounding may split a tie below first place.
- If the current weights break the agreement, the report names the lines that they break, and still measures the shift from them. Only the agreed preferences can be "contradictory".
- A shift is measured as the share of all the weight that changes hands: going from 50/50 to 60/40 moves 10%. It has to end at acceptable weights.
- A tie doesn't dethrone the leader: a rival has to be able to get strictly ahead. There's usually no smallest shift that does that, so the report gives the point where they draw level, and a direction in which any further step puts the rival ahead.
- Higher is better for every criterion, even cost, unless its heading says `(lower is better)` or its scale's best end is below its worst. Without [scales], scores aren't rescaled, since that would change what the weights mean.
- Names are compared without regard to case or spacing. Two options or two criteria can't share a name, and a criterion's name needs a letter.
- An option's row that begins with a `#` that doesn't stand alone is refused, even if it's indented. The row of headings may begin with one.
- A `#` that stands alone after the start of the last heading, outside quotes, begins a comment, so `Avg # of hires` there is a criterion called `Avg`. But if the headings only fit the first option's row with some of their comment, as `agency, # of hires, speed` does, it's refused as a name with a `#`.
- Without [scales], scores under `(lower is better)` are subtracted, so totals can be negative.
- A heading that may be saying that low scores are better is refused, unless it ends with exactly `(lower is better)` or `(higher is better)`. That's one with "low" and "better" in it, or with better, best, good, wins, worse, worst or bad after its first word. The words "higher is better" don't count, and a scale doesn't settle the doubt.
- Such words are also refused over the options' names, and in a comment after a last heading that has neither remark.
- Every report that ranks has "How the scores count" between its opening two lines and "Current weights", with a row for each criterion in the file's order. With scales, each row gives its ends too, and "Points" comes next. The report on contradictory preferences has neither.
- A scale's ends are shown as they were typed, and one from the scores as in the first row that has that value. A score that's exactly at an end isn't capped.
- With scales, points and totals that aren't exact to two decimals are shown only rounded, with halves rounded up. Places and ties go by the exact values, so two totals that look the same may have different places. Every other rounded number follows its exact value, and has halves rounded to even.
- With `--round`, each weight in a row of "Who can win" is rounded down to a whole percent. The percents that are left go one each to the weights that lost the most, and to the earlier criterion where two lost the same.
- A row is rounded only if the rounded weights are acceptable and its words stay true: "wins at" needs the option first alone, and "at best ties" needs it to share first place. Otherwise that whole row is as it is without `--round`, with no remark, and the other rows are still rounded. No other whole percents are looked for.
- A percentage is always hundredths, so a score of `85%` is 0.85.
- In one column of [scores], every score has a `%` or none has. A zero may be written either way, and settles nothing. The refusal names the criterion, and the first line that differs from the column's first score that isn't zero. Different columns may differ.
- A scale is refused if it's in neither form, is for an unknown criterion or one that already has a scale, has equal ends, or has ends that go against its heading's `(lower is better)` or `(higher is better)`. So are ends that differ about `%` from each other or from their column, where a zero again settles nothing. The refusal names the line and the criterion, even if the preferences are contradictory too.
- If only some criteria have a scale, the refusal names the first without one, and the last scale line. An empty [scales] is the same as none.
- In a scale, `worst` and `best` each need a space before their number, so that `worst-5` isn't taken for a negative end.
- A list's marker, or a second preference on a line, that makes good arithmetic is read as it's written, as in `1 - speed >= 50%` and `2. * quality >= 60%`.
- `<` and `>` are refused, since a region without its edges has no corners.
- A number that stands alone, a minus sign and another number that stands alone are refused as a range, as in `cost = 20%-30%`. If the line also lacks a `%`, it's the range that's named.
- A minus sign that touches a number on both sides is refused as a range too, even if they're multipliers, as in `quality = 1-2 * speed`. A space on either side makes it a subtraction, and digits in a criterion's name aren't a number. If such a line also lacks a `%`, as `quality = 2-3 * speed` does, the refusal says both.
- `cost <= 40` is refused as a missing `%`. That goes for any number that stands alone, has no `%`, and is above 1, whatever the multipliers on its line. So `3 * cost <= 2` has to be written as `cost <= 2/3`.
- A line that merely allows every weighting, such as `cost <= 1`, gets no warning, and nor does a repeat. Where several weights or rivals are equally good to show, such a line may change which are shown.
- A bullet, or a number that's right before a criterion, is named only if its line has no other mistake. A line with an odd line break inside is named before any mistake in the sections' contents, even on an earlier line.
- Every criterion needs a weight in [current]. If any has a `%`, they have to add up to exactly 100%.
- Separate contradictions are all named in one run, and no line is named twice. So where two share a line, mending one may uncover the other.
- Options that tie at the current weights are all leaders, and each gets its own shift, which may be zero.
- If several rivals need equally small shifts, the first in the file is shown.
- The rival in a shift is ahead of the leader at the "ahead" row, but a third option may be first there.
- In a list of options, a name that has a comma, a quote or the word "and" is put in quotes, with its own quotes doubled.
- In the ranking, options with the same total share a place, and stay in the file's order.
- Corners are listed by the first criterion's weight, highest first, then by the second's, and so on.
