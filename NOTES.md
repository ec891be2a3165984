# Notes

## Open questions about the spec
- **Which weights make the "current leader"?** The spec has the team enter only scores and what they agree on. They may also enter the weights that they use today. If they don't, the average of the corners stands in for those. If its denominator is above 10,000, it's rounded to hundredths of a percent, scaled to add up to one, and moved to the nearest acceptable weights.
- **What if today's weights break the agreement?** The report names the lines that they break, and still measures the shift from them. Only the agreed preferences can be "contradictory".
- **How is a shift measured?** As the share of all the weight that changes hands: going from 50/50 to 60/40 moves 10%. The shift has to end at acceptable weights.
- **Does a tie dethrone the leader?** No, a rival has to be able to get strictly ahead. There's usually no smallest shift that does that, so the report gives the point where they draw level, and a direction in which any further step puts the rival ahead.
- **Is a high score for cost good or bad?** Higher is better for every criterion, unless its heading says `(lower is better)`. Scores aren't rescaled, since that would change what the weights mean.

## Rules that must always hold
1. Every possible winner comes with weights that we'd accept, that add up to exactly one, and that put it first.
2. An option is ruled out only when no acceptable weighting lets it win or tie.
3. If our preferences contradict each other, we're told which ones, and nothing is ranked. Preferences that can all hold are never called contradictory.
4. When we're told that one option always beats another, no acceptable weighting says otherwise, and no such pair is left out.
5. No smaller shift than the reported one dethrones the leader, and a leader that's called safe can't be overtaken.
6. The corners are exact, and they're all there, once each.
