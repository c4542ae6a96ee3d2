# Notes

## Open questions about the spec
**Was track 1 meant to be a target too, in case 2 of the ticket on five faults?** That case has one target, all of track 0, and gives the worst track a p-value of 0.246. That's the chance that the two long spans share either track. But track 1 has no target, so it never has any overlap, and the exact answer is the overlap's own 0.123. The package gives about that, and about 0.246 if both tracks are targets. test/long_spans.stet has both.

## Rules that must always hold
1. Every span comes back, at its own position in the list, with its exact length.
2. No relocated span covers forbidden ground or leaves the allowed stretches, and one that's to stay in its own stretch does.
3. No two relocated spans overlap.
4. Within a stretch, all valid placements are equally likely. With a burst gap, those are the ones that keep the bursts. This and the rules above go for every trial of a comparison too.
5. A span that's too long for every stretch is named. Running out of retries is a different failure, and retries never exceed their bound.
6. A comparison measures the observed spans and the new layouts in the same way, and counts every layout that it makes.
7. The same input and the same random numbers give the same answer.
8. Once a ground is made, no layout, trial or retry goes through all of its stretches.
9. When only luck is at work, a comparison gives p ≤ 0.05 no more than one time in twenty in the long run, and likewise at any other level. Across stretches, luck means that every valid layout of the spans' lengths, over the whole ground, is equally likely. With a burst gap, it means that every layout which keeps the bursts is, and the rule holds for every finding, in both modes. It holds for the worst track too, however many tracks there are.
10. Any valid layout can be compared, with a bounded amount of work. With any burst gap, however large, it can also be listed and shuffled within stretches.
11. Every layout and trial made with a burst gap has exactly the bursts that were given: the same spans in each, with the same lengths, order and spacing, clear of forbidden ground.
12. No track has more observed overlap than the one that a comparison names as the worst, and the overlap given for it is exactly its own. A tie goes to the lowest track number, and there's no worst track just when no observed span overlaps a target.
13. Naming the worst track uses no random numbers, and changes no other part of a comparison, nor its failures.
14. In `place` and the shuffles across stretches, spans of one length have the same chances, wherever they are in the list. So do bursts whose extents are equally long, wherever they lay.

## Other rules
- Across stretches, a span may change tracks. To keep spans on their track, give each track a ground of its own.
- `place` and the shuffles across stretches may run out of retries on nearly full ground, even if the given spans are themselves a layout. The room that bursts must leave between them counts toward filling it.
- In a shuffle across stretches, the burst with the longest extent picks first. Each uses up its extent, and the gap and one unit more, of its stretch's room.
- Giving equal lengths or extents the same chances takes one random number for each after the first, and so none if they all differ.
- A comparison refuses observed spans that overlap or leave the ground. Without a burst gap, the shuffles accept overlapping spans, and pull them apart.
- Where several spans are too long or off the ground, the failure names the first.
- A trial in which no span has a target on its track is left out of the finding on distance, and only that one. The finding is none if the observed spans, or all of the trials, have no distance.
- A finding's `deviation` is 0 just when its trials all give the same value, however large that is.
- A unit that several targets cover counts once in a span's overlap.
- A comparison keeps each trial's totals and not its layout. Within stretches, the same random numbers give the same layouts through `shuffle_within`, or with a burst gap `shuffle_bursts_within`. Across them, no other call gives those layouts.
- A comparison is limited to 2^32 spans. With more, comparing mean distances may overflow, which is a panic.
