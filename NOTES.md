# Notes

## Rules that must always hold
1. In every layout and trial, each span comes back at its own position in the list, with its exact length. It lies in an allowed stretch, clear of forbidden ground, and overlaps no other. One that's to stay in its own stretch does.
2. Every layout and trial made with a burst gap has exactly the bursts that were given: the same spans in each, in the same order and as far apart.
3. Within a stretch, all valid placements are equally likely, in a layout or a trial. With a burst gap, those are the ones that keep the bursts.
4. In `place` and the shuffles across stretches, spans of one length have the same chances, wherever they are in the list. So do bursts whose extents are equally long, wherever they lay.
5. A span that's too long for every stretch is named. Running out of retries is a different failure, and retries never exceed their bound.
6. Any valid layout can be compared, with a bounded amount of work. With any burst gap, however large, it can also be listed and shuffled within stretches.
7. A comparison measures the observed spans and the new layouts in the same way, and counts every layout that it makes.
8. When only luck is at work, a comparison gives p ≤ 0.05 no more than one time in twenty in the long run, and likewise at any other level. That holds in both modes, for every finding, and for the worst track, however many tracks there are. Across stretches, luck means that every valid layout of the spans' lengths, over the whole ground, is equally likely. With a burst gap, it means that every layout which keeps the bursts is.
9. No track has more observed overlap than the one that a comparison names as the worst, and the overlap given for it is exactly its own. A tie goes to the lowest track number, and there's no worst track just when no observed span overlaps a target.
10. The same input and the same random numbers give the same answer.
11. Once a ground is made, no layout, trial or retry goes through all of its stretches.

## Other rules
- Without a burst gap, the shuffles accept overlapping spans, and pull them apart. `shuffle_across` also accepts spans that are off the ground.
- In a shuffle across stretches, each burst uses up its extent, and the gap and one unit more, of its stretch's room.
- Giving equal lengths or extents the same chances takes one random number for each after the first, and so none if they all differ.
- A unit that several targets cover counts once in a span's overlap.
- A finding's `deviation` is 0 just when its trials all give the same value, however large that is.
- A comparison keeps each trial's totals and not its layout. Within stretches, the same random numbers give the same layouts through `shuffle_within`, or with a burst gap `shuffle_bursts_within`. Across them, no other call gives those layouts.
