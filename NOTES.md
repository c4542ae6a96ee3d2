# Notes

## Open questions about the spec
- **Should whole layouts across stretches be equally likely?** The spec only asks for that within a stretch. Across stretches, the longest span goes first, and picks a stretch in proportion to the places where it could start in the room that's left. That gives short stretches too few spans, so a comparison can find a pattern that isn't there. With 1,000 spans of 10, half the ground in one stretch, half in stretches of 15, and targets on the short ones, pure luck got p ≤ 0.05 in 30 runs out of 100 on ground that was 5% full, 70 at 10%, and all of them at 20%. The alternative is for `compare` to reach each trial by many small random moves from the observed layout. That can give true p-values and needs no retries, but it's slower, and its trials would no longer be those of `shuffle_across`.
- **Should nearly full ground be shuffled across stretches?** Retries are bounded, as the spec says, so a call may fail although the given spans are themselves a layout. A year of 8-hour days with spans of 1 to 4 hours always succeeded at 83% full, and never at 97%. The same alternative would cure that.
- **May a span change tracks?** "Across stretches" is taken to mean any stretch of the ground, on any track. To keep spans on their track, give each track a ground of its own.
- **What if the observed spans overlap each other, or leave the ground?** No new layout can look like that, so a comparison would find a pattern that isn't there. It refuses them. Relocating accepts overlapping spans, and pulls them apart.

## Rules that must always hold
1. Every span comes back, at its own position in the list, with its exact length.
2. No relocated span covers forbidden ground or leaves the allowed stretches, and one that's to stay in its own stretch does.
3. No two relocated spans overlap.
4. Within a stretch, all valid placements are equally likely.
5. A span that's too long for every stretch is named. Running out of retries is a different failure, and retries never exceed their bound.
6. A comparison measures the observed spans and the new layouts in the same way, and counts every layout that it makes.
7. The same input and the same random numbers give the same answer.
8. Once a ground is made, no layout, trial or retry goes through all of its stretches.

## Other rules
- Where several spans are too long or off the ground, the failure names the first.
- Each trial of a comparison gets all the retries. A comparison fails if any trial runs out of retries, since skipping that trial would bias the rest.
- A trial in which no span has a target on its track is left out of the finding on distance, and only that one. The finding is none if the observed spans, or all of the trials, have no distance.
- A finding's `deviation` is 0 just when its trials all give the same value, however large that is.
- A unit that several targets cover counts once in a span's overlap.
- A comparison keeps each trial's totals and not its layout. The same random numbers give the same layouts through `shuffle_within` or `shuffle_across`.
