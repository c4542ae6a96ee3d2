# Notes

## Open questions about the spec
- **May a span change tracks?** "Across stretches" is taken to mean any stretch of the ground, on any track. To keep spans on their track, give each track a ground of its own.
- **How is a stretch chosen?** The spec only asks for equal chances within a stretch. Across stretches, the longest span goes first, and picks a stretch in proportion to the places where it could start in the room that's left. So whole layouts of several spans aren't exactly equally likely, least of all on crowded ground.
- **What if the observed spans overlap each other, or leave the ground?** No new layout can look like that, so a comparison would find a pattern that isn't there. It refuses them. Relocating accepts overlapping spans, and pulls them apart.

## Rules that must always hold
1. Every span comes back, at its own position in the list, with its exact length.
2. No relocated span covers forbidden ground or leaves the allowed stretches, and one that's to stay in its own stretch does.
3. No two relocated spans overlap.
4. Within a stretch, all valid placements are equally likely.
5. A span that's too long for every stretch is named. Running out of retries is a different failure, and retries never exceed their bound.
6. A comparison measures the observed spans and the new layouts in the same way, and counts every layout that it makes.
7. The same input and the same random numbers give the same answer.

## Other rules
- Where several spans are too long or off the ground, the failure names the first.
- Each trial of a comparison gets all the retries. A comparison fails if any trial runs out of retries, since skipping that trial would bias the rest.
- A trial in which no span has a target on its track is left out of the finding on distance, and only that one. The finding is none if the observed spans, or all of the trials, have no distance.
- A unit that several targets cover counts once in a span's overlap.
- A comparison keeps each trial's totals and not its layout. The same random numbers give the same layouts through `shuffle_within` or `shuffle_across`.
