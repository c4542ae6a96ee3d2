# Reviews
Each review describes the package, and quotes README.md, as they were at its commit. The bugs in the first two have since been fixed, and README.md gives the limit that remains on tight ground.

## 2027-01-08, at 53473a8
One bug. A stretch or span a..b leaves out b. Comparisons used `random.new(1)` and 999 trials unless it says otherwise, and seeds 2 and 3 told the same story.

### Bug: across stretches, a few long spans among many short ones get wrong findings, though there's room to move
README.md says that where spans have room to move, the findings are close to those over all valid layouts. Its limit on tight ground doesn't apply to these cases, and its other limit only moves `expected` "a little".

The right answers below are counted exactly. A span of one unit can take any free unit, so the short spans don't change the long ones' chances.

**A. A real pattern is missed, on ground that's 9% full.** Tracks 0 to 9 each allow 0..1,000,000, and the target is all of track 0. Track 0 has the spans 0..450,000 and 450,000..900,000. There's also a span of one unit at each free multiple of 2,000 on every track, which makes 4,550. Call `compare` with `:across_stretches`.

| | Right | The program |
|-|-|-|
| `overlap.expected` and `worst_track.expected` | 90,455, a tenth of all the spans' units, since the ten stretches are alike | 900,049.8 |
| `overlap.deviation` | about 180,000 | 6.8 |
| `overlap.p_high()` | about 0.001, as both long spans are on track 0 in 0.037% of layouts | 0.498 |
| `worst_track.p_high()` | under 0.005, as they share a track in 0.37% | 0.498 |

- Without the short spans it's right: both p-values are 0.001. With 9,999 trials it's no better.
- `compare_bursts` does the same. With a gap of 10, and each long span ending 1,000 sooner, it expects 898,051 where 90,255 is right, and gives p = 0.584.
- So does less regular input. Ten servers had 30 days in minutes, each with a daily two-hour window. Server 0 had outages of 10, 10 and 5 days, and 4,000 random ones of 1 to 5 minutes lay over the fleet. The worst track's `expected` was 3,018, where about 400 is right, and its p-value was 0.146. With only 500 short outages, it was 0.001.

**B. A layout that luck explains is called a pattern, on ground that's 30% full.** Tracks 0 and 1 each allow 0..1,000,000, and the target is all of track 0. Each has the span 0..300,000. Spans of one unit start at 300,000 + 200i, for i from 0: 3,150 on track 0, and 2,850 on track 1. Call `compare` with `:across_stretches`.

| | Right | The program |
|-|-|-|
| `overlap.p_high()` | 0.123, as both long spans are on track 0 in 12.3% of layouts | 0.001, and 0.0001 with 9,999 trials |
| `worst_track.p_high()` | 0.246 | the same |
| `overlap.deviation` | about 148,000 | 38 |

README.md only allows for p-values that are too large. This case doesn't show too many false alarms in the long run, which is rule 9 in NOTES.md.

### Named gaps, for the owner to decide
- **A busy track hides a quiet one** (the open question in NOTES.md). Tracks 0 and 1 allow 0..1000. Track 0 has the span 0..500, and the targets 600..900 and 990..1000. On track 1, the span and the target are both 0..10. Within stretches, with 9,999 trials, track 1 is named with p = 0.78, though its own chance is 1/991 and track 0 has no observed overlap. So it isn't looked into. The ticket's words would give about 0.001, but would break rule 9.
- **One full stretch can make the rest of the ground act as if it were tight.** A span fills track 0's stretch 0..10^10. Track 1's stretch 0..1,000,000 is empty. Track 2 has 1,000 stretches 20i..20i+5, the target 0..20,000 and the span 0..5. Across stretches, the overlap's exact high p-value is 0.001. Three seeds gave 0.88, 0.79 and 0.41, or at most 0.004 without track 0. Nothing in the result tells a user that the limit on tight ground has been met.
- **Retries run out on ground that's 92% full.** Twenty stretches of 480 units each hold spans of 180, 130 and 130. `shuffle_across` fails with `RetriesExhausted`, though the spans that it was given are a layout.

### Tried, with nothing found
- 1,500 small random grounds against a separate model that lists every layout, with 20,000 trials each. That covered every finding and the worst track, in both modes, with no gap and gaps from 0 to the largest. They had forbidden ground, touching stretches, overlapping targets, ties, and the lowest and highest track numbers.
- No ground, no spans, and the order of the failures, in the shuffles and both comparisons.
- 300,000 spans in five shapes, including full stretches, all different lengths, and the longest stretches. A shuffle took under a second, and five trials took at most 7.5 seconds.
- 28 comparisons against the build from before the worst track. The old findings were the same, and they took at most a quarter longer, once two noisy timings had been repeated.
- README.md's three examples.

## 2027-01-08, second review, at 21be239
Two bugs, of which the second is small. No code has changed since the review above, so its bug is still open. The conventions are the same.

### Bug: on tight ground, p-values across stretches can be far too small, and can point the wrong way
README.md says in bold that on ground so tight that spans can hardly trade stretches, "p-values may be too large, but never too small". So a user would trust a small one there. It also says that `expected` leans toward the observed value. Both fail here, with as few as four spans. The bug above needs thousands, on ground with room to move.

**A. An even chance is called a pattern, on ground that's 85% full.** Tracks 0 and 1 each allow 0..480. Track 0 has the spans 0..170 and 170..340, and the target 0..340. Track 1 has the spans 0..320 and 320..480. Call `compare` with `:across_stretches`.

There are 80,088 valid layouts. In half of them the 320 and the 160 fill track 0, which overlaps by 340, as the observed layout does.

| | Right | The program |
|-|-|-|
| `overlap.p_high()` and `worst_track.p_high()` | 0.500, from 40,048 layouts | 0.001, and about 0.0001 with 99,999 trials |
| `overlap.expected` and `worst_track.expected` | 293.3 | 248.7, which is further from the observed 340 |

**B. An overlap that's unusually low is called unusually high.** Tracks 0 to 99 each allow 0..480. Tracks 0 to 49 each have the spans 30..200 and 230..400, and the target 0..340. The others each have the spans 0..320 and 320..480. The observed overlap is 14,000. Any 50 tracks are equally likely to be the full ones, and the right answers are worked out exactly from that.

| | Right | The program |
|-|-|-|
| `overlap.expected` | 14,666.7 | 12,332.7 |
| `overlap.p_high()` | 0.989 | 0.001, and 0.0001 with 9,999 trials |
| `overlap.p_low()` | 0.011 | 1 |

Rule 9 in NOTES.md held on A's ground: of 2,000 lucky layouts, at most 50 got p ≤ 0.05 on any one finding, against the target 0..140. If the owner meant only that by "never too small", README.md promises too much. What it says of `expected` is wrong either way.

### Bug: a very large `retries` panics
On the ground 0..100, `place(ground, [5], edit rng, retries: n)` should return a span at its first attempt. README.md says that the calls only panic in the cases that it lists, and for `retries` that's a negative number. With n = `Int.max_value()`, as a caller might write for "keep trying", it compiles, and then panics at the call with "not a valid Size". So do `shuffle_across` and `shuffle_bursts_across`. For `place`, 2^56 works, and 2^56 + 1 panics.

### Named gaps, for the owner to decide
- **A burst ends with its stretch, so one incident can still count many times.** I used the year and the weekly windows of test/known_answers.stet, with 8 incidents placed by luck, a gap of 60 and 199 trials. At most about 20 of 400 such years should get a high p-value of 0.05 or less for overlap. README.md's advice on choosing the gap was followed, and warns of neither case.
  - Each incident took ten servers down together for 20 minutes. Within stretches, 107 years got one.
  - Each incident was 8 one-minute outages, 50 minutes apart, on one server. Across stretches, 13 years got one when the year was one stretch, 21 when it was given as days that touch, and 88 as hours.
- **The finding on distance loses most of its trials when few tracks have a target.** Tracks 0 to 99 allow 0..100,000. Track 0 has the target 100..130, and the only span, 130..140. Luck would put it that near about 4 times in a million. Across stretches, three seeds kept 7, 11 and 3 of the 999 trials, and gave a `distance.p_low()` of 0.125, 0.083 and 0.25. Within stretches it's 0.001.
- **A `Source` is asked for numbers below 2^53, however small the ground,** when comparing across stretches, and README.md doesn't say so. One that takes 32 random bits modulo n is then unfair, and nothing reports it. Tracks 0 and 1 allow 0..10, and track 0 has the target 0..10 and the spans 0..5 and 5..10. With 9,999 trials, that source gave a high p-value of 0.255 for overlap, where 0.026 is right.
- **Spans of the same length get different chances by their order.** README.md says that whole layouts aren't equally likely, but not this. With stretches of 480 and 300 units and two spans of 300, `place` and `shuffle_across` put the first in the longer stretch 9,945 times in 10,000, where half would be fair. `shuffle_bursts_across` favors the one on the lower track just as much.
- **Retries also run out on ground that's only 60% full,** where NOTES.md says "nearly full". Ten stretches of 480 each hold two spans of 240, and 90 stretches of 450 each hold one of 250. `shuffle_across` fails with `RetriesExhausted`, even with 100,000 retries. Giving up can be slow too: `place` took 13 seconds on 100,001 spans of 10 in 100,000 stretches of 19, and 103 seconds on five times as many.

### Tried, with nothing else found
- 800 grounds of up to 1,200 unequal stretches, with up to 400 equal spans of 1 to 10^15 units, with and without a gap, against exact counts. Every mean of hits was close. Five deviations were too large after a very unusual start, as README.md allows.
- 4,000 grounds with up to 9 unequal spans, against exact counts. The expected overlap was only off in seven, all of them at least 83% full. Those led to the first bug.
- One long span among 500 to 80,000 short ones, all starting in one of two equal stretches. The expected overlap was right.
- Rule 9, for every finding and the worst track, on 10,000 layouts drawn with exactly equal chances on five grounds.
- The spread of `random.Rng`'s layouts on a stretch of 3 × 2^61 units, and on ground with more places than an Int can count.
- A million nested or repeated spans through `Ground`, `merge` and `measure`, in under a second. Also 20,000 tracks with widely spaced numbers, and from 1 to 10 million trials.
- All of this ran in a separate program that got the package by `stet add`, mostly through a `Source` of its own.
