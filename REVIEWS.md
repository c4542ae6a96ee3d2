# Reviews

## 2027-01-08, at 53473a8
One bug. A stretch or span a..b leaves out b. Comparisons used `random.new(1)` and 999 trials unless it says otherwise, and seeds 2 and 3 told the same story.

### Bug: across stretches, a few long spans among many short ones get wrong findings, though there's room to move
README.md says that where spans have room to move, the findings are close to those over all valid layouts. Its limit on tight ground doesn't apply to these cases, and its other limit only moves `expected` "a little".

The right answers below are counted exactly. A span of one unit can take any free unit, so the short spans don't change the long ones' chances.

**A. A real pattern is missed, on ground that's 9% full.** Tracks 0 to 9 each allow 0..1,000,000, and the target is all of track 0. Track 0 has the spans 0..450,000 and 450,000..900,000. There's also a span of one unit at each free multiple of 2,000 on every track, which makes 4,550. Call `compare` with `:across_stretches`.

| | Right | The program |
|-|-|-|
| `overlap.expected` and `worst_track.expected` | 90,455, a tenth of all the spans' units, since the ten stretches are alike | 900,049.8 |
| `overlap.deviation` | about 180,000 | 6.8 |
| `overlap.p_high()` | about 0.001, as both long spans are on track 0 in 0.037% of layouts | 0.498 |
| `worst_track.p_high()` | under 0.005, as they share a track in 0.37% | 0.498 |

- Without the short spans it's right: both p-values are 0.001. With 9,999 trials it's no better.
- `compare_bursts` does the same. With a gap of 10, and each long span ending 1,000 sooner, it expects 898,051 where 90,255 is right, and gives p = 0.584.
- So does less regular input. Ten servers had 30 days in minutes, each with a daily two-hour window. Server 0 had outages of 10, 10 and 5 days, and 4,000 random ones of 1 to 5 minutes lay over the fleet. The worst track's `expected` was 3,018, where about 400 is right, and its p-value was 0.146. With only 500 short outages, it was 0.001.

**B. A layout that luck explains is called a pattern, on ground that's 30% full.** Tracks 0 and 1 each allow 0..1,000,000, and the target is all of track 0. Each has the span 0..300,000. Spans of one unit start at 300,000 + 200i, for i from 0: 3,150 on track 0, and 2,850 on track 1. Call `compare` with `:across_stretches`.

| | Right | The program |
|-|-|-|
| `overlap.p_high()` | 0.123, as both long spans are on track 0 in 12.3% of layouts | 0.001, and 0.0001 with 9,999 trials |
| `worst_track.p_high()` | 0.246 | the same |
| `overlap.deviation` | about 148,000 | 38 |

README.md only allows for p-values that are too large. This case doesn't show too many false alarms in the long run, which is rule 9 in NOTES.md.

### Named gaps, for the owner to decide
- **A busy track hides a quiet one** (the open question in NOTES.md). Tracks 0 and 1 allow 0..1000. Track 0 has the span 0..500, and the targets 600..900 and 990..1000. On track 1, the span and the target are both 0..10. Within stretches, with 9,999 trials, track 1 is named with p = 0.78, though its own chance is 1/991 and track 0 has no observed overlap. So it isn't looked into. The ticket's words would give about 0.001, but would break rule 9.
- **One full stretch can make the rest of the ground act as if it were tight.** A span fills track 0's stretch 0..10^10. Track 1's stretch 0..1,000,000 is empty. Track 2 has 1,000 stretches 20i..20i+5, the target 0..20,000 and the span 0..5. Across stretches, the overlap's exact high p-value is 0.001. Three seeds gave 0.88, 0.79 and 0.41, or at most 0.004 without track 0. Nothing in the result tells a user that the limit on tight ground has been met.
- **Retries run out on ground that's 92% full.** Twenty stretches of 480 units each hold spans of 180, 130 and 130. `shuffle_across` fails with `RetriesExhausted`, though the spans that it was given are a layout.

### Tried, with nothing found
- 1,500 small random grounds against a separate model that lists every layout, with 20,000 trials each. That covered every finding and the worst track, in both modes, with no gap and gaps from 0 to the largest. They had forbidden ground, touching stretches, overlapping targets, ties, and the lowest and highest track numbers.
- No ground, no spans, and the order of the failures, in the shuffles and both comparisons.
- 300,000 spans in five shapes, including full stretches, all different lengths, and the longest stretches. A shuffle took under a second, and five trials took at most 7.5 seconds.
- 28 comparisons against the build from before the worst track. The old findings were the same, and they took at most a quarter longer, once two noisy timings had been repeated.
- README.md's three examples.
