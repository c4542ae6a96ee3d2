# scatter
A Stet package that places spans at random along integer tracks, clear of forbidden ground and of each other. Use it to generate layouts, or to ask whether two sets of spans coincide more than luck would explain.

Add it to your program with `stet add DIR you/scatter`, where DIR is this folder.

```stet
import random
import you/scatter { Ground, Span }

fn main() {
  // Track 0 runs from 0 up to 1000, and nothing may lie from 400 up to 500.
  ground = Ground([Span(0, 0, 1000)], forbidden: [Span(0, 400, 500)])
  var rng = random.new(1)

  // Generate a layout.
  for span in scatter.place(ground, [50, 120, 8], edit rng) {
    Console.print("{span.start}..{span.end}")
  }

  // Do outages coincide with maintenance windows?
  outages = [Span(0, 105, 120), Span(0, 610, 640), Span(0, 890, 905)]
  windows = [Span(0, 100, 130), Span(0, 600, 630), Span(0, 900, 930)]
  found = scatter.compare(ground, outages, windows, :within_stretch, edit rng)
  Console.print("overlap {found.overlap.observed}, p = {found.overlap.p_high()}")
}
```

demo/main.stet is a longer example, which draws its layouts. Build it with `stet build demo/main.stet -o tmp/demo`, and run `tmp/demo`.

## Calls
| Call | What it returns |
|-|-|
| `Span(track, start, end)` | The units from `start` up to, but not including, `end`. A track is any Int. It fails with `InvalidSpan` unless `-2^62 < start < end < 2^62`. |
| `Ground(allowed, forbidden)` | The stretches where spans may lie, which `stretches()` lists. Allowed stretches that overlap are joined. Those that only touch stay apart, and no span crosses from one to the next. |
| `place(ground, lengths, edit rng)` | A span for each length, in any stretch. `Length.of(n)` checks that a number is at least 1. |
| `shuffle_within(ground, spans, edit rng)` | The spans, each moved within its own stretch. |
| `shuffle_across(ground, spans, edit rng)` | The spans, each moved to any stretch, on any track. |
| `measure(spans, targets)` | For each span, its `overlap` with the targets, and its `distance` from the nearest one on its track, if there is one. Spans that overlap or touch are 0 apart. |
| `compare(ground, spans, targets, mode, edit rng)` | How the spans meet the targets, beside how they do in 999 random layouts, or as many as `trials` says, and [the worst track](#the-worst-track). The mode is `:within_stretch` or `:across_stretches`. |
| `merge(spans)` | The spans in order, with those that overlap joined. |
| `list_bursts(ground, spans, gap)` | The [bursts](#bursts), by track and then by start. Each is its spans' positions in your list, in order of start. |
| `shuffle_bursts_within(ground, spans, gap, edit rng)` | The spans, with each burst moved as one piece within its own stretch. |
| `shuffle_bursts_across(ground, spans, gap, edit rng)` | The spans, with each burst moved as one piece to any stretch, on any track. |
| `compare_bursts(ground, spans, gap, targets, mode, edit rng)` | A comparison whose trials move each burst as one piece, with the number of bursts and a fourth finding. |

A layout lists its spans in the order that you gave them. In place of a `random.Rng`, you can pass a type of your own that's a `scatter.Source`, whose `below(n)` returns a fair number from 0 to `n - 1`. **It must be fair for any `n`, however small the ground.** A source with only 32 random bits gives wrong p-values, with no warning.

Across stretches, a span may change tracks. To keep spans on their track, give each track a ground of its own.

In `place` and `shuffle_across`, the longest span goes first, and picks a stretch in proportion to the places where it could start in the room that's left. Spans of one length have the same chances, wherever they are in your list. If a span finds no room, they all start again, up to 100 times, or as many as `retries` says, which may be any Int from 0 up. Within each stretch all placements are then equally likely, but **whole layouts aren't**. Stretches that can only hold a span or two get less than their share, and more so as the ground fills. So these layouts are no baseline for a test of your own. Use `compare` for that.

**With awkward lengths, retries can run out on ground that's only 60% full,** even if the spans that you gave are themselves a layout. Say that ten stretches of 480 each hold two spans of 240, and 90 stretches of 450 each hold one of 250. `shuffle_across` then fails, even with 100,000 retries. Each attempt can take as long as a layout does, so giving up can be slow too.

## Reading a comparison
It has a finding for each of `overlap` (units), `hits` (spans that overlap a target) and `distance` (the mean, over spans whose track has a target). A finding has the `observed` value, and the mean (`expected`) and `deviation` of the trials. A small `p_high()` says that the value is higher than chance would give, and a small `p_low()` that it's lower. So spans that follow the targets have a small `overlap.p_high()` or `distance.p_low()`.

Each p-value is one-sided, and is (1 + the trials that were at least as extreme) / (1 + the trials). Choose the one that you'll use before you look. The trials treat spans as unrelated to each other, so spans that come in bursts can look more significant than they are. Use `compare_bursts` for those.

The finding on distance leaves out any trial in which no span has a target on its track, and is none if the observed spans, or all of the trials, have no distance. **So across stretches, it keeps few trials when few tracks have a target, and its p-value can't be small.** With one span on 100 alike tracks, of which one has a target, it keeps about 10 of the 999. The other findings keep them all.

Luck means that every valid layout of the spans' lengths is equally likely: with each span in its own stretch for `:within_stretch`, and over the whole ground, on any track, for `:across_stretches`. If the observed layout came by such luck, a p-value is 0.05 or less at most one time in twenty, and likewise at any other level. That holds on any ground, and with any number of trials.

Across stretches, the trials lie on a walk from the observed layout, in which spans trade stretches at random (src/walk.stet). Two stretches also exchange all their spans, if each has room, about as often as luck would. The trials aren't independent of each other. Where spans have room to move, the findings are still close to those over all valid layouts, however their lengths are mixed. There are two limits:
- **On ground so tight that spans can hardly trade stretches, findings can be off in either direction, and only the rate of false alarms is promised.** The trials then miss some layouts, and nothing in the result says so. Say that track 0 allows 0..480 and has the spans 0..170 and 170..340, on the target 0..340. Spans of 320, 160 and 500 fill track 1. The overlap's `p_high()` is about 0.001, where 0.98 is right: in most layouts the 320 and the 160 fill track 0, and no trial moves just those two there. Full stretches that are most of the ground can also slow the trades among the rest.
- **A layout that's extremely unusual can leave a trace in the trials next to it,** if many trades are refused. That makes `deviation` too large, and moves `expected` a little toward the observed value. More trials lessen it.

## The worst track
A comparison's `worst_track` is the one whose observed spans overlap the targets by the most units. A tie goes to the lowest track number, and it's none if no observed span overlaps a target. With a burst gap, it's in `found.spans.worst_track`.

```stet
import random
import you/scatter { Ground, Span }

fn main() {
  // Each of three servers has the same two windows.
  ground = Ground(List.filled_by(3, server => Span(server, 0, 1000)))
  windows = [0, 1, 2].flat_map(server => [Span(server, 100, 130), Span(server, 600, 630)])
  outages = [Span(0, 120, 140), Span(1, 400, 450), Span(2, 105, 125), Span(2, 600, 625)]
  var rng = random.new(1)

  found = scatter.compare(ground, outages, windows, :within_stretch, edit rng)
  if found.worst_track is some(worst) {
    // Server 2 overlaps by 45 units, where luck would give it about 3.
    Console.print("server {worst.track}: {worst.overlap}, against {worst.expected.to_fixed(1)}")
    if worst.p_high() <= 0.05 { Console.print("have it looked into") }
  }
}
```

| Part | Meaning |
|-|-|
| `track` | Its number. |
| `overlap` | Its observed overlap, as an exact Int. |
| `expected` | The mean of its own overlap over the trials. In a trial, that's the overlap of whichever spans then lie on it, or 0 if none do. |
| `p_high()` | (1 + `as_high`) / (1 + `trials`), where `as_high` counts the trials in which **any track** had at least that overlap. |

**The p-value already allows for the track having been picked as the worst,** so read it as you do the others, with no correction for the number of tracks. If only luck is at work, it's 0.05 or less at most one time in twenty, however large the fleet. Counting only that track's own trials wouldn't give that: among 20 alike servers, it flagged an innocent one in up to half of the runs.
- Go by the p-value, and not by how far `overlap` is above `expected`. The worst of many tracks is usually well above its own mean, even by luck.
- A large p-value doesn't clear a track. If a busier one often gets as many units by luck, it hides a quiet one whose overlap is unusual for its size. To test a track that you chose before you looked, pass only its targets, and read the finding on `overlap`.

## Bursts
If one incident causes several outages, `compare` counts its meeting with a window as several coincidences. Give a burst gap to keep them together.

```stet
import random
import you/scatter { Ground, Span }

fn main() {
  ground = Ground([Span(0, 0, 1000)])
  windows = [Span(0, 100, 300)]
  var rng = random.new(1)

  // One incident has five outages, with pauses of 10 between them.
  outages = List.filled_by(5, i => Span(0, 100 + 20 * i, 110 + 20 * i))
  gap = 10
  Console.print("{scatter.list_bursts(ground, outages, gap)}")  // [[0, 1, 2, 3, 4]]

  // The p-values are about 0.12 and 0.32. For the overlap, `compare` would give about 0.001.
  found = scatter.compare_bursts(ground, outages, gap, windows, :within_stretch, edit rng)
  Console.print("overlap {found.spans.overlap.observed}, p = {found.spans.overlap.p_high()}")
  hits = found.burst_hits
  Console.print("{hits.observed} of {found.burst_count} bursts hit, p = {hits.p_high()}")
}
```

**Choose the gap before you look at any p-values, and make it at least as long as the longest pause inside one incident.** A shorter one splits incidents, which then count more than once. Trying gaps until a p-value is small makes luck pass for a pattern. `list_bursts` shows what a gap joins, without looking at the targets.

**Whatever the gap, an incident counts once for each track or stretch that it reaches, which makes p-values too small.** A burst ends with its stretch, even where the next one touches it. So give unbroken time as one stretch, and not as hours or days that touch. If servers share their windows and go down together, put all their outages on one track, and `merge` them.

```stet
import random
import you/scatter { Ground, Span }

fn main() {
  // One incident takes down ten servers, which all have the same window.
  servers = List.filled_by(10, server => Span(server, 0, 1000))
  windows = List.filled_by(10, server => Span(server, 100, 300))
  outages = List.filled_by(10, server => Span(server, 100, 120))
  var rng = random.new(1)

  // On ten tracks it's 10 bursts, and p is 0.0001.
  fleet = Ground(servers)
  apart = scatter.compare_bursts(fleet, outages, 60, windows, :within_stretch, edit rng, 9999)
  Console.print("bursts: {apart.burst_count}, p = {apart.spans.overlap.p_high()}")

  // On one track it's 1 burst, and p is about 0.18.
  one = Ground(servers[..1])
  merged = scatter.merge(outages.map(outage => Span(0, outage.start, outage.end)))
  once = scatter.compare_bursts(one, merged, 60, windows[..1], :within_stretch, edit rng, 9999)
  Console.print("bursts: {once.burst_count}, p = {once.spans.overlap.p_high()}")
}
```

Two spans that follow each other in one stretch are in one burst if at most `gap` units lie between them. A burst is a whole chain of those, or a lone span, and its extent runs from its first start to its last end. A `Gap` is any Int from 0 up. Passing a negative number is a panic, so check one from outside with `Gap.of(n)`. A gap of 0 keeps touching spans together, which the calls without a gap don't.

A burst is never mirrored, and its whole extent lies in one stretch. Two bursts in a stretch always have more than the gap between them, but need no margin at its ends. In `shuffle_bursts_across`, bursts pick stretches by their extents as spans do in `shuffle_across`, with the same `retries`, so its layouts are no baseline either.

`compare_bursts` takes `trials` too. In its result, `spans` has the findings on overlap, hits and distance, which are those of the spans and never of the pauses between them. `burst_hits` is the finding on how many bursts have a span that overlaps a target. Luck means that every layout of the observed bursts is equally likely, each in its own stretch or over the whole ground, as the mode says. What's said above about p-values and their two limits holds here too. The room that bursts must leave between them makes the ground tighter.

## Failures
| Failure | Meaning |
|-|-|
| `TooLong` | The span at `index` is too long for every stretch. It's reported ahead of any other failure. |
| `RetriesExhausted` | No attempt of `place` or a shuffle across stretches found room for every span or burst, though a layout may exist. |
| `NoRoom` | The spans are longer in all than the stretches, so no layout exists. |
| `OffGround` | The span at `index` isn't wholly inside one stretch, as `shuffle_within`, `compare` and every call with a gap need. |
| `Overfull` | The spans of one `stretch` overlap, and `shuffle_within` has no room to pull them apart. |
| `Overlapping` | Two of the spans given to `compare`, or to a call with a gap, overlap, which no shuffle could match. `merge` them first. |

## What's proved, and what's tested
Proved, for every input:
- **The ground.** A span lies in a stretch exactly when all its units are allowed and not forbidden, and it passes no point where allowed stretches only touch. `merge` keeps just the units that it's given, in order, and joins just the spans that overlap.
- **Layouts.** In one from `place` or any shuffle, every span has its exact length, covers only units that are allowed and not forbidden, and overlaps no other. The shuffles within stretches keep each one in its own.
- **Bursts.** `list_bursts` gives just the bursts described above, in that order. Every layout and trial made with a gap has the same bursts: the same spans in each, in the same order and as far apart, in one stretch, and more than the gap from any other span there.
- **Equal chances.** If the source is fair, a shuffle or a trial within stretches gives every valid placement the same chance, and treats each stretch independently (src/drawn.stet). With a gap, those are the placements that keep the bursts. A `random.Rng`'s numbers are passed on as they are. `place` and the calls across stretches draw their placements in the same way, once the stretches are picked, but part of their fairness is only tested.
- **Failures.** `TooLong`, `NoRoom`, `OffGround`, `Overfull` and `Overlapping` happen just when the table says, and `TooLong` and `OffGround` name the first such span. Where several apply, `TooLong` comes first, and then `OffGround`.
- **Success.** `list_bursts`, the shuffles within stretches, and both comparisons in either mode, succeed on any spans that lie in stretches and don't overlap, with any gap. `place` and `shuffle_across` never run out of retries if each span has more places where it could start than the other spans have units, as when one stretch could hold them all. The same goes for `shuffle_bursts_across`, counting each other burst as its extent plus the gap plus one unit.
- **Measures.** `measure` gives the number of a span's units that the targets cover, and its distance from the nearest target on its track. A comparison's totals add those up.
- **Comparisons.** There are as many trials as you ask for. Each is a valid layout, with newly drawn places in its stretches, and is measured as the observed spans are. With a gap, the number of bursts and each layout's burst hits are right too. Each finding counts the trials below, tied with and above the observed value, and its p-values follow by the formula above. The finding on distance leaves out trials that have no distance.
- **The worst track.** In both modes, with a gap or without, no track has more observed overlap than the one that's named, no lower one has as much, and the overlap given is exactly its own. There's none just when no observed span overlaps a target. Its `expected` is the mean of its overlap in the comparison's own trials, up to rounding, and its p-value counts just those of them in which some track has at least its observed overlap.
- **No crashes.** `Ground`, `place`, the shuffles, `measure`, the comparisons, `list_bursts` and `merge` end, and only panic in the cases below, as long as the source returns and memory lasts.

Checked on every call, with a panic: that a source's numbers are in range, and that comparing two mean distances doesn't overflow, which would take over 2^32 spans. It's also a panic to pass a length or `trials` below 1, or a negative gap or `retries`.

Only tested, mostly against slow models or with scripted random numbers:
- That luck gives small p-values across stretches no more often than it should, with a gap or without. The chance of a trade or an exchange is worked out in floats, so it's exact only up to their rounding.
- That trials across stretches move spans between stretches at all, and that the findings are close to those over all layouts, however the lengths are mixed. Also that two stretches exchange all their spans or bursts about as often as luck would.
- That `place` and the calls across stretches keep the first placement that they draw in a stretch, which their equal chances there depend on.
- That luck gives the worst track a small p-value no more often than it should, in either mode.
- Which stretch a span or a burst picks in `place` and the shuffles across stretches, and with what chance, which is the same for those of one length. It's proved to have the room.
- The number of attempts before `RetriesExhausted`, and that retries help on crowded ground, where a call may fail although a layout exists.
- That a seed always gives the same layouts and findings, and that a comparison within stretches uses the same random numbers as it always has.
- A finding's `observed`, `expected` and `deviation`, the defaults of 999 trials and 100 retries, and the failures' messages.
- That the time for a layout or a trial hardly grows with the number of stretches, and that a gap at most about doubles a comparison's.

The proofs take the claims of Stet's own libraries as given, and don't show that a source is fair. The claims about random numbers are proved for any source that keeps a record of them, which only proofs can read, so the code can't treat other sources differently. A `random.Rng` keeps no record, which is why `stet prove` also calls those claims "empty" in the demo. It also lists as "not proved" the steps in calls that the demo or a script doesn't use, which are proved with the package itself.

Make a `Ground` once and keep it, since that's where the stretches are sorted. On one core, 999 trials of 10,000 spans took about a second within stretches. Across them it took 7 seconds on 24 stretches, and 18 on 100,000. With 100 spans on a million stretches, it took 0.4. With a gap, a comparison mostly took 1.1 to 1.4 times as long when every span was a burst by itself, and at worst 1.7. It's faster when bursts have many spans. Following the worst track adds about a tenth to these times, and added under a fifth at worst.
