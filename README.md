# scatter
Do outages coincide with maintenance windows more than luck would explain? This Stet package answers such questions. It moves the outages to random places many times, and counts how often they then meet the windows as much as they really did. You can also use it just to make random layouts of intervals that don't overlap.

A *track* is a line of whole units, such as one server's minutes, and a *span* is a run of units on it, such as an outage. The *ground* is where spans may lie, and each unbroken part of it is a *stretch*. The spans that stay still, such as the windows, are the *targets*.

## Testing outages against windows
Add the package to your program with `stet add DIR you/scatter`, where DIR is this folder. Put this in src/main.stet, and run `stet run src/main.stet`.

```stet
import random
import you/scatter { Ground, Span }

fn main() {
  // Server 0 was watched from minute 0 up to minute 1000, except from 400 up to 500.
  ground = Ground([Span(0, 0, 1000)], forbidden: [Span(0, 400, 500)])
  outages = [Span(0, 105, 120), Span(0, 610, 640), Span(0, 905, 920)]
  windows = [Span(0, 100, 130), Span(0, 600, 630), Span(0, 900, 930)]

  var rng = random.new(1)
  found = scatter.compare(ground, outages, windows, :within_stretch, edit rng)
  Console.print("minutes in a window: {found.overlap.observed}")
  Console.print("expected by luck: {found.overlap.expected.to_fixed(1)}")
  Console.print("p-value: {found.overlap.p_high()}")
}
```

It prints:

```text
minutes in a window: 50
expected by luck: 7.1
p-value: 0.001
```

The outages spent 50 minutes inside windows. In 999 random layouts, which are called *trials*, they spent about 7 minutes there on average. The p-value estimates how often luck alone gives 50 minutes or more. No trial did, so it's 0.001, the least that 999 trials can give. A p-value of 0.05 or less is usually taken as a pattern, so these outages do coincide with the windows. A larger one would mean that luck could explain the overlap.

The mode says where luck could have put an outage:
- Choose `:within_stretch` if each outage belongs to its own server or period, as when some servers fail more than others. Each span then stays in its stretch, and only its timing is tested. If you're unsure, start here.
- Choose `:across_stretches` if an outage could as well have struck any server at any time. A span may then move to any stretch, on any track. This mode is slower, and has [limits of its own](#limits-across-stretches).

Both modes treat the outages as unrelated. If one incident causes several, they can look more significant than they are, so compare them as [bursts](#bursts).

demo/main.stet is a longer example, which draws its layouts. Run it with `stet run demo/main.stet`.

## What's proved, and what's only tested
These are proved for every input. The [reference](#reference) explains the calls.
- **The ground is what you gave.** A span lies in a stretch just when all its units are allowed and not forbidden, and it passes no point where allowed stretches only touch. `merge` keeps just the units that it's given, in order, and joins just the spans that overlap.
- **Every layout and trial is valid.** Each span has its exact length, lies in a stretch and overlaps no other. Within stretches, it stays in its own.
- **Bursts stay whole.** `list_bursts` finds the right bursts, and every layout and trial with a gap has just those, with their spans in the same order and as far apart.
- **Within stretches, chances are equal.** Given fair random numbers, a shuffle or a trial gives every valid placement the same chance, and treats each stretch independently. With a gap, those are the placements that keep the bursts. A `random.Rng`'s numbers are passed on unchanged.
- **The counts are right.** That covers each span's overlap and distance, their totals, the number of bursts and the burst hits. There are as many trials as you ask for, each newly drawn and measured as the observed spans are, and the p-values follow from those trials.
- **The worst track is the right one.** Its overlap is exact, and its p-value and mean follow from the trials, up to rounding.
- **Calls fail only as described.** Each failure other than `RetriesExhausted` happens just when [the table](#failures) says. So any valid layout can be compared, listed as bursts and shuffled within stretches. Retries never run out on [roomy ground](#layouts-across-stretches).
- **Nothing else crashes.** `Ground` and the calls below it in [the list](#calls) end, and only panic in [the cases given](#failures), as long as the source returns and memory lasts.

These are only tested, mostly against slow models or with scripted random numbers.
- Luck gives small p-values no more often than it should. Across stretches, the chance of each move is worked out in floats, so it's exact only up to rounding.
- Trials across stretches do move spans between stretches, and their findings are close to those over all layouts.
- In `place` and the shuffles across stretches, spans and bursts pick their stretches with the chances described. All calls across stretches keep the first placement that they draw in a stretch, which their equal chances there depend on.
- Retries help on crowded ground, and there are as many as you ask for.
- A seed always gives the same answers.
- A finding's `observed`, `expected` and `deviation` are right, as are the defaults and the failures' messages.
- The time for a layout or a trial hardly grows with the number of stretches, and a gap at most about doubles a comparison's.

The proofs take the claims of Stet's own libraries as given, and don't show that any source of random numbers is fair.

## Reference
### Calls
| Call | What it returns |
|-|-|
| `Span(track, start, end)` | The units from `start` up to, but not including, `end`. A track is any Int. It fails with `InvalidSpan` unless `-2^62 < start < end < 2^62`. |
| `Ground(allowed, forbidden)` | The stretches, which `stretches()` lists. Allowed ones that overlap are joined. Those that only touch stay apart, and no span crosses from one to the next. |
| `place(ground, lengths, edit rng)` | A span for each length, in any stretch. |
| `shuffle_within(ground, spans, edit rng)` | The spans, each moved within its own stretch. |
| `shuffle_across(ground, spans, edit rng)` | The spans, each moved to any stretch, on any track. |
| `measure(spans, targets)` | Each span's `overlap` with the targets, and its `distance` from the nearest one on its track, if there is one. Spans that overlap or touch are 0 apart. |
| `compare(ground, spans, targets, mode, edit rng)` | The [findings](#findings) and [the worst track](#the-worst-track), from 999 trials, or as many as `trials` says. |
| `merge(spans)` | The spans in order, with those that overlap joined. |
| `list_bursts(ground, spans, gap)` | The [bursts](#bursts), by track and then by start. Each is its spans' positions in your list, in order of start. |
| `shuffle_bursts_within(ground, spans, gap, edit rng)` | The spans, with each burst moved as one piece within its own stretch. |
| `shuffle_bursts_across(ground, spans, gap, edit rng)` | The same, with each moved to any stretch, on any track. |
| `compare_bursts(ground, spans, gap, targets, mode, edit rng)` | A comparison whose trials move each burst as one piece. It takes `trials` too. |

A layout lists its spans in the order that you gave them. To move spans across stretches but keep them on their track, give each track a ground of its own.

In place of a `random.Rng`, you can pass a `scatter.Source` of your own, whose `below(n)` returns a fair number from 0 to `n - 1`. **It must be fair for any `n`, however small the ground.** A source with only 32 random bits gives wrong p-values, with no warning.

### Layouts across stretches
In `place` and `shuffle_across`, the longest span goes first, and picks a stretch in proportion to the places where it could start in the room that's left. Spans of one length have the same chances. Within each stretch all placements are then equally likely, but **whole layouts aren't**. Stretches that can only hold a span or two get less than their share, and more so as the ground fills. So these layouts are no baseline for a test of your own. Use `compare` for that.

If a span finds no room, they all start again, up to 100 times, or as many as `retries` says, which may be any Int from 0 up. They never run out on roomy ground, where each span has more places to start than the other spans have units, as when one stretch could hold them all. **With awkward lengths, retries can run out on ground that's only 60% full,** even if your spans are themselves a layout. That happens if ten stretches of 480 each hold two spans of 240, and 90 stretches of 450 each hold one of 250. With many spans, giving up can be slow too.

All this goes for `shuffle_bursts_across` as well. Bursts pick by their extents, and each counts against the others as its extent plus the gap plus one unit.

### Findings
A comparison has a finding for each of `overlap` (units), `hits` (spans that overlap a target) and `distance` (the mean, over spans whose track has a target). A finding has the `observed` value, the mean (`expected`) and `deviation` of the trials, and how many were `below`, `tied` and `above`. The one on distance leaves out trials that have no distance, and is none if the observed spans, or all the trials, have none.

A small `p_high()` says that the value is higher than luck would give, and a small `p_low()` that it's lower. So spans that follow the targets have a small `overlap.p_high()` or `distance.p_low()`. Each is one-sided, and is (1 + the trials that were at least as extreme) / (1 + the trials). **Choose the one that you'll use before you look.**

Luck means that every valid layout that the mode allows is equally likely. If the observed layout came by such luck, a p-value is 0.05 or less at most one time in twenty, and likewise at any other level. That holds on any ground, and with any number of trials.

### Limits across stretches
Across stretches, the trials lie on a walk from the observed layout, so they aren't independent. Spans trade stretches at random, and two stretches also exchange all their spans, if each has room, about as often as luck would. Where spans have room to move, the findings are close to those over all valid layouts, however their lengths are mixed. There are three limits:
- **On ground so tight that spans can hardly trade stretches, findings can be off in either direction, and only the rate of false alarms is promised.** The trials then miss some layouts, and nothing in the result says so. Say that track 0 allows 0..480 and has the spans 0..170 and 170..340, on the target 0..340. Spans of 320, 160 and 500 fill track 1. The overlap's `p_high()` is about 0.001, where 0.98 is right: in most layouts the 320 and the 160 fill track 0, and no trial moves just those two there. Full stretches that are most of the ground can also slow the trades among the rest.
- **A layout that's extremely unusual can leave a trace in the trials next to it,** if many trades are refused. That makes `deviation` too large, and moves `expected` a little toward the observed value. More trials lessen it.
- **When few tracks have a target, the finding on distance keeps few trials, so its p-value can't be small.** With one span on 100 alike tracks, of which one has a target, it keeps about 10 of the 999.

### The worst track
A comparison's `worst_track` is the one whose observed spans overlap the targets by the most units. A tie goes to the lowest track number, and it's none if no observed span overlaps a target, so read it with `if found.worst_track is some(worst)`.

| Part | Meaning |
|-|-|
| `track` | Its number. |
| `overlap` | Its observed overlap, as an exact Int. |
| `expected` | The mean, over the trials, of the overlap of whichever spans then lie on it, which is 0 if none do. |
| `p_high()` | (1 + `as_high`) / (1 + `trials`), where `as_high` counts the trials in which **any track** had at least that overlap. |

**The p-value already allows for the track having been picked as the worst,** so it needs no correction for the number of tracks, however large the fleet.
- Go by the p-value, and not by how far `overlap` is above `expected`. The worst of many tracks is usually well above its own mean, even by luck.
- A large p-value doesn't clear a track. If a busier one often gets as many units by luck, it hides a quiet one whose overlap is unusual for its size. To test a track that you chose before you looked, pass only its targets, and read the finding on `overlap`.

### Bursts
If one incident causes several outages, `compare` counts its meeting with a window as several coincidences. A *gap* keeps them together. Two spans that follow each other in one stretch are in one *burst* if at most `gap` units lie between them. A burst is a whole chain of those, or a lone span, and its *extent* runs from its first start to its last end. A gap of 0 keeps touching spans together, which the calls without a gap don't.

For example, take five outages of 10 units, 10 apart, that all lie in the window 100..300 on the ground 0..1000. `compare` gives their overlap a p-value of about 0.001, and `compare_bursts` with a gap of 10 gives about 0.12.

In the result of `compare_bursts`, `spans` has the worst track and the usual findings, which measure the spans and never the pauses between them. `burst_count` is the number of bursts, and `burst_hits` is the finding on how many have a span that overlaps a target.

**Choose the gap before you look at any p-values, and make it at least as long as the longest pause inside one incident.** A shorter one splits incidents, which then count more than once. Trying gaps until a p-value is small makes luck pass for a pattern. `list_bursts` shows what a gap joins, without looking at the targets.

**Whatever the gap, an incident counts once for each track or stretch that it reaches, which makes p-values too small.** A burst ends with its stretch, so give unbroken time as one stretch, and not as hours or days that touch. If servers share their windows and go down together, put all their outages on one track, and `merge` them. With the window and ground above, the outage 100..120 on ten servers gets 0.0001 from 9,999 trials, and about 0.18 once it's merged.

A burst is never mirrored, and its whole extent lies in one stretch. Two bursts in a stretch always have more than the gap between them, which makes the ground tighter, but they need no margin at its ends. Luck means that all such layouts of the observed bursts are equally likely. What's said above about p-values and their limits holds here too.

### Failures
Where several apply, `TooLong` comes first, and then `OffGround`.

| Failure | Meaning |
|-|-|
| `TooLong` | The span at `index` is the first that's too long for every stretch. |
| `OffGround` | The span at `index` is the first that isn't wholly inside one stretch, as `shuffle_within`, `compare` and every call with a gap need. |
| `NoRoom` | The spans for `place` or `shuffle_across` are longer in all than the stretches, so no layout exists. |
| `Overfull` | The spans of one `stretch` overlap, and `shuffle_within` has no room to pull them apart. |
| `Overlapping` | Two of the spans given to `compare`, or to a call with a gap, overlap, which no shuffle could match. `merge` them first. |
| `RetriesExhausted` | No attempt of `place` or a shuffle across stretches found room for every span or burst, though a layout may exist. |

It's a panic to pass a length or `trials` below 1, or a negative gap or `retries`, so check numbers from outside, as with `Length.of(n)` or `Gap.of(n)`. Two more things are checked on every call, with a panic: that a source's numbers are in range, and that comparing two mean distances doesn't overflow, which would take over 2^32 spans.

### Speed
Make a `Ground` once and keep it, since that's where the stretches are sorted. On one core, 999 trials of 10,000 spans take about a second within stretches. Across them they take about 7 seconds on 24 stretches, and 18 on 100,000. With 100 spans on a million stretches, they take 0.4. If every span is a burst by itself, a gap makes that mostly 1.1 to 1.4 times as long, and at worst 1.7. It's faster when bursts have many spans.

## Working on the package
| Where | What's there |
|-|-|
| scatter.stet | The public calls and their claims. proved.stet has claims about the harm that must never happen. |
| src/ | The code, with each file's job at its top. checks.stet checks the input, homes.stet draws stretches, and layout.stet places spans in them. trials.stet runs both comparisons, and walk.stet moves their spans across stretches. |
| scatter.tests, src/*.tests | Tests of the module with the same name, and the helpers in samples.tests and balance.tests. |
| tests/ | Tests of the public calls, which `stet test` runs. model.tests has the slow models, and seeds.tests pins what a seed gives. |
| test/ | Scripts, which are whole programs that only `stet test --scripts` runs, and their helpers. They check timings, large inputs and statistics that take many comparisons. |

A change has to pass `stet prove --thorough` and `stet test --thorough --scripts`. The claims about random numbers are proved for any source that keeps a record of them. Only proofs can read that record, so the code can't treat other sources differently. A `random.Rng` keeps none, which is why `stet prove` calls those claims "empty" in the demo. It also lists as "not proved" the steps in calls that the demo or a script doesn't use, which are proved with the package itself.
