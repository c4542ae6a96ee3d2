// Places spans at random along integer tracks, so that they avoid forbidden ground and each other.

pub module

import ./src/bursts as grouping { Bursts, Outline, are_bursts, keeps_bursts, moving_keeps_bursts }
import ./src/checks {
  check_lengths, check_room, check_total, is_due_off_ground, is_due_overlapping,
  is_first_off_ground, is_first_too_long, own_homes,
}
import ./src/cover { Cover, are_in_order }
import ./src/drawn { is_drawn, is_picked_and_drawn }
import ./src/failures
import ./src/findings
import ./src/ground as grounds
import ./src/homes { draw_homes }
import ./src/layout as layouts { lay_out }
import ./src/loads {
  apart_spans_fit, are_at_home, have_room, is_roomy, length_within, loads_are_lengths_within,
}
import ./src/pieces { Pieces }
import ./src/source as sources { draw_below, draws_since, is_recorded }
import ./src/span as spans { covers, crosses, lengths_of, none_overlap }
import ./src/targets as measuring { Targets, burst_hits_of, distance_of, overlap_of }
import ./src/tracks { is_worst_track }
import ./src/trials as comparing { Run, run_trials }

pub type Span = spans.Span
pub type Position = spans.Position
pub type Length = spans.Length
pub type Gap = grouping.Gap
pub type Ground = grounds.Ground
pub trait Source = sources.Source
pub type Mode = comparing.Mode
pub type Trials = comparing.Trials
pub type Retries = failures.Retries
pub type Nearness = measuring.Nearness
pub type Totals = measuring.Totals
pub type Comparison = findings.Comparison
pub type BurstComparison = findings.BurstComparison
pub type Finding = findings.Finding
pub type WorstTrack = tracks.WorstTrack

pub type InvalidSpan = spans.InvalidSpan
pub type TooLong = failures.TooLong
pub type OffGround = failures.OffGround
pub type Overfull = failures.Overfull
pub type NoRoom = failures.NoRoom
pub type RetriesExhausted = failures.RetriesExhausted
pub type Overlapping = failures.Overlapping

pub const default_retries = 100

// Returns a random layout with a span for each length, in the same order. The longest span goes
// first, and picks a stretch in proportion to the places where it could start in the room that's
// left. Spans of one length have the same chances. If a span finds no room, they all start again,
// up to `retries` more times. The spans that share a stretch then have an equal chance of every
// placement there.
pub fn place(
  ground: Ground,
  lengths: [Length],
  edit source: any Source,
  retries: Retries = default_retries,
) -> List<Span> fails TooLong | NoRoom | RetriesExhausted {
  claim never panics except [draw_below]
  claim terminates
  claim if succeeds { is_layout(result, ground, lengths) }
  claim if succeeds and is_recorded(source) {
    is_picked_and_drawn(result, ground.stretches(), draws_since(old source, source), spacing: 0)
  }

  claim (fails TooLong) == any length in lengths { ground.is_too_short_for(length) }
  claim if fails TooLong(named) { is_first_too_long(named, ground, lengths) }
  claim (fails NoRoom) == (not (fails TooLong) and lengths.sum() > ground.room())
  claim if fails NoRoom(sums) {
    sums.needed == lengths.sum() and sums.available == ground.room()
  }

  claim if fails RetriesExhausted(spent) { spent.retries == retries }
  claim if is_roomy(ground.stretches(), lengths, spacing: 0) { succeeds }

  check_lengths(ground, lengths)
  check_total(ground, lengths)
  homes = draw_homes(ground, lengths, edit source, retries)
  lay_out(ground.stretches(), lengths, homes, edit source)
}

// Moves each span to a random place in any stretch, on any track, as `place` does for its length.
// It doesn't matter where the spans are now, even if that's forbidden ground.
pub fn shuffle_across(
  ground: Ground,
  spans: [Span],
  edit source: any Source,
  retries: Retries = default_retries,
) -> List<Span> fails TooLong | NoRoom | RetriesExhausted {
  claim never panics except [draw_below]
  claim terminates
  claim if succeeds { is_layout(result, ground, lengths_of(spans)) }
  claim if succeeds and is_recorded(source) {
    is_picked_and_drawn(result, ground.stretches(), draws_since(old source, source), spacing: 0)
  }

  claim (fails TooLong) == any span in spans { ground.is_too_short_for(span.length()) }
  claim if fails TooLong(named) { is_first_too_long(named, ground, lengths_of(spans)) }
  claim (fails NoRoom) == (not (fails TooLong) and lengths_of(spans).sum() > ground.room())
  claim if fails NoRoom(sums) {
    sums.needed == lengths_of(spans).sum() and sums.available == ground.room()
  }

  claim if fails RetriesExhausted(spent) { spent.retries == retries }
  claim if is_roomy(ground.stretches(), lengths_of(spans), spacing: 0) { succeeds }

  place(ground, spans.map(span => span.length()), edit source, retries)
}

// Moves each span to a random place in the stretch that it's in, and returns them in the order that
// they were given. All the placements in which no two overlap are equally likely.
pub fn shuffle_within(ground: Ground, spans: [Span], edit source: any Source) -> List<Span>
    fails TooLong | OffGround | Overfull {
  claim never panics except [draw_below]
  claim terminates
  claim if succeeds { is_layout(result, ground, lengths_of(spans)) }
  claim if succeeds { keeps_stretches(result, ground, spans) }
  claim if succeeds and is_recorded(source) {
    is_drawn(result, ground.stretches(), draws_since(old source, source), spacing: 0)
  }

  claim (fails TooLong) == any span in spans { ground.is_too_short_for(span.length()) }
  claim if fails TooLong(named) { is_first_too_long(named, ground, lengths_of(spans)) }
  claim (fails OffGround) == (not (fails TooLong) and not ground.holds(spans))
  claim if fails OffGround(named) { is_first_off_ground(named, ground, spans) }
  claim if fails Overfull(named) {
    ground.stretches().has(named.stretch)
      and length_within(spans, named.stretch) > named.stretch.length()
  }

  claim succeeds
    == (ground.holds(spans)
      and every stretch in ground.stretches() { length_within(spans, stretch) <= stretch.length() })

  // Any layout can be shuffled.
  claim if ground.holds(spans) and none_overlap(spans) { succeeds }

  lengths = spans.map(span => span.length())
  check_lengths(ground, lengths)
  homes = own_homes(ground, spans)
  proof loads_are_lengths_within(spans, ground.stretches(), lengths, homes)
  proof if none_overlap(spans) { apart_spans_fit(spans, ground.stretches()) }
  check_room(ground.stretches(), lengths, homes)
  lay_out(ground.stretches(), lengths, homes, edit source)
}

// Returns each span's overlap with the targets, and its distance from the nearest one.
pub fn measure(spans: [Span], targets: [Span]) -> List<Nearness> {
  claim never panics
  claim terminates
  claim result.size == spans.size
  claim every i, span in spans {
    result[i].overlap == overlap_of(span, targets)
      and result[i].distance == distance_of(span, targets)
  }

  index = Targets(targets)
  spans.map(span => index.nearness(span))
}

// Relocates the spans `trials` times, and compares how they met the targets then with how they do
// now. Within stretches, the layouts are those that as many calls of `shuffle_within` would return.
// Across them, luck means that every valid layout is equally likely, and the trials are reached by
// random trades from the observed one. On ground so tight that spans can hardly trade stretches,
// findings can be off in either direction, and only the rate of false alarms is promised.
//
// The spans have to be a layout that a trial could give. If they overlapped each other or left the
// ground, that alone would set them apart from every trial, and pass for a pattern.
pub fn compare(
  ground: Ground,
  spans: [Span],
  targets: [Span],
  mode: Mode,
  edit source: any Source,
  trials: Trials = 999,
) -> Comparison fails TooLong | OffGround | Overlapping {
  // Comparing two mean distances could overflow, but only with more than 2^32 spans.
  claim never panics except [draw_below, findings.Ratio.excess]
  claim terminates
  claim if succeeds { result.trials.size == trials and ground.holds(spans) }
  claim if succeeds {
    result.observed.are_for(spans, targets) and result.counts_every_trial()
  }

  // The trials are the totals of fresh layouts, which between them use each random number once.
  claim if succeeds {
    any run: Run {
      run.moved_spans()
        and run.gave(result.trials, ground, spans, targets, mode)
        and is_worst_track(result.worst_track, spans, run.layouts(), targets)
        and if is_recorded(source) {
          run.used(draws_since(old source, source), ground, mode, spacing: 0)
        }
    }
  }

  claim succeeds == (ground.holds(spans) and none_overlap(spans))
  claim if fails TooLong(named) { is_first_too_long(named, ground, lengths_of(spans)) }
  claim if fails OffGround(named) { is_due_off_ground(named, ground, spans) }
  claim if fails Overlapping(pair) { is_due_overlapping(pair, ground, spans) }

  pieces = Pieces.of_spans(ground, spans)
  run_trials(ground, spans, pieces, targets, mode, edit source, trials).spans
}

// Returns the bursts by track and then by start, each as its spans' indexes in order of start. Two
// spans that follow each other in a stretch share a burst if at most `gap` units lie between them.
pub fn list_bursts(ground: Ground, spans: [Span], gap: Gap) -> List<List<Size>>
    fails TooLong | OffGround | Overlapping {
  claim never panics
  claim terminates
  claim if succeeds { are_bursts(result, ground, spans, gap) }
  claim succeeds == (ground.holds(spans) and none_overlap(spans))
  claim if fails TooLong(named) { is_first_too_long(named, ground, lengths_of(spans)) }
  claim if fails OffGround(named) { is_due_off_ground(named, ground, spans) }
  claim if fails Overlapping(pair) { is_due_overlapping(pair, ground, spans) }

  Bursts(ground, spans, gap).members
}

// Moves each burst as one piece to a random place in the stretch that it's in, and returns the
// spans in the order that they were given. All the placements that leave more than `gap` units
// between bursts are equally likely.
pub fn shuffle_bursts_within(
  ground: Ground,
  spans: [Span],
  gap: Gap,
  edit source: any Source,
) -> List<Span> fails TooLong | OffGround | Overlapping {
  claim never panics except [draw_below]
  claim terminates
  claim if succeeds { is_layout(result, ground, lengths_of(spans)) }
  claim if succeeds { keeps_bursts(result, ground, spans, gap) }
  claim if succeeds { keeps_stretches(result, ground, spans) }
  claim if succeeds and is_recorded(source) {
    any outline: Outline {
      outline.is_of(result, ground, spans, gap)
        and is_drawn(outline.extents, ground.stretches(), draws_since(old source, source), gap + 1)
    }
  }

  claim succeeds == (ground.holds(spans) and none_overlap(spans))
  claim if fails TooLong(named) { is_first_too_long(named, ground, lengths_of(spans)) }
  claim if fails OffGround(named) { is_due_off_ground(named, ground, spans) }
  claim if fails Overlapping(pair) { is_due_overlapping(pair, ground, spans) }

  bursts = Bursts(ground, spans, gap)
  extents = lay_out(ground.stretches(), bursts.lengths, bursts.homes, edit source, bursts.spacing)
  layout = bursts.moved_to(extents)
  proof moving_keeps_bursts(bursts, ground, spans, gap, bursts.homes, extents, layout)
  prove Outline { bursts: bursts.members, extents }.is_of(layout, ground, spans, gap)
  layout
}

// Moves each burst as one piece to a random place in any stretch, on any track. The bursts pick
// stretches by their extents, as spans do in `place`, and keep more than `gap` units between them.
pub fn shuffle_bursts_across(
  ground: Ground,
  spans: [Span],
  gap: Gap,
  edit source: any Source,
  retries: Retries = default_retries,
) -> List<Span> fails TooLong | OffGround | Overlapping | RetriesExhausted {
  claim never panics except [draw_below]
  claim terminates
  claim if succeeds { is_layout(result, ground, lengths_of(spans)) }
  claim if succeeds { keeps_bursts(result, ground, spans, gap) }
  claim if succeeds and is_recorded(source) {
    draws = draws_since(old source, source)
    any outline: Outline {
      outline.is_of(result, ground, spans, gap)
        and is_picked_and_drawn(outline.extents, ground.stretches(), draws, gap + 1)
    }
  }

  claim (succeeds or fails RetriesExhausted) == (ground.holds(spans) and none_overlap(spans))
  claim if fails TooLong(named) { is_first_too_long(named, ground, lengths_of(spans)) }
  claim if fails OffGround(named) { is_due_off_ground(named, ground, spans) }
  claim if fails Overlapping(pair) { is_due_overlapping(pair, ground, spans) }
  claim if fails RetriesExhausted(spent) {
    spent.retries == retries and any outline: Outline {
      outline.is_of(spans, ground, spans, gap)
        and not is_roomy(ground.stretches(), lengths_of(outline.extents), gap + 1)
    }
  }

  bursts = Bursts(ground, spans, gap)
  prove Outline { bursts: bursts.members, extents: bursts.extents }.is_of(spans, ground, spans, gap)
  homes = draw_homes(ground, bursts.lengths, edit source, retries, bursts.spacing)
  extents = lay_out(ground.stretches(), bursts.lengths, homes, edit source, bursts.spacing)
  layout = bursts.moved_to(extents)
  proof moving_keeps_bursts(bursts, ground, spans, gap, homes, extents, layout)
  prove Outline { bursts: bursts.members, extents }.is_of(layout, ground, spans, gap)
  layout
}

// Compares as `compare` does, but moves each burst as one piece. Luck means that every layout of
// these bursts, with more than `gap` units between any two in a stretch, is equally likely. Within
// stretches, the layouts are those that as many calls of `shuffle_bursts_within` would return.
pub fn compare_bursts(
  ground: Ground,
  spans: [Span],
  gap: Gap,
  targets: [Span],
  mode: Mode,
  edit source: any Source,
  trials: Trials = 999,
) -> BurstComparison fails TooLong | OffGround | Overlapping {
  claim never panics except [draw_below, findings.Ratio.excess]
  claim terminates
  claim if succeeds { result.spans.trials.size == trials }
  claim if succeeds {
    result.spans.observed.are_for(spans, targets) and result.counts_every_trial()
  }

  // The trials are the totals of fresh layouts, which between them use each random number once.
  claim if succeeds {
    any run: Run {
      run.moved_bursts(ground, spans, gap)
        and result.burst_count == run.bursts.size
        and result.observed_burst_hits == burst_hits_of(spans, run.bursts, targets)
        and run.gave_burst_hits(result.trial_burst_hits, targets)
        and run.gave(result.spans.trials, ground, spans, targets, mode)
        and is_worst_track(result.spans.worst_track, spans, run.layouts(), targets)
        and if is_recorded(source) {
          run.used(draws_since(old source, source), ground, mode, gap + 1)
        }
    }
  }

  claim succeeds == (ground.holds(spans) and none_overlap(spans))
  claim if fails TooLong(named) { is_first_too_long(named, ground, lengths_of(spans)) }
  claim if fails OffGround(named) { is_due_off_ground(named, ground, spans) }
  claim if fails Overlapping(pair) { is_due_overlapping(pair, ground, spans) }

  pieces = Pieces.of_bursts(ground, spans, gap)
  found = run_trials(ground, spans, pieces, targets, mode, edit source, trials)
  findings.summarize_bursts(
    found.spans,
    pieces.count(),
    found.observed_burst_hits,
    found.trial_burst_hits,
  )
}

// Joins the spans that overlap, and returns them by track and then by start. Those that only touch
// stay apart.
pub fn merge(spans: [Span]) -> List<Span> {
  claim never panics
  claim terminates
  claim none_overlap(result) and are_in_order(result)

  // No unit is lost or gained, and two units share a span just if they did before.
  claim every track: Int {
    every at: Int {
      covers(result, track, at) == covers(spans, track, at)
        and crosses(result, track, at) == crosses(spans, track, at)
    }
  }

  Cover.of(spans).spans
}

// Each span has the length at its index, lies inside a stretch, and overlaps no other.
pub spec fn is_layout(layout: [Span], ground: Ground, lengths: [Length]) -> Bool {
  layouts.is_layout(layout, ground, lengths)
}

// Each span of the layout is in the same stretch as the one at its index in `spans`.
pub spec fn keeps_stretches(layout: [Span], ground: Ground, spans: [Span]) -> Bool {
  layouts.keeps_stretches(layout, ground, spans)
}
