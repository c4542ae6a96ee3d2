// Runs a comparison's trials, with a burst gap or without.

part runs

import ./bursts { are_bursts, are_extents, keeps_bursts }
import ./drawn { is_drawn, is_picked_and_drawn }
import ./findings { Comparison, summarize }
import ./ground { Ground }
import ./layout { is_layout, keeps_stretches, lay_out }
import ./loads { have_room }
import ./pieces { Pieces, moving_gives_a_layout }
import ./source { Draw, Source, draws_of, draws_since, is_recorded }
import ./spacing { Spacing }
import ./span { Span, lengths_of }
import ./targets { Targets, Totals, burst_hits_of }
import ./tracks { clear_tracks_have_clear_spans, is_suspect, is_worst_track, one_more_trial }
import ./walk { Walk }

// Where a comparison may relocate a span: in its own stretch, or in any stretch on any track.
pub type Mode = within_stretch | across_stretches
pub type Trials = Int where it >= 1

// The findings on the spans, and each layout's burst hits, which are only kept if there are bursts.
pub data Outcome {
  spans: Comparison,
  observed_burst_hits: Size,
  trial_burst_hits: List<Size>,
  run: ProofOnly<Run>,
}

pub fn run_trials(
  ground: Ground,
  spans: [Span],
  pieces: Pieces,
  targets: [Span],
  mode: Mode,
  edit source: any Source,
  trials: Trials,
) -> Outcome {
  proved require pieces.are_of(ground, spans)
  claim result.spans.trials.size == trials and result.spans.counts_every_trial()
  claim result.spans.observed.are_for(spans, targets)
  claim result.run.gave(result.spans.trials, ground, spans, targets, mode)
  claim is_worst_track(result.spans.worst_track, spans, result.run.layouts(), targets)
  claim result.run.moved(pieces, ground, spans)
  claim if pieces.bursts is some(bursts) {
    result.observed_burst_hits == burst_hits_of(spans, bursts.members, targets)
      and result.run.gave_burst_hits(result.trial_burst_hits, targets)
  }

  claim if is_recorded(source) {
    result.run.used(draws_since(old source, source), ground, mode, pieces.spacing)
  }

  index = Targets(targets)
  observed = pieces.measure(spans, index)
  var suspect = observed.by_track.worst()
  proof clear_tracks_have_clear_spans(spans, targets)
  spec var earlier = draws_of(source)
  var walk: Walk? = match mode {
    :within_stretch => none
    :across_stretches =>
      Walk(ground, pieces.lengths, pieces.homes, trials, edit source, pieces.spacing)
  }

  var homes = pieces.homes, totals = List<Totals>(), burst_hits = List<Size>()
  spec var run = Run { bursts: pieces.bursts?.members else [], trials: [] }
  for done in 0..trials {
    invariant homes.size == pieces.lengths.size
      and every home in homes { home < ground.stretches().size }
    invariant mode is :across_stretches or homes == pieces.homes
    invariant have_room(ground.stretches(), pieces.lengths, homes, pieces.spacing)
    invariant totals.size == done and run.gave(totals, ground, spans, targets, mode)
    invariant run.moved(pieces, ground, spans)
    invariant pieces.bursts is none or run.gave_burst_hits(burst_hits, targets)
    invariant is_suspect(suspect, spans, run.layouts(), targets)
    invariant if walk is some(across) { across.is_for(ground, pieces.lengths, pieces.spacing) }
    invariant (walk is none) == (mode is :within_stretch)

    // The trials so far made the `earlier` draws. Those that start a walk count for the first.
    invariant draws_of(old source).is_prefix_of(earlier) and earlier.is_prefix_of(draws_of(source))
    invariant (done == 0 and mode is :across_stretches) or earlier == draws_of(source)
    invariant if is_recorded(source) {
      run.used(earlier[draws_of(old source).size..], ground, mode, pieces.spacing)
    }

    if edit walk is some(across) { homes = across.step(ground, edit source) }

    drawn = lay_out(ground.stretches(), pieces.lengths, homes, edit source, pieces.spacing)
    spec extents = drawn
    layout = pieces.moved_to(drawn)
    proof moving_gives_a_layout(pieces, ground, spans, homes, extents, layout)
    trial = pieces.measure(layout, index)
    totals.push(trial.totals)
    if pieces.bursts is not none { burst_hits.push(trial.burst_hits) }

    spec uncounted = suspect
    if edit suspect is some(worst) { worst.count_trial(trial.by_track) }
    proof one_more_trial(uncounted, suspect, trial.by_track, spans, run.layouts(), layout, targets)

    spec draws = draws_of(source)[earlier.size..]
    spec run = Run { ..run, trials: run.trials + [Trial { draws, extents, layout }] }
    spec earlier = draws_of(source)
  }

  Outcome {
    spans: summarize(observed.totals, totals, suspect.map(worst => worst.summarize())),
    observed_burst_hits: observed.burst_hits,
    trial_burst_hits: burst_hits,
    run: proof_only(run),
  }
}
