// What a comparison did and doesn't keep. This is only used by claims.

part of trials

// The bursts that it moved, if it had a gap, and its trials in order.
pub spec data Run { bursts: List<List<Size>>, trials: List<Trial> }

// A trial's `draws` gave the pieces these `extents`, which gave the spans this `layout`.
pub spec data Trial { draws: List<Draw>, extents: List<Span>, layout: List<Span> }

pub spec fn Run.layouts(self) -> List<List<Span>> { @trials.map(trial => trial.layout) }

// Each trial is a layout of the spans that the mode allows, and has the totals at its index.
pub spec fn Run.gave(
  self,
  totals: [Totals],
  ground: Ground,
  spans: [Span],
  targets: [Span],
  mode: Mode,
) -> Bool {
  totals.size == @trials.size and every i, trial in @trials {
    is_layout(trial.layout, ground, lengths_of(spans))
      and (mode is :across_stretches or keeps_stretches(trial.layout, ground, spans))
      and totals[i].are_for(trial.layout, targets)
  }
}

pub spec fn Run.gave_burst_hits(self, burst_hits: [Size], targets: [Span]) -> Bool {
  burst_hits.size == @trials.size and every i, trial in @trials {
    burst_hits[i] == burst_hits_of(trial.layout, @bursts, targets)
  }
}

// The trials used each of the draws once, and each put its pieces where its own draws say.
pub spec fn Run.used(self, draws: [Draw], ground: Ground, mode: Mode, spacing: Spacing) -> Bool {
  draws == @trials.flat_map(trial => trial.draws) and every trial in @trials {
    match mode {
      :within_stretch => is_drawn(trial.extents, ground.stretches(), trial.draws, spacing)
      :across_stretches =>
        is_picked_and_drawn(trial.extents, ground.stretches(), trial.draws, spacing)
    }
  }
}

// The pieces were the spans themselves.
pub spec fn Run.moved_spans(self) -> Bool {
  every trial in @trials { trial.layout == trial.extents }
}

// The pieces were the spans' bursts, and every trial kept those.
pub spec fn Run.moved_bursts(self, ground: Ground, spans: [Span], gap: Int) -> Bool {
  are_bursts(@bursts, ground, spans, gap) and every trial in @trials {
    keeps_bursts(trial.layout, ground, spans, gap)
      and are_extents(trial.extents, @bursts, trial.layout)
  }
}

pub spec fn Run.moved(self, pieces: Pieces, ground: Ground, spans: [Span]) -> Bool {
  bursts = pieces.bursts else return @moved_spans()
  @bursts == bursts.members and @moved_bursts(ground, spans, pieces.spacing - 1)
}
