// The proof that `arrange` is fair. It pairs the valid lists of draws, one to one, with the valid
// placements, by working back from a placement to its draws. So if all lists of draws are equally
// likely, then so are all placements.

part of arrange

// Every valid placement comes from some valid draws.
pub proof fn every_placement_is_reached(size: Padded, lengths: [Padded], offsets: [Int]) {
  require is_placement(offsets, lengths, size)

  spec slack = size - lengths.sum()
  spec draws = unarranged(size, lengths, offsets)
  claim slack >= 0 and draws.size == lengths.size and are_draws(draws, slack)
  claim arranged(size, lengths, draws) == offsets

  shrunk_are_slots(offsets, lengths, size)
  dealt_undoes_undealt(shrunk(offsets, lengths), slack)
  same_order_same_growth(offsets, shrunk(offsets, lengths), lengths)
}

// No placement comes from two different lists of draws.
pub proof fn no_placement_is_reached_twice(size: Padded, lengths: [Padded], a: [Int], b: [Int]) {
  spec slack = size - lengths.sum()

  require slack >= 0, a.size == lengths.size, b.size == lengths.size
  require are_draws(a, slack), are_draws(b, slack)

  claim if arranged(size, lengths, a) == arranged(size, lengths, b) { a == b }

  // Both steps can be undone, so equal placements lead back to equal draws.
  undealt_undoes_dealt(a, slack)
  undealt_undoes_dealt(b, slack)
  shrunk_undoes_grown(dealt(a, slack), lengths, slack)
  shrunk_undoes_grown(dealt(b, slack), lengths, slack)  // The same goes for b.
}

// The draws that a placement came from.
pub spec fn unarranged(size: Int, lengths: [Padded], offsets: [Int]) -> List<Int> {
  undealt(shrunk(offsets, lengths), size - lengths.sum())
}

// The slots that a placement grew from.
spec fn shrunk(offsets: [Int], lengths: [Padded]) -> List<Int> {
  offsets.map(offset => offset - growth_below(offsets, lengths, offset))
}

// The draws that some slots were dealt from.
spec fn undealt(slots: [Int], slack: Int) -> List<Int> {
  decreases slots.size
  claim result.size == slots.size

  draw = slots.last() else return []
  undealt(before_last_draw(slots, slack), slack) + [draw]
}

spec fn before_last_draw(slots: [Int], slack: Int) -> List<Int> {
  draw = slots.last() else return []
  slots[..slots.size - 1].map(slot => if slot == slack + slots.size - 1 { draw } else { slot })
}

proof fn undealt_undoes_dealt(draws: [Int], slack: Int) {
  require slack >= 0, are_draws(draws, slack)
  claim are_slots(dealt(draws, slack), slack)
  claim undealt(dealt(draws, slack), slack) == draws

  if draws.size > 0 { undealt_undoes_dealt(draws[..draws.size - 1], slack) }
}

proof fn dealt_undoes_undealt(slots: [Int], slack: Int) {
  require are_slots(slots, slack)
  decreases slots.size
  claim are_draws(undealt(slots, slack), slack)
  claim dealt(undealt(slots, slack), slack) == slots

  if slots.size > 0 { dealt_undoes_undealt(before_last_draw(slots, slack), slack) }
}

// A span's growth depends only on which spans come before it.
proof fn same_order_same_growth(a: [Int], b: [Int], lengths: [Padded]) {
  require a.size == b.size, are_in_same_order(a, b)
  claim every k in 0..a.size {
    growth_below(a, lengths, a[k]) == growth_below(b, lengths, b[k])
  }
}

spec fn are_in_same_order(a: [Int], b: [Int]) -> Bool {
  a.size == b.size and every i in 0..a.size {
    every j in 0..a.size { (a[i] < a[j]) == (b[i] < b[j]) }
  }
}

proof fn shrunk_undoes_grown(slots: [Int], lengths: [Padded], slack: Int) {
  require slots.size == lengths.size, are_slots(slots, slack)
  claim shrunk(grown(slots, lengths), lengths) == slots

  offsets = grown(slots, lengths)

  // Growing keeps the order.
  prove every i in 0..slots.size {
    every j in 0..slots.size {
      if slots[i] < slots[j] { offsets[i] < offsets[j] }
    }
  }

  // So shrinking takes off just what growing added.
  same_order_same_growth(slots, offsets, lengths)
}

proof fn shrunk_are_slots(offsets: [Int], lengths: [Padded], size: Padded) {
  require is_placement(offsets, lengths, size)
  claim lengths.sum() <= size
  claim are_slots(shrunk(offsets, lengths), size - lengths.sum())
  claim are_in_same_order(offsets, shrunk(offsets, lengths))

  n = offsets.size
  slots = shrunk(offsets, lengths)

  // Shrinking all the spans leaves one slot for each, beside the free units.
  growth_in_all(offsets, lengths, size)
  prove every i in 0..n { 0 <= slots[i] } by {
    growth_fits(offsets, lengths, size, n, 0, offsets[i])
  }

  prove every i in 0..n { slots[i] < size - lengths.sum() + n } by {
    growth_fits(offsets, lengths, size, n, offsets[i], size)
  }

  prove every i in 0..n {
    every j in 0..n {
      if offsets[i] < offsets[j] { slots[i] < slots[j] }
    }
  } by {
    growth_fits(offsets, lengths, size, n, offsets[i], offsets[j])
  }

  pigeonhole_in_range(slots, slot => slot, 0, max(0, size - lengths.sum() + n))
}

// Spans that don't overlap can't fill a part of the stretch with their growth alone. The induction
// takes the last of the first `count` spans, and looks at what's on either side of it.
proof fn growth_fits(offsets: [Int], lengths: [Padded], size: Int, count: Int, from: Int, to: Int) {
  require is_placement(offsets, lengths, size), 0 <= count <= offsets.size, from <= to
  require every i in 0..count {
    if from <= offsets[i] < to { offsets[i] + lengths[i] <= to }
  }

  decreases count
  claim growth_among(offsets, lengths, count, to) - growth_among(offsets, lengths, count, from)
    <= max(0, to - from - 1)

  if count > 0 {
    start = offsets[count - 1]
    end = start + lengths[count - 1]
    if from <= start < to {
      growth_fits(offsets, lengths, size, count - 1, from, start)
      growth_fits(offsets, lengths, size, count - 1, end, to)
      sum_same(
        range_list(0, count - 1),
        i => growth_of(offsets, lengths, start, i),
        i => growth_of(offsets, lengths, end, i),
      )
    } else {
      growth_fits(offsets, lengths, size, count - 1, from, to)
    }
  }
}

spec fn growth_among(places: [Int], lengths: [Padded], count: Int, limit: Int) -> Int {
  range_list(0, count).sum(i => growth_of(places, lengths, limit, i))
}
