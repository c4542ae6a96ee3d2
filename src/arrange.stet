// Shuffles spans and the gaps between them within one stretch.
//
// Shrink each of n spans to one unit, and the stretch becomes a row of `slack + n` slots, where the
// slack is the number of units that stay free. A placement is then a different slot for each span.
// So the slots are dealt fairly, and each span grows back, pushing along those that come after it.
// (Drawing each gap in turn, or sorting n random cuts, would make some placements likelier.)

part fairness

import ./spacing { Padded, Spacing, pad, padded }
import ./span { Length }

// Returns each span's offset from the start of a stretch of `size` units. There is one draw for
// each span, and the one at index i is from 0 to `slack + i`.
pub fn arrange(size: Length, lengths: [Length], draws: [Int], spacing: Spacing = 0) -> List<Int> {
  spec room = pad(size, spacing)
  spec needs = padded(lengths, spacing)

  proved require needs.sum() <= room and not lengths.is_empty()
  proved require draws.size == lengths.size and are_draws(draws, room - needs.sum())
  claim is_placement(result, needs, room)
  claim result == arranged(room, needs, draws)

  slack = slack_in(size, lengths, spacing)
  slots = deal(draws, slack)
  proof grown_is_placement(slots, needs, slack)
  grow(slots, lengths, spacing)
}

// The units that neither the spans nor the spacing between them need.
pub fn slack_in(size: Length, lengths: [Length], spacing: Spacing) -> Int {
  proved require padded(lengths, spacing).sum() <= size + spacing and not lengths.is_empty()
  claim result == size + spacing - padded(lengths, spacing).sum()
  claim result + lengths.size <= size

  // This rules out overflow.
  prove padded(lengths, spacing).sum() == lengths.sum() + spacing * lengths.size
  size - lengths.sum() - Int(spacing * (lengths.size - 1))
}

// This is an inside-out Fisher-Yates shuffle that starts with the free units already in the row,
// and doesn't store them, so its cost doesn't depend on the size of the stretch.
fn deal(draws: [Int], slack: Int) -> List<Int> {
  proved require slack >= 0 and are_draws(draws, slack)
  claim result == dealt(draws, slack)
  claim result.size == draws.size and are_slots(result, slack)

  var slots = List<Int>(), holders = Map<Int, Size>()
  for span, draw in draws {
    invariant slots.size == span and slots == dealt(draws[..span], slack)
    invariant are_slots(slots, slack)
    invariant every i, slot in slots { holders.get(slot) == i }
    invariant every slot: Int {
      if holders.get(slot) is some(i) { i < span and slots[i] == slot }
    }

    slots.push(draw)
    if holders.put(draw, span) is some(evicted) {
      slots[evicted] = slack + span
      holders[slack + span] = evicted
    }
  }

  slots
}

fn grow(slots: [Int], lengths: [Length], spacing: Spacing) -> List<Int> {
  spec needs = padded(lengths, spacing)

  proved require slots.size == lengths.size and slots.all_distinct(slot => slot)
  claim result == grown(slots, needs)

  var order = List.filled_by(slots.size, i => i)
  prove order == range_list(0, slots.size)
  order.sort_by_int(i => slots[i])

  var offsets = List.filled(slots.size, 0), push = u64(0)
  for done, span in order {
    invariant push == order[..done].sum(i => needs[i] - 1)
    invariant every i in order[..done] {
      offsets[i] == slots[i] + growth_below(slots, needs, slots[i])
    }

    proof growth_in_order(slots, needs, order, done)
    offsets[span] = slots[span] + Int(push)
    push += u64(pad(lengths[span], spacing) - 1)
  }

  offsets
}

// The offsets that some draws stand for.
pub spec fn arranged(size: Int, lengths: [Padded], draws: [Int]) -> List<Int> {
  grown(dealt(draws, size - lengths.sum()), lengths)
}

// Each span lies within `size` units, and no two overlap.
pub spec fn is_placement(offsets: [Int], lengths: [Padded], size: Int) -> Bool {
  offsets.size == lengths.size
    and (every i in 0..offsets.size { 0 <= offsets[i] and offsets[i] + lengths[i] <= size })
    and every j in 0..offsets.size {
      every i in 0..j {
        offsets[i] + lengths[i] <= offsets[j] or offsets[j] + lengths[j] <= offsets[i]
      }
    }
}

pub spec fn are_draws(draws: [Int], slack: Int) -> Bool {
  every i in 0..draws.size { 0 <= draws[i] <= slack + i }
}

spec fn are_slots(slots: [Int], slack: Int) -> Bool {
  slots.all_distinct(slot => slot) and every slot in slots { 0 <= slot < slack + slots.size }
}

// Each span takes the slot that it drew, and any span that had it moves to a new slot at the end.
spec fn dealt(draws: [Int], slack: Int) -> List<Int> {
  claim result.size == draws.size

  draw = draws.last() else return []
  earlier = dealt(draws[..draws.size - 1], slack)
  earlier.map(slot => if slot == draw { slack + draws.size - 1 } else { slot }) + [draw]
}

spec fn grown(slots: [Int], lengths: [Padded]) -> List<Int> {
  slots.map(slot => slot + growth_below(slots, lengths, slot))
}

// The units gained by all the spans whose place is below `limit`, when they grow from one unit.
spec fn growth_below(places: [Int], lengths: [Padded], limit: Int) -> Int {
  range_list(0, places.size).sum(i => growth_of(places, lengths, limit, i))
}

spec fn growth_of(places: [Int], lengths: [Padded], limit: Int, i: Int) -> Int {
  if 0 <= i < min(places.size, lengths.size) and places[i] < limit { lengths[i] - 1 } else { 0 }
}

proof fn growth_in_order(slots: [Int], lengths: [Padded], order: [Int], done: Int) {
  require slots.size == lengths.size, 0 <= done < order.size
  require is_permutation(order, range_list(0, slots.size))
  require every i in order { 0 <= i < slots.size }
  require every k in 0..order.size { (slots[order[k]] < slots[order[done]]) == (k < done) }
  claim growth_below(slots, lengths, slots[order[done]]) == order[..done].sum(i => lengths[i] - 1)

  limit = slots[order[done]]

  // The sum can be taken in sorted order, where only the spans before this one count.
  permutation_sum(order, range_list(0, slots.size), i => growth_of(slots, lengths, limit, i))
  prove order[done..].sum(i => growth_of(slots, lengths, limit, i)) == 0
  prove order[..done].sum(i => growth_of(slots, lengths, limit, i))
    == order[..done].sum(i => lengths[i] - 1)
}

// Raising the limit past a span adds at least that span's growth.
proof fn growth_passes(places: [Int], lengths: [Padded], span: Int, limit: Int) {
  require places.size == lengths.size, 0 <= span < places.size, places[span] < limit
  claim growth_below(places, lengths, places[span]) + lengths[span] - 1
    <= growth_below(places, lengths, limit)

  // Leaving this span aside, each of the others adds at least as much as it did.
  all = range_list(0, places.size)
  sum_le(
    all.without(span),
    i => growth_of(places, lengths, places[span], i),
    i => growth_of(places, lengths, limit, i),
  )
}

proof fn growth_in_all(places: [Int], lengths: [Padded], limit: Int) {
  require places.size == lengths.size, every place in places { place < limit }
  claim growth_below(places, lengths, limit) == lengths.sum() - lengths.size
}

proof fn grown_is_placement(slots: [Int], lengths: [Padded], slack: Int) {
  require slots.size == lengths.size, are_slots(slots, slack)
  claim is_placement(grown(slots, lengths), lengths, slack + lengths.sum())

  offsets = grown(slots, lengths)
  prove every i in 0..slots.size {
    0 <= offsets[i] and offsets[i] + lengths[i] <= slack + lengths.sum()
  } by {
    // Its own growth is part of the whole row's.
    growth_passes(slots, lengths, i, slack + slots.size)
  }

  // Each span pushes the later ones along by as much as it grows.
  prove every i in 0..slots.size {
    every j in 0..slots.size {
      if slots[i] < slots[j] { offsets[i] + lengths[i] <= offsets[j] }
    }
  }
}
