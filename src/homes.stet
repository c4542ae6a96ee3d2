// Decides which stretch each span will lie in, or why it can't have one.

import ./failures { NoRoom, OffGround, Overfull, Overlapping, Retries, RetriesExhausted, TooLong }
import ./ground { Ground }
import ./loads { are_at_home, have_room, is_roomy, load, one_span_moves, share, stuck_is_not_roomy }
import ./picker { Picker }
import ./source { Source, draw_below, draws_of, draws_since, is_recorded }
import ./spacing { Spacing, padded }
import ./span { Length, Span, none_overlap }

// Names the first span that no stretch could hold, even by itself.
pub fn check_lengths(ground: Ground, lengths: [Length]) fails TooLong {
  claim fails == any length in lengths { ground.is_too_short_for(length) }
  claim if fails TooLong(named) { is_first_too_long(named, ground, lengths) }

  longest = ground.ranked().longest()
  if lengths.find_where(length => length > longest) is some(index) {
    fail TooLong { index, length: lengths[index], longest }
  }
}

// Returns the index of the stretch that each span is in now.
pub fn own_homes(ground: Ground, spans: [Span]) -> List<Size> fails OffGround {
  claim succeeds == ground.holds(spans)
  claim if succeeds { are_at_home(spans, ground.stretches(), result) }
  claim if fails OffGround(named) { is_first_off_ground(named, ground, spans) }

  List.filled_by(spans.size, index => ground.find_stretch(spans[index])
    else fail OffGround { index })
}

pub fn check_room(stretches: [Span], lengths: [Length], homes: [Size]) fails Overfull {
  proved require homes.size == lengths.size and every home in homes { home < stretches.size }
  claim succeeds == have_room(stretches, lengths, homes, spacing: 0)
  claim if fails Overfull(named) {
    any home, stretch in stretches {
      stretch == named.stretch
        and load(range_list(0, homes.size), lengths, homes, home) > stretch.length()
    }
  }

  var rooms = Map<Size, Int>()
  for i, home in homes {
    invariant every at, stretch in stretches {
      left = rooms.get(at) else stretch.length()
      left >= 0 and left == stretch.length() - load(range_list(0, i), lengths, homes, at)
    }

    prove load(range_list(0, i + 1), lengths, homes, home)
      <= load(range_list(0, homes.size), lengths, homes, home)
    edit room = rooms.get_or_insert(home, stretches[home].length())
    if room < lengths[i] { fail Overfull { stretch: stretches[home] } }
    room -= lengths[i]
  }
}

// Returns the spans' indexes by track and then by start, if no two overlap.
pub fn check_apart(spans: [Span]) -> List<Int> fails Overlapping {
  claim succeeds == none_overlap(spans)
  claim if succeeds { is_order_of(result, spans) }
  claim if fails Overlapping(pair) {
    pair.first < pair.second < spans.size and spans[pair.first].overlaps(spans[pair.second])
  }

  // If any two spans overlap, then two neighbors in this order do.
  var order = List.filled_by(spans.size, i => i)
  order.sort_by(i => (spans[i].track, spans[i].start))
  for at in 1..order.size {
    invariant every j in 0..min(at, order.size) {
      every i in 0..j { spans[order[i]].is_before(spans[order[j]]) }
    }

    (a, b) = (order[at - 1], order[at])
    if spans[a].overlaps(spans[b]) { fail Overlapping { first: min(a, b), second: max(a, b) } }
  }

  order
}

pub fn check_total(ground: Ground, lengths: [Length]) fails NoRoom {
  claim fails == (lengths.sum() > ground.room())
  claim if fails NoRoom(sums) {
    sums.needed == lengths.sum() and sums.available == ground.room()
  }

  needed = lengths.sum(length => i128(length))
  available = ground.ranked().units(0, ground.stretches().size)
  if needed > available { fail NoRoom { needed, available } }
}

// Returns a random stretch for each length, such that every stretch has room for its spans.
pub fn draw_homes(
  ground: Ground,
  lengths: [Length],
  edit source: any Source,
  retries: Retries,
  spacing: Spacing = 0,
) -> List<Size> fails RetriesExhausted {
  spec stretches = ground.stretches()

  proved require lengths.is_empty() or not stretches.is_empty()
  claim if succeeds {
    result.size == lengths.size and every home in result { home < stretches.size }
  }

  claim if succeeds { have_room(stretches, lengths, result, spacing) }
  claim if is_roomy(stretches, lengths, spacing) { succeeds }
  claim if fails RetriesExhausted(spent) { spent.retries == retries }
  claim draws_of(old source).is_prefix_of(draws_of(source))
  claim if is_recorded(source) and succeeds { draws_since(old source, source).size >= lengths.size }

  var longest_first = List.filled_by(lengths.size, i => i)
  prove longest_first == range_list(0, lengths.size)
  longest_first.sort_by_int(i => -lengths[i])
  for tried in 0..=retries {
    invariant tried == 0 or not is_roomy(stretches, lengths, spacing)

    var homes = attempt(ground, lengths, longest_first, spacing, edit source) else continue
    shuffle_ties(edit homes, lengths, longest_first, proof_only(spacing), edit source)
    return homes
  }

  fail RetriesExhausted { retries }
}

// Deals out the homes again among the spans of each length. Those that picked first had the better
// choice, and that mustn't follow their order in the caller's list.
fn shuffle_ties(
  edit homes: List<Size>,
  lengths: [Length],
  longest_first: [Int],
  spacing: ProofOnly<Spacing>,
  edit source: any Source,
) {
  spec all = range_list(0, lengths.size)
  spec needs = padded(lengths, spacing)

  proved require homes.size == lengths.size and every i in longest_first { 0 <= i < lengths.size }
  claim homes.size == lengths.size and every home in homes { (old homes).has(home) }
  claim every home: Int {
    load(all, needs, homes, home) == load(all, needs, old homes, home)
  }

  claim draws_of(old source).is_prefix_of(draws_of(source))

  var first_tied = 0
  for at in 1..longest_first.size {
    invariant every k in first_tied..min(at, longest_first.size) {
      lengths[longest_first[k]] == lengths[longest_first[first_tied]]
    }

    span = longest_first[at]
    if lengths[span] == lengths[longest_first[first_tied]] {
      other = longest_first[first_tied + draw_below(edit source, at - first_tied + 1)]
      proof one_span_moves(needs, homes, span, homes[other])
      proof one_span_moves(needs, homes.with_item_at(span, homes[other]), other, homes[span])
      homes.swap(span, other)
    } else {
      first_tied = at
    }
  }
}

fn attempt(
  ground: Ground,
  lengths: [Length],
  longest_first: [Int],
  spacing: Spacing,
  edit source: any Source,
) -> List<Size>? {
  spec stretches = ground.stretches()

  proved require lengths.is_empty() or not stretches.is_empty()
  proved require is_permutation(longest_first, range_list(0, lengths.size))
  proved require every i in longest_first { 0 <= i < lengths.size }
  proved require every k in 1..longest_first.size {
    lengths[longest_first[k - 1]] >= lengths[longest_first[k]]
  }

  claim if result is some(homes) {
    homes.size == lengths.size and every home in homes { home < stretches.size }
  }

  claim if result is some(homes) { have_room(stretches, lengths, homes, spacing) }
  claim if is_roomy(stretches, lengths, spacing) { result is not none }
  claim draws_of(old source).is_prefix_of(draws_of(source))
  claim if is_recorded(source) and result is not none {
    draws_since(old source, source).size >= lengths.size
  }

  first = longest_first.first() else return []
  ranking = ground.ranked()
  var picker = Picker(ranking, lengths.size, lengths[first])
  var homes = List.filled(lengths.size, Size(0))
  spec needs = padded(lengths, spacing)
  spec var free = stretches.map(stretch => Int(stretch.length()))
  for done, i in longest_first {
    // The room that's gone is what the spans so far have taken, in each stretch and in all.
    invariant every home, room in free {
      room >= -spacing
        and room == stretches[home].length() - load(longest_first[..done], needs, homes, home)
    }

    invariant free.sum()
      == stretches.sum(stretch => stretch.length())
        - longest_first[..done].sum(k => needs.get(k) else 0)

    invariant every rank, home in ranking.homes { picker.free[rank] == max(0, free[home]) }
    invariant picker.expects(longest_first.size - done)

    proof stuck_is_not_roomy(stretches, lengths, spacing, free, longest_first, done)
    spec before = homes
    homes[i] = ranking.homes[try picker.reserve(lengths[i], edit source, spacing)]
    spec free = free.with_item_at(homes[i], free[homes[i]] - needs[i])

    // The earlier spans keep their homes.
    prove every home in 0..stretches.size {
      load(longest_first[..done], needs, homes, home)
        == load(longest_first[..done], needs, before, home)
    } by {
      sum_same(
        longest_first[..done],
        k => share(needs, homes, home, k),
        k => share(needs, before, home, k),
      )
    }
  }

  prove every home in 0..stretches.size {
    load(longest_first, needs, homes, home) == load(range_list(0, lengths.size), needs, homes, home)
  }

  homes
}

pub spec fn is_order_of(order: [Int], spans: [Span]) -> Bool {
  (every i in order { 0 <= i < spans.size })
    and (every i in 0..spans.size { order.has(i) })
    and every j in 0..order.size {
      every i in 0..j { spans[order[i]].is_before(spans[order[j]]) }
    }
}

pub spec fn is_first_too_long(named: TooLong, ground: Ground, lengths: [Length]) -> Bool {
  lengths.get(named.index) == named.length
    and ground.is_too_short_for(named.length)
    and (every i in 0..named.index { not ground.is_too_short_for(lengths[i]) })
    and ground.is_too_short_for(named.longest + 1)
    and if ground.stretches().is_empty() {
      named.longest == 0
    } else {
      not ground.is_too_short_for(named.longest)
    }
}

pub spec fn is_first_off_ground(named: OffGround, ground: Ground, spans: [Span]) -> Bool {
  named.index < spans.size
    and ground.holds(spans[..named.index])
    and every stretch in ground.stretches() { not stretch.contains(spans[named.index]) }
}

// The span is off the ground, and no failure comes ahead of that.
pub spec fn is_due_off_ground(named: OffGround, ground: Ground, spans: [Span]) -> Bool {
  is_first_off_ground(named, ground, spans)
    and every span in spans { not ground.is_too_short_for(span.length()) }
}

// The two spans overlap, and no failure comes ahead of that.
pub spec fn is_due_overlapping(pair: Overlapping, ground: Ground, spans: [Span]) -> Bool {
  ground.holds(spans)
    and pair.first < pair.second < spans.size
    and spans[pair.first].overlaps(spans[pair.second])
}
