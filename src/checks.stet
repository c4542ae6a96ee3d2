// Checks the spans and lengths that a caller gives, and says why any are refused.

import ./failures { NoRoom, OffGround, Overfull, Overlapping, TooLong }
import ./ground { Ground }
import ./loads { are_at_home, have_room, load }
import ./span { Length, Span, none_overlap }

// Names the first span that no stretch could hold, even by itself.
pub fn check_lengths(ground: Ground, lengths: [Length]) fails TooLong {
  claim fails == any length in lengths { ground.is_too_short_for(length) }
  claim if fails TooLong(named) { is_first_too_long(named, ground, lengths) }

  longest = ground.ranked().longest()
  if lengths.find_where(length => length > longest) is some(index) {
    fail TooLong { index, length: lengths[index], longest }
  }
}

// Returns the index of the stretch that each span is in now.
pub fn own_homes(ground: Ground, spans: [Span]) -> List<Size> fails OffGround {
  claim succeeds == ground.holds(spans)
  claim if succeeds { are_at_home(spans, ground.stretches(), result) }
  claim if fails OffGround(named) { is_first_off_ground(named, ground, spans) }

  List.filled_by(spans.size, index => ground.find_stretch(spans[index])
    else fail OffGround { index })
}

pub fn check_room(stretches: [Span], lengths: [Length], homes: [Size]) fails Overfull {
  proved require homes.size == lengths.size and every home in homes { home < stretches.size }
  claim succeeds == have_room(stretches, lengths, homes, spacing: 0)
  claim if fails Overfull(named) {
    any home, stretch in stretches {
      stretch == named.stretch
        and load(range_list(0, homes.size), lengths, homes, home) > stretch.length()
    }
  }

  var rooms = Map<Size, Int>()
  for i, home in homes {
    invariant every at, stretch in stretches {
      left = rooms.get(at) else stretch.length()
      left >= 0 and left == stretch.length() - load(range_list(0, i), lengths, homes, at)
    }

    prove load(range_list(0, i + 1), lengths, homes, home)
      <= load(range_list(0, homes.size), lengths, homes, home)
    edit room = rooms.get_or_insert(home, stretches[home].length())
    if room < lengths[i] { fail Overfull { stretch: stretches[home] } }
    room -= lengths[i]
  }
}

// Returns the spans' indexes by track and then by start, if no two overlap.
pub fn check_apart(spans: [Span]) -> List<Int> fails Overlapping {
  claim succeeds == none_overlap(spans)
  claim if succeeds { is_order_of(result, spans) }
  claim if fails Overlapping(pair) {
    pair.first < pair.second < spans.size and spans[pair.first].overlaps(spans[pair.second])
  }

  // If any two spans overlap, then two neighbors in this order do.
  var order = List.filled_by(spans.size, i => i)
  order.sort_by(i => (spans[i].track, spans[i].start))
  for at in 1..order.size {
    invariant every j in 0..min(at, order.size) {
      every i in 0..j { spans[order[i]].is_before(spans[order[j]]) }
    }

    (a, b) = (order[at - 1], order[at])
    if spans[a].overlaps(spans[b]) { fail Overlapping { first: min(a, b), second: max(a, b) } }
  }

  order
}

pub fn check_total(ground: Ground, lengths: [Length]) fails NoRoom {
  claim fails == (lengths.sum() > ground.room())
  claim if fails NoRoom(sums) {
    sums.needed == lengths.sum() and sums.available == ground.room()
  }

  needed = lengths.sum(length => i128(length))
  available = ground.ranked().units(0, ground.stretches().size)
  if needed > available { fail NoRoom { needed, available } }
}

pub spec fn is_order_of(order: [Int], spans: [Span]) -> Bool {
  (every i in order { 0 <= i < spans.size })
    and (every i in 0..spans.size { order.has(i) })
    and every j in 0..order.size {
      every i in 0..j { spans[order[i]].is_before(spans[order[j]]) }
    }
}

pub spec fn is_first_too_long(named: TooLong, ground: Ground, lengths: [Length]) -> Bool {
  lengths.get(named.index) == named.length
    and ground.is_too_short_for(named.length)
    and (every i in 0..named.index { not ground.is_too_short_for(lengths[i]) })
    and ground.is_too_short_for(named.longest + 1)
    and if ground.stretches().is_empty() {
      named.longest == 0
    } else {
      not ground.is_too_short_for(named.longest)
    }
}

pub spec fn is_first_off_ground(named: OffGround, ground: Ground, spans: [Span]) -> Bool {
  named.index < spans.size
    and ground.holds(spans[..named.index])
    and every stretch in ground.stretches() { not stretch.contains(spans[named.index]) }
}

// The span is off the ground, and no failure comes ahead of that.
pub spec fn is_due_off_ground(named: OffGround, ground: Ground, spans: [Span]) -> Bool {
  is_first_off_ground(named, ground, spans)
    and every span in spans { not ground.is_too_short_for(span.length()) }
}

// The two spans overlap, and no failure comes ahead of that.
pub spec fn is_due_overlapping(pair: Overlapping, ground: Ground, spans: [Span]) -> Bool {
  ground.holds(spans)
    and pair.first < pair.second < spans.size
    and spans[pair.first].overlaps(spans[pair.second])
}
