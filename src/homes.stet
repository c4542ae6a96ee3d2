// Decides which stretch each span will lie in, or why it can't have one.

import ./failures { NoRoom, OffGround, Overfull, Overlapping, RetriesExhausted, TooLong }
import ./ground { Ground }
import ./rooms { Rooms }
import ./source { Source }
import ./span { Length, Span }

// Names the first span that no stretch could hold, even by itself.
pub fn check_lengths(ground: Ground, lengths: [Length]) fails TooLong {
  claim fails == any length in lengths { ground.is_too_short_for(length) }
  claim if fails TooLong(named) {
    lengths.get(named.index) == named.length and ground.is_too_short_for(named.length)
  }

  longest = ground.stretches().map(stretch => stretch.length()).max() else 0
  if lengths.find_where(length => length > longest) is some(index) {
    fail TooLong { index, length: lengths[index], longest }
  }
}

// Returns the index of the stretch that each span is in now.
pub fn own_homes(ground: Ground, spans: [Span]) -> List<Size> fails OffGround {
  claim succeeds == ground.holds(spans)
  claim if succeeds {
    result.size == spans.size and every i, home in result {
      ground.stretches().get(home) is some(own) and own.contains(spans[i])
    }
  }

  List.filled_by(spans.size, index => ground.find_stretch(spans[index])
    else fail OffGround { index })
}

pub fn check_room(stretches: [Span], lengths: [Length], homes: [Size]) fails Overfull {
  var rooms = Map<Size, Int>()
  for i, home in homes {
    edit room = rooms.get_or_insert(home, stretches[home].length())
    if room < lengths[i] { fail Overfull { stretch: stretches[home] } }
    room -= lengths[i]
  }
}

pub fn check_apart(spans: [Span]) fails Overlapping {
  claim if fails Overlapping(pair) {
    pair.first < pair.second < spans.size and spans[pair.first].overlaps(spans[pair.second])
  }

  // If any two spans overlap, then two neighbors in this order do.
  var order = List.filled_by(spans.size, i => i)
  order.sort_by(i => (spans[i].track, spans[i].start))
  for at in 1..order.size {
    (a, b) = (order[at - 1], order[at])
    if spans[a].overlaps(spans[b]) { fail Overlapping { first: min(a, b), second: max(a, b) } }
  }
}

pub fn check_total(stretches: [Span], lengths: [Length]) fails NoRoom {
  claim fails == (lengths.sum() > stretches.sum(stretch => stretch.length()))

  needed = lengths.sum(length => i128(length))
  available = stretches.sum(stretch => i128(stretch.length()))
  if needed > available { fail NoRoom { needed, available } }
}

// Returns a random stretch for each length, such that every stretch has room for its spans.
pub fn draw_homes(
  stretches: [Span],
  lengths: [Length],
  edit source: any Source,
  retries: Size,
) -> List<Size> fails RetriesExhausted {
  claim if succeeds {
    result.size == lengths.size and every home in result { home < stretches.size }
  }

  var longest_first = List.filled_by(lengths.size, i => i)
  longest_first.sort_by_int(i => -lengths[i])
  for _ in 0..=retries {
    if attempt(stretches, lengths, longest_first, edit source) is some(homes) { return homes }
  }

  fail RetriesExhausted { retries }
}

fn attempt(
  stretches: [Span],
  lengths: [Length],
  longest_first: [Int],
  edit source: any Source,
) -> List<Size>? {
  proved require longest_first.size == lengths.size
  claim if result is some(homes) {
    homes.size == lengths.size and every home in homes { home < stretches.size }
  }

  first = longest_first.first() else return []
  var rooms = Rooms(stretches, lengths[first]), homes = List.filled(lengths.size, Size(0))
  for i in longest_first { homes[i] = try rooms.reserve(lengths[i], edit source) }

  homes
}
