// Decides which stretch each span will lie in, or why it can't have one.

import ./failures { OffGround, Overfull, TooLong }
import ./ground { Ground }
import ./span { Length, Span }

// Names the first span that no stretch could hold, even by itself.
pub fn check_lengths(ground: Ground, lengths: [Length]) fails TooLong {
  claim fails == any length in lengths { ground.is_too_short_for(length) }
  claim if fails TooLong(named) {
    lengths.get(named.index) == named.length and ground.is_too_short_for(named.length)
  }

  longest = ground.stretches().map(stretch => stretch.length()).max() else 0
  if lengths.find_where(length => length > longest) is some(index) {
    fail TooLong { index, length: lengths[index], longest }
  }
}

// Returns the index of the stretch that each span is in now.
pub fn own_homes(ground: Ground, spans: [Span]) -> List<Size> fails OffGround {
  claim succeeds == ground.holds(spans)
  claim if succeeds {
    result.size == spans.size and every i, home in result {
      ground.stretches().get(home) is some(own) and own.contains(spans[i])
    }
  }

  List.filled_by(spans.size, index => ground.find_stretch(spans[index])
    else fail OffGround { index })
}

pub fn check_room(stretches: [Span], lengths: [Length], homes: [Size]) fails Overfull {
  var rooms = Map<Size, Int>()
  for i, home in homes {
    edit room = rooms.get_or_insert(home, stretches[home].length())
    if room < lengths[i] { fail Overfull { stretch: stretches[home] } }
    room -= lengths[i]
  }
}
