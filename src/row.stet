// The stretches' ranks in a row, from which some have been removed. This is a Fisher-Yates shuffle
// that only stores what has moved, so its cost doesn't depend on the number of stretches.

import ./source { Source, draw_below, draws_of }

// Each removal takes the front place off the row, and the rank that was there moves into the gap.
// `moved` has the ranks that have done so, by place. `places` has an item for each removal, which
// is where the rank that began at that front place is now.
pub type Row { moved: Map<Size, Size>, places: List<Size> }
  claim every _, rank in @moved { rank < @places.size }

pub fn Row.new() -> Row {
  claim result.removed() == 0

  Row { moved: Map(), places: [] }
}

pub fn Row.removed(self) -> Size { @places.size }

// Draws one of the ranks below `end` that are left. All the removed ones have to be below it too.
pub fn Row.draw(self, end: Size, edit source: any Source) -> Size {
  proved require @removed() < end
  claim result < end
  claim draws_of(old source).is_prefix_of(draws_of(source))

  @rank_at(@removed() + draw_below(edit source, end - @removed()))
}

pub fn Row.remove(edit self, rank: Size) {
  claim @removed() == (old self).removed() + 1

  (gap, front) = (@places.get(rank) else rank, @rank_at(@removed()))
  @places.push(gap)
  @places[front] = gap
  @moved[gap] = front
}

fn Row.rank_at(self, place: Size) -> Size { @moved.get(place) else place }
