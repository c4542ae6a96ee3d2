// Which spans each stretch holds, while they move from one to another. Only the stretches that hold
// any are stored, so nothing here depends on the size of the ground.

import ./crowding { Crowding }
import ./span { Length }

// `seats` has each span's position among its stretch's members, so that it can leave without a
// search. Nothing here stops a stretch from being overfull, as it may be halfway through a trade.
pub type Occupancy {
  pub readonly lengths: List<Length>,
  pub readonly homes: List<Size>,
  seats: List<Size>,
  tenants: Map<Size, Tenants>,
}

// The indexes of a stretch's spans, in no particular order, and their total length.
pub data Tenants { members: List<Size> = [], load: i128 = 0 }

const nobody = Tenants {}

// How crowded a stretch of this size would be, with this many more units and spans.
pub fn Tenants.crowding(self, size: Length, units: i128 = 0, count: Int = 0) -> Crowding {
  Crowding { free: Int(size - (@load + units)), count: @members.size + count }
}

pub fn Occupancy.new(lengths: [Length], homes: [Size]) -> Occupancy {
  require homes.size == lengths.size

  var seats = List<Size>(), tenants = Map<Size, Tenants>()
  for span, home in homes {
    edit own = tenants.get_or_insert(home, Tenants {})
    seats.push(own.members.size)
    own.members.push(span)
    own.load += lengths[span]
  }

  Occupancy { lengths: copy lengths, homes: copy homes, seats, tenants }
}

pub fn Occupancy.tenants_of(self, home: Size) -> read Tenants { @tenants.get(home) else nobody }

pub fn Occupancy.move(edit self, span: Size, to: Size) {
  require span < @homes.size

  (from, seat) = (@homes[span], @seats[span])
  edit left = @tenants[from]
  left.members.swap_remove(seat)
  left.load -= @lengths[span]
  if left.members.get(seat) is some(shifted) { @seats[shifted] = seat }
  if left.members.is_empty() { @tenants.swap_remove(from) }

  edit joined = @tenants.get_or_insert(to, Tenants {})
  @homes[span] = to
  @seats[span] = joined.members.size
  joined.members.push(span)
  joined.load += @lengths[span]
}
