// Which spans each stretch holds, while they move from one to another. Only the stretches that hold
// any are stored, so nothing here depends on the size of the ground.

import ./loads { load, load_is_bounded, share }
import ./spacing { Padded, Spacing, pad, padded }
import ./span { Length }

// `seats` has each span's position among its stretch's members, so that it can leave without a
// search. Nothing here stops a stretch from being overfull, as it may be halfway through a trade.
pub type Occupancy {
  pub readonly lengths: List<Length>,
  pub readonly spacing: Spacing,
  pub readonly homes: List<Size>,
  seats: List<Size>,
  tenants: Map<Size, Tenants>,
}
  claim @homes.size == @lengths.size and @seats.size == @lengths.size
  claim are_seated(@tenants, @homes, @seats)
  claim every home: Size {
    load_at(@tenants, home)
      == load(range_list(0, @homes.size), padded(@lengths, @spacing), @homes, home)
  }

// The indexes of a stretch's spans, in no particular order, and their total padded length.
pub data Tenants { members: List<Size> = [], load: i128 = 0 }

const nobody = Tenants {}

pub fn Occupancy.new(lengths: [Length], homes: [Size], spacing: Spacing = 0) -> Occupancy {
  proved require homes.size == lengths.size
  claim result.lengths == lengths and result.homes == homes and result.spacing == spacing

  var seats = List<Size>(), tenants = Map<Size, Tenants>()
  for span, home in homes {
    invariant seats.size == span and are_seated(tenants, homes[..span], seats)
    invariant every other: Size {
      load_at(tenants, other) == load(range_list(0, span), padded(lengths, spacing), homes, other)
    }

    proof load_is_bounded(span, padded(lengths, spacing), homes, home)
    edit own = tenants.get_or_insert(home, Tenants {})
    seats.push(own.members.size)
    own.members.push(span)
    own.load += pad(lengths[span], spacing)
  }

  Occupancy { lengths: copy lengths, spacing, homes: copy homes, seats, tenants }
}

pub fn Occupancy.tenants_of(self, home: Size) -> read Tenants {
  claim result.load == @load_of(home) and result.members.all_distinct(span => span)
  claim every span in result.members { span < @homes.size and @homes[span] == home }
  claim every span, own in @homes { own != home or result.members.has(span) }

  @tenants.get(home) else nobody
}

pub fn Occupancy.move(edit self, span: Size, to: Size) {
  spec needs = padded(old @lengths, old @spacing)

  proved require span < @homes.size
  claim @lengths == old @lengths and @spacing == old @spacing
  claim @homes == (old @homes).with_item_at(span, to)
  claim every home: Size {
    @load_of(home)
      == (old self).load_of(home)
        - share(needs, old @homes, home, span)
        + share(needs, @homes, home, span)
  }

  (from, seat) = (@homes[span], @seats[span])
  proof load_is_bounded(@homes.size, needs, @homes, from)
  proof one_span_moves(needs, @homes, span, to)
  edit left = @tenants[from]
  left.members.swap_remove(seat)
  left.load -= pad(@lengths[span], @spacing)
  if left.members.get(seat) is some(shifted) { @seats[shifted] = seat }
  if left.members.is_empty() {
    proof alone_is_the_load(needs, @homes, span)
    @tenants.swap_remove(from)
  }

  edit joined = @tenants.get_or_insert(to, Tenants {})
  @homes[span] = to
  @seats[span] = joined.members.size
  joined.members.push(span)
  joined.load += pad(@lengths[span], @spacing)
}

// The total padded length of the spans in a stretch.
pub spec fn Occupancy.load_of(self, home: Int) -> Int {
  load(range_list(0, @homes.size), padded(@lengths, @spacing), @homes, home)
}

spec fn load_at(tenants: Map<Size, Tenants>, home: Size) -> Int {
  if tenants.get(home) is some(own) { own.load } else { 0 }
}

// Each span is in its seat, and nothing else is in any.
spec fn are_seated(tenants: Map<Size, Tenants>, homes: [Size], seats: [Size]) -> Bool {
  homes.size == seats.size
    and (every span, home in homes {
      tenants.get(home) is some(own) and own.members.get(seats[span]) == span
    })
    and every home, own in tenants {
      every seat, span in own.members {
        span < homes.size and homes[span] == home and seats[span] == seat
      }
    }
}

// Moving a span changes its own share of each load, and no other span's.
proof fn one_span_moves(lengths: [Padded], homes: [Size], span: Size, to: Size) {
  require homes.size == lengths.size, span < homes.size

  spec all = range_list(0, homes.size)
  spec after = homes.with_item_at(span, to)
  claim every home: Int {
    load(all, lengths, after, home) - share(lengths, after, home, span)
      == load(all, lengths, homes, home) - share(lengths, homes, home, span)
  } by {
    sum_same(
      all.without(span),
      i => share(lengths, after, home, i),
      i => share(lengths, homes, home, i),
    )
  }
}

// A stretch has no load left when its last span goes.
proof fn alone_is_the_load(lengths: [Padded], homes: [Size], span: Size) {
  require homes.size == lengths.size, span < homes.size
  require every i, home in homes { home != homes[span] or i == span }
  claim load(range_list(0, homes.size), lengths, homes, homes[span]) == lengths[span]

  prove load(range_list(0, homes.size).without(span), lengths, homes, homes[span]) == 0
}
