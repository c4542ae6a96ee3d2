// Which spans each stretch holds, while they move from one to another. Only the stretches that hold
// any are stored, so nothing here depends on the size of the ground.

part seating

import ./loads { have_room, load, load_is_bounded, one_span_moves, part_of_the_load, share }
import ./spacing { Padded, Spacing, pad, padded }
import ./span { Length, Span }
import ./tenants { Tenants, length_of }

// `span_tiers` has each span's tier, and `seats` has its position among that tier's members in its
// stretch, so that it can leave without a search. Nothing here stops a stretch from being overfull,
// as it may be halfway through a trade.
pub type Occupancy {
  pub readonly lengths: List<Length>,
  pub readonly spacing: Spacing,
  pub readonly span_tiers: List<Size>,
  pub readonly homes: List<Size>,
  seats: List<Size>,
  tenants: Map<Size, Tenants>,
}
  claim @homes.size == @lengths.size and every tier in @span_tiers { tier <= @lengths.size }
  claim are_seated(@tenants, @homes, @span_tiers, @seats, standing: none)
  claim every _, own in @tenants { own.count > 0 and own.add_up(padded(@lengths, @spacing)) }
  claim every home: Size {
    load_at(@tenants, home)
      == load(range_list(0, @homes.size), padded(@lengths, @spacing), @homes, home)
  }
  claim every home: Size { count_at(@tenants, home) == @homes.count(own => own == home) }

const nobody = Tenants {}

pub fn Occupancy.new(
  lengths: [Length],
  span_tiers: [Size],
  homes: [Size],
  spacing: Spacing = 0,
) -> Occupancy {
  proved require homes.size == lengths.size
  proved require span_tiers.size == lengths.size
    and every tier in span_tiers { tier <= lengths.size }
  claim result.lengths == lengths and result.homes == homes and result.spacing == spacing

  var seats = List<Size>(), tenants = Map<Size, Tenants>()
  for span, home in homes {
    invariant seats.size == span
      and are_seated(tenants, homes[..span], span_tiers[..span], seats, standing: none)
    invariant every other: Size {
      load_at(tenants, other) == load(range_list(0, span), padded(lengths, spacing), homes, other)
    }

    invariant every other: Size {
      count_at(tenants, other) == homes[..span].count(own => own == other)
    }

    proof load_is_bounded(span, padded(lengths, spacing), homes, home)
    seats.push(admit(edit tenants, home, span, span_tiers[span], lengths, spacing))
  }

  Occupancy {
    lengths: copy lengths,
    spacing,
    span_tiers: copy span_tiers,
    homes: copy homes,
    seats,
    tenants,
  }
}

// The indexes of the stretches that hold any spans, in no particular order.
pub fn Occupancy.occupied(self) -> List<Size> {
  claim result.all_distinct(home => home)
  claim every home: Size { result.has(home) == @homes.has(home) }

  @tenants.keys()
}

pub fn Occupancy.tenants_of(self, home: Size) -> read Tenants {
  claim @has_tenants(home, result)

  @tenants.get(home) else nobody
}

pub fn Occupancy.move(edit self, span: Size, to: Size) {
  spec needs = padded(old @lengths, old @spacing)

  proved require span < @homes.size
  claim @lengths == old @lengths and @spacing == old @spacing
  claim @homes == (old @homes).with_item_at(span, to)
  claim every home: Size {
    @load_of(home)
      == (old self).load_of(home)
        - share(needs, old @homes, home, span)
        + share(needs, @homes, home, span)
  }

  (from, tier, seat) = (@homes[span], @span_tiers[span], @seats[span])
  proof load_is_bounded(@homes.size, needs, @homes, to)
  proof one_span_moves(needs, @homes, span, to)
  spec last = @tenants[from].tiers[tier].members.size - 1
  edit left = @tenants[from]
  if left.remove(tier, seat, @lengths, @spacing) is some(shifted) { @seats[shifted] = seat }
  if left.count == 0 {
    proof alone_is_the_load(needs, @homes, span)
    @tenants.swap_remove(from)
  }

  proof leaves_its_seat(old @tenants, @tenants, @homes, @span_tiers, old @seats, @seats, span, last)
  prove every home: Size {
    load_at(@tenants, home) == load_at(old @tenants, home) - share(needs, @homes, home, span)
  }

  spec between = @tenants
  joined = admit(edit @tenants, to, span, tier, @lengths, @spacing)
  proof takes_a_seat(between, @tenants, @homes, @span_tiers, @seats, span, to, joined)
  @homes[span] = to
  @seats[span] = joined
}

// Adds the span to a stretch's tenants, and returns its seat.
fn admit(
  edit tenants: Map<Size, Tenants>,
  to: Size,
  span: Size,
  tier: Size,
  lengths: [Length],
  spacing: Spacing,
) -> Size {
  spec needs = padded(lengths, spacing)

  proved require span < lengths.size and tier <= lengths.size
  proved require every _, own in tenants { own.count > 0 and own.add_up(needs) }
  proved require count_at(tenants, to) <= lengths.size
    and load_at(tenants, to) <= lengths.size * u64.max_value()
  claim every _, own in tenants { own.count > 0 and own.add_up(needs) }
  claim is_admitted(old tenants, tenants, to, tier, result, span)
  claim every home: Size {
    load_at(tenants, home) == load_at(old tenants, home) + if home == to { needs[span] } else { 0 }
  }

  claim every home: Size {
    count_at(tenants, home) == count_at(old tenants, home) + Int(home == to)
  }

  tenants.get_or_insert(to, Tenants {}).add(span, tier, lengths, spacing)
}

// Every span has a stretch, and no stretch is overfull.
pub spec fn is_valid(occupancy: Occupancy, stretches: [Span]) -> Bool {
  (every home in occupancy.homes { home < stretches.size })
    and have_room(stretches, occupancy.lengths, occupancy.homes, occupancy.spacing)
}

// The total padded length of the spans in a stretch.
pub spec fn Occupancy.load_of(self, home: Int) -> Int {
  load(range_list(0, @homes.size), padded(@lengths, @spacing), @homes, home)
}

// These are just the spans in a stretch, each once and in its own tier.
pub spec fn Occupancy.has_tenants(self, home: Size, tenants: Tenants) -> Bool {
  tenants.load == @load_of(home)
    and tenants.count == @homes.count(own => own == home)
    and tenants.add_up(padded(@lengths, @spacing))
    and (every at, tier in tenants.tiers {
      are_among(tier.members, @homes, home)
        and every span in tier.members { @span_tiers.get(span) == at }
    })
    and every span, own in @homes {
      own != home or (tenants.tiers.get(@span_tiers[span]) is some(tier) and tier.members.has(span))
    }
}

// These are the indexes of different spans that all have this home.
pub spec fn are_among(spans: [Size], homes: [Size], home: Size) -> Bool {
  spans.all_distinct(span => span) and every span in spans { homes.get(span) == home }
}

spec fn load_at(tenants: Map<Size, Tenants>, home: Size) -> Int {
  if tenants.get(home) is some(own) { own.load } else { 0 }
}

spec fn count_at(tenants: Map<Size, Tenants>, home: Size) -> Int {
  if tenants.get(home) is some(own) { own.count } else { 0 }
}

// A stretch can't give up more than it holds.
pub proof fn are_part_of_the_load(occupancy: Occupancy, spans: [Size], home: Size) {
  spec lengths = padded(occupancy.lengths, occupancy.spacing)
  spec homes = occupancy.homes

  require are_among(spans, homes, home)

  claim 0 <= length_of(spans, lengths) <= occupancy.load_of(home)

  part_of_the_load(spans, range_list(0, homes.size), lengths, homes, home)
}

// A stretch has no load left when its last span goes.
proof fn alone_is_the_load(lengths: [Padded], homes: [Size], span: Size) {
  require homes.size == lengths.size, span < homes.size
  require every i, home in homes { home != homes[span] or i == span }
  claim load(range_list(0, homes.size), lengths, homes, homes[span]) == lengths[span]

  prove load(range_list(0, homes.size).without(span), lengths, homes, homes[span]) == 0
}
