// Why an occupancy always knows where each span sits. This is only used by claims.

part of occupancy

spec fn seated_at(tenants: Map<Size, Tenants>, home: Size, tier: Size, seat: Size) -> Size? {
  if tenants.get(home) is some(own) { own.seated(tier, seat) } else { none }
}

// Each span is in its seat, unless it's `standing`, and nothing else is in any.
spec fn are_seated(
  tenants: Map<Size, Tenants>,
  homes: [Size],
  span_tiers: [Size],
  seats: [Size],
  standing: Size?,
) -> Bool {
  homes.size == seats.size
    and span_tiers.size == seats.size
    and (every span, home in homes {
      standing == span or seated_at(tenants, home, span_tiers[span], seats[span]) == span
    })
    and every home: Size {
      every tier: Size {
        every seat: Size {
          if seated_at(tenants, home, tier, seat) is some(span) {
            span < homes.size
              and standing != span
              and homes[span] == home
              and span_tiers[span] == tier
              and seats[span] == seat
          }
        }
      }
    }
}

// The span's seat goes to the one that was `last` in its tier.
proof fn leaves_its_seat(
  before: Map<Size, Tenants>,
  after: Map<Size, Tenants>,
  homes: [Size],
  span_tiers: [Size],
  seats: [Size],
  new_seats: [Size],
  span: Size,
  last: Size,
) {
  require are_seated(before, homes, span_tiers, seats, standing: none), span < homes.size
  require seated_at(before, homes[span], span_tiers[span], last) is some(shifted)
    and new_seats == seats.with_item_at(shifted, seats[span])
  require every home: Size {
    every tier: Size {
      every seat: Size {
        is_own = home == homes[span] and tier == span_tiers[span]
        seated_at(after, home, tier, seat)
          == if is_own and seat == last {
            none
          } else {
            seated_at(before, home, tier, if is_own and seat == seats[span] { last } else { seat })
          }
      }
    }
  }

  claim are_seated(after, homes, span_tiers, new_seats, standing: span)
}

// The span has taken a free seat, and no other seat has changed.
spec fn is_admitted(
  before: Map<Size, Tenants>,
  after: Map<Size, Tenants>,
  to: Size,
  own_tier: Size,
  joined: Size,
  span: Size,
) -> Bool {
  seated_at(before, to, own_tier, joined) is none and every home: Size {
    every tier: Size {
      every seat: Size {
        is_own = home == to and tier == own_tier and seat == joined
        seated_at(after, home, tier, seat)
          == if is_own { some(span) } else { seated_at(before, home, tier, seat) }
      }
    }
  }
}

proof fn takes_a_seat(
  before: Map<Size, Tenants>,
  after: Map<Size, Tenants>,
  homes: [Size],
  span_tiers: [Size],
  seats: [Size],
  span: Size,
  to: Size,
  joined: Size,
) {
  require are_seated(before, homes, span_tiers, seats, standing: span), span < homes.size
  require is_admitted(before, after, to, span_tiers[span], joined, span)
  claim are_seated(
    after,
    homes.with_item_at(span, to),
    span_tiers,
    seats.with_item_at(span, joined),
    standing: none,
  )
}
