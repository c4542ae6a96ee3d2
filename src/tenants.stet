// The spans in one stretch.

import ./spacing { Padded, Spacing, pad, padded }
import ./span { Length }

// The spans by tier, with their number and their total padded length.
pub data Tenants { tiers: List<Tier> = [], count: Size = 0, load: i128 = 0 }

// The indexes of the spans in one tier, in no particular order, and their total padded length.
pub data Tier { members: List<Size> = [], load: i128 = 0 }

const empty_tier = Tier {}

pub fn Tenants.tier(self, tier: Size) -> read Tier { @tiers.get(tier) else empty_tier }

// Adds a span, and returns its seat, which is its position among its tier's members.
pub fn Tenants.add(edit self, span: Size, tier: Size, lengths: [Length], spacing: Spacing) -> Size {
  proved require @add_up(padded(lengths, spacing)) and span < lengths.size and tier <= lengths.size
  proved require @count <= lengths.size and @load <= lengths.size * u64.max_value()
  claim never panics
  claim @add_up(padded(lengths, spacing))
  claim @load == old @load + pad(lengths[span], spacing) and @count == old @count + 1
  claim (old self).seated(tier, result) is none
  claim every at: Size {
    every seat: Size {
      @seated(at, seat)
        == if at == tier and seat == result { some(span) } else { (old self).seated(at, seat) }
    }
  }

  units = pad(lengths[span], spacing)
  @count += 1
  @load += units
  @tiers.grow_to(tier + 1, Tier {})
  prove @tiers[tier].load <= old @load
  edit own = @tiers[tier]
  own.load += units
  own.members.push(span)
  own.members.size - 1
}

// Removes the span in a seat, and returns the one that has that seat instead, if any does.
pub fn Tenants.remove(
  edit self,
  tier: Size,
  seat: Size,
  lengths: [Length],
  spacing: Spacing,
) -> Size? {
  proved require @add_up(padded(lengths, spacing))
  proved require tier < @tiers.size and seat < @tiers[tier].members.size

  spec last = (old @tiers)[tier].members.size - 1

  claim never panics
  claim @add_up(padded(lengths, spacing))

  claim if result is some(shifted) {
    seat != last and (old self).seated(tier, last) == shifted
  } else {
    seat == last
  }

  claim every at: Size {
    every other: Size {
      @seated(at, other)
        == if at == tier and other == last {
          none
        } else if at == tier and other == seat {
          result
        } else {
          (old self).seated(at, other)
        }
    }
  }

  prove @load >= 0
  edit own = @tiers[tier]
  units = pad(lengths[own.members.swap_remove(seat)], spacing)
  own.load -= units
  @count -= 1
  @load -= units
  own.members.get(seat)
}

pub spec fn Tenants.seated(self, tier: Size, seat: Size) -> Size? {
  if tier < @tiers.size and seat < @tiers[tier].members.size {
    some(@tiers[tier].members[seat])
  } else {
    none
  }
}

// The totals are right, if the spans have these padded lengths.
pub spec fn Tenants.add_up(self, lengths: [Padded]) -> Bool {
  @count == @tiers.sum(tier => tier.members.size)
    and @load == @tiers.sum(tier => tier.load)
    and every tier in @tiers {
      tier.load >= 0
        and tier.load == length_of(tier.members, lengths)
        and every span in tier.members { span < lengths.size }
    }
}

pub spec fn length_of(spans: [Size], lengths: [Padded]) -> Int {
  spans.sum(span => lengths.get(span) else 0)
}
