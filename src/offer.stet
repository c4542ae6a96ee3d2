// A stretch that's offered to a span, and the one that it would leave, as they are before a trade.

import ./crowding { Crowding }
import ./ground { Ground }
import ./occupancy { Occupancy, is_valid }
import ./spacing { Padded, pad }
import ./span { Length }
import ./tenants { Tenants }

// The span at this index would move `from` its own stretch `to` the offered one.
pub data Offer { span: Size, from: Party, to: Party }

// One of those two stretches. `home` is its index.
pub type Party {
  pub readonly home: Size,
  pub readonly length: Length,
  pub readonly padded_length: Padded,
  pub readonly tenants: read Tenants,
}
  claim 0 <= @tenants.load <= @padded_length

pub fn Party.new(ground: Ground, occupancy: Occupancy, home: Size) -> Party {
  proved require is_valid(occupancy, ground.stretches()) and home < ground.stretches().size
  claim result.home == home and occupancy.has_tenants(home, result.tenants)
  claim result.length == ground.stretches()[home].length()
  claim result.padded_length == result.length + occupancy.spacing

  length = ground.stretches()[home].length()
  padded_length = pad(length, occupancy.spacing)
  Party { home, length, padded_length, tenants: occupancy.tenants_of(home) }
}

pub fn Party.crowding(self) -> Crowding {
  Crowding { free: u64(@padded_length - @tenants.load), count: @tenants.count }
}

// The span is where the offer says, and both stretches have the tenants that it gives them.
pub spec fn Offer.is_for(self, occupancy: Occupancy) -> Bool {
  occupancy.homes.get(@span) == @from.home
    and occupancy.has_tenants(@from.home, @from.tenants)
    and occupancy.has_tenants(@to.home, @to.tenants)
}
