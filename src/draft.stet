// Draws the other spans that would move in a span's trade: about as many as it would land on.
//
// That has to be nearly right. Thousands of short spans almost always share two stretches by the
// room that the longer ones leave, so a trade that left them any other way would be refused. A
// draft therefore goes through the tiers from the span's own down. In each, the stretch that has
// gained units so far gives up as large a share of its spans as those units take of their room.

import ./occupancy { Occupancy, are_among }
import ./offer { Offer, Party }
import ./source { Source, draw_below, draw_fraction, draws_of }
import ./spacing { pad, padded }
import ./tenants { Tier, length_of }

// The `displaced` spans come back from the offered stretch. Those that are `following` go there
// too, in place of longer ones that came back. In all, it gains these `units`. `log_odds` compares
// the chance of drafting the reverse trade with that of drafting this one.
pub data Draft { displaced: List<Size>, following: List<Size>, units: i128, log_odds: F64 }

// One of the two stretches, as a tier finds it. The longer spans have left it this much `room`. In
// that it has `count` of the tier's `members`, whose padded length is `load`.
data Side { room: u64, members: [Size] = [], count: Size = 0, load: u64 = 0 }

// A draft may draw up to `most_drawn` spans, displaced and following ones together, and has `drawn`
// this many. The next is drawn once the logarithm of the chance of missing all those before it
// falls to `log_wait`, so it takes no time to pass over them.
data Sieve { most_drawn: Size, drawn: Size = 0, log_wait: F64, log_odds: F64 = 0.0 }

// Returns none if it draws more than `most_drawn` spans, or if a stretch is sure to be overfull.
pub fn draw_draft(
  occupancy: Occupancy,
  offer: Offer,
  most_drawn: Size,
  edit source: any Source,
) -> Draft? {
  spec lengths = padded(occupancy.lengths, occupancy.spacing)

  proved require offer.is_for(occupancy)
  claim never panics except [draw_below]
  claim terminates
  claim if result is some(draft) {
    draft.is_for(occupancy, offer.span, offer.to.home)
      and draft.displaced.size <= offer.to.tenants.count
      and draft.following.size < offer.from.tenants.count
  }

  claim draws_of(old source).is_prefix_of(draws_of(source))

  // A lone unit can take any free one, so nothing need make way for it.
  length = pad(occupancy.lengths[offer.span], occupancy.spacing)
  if length == 1 {
    return Draft { displaced: [], following: [], units: 1, log_odds: 0.0 }
  }

  var displaced = List<Size>(), following = List<Size>(), units = i128(0)
  var from = Side { room: u64(offer.from.padded_length) }
  var to = Side { room: u64(offer.to.padded_length) }
  var sieve = Sieve { most_drawn, log_wait: draw_fraction(edit source).ln() }
  own = occupancy.span_tiers[offer.span]
  for tier in 0..max(offer.from.tenants.tiers.size, offer.to.tenants.tiers.size) {
    invariant from.room - from.load == offer.from.padded_length - load_before(offer.from, tier)
    invariant to.room - to.load == offer.to.padded_length - load_before(offer.to, tier)
    invariant are_drawn(displaced, occupancy, offer.to.home, own, tier)
    invariant are_drawn(following, occupancy, offer.from.home, own + 1, tier)
    invariant displaced.size <= count_before(offer.to, tier)
    invariant following.size + Int(tier > own) <= count_before(offer.from, tier)
    invariant -load_before(offer.to, tier) <= units <= load_before(offer.from, tier)
    invariant if tier <= own {
      units == 0 and displaced.is_empty() and following.is_empty()
    } else {
      units == lengths[offer.span] + length_of(following, lengths) - length_of(displaced, lengths)
    }

    // Shorter spans needn't make way for what fits in a mean gap. The reverse trade stops here too.
    if tier > own and fits_in_mean_gap(u64(units.abs()), offer) { break }

    from = from.next(offer.from.tenants.tier(tier))
    to = to.next(offer.to.tenants.tier(tier))
    if tier == own {
      prove from.members.has(offer.span)
      prove length <= from.load
      from.put_ahead(u64(length))
      units = length
    }

    if units > 0 {
      units -= try sieve.make_way(units, to, from, occupancy, edit displaced, edit source)
    } else if units < 0 {
      units += try sieve.make_way(-units, from, to, occupancy, edit following, edit source)
    }
  }

  Draft { displaced, following, units, log_odds: sieve.log_odds }
}

// Whether the two stretches have at least this many free units for each of their spans.
fn fits_in_mean_gap(units: u64, offer: Offer) -> Bool {
  (from, to) = (offer.from.crowding(), offer.to.crowding())
  F64(units) * F64(from.count + to.count) <= F64(from.free) + F64(to.free)
}

// The same stretch, as the next tier finds it.
fn Side.next(self, tier: Tier) -> Side {
  Side {
    room: @room - @load,
    members: tier.members,
    count: tier.members.size,
    load: u64(tier.load),
  }
}

// The trading span goes ahead of the rest of its tier, as if it were in a longer one.
fn Side.put_ahead(edit self, length: u64) {
  @room -= length
  @load -= length
  @count -= 1
}

// Draws each of the giver's members with a chance of `(units - 0.5) / room`, which is never 0 or 1.
// Adds those to `leaving`, and returns their padded length.
fn Sieve.make_way(
  edit self,
  units: i128,
  giver: Side,
  taker: Side,
  occupancy: Occupancy,
  edit leaving: List<Size>,
  edit source: any Source,
) -> i128? {
  spec lengths = padded(occupancy.lengths, occupancy.spacing)

  proved require units >= 1 and giver.members.all_distinct(span => span)
  proved require every span in giver.members { span < lengths.size and not leaving.has(span) }
  proved require leaving.all_distinct(span => span)
  claim leaving.all_distinct(span => span)
    and leaving.size <= (old leaving).size + giver.members.size
  claim every span in leaving { (old leaving).has(span) or giver.members.has(span) }
  claim never panics except [draw_below]
  claim terminates
  claim if result is some(freed) {
    freed == length_of(leaving, lengths) - length_of(old leaving, lengths)
      and 0 <= freed <= length_of(giver.members, lengths)
  }

  claim draws_of(old source).is_prefix_of(draws_of(source))

  if units > giver.room { return none }
  members = giver.members
  (hit, missed) = (F64(u64(units)) - 0.5, F64(giver.room - u64(units)) + 0.5)
  log_missed = if members.is_empty() { 0.0 } else { log_share(missed, hit) }
  var next = 0, count = 0, freed = i128(0)
  while next < members.size {
    invariant 0 <= count <= next <= members.size and leaving.size == (old leaving).size + count
    invariant every span in leaving { (old leaving).has(span) or members[..next].has(span) }
    invariant freed == length_of(leaving, lengths) - length_of(old leaving, lengths)
    invariant 0 <= freed <= length_of(members[..next], lengths) and freed <= count * u64.max_value()

    passed = (@log_wait / log_missed).to_int(0, members.size - next - 1) else break
    if @drawn >= @most_drawn { return none }
    @drawn += 1
    @log_wait = draw_fraction(edit source).ln()
    leaving.push(members[next + passed])
    freed += pad(occupancy.lengths[members[next + passed]], occupancy.spacing)
    count += 1
    next += passed + 1
  }

  @log_wait -= F64(members.size - next) * log_missed
  @log_odds -= F64(members.size - count) * log_missed

  // The reverse trade has to draw the same spans from the taker, and miss those that it has now.
  missed_back = F64(taker.room) + 0.5
  if count > 0 {
    @log_odds += F64(count) * ((hit + missed) / (hit + missed_back)).ln()
  }

  if taker.count > 0 { @log_odds += F64(taker.count) * log_share(missed_back, hit) }
  freed
}

// The logarithm of `part / (part + rest)`. Near 0, a short series is as good, and faster.
fn log_share(part: F64, rest: F64) -> F64 {
  x = rest / part
  if x > 0.001 { -(1.0 + x).ln() } else { -x * (1.0 - x * (0.5 - x * (1.0 / 3.0 - x * 0.25))) }
}

pub spec fn Draft.is_for(self, occupancy: Occupancy, span: Size, to: Size) -> Bool {
  (lengths, homes) = (padded(occupancy.lengths, occupancy.spacing), occupancy.homes)
  span < homes.size
    and are_among(@displaced, homes, to)
    and are_among(@following + [span], homes, homes[span])
    and @units == length_of(@following + [span], lengths) - length_of(@displaced, lengths)
}

// The padded length of the stretch's spans in the tiers before this one, and their number.
spec fn load_before(party: Party, tier: Size) -> Int {
  party.tenants.tiers.first_items(tier).sum(done => done.load)
}

spec fn count_before(party: Party, tier: Size) -> Int {
  party.tenants.tiers.first_items(tier).sum(done => done.members.size)
}

// These are different spans that have this home, in the tiers from `first` up to `end`.
spec fn are_drawn(spans: [Size], occupancy: Occupancy, home: Size, first: Int, end: Int) -> Bool {
  are_among(spans, occupancy.homes, home) and every span in spans {
    span < occupancy.span_tiers.size and first <= occupancy.span_tiers[span] < end
  }
}
