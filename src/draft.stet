// Draws the other spans that would move in a span's trade: about as many as it would land on.
//
// That has to be nearly right. Thousands of short spans almost always share two stretches by the
// room that the longer ones leave, so a trade that left them any other way would be refused. A
// draft therefore goes through the tiers from the span's own down. In each, the stretch that has
// gained units so far gives up as large a share of its spans as those units take of their room.

import ./occupancy { Occupancy, are_among }
import ./source { Source, draw_below, draw_fraction, draws_of }
import ./spacing { Padded, pad, padded }
import ./tenants { Tenants, length_of }

// The `displaced` spans come back from the offered stretch. Those that are `following` go there
// too, in place of longer ones that came back. In all, it gains these `units`. `log_odds` compares
// the chance of drafting the reverse trade with that of drafting this one.
pub data Draft { displaced: List<Size>, following: List<Size>, units: i128, log_odds: F64 }

// One of the two stretches, as a tier finds it. The longer tiers have left it this much `room`, in
// which it has `count` spans of this one.
data Side { room: u64, count: Size }

// No more than `allowed` further spans may be drawn. The next is drawn once the logarithm of the
// chance of missing all those before it falls to `log_wait`, so it takes no time to pass over them.
data Sieve { allowed: Size, log_wait: F64, log_odds: F64 = 0.0 }

// Drafts the span's move from `here` to `there`, given those stretches' padded sizes. Returns none
// if it draws more than `most_drawn` other spans, or if a stretch is sure to be overfull.
pub fn draw_draft(
  occupancy: Occupancy,
  span: Size,
  to: ProofOnly<Size>,
  here: Tenants,
  there: Tenants,
  sizes: (Padded, Padded),
  most_drawn: Size,
  edit source: any Source,
) -> Draft? {
  spec lengths = padded(occupancy.lengths, occupancy.spacing)
  spec homes = occupancy.homes

  proved require span < homes.size and occupancy.has_tenants(homes[span], here)
  proved require occupancy.has_tenants(to, there) and here.load <= sizes.0 and there.load <= sizes.1
  claim never panics except [draw_below]
  claim terminates
  claim if result is some(draft) {
    draft.is_for(occupancy, span, to)
      and draft.displaced.size <= there.count
      and draft.following.size < here.count
  }

  claim draws_of(old source).is_prefix_of(draws_of(source))

  // A lone unit can take any free one, so nothing need make way for it.
  length = pad(occupancy.lengths[span], occupancy.spacing)
  if length == 1 {
    return Draft { displaced: [], following: [], units: 1, log_odds: 0.0 }
  }

  var displaced = List<Size>(), following = List<Size>(), units = i128(0)
  var rooms = (u64(sizes.0), u64(sizes.1))
  var sieve = Sieve { allowed: most_drawn, log_wait: draw_fraction(edit source).ln() }
  free = F64(rooms.0 - u64(here.load)) + F64(rooms.1 - u64(there.load))
  own = occupancy.span_tiers[span]
  for tier in 0..max(here.tiers.size, there.tiers.size) {
    invariant rooms.0 == sizes.0 - here.tiers.first_items(tier).sum(done => done.load)
    invariant rooms.1 == sizes.1 - there.tiers.first_items(tier).sum(done => done.load)
    invariant are_drawn(displaced, occupancy, to, own, tier)
    invariant are_drawn(following, occupancy, homes[span], own + 1, tier)
    invariant displaced.size <= there.tiers.first_items(tier).sum(done => done.members.size)
    invariant following.size + Int(tier > own)
      <= here.tiers.first_items(tier).sum(done => done.members.size)
    invariant rooms.1 - sizes.1 <= units <= sizes.0 - rooms.0
    invariant if tier <= own {
      units == 0 and displaced.is_empty() and following.is_empty()
    } else {
      units == lengths[span] + length_of(following, lengths) - length_of(displaced, lengths)
    }

    // Shorter spans needn't make way for what fits in a mean gap. The reverse trade stops here too.
    if tier > own and F64(u64(units.abs())) * F64(here.count + there.count) <= free { break }

    (ours, theirs) = (here.tier(tier), there.tier(tier))
    var near = Side { room: rooms.0, count: ours.members.size }
    far = Side { room: rooms.1, count: theirs.members.size }
    if tier == own {
      // The span goes ahead of the rest of its tier, as if it were in a longer one.
      units = length
      prove ours.members.has(span)
      prove units <= ours.load
      prove ours.load <= near.room
      near = Side { room: near.room - u64(units), count: near.count - 1 }
    }

    if units > 0 {
      units -= try sieve.make_way(
        units,
        theirs.members,
        far,
        near,
        occupancy,
        edit displaced,
        edit source,
      )
    } else if units < 0 {
      units += try sieve.make_way(
        -units,
        ours.members,
        near,
        far,
        occupancy,
        edit following,
        edit source,
      )
    }

    rooms = (rooms.0 - u64(ours.load), rooms.1 - u64(theirs.load))
  }

  Draft { displaced, following, units, log_odds: sieve.log_odds }
}

// Draws each of the giver's members with a chance of `(units - 0.5) / room`, which is never 0 or 1.
// Adds those to `leaving`, and returns their padded length.
fn Sieve.make_way(
  edit self,
  units: i128,
  members: [Size],
  giver: Side,
  taker: Side,
  occupancy: Occupancy,
  edit leaving: List<Size>,
  edit source: any Source,
) -> i128? {
  spec lengths = padded(occupancy.lengths, occupancy.spacing)

  proved require units >= 1 and members.all_distinct(span => span)
  proved require every span in members { span < lengths.size and not leaving.has(span) }
  proved require leaving.all_distinct(span => span)
  claim leaving.all_distinct(span => span) and leaving.size <= (old leaving).size + members.size
  claim every span in leaving { (old leaving).has(span) or members.has(span) }
  claim never panics except [draw_below]
  claim terminates
  claim if result is some(drawn) {
    drawn == length_of(leaving, lengths) - length_of(old leaving, lengths)
      and 0 <= drawn <= length_of(members, lengths)
  }

  claim draws_of(old source).is_prefix_of(draws_of(source))

  if units > giver.room { return none }
  (hit, missed) = (F64(u64(units)) - 0.5, F64(giver.room - u64(units)) + 0.5)
  log_missed = if members.is_empty() { 0.0 } else { log_share(missed, hit) }
  var next = 0, count = 0, drawn = i128(0)
  while next < members.size {
    invariant 0 <= count <= next <= members.size and leaving.size == (old leaving).size + count
    invariant every span in leaving { (old leaving).has(span) or members[..next].has(span) }
    invariant drawn == length_of(leaving, lengths) - length_of(old leaving, lengths)
    invariant 0 <= drawn <= length_of(members[..next], lengths) and drawn <= count * u64.max_value()

    passed = (@log_wait / log_missed).to_int(0, members.size - next - 1) else break
    if @allowed == 0 { return none }
    @allowed -= 1
    @log_wait = draw_fraction(edit source).ln()
    leaving.push(members[next + passed])
    drawn += pad(occupancy.lengths[members[next + passed]], occupancy.spacing)
    count += 1
    next += passed + 1
  }

  @log_wait -= F64(members.size - next) * log_missed
  @log_odds -= F64(members.size - count) * log_missed

  // The reverse trade has to draw the same spans from the taker, and miss those that it has now.
  missed_back = F64(taker.room) + 0.5
  if count > 0 {
    @log_odds += F64(count) * ((hit + missed) / (hit + missed_back)).ln()
  }

  if taker.count > 0 { @log_odds += F64(taker.count) * log_share(missed_back, hit) }
  drawn
}

// The logarithm of `part / (part + rest)`. Near 0, a short series is as good, and faster.
fn log_share(part: F64, rest: F64) -> F64 {
  x = rest / part
  if x > 0.001 { -(1.0 + x).ln() } else { -x * (1.0 - x * (0.5 - x * (1.0 / 3.0 - x * 0.25))) }
}

pub spec fn Draft.is_for(self, occupancy: Occupancy, span: Size, to: Size) -> Bool {
  (lengths, homes) = (padded(occupancy.lengths, occupancy.spacing), occupancy.homes)
  span < homes.size
    and are_among(@displaced, homes, to)
    and are_among(@following + [span], homes, homes[span])
    and @units == length_of(@following + [span], lengths) - length_of(@displaced, lengths)
}

// These are different spans that have this home, in the tiers from `first` up to `end`.
spec fn are_drawn(spans: [Size], occupancy: Occupancy, home: Size, first: Int, end: Int) -> Bool {
  are_among(spans, occupancy.homes, home) and every span in spans {
    span < occupancy.span_tiers.size and first <= occupancy.span_tiers[span] < end
  }
}
