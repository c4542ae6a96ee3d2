// One random move of a span to another stretch, which keeps all valid layouts equally likely.
//
// The span is offered a stretch, and some of the spans there are drawn to go back in its place:
// about as many as it would land on. So spans can swap stretches that have no room for one more,
// and a long span isn't shut out by many short ones. The trade is then accepted with a chance that
// makes it just as frequent as its reverse, which is the rule of Metropolis and Hastings.

import ./crowding { Crowding }
import ./ground { Ground }
import ./loads { have_room, load, part_of_the_load, share }
import ./occupancy { Occupancy }
import ./ranking { Ranking }
import ./source { Source, draw_fraction, draw_wide, draws_of, draws_since, is_recorded }
import ./spacing { Padded, Spacing, pad, padded }
import ./span { Length, Span }

// How one span makes its trades. None of this may depend on where the spans are, since a trade's
// reverse has to be made in the same way.
//
// It's offered one of the `fitting` stretches that are long enough, by a lottery. Each has a ticket
// for every place where the span could start, and `bonus` more. Without those, a huge stretch that
// other spans fill would get every offer.
pub type Trader {
  pub readonly span: Size,
  pub readonly length: Length,
  most_displaced: Size,
  fitting: Size,
  bonus: Int,
}
  claim @fitting >= 1 and @bonus >= 0

// `span` is the span's index, and `taken` is the padded length of all the spans. A trade that would
// displace more than `most_displaced` isn't made.
pub fn Trader.new(
  ranking: Ranking,
  span: Size,
  length: Length,
  taken: i128,
  most_displaced: Size,
) -> Trader {
  proved require length <= ranking.longest() and taken >= 0
  claim result.span == span and result.length == length and result.fits(ranking)

  fitting = ranking.count_fitting(length)
  starts = ranking.units(0, fitting) - i128(fitting) * (length - 1)

  // The bonuses make up for the places that are taken, and come to at most half of the tickets.
  Trader { span, length, most_displaced, fitting, bonus: Int(min(taken, starts) / fitting) }
}

pub fn Trader.try_trade(self, ground: Ground, edit occupancy: Occupancy, edit source: any Source) {
  spec stretches = ground.stretches()

  proved require @fits(ground.ranked()) and occupancy.lengths.get(@span) == @length
  proved require is_valid(occupancy, stretches)
  claim is_valid(occupancy, stretches) and occupancy.lengths == (old occupancy).lengths
  claim occupancy.spacing == (old occupancy).spacing
  claim draws_of(old source).is_prefix_of(draws_of(source))
  claim if is_recorded(source) { draws_since(old source, source).size >= 1 }

  from = occupancy.homes[@span]
  to = @draw_offer(ground.ranked(), edit source)
  if to == from { return }

  spacing = occupancy.spacing
  (here_size, there_size) = (ground.stretches()[from].length(), ground.stretches()[to].length())
  (here, there) = (occupancy.tenants_of(from), occupancy.tenants_of(to))
  displaced = @draw_displaced(there.members, there_size, spacing, edit source) else return

  // The offered stretch gains this many units and spans, and the span's own loses them.
  units = pad(@length, spacing) - displaced.sum(span => i128(pad(occupancy.lengths[span], spacing)))
  count = 1 - displaced.size
  proof trade_is_from_the_loads(occupancy, @span, displaced, to)
  here_now = Crowding { free: u64(pad(here_size, spacing) - here.load), count: here.members.size }
  there_now = Crowding {
    free: u64(pad(there_size, spacing) - there.load),
    count: there.members.size,
  }

  here_after = here_now.plus(-units, -count) else return
  there_after = there_now.plus(units, count) else return

  log_odds = @log_pull(there_size, spacing, there_after, there_now)
    - @log_pull(here_size, spacing, here_now, here_after)
  odds = log_odds.exp() * @fair_share(there_size) / @fair_share(here_size)
  if draw_fraction(edit source) <= odds { exchange(edit occupancy, @span, displaced, to) }
}

// Moves the span to the stretch `to`, and the displaced spans from there to where it was.
fn exchange(edit occupancy: Occupancy, span: Size, displaced: [Size], to: Size) {
  spec before = old occupancy
  spec lengths = padded(before.lengths, before.spacing)

  proved require span < before.homes.size and before.homes[span] != to
  proved require are_among(displaced, before.homes, to)
  claim occupancy.lengths == before.lengths and occupancy.spacing == before.spacing
  claim every i, home in occupancy.homes {
    home == before.homes[i] or home == before.homes[span] or home == to
  }

  claim every home: Size {
    units = lengths[span] - length_of(displaced, lengths)
    occupancy.load_of(home) - before.load_of(home)
      == if home == to { units } else if home == before.homes[span] { -units } else { 0 }
  }

  from = occupancy.homes[span]
  for done, other in displaced {
    invariant every i, home in occupancy.homes {
      home == if displaced[..done].has(i) { from } else { before.homes[i] }
    }

    invariant every home: Size {
      units = length_of(displaced[..done], lengths)
      occupancy.load_of(home) - before.load_of(home)
        == if home == to { -units } else if home == from { units } else { 0 }
    }

    occupancy.move(other, from)
  }

  occupancy.move(span, to)
}

// Returns the index of the stretch with the winning ticket.
fn Trader.draw_offer(self, ranking: Ranking, edit source: any Source) -> Size {
  proved require @fits(ranking)
  claim any rank in 0..@fitting { result == ranking.homes[rank] }
  claim draws_of(old source).is_prefix_of(draws_of(source))
  claim if is_recorded(source) { draws_since(old source, source).size >= 1 }

  ticket = draw_wide(edit source, @tickets_before(ranking, @fitting))
  var rank = Size(0), count = @fitting
  while count > 1 {
    invariant count >= 1 and rank + count <= @fitting

    half = count / 2
    if @tickets_before(ranking, rank + half) <= ticket { rank += half }
    count -= half
  }

  ranking.homes[rank]
}

fn Trader.tickets_before(self, ranking: Ranking, rank: Size) -> i128 {
  proved require @fits(ranking) and rank <= @fitting
  claim result >= rank

  proof sum_bounds(ranking.lengths[..rank], own => own, @length, Int.max_value())
  ranking.units(0, rank) + i128(rank) * (@bonus - (@length - 1))
}

// The share of a stretch's tickets that are for its places.
fn Trader.fair_share(self, size: Length) -> F64 {
  starts = F64(size - @length + 1)
  starts / (starts + F64(@bonus))
}

// A trade's odds are the layouts after it, times the chance of offering its reverse, over the
// layouts before it, times the chance of offering it. The lottery's bonus aside, that comes to this
// factor for the stretch that the span goes to, over the same for the one that it leaves. `holding`
// is the stretch with the span, and `lacking` is with the displaced ones in its place.
fn Trader.log_pull(
  self,
  size: Length,
  spacing: Spacing,
  holding: Crowding,
  lacking: Crowding,
) -> F64 {
  proved require size >= @length

  holding.log_placements(size - @length + 1) - lacking.log_placements(pad(size, spacing))
}

// Draws each of a stretch's members with a chance of `(length - 1) / size`, both padded, or returns
// none if that's too many. It draws how many to pass over, so that it needn't go through them all.
fn Trader.draw_displaced(
  self,
  members: [Size],
  size: Length,
  spacing: Spacing,
  edit source: any Source,
) -> List<Size>? {
  proved require members.all_distinct(span => span)
  claim if result is some(drawn) {
    drawn.size <= members.size
      and drawn.all_distinct(span => span)
      and every span in drawn { members.has(span) }
  }

  claim draws_of(old source).is_prefix_of(draws_of(source))

  log_missed = (F64(size - @length + 1) / F64(u64(pad(size, spacing)))).ln()
  var displaced = List<Size>(), next = 0
  while next < members.size and log_missed < 0.0 {
    invariant displaced.size <= next <= members.size and displaced.all_distinct(span => span)
    invariant every span in displaced { members[..next].has(span) }

    passed =
      (draw_fraction(edit source).ln() / log_missed).to_int(0, members.size - next - 1) else break
    if displaced.size == @most_displaced { return none }
    displaced.push(members[next + passed])
    next += passed + 1
  }

  displaced
}

// The span fits in each of the stretches that it may be offered.
pub spec fn Trader.fits(self, ranking: Ranking) -> Bool {
  @fitting <= ranking.lengths.size and ranking.lengths[@fitting - 1] >= @length
}

// Every span has a stretch, and no stretch is overfull.
pub spec fn is_valid(occupancy: Occupancy, stretches: [Span]) -> Bool {
  (every home in occupancy.homes { home < stretches.size })
    and have_room(stretches, occupancy.lengths, occupancy.homes, occupancy.spacing)
}

// These are the indexes of different spans that all have this home.
spec fn are_among(spans: [Size], homes: [Size], home: Size) -> Bool {
  spans.all_distinct(span => span) and every span in spans { homes.get(span) == home }
}

spec fn length_of(spans: [Size], lengths: [Padded]) -> Int {
  spans.sum(span => lengths.get(span) else 0)
}

// Neither stretch gives up more than it holds.
proof fn trade_is_from_the_loads(occupancy: Occupancy, span: Size, displaced: [Size], to: Size) {
  spec lengths = padded(occupancy.lengths, occupancy.spacing)
  spec homes = occupancy.homes

  require span < homes.size, are_among(displaced, homes, to)

  claim lengths[span] <= occupancy.load_of(homes[span])
  claim 0 <= length_of(displaced, lengths) <= occupancy.load_of(to)

  part_of_the_load([span], range_list(0, homes.size), lengths, homes, homes[span])
  prove every i in displaced { i < homes.size and range_list(0, homes.size)[i] == i }
  part_of_the_load(displaced, range_list(0, homes.size), lengths, homes, to)
}
