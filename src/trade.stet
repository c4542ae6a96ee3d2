// One random move of a span to another stretch, which keeps all valid layouts equally likely.
//
// The span is offered a stretch, and some of the spans there are drawn to go back in its place:
// about as many as it would land on. So spans can swap stretches that have no room for one more,
// and a long span isn't shut out by many short ones. The trade is then accepted with a chance that
// makes it just as frequent as its reverse, which is the rule of Metropolis and Hastings.

import ./crowding { Crowding }
import ./ground { Ground }
import ./occupancy { Occupancy }
import ./ranking { Ranking }
import ./source { Source, draw_fraction, draw_wide }
import ./span { Length }

// How one span makes its trades. None of this may depend on where the spans are, since a trade's
// reverse has to be made in the same way.
//
// It's offered one of the `fitting` stretches that are long enough, by a lottery. Each has a ticket
// for every place where the span could start, and `bonus` more. Without those, a huge stretch that
// other spans fill would get every offer.
pub type Trader { span: Size, length: Length, most_displaced: Size, fitting: Size, bonus: i128 }

// `span` is the span's index, and `taken` is the length of all the spans. A trade that would
// displace more than `most_displaced` isn't made.
pub fn Trader.new(
  ranking: Ranking,
  span: Size,
  length: Length,
  taken: i128,
  most_displaced: Size,
) -> Trader {
  require length <= ranking.longest()

  fitting = ranking.count_fitting(length)
  starts = ranking.units(0, fitting) - i128(fitting) * (length - 1)

  // The bonuses make up for the places that are taken, and come to at most half of the tickets.
  Trader { span, length, most_displaced, fitting, bonus: min(taken, starts) / fitting }
}

pub fn Trader.try_trade(self, ground: Ground, edit occupancy: Occupancy, edit source: any Source) {
  from = occupancy.homes[@span]
  to = @draw_offer(ground.ranked(), edit source)
  if to == from { return }

  (here, there) = (occupancy.tenants_of(from), occupancy.tenants_of(to))
  (here_size, there_size) = (ground.stretches()[from].length(), ground.stretches()[to].length())
  displaced = @draw_displaced(there.members, there_size, edit source) else return

  // The offered stretch gains this many units and spans, and the span's own loses them.
  (units, count) =
    (@length - displaced.sum(span => i128(occupancy.lengths[span])), 1 - displaced.size)
  if there.load + units > there_size or here.load - units > here_size { return }

  log_odds = @log_pull(
    there_size,
    there.crowding(there_size, units, count),
    there.crowding(there_size),
  ) - @log_pull(here_size, here.crowding(here_size), here.crowding(here_size, -units, -count))
  odds = log_odds.exp() * @fair_share(there_size) / @fair_share(here_size)
  if draw_fraction(edit source) > odds { return }

  for span in displaced { occupancy.move(span, from) }
  occupancy.move(@span, to)
}

// Returns the index of the stretch with the winning ticket.
fn Trader.draw_offer(self, ranking: Ranking, edit source: any Source) -> Size {
  ticket = draw_wide(edit source, @tickets_before(ranking, @fitting))
  var rank = Size(0), count = @fitting
  while count > 1 {
    half = count / 2
    if @tickets_before(ranking, rank + half) <= ticket { rank += half }
    count -= half
  }

  ranking.homes[rank]
}

fn Trader.tickets_before(self, ranking: Ranking, rank: Size) -> i128 {
  ranking.units(0, rank) + rank * (@bonus - (@length - 1))
}

// The share of a stretch's tickets that are for its places.
fn Trader.fair_share(self, size: Length) -> F64 {
  starts = F64(size - @length + 1)
  starts / (starts + F64(@bonus))
}

// A trade's odds are the layouts after it, times the chance of offering its reverse, over the
// layouts before it, times the chance of offering it. The lottery's bonus aside, that comes to this
// factor for the stretch that the span goes to, over the same for the one that it leaves. `holding`
// is the stretch with the span, and `lacking` is with the displaced ones in its place.
fn Trader.log_pull(self, size: Length, holding: Crowding, lacking: Crowding) -> F64 {
  holding.log_placements(size - @length + 1) - lacking.log_placements(size)
}

// Draws each of a stretch's members with a chance of `(length - 1) / size`, or returns none if
// that's too many. It draws how many to pass over, so that it needn't go through them all.
fn Trader.draw_displaced(
  self,
  members: [Size],
  size: Length,
  edit source: any Source,
) -> List<Size>? {
  log_missed = (F64(size - @length + 1) / F64(size)).ln()
  var displaced = List<Size>(), next = 0
  while next < members.size and log_missed < 0.0 {
    passed =
      (draw_fraction(edit source).ln() / log_missed).to_int(0, members.size - next - 1) else break
    if displaced.size == @most_displaced { return none }
    displaced.push(members[next + passed])
    next += passed + 1
  }

  displaced
}
