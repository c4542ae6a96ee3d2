// One random move of a span to another stretch, which keeps all valid layouts equally likely.
//
// The span is offered a stretch, and some of the spans there are drawn to go back in its place:
// about as many as it would land on (draft.stet). So spans can swap stretches that have no room for
// one more, and a long span isn't shut out by many short ones. The trade is then accepted with a
// chance that makes it as frequent as its reverse, which is the rule of Metropolis and Hastings.

import ./draft { Draft, draw_draft }
import ./ground { Ground }
import ./occupancy { Occupancy, are_among, are_part_of_the_load, is_valid }
import ./offer { Offer, Party }
import ./ranking { Ranking }
import ./source { Source, draw_fraction, draw_wide, draws_of, draws_since, is_recorded }
import ./spacing { padded }
import ./span { Length }
import ./tenants { length_of }

// How one span makes its trades. None of this may depend on where the spans are, since a trade's
// reverse has to be made in the same way.
//
// It's offered one of the `fitting` stretches that are long enough, by a lottery. Each has a ticket
// for every place where the span could start, and `bonus` more. Without those, a huge stretch that
// other spans fill would get every offer.
pub type Trader {
  pub readonly span: Size,
  pub readonly length: Length,
  most_drawn: Size,
  fitting: Size,
  bonus: Int,
}
  claim @fitting >= 1 and @bonus >= 0

// `span` is the span's index, and `taken` is the padded length of all the spans. A trade that would
// move more than `most_drawn` other spans, in either direction, isn't made.
pub fn Trader.new(
  ranking: Ranking,
  span: Size,
  length: Length,
  taken: i128,
  most_drawn: Size,
) -> Trader {
  proved require length <= ranking.longest() and taken >= 0
  claim result.span == span and result.length == length and result.fits(ranking)

  fitting = ranking.count_fitting(length)
  starts = ranking.units(0, fitting) - i128(fitting) * (length - 1)

  // The bonuses make up for the places that are taken, and come to at most half of the tickets.
  Trader { span, length, most_drawn, fitting, bonus: Int(min(taken, starts) / fitting) }
}

pub fn Trader.try_trade(self, ground: Ground, edit occupancy: Occupancy, edit source: any Source) {
  spec stretches = ground.stretches()

  proved require @fits(ground.ranked()) and occupancy.lengths.get(@span) == @length
  proved require is_valid(occupancy, stretches)
  claim is_valid(occupancy, stretches) and occupancy.lengths == (old occupancy).lengths
  claim occupancy.spacing == (old occupancy).spacing
  claim draws_of(old source).is_prefix_of(draws_of(source))
  claim if is_recorded(source) { draws_since(old source, source).size >= 1 }

  home = occupancy.homes[@span]
  offered = @draw_offer(ground.ranked(), edit source)
  if offered == home { return }

  (from, to) = (Party(ground, occupancy, home), Party(ground, occupancy, offered))
  offer = Offer { span: @span, from, to }
  draft = draw_draft(occupancy, offer, @most_drawn, edit source) else return

  // The offered stretch gains the draft's units and this many spans, and the span's own loses them.
  count = 1 + draft.following.size - draft.displaced.size
  proof are_part_of_the_load(occupancy, draft.following + [@span], from.home)
  proof are_part_of_the_load(occupancy, draft.displaced, to.home)
  from_after = from.crowding().plus(-draft.units, -count) else return
  to_after = to.crowding().plus(draft.units, count) else return

  log_odds =
    draft.log_odds + from.crowding().log_growth(from_after) + to.crowding().log_growth(to_after)
  odds = log_odds.exp() * @tickets(from.length) / @tickets(to.length)
  if draw_fraction(edit source) <= odds { carry_out(edit occupancy, @span, offered, draft) }
}

fn carry_out(edit occupancy: Occupancy, span: Size, to: Size, draft: Draft) {
  spec before = old occupancy

  proved require span < before.homes.size and before.homes[span] != to
  proved require draft.is_for(before, span, to)
  claim occupancy.lengths == before.lengths and occupancy.spacing == before.spacing
  claim every i, home in occupancy.homes {
    home == before.homes[i] or home == before.homes[span] or home == to
  }

  claim every home: Size {
    occupancy.load_of(home) - before.load_of(home)
      == if home == to {
        draft.units
      } else if home == before.homes[span] {
        -draft.units
      } else {
        0
      }
  }

  from = occupancy.homes[span]
  move_all(edit occupancy, draft.displaced, to, from)
  move_all(edit occupancy, draft.following, from, to)
  occupancy.move(span, to)
}

fn move_all(edit occupancy: Occupancy, spans: [Size], from: Size, to: Size) {
  spec before = old occupancy
  spec lengths = padded(before.lengths, before.spacing)

  proved require are_among(spans, before.homes, from) and from != to
  claim occupancy.lengths == before.lengths and occupancy.spacing == before.spacing
  claim every i, home in occupancy.homes {
    home == if spans.has(i) { to } else { before.homes[i] }
  }

  claim every home: Size {
    units = length_of(spans, lengths)
    occupancy.load_of(home) - before.load_of(home)
      == if home == to { units } else if home == from { -units } else { 0 }
  }

  for done, span in spans {
    invariant every i, home in occupancy.homes {
      home == if spans[..done].has(i) { to } else { before.homes[i] }
    }

    invariant every home: Size {
      units = length_of(spans[..done], lengths)
      occupancy.load_of(home) - before.load_of(home)
        == if home == to { units } else if home == from { -units } else { 0 }
    }

    occupancy.move(span, to)
  }
}

// Returns the index of the stretch with the winning ticket.
fn Trader.draw_offer(self, ranking: Ranking, edit source: any Source) -> Size {
  proved require @fits(ranking)
  claim any rank in 0..@fitting { result == ranking.homes[rank] }
  claim draws_of(old source).is_prefix_of(draws_of(source))
  claim if is_recorded(source) { draws_since(old source, source).size >= 1 }

  ticket = draw_wide(edit source, @tickets_before(ranking, @fitting))
  var rank = Size(0), count = @fitting
  while count > 1 {
    half = count / 2
    if @tickets_before(ranking, rank + half) <= ticket { rank += half }
    count -= half
  }

  ranking.homes[rank]
}

fn Trader.tickets_before(self, ranking: Ranking, rank: Size) -> i128 {
  proved require @fits(ranking) and rank <= @fitting
  claim result >= rank

  proof sum_bounds(ranking.lengths[..rank], own => own, @length, Int.max_value())
  ranking.units(0, rank) + i128(rank) * (@bonus - (@length - 1))
}

fn Trader.tickets(self, size: Length) -> F64 { F64(size - @length + 1) + F64(@bonus) }

// The span fits in each of the stretches that it may be offered.
pub spec fn Trader.fits(self, ranking: Ranking) -> Bool {
  @fitting <= ranking.lengths.size and ranking.lengths[@fitting - 1] >= @length
}
