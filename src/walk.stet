// The stretches for a comparison's trials, which it reaches from the observed ones by spans' trades
// and by whole stretches' exchanges.
//
// Trials that are near each other on such a walk are alike, and the first is like the observed
// layout. So if the walk only led away from it, that layout would be at one end, and would be the
// most extreme too often. It's put at a random point instead, by walking from it twice. A step is
// as likely as its reverse, so the first leg can be read backward, and the two then make one walk.
// If the observed layout came by luck, nothing tells it from the trials on that walk, and so it's
// as likely to have one rank among them as another, however little the spans move.
// (Besag and Clifford, "Generalized Monte Carlo significance tests", 1989.)

import ./exchange { exchange_stretches }
import ./ground { Ground }
import ./loads { have_room }
import ./occupancy { Occupancy, is_valid }
import ./order { draw_order }
import ./source { Source, draw_wide, draws_of, draws_since, is_recorded }
import ./spacing { Spacing, pad }
import ./span { Length }
import ./tiers { tiers_of }
import ./trade { Trader }

// `first_leg` is the number of steps that are left before the walk goes back to `start`, or none
// once it has.
pub type Walk { traders: List<Trader>, start: Occupancy, now: Occupancy, first_leg: Int? }

// Starts a walk of this many steps, from the stretches that `homes` gives.
pub fn Walk.new(
  ground: Ground,
  lengths: [Length],
  homes: [Size],
  steps: Int,
  edit source: any Source,
  spacing: Spacing = 0,
) -> Walk {
  proved require steps >= 0 and every length in lengths { not ground.is_too_short_for(length) }
  proved require homes.size == lengths.size
    and every home in homes { home < ground.stretches().size }
  proved require have_room(ground.stretches(), lengths, homes, spacing)
  claim result.is_for(ground, lengths, spacing)
  claim draws_of(old source).is_prefix_of(draws_of(source))

  order = draw_order(lengths, edit source)
  traders = traders_for(ground, lengths, order, spacing)
  start = Occupancy(lengths, tiers_of(lengths, order, spacing), homes, spacing)
  first_leg = Int(draw_wide(edit source, i128(steps) + 1))
  Walk { traders, start, now: start, first_leg }
}

// Takes a step, and returns the stretch that each span then has.
pub fn Walk.step(edit self, ground: Ground, edit source: any Source) -> List<Size> {
  spec lengths = old @start.lengths
  spec spacing = old @start.spacing

  proved require @is_for(ground, lengths, spacing)
  claim @is_for(ground, lengths, spacing)
  claim result.size == lengths.size and every home in result { home < ground.stretches().size }
  claim have_room(ground.stretches(), lengths, result, spacing)
  claim draws_of(old source).is_prefix_of(draws_of(source))
  claim if is_recorded(source) { draws_since(old source, source).size >= lengths.size }

  if @first_leg == 0 { @now = @start }
  @first_leg = if @first_leg is some(left) and left > 0 { left - 1 } else { none }

  // The spans take their turns there and back, so that a step is the same in reverse.
  for trader in @traders { trader.try_trade(ground, edit @now, edit source) }
  exchange_stretches(ground, edit @now, edit source)
  for trader in reverse @traders { trader.try_trade(ground, edit @now, edit source) }
  @now.homes
}

fn traders_for(ground: Ground, lengths: [Length], order: [Size], spacing: Spacing) -> List<Trader> {
  proved require every length in lengths { not ground.is_too_short_for(length) }
  proved require every span in order { span < lengths.size }
  claim result.size == order.size and every trader in result {
    trader.fits(ground.ranked()) and lengths.get(trader.span) == trader.length
  }

  taken = lengths.sum(length => i128(pad(length, spacing)))
  var traders = List<Trader>(), shorter_units = i128(0)
  for shorter, span in order.reversed() {
    invariant traders.size == shorter and 0 <= shorter_units <= shorter * u64.max_value()

    // A span lands on about as large a share of the shorter ones as it has of their room, which is
    // at least their units and its own. Holding its drafts to a few times that many spans keeps a
    // step from taking quadratic time.
    units = pad(lengths[span], spacing)
    most_drawn = Size(2 + 3 * shorter * units / (shorter_units + units))
    traders.push(Trader(ground.ranked(), span, lengths[span], taken, most_drawn))
    shorter_units += units
  }

  traders.reversed()
}

// The walk has a trader for each of these spans, and valid stretches for them on this ground.
pub spec fn Walk.is_for(self, ground: Ground, lengths: [Length], spacing: Spacing) -> Bool {
  @start.lengths == lengths
    and @now.lengths == lengths
    and @start.spacing == spacing
    and @now.spacing == spacing
    and is_valid(@start, ground.stretches())
    and is_valid(@now, ground.stretches())
    and @traders.size == lengths.size
    and every trader in @traders {
      trader.fits(ground.ranked()) and lengths.get(trader.span) == trader.length
    }
}
