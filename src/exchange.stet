// A round in which stretches exchange all their spans. It keeps all valid layouts equally likely.
//
// The spans of a stretch move as one group, and the groups take turns from the longest. Each is
// offered the stretches that it fits and that no earlier group has. Any group in one of those is no
// longer than itself, and so fits in its place. So no offer is wasted, however many stretches are
// too short or too full. Metropolis's rule then accepts it as often as luck would.
//
// Nothing here may depend on where the groups are, beyond what an exchange leaves unchanged.

import ./crowding { Crowding }
import ./ground { Ground }
import ./loads { groups_have_room }
import ./occupancy { Occupancy, are_part_of_the_load, is_valid }
import ./order { draw_order }
import ./ranking { Ranking }
import ./row { Row }
import ./source { Source, draw_below, draw_fraction, draws_of }
import ./span { Length }

// The `count` spans in the stretch of this `rank`, which need a stretch of at least this `length`.
data Group { length: Length, count: Size, rank: Size }

// `groups` is in order of turn, and `turns` has the turn of the group at each rank that has one.
type Round { ranking: Frozen<Ranking>, groups: List<Group>, turns: Map<Size, Size> }
  claim are_placed(@groups, @ranking)
  claim every turn, group in @groups { @turns.get(group.rank) == turn }
  claim every rank, turn in @turns { turn < @groups.size and @groups[turn].rank == rank }

pub fn exchange_stretches(ground: Ground, edit occupancy: Occupancy, edit source: any Source) {
  spec stretches = ground.stretches()

  proved require is_valid(occupancy, stretches)
  claim never panics except [draw_below]
  claim terminates
  claim is_valid(occupancy, stretches) and occupancy.lengths == (old occupancy).lengths
  claim occupancy.spacing == (old occupancy).spacing
  claim draws_of(old source).is_prefix_of(draws_of(source))

  // Where most spans are alone, a round costs the most beside their trades, and adds the least to
  // them. So up to half of those rounds are left out.
  occupied = occupancy.occupied()
  if occupied.is_empty() or draw_below(edit source, 2 * occupied.size) >= occupancy.homes.size {
    return
  }

  ranking = ground.ranked()
  start = draw_round(ground, occupancy, occupied, edit source)
  var round = copy start
  round.play(edit source)
  if round.groups == start.groups { return }

  homes = occupancy.homes.map(home => {
    Size(ranking.homes[round.groups[start.turns[ranking.ranks[home]]].rank])
  })

  // Each group fits where it has ended up.
  prove every i, home in occupancy.homes {
    occupancy.load_of(home) <= stretches[homes[i]].length() + occupancy.spacing
  } by {
    prove occupied.has(home)
  }

  proof groups_have_room(stretches, occupancy.lengths, occupancy.homes, homes, occupancy.spacing)
  occupancy = Occupancy(occupancy.lengths, occupancy.span_tiers, homes, occupancy.spacing)
}

fn draw_round(
  ground: Ground,
  occupancy: Occupancy,
  occupied: [Size],
  edit source: any Source,
) -> Round {
  proved require is_valid(occupancy, ground.stretches()) and occupied.all_distinct(home => home)
  proved require every home in occupied { occupancy.homes.has(home) }
  claim identical(result.ranking, ground.ranked())
  claim every home in occupied {
    result.turns.get(ground.ranked().ranks[home]) is some(turn)
      and result.groups[turn].length == occupancy.load_of(home) - occupancy.spacing
  }

  claim draws_of(old source).is_prefix_of(draws_of(source))

  groups = occupied.map(home => group_in(home, ground, occupancy))
  order = draw_order(groups.map(group => group.length), edit source)
  round = Round(ground.ranked(), order.map(i => groups[i]))
  prove every i, group in groups {
    order.find(i) is some(turn)
      and round.groups[turn] == group
      and round.turns.get(group.rank) == turn
  } by {
    prove range_list(0, groups.size)[i] == i and order.has(i)
  }

  round
}

fn group_in(home: Size, ground: Ground, occupancy: Occupancy) -> Group {
  proved require is_valid(occupancy, ground.stretches()) and occupancy.homes.has(home)
  claim never panics
  claim result.length == occupancy.load_of(home) - occupancy.spacing
  claim result.rank == ground.ranked().ranks[home]

  proof if occupancy.homes.find(home) is some(span) {
    are_part_of_the_load(occupancy, [span], home)
  }

  tenants = occupancy.tenants_of(home)
  Group {
    length: Int(tenants.load - occupancy.spacing),
    count: tenants.count,
    rank: ground.ranked().ranks[home],
  }
}

fn Round.new(ranking: Frozen<Ranking>, take groups: List<Group>) -> Round {
  proved require are_placed(groups, ranking) and groups.all_distinct(group => group.rank)
  claim result.groups == old groups and identical(result.ranking, ranking)

  var turns = Map<Size, Size>()
  for turn, group in groups {
    invariant every earlier in 0..turn { turns.get(groups[earlier].rank) == earlier }
    invariant every rank, own in turns { own < turn and groups[own].rank == rank }

    turns[group.rank] = turn
  }

  Round { ranking, groups, turns }
}

// Half of the rounds are played backward, so that a round is as likely as its reverse.
fn Round.play(edit self, edit source: any Source) {
  claim @has_groups_of(old self)
  claim draws_of(old source).is_prefix_of(draws_of(source))

  is_forward = draw_below(edit source, 2) == 0
  var row = Row(), put_off = List<Size>()
  for turn in 0..@groups.size {
    invariant @has_groups_of(old self) and row.removed() == turn
    invariant put_off.size <= turn and every rank in put_off { rank < @ranking.lengths.size }

    fitting = @ranking.count_fitting(@groups[turn].length)
    proof pigeonhole_in_range(@groups[..turn + 1], group => group.rank, 0, fitting)
    offer = row.draw(fitting, edit source)
    if is_forward {
      @try_exchange(turn, offer, edit source)
      @try_nearby(turn, edit source)
    } else {
      // The offer will still stand, since no later group can move this one or an earlier one.
      put_off.push(offer)
    }

    row.remove(@groups[turn].rank)
  }

  for turn, offer in reverse put_off {
    @try_nearby(turn, edit source)
    @try_exchange(turn, offer, edit source)
  }
}

// Offers the group a stretch that ranks near its own, mostly the next. Those of about its length
// are the likeliest to accept, and could be lost among many that have the room but seldom do.
fn Round.try_nearby(edit self, turn: Size, edit source: any Source) {
  proved require turn < @groups.size
  claim @has_groups_of(old self)
  claim draws_of(old source).is_prefix_of(draws_of(source))

  (own, count) = (@groups[turn].rank, @ranking.lengths.size)
  number = draw_below(edit source, 2 * count)
  distance = count / (number / 2 + 1)
  offer = if number % 2 == 0 { own + distance } else { own - distance }
  if 0 <= offer < count { @try_exchange(turn, offer, edit source) }
}

fn Round.try_exchange(edit self, turn: Size, offer: Size, edit source: any Source) {
  proved require turn < @groups.size and offer < @ranking.lengths.size
  claim @has_groups_of(old self)
  claim draws_of(old source).is_prefix_of(draws_of(source))

  group = @groups[turn]
  (here, there) = (@ranking.lengths[group.rank], @ranking.lengths[offer])
  holder: Size? = @turns.get(offer)
  if there < group.length or (holder is some(other) and other <= turn) { return }

  if here != there {
    var log_odds = group.log_growth(here, there)
    if holder is some(other) { log_odds += @groups[other].log_growth(there, here) }
    if draw_fraction(edit source) > log_odds.exp() { return }
  }

  if holder is some(other) {
    @groups[other].rank = group.rank
    @turns[group.rank] = other
  } else {
    @turns.swap_remove(group.rank)
  }

  @groups[turn].rank = offer
  @turns[offer] = turn
}

// The logarithm of the factor by which the group's placements grow, from one length of stretch to
// another.
fn Group.log_growth(self, from: Length, to: Length) -> F64 {
  proved require @length <= min(from, to)

  before = Crowding { free: u64(from - @length), count: @count }
  before.log_growth(Crowding { ..before, free: u64(to - @length) })
}

// The groups come longest first, and each fits in its stretch.
spec fn are_placed(groups: [Group], ranking: Ranking) -> Bool {
  every turn, group in groups {
    group.rank < ranking.lengths.size
      and group.length <= ranking.lengths[group.rank]
      and every earlier in 0..turn { groups[earlier].length >= group.length }
  }
}

spec fn Round.has_groups_of(self, other: Round) -> Bool {
  identical(@ranking, other.ranking)
    and @groups.size == other.groups.size
    and every turn, group in @groups { group.length == other.groups[turn].length }
}
