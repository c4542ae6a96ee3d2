type Home = Int where 0 <= it <= 3
type Spans = List<(Length, Home, u8)> where it.size >= 1

test "each stretch has the spans that were last moved there" (
  spans: Spans,
  moves: List<(u8, Home)>,
) {
  lengths = spans.map(span => span.0)
  var homes = spans.map(span => Size(span.1))
  spacing = each(Spacing(0), Spacing(3), Spacing(1 << 63))
  tiers = spans.map(span => Size(Int(span.2) % spans.size))
  var occupancy = Occupancy(lengths, tiers, homes, spacing)
  for (pick, to) in moves {
    span = Int(pick) % spans.size
    occupancy.move(span, to)
    homes[span] = to
    expect occupancy.homes == homes and occupancy.tenants.size == Set.of(homes).size
    for home in 0..=3 {
      members = List.filled_by(spans.size, i => Size(i)).filter(i => homes[i] == home)
      tenants = occupancy.tenants_of(home)
      expect tenants.count == members.size
        and tenants.load == members.sum(i => lengths[i] + spacing)
      for tier in 0..spans.size {
        own = members.filter(i => tiers[i] == tier)
        expect tenants.tier(tier).members.sorted() == own
        expect tenants.tier(tier).load == own.sum(i => lengths[i] + spacing)
      }
    }
  }
}
