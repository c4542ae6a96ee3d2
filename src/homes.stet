// Draws the stretch that each span will lie in, which is its home, for `place` and the shuffles
// across stretches.

import ./failures { Retries, RetriesExhausted }
import ./ground { Ground }
import ./loads { have_room, is_roomy, load, one_span_moves, share, stuck_is_not_roomy }
import ./picker { Picker }
import ./source { Source, draw_below, draws_of, draws_since, is_recorded }
import ./spacing { Spacing, padded }
import ./span { Length }

// Returns a random stretch for each length, such that every stretch has room for its spans.
pub fn draw_homes(
  ground: Ground,
  lengths: [Length],
  edit source: any Source,
  retries: Retries,
  spacing: Spacing = 0,
) -> List<Size> fails RetriesExhausted {
  spec stretches = ground.stretches()

  proved require lengths.is_empty() or not stretches.is_empty()
  claim if succeeds {
    result.size == lengths.size and every home in result { home < stretches.size }
  }

  claim if succeeds { have_room(stretches, lengths, result, spacing) }
  claim if is_roomy(stretches, lengths, spacing) { succeeds }
  claim if fails RetriesExhausted(spent) { spent.retries == retries }
  claim draws_of(old source).is_prefix_of(draws_of(source))
  claim if is_recorded(source) and succeeds { draws_since(old source, source).size >= lengths.size }

  var longest_first = List.filled_by(lengths.size, i => i)
  prove longest_first == range_list(0, lengths.size)
  longest_first.sort_by_int(i => -lengths[i])
  for tried in 0..=retries {
    invariant tried == 0 or not is_roomy(stretches, lengths, spacing)

    var homes = attempt(ground, lengths, longest_first, spacing, edit source) else continue
    shuffle_ties(edit homes, lengths, longest_first, proof_only(spacing), edit source)
    return homes
  }

  fail RetriesExhausted { retries }
}

// Deals out the homes again among the spans of each length. Those that picked first had the better
// choice, and that mustn't follow their order in the caller's list.
//
// Picking in the random order that `draw_order` gives would be as fair, but is half as slow again
// on 2 million spans. It also takes random numbers when all lengths differ, which this doesn't, so
// using it here would change the layouts that a seed gives.
fn shuffle_ties(
  edit homes: List<Size>,
  lengths: [Length],
  longest_first: [Int],
  spacing: ProofOnly<Spacing>,
  edit source: any Source,
) {
  spec all = range_list(0, lengths.size)
  spec needs = padded(lengths, spacing)

  proved require homes.size == lengths.size and every i in longest_first { 0 <= i < lengths.size }
  claim homes.size == lengths.size and every home in homes { (old homes).has(home) }
  claim every home: Int {
    load(all, needs, homes, home) == load(all, needs, old homes, home)
  }

  claim draws_of(old source).is_prefix_of(draws_of(source))

  var first_tied = 0
  for at in 1..longest_first.size {
    invariant every k in first_tied..min(at, longest_first.size) {
      lengths[longest_first[k]] == lengths[longest_first[first_tied]]
    }

    span = longest_first[at]
    if lengths[span] == lengths[longest_first[first_tied]] {
      other = longest_first[first_tied + draw_below(edit source, at - first_tied + 1)]
      proof one_span_moves(needs, homes, span, homes[other])
      proof one_span_moves(needs, homes.with_item_at(span, homes[other]), other, homes[span])
      homes.swap(span, other)
    } else {
      first_tied = at
    }
  }
}

fn attempt(
  ground: Ground,
  lengths: [Length],
  longest_first: [Int],
  spacing: Spacing,
  edit source: any Source,
) -> List<Size>? {
  spec stretches = ground.stretches()

  proved require lengths.is_empty() or not stretches.is_empty()
  proved require is_permutation(longest_first, range_list(0, lengths.size))
  proved require every i in longest_first { 0 <= i < lengths.size }
  proved require every k in 1..longest_first.size {
    lengths[longest_first[k - 1]] >= lengths[longest_first[k]]
  }

  claim if result is some(homes) {
    homes.size == lengths.size and every home in homes { home < stretches.size }
  }

  claim if result is some(homes) { have_room(stretches, lengths, homes, spacing) }
  claim if is_roomy(stretches, lengths, spacing) { result is not none }
  claim draws_of(old source).is_prefix_of(draws_of(source))
  claim if is_recorded(source) and result is not none {
    draws_since(old source, source).size >= lengths.size
  }

  first = longest_first.first() else return []
  ranking = ground.ranked()
  var picker = Picker(ranking, lengths.size, lengths[first])
  var homes = List.filled(lengths.size, Size(0))
  spec needs = padded(lengths, spacing)
  spec var free = stretches.map(stretch => Int(stretch.length()))
  for done, i in longest_first {
    // The room that's gone is what the spans so far have taken, in each stretch and in all.
    invariant every home, room in free {
      room >= -spacing
        and room == stretches[home].length() - load(longest_first[..done], needs, homes, home)
    }

    invariant free.sum()
      == stretches.sum(stretch => stretch.length())
        - longest_first[..done].sum(k => needs.get(k) else 0)

    invariant every rank, home in ranking.homes { picker.free[rank] == max(0, free[home]) }
    invariant picker.expects(longest_first.size - done)

    proof stuck_is_not_roomy(stretches, lengths, spacing, free, longest_first, done)
    spec before = homes
    homes[i] = ranking.homes[try picker.reserve(lengths[i], edit source, spacing)]
    spec free = free.with_item_at(homes[i], free[homes[i]] - needs[i])

    // The earlier spans keep their homes.
    prove every home in 0..stretches.size {
      load(longest_first[..done], needs, homes, home)
        == load(longest_first[..done], needs, before, home)
    } by {
      sum_same(
        longest_first[..done],
        k => share(needs, homes, home, k),
        k => share(needs, before, home, k),
      )
    }
  }

  prove every home in 0..stretches.size {
    load(longest_first, needs, homes, home) == load(range_list(0, lengths.size), needs, homes, home)
  }

  homes
}
