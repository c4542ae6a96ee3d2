// The order in which spans, or groups of them, take their turns on a comparison's walk.

import ./source { Source, draw_below, draws_of }
import ./span { Length }

// Returns the spans' indexes, longest first. Ties are broken at random, since the caller's order
// often follows where the spans are, and the trades mustn't depend on that.
//
// A walk needs the order itself, so it can't make up for ties afterward, as `shuffle_ties` does in
// homes.stet. This takes a number for each span after the first, whether or not any tie.
pub fn draw_order(lengths: [Length], edit source: any Source) -> List<Size> {
  claim result.size == lengths.size and every i in result { i < lengths.size }
  claim is_permutation(result, range_list(0, lengths.size))
  claim every j in 0..result.size {
    every i in 0..j { lengths[result[i]] >= lengths[result[j]] }
  }

  claim draws_of(old source).is_prefix_of(draws_of(source))

  var order = List.filled_by(lengths.size, i => Size(i))
  for i in 1..order.size {
    invariant is_permutation(order, range_list(0, lengths.size))

    order.swap(i, draw_below(edit source, i + 1))
  }

  order.sort_by_int(i => -lengths[i])
  order
}
