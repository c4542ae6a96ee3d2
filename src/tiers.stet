// Sorts spans into tiers of like length, for trades to deal with one at a time.

import ./spacing { Spacing, pad }
import ./span { Length }

// The most that the variance of a tier's lengths may be, over the square of their mean. With more,
// trades are refused more often. With less, there are more tiers for each trade to go through.
const most_spread = 1.0

// Returns each span's tier, from 0 for the longest.
pub fn tiers_of(lengths: [Length], longest_first: [Size], spacing: Spacing) -> List<Size> {
  proved require longest_first.size == lengths.size
    and every i in longest_first { i < lengths.size }
  claim result.size == lengths.size and every tier in result { tier <= lengths.size }

  var tiers = List.filled(lengths.size, Size(0)), tier = Size(0)
  var count = 0.0, sum = 0.0, squares = 0.0
  for span in longest_first {
    length = F64(u64(pad(lengths[span], spacing)))
    if (count + 1.0) * (squares + length * length) > (1.0 + most_spread) * (sum + length).powi(2) {
      tier += 1
      (count, sum, squares) = (0.0, 0.0, 0.0)
    }

    (count, sum, squares) = (count + 1.0, sum + length, squares + length * length)
    tiers[span] = tier
  }

  tiers
}
