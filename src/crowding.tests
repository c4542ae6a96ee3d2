import ../tests/model { all_layouts }
import ./span { Span }

test "a small stretch has the placements that can be listed" {
  (size, lengths) = (each(6..=9), [1, 3, 2].list().first_items(each(0..=3)))
  crowding = Crowding { free: u64(size - lengths.sum()), count: lengths.size }
  placements = Crowding { free: u64(size), count: 0 }.log_growth(crowding).exp()
  expect placements.is_near(F64(all_layouts([Span(0, 0, size)], lengths).size), 1e-9)
}

test "the logarithm is accurate for any number of spans and of free units" {
  count = each(1, 15, 16, 17, 18, 40, 3000)
  free = each(0, 1, 15, 16, 17, 1699, 1700, 4000, 299_999, 300_000, 1 << 30, base, 1 << 53, 1 << 62)
  last = F64(free + count)
  logs = List.filled_by(count, i => (F64(free + i + 1) / last).ln())

  // One running total of thousands of large logarithms would be less accurate than the code that it
  // checks. So they're made small, by taking out the last factor, and are added up in chunks.
  total = logs.chunks(50).map(chunk => chunk.sum()).sum() + F64(count) * (last / F64(base)).ln()
  expect Crowding { free: u64(free), count }.log_placements().is_near(total, 1e-14 * F64(count))
}
