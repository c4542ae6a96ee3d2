import ../tests/sources { Scripted }

test "each rank that's left comes from one number" (picks: List<u8>) {
  var row = Row(), left = List<Size>()
  for pick in picks {
    // The end moves on by up to two ranks, as it does when lighter groups fit more stretches.
    for _ in 0..Int(pick) % 2 + Int(left.is_empty()) { left.push(row.removed() + left.size) }
    drawn = List.filled_by(left.size, number => {
      var source = Scripted { script: [number] }
      rank = row.draw(row.removed() + left.size, edit source)
      expect source.limits == [left.size]
      rank
    })

    expect drawn.sorted() == left
    row.remove(left.remove(Int(pick) / 2 % left.size))
  }
}
