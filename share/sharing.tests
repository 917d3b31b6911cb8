// Each slope is its slates to a row, and the rows that it wants.
fn rows_given(count: SlateCount, slopes: [(Int, Int)]) -> List<Int> {
  var shares = slopes.map(((per_row, wanted)) => Share { per_row, wanted })
  share_out(count, edit shares)
  shares.map(share => Int(share.rows))
}

test "the first slope gets the odd row" { expect rows_given(100, [(13, 12), (13, 12)]) == [4, 3] }

test "a slope that's passed over doesn't stop the others" {
  expect rows_given(100, [(13, 12), (13, 12), (4, 5)]) == [3, 3, 5]
  expect rows_given(100, [(101, 12), (13, 0), (13, 2), (13, 12)]) == [0, 0, 2, 5]
}

test "the largest lot is shared to its last slate" {
  expect rows_given(100_000, [(1, 40_000), (1, 40_000), (1, 40_000)]) == [33_334, 33_333, 33_333]
}

test "rounds that are given at once come to the same as a row at a time" (
  count: u16,
  drawn: List<(u8, u8)>,
) {
  slopes = drawn.map(((per_row, wanted)) => (1 + Int(per_row % 20), Int(wanted % 30)))
  var left = Int(count % 1_000), rows = List.filled(slopes.size, 0)
  for _ in 0..30 {
    for at, (per_row, wanted) in slopes {
      if rows[at] == wanted or left < per_row { continue }
      rows[at] += 1
      left -= per_row
    }
  }

  expect rows_given(count % 1_000, slopes) == rows
}
