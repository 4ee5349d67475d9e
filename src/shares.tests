test "each number of hundredths is kept in a byte, and comes back exactly" {
  fractions = List.filled_by(101, hundredths => F64(hundredths) / 100.0)
  shares = Shares.of(fractions)
  expect shares.values is :hundredths(_) and shares.list() == fractions
}

test "a share that isn't in whole hundredths is kept exactly" {
  share = each(0.001, 0.555, 0.1 + 0.2, 1e-300, 1.0 - 1e-16)
  expect Shares.of([0.25, share, 1.0]).list() == [0.25, share, 1.0]
}

test "joined shares are the two lists, whichever way each is kept" (
  first: List<u8>,
  second: List<u8>,
) {
  (first_parts, second_parts) = (each(100.0, 128.0), each(100.0, 128.0))
  one = first.map(n => F64(n % 101) / first_parts)
  other = second.map(n => F64(n % 101) / second_parts)
  var shares = Shares.of(one)
  shares.append(Shares.of(other))
  both = one + other
  expect shares.list() == both and shares.count() == both.size
  expect shares.sum_in_order() == both.sum()
    and shares.sum().is_near(both.sum(), 1e-12 * both.sum())
  expect shares.has_habitat() == both.any(share => share > 0.0)
  for index, share in both { expect shares.at(index) == share }
}
