// Takes the amounts in tenths of a centavo.
fn rounded(tenths: [Int], total: Int) -> List<Int> {
  round_parts(tenths.map(amount => big.Integer.from_int(amount).mul_int(per_centavo / 10)), total)
}

test "the spare centavos go to the parts that lost the most" {
  expect rounded([13, 24, 32], 7) == [1, 3, 3]
  expect rounded([16, 28, 37], 8) == [1, 3, 4]
}

test "the earlier part wins a tie" {
  expect rounded([4, 4, 4, 4], 2) == [1, 1, 0, 0]
  expect rounded([15, 25], 4) == [2, 2]
  expect rounded([25, 15], 4) == [3, 1]
}

test "a part that's already whole is left alone" {
  expect rounded([0, 10, 5], 2) == [0, 1, 1]
  expect rounded([5, 10], 2) == [1, 1]
  expect rounded([], 0) == []
}

test "the largest total can be divided" {
  almost_all = big.Integer.from_int(Int.max_value() - 1).mul_int(per_centavo).add_int(2)
  expect round_parts([almost_all, big.Integer.from_int(per_centavo - 2)], Int.max_value())
    == [Int.max_value() - 1, 1]
}

type Tenths = Int where 0 <= it <= 40

test "the parts add up, and each is less than a centavo off" (drawn: List<Tenths>) {
  tenths: List<Int> = drawn.map(amount => Int(amount))
  total = tenths.sum().mul_div(1, 10, :half_even) else never
  centavos = rounded(tenths, total)
  expect centavos.size == tenths.size and centavos.sum() == total
  for at, amount in tenths { expect (centavos[at] * 10 - amount).abs() < 10 }
}
