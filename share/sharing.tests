fn charges(cleaning: Money, costs: List<Cost>) -> List<Money> {
  pool = split(cleaning, costs).pool
  costs.map(cost => pool.charge(cost))
}

test "the cleaning is shared in proportion to the stand-alone costs" {
  expect charges(600, [500, 300, 200]) == [300, 180, 120]
}

test "the factory pays whatever the cleaning cost beyond the stand-alone costs" {
  expect charges(1_250, [500, 300, 200]) == [500, 300, 200]
  expect split(1_250, [500, 300, 200]).excess == 250
  expect split(1_000, [500, 300, 200]).excess == 0
}

test "brands with the same figure pay the same, and the factory pays the odd cents" {
  expect charges(200, [90, 90, 90]) == [66.66, 66.66, 66.66]
  expect split(200, [90, 90, 90]).rounding == 0.02
}

test "days with nothing to share, or nobody to share it" {
  expect charges(0, [500, 0]) == [0, 0]
  expect charges(80, [500, 0]) == [80, 0]
  expect charges(each(0, 80), [0, 0]) == [0, 0]
  expect split(80, []).excess == 80
}

test "the largest day doesn't overflow" {
  costs = List.filled(200, Cost.of(1_000_000) else never)
  expect charges(199_000_000, costs).all(charge => charge == 995_000)
}
