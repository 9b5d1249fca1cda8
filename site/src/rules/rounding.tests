test "a weight goes to the nearest kilogram, and a half goes up" {
  weights: List<Kg> = [0, 0.4, 0.5, 12.5, 13.5, 898.8]
  expect weights.map(nearest) == [0, 0, 1, 13, 14, 899]
  expect nearest(-12.5) == -13 and nearest(-12.4) == -12
}

test "parts whose nearest kilograms add up are left at those" {
  expect round_to_total([80.9, -60.6, -20.3], 0) == [81, -61, -20]
  expect round_to_total([], 0) == []
}

test "otherwise the part that was closest to a half gives way, and a whole one never does" {
  expect round_to_total([60.3, 20.4], 81) == [60, 21]
  expect round_to_total([60.6, 20.7], 81) == [60, 21]
  expect round_to_total([1000, -101.5, 0], 899) == [1000, -101, 0]
  expect round_to_total([0.5, 0.5], 1) == [0, 1]
  expect round_to_total([0.4, -0.5, -0.5], 0) == [0, 0, 0]
}
