test "the oldest lot is used first" {
  account = settle([30, 50, 0], [0, 0, 40], 60, 0)
  expect account.lots.map(lot => lot.used) == [30, 30, 0]
  expect account.lots.map(lot => lot.closing) == [0, 20, 40]
}

test "a lot can be used in its last month, and only the rest of it expires" {
  account = settle([30, 50], [0, 5], 10.5, 1)
  expect account.total == Movement { opening: 80, added: 5, used: 10.5, expired: 19.5, closing: 55 }
}

test "in whole kilograms, what's used gives way where the nearest wouldn't add up" {
  expect settle([0], [1000], 101.2, 0).total.in_whole_kg()
    == Movement { opening: 0, added: 1000, used: 101, expired: 0, closing: 899 }
  expect settle([0], [1000], 101.5, 0).total.in_whole_kg()
    == Movement { opening: 0, added: 1000, used: 101, expired: 0, closing: 899 }
  expect settle([0.4, 0], [0, 0.4], 0.3, 0).total.in_whole_kg()
    == Movement { opening: 0, added: 1, used: 0, expired: 0, closing: 1 }
}
