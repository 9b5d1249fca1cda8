const yields = Yields { ground: 80, butter: 40, powder: 50 }

test "butter is pressed for, however much powder is in stock" {
  work = work_for(Cocoa { butter: 20 }, Cocoa { powder: 1000 }, yields)
  expect work == Work { to_roast: 62.5, to_press: 50 }
}

test "one pressing serves both butter and powder" {
  work = work_for(Cocoa { ground: 20, butter: 20, powder: 30 }, Cocoa {}, yields)
  expect work == Work { to_roast: 100, to_press: 60 }
}

test "what's in stock isn't made again" {
  work = work_for(Cocoa { ground: 8, powder: 30 }, Cocoa { powder: 30 }, yields)
  expect work == Work { to_roast: 10, to_press: 0 }
}

test "lots keep their age, and the older one gets the crumb" {
  expect process([10.1, 0, 10.1], 50) == [5.1, 0, 5]
}
