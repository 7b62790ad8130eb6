test "energy moves between stores, and what goes missing is put down to its cause" {
  var ledger = Ledger(2000)
  expect ledger.settle(Stores { speed: 1700 }, :plant)
  expect ledger.settle(Stores { speed: 500, bend: 900, height: 280 }, :friction)
  expect Loss.all.map(loss => ledger.lost(loss)) == [300, 0, 20, 0, 0]
}

test "energy that's been lost doesn't come back" {
  var ledger = Ledger(2000)
  expect ledger.settle(Stores { speed: 1700 }, :plant)
  expect not ledger.settle(Stores { height: 1701 }, :friction)
  expect ledger.stores == Stores { speed: 1700 }
}

test "her muscles give up to their limit, and braking doesn't refill them" {
  var ledger = Ledger(2000)
  expect ledger.exert(Stores { height: 2000 + muscle_limit })
  expect ledger.exert(Stores { height: 2000 })
  expect ledger.lost(:braking) == muscle_limit
  expect not ledger.exert(Stores { height: 2001 })
}
