import json

fn after(attempts: [Bool]) -> Meet {
  var meet = Meet()
  for is_clean in attempts { _ = meet.score(is_clean) }
  meet
}

test "the third miss ends the meet, and a fourth attempt doesn't count even if it's clean" {
  expect not after([false, false]).is_over()
  var meet = after([false, false, false])
  expect meet.is_over()
  expect not meet.score(true)
  expect meet.record == 0
}

test "a clearance at the third attempt sets the record, and the next height has three more" {
  meet = after([false, false, true, false, false])
  expect (meet.record, meet.bar, meet.misses) == (400, 420, 2)
  expect meet.clearances == [Clearance { height: 400, misses: 2 }]
}

test "the bar goes up by 20 cm until 4.80, and then by 5" {
  meet = after([true; 6])
  expect meet.clearances.map(cleared => cleared.height) == [400, 420, 440, 460, 480, 485]
}

test "the bar can't be moved to escape a miss, or back to a height that's been cleared" {
  var meet = after([true])
  meet.move_bar(400)
  expect meet.bar == 420
  meet.move_bar(405)
  expect meet.bar == 405
  _ = meet.score(false)
  meet.move_bar(410)
  expect meet.bar == 405
}

test "a new meet keeps the record, which a lower clearance doesn't touch" {
  var meet = after([true, true, false, false, false])
  meet.start_again()
  expect (meet.record, meet.bar, meet.misses) == (420, 420, 0)
  meet.move_bar(380)
  _ = meet.score(true)
  expect (meet.record, meet.best()) == (420, some(380))
}

test "after a meet with no clearance, the next doesn't open at a bar that was too high" {
  var meet = Meet()
  meet.move_bar(590)
  for _ in 0..3 { _ = meet.score(false) }
  meet.start_again()
  expect meet.bar == 400
}

test "a saved meet reads back, unless it breaks the rules" {
  meet = after([true, false])
  expect json.try_decode<Meet>(json.encode(meet)) == meet
  expect json.try_decode<Meet>(`{"bar":400,"misses":-5,"clearances":[],"record":0}`) is none
}
