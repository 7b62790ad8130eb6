import json

fn after(attempts: [Bool]) -> Meet {
  var meet = Meet()
  for is_clean in attempts { _ = meet.score(is_clean) }
  meet
}

test "the third miss ends the meet, and a fourth attempt doesn't count even if it's clean" {
  expect not after([false, false]).is_over()
  var meet = after([false, false, false])
  expect meet.is_over()
  expect not meet.score(true)
  expect meet.record == 0
}

test "a clearance at the third attempt sets the record, and the next height has three more" {
  meet = after([false, false, true, false, false])
  expect (meet.record, meet.bar, meet.misses) == (400, 420, 2)
  expect meet.clearances == [Clearance { height: 400, misses: 2 }]
}

test "the bar goes up by 20 cm until 4.80, and then by 5" {
  meet = after([true; 6])
  expect meet.clearances.map(cleared => cleared.height) == [400, 420, 440, 460, 480, 485]
}

test "the bar can't be moved to escape a miss, or back to a height that's been cleared" {
  var meet = after([true])
  meet.move_bar(400)
  expect meet.bar == 420
  meet.move_bar(405)
  expect meet.bar == 405
  _ = meet.score(false)
  meet.move_bar(410)
  expect meet.bar == 405
}

test "a new meet keeps the record, which a lower clearance doesn't touch" {
  var meet = after([true, true, false, false, false])
  meet.start_again()
  expect (meet.record, meet.bar, meet.misses) == (420, 420, 0)
  meet.move_bar(380)
  _ = meet.score(true)
  expect (meet.record, meet.best()) == (420, some(380))
}

test "after a meet with no clearance, the next doesn't open at a bar that was too high" {
  var meet = Meet()
  meet.move_bar(590)
  for _ in 0..3 { _ = meet.score(false) }
  meet.start_again()
  expect meet.bar == 400
}

test "she can pass after one miss or two, to the height that a clearance would have brought" {
  offers = [0, 1, 2, 3].map(misses => after(List.filled(misses, false)).pass_height() else 0)
  expect offers == [0, 420, 420, 0]
  for (bar, offer) in [(350, 370), (475, 495), (480, 485), (595, 600), (600, 0)] {
    var meet = Meet()
    meet.move_bar(bar)
    _ = meet.score(false)
    expect (meet.pass_height() else 0) == offer
  }
}

test "a pass brings three attempts, and is neither her best nor a record" {
  var meet = after([true, false, false])
  meet.pass_to(440)
  expect (meet.bar, meet.misses, meet.record, meet.best()) == (440, 0, 400, some(400))
  expect meet.passes == [Pass { height: 420, misses: 2 }] and meet.pass_height() is none
  expect List.filled_by(4, _ => meet.score(false)) == [true, true, true, false]
  meet.start_again()
  expect meet.bar == 400 and not meet.has_begun()
}

test "a pass to any height but the one on offer does nothing" {
  var meet = after([false])
  meet.pass_to(each(400, 405, 440))
  expect meet == after([false])
}

test "after a pass, the bar can't go back to that height or below it" {
  var meet = after([true, false])
  meet.pass_to(440)
  expect [405, 415, 420, 425, 600].filter(height => meet.can_move_bar(height)) == [425, 600]
}

test "a saved meet reads back, unless it breaks the rules" {
  var meet = after([true, false])
  expect json.try_decode<Meet>(json.encode(meet)) == meet
  meet.pass_to(440)
  expect json.try_decode<Meet>(json.encode(meet)) == meet
  expect json.try_decode<Meet>(json.encode(meet).replace("440", "420")) is none
  expect json.try_decode<Meet>(`{"bar":400,"misses":-5,"clearances":[],"record":0}`) is none
}
