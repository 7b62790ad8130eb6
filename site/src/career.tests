import ./plan { first_plan }

test "any career that's saved reads back as it was" (saved: Career) {
  expect from_text(json.encode(saved)) == saved
}

test "a whole save is read, with a name that isn't known or with no plan for its record" {
  meet = `{"meet":{"bar":420,"misses":0,"clearances":[],"record":440}`
  ending = each("}", `,"later":1,"record_plan":` + json.encode(first_plan) + "}")
  expect from_text(meet + ending)?.meet.record == 440
}
