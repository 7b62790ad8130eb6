import ./plan { first_plan }
import ./sample_plans { bends_twice, too_stiff }

test "any career that's saved reads back as it was" (saved: Career) {
  expect from_text(json.encode(saved)) == saved
}

test "a whole save is read, with a name that isn't known or with no plan for its record" {
  meet = `{"meet":{"bar":420,"misses":0,"clearances":[],"record":440}`
  ending = each("}", `,"later":1,"record_plan":` + json.encode(first_plan) + "}")
  expect from_text(meet + ending)?.meet.record == 440
}

test "an older save has an empty logbook, and equaling its record doesn't earn the mark" {
  older = `{"meet":{"bar":420,"misses":1,"clearances":[],"record":420}}`
  var found = from_text(older) else panic("it can't be read")
  expect found.logbook == Logbook()
  _ = found.apply(:attempt(first_plan))
  expect found.logbook.entries().map(it => (it.number, it.meet, Int(it.attempt), it.opens_meet))
    == [(1, 1, 2, false)]
  expect found.meet.best() == 420 and found.logbook.record is none

  // Its record still has no plan.
  expect from_text(json.encode(found)) == found
}

test "a save is refused if any one of its names is damaged, in the logbook too" {
  var made = Career()
  for chosen in [first_plan, bends_twice, too_stiff] { _ = made.apply(:attempt(chosen)) }
  if each(false, true) { _ = made.apply(:pass_to(440)) }
  parts = json.encode(made).split('"').list().map(part => Text(part))
  for i in 1..parts.size by 2 {
    // A verdict is the only text with a space in it, and isn't a name.
    if parts[i].has(' ') { continue }
    damaged = (parts[..i] + ["x{parts[i]}"] + parts[i + 1..]).join("\"")
    expect (damaged, from_text(damaged)) == (damaged, none)
  }
}
