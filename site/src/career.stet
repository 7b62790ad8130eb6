// All that's saved of her results, and the only steps that change it.
import json { Json }
import ./jump { Jump }
import ./logbook { Logbook }
import ./meet { Ending, Line, Meet }
import ./plan { Plan }
import ./rulebook { bar_at, is_clean }

// Other files can't write these fields.
pub type Career {
  pub readonly meet: Meet = Meet(),
  pub readonly record_plan: Plan? = none,
  pub readonly logbook: Logbook = Logbook(),
}

pub Career is Json

pub fn Career.new() -> Career { Career {} }

// A part whose name is damaged takes its default, so this refuses a save that has lost one.
pub fn from_text(text: Str) -> Career? {
  found = try json.try_decode<Career>(text)
  parts = json.parse(text) catch _ { return none }
  if not parts.at("meet").has_value() { return none }
  if found.meet.record > 0 and found.record_plan is none {
    parts.root().deny_unknown_names(["meet", "record_plan", "logbook"]) catch _ { return none }
  }

  // An older meet has no passes, and no other name in their place.
  if not parts.at("meet").at("passes").has_value() {
    parts.at("meet").deny_unknown_names(["bar", "misses", "clearances", "record"]) catch _ {
      return none
    }
  }

  is_whole = has_whole_logbook(parts.root()) catch _ { false }
  if not is_whole { return none }

  found
}

// An older save has no logbook. One whose name is damaged is still there, under another.
fn has_whole_logbook(parts: json.Node) -> Bool {
  for part in parts.entries() {
    if not part.value.at("recent").has_value() { continue }
    if part.name != "logbook" { return false }
    part.value.deny_unknown_names(["recent", "record"])
  }

  true
}

pub type Step = attempt(Plan) | move_bar(Int) | pass_to(Int) | start_again

// The record and its plan change only by an attempt that's a clean clearance of a higher bar.
spec fn earns_its_record(was: Career, now: Career, step: Step, made: Jump?) -> Bool {
  if step is :attempt(chosen) and made is some(jump) and now.meet.record > was.meet.record {
    now.meet.record == was.meet.bar
      and now.record_plan == chosen
      and jump.plan == chosen
      and is_clean(jump.frames, jump.flex, bar_at(was.meet.bar))
  } else {
    now.meet.record == was.meet.record and now.record_plan == was.record_plan
  }
}

// Her misses stay, and so does the bar, until she clears it, passes to a higher one, or the meet
// has ended with the third.
spec fn gives_no_attempt_back(was: Meet, now: Meet, step: Step, made: Jump?) -> Bool {
  if made is some(jump) {
    is_made = is_clean(jump.frames, jump.flex, bar_at(was.bar))
    if is_made {
      return now.bar > was.bar and now.misses == 0 and now.best() == was.bar
    }

    return now.bar == was.bar and now.misses == was.misses + 1
  }

  if step == :start_again and was.misses == 3 { return now.misses == 0 and now.clearances == [] }
  if step is :pass_to(height) and was.pass_height() == height {
    return now.bar == height and now.bar > was.bar and now.misses == 0 and now.best() == was.best()
  }

  now.misses == was.misses
    and now.clearances == was.clearances
    and (was.misses == 0 or now.bar == was.bar)
}

// An attempt or a pass adds its mark under the bar's height, and nothing else on the scorecard
// changes until a new meet begins with an empty one.
spec fn keeps_the_scorecard(
  was: Meet,
  earlier: [Line],
  card: [Line],
  step: Step,
  made: Jump?,
) -> Bool {
  if step == :start_again and was.misses == 3 { return card.is_empty() }
  is_pass = step is :pass_to(height) and was.pass_height() == height
  (misses, ending) = match made {
    some(jump) if jump.outcome == :cleared => (was.misses, Ending.cleared)
    some(_) => (was.misses + 1, Ending.open)
    none => (was.misses, Ending.passed)
  }

  every line: Line {
    is_marked = line.height == was.bar and (is_pass or made is not none)
    card.has(line)
      == if is_marked { line.misses == misses and line.ending == ending } else { earlier.has(line) }
  }
}

// An attempt gets one new entry, which says what the scorecard does and gives the same jump again.
// No other step writes in the logbook.
spec fn is_entered(was: Career, now: Career, made: Jump?) -> Bool {
  jump = made else return now.logbook == was.logbook
  entry = now.logbook.recent.first() else return false
  entry.number == was.logbook.count() + 1
    and entry.bar == was.meet.bar
    and entry.attempt == was.meet.misses + 1
    and (entry.score is :cleared(_, _)) == (now.meet.misses == 0)
    and identical(entry.replay(), jump)
}

// No entry is rewritten, and none goes until 50 have come after it. The record's stays until it's
// beaten, when the jump that beat it takes its place.
spec fn loses_no_entry(was: Career, now: Career) -> Bool {
  is_beaten = now.meet.record > was.meet.record
  now.logbook.record == (if is_beaten { now.logbook.recent.first() } else { was.logbook.record })
    and every entry in was.logbook.recent {
      entry.number <= now.logbook.count() - 50 or now.logbook.recent.has(entry)
    }
}

// Returns the jump, if the step was one.
pub fn Career.apply(edit self, step: Step) -> Jump? {
  claim earns_its_record(old self, self, step, result)
  claim gives_no_attempt_back(old @meet, @meet, step, result)
  claim keeps_the_scorecard(old @meet, old @meet.scorecard(), @meet.scorecard(), step, result)
  claim is_entered(old self, self, result)
  claim loses_no_entry(old self, self)
  claim (result is not none) == (step is :attempt(_) and old @meet.misses < 3)
  claim if result is some(made) and made.outcome == :cleared { @meet.record >= old @meet.bar }

  match step {
    :attempt(chosen) => {
      before = copy @meet
      made = try jump.attempt(edit @meet, chosen)
      if @meet.record > before.record { @record_plan = chosen }
      @logbook.add(made, before)
      return made
    }
    :move_bar(height) => @meet.move_bar(height)
    :pass_to(height) => @meet.pass_to(height)
    :start_again => @meet.start_again()
  }

  none
}
