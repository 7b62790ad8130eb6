// All that's saved of her results, and the only steps that change it.
import json { Json }
import ./jump { Jump }
import ./logbook { Logbook }
import ./meet { Ending, Line, Meet }
import ./plan { Plan }
import ./rulebook { bar_at, is_clean }

// Other files can't write these fields.
pub type Career {
  pub readonly meet: Meet = Meet(),
  pub readonly record_plan: Plan? = none,
  pub readonly logbook: Logbook = Logbook(),
}

pub Career is Json

pub fn Career.new() -> Career { Career {} }

// An older save lacks the parts that came later, and those take their defaults. But so does a part
// whose name is damaged, so this refuses a save that shows signs of having lost one.
pub fn from_text(text: Str) -> Career? {
  found = try json.try_decode<Career>(text)
  parsed = json.parse(text) catch _ { return none }
  save = parsed.root()
  is_damaged = has_lost_meet(save)
    or has_lost_record_plan(save, found)
    or has_lost_passes(save.at("meet"))
    or has_lost_logbook(save)
  if is_damaged { none } else { found }
}

// Every save has had a meet.
fn has_lost_meet(save: json.Node) -> Bool { not save.at("meet").has_value() }

// An older record has no plan, but then there's no strange name in its place.
fn has_lost_record_plan(save: json.Node, found: Career) -> Bool {
  found.meet.record > 0
    and found.record_plan is none
    and has_strange_name(save, ["meet", "record_plan", "logbook"])
}

// An older meet has no passes, but then there's no strange name in their place.
fn has_lost_passes(meet: json.Node) -> Bool {
  not meet.at("passes").has_value()
    and has_strange_name(meet, ["bar", "misses", "clearances", "record"])
}

// An older save has no logbook. If one is there, it's known by its recent entries, and has to have
// its own name and no strange one inside.
fn has_lost_logbook(save: json.Node) -> Bool {
  parts = save.as_object() else return true
  parts.list().any(part => {
    part.value.at("recent").has_value()
      and (part.name != "logbook" or has_strange_name(part.value, ["recent", "record"]))
  })
}

fn has_strange_name(object: json.Node, known: [Str]) -> Bool {
  object.deny_unknown_names(known) catch _ { return true }
  false
}

pub type Step = attempt(Plan) | move_bar(Int) | pass_to(Int) | start_again

// The record and its plan change only by an attempt that's a clean clearance of a higher bar.
spec fn earns_its_record(was: Career, now: Career, step: Step, made: Jump?) -> Bool {
  if step is :attempt(chosen) and made is some(jump) and now.meet.record > was.meet.record {
    now.meet.record == was.meet.bar
      and now.record_plan == chosen
      and jump.plan == chosen
      and is_clean(jump.frames, jump.flex, bar_at(was.meet.bar))
  } else {
    now.meet.record == was.meet.record and now.record_plan == was.record_plan
  }
}

// Her misses stay, and so does the bar, until she clears it, passes to a higher one, or the meet
// has ended with the third.
spec fn gives_no_attempt_back(was: Meet, now: Meet, step: Step, made: Jump?) -> Bool {
  if made is some(jump) {
    is_made = is_clean(jump.frames, jump.flex, bar_at(was.bar))
    if is_made {
      return now.bar > was.bar and now.misses == 0 and now.best() == was.bar
    }

    return now.bar == was.bar and now.misses == was.misses + 1
  }

  if step == :start_again and was.misses == 3 { return now.misses == 0 and now.clearances == [] }
  if step is :pass_to(height) and was.pass_height() == height {
    return now.bar == height and now.bar > was.bar and now.misses == 0 and now.best() == was.best()
  }

  now.misses == was.misses
    and now.clearances == was.clearances
    and (was.misses == 0 or now.bar == was.bar)
}

// An attempt or a pass adds its mark under the bar's height, and nothing else on the scorecard
// changes until a new meet begins with an empty one.
spec fn keeps_the_scorecard(
  was: Meet,
  earlier: [Line],
  card: [Line],
  step: Step,
  made: Jump?,
) -> Bool {
  if step == :start_again and was.misses == 3 { return card.is_empty() }
  is_pass = step is :pass_to(height) and was.pass_height() == height
  (misses, ending) = match made {
    some(jump) if jump.outcome == :cleared => (was.misses, Ending.cleared)
    some(_) => (was.misses + 1, Ending.open)
    none => (was.misses, Ending.passed)
  }

  every line: Line {
    is_marked = line.height == was.bar and (is_pass or made is not none)
    card.has(line)
      == if is_marked { line.misses == misses and line.ending == ending } else { earlier.has(line) }
  }
}

// An attempt gets one new entry, which says what the scorecard does and gives the same jump again.
// No other step writes in the logbook.
spec fn is_entered(was: Career, now: Career, made: Jump?) -> Bool {
  jump = made else return now.logbook == was.logbook
  entry = now.logbook.recent.first() else return false
  entry.number == was.logbook.count() + 1
    and entry.bar == was.meet.bar
    and entry.attempt == was.meet.misses + 1
    and (entry.score is :cleared(_, _)) == (now.meet.misses == 0)
    and identical(entry.replay(), jump)
}

// No entry is rewritten, and none goes until 50 have come after it. The record's stays until it's
// beaten, when the jump that beat it takes its place.
spec fn loses_no_entry(was: Career, now: Career) -> Bool {
  is_beaten = now.meet.record > was.meet.record
  now.logbook.record == (if is_beaten { now.logbook.recent.first() } else { was.logbook.record })
    and every entry in was.logbook.recent {
      entry.number <= now.logbook.count() - 50 or now.logbook.recent.has(entry)
    }
}

// Returns the jump, if the step was one.
pub fn Career.apply(edit self, step: Step) -> Jump? {
  claim earns_its_record(old self, self, step, result)
  claim gives_no_attempt_back(old @meet, @meet, step, result)
  claim keeps_the_scorecard(old @meet, old @meet.scorecard(), @meet.scorecard(), step, result)
  claim is_entered(old self, self, result)
  claim loses_no_entry(old self, self)
  claim (result is not none) == (step is :attempt(_) and old @meet.misses < 3)
  claim if result is some(made) and made.outcome == :cleared { @meet.record >= old @meet.bar }

  match step {
    :attempt(chosen) => {
      before = copy @meet
      made = try jump.attempt(edit @meet, chosen)
      if @meet.record > before.record { @record_plan = chosen }
      @logbook.add(made, before)
      return made
    }
    :move_bar(height) => @meet.move_bar(height)
    :pass_to(height) => @meet.pass_to(height)
    :start_again => @meet.start_again()
  }

  none
}
