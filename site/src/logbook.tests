import random
import ./career { Career, Step }
import ./plan { first_plan }
import ./sample_plans { bends_twice, career_after_snapping, champion, too_stiff }

fn after_jumps(plans: [Plan]) -> Career {
  var made = Career()
  for chosen in plans { _ = made.apply(:attempt(chosen)) }
  made
}

// An entry for a test that needs only its number and its replay.
pub fn stand_in_entry(number: Int, plan: Plan, bar: Int) -> Entry {
  Entry { number, meet: 1, opens_meet: false, bar, attempt: 1, plan, verdict: "", score: :snapped }
}

fn numbers(book: Logbook) -> List<Int> { book.entries().map(entry => entry.number) }

fn down_from(first: Int, last: Int) -> List<Int> {
  List.filled_by(first - last + 1, i => first - i)
}

test "an entry has the bar, the attempt, the verdict, her peak and a clearance's margin" {
  book =
    after_jumps([first_plan, first_plan, first_plan, first_plan, bends_twice, champion]).logbook
  expect book.entries().map(it => (it.number, it.bar, Int(it.attempt), it.verdict[..], it.score))
    == [
      (6, 460, 3, "She's over 4.60 m", Score.cleared(533, 8)),
      (5, 460, 2, "Section 4 snapped", Score.snapped),
      (4, 460, 1, "She hit the bar on the way up", Score.missed(498)),
      (3, 440, 1, "She's over 4.40 m", Score.cleared(498, 0)),
      (2, 420, 1, "She's over 4.20 m", Score.cleared(498, 14)),
      (1, 400, 1, "She's over 4.00 m", Score.cleared(498, 17)),
    ]

  expect book.record?.number == 6
}

test "the record's jump outlasts the latest 50, until the record is beaten" {
  set_time_limit(120s)
  var made = after_jumps([first_plan])
  for count in 2..=61 {
    _ = made.apply(:start_again)
    _ = made.apply(:attempt(bends_twice))
    expect numbers(made.logbook) == down_from(count, max(count - 49, 2)) + [1]
  }

  for step in [Step.start_again, :move_bar(420), :attempt(first_plan)] { _ = made.apply(step) }
  expect numbers(made.logbook) == down_from(62, 13) and made.logbook.record?.number == 62
}

test "a jump's rival is the pinned one, or else the one just before it, if that's kept" {
  set_time_limit(120s)
  (earlier, book) = (career_after_snapping(3).logbook, career_after_snapping(60).logbook)
  expect [61, 13, 12, 1].map(number => book.rival(number, none)?.number else 0) == [60, 12, 0, 0]
  expect [61, 12, 1, 30].map(number => book.rival(number, book.find(30))?.number else 0)
    == [30, 30, 30, 29]
  expect book.rival(61, book.find(1))?.number == 1
  expect earlier.find(2) is not none and book.rival(61, earlier.find(2))?.number == 60
}

test "a pass has no entry, and the jump after it is in the same meet, even with nothing cleared" {
  var made = after_jumps([too_stiff])
  book = copy made.logbook
  expect made.apply(:pass_to(420)) is none and made.logbook == book
  _ = made.apply(:attempt(too_stiff))
  expect made.logbook.entries().map(it => (it.meet, it.opens_meet, it.bar, Int(it.attempt)))
    == [(1, false, 420, 1), (1, true, 400, 1)]
}

// What a judge would write of an attempt, on a sheet that's never thrown away.
data Note { meet: Int, bar: Int, attempt: Int, is_clean: Bool, plan: Plan }

test "whatever the steps, the logbook is the end of a judge's sheet, and each entry replays" {
  set_time_limit(120s)
  var dice = random.new(each(1, 2, 3)), made = Career()
  var sheet = List<Note>(), meet = 1, record = 0, record_number = 0
  while sheet.size < 130 {
    step = match dice.below(9) {
      0 => Step.move_bar(made.meet.bar + 5 * (dice.below(9) - 4))
      1 | 2 => Step.start_again
      3 => Step.pass_to(made.meet.pass_height() else made.meet.bar)
      else =>
        Step.attempt([first_plan, first_plan, champion, too_stiff, bends_twice][dice.below(5)])
    }

    before = copy made.meet
    if step == :start_again and before.is_over() { meet += 1 }
    if made.apply(step) is some(jump) {
      is_clean = made.meet.best() == before.bar
      sheet.push(Note {
        meet,
        bar: before.bar,
        attempt: before.misses + 1,
        is_clean,
        plan: jump.plan,
      })

      if is_clean and before.bar > record { (record, record_number) = (before.bar, sheet.size) }
      expect made.logbook.recent[0].replay() == jump
    }

    expect numbers(made.logbook)
      == down_from(sheet.size, 1).filter(it => it > sheet.size - 50 or it == record_number)
    expect (made.logbook.record?.number else 0) == record_number
    for it in made.logbook.entries() {
      is_clean = it.score is :cleared(_, _)
      expect sheet[it.number - 1]
        == Note { meet: it.meet, bar: it.bar, attempt: it.attempt, is_clean, plan: it.plan }
      expect it.opens_meet == (it.number == 1 or sheet[it.number - 2].meet != it.meet)
    }

    expect career.from_text(json.encode(made)) == made
  }
}
