import ./plan { first_plan }
import ./sample_plans { champion, clings_on, falls_short, too_stiff, weak_fourth }

fn searched(miss: Jump) -> Search {
  var search = Search(miss)
  for change in changes(miss.plan) { search.consider(change) }
  search
}

// Takes her advice until the bar is cleared, and counts the tries.
fn tries_to_clear(start: Plan, bar: Int) -> Int? {
  var current = start
  for tries in 0..20 {
    jump = Jump(current, bar)
    if jump.outcome == :cleared { return tries }
    search = searched(jump)
    current = changed(current, try search.best)
    expect search.would_clear == (Jump(current, bar).outcome == :cleared)
  }

  none
}

test "her advice leads from each kind of miss to a clearance" {
  set_time_limit(120s)
  expect tries_to_clear(each(clings_on, falls_short, too_stiff, weak_fourth), 400) is not none
}

test "her advice leads from the opening plan past Isinbayeva" {
  set_time_limit(120s)
  expect tries_to_clear(first_plan, 510) is not none
}

test "she says so when nothing small helps" {
  expect searched(Jump(champion, 600)).advice().starts_with("No one small change helps.")
}

test "her words match the change" {
  expect instruction(first_plan, :adjust(:cue(:swing, 100))) == "Swing sooner, at 0.10 s"
  expect instruction(first_plan, :adjust(:cue(:release, 1000))) == "Let go later, at 1.00 s"
  expect instruction(first_plan, :adjust(:grip(406))) == "Grip lower, at 4.06 m"
  expect instruction(first_plan, :adjust(:stiffness(2, 7))) == "Stiffen section 3 to 7"
  expect instruction(first_plan, :whole_pole(-1)) == "Soften every section by one"
}

test "every change that she thinks of gives another plan that's allowed" (tried: Plan) {
  for change in changes(tried) { expect changed(tried, change) != tried }
}
