// Plans whose jumps end in each of the ways that a jump can, and steps that page tests share.
import json
import test_tabs { BoundingBox, BrowserTab, css, open_blank_tab }
import ./career { Career }
import ./outline
import ./plan { Plan, Timing, first_plan }
import ./pole { Pole, Stiffness }
import ./pose { Figure }
import ./staging { Tableau }
import ./vector { Vector }

pub const champion = Plan {
  pole: Pole { sections: [5, 5, 8, 7, 4, 4] },
  grip: 428,
  timing: Timing { swing: 110, turn: 560, release: 1290 },
}

pub const too_stiff = Plan { ..first_plan, pole: Pole { sections: [9; 6] } }
pub const weak_fourth = Plan { ..first_plan, pole: Pole { sections: [8, 8, 8, 2, 8, 8] } }
pub const falls_short = Plan { ..first_plan, pole: Pole { sections: [7; 6] } }

pub const clings_on = Plan {
  ..first_plan,
  grip: 390,
  timing: Timing { swing: 150, turn: 900, release: 1300 },
}

pub const peaks_on_the_pole = Plan {
  ..first_plan,
  pole: Pole { sections: [10; 6] },
  timing: first_plan.timing.moved(:release, 1600),
}

pub const thrown_far_back = Plan {
  pole: Pole { sections: [12; 6] },
  grip: 450,
  timing: Timing { swing: 0, turn: 0, release: 1600 },
}

pub const snaps_after_peak = Plan {
  pole: Pole { sections: [9, 12, 7, 12, 2, 2] },
  grip: 380,
  timing: Timing { swing: 780, turn: 800, release: 1430 },
}

// At 3.65 m the pole meets the bar. Her low arm would meet it first, if it weren't on the pole.
pub const low_arm_on_the_pole = Plan {
  pole: Pole { sections: [1, 6, 9, 2, 7, 1] },
  grip: 385,
  timing: Timing { swing: 420, turn: 990, release: 1250 },
}

// She goes past the uprights on the pole, and lets go just before she lands on the mat.
pub const carries_it_past = Plan {
  pole: Pole { sections: [5, 7, 4, 5, 5, 5] },
  grip: 382,
  timing: Timing { swing: 800, turn: 1310, release: 1530 },
}

// The pole bends, straightens at 0.6 s, and bends again from 1.3 s until it snaps at 1.58 s.
pub const bends_twice = Plan {
  pole: Pole { sections: [4, 8, 7, 5, 7, 4] },
  grip: 410,
  timing: Timing { swing: 1240, turn: 1250, release: 1600 },
}

pub fn even_pole(stiffness: Stiffness) -> Plan {
  Plan { ..first_plan, pole: Pole { sections: [stiffness; 6] } }
}

// Every even pole, with a range of grips, and let go early, in good time and late.
pub fn even_plans() -> List<Plan> {
  var plans = List<Plan>()
  for stiffness in 1..=12 {
    for grip in 380..=450 by 14 {
      for release in [100, 950, 1600] {
        timing = first_plan.timing.moved(:release, release)
        plans.push(Plan { ..even_pole(stiffness), grip, timing })
      }
    }
  }

  plans
}

pub fn parts_of(figure: Figure) -> List<Vector> {
  limbs = [figure.arms[0], figure.arms[1], figure.legs[0], figure.legs[1]]
  [figure.head] + limbs.flat_map(limb => [limb.root, limb.joint, limb.end])
}

// How far a point is from the nearest point of a line segment.
pub fn distance_to_line(point: Vector, from: Vector, to: Vector) -> F64 {
  along = to - from
  share = ((point - from).dot(along) / max(along.dot(along), 1e-12)).clamp(0.0, 1.0)
  (point - from.toward(to, share)).length()
}

expect distance_to_line(Vector { x: 1.0, y: 2.0 }, Vector {}, Vector { x: 4.0 }) == 2.0
expect distance_to_line(Vector { x: 7.0, y: 4.0 }, Vector {}, Vector { x: 4.0 }) == 5.0

// The room between the bar's edge and the nearest edge of her, and of the pole, in a picture. This
// is measured in floats, with none of the judge's code.
pub fn gaps_as_drawn(shown: Tableau, built: Pole, bar: Vector) -> (F64, F64) {
  var to_her = 99.0, to_pole = 99.0
  for stroke in outline.strokes(shown.figure) {
    to_her = min(to_her, distance_to_line(bar, stroke.from, stroke.to) - stroke.width / 2.0)
  }

  for strand in shown.pole {
    for i in 1..strand.points.size {
      distance = distance_to_line(bar, strand.points[i - 1], strand.points[i])
      to_pole = min(to_pole, distance - strand.width(built) / 2.0)
    }
  }

  (to_her - 0.025, to_pole - 0.025)
}

// Opens the page with a plan already on the workbench. Few frames keep the tests quick.
pub fn open_with(chosen: Plan) -> BrowserTab {
  tab = open_blank_tab()
  tab.set_frame_rate(10)
  tab.visit("/")
  tab.store(:local, "plan", json.encode(chosen))
  tab
}

pub fn text_of(tab: BrowserTab, selector: Str) -> Text { tab.texts(css(selector)).join(" | ") }

pub fn score(tab: BrowserTab) -> Text {
  "{text_of(tab, "#bar")}, {tab.name_of(css("#attempts"))}, {text_of(tab, "#record")}"
}

// The ten sliders, each with its value in this plan.
fn settings(chosen: Plan) -> List<(Text, Int)> {
  List.filled_by(6, i => ("Stiffness of section {i + 1}", Int(chosen.pole.sections[i]))) + [
    ("Grip", chosen.grip),
    ("Swing", chosen.timing.swing),
    ("Upside down", chosen.timing.turn),
    ("Let go", chosen.timing.release),
  ]
}

pub fn set_controls(tab: BrowserTab, chosen: Plan) {
  for (name, value) in settings(chosen) { tab.type(name, "{value}") }
}

pub fn expect_controls(tab: BrowserTab, chosen: Plan) {
  for (name, value) in settings(chosen) { expect (name, tab.value(name)) == (name, "{value}") }
}

pub fn jump_and_land(tab: BrowserTab) {
  tab.click(css(".go"))
  tab.click("Skip to the landing")
}

// She has cleared 4.00 m, 4.20 m and 4.40 m with the opening plan, and missed 4.60 m once.
pub fn open_after_four_jumps() -> BrowserTab {
  tab = open_with(first_plan)
  for _ in 0..4 { jump_and_land(tab) }
  tab
}

// The first cell of each entry in the logbook.
pub fn listed(tab: BrowserTab) -> Text { text_of(tab, ".entry > :first-child") }

// She has cleared 4.00 m with the opening plan, and then snapped this many poles.
pub fn career_after_snapping(poles: Int) -> Career {
  var made = Career()
  _ = made.apply(:attempt(first_plan))
  for _ in 0..poles {
    _ = made.apply(:start_again)
    _ = made.apply(:attempt(bends_twice))
  }

  made
}

// Presses and lets go at a point of the window, whatever is there.
pub fn click_spot(tab: BrowserTab, spot: Vector) {
  point_at_spot(tab, spot)
  tab.pointer_down()
  tab.pointer_up()
}

pub fn point_at_spot(tab: BrowserTab, spot: Vector) {
  page = tab.bounding_box(css("html"))
  tab.point_at(css("html"), spot.x - page.x, spot.y - page.y)
}

// The point of the window that's these shares of the way across and down an area.
pub fn spot_in(area: BoundingBox, across: F64 = 0.5, down: F64 = 0.5) -> Vector {
  Vector { x: area.x + area.width * across, y: area.y + area.height * down }
}

// Opens the page without saving anything first. The window is a laptop's unless it's given.
pub fn open_window(width: Int = 1366, height: Int = 768, has_touch: Bool = false) -> BrowserTab {
  tab = open_blank_tab()
  if has_touch { tab.add_touch_screen() }
  tab.set_frame_rate(10)
  tab.resize(width, height)
  tab.visit("/")
  tab
}

pub fn open_on_a_phone() -> BrowserTab { open_window(width: 390, height: 844, has_touch: true) }

// Scrolls the page so that the target is as near the middle of a phone's window as it can be.
pub fn bring_to_middle(tab: BrowserTab, target: Str) -> BoundingBox {
  tab.scroll_by(css("html"), 0.0, tab.bounding_box(target).y - 400.0)
  tab.bounding_box(target)
}

// Puts a finger on a point of the window, and moves it by each of these steps. It returns how far
// down the page that scrolled.
pub fn swipe(tab: BrowserTab, from: Vector, steps: [Vector]) -> F64 {
  top = tab.bounding_box(css("html")).y
  tab.finger_down(css("html"), from.x, from.y - top)
  var at = from
  for step in steps {
    at = at + step
    tab.finger_move(css("html"), at.x, at.y - tab.bounding_box(css("html")).y)
  }

  tab.finger_up()
  top - tab.bounding_box(css("html")).y
}

// She has jumped four times, and the champion's plan is set aside for that of jump 1.
pub fn set_champion_aside(tab: BrowserTab) {
  for _ in 0..4 { jump_and_land(tab) }
  set_controls(tab, champion)
  tab.click("Use this plan, from jump 1")
}

pub fn shown_and_saved(tab: BrowserTab) -> List<Text> {
  [tab.screen()] + ["plan", "career"].map(key => tab.stored(:local, key) else "")
}
