// The controls for building the pole and planning the jump.
import ./cast { strain_hue }
import ./double_press { GuardedButton }
import ./game
import ./plan { Move, highest_grip, latest_cue, lowest_grip }
import ./playback
import ./pole { Section, bend_limit, section_count, softest, stiffest }
import ./revision { Revision }
import ./slider { Slider }
import ./wording { degrees, meters, seconds }

// The most that each section has bent in the jump that's on show.
live deepest = playback.shown.map(shown => shown.jump.value.deepest_bends(playback.time))

pub view PoleBuilder() {
  <fieldset disabled={playback.is_live}>
    <legend><h2>"Build the pole"</h2></legend>
    <p class="hint">
      "Stiffer sections push back harder, but they weigh more and snap at a smaller bend."
    </p>
    <div class="sections">
      <div class="captions" aria-hidden="true">
        <span>"Stiffness"</span>
        <span></span>
        <span>"Section"</span>
        <span>"Limit"</span>
        <span>"Last bent"</span>
      </div>
      for section in 0..section_count { <SectionColumn section={section}/> }
    </div>
    <dl class="totals">
      <div>
        <dt>"Weight"</dt>
        <dd id="weight">"{(F64(game.draft.pole.grams()) / 1000.0).to_fixed(2)} kg"</dd>
      </div>
      <div>
        <dt>"Run-up"</dt>
        <dd id="run-up">"{(F64(game.draft.pole.run_speed()) / 1000.0).to_fixed(2)} m/s"</dd>
      </div>
    </dl>
  </fieldset>
}

view SectionColumn(section: Section) {
  live stiffness = game.draft.pole.sections[section]

  <div class="section">
    <b>"{@stiffness}"</b>
    <Slider
      aria-label="Stiffness of section {section + 1}"
      is_upright
      min={softest}
      max={stiffest}
      setting={@stiffness}
      on.set={game.change_plan(:adjust(:stiffness(section, value)))}
    />
    <span class="tube" style.height="{10 + @stiffness}px">{section_name(section)}</span>
    <span class="limit">"{bend_limit(@stiffness) / 10}°"</span>
    <LastBend section={section}/>
  </div>
}

fn section_name(section: Section) -> Text {
  if section == 0 {
    "1 tip"
  } else if section == section_count - 1 {
    "6 top"
  } else {
    "{section + 1}"
  }
}

// It's colored by the limit of the section that jumped, and fades once that has been changed.
view LastBend(section: Section) {
  if playback.shown?.jump is some(jump) and @deepest is some(bends) {
    used = jump.value.plan.pole
    <span
      class="bent"
      class.snapped={used.is_overbent(section, bends)}
      class.outdated={used.sections[section] != game.draft.pole.sections[section]}
      style.color="hsl({strain_hue(used.strain(section, bends))} 100% 70%)"
    >
      {degrees(bends[section])}
    </span>
  } else {
    <span class="bent">"–"</span>
  }
}

pub view JumpPlanner() {
  <fieldset disabled={playback.is_live}>
    <legend><h2>"Plan the jump"</h2></legend>
    <p class="hint">"Her moves are timed from takeoff, and marked on the energy chart."</p>
    <label>
      <span>"Grip"</span>
      <Slider
        aria-label="Grip"
        aria-valuetext={meters(game.draft.grip)}
        min={lowest_grip}
        max={highest_grip}
        setting={game.draft.grip}
        on.set={game.change_plan(:adjust(:grip(value)))}
      />
      <b>{meters(game.draft.grip)}</b>
    </label>
    for move in Move.all {
      <label style.color={move.color}>
        <span>{move.label}</span>
        <Slider
          aria-label={move.label}
          aria-valuetext={seconds(game.draft.timing.of(move))}
          min="0"
          max={latest_cue}
          step="10"
          setting={game.draft.timing.of(move)}
          on.set={game.change_plan(:adjust(:cue(move, value)))}
        />
        <b>{seconds(game.draft.timing.of(move))}</b>
      </label>
    }
    <PlanOffers/>
  </fieldset>
}

live to_record: Revision? = if game.record_plan is some(best) and best != game.draft {
  :go_back(best)
} else {
  none
}

// Like the main button, the first is one button for both, so that it keeps the focus. There's a
// second only when a plan from the logbook is in use.
view PlanOffers() {
  first = if game.set_aside is not none { :come_back } else { @to_record else return }

  <div class="offers">
    <PlanOffer id="offer" change={first}/>
    if first == :come_back and @to_record is some(second) { <PlanOffer change={second}/> }
  </div>
}

view PlanOffer(change: Revision, ...button) {
  <GuardedButton
    class="link"
    counts_once
    on.press={
      game.change_plan(change)
      Window.focus("offer")
    }
    ...
  >
    if change == :come_back {
      "Return to the plan you had"
    } else {
      "Go back to the plan that set your record"
    }
  </GuardedButton>
}
