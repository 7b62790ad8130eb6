import icons { Icon }
import ./game
import ./meet { Ending, attempts_allowed }
import ./playback
import ./wording { meters }

const bar_step = 5

pub view Scoreboard() {
  <dl class="scoreboard">
    <div>
      <dt>"Bar"</dt>
      <dd>
        <BarButton label="Lower the bar" by={-bar_step}><Icon name={icons.minus}/></BarButton>
        <strong id="bar">{meters(game.standing.bar)}</strong>
        <BarButton label="Raise the bar" by={bar_step}><Icon name={icons.plus}/></BarButton>
      </dd>
    </div>
    <div>
      <dt>"Attempts"</dt>
      <dd><Attempts misses={game.standing.misses}/></dd>
    </div>
    <div>
      <dt>"Your record"</dt>
      <dd>
        <strong id="record">
          if game.standing.record == 0 { "None yet" } else { {meters(game.standing.record)} }
        </strong>
      </dd>
    </div>
  </dl>
}

view BarButton(label: Str, by: Int, children: view()) {
  <button
    class="icon small"
    aria-label={label}
    disabled={playback.is_live or not game.standing.can_move_bar(game.standing.bar + by)}
    on.click={game.move_bar(game.standing.bar + by)}
  >
    children()
  </button>
}

view Attempts(misses: Int) {
  <span
    id="attempts"
    role="img"
    aria-label="{attempts_allowed - misses} of {attempts_allowed} left"
  >
    for attempt in 0..attempts_allowed {
      <span class="attempt" class.missed={attempt < misses} class.next={attempt == misses}>
        if attempt < misses { "✕" } else { "{attempt + 1}" }
      </span>
    }
  </span>
}

table last_mark(ending: Ending) -> Str {
  :cleared => "O"
  :passed  => "–"
  :open    => ""
}

// The heights of this meet, marked as on a judge's sheet.
pub view Scorecard() {
  <ol class="scorecard" aria-label="This meet">
    for line in game.standing.scorecard() {
      <li class={line.ending.name}>
        "{meters(line.height)} " <b>"{"X".repeat(line.misses)}{last_mark(line.ending)}"</b>
      </li>
    }
  </ol>
}
