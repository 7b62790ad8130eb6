import icons { Icon }
import widgets/shortcuts
import ./changes { Changes }
import ./double_press { GuardedButton }
import ./energy { EnergyChart }
import ./entries { Entries }
import ./game
import ./help { Help, Shortcut }
import ./notice { Notices }
import ./playback
import ./scoreboard { Scoreboard, Scorecard }
import ./scorebook
import ./stage { Stage, Transport }
import ./verdict { Verdict }
import ./wording { meters }
import ./workshop { JumpPlanner, PoleBuilder }

// These cover every handler, action and task, including one that's added later. Nothing is saved
// but the plan and the steps of a career, so no control can go around the rules in career.stet.
claim never uses Storage.set except [scorebook.enter, game.change_plan]

// Only the main button and its key take an attempt or start a meet, and only its neighbor passes.
claim never uses game.vault except [carry_on]
claim never uses game.start_again except [carry_on]
claim never uses game.pass_to except [pass]
claim never uses scorebook.enter except [game.vault, game.start_again, game.move_bar, game.pass_to]

// A jump is only shown once it has been counted.
claim before playback.begin(shown, _) {
  any scorebook.enter(_) returned entered { identical(entered.1, some(shown)) }
}

// A replay is only of an entry that's in the saved logbook.
claim before playback.replay(entry) {
  any scorebook.look_up(_) returned found { identical(found, some(entry)) }
}

var shows_help = false

view Page() {
  var listener = shortcuts.Listener()

  <div
    class="dark"
    on.mount={double_press.listen()}
    on.keydown={
      if not event.repeat and @listener.press(event, help.commands) is some(key) { obey(key) }
    }
  >
    <Notices/>
    <main>
      <div class="ground">
        <header>
          <h1>"A Pole for the " <em>"Record"</em></h1>
          <button class="icon ghost" aria-label="How it works" on.click={@shows_help = true}>
            <Icon name={icons.circle_question_mark}/>
          </button>
          <a class="wide-only" href="#logbook" data-moves-things="">"Logbook ↓"</a>
          <Scoreboard/>
        </header>
        <section class="arena panel" aria-label="The jump">
          <div class="picture"><Stage/></div>
          <Transport/>
          <Verdict/>
        </section>
        <EnergyChart/>
        <aside class="panel">
          <PoleBuilder/>
          <JumpPlanner/>
          <div class="sheet"><Scorecard/></div>
          <footer>
            <MainButton/>
            if game.pass_height is some(height) {
              <GuardedButton class="pass" moves_things on.press={pass(height)}>
                "Pass to {meters(height)}"
              </GuardedButton>
            } else {
              <div class="vacancy"></div>
            }
          </footer>
        </aside>
      </div>
      <div class="desk"><Changes/><Entries/></div>
    </main>
    if @shows_help { <Help on.close={@shows_help = false}/> }
  </div>
}

// It's one button throughout, and never disabled outright, so that it keeps the focus.
view MainButton() {
  <GuardedButton
    id="go"
    class="go primary"
    counts_once
    moves_things
    aria-disabled={playback.is_live and playback.is_playing}
    on.press={carry_on()}
  >
    if playback.is_live {
      if playback.is_playing { "Jumping…" } else { "Carry on with the jump" }
    } else if game.standing.is_over() {
      "Start a new meet"
    } else {
      "Jump at {meters(game.standing.bar)}"
    }
  </GuardedButton>
}

fn obey(key: Shortcut) {
  match key {
    :jump => carry_on()
    :play => playback.play_or_pause()
    :skip => playback.skip()
    :help => @shows_help = true
  }
}

fn carry_on() {
  if playback.is_live {
    if not playback.is_playing { playback.play_or_pause() }
  } else if game.standing.is_over() {
    game.start_again()
  } else {
    game.vault()
  }
}

// Its button goes, so it hands the focus on.
fn pass(height: Int) {
  game.pass_to(height)
  Window.focus("go")
}
