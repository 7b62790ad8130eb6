import ./energy { EnergyChart }
import ./game
import ./playback
import ./scoreboard { Scoreboard, Scorecard }
import ./stage { Stage, Transport }
import ./verdict { Verdict }
import ./wording { meters }
import ./workshop { JumpPlanner, PoleBuilder }

view Page() {
  <main class="dark">
    <header>
      <h1>"A Pole for the " <em>"Record"</em></h1>
      <Scoreboard/>
    </header>
    <section class="arena panel" aria-label="The jump">
      <div class="picture"><Stage/></div>
      <Transport/>
      <Verdict/>
    </section>
    <EnergyChart/>
    <aside class="panel">
      <PoleBuilder/>
      <JumpPlanner/>
      <footer>
        <Scorecard/>
        <MainButton/>
      </footer>
    </aside>
  </main>
}

// It's one button throughout, so that it keeps the focus.
view MainButton() {
  <button class="go" class.primary={not playback.is_live} on.click={carry_on()}>
    if playback.is_live {
      "Skip to the landing"
    } else if game.standing.is_over() {
      "Start a new meet"
    } else {
      "Jump at {meters(game.standing.bar)}"
    }
  </button>
}

fn carry_on() {
  if playback.is_live {
    playback.skip()
  } else if game.standing.is_over() {
    game.start_again()
  } else {
    game.vault()
  }
}
