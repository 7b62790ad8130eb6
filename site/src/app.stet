import ./energy { EnergyChart }
import ./game
import ./playback
import ./scoreboard { Scoreboard, Scorecard }
import ./stage { Stage, Transport }
import ./verdict { Verdict }
import ./wording { meters }
import ./workshop { JumpPlanner, PoleBuilder }

view Page() {
  <main class="dark">
    <header>
      <h1>"A Pole for the " <em>"Record"</em></h1>
      <Scoreboard/>
    </header>
    <section class="arena panel" aria-label="The jump">
      <div class="picture"><Stage/></div>
      <Transport/>
      <Verdict/>
    </section>
    <EnergyChart/>
    <aside class="panel">
      <PoleBuilder/>
      <JumpPlanner/>
      <footer>
        <Scorecard/>
        <MainButton/>
      </footer>
    </aside>
  </main>
}

// It's one button throughout, and never disabled outright, so that it keeps the focus. Its meaning
// changes when it's pressed, so the second half of a double click mustn't count.
view MainButton() {
  <button
    class="go primary"
    aria-disabled={playback.is_live and playback.is_playing}
    on.click={if event.click_count <= 1 { carry_on() }}
  >
    if playback.is_live {
      if playback.is_playing { "Jumping…" } else { "Carry on with the jump" }
    } else if game.standing.is_over() {
      "Start a new meet"
    } else {
      "Jump at {meters(game.standing.bar)}"
    }
  </button>
}

fn carry_on() {
  if playback.is_live {
    if not playback.is_playing { playback.play_or_pause() }
  } else if game.standing.is_over() {
    game.start_again()
  } else {
    game.vault()

    // On a phone, the controls are a long way below the stadium.
    Window.scroll_into_view("stage")
  }
}
