// The card over the stadium, which says what to do at first, and then how each jump went.
import ./coach
import ./game
import ./jump { Jump }
import ./meet { Meet }
import ./plan { first_plan }
import ./playback { Showing }
import ./prose { Prose }
import ./report
import ./wording { gap, meters }

// It's out of the way while a jump is played or scrubbed.
pub view Verdict() {
  <div class="verdict" role="status">
    if playback.shown is some(shown) {
      if playback.has_landed { <Account shown={shown}/> }
    } else {
      <article>
        <h2><Prose words="Can you beat {meters(report.mark_to_beat)}?"/></h2>
        <p>
          "Yelena Isinbayeva vaulted that in 2009. Build a pole, time the moves, and see how high the bend can throw your athlete."
        </p>
        if game.draft == first_plan and game.standing == Meet() {
          <p>"This plan is good for the first few heights. Try it."</p>
        }
        <MeetEnding/>
      </article>
    }
  </div>
}

view Account(shown: Showing) {
  jump = shown.jump.value

  <article class={if jump.outcome == :cleared { "made" } else { "missed" }}>
    <h2><Prose words={report.headline(jump, game.is_new_record and not shown.is_replay)}/></h2>
    if shown.entry.score is :cleared(_, margin) {
      <p class="margin">
        "The nearest that she or the pole came to the bar was "
        <b><Prose words={gap(margin)}/></b> "."
      </p>
    }
    <p><Prose words="{report.detail(jump)} {report.biggest_waste(jump)}"/></p>
    if not shown.is_replay { <MeetEnding/> }
    if jump.outcome != :cleared { <Coach miss={jump} key={playback.showings}/> }
  </article>
}

view Coach(miss: Jump) {
  var advice: Text? = none

  action think() {
    skip if running

    var search = coach.Search(miss)
    for change in coach.changes(miss.plan) {
      await sleep(1ms)
      search.consider(change)
    }

    @advice = search.advice()
  }

  if @advice is some(words) {
    <p class="advice"><b>"Coach: "</b><Prose words={words}/></p>
  } else {
    <button class="small" aria-busy={think.running} on.click={think()}>"Ask the coach"</button>
  }
}

view MeetEnding() {
  if game.standing.is_over() {
    <p class="ending">
      "That's three misses, so the meet is over. "
      if game.standing.best() is some(best) {
        <Prose words="Her best in it was {meters(best)}."/>
      } else {
        "She cleared no height."
      }
    </p>
  }
}
