// The panel that compares the jump on show with another.
import ./comparison
import ./jump { Jump }
import ./pairing
import ./playback
import ./river { Stream }
import ./wording { change_in_joules, change_in_meters }

pub view Changes() {
  <section id="changes" class="panel" aria-label="Comparison">
    if playback.has_landed and playback.shown is some(shown) {
      if pairing.rival is some(rival) {
        <h2>
          "Jump {shown.entry.number} against "
          <em>"jump {rival.entry.number}"</em>
          if rival.entry == pairing.pinned { " (pinned)" }
        </h2>
        <Settings other={rival.jump.value} jump={shown.jump.value}/>
        <Results other={rival.jump.value} jump={shown.jump.value}/>
      } else {
        <h2>"Jump {shown.entry.number} is compared with nothing"</h2>
        <p>"The logbook has no jump just before it. Pin another to compare it with."</p>
      }
    } else {
      <h2>"What changed"</h2>
      <p>
        "When she lands, her jump is compared with the one before it, or with one that you pin."
      </p>
    }
  </section>
}

view Settings(other: Jump, jump: Jump) {
  differing = comparison.settings(other.plan, jump.plan)

  <h3>"The plan"</h3>
  if differing.is_empty() {
    <p>"Same plan"</p>
  } else {
    <dl>
      for setting in differing {
        <Change name={setting.name} words="{setting.was} → {setting.now}"/>
      }
    </dl>
  }
}

view Results(other: Jump, jump: Jump) {
  changed = Stream.all.filter(stream => comparison.figure_change(other, jump, stream) != 0)

  <h3>"The jump"</h3>
  <dl>
    if comparison.peak_change(other, jump) is some(change) {
      <Change name="Peak" words={change_in_meters(change)}/>
    }
    <Change name="Energy of her run" words={change_in_joules(comparison.run_change(other, jump))}/>
  </dl>
  <h3>"The final figures"</h3>
  if changed.is_empty() {
    <p>"No figure changed"</p>
  } else {
    <dl>
      for stream in changed {
        <Change
          name={stream.label}
          words={change_in_joules(comparison.figure_change(other, jump, stream))}
        />
      }
    </dl>
  }
}

view Change(name: Str, words: Str) {
  <div><dt>{name}</dt><dd>{words}</dd></div>
}
