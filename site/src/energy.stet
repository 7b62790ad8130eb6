// The energy chart, and its figures.
import browser
import ./chart
import ./flex { Flex }
import ./frame { Frame }
import ./game
import ./ledger { muscle_limit }
import ./paint
import ./playback
import ./replay
import ./report
import ./river { Stream }
import ./swipe
import ./wording { joules, seconds }

live course = playback.shown.map(shown => river.course(shown.jump.value)) else []

// The figures follow the jump as far as its final account, and stay there.
live moment = if playback.shown?.jump is some(jump) {
  jump.value.at(min(playback.time, F64(jump.value.reckoning().time)))
} else {
  Frame(Flex(game.draft.pole, game.draft.grip_meters()))
}

live caption = if playback.shown?.jump is some(jump) and @moment.time > 0 {
  if @moment.time == jump.value.reckoning().time {
    report.final_heading(jump.value)
  } else {
    "At {seconds(@moment.time)}"
  }
} else {
  "At takeoff"
}

fn keep_flowing(canvas: HTMLCanvasElement) {
  loop {
    now = await Window.next_frame()
    drift = if Window.matches_media("(prefers-reduced-motion: reduce)") { 0.0 } else { now }
    pen = paint.fresh_pen(canvas) else return
    size = paint.size_of(canvas)
    if playback.shown?.jump is some(jump) {
      chart.draw_jump(pen, size, jump.value, @course, playback.time, replay.marked_moves, drift)
    } else {
      chart.draw_source(pen, size, river.source(@moment.ledger), game.draft.timing, drift)
    }
  }
}

// A drag along the chart goes back over the jump, and so does a click. A pen is aimed as a mouse
// is, so its tap counts as a click, though only as it lifts, since it might have scrolled. A
// finger's tap does nothing.
pub view EnergyChart() {
  live gesture = swipe.tracker()

  fn seek(event: PointerEvent) {
    playback.seek(chart.time_at((event.x / event.width).clamp(0.0, 1.0)))
  }

  <section class="energy panel">
    <header>
      <h2>"Where her energy goes"</h2>
      <p id="supply">
        "{joules(@moment.ledger.run)} from the run, and at most {joules(muscle_limit)} from her muscles"
      </p>
    </header>
    <div class="river">
      <canvas
        id="river"
        role="img"
        aria-label="A chart of her energy through the jump. Its figures follow."
        on.mount={await keep_flowing(element)}
        on.pointerdown={
          if event.button == 0 { @gesture.begin(event) } else { @gesture.cancel() }
          if @gesture.is_drag { seek(event) }
        }
        on.pointermove={
          @gesture.follow(event)
          if @gesture.is_drag { seek(event) }
        }
        on.pointerup={if @gesture.lift() and event.pen { seek(event) }}
        on.pointercancel={@gesture.cancel()}
      ></canvas>
      if playback.shown is none {
        <p>"Jump, and watch her speed flow into bend, and then into height."</p>
      }
    </div>
    <div class="figures">
      <h3>{@caption}</h3>
      <Figures is_waste={false}/>
      <h3>"Wasted"</h3>
      <Figures is_waste={true}/>
    </div>
  </section>
}

view Figures(is_waste: Bool) {
  <dl>
    for stream in Stream.all.filter(stream => stream.is_waste == is_waste) {
      amount = river.amount(stream, @moment.ledger)
      <div class.unused={amount < 500}>
        <dt><i style.background-color={stream.color}></i>{stream.label}</dt>
        <dd>{joules(amount)}</dd>
      </div>
    }
  </dl>
}
