// The stadium's canvas, and the controls that play the jump.
import browser
import icons { Icon }
import ./double_press { GuardedButton }
import ./game
import ./labels
import ./logbook { Entry }
import ./paint
import ./pairing
import ./plan { Plan }
import ./playback { Speed }
import ./scene
import ./slider { Slider }
import ./staging { end_time, run_up_ms }
import ./vector { Vector }
import ./wording

live caption = playback.shown.map(shown => {
  "Jump {shown.entry.number}{if shown.is_replay { ", a replay from the logbook" } else { "" }}"
})

// All that the picture depends on. It's painted again only when this has changed.
data Subject {
  showing: Int,
  rival: Entry?,
  time: F64,
  draft: Plan,
  bar: Int,
  size: Vector,
  covered: F64,
  pixel_ratio: F64,
}

// How far into the picture the verdict reaches from the left. In a small window it's below instead.
fn covered_width(canvas: HTMLCanvasElement) -> F64 {
  verdict = document.query_selector("div.verdict") else return 0.0
  (picture, card) = (canvas.get_bounding_client_rect(), verdict.get_bounding_client_rect())
  if card.top < picture.bottom { card.right - picture.left } else { 0.0 }
}

fn keep_painted(canvas: HTMLCanvasElement) {
  var painted: Subject? = none
  loop {
    size = paint.size_of(canvas)
    wanted = Subject {
      showing: playback.showings,
      rival: pairing.rival?.entry,
      time: playback.time,
      draft: game.draft,
      bar: game.standing.bar,
      size,
      covered: covered_width(canvas),
      pixel_ratio: window.device_pixel_ratio,
    }

    if painted != some(wanted) and paint.fresh_pen(canvas) is some(pen) {
      painted = some(wanted)
      if playback.shown?.jump is some(jump) {
        scene.draw_jump(pen, size, jump.value, playback.time, wanted.covered, pairing.rival)
        if @caption is some(words) { labels.draw_caption(pen, size, words) }
      } else {
        scene.draw_preview(pen, size, game.draft, game.standing.bar)
      }
    }

    _ = await Window.next_frame()
  }
}

pub view Stage() {
  // The logbook is a long way below the stadium. So are a phone's controls, and turning it moves
  // everything.
  task stay_in_sight {
    run while (playback.is_live or playback.is_replay) and playback.is_playing
    restart on playback.showings

    upright = window.match_media("(orientation: portrait)")
    loop {
      Window.scroll_into_view("stage")
      _ = await upright.next_change()
    }
  }

  <canvas
    id="stage"
    role="img"
    aria-label={@caption else "The vaulter, her pole and the bar, from the side"}
    on.mount={await keep_painted(element)}
  ></canvas>
}

pub view Transport() {
  live end = playback.shown.map(shown => end_time(shown.jump.value)) else run_up_ms
  live is_idle = playback.shown is none

  <div class="transport">
    <GuardedButton
      class="icon ghost"
      aria-label={if playback.is_playing { "Pause" } else { "Play" }}
      moves_things
      disabled={@is_idle}
      on.press={playback.play_or_pause()}
    >
      <Icon name={if playback.is_playing { icons.pause } else { icons.play }}/>
    </GuardedButton>
    <button
      class="icon ghost"
      aria-label="Skip to the landing"
      disabled={@is_idle or playback.time >= @end}
      on.click={playback.skip()}
    >
      <Icon name={icons.skip_forward}/>
    </button>
    <Slider
      aria-label="Moment of the jump"
      aria-valuetext={wording.seconds(playback.time.to_int_clamped())}
      min={-run_up_ms}
      max={@end}
      step="2"
      disabled={@is_idle}
      setting={playback.time.to_int_clamped()}
      on.set={playback.seek(F64(value))}
    />
    <span id="clock">{wording.seconds(playback.time.to_int_clamped())}</span>
    <div class="segmented" role="group" aria-label="Slow motion">
      for speed in Speed.all {
        <button
          class="small"
          aria-pressed={playback.speed == speed}
          on.click={playback.set_speed(speed)}
        >
          {speed.label}
        </button>
      }
    </div>
  </div>
}
