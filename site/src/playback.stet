// The jump that's on show, and how far through it we are.
import ./jump { Jump }
import ./logbook { Entry }
import ./staging { end_time, run_up_ms }
import ./vector { blend, ease }

pub table Speed | label: Str | rate: F64 {
  crawl         | "⅒×"       | 0.1
  slow          | "¼×"       | 0.25
  full          | "1×"       | 1.0
}

// A jump, its entry, and whether it was called up from the logbook.
pub data Showing { jump: Frozen<Jump>, entry: Entry, is_replay: Bool }

pub var shown: Showing? = none
pub live is_replay = @shown?.is_replay else false

// Milliseconds after takeoff, so it's negative in the run-up.
pub var time = 0.0
pub var is_playing = false
pub var speed = Speed.slow

// This is true until the first showing of a jump reaches her landing, so that nothing gives it
// away.
pub var is_live = false

pub live has_landed = @shown is some(shown) and @time >= F64(shown.jump.value.landing().time)

// This counts the jumps that have been shown, so that a picture can tell when it's out of date.
pub var showings = 0

pub fn begin(jump: Jump, entry: Entry) { show(jump, entry, false) }

pub fn replay(entry: Entry) { show(entry.replay(), entry, true) }

fn show(jump: Jump, entry: Entry, is_replay: Bool) {
  @shown = Showing { jump: Frozen.of(jump), entry, is_replay }
  @showings += 1
  @time = -run_up_ms
  @is_playing = true
  @is_live = not is_replay
}

pub fn seek(to: F64) {
  jump = @shown?.jump else return
  @is_playing = false
  move_to(jump.value, to)
}

pub fn skip() {
  if @shown?.jump is some(jump) { seek(end_time(jump.value)) }
}

pub fn play_or_pause() {
  jump = @shown?.jump else return
  if @time >= end_time(jump.value) { @time = -500.0 }
  @is_playing = not @is_playing
}

pub fn set_speed(chosen: Speed) { @speed = chosen }

fn move_to(jump: Jump, to: F64) {
  @time = to.clamp(-run_up_ms, end_time(jump))
  if @time >= F64(jump.landing().time) { @is_live = false }
  if @time >= end_time(jump) { @is_playing = false }
}

// She runs in at full speed. Time slows for the plant, and picks up again as she falls.
fn rate(jump: Jump, at: F64, slowest: F64) -> F64 {
  past_the_top = at - F64(jump.free_fall().time) - 250.0
  blend(slowest, 1.0, max(ease((-at - 50.0) / 350.0), ease(past_the_top / 900.0)))
}

task play {
  run while @is_playing

  var last_frame = await Window.next_frame()
  loop {
    now = await Window.next_frame()

    // A hidden tab gets no frames, and shouldn't miss the jump.
    elapsed = min(now - last_frame, 100.0)
    last_frame = now
    jump = @shown?.jump else return
    move_to(jump.value, @time + elapsed * rate(jump.value, @time, @speed.rate))
  }
}
