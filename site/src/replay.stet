// The hunt that's on show, and the clock that plays it.
import ./paint/camera { pull_back_ticks }
import ./paint/pose { tick_of }
import ./rules/hunt { Hunt }
import ./rules/reel { Quarry, Reel }
import ./rules/score { Score }
import ./rules/ticks { tick_seconds }
import ./rules/wiring { Wiring }

pub table Rate | label: Str | factor: F64 {
  quarter      | "¼×"       | 0.25
  half         | "½×"       | 0.5
  full         | "1×"       | 1.0
}

// A hunt is worked out in full when the cheetah is released, and then only played back.
pub var shown = Hunt(Wiring.straight_aim())

// The hunt before it, whose tracks stay on the ground for comparison.
pub var previous = Hunt(Wiring())
pub var quarry = Quarry.heat(:dash)

// In ticks, and parts of one.
pub var clock = 0.0
pub var is_playing = false
pub var rate = Rate.half
pub var shows_whole_chase = false

// The furthest tick that the player has seen. Results beyond it are kept back, and winding the
// replay back doesn't take any away.
pub var revealed = 0

// This changes with `shown`, and is much quicker to compare.
pub var edition = 0

pub live is_released = @shown.last_tick() > 0
pub live is_settled = @is_released and @revealed >= @shown.last_tick()
pub live reel = Reel(@shown, @quarry)
pub live tick = min(tick_of(@clock), @reel.last_tick())
pub live score = @shown.score_at(@revealed)
pub live herd_score = @shown.herd.score_at(@revealed)

// The clock runs on a little after the chase, while the camera pulls back.
live clock_end = F64(@reel.last_tick() + pull_back_ticks)

// Nothing is scored before a release, and what's shown at the end is the whole hunt's score.
tested claim if not @is_released { @score == Score {} and @revealed == 0 and not @is_playing }
tested claim if @is_settled { @shown.is_over() and @score == @shown.score() }
tested claim if @is_settled { @herd_score == @shown.herd.score() }

// Calls everyone back to their marks, for a cheetah with other wires.
pub fn line_up(wiring: Wiring) {
  claim @shown.wiring == wiring and @revealed == 0

  if @is_settled { @previous = @shown }
  @shown = Hunt(wiring)
  @edition += 1
  @clock = 0.0
  @revealed = 0
  @is_playing = false
}

pub fn release() {
  // The proof follows the page's state only as far as the scroll, which is the last step.
  claim before bring_into_view() { @shown.wiring == old @shown.wiring and @shown.is_over() }

  work_out_hunt()
  play_from_start()
}

fn work_out_hunt() {
  claim @shown.wiring == old @shown.wiring and @shown.is_over()

  if not @is_released {
    @shown = Hunt.played_out(@shown.wiring)
    @edition += 1
  }
}

pub fn watch(chosen: Quarry) {
  @quarry = chosen
  play_from_start()
}

fn play_from_start() {
  @clock = 0.0
  @is_playing = @is_released
  bring_into_view()
}

// On a phone, the workbench is a long way below the picture.
pub fn bring_into_view() { Window.scroll_into_view("field") }

pub fn play_or_pause() {
  if not @is_playing and @tick == @reel.last_tick() { return play_from_start() }
  @is_playing = not @is_playing
}

pub fn seek(to: Int) {
  if not @is_released { return }
  @is_playing = false
  set_clock(F64(to.clamp(0, @reel.last_tick())))
}

pub fn skip_to_end() {
  if not @is_released { return }
  @is_playing = false
  set_clock(@clock_end)
}

pub fn set_rate(chosen: Rate) { @rate = chosen }
pub fn switch_camera() { @shows_whole_chase = not @shows_whole_chase }

fn set_clock(to: F64) {
  @clock = to

  // Nobody has to wait for the other chases once the one that they're watching is over.
  @revealed = if @tick == @reel.last_tick() { @shown.last_tick() } else { max(@revealed, @tick) }
}

task play {
  run while @is_playing

  var last_frame = await Window.next_frame()
  while @clock < @clock_end {
    now = await Window.next_frame()

    // A hidden tab gets no frames, so a long gap counts as a short one.
    elapsed = min(now - last_frame, 250.0) / 1000.0
    last_frame = now
    set_clock(min(@clock + elapsed * @rate.factor / tick_seconds, @clock_end))
  }

  @is_playing = false
}
