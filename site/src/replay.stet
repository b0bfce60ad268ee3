// The replay's state. The picture and the counts are all worked out from the shift and the time,
// so they can't depend on how that time was reached.
import ./burials
import ./clock { Time }
import ./shifts { Shift }

// At normal speed, this many seconds of the night pass in one of ours.
const pace = 90.0

pub var shift = Shift.complaint

// The page opens on the trailer as the driver got it.
pub var time: Time = Shift.complaint.night().end()
pub var is_playing = false
pub var speed = 1
var stop_at: Time = 0

pub live night = @shift.night()
pub live manifest = @night.floors[0].places.keys()
pub live all_burials = burials.find_all(@night)
pub live step = @night.step_at(@time)
pub live floor = @night.floors[@step]
pub live tally = burials.tally(@night, @step)
pub live is_over = @time == @night.end()

tested claim if @is_playing { @time <= @stop_at }

// Scrubbing makes the same claims about the floor and the counts as playing does, in `advance`.
pub fn seek(to: Int) {
  spec reached = max(0, min(to, old @night.end()))
  claim @time == reached and @shift == old @shift and not @is_playing
  claim identical(@floor, @night.floor_at(reached))
  claim @tally == burials.tally(@night, @night.step_at(reached))

  @is_playing = false
  @time = to.clamp(0, @night.end())
}

pub fn step_back() {
  claim @time == @night.scan_before(old @time) and not @is_playing

  seek(@night.scan_before(@time))
}

pub fn step_forward() {
  claim @time == @night.scan_after(old @time) and not @is_playing

  seek(@night.scan_after(@time))
}

pub fn toggle_play() {
  claim @is_playing != old @is_playing
  claim @time == if @is_playing and old @time == @night.end() { 0 } else { old @time }
  claim if @is_playing { @stop_at == @night.end() }

  if @is_playing { return seek(@time) }
  play_between(if @is_over { 0 } else { @time }, @night.end())
}

pub fn play_between(from: Int, to: Time) {
  claim @is_playing and @stop_at == to and @time == max(0, min(from, to))

  seek(min(from, to))
  @stop_at = to
  @is_playing = true
}

pub fn set_speed(chosen: Int) { @speed = chosen }

pub fn choose_shift(chosen: Shift) {
  claim @shift == chosen and @time == @night.end() and not @is_playing

  @shift = chosen
  seek(@night.end())
}

// Plays one frame's worth of the night.
fn advance(seconds: Time) {
  spec reached = min(old @time + seconds, old @stop_at)
  claim @time == reached and @shift == old @shift
  claim @is_playing == (old @is_playing and @time < @stop_at)
  claim identical(@floor, @night.floor_at(reached))
  claim @tally == burials.tally(@night, @night.step_at(reached))

  @time += min(seconds, @stop_at - @time)
  if @time == @stop_at { @is_playing = false }
}

task play {
  run while @is_playing

  var last_frame = await Window.next_frame()
  var seconds_owed = 0.0
  loop {
    now = await Window.next_frame()

    // A hidden tab gets no frames, and the night shouldn't leap ahead when it comes back.
    seconds_owed += min(now - last_frame, 250.0) / 1000.0 * pace * F64(@speed)
    last_frame = now
    seconds = seconds_owed.floor().to_int_clamped(0, clock.longest_replay)
    seconds_owed -= F64(seconds)
    advance(seconds)
  }
}
