// The replay's state. The picture and the counts are all worked out from the shift and the time,
// so they can't depend on how that time was reached.
import ./burials
import ./clock { Time }
import ./shifts { Shift }

// At normal speed, this many seconds of the night pass in one of ours.
const pace = 90.0

pub var shift = Shift.complaint

// The page opens on the trailer as the driver got it.
pub var time: Time = clock.shift_length
pub var is_playing = false
pub var speed = 1
var stop_at: Time = clock.shift_length

pub live night = @shift.night()
pub live manifest = @night.floors[0].places.keys()
pub live all_burials = burials.find_all(@night)
pub live step = @night.step_at(@time)
pub live floor = @night.floors[@step]
pub live tally = burials.tally(@night, @step)
pub live is_over = @time == clock.shift_length

pub fn seek(to: Int) {
  @is_playing = false
  @time = to.clamp(0, clock.shift_length)
}

pub fn step_back() {
  seek(@night.scans.last_where(scan => scan.time < @time)?.time else 0)
}

pub fn step_forward() { seek(@night.scans.get(@step)?.time else clock.shift_length) }

pub fn toggle_play() {
  if @is_playing { return seek(@time) }
  play_between(if @is_over { 0 } else { @time }, clock.shift_length)
}

pub fn play_between(from: Int, to: Time) {
  seek(min(from, to))
  @stop_at = to
  @is_playing = true
}

pub fn set_speed(chosen: Int) { @speed = chosen }

pub fn choose_shift(chosen: Shift) {
  seek(clock.shift_length)
  @shift = chosen
}

task play {
  run while @is_playing

  var last_frame = await Window.next_frame()
  var seconds_owed = 0.0
  loop {
    now = await Window.next_frame()

    // A hidden tab gets no frames, and the night shouldn't leap ahead when it comes back.
    seconds_owed += min(now - last_frame, 250.0) / 1000.0 * pace * F64(@speed)
    last_frame = now
    seconds = seconds_owed.floor().to_int_clamped(0, @stop_at - @time)
    seconds_owed -= F64(seconds)
    @time += seconds
    if @time == @stop_at { @is_playing = false }
  }
}
