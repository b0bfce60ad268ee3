// The replay's state. The picture and the counts are all worked out from the night, the time and
// the step, so they can't depend on how those were reached.
import ./burials
import ./clock { Time }
import ./shares
import ./shifts { Shift, Source }

// At normal speed, this many seconds of the night pass in one of ours.
const pace = 90.0

pub var source = Source.made_up(:complaint)

// The page opens on the trailer as the driver got it.
pub var time: Time = Shift.complaint.night().end()
pub var step: Int = Shift.complaint.night().last_step()
pub var is_playing = false
pub var speed = 1
var stop_time: Time = 0
var stop_step = 0

pub live log = @source.log()
pub live night = @log.night
pub live manifest = @night.manifest()
pub live all_burials = burials.find_all(@night)
pub live floor = @night.floors[@step]
pub live tallies = shares.tallies(@night)
pub live tally = @tallies[@step]
pub live is_over = @time == @night.end()

// The step follows from the time, except that it may stop among scans that share one.
tested claim @step == @night.step_at(@time) or is_at(@step)
tested claim if @is_playing { @time <= @stop_time and @step <= @stop_step }

// Whether this step has only just been reached.
pub fn is_at(step: Int) -> Bool {
  @step == step and 0 <= step <= @night.last_step() and @time == @night.time_of(step)
}

// Scrubbing makes the same claims about the floor and the counts as playing does, in `advance`.
pub fn seek(to: Int) {
  claim @time == max(0, min(to, @night.end()))
    and identical(@source, old @source)
    and not @is_playing
  claim @step == @night.step_at(@time) and identical(@floor, @night.floor_at(@time))
  claim shares.is_tally(@night, @night.step_at(@time), @tally)

  @is_playing = false
  @time = to.clamp(0, @night.end())
  @step = @night.step_at(@time)
}

// Stops just after a scan, even if the next one has the same time.
pub fn seek_step(to: Int) {
  claim is_at(to) and identical(@source, old @source) and not @is_playing

  @is_playing = false
  @time = @night.time_of(to)
  @step = to
}

// From between two scans, this goes back to the latest.
pub fn step_back() {
  spec was_at_scan = old @time == (old @night).time_of(old @step)
  claim @step == if was_at_scan { max(old @step - 1, 0) } else { old @step }
  claim @time == @night.time_of(@step) and not @is_playing

  seek_step(if is_at(@step) and @step > 0 { @step - 1 } else { @step })
}

pub fn step_forward() {
  claim @step == min(old @step + 1, @night.scans.size) and not @is_playing
  claim if @step > old @step { is_at(@step) } else { @is_over }

  if @step < @night.last_step() { seek_step(@step + 1) } else { seek(@night.end()) }
}

pub fn toggle_play() {
  claim @is_playing != old @is_playing
  claim if @is_playing and old @is_over {
    is_at(0)
  } else {
    @time == old @time and @step == old @step
  }

  claim if @is_playing {
    @stop_time == @night.end() and @stop_step == @night.scans.size
  }

  if @is_over and not @is_playing { seek_step(0) }
  @stop_time = @night.end()
  @stop_step = @night.last_step()
  @is_playing = not @is_playing
}

pub fn play_to_step(from_time: Int, to: Int) {
  claim @is_playing and @stop_step == to and @stop_time == @night.time_of(to)
  claim @time == max(0, min(from_time, @stop_time))

  @stop_time = @night.time_of(to)
  @stop_step = to
  seek(min(from_time, @stop_time))
  @is_playing = true
}

pub fn set_speed(chosen: Int) { @speed = chosen }

pub fn choose_night(chosen: Source) {
  claim identical(@source, chosen) and @is_over and @step == @night.scans.size and not @is_playing

  @source = chosen
  seek(@night.end())
}

// Plays one frame's worth of the night.
fn advance(seconds: Time) {
  spec reached = min(old @time + seconds, old @stop_time)
  claim @time == reached and identical(@source, old @source)
  claim @is_playing == (old @is_playing and @time < @stop_time)
  claim if @night.step_at(reached) > @stop_step {
    @step == @stop_step
  } else {
    @step == @night.step_at(reached)
      and identical(@floor, @night.floor_at(reached))
      and shares.is_tally(@night, @night.step_at(reached), @tally)
  }

  @time += min(seconds, @stop_time - @time)
  @step = min(@night.step_at(@time), @stop_step)
  if @time == @stop_time { @is_playing = false }
}

task play {
  run while @is_playing

  var last_frame = await Window.next_frame()
  var seconds_owed = 0.0
  loop {
    now = await Window.next_frame()

    // A hidden tab gets no frames, and the night shouldn't leap ahead when it comes back.
    seconds_owed += min(now - last_frame, 250.0) / 1000.0 * pace * F64(@speed)
    last_frame = now
    seconds = seconds_owed.floor().to_int_clamped(0, clock.longest_replay)
    seconds_owed -= F64(seconds)
    advance(seconds)
  }
}
