// The replay's state. The picture and the counts are all worked out from the shift and the time,
// so they can't depend on how that time was reached.
import ./burials
import ./clock { Time }
import ./shifts { Shift }

pub var shift = Shift.complaint

// The page opens on the trailer as the driver got it.
pub var time: Time = clock.shift_length

pub live night = @shift.night()
pub live manifest = @night.floors[0].places.keys()
pub live step = @night.step_at(@time)
pub live floor = @night.floors[@step]
pub live tally = burials.tally(@night, @step)
