// The pins along the chart. Burials share one if theirs would otherwise overlap.
import ./burials { Burial }
import ./clock { Time }
import ./night { Night }
import ./words

// This many fit side by side on a phone.
const most_pins = 14

pub data Pin { key time: Time, burials: List<Burial> }

pub fn gather(night: Night, found: [Burial]) -> List<Pin> {
  // Every burial has just one pin.
  claim result.flat_map(pin => pin.burials) == found

  var pins = List<Pin>()
  for at, burial in found {
    invariant pins.flat_map(pin => pin.burials) == found[..at]

    time = night.time_of(burial.first.step)
    if pins.last() is some(last) and (time - last.time) * most_pins < night.end() {
      pins[pins.size - 1].burials.push(burial)
    } else {
      pins.push(Pin { time, burials: [burial] })
    }
  }

  pins
}

pub fn Pin.label(self, night: Night) -> Text {
  (from, to) = (night.show_time(@time), night.show_step(@burials[@burials.size - 1].first.step))
  if from != to { return "{@burials.size} burials from {from} to {to}" }
  buried = night.manifest().filter(one => @burials.any(burial => burial.pallet == one))
  "{words.names(buried)} buried at {from}"
}
