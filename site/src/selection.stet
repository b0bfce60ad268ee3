// What the supervisor is looking into.
import ./burials { Burial }
import ./pallets { Pallet, Stop }
import ./replay

pub type Subject = nothing | burial(Burial) | pallet(Pallet) | stop(Stop)

pub var subject = Subject.nothing

pub live pallet: Pallet? = match @subject {
  :burial(burial) => burial.pallet
  :pallet(chosen) => chosen
  else => none
}

pub fn clear() { @subject = :nothing }

pub fn toggle_stop(stop: Stop) {
  @subject = if @subject == :stop(stop) { :nothing } else { :stop(stop) }
}

pub fn open_burial(burial: Burial) {
  @subject = :burial(burial)
  replay.seek(burial.buried_at)
}

// Goes forward or back through the night's burials, and round again at the ends.
pub fn open_neighbor(offset: Int) {
  index = replay.all_burials.find_where(burial => @subject == :burial(burial)) else return
  open_burial(replay.all_burials[(index + offset).floor_mod(replay.all_burials.size)])
}

// A buried pallet jumps to the moment that it was buried. Any other leaves the clock alone.
pub fn open_pallet(chosen: Pallet) {
  for burial in replay.all_burials {
    if burial.pallet == chosen and burial.status(replay.time) == :buried {
      return open_burial(burial)
    }
  }

  @subject = :pallet(chosen)
}
