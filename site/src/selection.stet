// What the supervisor is looking into.
import ./burials { Burial }
import ./pallets { Pallet, Stop }
import ./replay
import ./shifts { Source }

pub type Subject = nothing | burial(Burial) | pallet(Pallet) | stop(Stop)

pub var subject = Subject.nothing

pub live pallet: Pallet? = match @subject {
  :burial(burial) => burial.pallet
  :pallet(chosen) => chosen
  else => none
}

// What's selected always belongs to the night that's shown.
tested claim if @subject is :burial(burial) { replay.all_burials.has(burial) }
tested claim if @subject is :pallet(chosen) { replay.manifest.has(chosen) }

pub fn clear() { @subject = :nothing }

pub fn open_night(chosen: Source) {
  claim identical(replay.source, chosen) and @subject == :nothing
  claim replay.is_over and replay.step == replay.night.scans.size and not replay.is_playing

  clear()
  replay.choose_night(chosen)
}

// Choosing the night that's already on show changes nothing.
pub fn switch_night(chosen: Source) {
  claim replay.source == chosen
  claim @subject == if chosen == old replay.source { old @subject } else { :nothing }

  if chosen != replay.source { open_night(chosen) }
}

pub fn toggle_stop(stop: Stop) {
  @subject = if @subject == :stop(stop) { :nothing } else { :stop(stop) }
}

pub fn open_burial(burial: Burial) {
  claim @subject == :burial(burial) and replay.is_at(burial.first.step) and not replay.is_playing

  @subject = :burial(burial)
  replay.seek_step(burial.first.step)
}

// Goes forward or back through the night's burials, and round again at the ends.
pub fn open_neighbor(offset: Int) {
  index = replay.all_burials.find_where(burial => @subject == :burial(burial))
    else panic("one of this night's burials is open")
  open_burial(replay.all_burials[(index + offset).floor_mod(replay.all_burials.size)])
}

// A buried pallet jumps to the moment that it was buried. Any other leaves the clock alone.
pub fn open_pallet(chosen: Pallet) {
  claim match burials.under_way(burials.find_all(old replay.night), chosen, old replay.step) {
    some(burial) =>
      @subject == :burial(burial) and replay.is_at(burial.first.step) and not replay.is_playing
    none => @subject == :pallet(chosen)
      and replay.time == old replay.time
      and replay.step == old replay.step
  }

  match burials.under_way(replay.all_burials, chosen, replay.step) {
    some(burial) => open_burial(burial)
    none => @subject = :pallet(chosen)
  }
}
