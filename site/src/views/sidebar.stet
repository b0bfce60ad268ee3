// The panel beside the replay, which has either the whole night or the thing that's selected.
import icons { Icon }
import widgets/tabs
import ../burials { Burial }
import ../replay
import ../selection
import ../shifts
import ../words
import ./burial_list { BurialList }
import ./case_file { CaseFile }
import ./pallet_file { PalletFile }
import ./scan_table { ScanTable }

table Listing | title: Str {
  burials     | "Burials"
  scans       | "Scans so far"
}

var listing = Listing.burials

pub view Sidebar() {
  task show_selection {
    run while selection.subject is not :stop(_)  // Selecting a stop doesn't open a file.
    restart on selection.subject, replay.source

    Window.scroll("findings", 0, 0)
    if selection.pallet is some(pallet) { Window.scroll_into_view("pallet-{pallet.name()}") }
  }

  <aside
    id="findings"
    class="panel"
    class.detail={selection.pallet is not none}
    aria-label="Findings"
    tabindex="-1"
  >
    match selection.subject {
      :nothing | :stop(_) => <Overview/>
      :pallet(pallet) => {
        <nav><Back/></nav>
        <PalletFile pallet={pallet}/>
      }
      :burial(burial) => {
        <nav><Back/><Pager burial={burial}/></nav>
        <CaseFile burial={burial}/>
      }
    }
  </aside>
}

view Overview() {
  if replay.source is :made_up(shift) {
    <figure>
      <blockquote>"“{shifts.drivers_note(shift)}”"</blockquote>
      <figcaption>"{shift.driver}, driver of trailer {shift.trailer}"</figcaption>
    </figure>
  } else {
    <LogSummary/>
  }
  <div>
    <tabs.Tabs
      id="listing"
      aria-label="Listing"
      items={Listing.all}
      selected={@listing}
      on.select={@listing = value}
    >
      view label(item) { {item.title} }
    </tabs.Tabs>
    <tabs.Panel id="listing">
      match @listing {
        :burials => <AllBurials/>
        :scans => <ScanTable/>
      }
    </tabs.Panel>
  </div>
}

view LogSummary() {
  live left_behind = replay.night.left_behind()

  <div class="summary">
    if not @left_behind.is_empty() {
      <p class="left-behind">"Left behind on the dock: {words.names(@left_behind)}"</p>
    }
    <p class="hint">
      "{replay.night.scans.size.with_noun("scan was", "scans were")} read from your log."
      if replay.log.repeats > 0 {
        " {replay.log.repeats.with_noun("repeat was", "repeats were")} skipped."
      }
    </p>
  </div>
}

view AllBurials() {
  if replay.all_burials.is_empty() {
    <p class="empty">
      "Nothing was buried."
      if replay.source == :made_up(:clean) {
        " The last stop went in first, and the first went in last."
      }
    </p>
  } else {
    <p class="hint">"Select a buried pallet, here or in the trailer, to see how it happened."</p>
    <BurialList listed={replay.all_burials}/>
  }
}

view Back() {
  <button class="ghost small back" on.click={selection.clear()}>
    <Icon name={icons.arrow_left}/>"Whole night"
  </button>
}

view Pager(burial: Burial) {
  index = replay.all_burials.find(burial) else panic("the burial is one of this night's")

  <span class="muted">"{index + 1} of {replay.all_burials.size}"</span>
  <button class="icon small" aria-label="Previous burial" on.click={selection.open_neighbor(-1)}>
    <Icon name={icons.chevron_left}/>
  </button>
  <button class="icon small" aria-label="Next burial" on.click={selection.open_neighbor(1)}>
    <Icon name={icons.chevron_right}/>
  </button>
}
