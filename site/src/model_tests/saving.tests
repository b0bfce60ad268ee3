// Draws what she might do with her log, and compares the page with what README.md promises her.
import json
import random
import test_tabs { BrowserTab, open_tab }
import ../test_helpers/browser { log_field, open_editor, open_log, save_warning }
import ../test_helpers/builders { log_of }

with test_tabs

type Deed = toggle_editor | type_log | type_note | undo | submit | remove

// `typed` is text that she has changed there, and hasn't had accepted.
data Desk { tab: BrowserTab, is_editing: Bool = false, typed: Text? = none }

fn Desk.field(self, night: Str) -> Text { @typed else night }

fn Desk.type(edit self, text: Text) {
  @tab.type(log_field, text)
  @typed = text
}

// `night` is the text of her night, and `count` makes each thing that she types different.
fn Desk.act(edit self, deed: Deed, count: Int, edit night: Text) {
  if not @is_editing {
    open_editor(@tab)
    @is_editing = true
    return
  }

  match deed {
    :toggle_editor => {
      @tab.click("Close")
      @is_editing = false
    }
    :type_log => @type(log_of("6:00 1A picked, #{count}"))
    :type_note if not @field(night).is_empty() => @type("{@field(night)}{count}")
    :undo if not night.is_empty() and @field(night) != night => {
      @tab.click("Undo changes")
      @typed = none
    }
    :submit if not @field(night).is_empty() => {
      @tab.click("Open this log")
      night = @field(night)
      self = Desk { tab: @tab }
    }
    :remove if not night.is_empty() => {
      @tab.click("Remove your night")
      night = ""
      self = Desk { tab: @tab }
    }
    else => {}
  }
}

test "in either tab, the field has what she typed there, or else her night as it is now" {
  set_time_limit(120s)
  var rng = random.new(each(1, 2))
  var desks = [Desk { tab: open_tab("/") }, Desk { tab: open_tab("/") }]
  var night = ""
  for count in 0..120 {
    desks[rng.below(2)].act(Deed.all[rng.below(Deed.all.size)], count, edit night)
    for desk in desks {
      expect desk.tab.is_visible("Your night") == not night.is_empty()
      if desk.is_editing { expect desk.tab.value(log_field) == desk.field(night) }
    }
  }
}

test "each save either reaches the browser, or gets a warning, whatever came before it" {
  set_time_limit(120s)
  var rng = random.new(1)
  tab = open_tab("/")
  var night = ""
  for count in 0..40 {
    is_full = rng.below(3) > 0
    tab.set_storage_full(is_full)
    if night.is_empty() or rng.below(2) == 0 {
      night = log_of("6:00 1A picked, #{count}")
      open_log(tab, night)
    } else {
      is_removal = rng.below(2) == 0
      open_editor(tab)
      tab.click(if is_removal { "Remove your night" } else { "Open this log" })
      if is_removal { night = "" }
    }

    is_saved = (tab.stored(:local, "log") else `""`) == json.encode(night)
    expect is_saved or is_full
    expect tab.is_visible(save_warning) == not is_saved
    if not is_saved and rng.below(2) == 0 {
      tab.click("Dismiss")
      expect not tab.is_visible(save_warning)
    }
  }
}
