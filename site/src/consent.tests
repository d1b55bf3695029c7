import random
import test_tabs { BrowserTab, TabStorageArea, css, open_blank_tab, open_tab, role }
import ./helpers { is_ticked, open_with_ticks, prints, tick, ticked_doors, title, totals, untick }

with test_tabs

fn open_ticked_list() -> BrowserTab {
  tab = open_with_ticks()
  tab.click("Evidence")
  tab
}

fn open_list() -> BrowserTab {
  tab = open_tab("/")
  tab.click("Evidence")
  tab
}

const unsaved_warning = "These ticks couldn't be saved, and will be lost with this tab."

const doubt_warning =
  "This browser may have lost a withdrawal, so nobody is named until you tick them again."

fn reload_list(tab: BrowserTab) {
  tab.reload()
  tab.click("Evidence")
}

fn tick_warnings(tab: BrowserTab) -> List<Text> { tab.texts(css(".consent .alert")) }

// What a browser may forget.
type Loss = nothing | ticks | seal | everything

fn lose(tab: BrowserTab, loss: Loss) {
  for area in [TabStorageArea.local, :unsent] {
    for key in tab.stored_keys(area) {
      part: Loss = if key == "consent" { :ticks } else { :seal }
      if loss is :everything or loss == part { tab.store(area, key, none) }
    }
  }
}

// Each is as in "Household B, door 104".
fn named_households(tab: BrowserTab) -> List<Text> {
  Set.of(tab.texts(css(".panel .sheet strong")).map(it => Text(it.cut(':').0)))
    .keys()
    .filter(it => it.contains("door"))
}

test "a first visit names nobody, and has no warning" {
  tab = open_list()
  expect tab.count(css(".households input")) == 10 and ticked_doors(tab) == ""
  expect tick_warnings(tab).is_empty()
  expect title(tab) == "Drain stack B"
  expect totals(tab) == "10, 12, 10, 0"
  expect named_households(tab).is_empty() and not prints(tab, "R0")
  expect tab.texts(css(".panel .entries li p"))
    == List.filled(12, "Door number and description withheld.")
}

test "a household that withdrew isn't named after the browser's data is cleared" {
  tab = open_list()
  tick(tab, "104 703")
  reload_list(tab)
  expect named_households(tab) == ["Household B, door 104", "Household G, door 703"]
  untick(tab, "703")
  lose(tab, :everything)
  reload_list(tab)
  expect named_households(tab).is_empty() and tick_warnings(tab).is_empty()
}

test "a household that withdrew isn't named once a browser that could never save gets room" {
  set_time_limit(120s)
  tab = open_blank_tab()
  tab.set_storage_full(true)
  tab.visit("/")
  tab.click("Evidence")
  tick(tab, "703")
  untick(tab, "703")
  tab.set_storage_full(false)
  reload_list(tab)
  expect named_households(tab).is_empty()
}

type Fills = at_no_time | before_the_visit | before_the_withdrawal

test "whenever storage fills, and whatever it then loses, only those who said yes can be named" {
  set_time_limit(300s)
  (fills, loss) = (each(Fills.all), each(Loss.all))
  tab = open_tab("/")
  lose(tab, :everything)

  // These are 104 and 703, as a version that had no seal saved them.
  if each(false, true) { tab.store(:unsent, "consent", `{"agreed":[3,50]}`) }
  tab.set_storage_full(fills is :before_the_visit)
  reload_list(tab)
  for door in ["104", "703"] {
    if not is_ticked(tab, door) { tick(tab, door) }
  }

  tab.set_storage_full(fills is not :at_no_time)
  untick(tab, "703")
  tab.set_storage_full(false)
  lose(tab, loss)
  reload_list(tab)
  if fills is :at_no_time and loss is :nothing | :seal {
    expect named_households(tab) == ["Household B, door 104"]
  } else {
    expect named_households(tab).all(it => it == "Household B, door 104")
  }
}

test "an agreement and a withdrawal each change the list at once, and outlast a reload" {
  tab = open_ticked_list()
  expect prints(tab, "door 703")
    and prints(tab, "The stain they")
    and not prints(tab, "cooking fat")
  tick(tab, "406")
  untick(tab, "703")
  for _ in 0..2 {
    expect prints(tab, "Household D, door 406") and prints(tab, "cooking fat")
    for private in ["703", "The stain they", "Wet again", "R0249"] {
      expect not prints(tab, private)
    }

    expect totals(tab) == "10, 12, 10, 0"
    tab.reload()
    tab.click("Evidence")
  }
}

test "a withdrawal in one tab reaches another, and isn't undone by it" {
  (first, second) = (open_ticked_list(), open_list())
  untick(first, "703")
  tick(second, "406")
  for tab in [first, second] { expect prints(tab, "door 406") and not prints(tab, "703") }
}

test "a damaged register means that nobody has agreed, even after the next change" {
  tab = open_ticked_list()
  tab.store(:unsent, "consent", "\{")
  expect tab.count(css(".panel .withheld")) == 12
  tick(tab, "406")
  expect tab.count(css(".panel .withheld")) == 11
}

test "a withdrawal takes effect even when the register can't be saved" {
  tab = open_ticked_list()
  tab.set_storage_full(true)
  untick(tab, "703")
  expect not is_ticked(tab, "703") and not prints(tab, "703")
  expect ticked_doors(tab) == "1406 104 207 808"
  expect tab.has_text(role(:alert), "Your changes couldn't be saved on this device.")
  expect tick_warnings(tab) == [unsaved_warning]
}

test "a withdrawal that couldn't be saved still holds after a reload, and in another tab" {
  set_time_limit(120s)
  (tab, other) = (open_ticked_list(), open_list())
  if each(false, true) { tick(tab, "406") }
  tab.set_storage_full(true)
  untick(tab, "703")
  tab.set_storage_full(each(true, false))
  reload_list(tab)
  for shown in [tab, other] {
    expect ticked_doors(shown) == "" and not prints(shown, "703")
    expect shown.count(css(".panel .withheld")) == 12
    expect tick_warnings(shown) == [doubt_warning]
  }

  tab.set_storage_full(false)
  tick(other, "104")
  reload_list(tab)
  for shown in [tab, other] {
    expect ticked_doors(shown) == "104" and tick_warnings(shown).is_empty()
  }
}

test "once there's room again, the next tick saves the withdrawal and keeps the rest" {
  tab = open_ticked_list()
  tab.set_storage_full(true)
  untick(tab, "703")
  tab.set_storage_full(false)
  tick(tab, "406")
  reload_list(tab)
  expect ticked_doors(tab) == "1406 104 207 406 808" and tick_warnings(tab).is_empty()
}

test "an agreement that couldn't be saved costs nobody else theirs" {
  tab = open_ticked_list()
  tab.set_storage_full(true)
  tick(tab, "406")
  expect ticked_doors(tab) == "1406 104 207 406 703 808"
  reload_list(tab)
  expect ticked_doors(tab) == "1406 104 207 703 808"
}

test "a tab with unsaved ticks hears of another's withdrawal, and doesn't undo it" {
  set_time_limit(120s)
  (tab, other) = (open_ticked_list(), open_list())
  tab.set_storage_full(true)
  tick(tab, "406")

  // A slot that holds unsaved ticks never saves over another tab's.
  (is_still_full, saved_in_the_end) = each((true, "504"), (false, "1406 104 207 808"))
  tab.set_storage_full(is_still_full)
  untick(other, "703")
  expect not prints(tab, "703")
  tab.set_storage_full(false)
  tick(tab, "504")
  reload_list(other)
  expect ticked_doors(tab) == "504" and ticked_doors(other) == saved_in_the_end
}

test "two tabs that both have unsaved ticks hear each other's withdrawals" {
  set_time_limit(120s)
  (tab, other) = (open_ticked_list(), open_list())
  tab.set_storage_full(true)
  untick(tab, "703")
  tick(other, "104")
  untick(other, "104")
  expect ticked_doors(tab) == "" and tick_warnings(tab) == [doubt_warning]

  tab.set_storage_full(false)
  tick(tab, "406")
  reload_list(other)
  expect ticked_doors(other) == "406" and not prints(other, "door 104")
}

// Ticks that take no more room than the saved ones can be saved even when storage is full.
test "a tick counts even if there's room for it but not for the seal" {
  set_time_limit(120s)
  tab = open_ticked_list()
  tab.store(:unsent, "consent", `{"agreed":[25]}`)
  tab.store(:local, seal.key, none)
  tab.set_storage_full(true)
  tick(tab, "406")
  expect ticked_doors(tab) == "406" and tick_warnings(tab) == [unsaved_warning]
  tick(tab, "104")
  expect ticked_doors(tab) == "104 406"
}

test "a withdrawal holds when it brings a tab's unsaved ticks back to what they once were" {
  set_time_limit(120s)
  tab = open_ticked_list()
  tab.store(:unsent, "consent", `{"agreed":[]}`)
  tab.set_storage_full(true)
  tick(tab, "406")

  // Another tab saves that 703 has agreed.
  tab.store(:unsent, "consent", `{"agreed":[50]}`)
  tab.set_storage_full(each(false, true))
  tick(tab, "703")
  expect ticked_doors(tab) == "703"
  untick(tab, "703")
  expect ticked_doors(tab) == "" and not prints(tab, "703")
  reload_list(tab)
  expect ticked_doors(tab) == ""
}

// Each seed is a session in which three tabs tick, untick and reload, as storage fills and empties.
test "no tab names a household whose last answer was no" {
  set_time_limit(300s)
  var rng = random.new(each(1, 2, 3, 4, 5, 6))
  tabs = [open_ticked_list(), open_list(), open_list()]
  doors = ["703", "406"]
  var said_yes = [true, false], was_ever_full = false
  for _ in 0..40 {
    tab = tabs[rng.below(tabs.size)]
    match rng.below(12) {
      0 => reload_list(tab)
      1..=3 => {
        is_full = rng.chance(0.7)
        was_ever_full = was_ever_full or is_full
        tab.set_storage_full(is_full)
      }
      else => {
        at = rng.below(doors.size)
        said_yes[at] = not is_ticked(tab, doors[at])
        if said_yes[at] { tick(tab, doors[at]) } else { untick(tab, doors[at]) }
        expect prints(tab, "door {doors[at]}") == said_yes[at]
      }
    }

    for shown in tabs {
      for at, door in doors {
        is_named = prints(shown, "door {door}")
        expect if was_ever_full { said_yes[at] or not is_named } else { is_named == said_yes[at] }
      }
    }
  }
}

test "a tab that didn't hear the seal break can't save the old ticks again" {
  tab = open_ticked_list()
  tab.store(:local, seal.key, none, is_heard: false)
  tick(tab, "406")
  reload_list(tab)
  expect ticked_doors(tab) == "406"
}

test "a browser that can save nothing starts with nobody named, and can still tick" {
  tab = open_blank_tab()
  tab.set_storage_full(true)
  tab.visit("/")
  tab.click("Evidence")
  expect ticked_doors(tab) == "" and tick_warnings(tab) == [doubt_warning]
  tick(tab, "406")
  expect ticked_doors(tab) == "406" and tick_warnings(tab) == [unsaved_warning]
}

test "ticks that were saved before there was a seal are kept" {
  tab = open_tab("/")
  tab.store(:unsent, "consent", `{"agreed":[25,50]}`)
  for key in ["consent-seal", "consent-visited"] { tab.store(:local, key, none) }
  reload_list(tab)
  expect ticked_doors(tab) == "406 703" and tick_warnings(tab).is_empty()
}

test "a seal that an earlier version left is believed only if it was whole" {
  set_time_limit(120s)
  (old_seal, expected) = each((some("intact"), "406 703"), (none, ""))
  tab = open_tab("/")
  tab.store(:unsent, "consent", `{"agreed":[25,50]}`)
  tab.store(:local, seal.key, old_seal)
  for key in ["consent-seal", "consent-visited"] { tab.store(:unsent, key, none) }
  reload_list(tab)
  expect ticked_doors(tab) == expected
}
