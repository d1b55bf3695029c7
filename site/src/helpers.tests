// Some ticks for tests to start from, so that lists have both named and withheld households.
import test_tabs { BrowserTab, open_tab }
import ./rules/helpers { home }
import ./rules/layout { HomeId }

const agreeing_doors = "104 107 207 303 506 608 703 808 1001 1101 1203 1301 1401 1406"

pub const agreeing: List<HomeId> = agreeing_doors.split(' ').list().map(door => home(door).id)

pub fn open_with_ticks() -> BrowserTab {
  numbers = agreeing.map(id => "{Int(id)}").join(",")
  tab = open_tab("/")
  tab.store(:unsent, "consent", "\{\"agreed\":[{numbers}]}")
  tab
}
